const ten = Suspects { last_fast: 100, first_slow: 110 }

expect ten.first() == 101 and ten.count() == 10
expect ten.suggest([]) == 105
expect ten.suggest([105]) == 104
expect ten.suggest([104, 105]) == 106
expect ten.suggest([101, 102, 103, 104, 105, 106, 107, 108]) == 109
expect ten.suggest([101, 102, 103, 104, 105, 106, 107, 108, 109]) is none
expect Suspects { last_fast: 7, first_slow: 8 }.suggest([]) is none
expect Suspects { last_fast: 0, first_slow: 999_999_999_999_999 }.suggest([]) == 499_999_999_999_999
