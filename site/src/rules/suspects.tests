const ten = Suspects(100, 110)

expect ten.first == 101 and ten.count == 10
expect ten.suggest([]) == 105
expect ten.suggest([105]) == 104
expect ten.suggest([104, 105]) == 106
expect ten.suggest([101, 102, 103, 104, 105, 106, 107, 108]) == 109
expect ten.suggest([101, 102, 103, 104, 105, 106, 107, 108, 109]) is none
expect Suspects(7, 8).suggest([]) is none
expect Suspects(0, 999_999_999_999_999).suggest([]) == 499_999_999_999_999

test "only the builds that exist are suspected or suggested" {
  existing = Existing([90, 102, 103, 109, 120])
  suspects = Suspects(100, 110, existing: existing)
  expect suspects.first == 102 and suspects.count == 4
  expect suspects.suggest([], existing: existing) == 103
  expect suspects.suggest([103], existing: existing) == 102
  expect suspects.suggest([102, 103], existing: existing) == 109
  expect suspects.suggest([102, 103, 109], existing: existing) is none
}
