import ./helpers { ms, timed }

expect timed(1, [4.0]).median() == ms(4.0)
expect timed(1, [4.2, 90.0, 4.0]).median() == ms(4.2)
expect timed(1, [9.0, 4.0, 4.2, 1.0]).median() == ms(4.1)
