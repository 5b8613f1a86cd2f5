import ./helpers { ms, timed }

fn one_run(timings: [F64]) -> Plateau { Plateau([timed(1, timings)]) }

test "a change of exactly the smallest step counts, in either direction" {
  fast = one_run([4.0, 4.0])
  expect is_step(fast, one_run([4.2, 4.2]), 5) and is_step(one_run([4.2, 4.2]), fast, 5)
  expect not is_step(fast, one_run([4.199999, 4.199999]), 5)
}

test "a difference that hangs on one timing is no step" {
  fast = one_run([4.0, 4.0, 4.0])
  expect not is_step(fast, one_run([9.0]), 5)
  expect not is_step(fast, one_run([4.0, 9.0]), 5)
  expect not is_step(fast, one_run([4.0, 9.0, 9.0]), 5)
  expect is_step(fast, one_run([4.0, 9.0, 9.0, 9.0]), 5)
}

test "neither a long run nor a lone timing drags the level" {
  long = timed(2, [9.0, 9.0, 9.0, 9.0, 9.0, 9.0, 9.0])
  expect Plateau([timed(1, [4.0, 4.0]), long, timed(3, [4.1, 4.1])]).level == ms(4.1)
  expect Plateau([timed(1, [6.0, 6.0]), timed(2, [2.0])]).level == ms(6.0)
}
