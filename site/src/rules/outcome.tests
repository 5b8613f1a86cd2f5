import ./helpers { history_of, series, steady, timed }

fn after(levels: [F64], run: Run) -> Text {
  outcome(run, Analysis(history_of(series(levels) + [run]), 5, []))
}

const step: List<F64> = [4.0, 4.0, 6.0, 6.0]

expect after([], steady(5, 4.0)) == "It begins a new history."
expect after(step, steady(35, 6.0)) == "It fits the level of 6.00 ms."
expect after(step, steady(35, 9.0)) == "At +50%, it's a stray until another run agrees."
expect after(step, steady(25, 4.0)) == "It's fast. That leaves builds 26–30 under suspicion."
expect after(step, steady(21, 6.0)) == "It's slow. That pins the slowdown to build 21."
expect after(step, steady(50, 9.0)) == "It's slow. A slowdown may have begun in builds 41–50."
expect after(step, steady(50, 3.0)) == "It may begin a new level, at 3.00 ms."
expect after(step, timed(25, [4.0, 8.0])) == "It's fast. That leaves builds 26–30 under suspicion."

expect after(step, timed(25, [4.0, 4.0, 6.0, 6.0]))
  == "At +25%, it's a stray until another run agrees."

expect after([4.0, 4.0, 4.25, 4.25], timed(25, [4.0, 4.25]))
  == "It isn't clearly fast or slow, so it narrows nothing."

test "one timing isn't said to pin a slowdown, even one that has recovered" {
  levels = step + List.filled(each(0, 2), 4.0)
  expect after(levels, timed(21, [6.0])) == "It's slow. A slowdown may have begun in build 21."
  expect after(levels, timed(29, [4.0])) == "It's fast. A slowdown may have begun in build 30."
  expect after(levels, timed(21, [6.0, 6.0])) == "It's slow. That pins the slowdown to build 21."
}

const close_step: List<F64> = [4.0, 4.0, 4.0, 4.25, 4.25, 4.25]

test "a check that goes against an end of the range isn't said to bear it out" {
  expect after(close_step, steady(40, 4.07)) == "It isn't clearly slow, so it confirms nothing."
  expect after(close_step, steady(30, 4.18)) == "It isn't clearly fast, so it confirms nothing."
}

type SlowLevel = Int where 425 <= it <= 600

test "a run is called fast or slow only if it's nearer that level, and always if it's at it" (
  hundredths: SlowLevel,
) {
  slow = F64(hundredths) / 100.0
  levels = [4.0, 4.0, 4.0, slow, slow, slow]
  build = each(30, 35, 40)
  for twentieths in 0..=20 {
    run = steady(build, 4.0 + (slow - 4.0) * F64(twentieths) / 20.0)
    analysis = Analysis(history_of(series(levels) + [run]), 5, [])

    // A run that's a step from both levels may be a third, which is slow beside the first.
    if analysis.stretches.size == 3 and build == 35 { continue }
    said = outcome(run, analysis)
    if said.starts_with("It's fast") { expect twentieths < 10 }
    if said.starts_with("It's slow") { expect twentieths > 10 }
    if twentieths == 0 and build < 40 { expect said.starts_with("It's fast") }
    if twentieths == 20 and build > 30 { expect said.starts_with("It's slow") }
  }
}
