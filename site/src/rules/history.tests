import ./helpers { day, history_of, ms, runs_from, timed }

test "an old build that's entered late takes its place by number" {
  late = Run { ..timed(9, [4.0]), entered: day(20) }
  history = history_of([timed(100, [4.0]), timed(20, [4.0]), timed(100, [5.0]), late])
  expect history.runs.map(run => run.build) == [9, 20, 100, 100]
  expect history.builds() == [9, 20, 100]
}

test "each card and scene has a history of its own" {
  found = histories([
    timed(1, [4.0], card: "Basalt"),
    timed(2, [4.0], scene: "Rain"),
    timed(3, [4.0]),
    timed(4, [4.0], card: "Basalt"),
  ])
  expect found.map(it => "{it.subject.scene} {it.subject.card}")
    == ["Fog Aurora", "Fog Basalt", "Rain Aurora"]
  expect found.map(it => it.builds()) == [[3], [1, 4], [2]]
}

expect histories([]).is_empty()

test "runs of one build fall in the same order, whichever was entered first" {
  one = timed(5, [4.0])
  other = each(timed(5, [4.1]), Run { ..one, entered: day(2) }, Run { ..one, note: "Again" })
  expect history_of([other, one]).runs == [one, other]
  expect history_of([one, other]).runs == [one, other]
}

test "a build's time is the median of all its timings, whichever runs they're in" {
  history = history_of(runs_from("10: 9, 20: 8, 20: 4, 30: 1 2 50, 30: 3 40, 40: 9"))
  expect history.times() == [9.0, 6.0, 3.0, 9.0].map(ms)
}
