import ./helpers { day, history_of, timed }

test "an old build that's entered late takes its place by number" {
  late = Run { ..timed(9, [4.0]), entered: day(20) }
  history = history_of([timed(100, [4.0]), timed(20, [4.0]), timed(100, [5.0]), late])
  expect history.runs.map(run => run.build) == [9, 20, 100, 100]
  expect history.builds() == [9, 20, 100]
}

test "each card and scene has a history of its own" {
  found = histories([
    timed(1, [4.0], card: "Basalt"),
    timed(2, [4.0], scene: "Rain"),
    timed(3, [4.0]),
    timed(4, [4.0], card: "Basalt"),
  ])
  expect found.map(it => "{it.subject.scene} {it.subject.card}")
    == ["Fog Aurora", "Fog Basalt", "Rain Aurora"]
  expect found.map(it => it.builds()) == [[3], [1, 4], [2]]
}

expect histories([]).is_empty()
