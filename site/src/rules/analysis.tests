import ./helpers { history_of, level_then, ms, series, steady, timed }
import ./recovery { Recovery }
import ./slowdown { Status }

fn found(runs: [Run], skipped: [Build] = []) -> List<Slowdown> {
  Analysis(history_of(runs), 5, skipped).slowdowns
}

test "a slowdown has a range, and a build to time next" {
  suspects = Suspects(20, 30)
  expect found(series([4.0, 4.0, 6.0, 6.0])) == [
    Slowdown { before: ms(4.0), after: ms(6.0), suspects, next: 25, doubt: none, recovery: none },
  ]
}

expect found(series([6.0, 6.0, 4.0, 4.0])).is_empty()

test "a skipped build isn't suggested, but one that only another card has timed is" {
  runs = series([4.0, 4.0, 6.0, 6.0])
  expect found(runs, skipped: [25, 24])[0].next == 26
  expect found(runs + [timed(25, [6.0, 6.0], card: "Basalt")]) == found(runs)
}

test "a stray at the step stays a suspect, and isn't suggested" {
  analysis = Analysis(history_of(series([4.0, 4.0, each(2.0, 9.0), 6.0, 6.0])), 5, [])
  expect analysis.slowdowns.map(it => (it.suspects.first, it.suspects.first_slow)) == [(21, 40)]
  expect analysis.slowdowns[0].next == 29
  expect analysis.stray_runs().map(run => run.build) == [30]
}

test "a run that's halfway between two close levels doesn't narrow the range" {
  runs = series([4.0, 4.0, 4.0, 4.12, 4.25, 4.25, 4.25])
  expect found(runs).map(it => it.suspects) == [Suspects(30, 50)]
}

test "a side with one run leaves a slowdown unconfirmed until a second agrees" {
  runs = series([4.0, 4.0, 6.0])
  expect found(runs)[0].doubt == :lone_run(30) and found(runs)[0].status() == :unconfirmed
  expect found(series([4.0, 6.0, 6.0]))[0].doubt == :lone_run(10)
  expect found(runs + [steady(30, 6.0)])[0].status() == :open
  expect found(runs + [steady(30, 4.0)]).is_empty()
}

test "a stray hitch in a run of two leaves a single timing" {
  slowdown = found(series([4.0, 4.0, 6.0]) + [timed(25, [4.0, 8.0])])[0]
  expect slowdown.status() == :unconfirmed
  expect slowdown.suspects == Suspects(25, 30)
}

test "a run of two that's split between the levels neither confirms a slowdown nor narrows it" {
  slowdown = found(series([4.0, 4.0, 6.0]) + [timed(25, [4.0, 6.0])])[0]
  expect slowdown.status() == :unconfirmed
  expect slowdown.suspects == Suspects(20, 30)
}

test "an end that rests on one timing is doubted" {
  runs = series([4.0, 4.0, 6.0, 6.0]) + [timed(25, [each(4.0, 6.0)])]
  expect found(runs)[0].doubt == :lone_timing(25) and found(runs)[0].status() == :open
}

test "the speed may come back in full, in part, or on the word of one run" {
  full = found(series([4.0, 4.0, 6.0, 6.0, 4.1, 4.1]))[0]
  expect full.recovery == Recovery { is_full: true, build: 50, level: ms(4.1), is_confirmed: true }
  part = found(series([4.0, 4.0, 6.0, 6.0, 5.0, 5.0]))[0]
  expect part.recovery == Recovery { is_full: false, build: 50, level: ms(5.0), is_confirmed: true }
  lone = found(series([4.0, 4.0, 6.0, 6.0, 4.0]))[0]
  expect lone.recovery == Recovery { is_full: true, build: 50, level: ms(4.0), is_confirmed: false }
  expect [full.status(), part.status(), lone.status()] == [:recovered, :open, :open]
}

test "one fast timing is no recovery" {
  expect found(series([4.0, 4.0, 6.0, 6.0]) + [timed(50, [4.0])])[0].recovery is none
}

test "each slowdown is measured against its own old level" {
  stacked = found(series([4.0, 4.0, 6.0, 6.0, 8.0, 8.0, 6.0, 6.0]))
  expect stacked.map(it => it.status()) == [:open, :recovered]
  relapsed = found(series([4.0, 4.0, 6.0, 6.0, 4.0, 4.0, 6.0, 6.0]))
  expect relapsed.map(it => it.status()) == [:recovered, :open]
}

test "following the suggestions finds any one of 64 builds in six runs" {
  culprit = each(1..=64)
  var runs: List<Run> = [steady(0, 4.0), steady(64, 5.0)]
  while found(runs)[0].next is some(next) {
    runs.push(steady(next, if next < culprit { 4.0 } else { 5.0 }))
  }

  expect runs.size == 2 + 6
  expect found(runs).map(it => it.suspects) == [Suspects(culprit - 1, culprit)]
}

test "each of several slowdowns has its own range and its own recovery" {
  slowdowns = found(series([4.0, 4.0, 6.0, 6.0, 9.0, 9.0, 6.0, 6.0, 4.0, 4.0, 8.0, 8.0, 5.0, 5.0]))
  expect slowdowns.map(it => (it.suspects.first, it.suspects.first_slow))
    == [(21, 30), (41, 50), (101, 110)]
  expect slowdowns.filter_map(it => it.recovery).map(it => (it.is_full, it.build, it.level))
    == [(true, 90, ms(4.0)), (true, 70, ms(6.0)), (false, 130, ms(5.0))]
}

// 4.56 is within this history's noise of the slow level, but more than a step from every timing.
test "a stray doesn't confirm a slowdown, though it's within the noise" {
  fast = List.filled_by(6, i => steady(10 * (i + 1), if i % 2 == 0 { 3.0 } else { 3.1 }))
  runs = fast + [steady(70, 4.3)]
  expect found(runs)[0].status() == :unconfirmed
  expect found(runs + [timed(62, [4.56])]) == found(runs)
  expect found(runs + [timed(62, [4.3])])[0].status() == :open
}

test "a build whose only timing is set aside has still been tested" {
  slowdown = found(series([4.0, 4.0, 6.0, 6.0]) + [timed(25, [9.0])])[0]
  expect slowdown.suspects == Suspects(20, 30) and slowdown.next == 24
}

test "a run on a busy machine doesn't hide a slowdown" {
  busy = timed(25, [9.0, 9.0, 9.0, 9.0, 9.0])
  analysis = Analysis(history_of(series([4.0, 4.0, 6.0, 6.0, 6.0]) + [busy]), 5, [])
  expect analysis.slowdowns.map(it => (it.suspects.first, it.suspects.first_slow, it.status()))
    == [(21, 30, :open)]
  expect analysis.stray_runs() == [busy]
}

test "a hunt goes on though its first suggestion was timed on a busy machine" {
  ends = [steady(100, 4.0), steady(200, 6.0)]
  expect found(ends)[0].next == 150
  expect found(ends + [steady(150, 9.0)]).map(it => (it.before, it.after, it.next))
    == [(ms(4.0), ms(6.0), 149)]
}

// Build 27 bears out the 12, so it's no stray, and build 25's run is at neither level.
test "a run whose hitch another timing agrees with narrows no range" {
  runs = level_then("25: {each("6 12", "6 12 0.6")}, 27: 12, 30: 6 6 6, 40: 6 6 6")
  analysis = Analysis(history_of(runs), 5, [])
  expect analysis.slowdowns.map(it => it.suspects) == [Suspects(20, 30)]
  expect analysis.stray_runs().map(run => run.build) == [25, 27]
}

test "a recovery comes before a doubt about the range" {
  slowdown = found(level_then("21: 6, 30: 6 6 6, 40: 6 6 6, 50: 4 4 4, 60: 4 4 4"))[0]
  expect slowdown.doubt == :lone_timing(21) and slowdown.status() == :recovered
}

// Build 22 bears out the 12, so the first run of build 21 is at neither level.
test "a timing in a run that isn't clear doesn't help to pin a range" {
  slowdown = found(level_then("21: 6 12, 21: 6, 22: 12, 30: 6 6 6, 40: 6 6 6"))[0]
  expect slowdown.suspects.first_slow == 21 and slowdown.status() == :unconfirmed
}

test "a stray timing makes no unlisted build a suspect, but any other timing there does" {
  (between, status, count) =
    each<(Str, Status, Int)>(("25: 9", :pinned, 1), ("25: 9 9", :open, 2), ("25: 9 9 9", :open, 2))
  history = history_of(level_then("{between}, 30: 6 6 6, 40: 6 6 6"))
  slowdown = Analysis(history, 5, [], known: Existing([20, 30])).slowdowns[0]
  expect slowdown.status() == status and slowdown.suspects.count == count and slowdown.next is none
}
