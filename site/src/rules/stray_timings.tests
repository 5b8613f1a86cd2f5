import random
import ./analysis { Analysis }
import ./helpers { history_of, rough_runs, series, steady, timed }

fn kept(runs: [Run], percent: Percent = 5) -> List<Run> {
  without_stray_timings(history_of(runs), percent).runs
}

expect kept([]).is_empty() and kept([timed(10, [4.0])]).is_empty()

test "a timing is borne out by one of its own run that's less than 10% away" {
  percent = each(1, 5)
  expect kept([timed(10, [4.0, 9.0, 4.399999])], percent: percent) == [timed(10, [4.0, 4.399999])]
  expect kept([timed(10, [4.0, 4.4])], percent: percent).is_empty()
}

test "a timing is borne out by one of another run that's less than a step away" {
  (first, build) = (timed(10, [4.0]), each(10, 20))
  expect kept([first, timed(build, [4.199999, 9.0])]) == [first, timed(build, [4.199999])]
  expect kept([first, timed(build, [4.2])]).is_empty()
  expect kept([first, timed(build, [4.2])], percent: 10).size == 2
}

test "two hitches don't bear each other out across a steady run" {
  level = series([4.0, 4.0])
  expect kept(level + [timed(5, [8.0]), timed(15, [8.0])]) == level
  expect kept(level + [timed(12, [8.0]), timed(15, [8.0])]).size == 4
  expect kept(level + [timed(10, [8.0]), timed(20, [8.0])]).size == 4
}

test "a timing is a stray even if it matches a level elsewhere in the history" {
  runs = series([4.0, 4.0, 6.0, 6.0])
  expect kept(runs + [timed(15, [6.0]), timed(35, [4.0])]) == runs
}

test "a stray doesn't come between two timings that agree" {
  ends = [timed(0, [4.0]), steady(999_999_999_999_999, 4.0)]
  expect kept([ends[0], timed(20, [9.0]), ends[1]]) == ends
}

test "a run is judged by just the timings that are kept, or by all if none is" (seed: u32) {
  var rng = random.new(seed)
  runs = rough_runs(edit rng)
  analysis = Analysis(history_of(runs), 5, [])
  judged = runs.map(run => analysis.judged(run))
  claim every i, run in runs { judged[i] == (sifted(run, runs, 5).first() else run) }
}
