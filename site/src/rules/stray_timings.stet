// Sets aside each stray timing, which is one that no other bears out. A run or a history without
// its stray timings is called sifted. Sifting comes before anything else is worked out, since a
// stray that's left in can tip a level, a bulk or the noise, and so make a step elsewhere.
//
// Bearing out is mutual, so a stray bears out no other timing, and nothing depends on it.
import ./history { History, subject_of }
import ./run { Build, Nanos, Run }
import ./stretch { Percent, exceeds, has_builds_of, is_drawn_from, outside_in }

part proofs/stray_timings

// Timings of one run that differ by less than this are ordinary scatter. If the smallest step
// decided that, then choosing a small one would throw whole runs away, and hide large steps.
pub const scatter_in_a_run: Percent = 10

pub fn agree(a: Nanos, b: Nanos, percent: Percent) -> Bool {
  claim result == ((a - b).abs() * 100 < min(a, b) * percent)

  not exceeds(a, b, percent) and not exceeds(b, a, percent)
}

pub spec fn count_agreeing(timing: Nanos, run: Run, percent: Percent) -> Int {
  run.timings.count(other => agree(timing, other, percent))
}

// A timing agrees with itself, so here and below it takes a count of two to show that another does.
pub fn is_repeated(timing: Nanos, run: Run) -> Bool {
  run.timings.count(other => agree(timing, other, scatter_in_a_run)) >= 2
}

pub fn is_steady(run: Run) -> Bool {
  claim result == any timing in run.timings {
    run.timings.count(other => (timing - other).abs() * 10 < min(timing, other)) >= 2
  }

  run.timings.any(timing => is_repeated(timing, run))
}

// Two builds are near unless there's a steady run between them.
pub spec fn are_near(a: Build, b: Build, runs: [Run]) -> Bool {
  every run in runs { not (min(a, b) < run.build < max(a, b) and is_steady(run)) }
}

spec fn near(build: Build, runs: [Run]) -> [Run] {
  runs.filter(run => are_near(build, run.build, runs))
}

pub spec fn company(timing: Nanos, build: Build, runs: [Run], percent: Percent) -> Int {
  near(build, runs).sum(run => count_agreeing(timing, run, percent))
}

// Another timing of its own run, or of a build that's near, agrees with this one.
pub spec fn is_borne_out(timing: Nanos, run: Run, runs: [Run], percent: Percent) -> Bool {
  is_repeated(timing, run) or company(timing, run.build, runs, percent) >= 2
}

// The run with these timings in place of its own. With none, there's no run.
pub spec fn left_with(run: Run, timings: [Nanos]) -> [Run] {
  if timings.is_empty() { [] } else { [Run { ..run, timings }] }
}

pub spec fn sifted(run: Run, runs: [Run], percent: Percent) -> [Run] {
  left_with(run, run.timings.filter(timing => is_borne_out(timing, run, runs, percent)))
}

spec fn steady_builds(runs: [Run]) -> [Build] { runs.filter(is_steady).map(run => run.build) }

// Where the runs that are near a build begin and end.
fn window(history: History, steady: [Build], build: Build) -> (Int, Int) {
  proved require identical(steady, steady_builds(history.runs))
  claim 0 <= result.0 <= result.1 <= history.runs.size
  claim every i, run in history.runs {
    (result.0 <= i < result.1) == are_near(build, run.build, history.runs)
  }

  runs = history.runs[..]
  prove every j in 0..runs.size {
    every i in 0..j { runs[i].build <= runs[j].build }
  }

  prove every j in 0..steady.size {
    every i in 0..j { steady[i] <= steady[j] }
  }

  low: Int = steady[..steady.partition_point(other => other < build)].last() else 0
  high: Int = steady[steady.partition_point(other => other <= build)..].first() else Int.max_value()
  prove every run in runs {
    if is_steady(run) { steady.has(run.build) }
  }

  prove low == 0 or any run in runs { run.build == low and is_steady(run) }
  prove high == Int.max_value() or any run in runs { run.build == high and is_steady(run) }
  prove every run in runs {
    are_near(build, run.build, runs) == (low <= run.build <= high)
  }

  (runs.partition_point(run => run.build < low), runs.partition_point(run => run.build <= high))
}

fn has_company(timing: Nanos, runs: [Run], percent: Percent) -> Bool {
  claim result == (runs.sum(run => count_agreeing(timing, run, percent)) >= 2)

  var agreeing = 0
  for run in runs {
    agreeing += run.timings.count(other => agree(timing, other, percent))
    if agreeing >= 2 { return true }
  }

  false
}

fn is_no_stray(
  timing: Nanos,
  history: History,
  at: Int,
  steady: [Build],
  percent: Percent,
) -> Bool {
  require 0 <= at < history.runs.size
  proved require identical(steady, steady_builds(history.runs))
  claim result == is_borne_out(timing, history.runs[at], history.runs, percent)

  runs = history.runs[..]
  if is_repeated(timing, runs[at]) { return true }
  build = runs[at].build
  (from, to) = window(history, steady, build)
  proof filter_is_slice(runs, from, to, run => are_near(build, run.build, runs))
  prove identical(runs[from..to], runs[from..at] + runs[at..to])

  // A window may be the whole history, and company is likeliest close by, so look there first.
  has_company(timing, runs[at..to], percent) or has_company(timing, runs[from..to], percent)
}

pub fn without_stray_timings(history: History, percent: Percent) -> History {
  claim result.subject == history.subject
  claim is_permutation(
    result.runs,
    history.runs.flat_map(run => sifted(run, history.runs, percent)),
  )
  claim is_drawn_from(result.runs, history.runs) by {
    sifting_adds_nothing(result.runs, history.runs, percent)
  }

  steady = history.runs.filter(is_steady).map(run => run.build)
  var kept = List<Run>()
  for at, run in history.runs {
    invariant identical(
      kept[..],
      history.runs[..at].flat_map(it => sifted(it, history.runs, percent)),
    )
    invariant every other in kept { subject_of(other) == history.subject }

    var timings = List<Nanos>()
    for i, timing in run.timings {
      invariant identical(
        timings[..],
        run.timings[..i].filter(it => is_borne_out(it, run, history.runs, percent)),
      )

      if is_no_stray(timing, history, at, steady, percent) { timings.push(timing) }
    }

    if not timings.is_empty() { kept.push(Run { ..run, timings }) }
  }

  History(history.subject, kept)
}
