import random
import ./helpers { history_of, ms, runs_from, series, steady, timed }
import ./run { Build, Nanos, Run }

fn starts(runs: [Run], percent: Percent = 5) -> List<Build> {
  divide(history_of(runs), percent).stretches.map(stretch => stretch.first_build())
}

test "lasting changes begin new stretches" {
  expect starts([]) == []
  expect starts(series([4.0])) == [10]
  expect starts(series([4.0, 6.0])) == [10, 20]
  expect starts(series([4.0, 6.0, 8.0])) == [10, 20, 30]
  expect starts(series([4.0, 4.05, 3.95, 6.0, 6.1, 4.0, 4.0])) == [10, 40, 60]
}

test "a change has to be as large as the smallest step" {
  runs = series([4.0, 4.0, 4.0, 4.16, 4.16, 4.16])
  expect starts(runs) == [10]
  expect starts(runs, percent: 3) == [10, 40]
}

test "a blip is no stretch until a second run repeats it" {
  runs = series([4.0, 4.0, each(2.0, 9.0), 4.0, 4.0])
  expect starts(runs) == [10]
  expect starts(runs + [runs[2]]) == [10, 30, 40]
}

test "a blip beside a real step adds no step" {
  expect starts(series([4.0, 4.0, each(2.0, 9.0), 6.0, 6.0])) == [10, 40]
}

test "when either of two runs could be the stray, it's the slow one" {
  expect starts(series([4.0, 4.0, 4.0, 6.0, 4.0, 6.0, 6.0, 6.0])) == [10, 60]
  expect starts(series([6.0, 6.0, 6.0, 4.0, 6.0, 4.0, 4.0, 4.0])) == [10, 40]
}

test "a wild timing beside a blip doesn't make it last" {
  expect starts(series([4.0, 4.0, 4.0, 9.0, 6.0, 6.0, 6.0]) + [timed(45, [20.0])]) == [10, 50]
}

test "a wild timing adds no step to a history that has steps and blips" {
  runs = series([
    4.0, 4.0, 4.0, each(4.0, 6.0, 9.0), each(4.0, 6.0, 9.0), each(4.0, 6.0, 9.0),
    each(4.0, 6.0, 9.0),
  ])
  for build in 5..=75 by 5 {
    for wild in [0.5, 30.0] {
      expect starts(runs + [timed(build, [wild])]).size <= starts(runs).size
    }
  }
}

type NearBuild = Int where 0 <= it <= 12
type LevelTiming = Int where 4_000_000 <= it < 4_200_000

test "one stray timing makes no step, wherever it falls" (
  level: List<(NearBuild, LevelTiming)>,
  build: NearBuild,
  stray: Nanos,
) {
  runs = level.map(((at, timing)) => Run { ..steady(at, 4.0), timings: [timing] })
  timings: List<Nanos> = if each(true, false) { [stray] } else { [stray, 4_100_000] }
  expect starts(runs + [Run { ..steady(build, 4.0), timings }]).size == 1
}

test "the order of entry makes no difference" (entries: List<(NearBuild, NearBuild)>, seed: u32) {
  var runs = entries.map(((build, level)) => steady(build, F64(level + 1)))
  before = divide(history_of(runs), 5)
  var rng = random.new(seed)
  rng.shuffle(edit runs)
  expect divide(history_of(runs), 5) == before
}

// Forty builds, which slow down by `ratio` at build 20. One timing in thirty is a hitch.
fn noisy_runs(seed: Int, ratio: F64, scatter: F64) -> List<Run> {
  var rng = random.new(seed), runs = List<Run>()
  for build in 0..40 {
    level = (if build < 20 { 4.0 } else { 4.0 * ratio }) * (1.0 + scatter * rng.normal())
    timings = List.filled_by(3, _ => {
      if rng.below(30) == 0 { level * 2.0 } else { level * (1.0 + 0.01 * rng.normal()) }
    })

    runs.push(timed(build, timings))
  }

  runs
}

test "noise is seldom taken for a step, and a real step is seldom missed" {
  (scatter, ratio) = each((0.01, 1.08), (0.02, 1.15), (0.05, 1.4))
  var false_alarms = 0, exact = 0
  for seed in 0..100 {
    if starts(noisy_runs(seed, 1.0, scatter)) != [0] { false_alarms += 1 }
    if starts(noisy_runs(seed, ratio, scatter)) == [0, 20] { exact += 1 }
  }

  expect false_alarms <= 5 and exact >= 95
}

type SideSize = Int where 2 <= it <= 4
type RunSize = Int where 2 <= it <= 9

test "no one run hides or moves a step that two runs show on each side" (
  fast: SideSize,
  slow: SideSize,
  size: RunSize,
) {
  runs = series(List.filled(fast, 4.0) + List.filled(slow, 6.0))
  for build in 11..10 * runs.size {
    for level in [2.0, 7.0, 9.0, 40.0] {
      odd = timed(build, List.filled(size, level))
      stretches = divide(history_of(runs + [odd]), 5).stretches
      expect stretches.map(it => it.level()) == [ms(4.0), ms(6.0)]
      expect stretches[1].first_build() == 10 * (fast + 1)
    }
  }
}

// A timing that's up to half a percent from its level.
fn near(level: F64, edit rng: random.Rng) -> F64 { level * (0.995 + 0.01 * rng.float()) }

// Two to six timings in any proportion, with some at each level.
fn uneven_run(build: Build, one: F64, other: F64, edit rng: random.Rng) -> Run {
  levels = [one, other] + List.filled_by(rng.below(5), _ => [one, other][rng.below(2)])
  timed(build, levels.map(level => near(level, edit rng)))
}

test "an uneven run that looks like a level of its own doesn't erase a step" {
  expect starts(runs_from("10: 4, 20: 4, 30: 4, 40: 6, 50: 6, 60: 6, 60: 2 2 6")) == [10, 40]
}

test "no one uneven run erases a step that two runs show on each side, however short they are" {
  (longest, later) = (each(1, 2, 3), each(3.0, 4.3, 6.0, 12.0))
  for seed in 0..500 {
    var rng = random.new(seed)
    levels = List.filled(rng.between(2, 4), 4.0) + List.filled(rng.between(2, 4), later)
    runs = List.filled_by(levels.size, i => {
      timed(10 * (i + 1), List.filled_by(rng.between(1, longest), _ => near(levels[i], edit rng)))
    })

    uneven = uneven_run(5 * rng.between(1, 2 * runs.size + 1), 4.0, later, edit rng)
    found = divide(history_of(runs + [uneven]), 5).stretches.map(it => it.level())
    from = found.find_where(level => noise.distance(level, ms(4.0)) < 0.01)
    expect from is some(at) and found[at..].any(level => noise.distance(level, ms(later)) < 0.01)
  }
}
