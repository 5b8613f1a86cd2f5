// "One stray timing never establishes a step", tried on the whole analysis.
import random
import ./helpers { history_of, ms, on_the_brink, rough_runs, series, timed }
import ./outcome { outcome }
import ./slowdown { Slowdown }

// Each step's first build, and the levels on its two sides.
fn steps(runs: [Run]) -> List<(Build, Nanos, Nanos)> {
  stretches = Analysis(history_of(runs), 5, []).stretches
  List.filled_by(
    stretches.size - 1,
    i => (stretches[i + 1].first_build(), stretches[i].level(), stretches[i + 1].level()),
  )
}

fn with_hitch(take runs: List<Run>, at: Int, hitch: F64) -> List<Run> {
  runs[at].timings.push(ms(hitch))
  runs
}

test "a stray in a run of its own doesn't tip other builds into a step" {
  expect steps(on_the_brink()).is_empty()
  expect steps(on_the_brink() + [timed(49, [5.0])]).is_empty()
}

test "a hitch doesn't tip its run into a step" {
  runs = [
    timed(10, [3.77, 3.77, 3.82]),
    timed(20, [3.84, 3.86, 3.78]),
    timed(30, [4.09, 4.20, 3.99]),
    timed(40, [3.93, 4.04, 3.94]),
    timed(50, [4.02, 4.05, 3.95]),
    timed(60, [4.12, 4.08, 4.11]),
  ]
  expect steps(runs).is_empty() and steps(with_hitch(runs, 2, 9.0)).is_empty()
}

test "a hitch beside a lone timing makes no level between the two" {
  runs = series([4.0, 4.0, 4.0]) + [timed(40, [4.25])]
  expect steps(runs).is_empty() and steps(with_hitch(runs, 3, 9.0)).is_empty()
}

test "a hitch in a side's only run doesn't hide a step" {
  expect steps([timed(10, [4.0, 4.0]), timed(20, [6.0, 1.0, 6.0])]) == [(20, ms(4.0), ms(6.0))]
}

test "a history of nothing but strays is one stretch" {
  expect steps([timed(10, [1.0, 2.0]), timed(20, [4.0, 8.0])]).is_empty()
}

// A few builds with 3% of noise, whose second half is slower by `ratio`.
fn noisy_runs(ratio: F64, edit rng: random.Rng) -> List<Run> {
  size = rng.between(4, 12)
  List.filled_by(size, i => {
    level = if 2 * i < size { 4.0 } else { 4.0 * ratio }
    timed(10 * (i + 1), List.filled_by(rng.between(1, 4), _ => level * (1.0 + 0.03 * rng.normal())))
  })
}

// A ratio near the smallest step makes the histories that are easiest to tip.
test "a stray changes no step of a noisy history" {
  ratio = each(1.0, 1.05, 1.07, 1.15)
  var with_steps = 0
  for seed in 0..500 {
    var rng = random.new(seed)
    runs = noisy_runs(ratio, edit rng)
    stray = [0.5, 3.0, 6.0, 9.0][rng.below(4)]
    expected = steps(runs)
    expect steps(runs + [timed(5 * rng.below(2 * runs.size + 2), [stray])]) == expected
    expect steps(with_hitch(runs, rng.below(runs.size), stray)) == expected
    if not expected.is_empty() { with_steps += 1 }
  }

  if ratio == 1.0 { expect with_steps <= 10 }
  if ratio == 1.15 { expect with_steps >= 450 }
}

// 4.35 is less than a step from build 30's 4.16, and more than a step from the level.
test "a timing that only an extreme neighbor bears out is still a stray" {
  expect steps(on_the_brink() + [timed(35, [4.35])]).is_empty()
}

test "no lone timing is both called a stray and the cause of a step" {
  var called_stray = 0
  for build in 5..=45 by 5 {
    for hundredths in 300..=500 {
      lone = timed(build, [F64(hundredths) / 100.0])
      analysis = Analysis(history_of(on_the_brink() + [lone]), 5, [])
      if analysis.is_stray_run(lone) {
        called_stray += 1
        expect analysis.stretches.size == 1
      }
    }
  }

  expect called_stray > 1000
}

// A proof says little if real histories seldom meet its condition.
test "the proof covers a stray in every one of these noisy histories" {
  for seed in 0..200 {
    var rng = random.new(seed)
    runs = noisy_runs(1.0, edit rng)
    (run, others) = if seed % 2 == 0 {
      (timed(25, [5.0]), runs[..])
    } else {
      (with_hitch(runs, 0, 5.0)[0], runs[1..])
    }

    mishap = Mishap {
      spoiled: history_of(others + [run]),
      clean: history_of(runs),
      stray: ms(5.0),
      run,
      others,
      percent: 5,
    }

    claim mishap.is_one_stray()
  }
}

// 3.51 and build 30's 3.66 agree with each other, and with nothing else.
test "a timing that's called a stray bears out no other" {
  runs = [
    timed(10, [4.08]),
    timed(20, [3.97, 4.18, 3.85, 3.85]),
    timed(30, [3.66, 4.13]),
    timed(40, [3.99, 3.86]),
    timed(50, [4.09, 4.09]),
    timed(60, [4.20, 4.33]),
    timed(70, [4.34]),
    timed(80, [4.26, 4.41, 4.02, 4.24]),
  ]
  expect steps(runs).is_empty() and steps(runs + [timed(20, [3.51])]).is_empty()
}

test "a timing that's called a stray takes no milder one out with it" {
  levels = [3.96, 3.99, 4.02, 4.16, 4.21, 3.87, 4.12, 3.98, 4.20, 4.29, 4.25, 4.27]
  runs = List.filled_by(levels.size, i => timed(10 * (i + 1), [levels[i]]))
  expect steps(runs).is_empty() and steps(runs + [timed(85, [3.76])]).is_empty()
}

// Each run has two timings that agree, and a third that may need the lone timing to bear it out.
fn loose_runs(edit rng: random.Rng) -> List<Run> {
  List.filled_by(rng.between(3, 8), i => {
    level = (4.0 + 0.04 * F64(i)) * (1.0 + 0.02 * rng.normal())
    timed(10 * (i + 1), [level, level * 1.01, level * (0.8 + 0.4 * rng.float())])
  })
}

test "if a history's only lone timing is called a stray, the steps are the same without it" (
  seed: u32,
) {
  var rng = random.new(seed)
  runs = loose_runs(edit rng)
  expected = steps(runs)
  for _ in 0..40 {
    lone = timed(5 * rng.below(2 * runs.size + 2), [3.0 + 2.0 * rng.float()])
    if Analysis(history_of(runs + [lone]), 5, []).is_stray_run(lone) {
      expect steps(runs + [lone]) == expected
    }
  }
}

fn findings(analysis: Analysis) -> List<Slowdown> {
  analysis.slowdowns.map(slowdown => Slowdown { ..slowdown, next: none })
}

test "a stray changes no slowdown, and nothing that's said of a run with other timings" (
  seed: u32,
) {
  var rng = random.new(seed)
  runs = rough_runs(edit rng)
  stray = each(0.6, 5.0, 30.0)
  clean = Analysis(history_of(runs), 5, [])
  kept = without_stray_timings(clean.history, 5).runs
  for at, run in runs {
    apart = Analysis(history_of(runs + [timed(at, [stray])]), 5, [])
    expect findings(apart) == findings(clean)

    hitched = with_hitch(runs, at, stray)
    spoiled = Analysis(history_of(hitched), 5, [])
    expect spoiled.slowdowns == clean.slowdowns
    if kept.any(other => other.build == run.build and run.timings.has(other.timings[0])) {
      expect spoiled.is_stray_run(hitched[at]) == clean.is_stray_run(run)
      expect outcome(hitched[at], spoiled) == outcome(run, clean)
    }
  }
}
