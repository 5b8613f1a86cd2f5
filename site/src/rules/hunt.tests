// Tries the whole method on noisy data, as a person would: time what's suggested, and look again.
import random
import ./analysis { Analysis }
import ./helpers { history_of, steady, timed }
import ./lineup { lineup }
import ./outcome { outcome }
import ./plot { plot_of }
import ./run { Build, Nanos, Run }
import ./strays { without_strays }
import ./stretch { Percent }

// Runs scatter by 1.5%, and one timing in thirty is a hitch.
fn measure(build: Build, culprit: Int, edit rng: random.Rng) -> Run {
  level = (if build < culprit { 4.0 } else { 4.6 }) * (1.0 + 0.015 * rng.normal())
  timed(build, List.filled_by(3, _ => {
    if rng.below(30) == 0 { level * 2.0 } else { level * (1.0 + 0.01 * rng.normal()) }
  }))
}

fn is_hunted_down(seed: Int, stride: Int) -> Bool {
  var rng = random.new(seed), runs = List<Run>()
  culprit = rng.between(1, 1000)
  for i in 0..=1000 / stride { runs.push(measure(i * stride, culprit, edit rng)) }
  loop {
    slowdown = Analysis(history_of(runs), 5, []).most_pressing() else return false
    next = slowdown.next
      else return slowdown.suspects.last_fast < culprit <= slowdown.suspects.first_slow
    runs.push(measure(next, culprit, edit rng))
  }
}

test "a hunt through noise nearly always ends at the right build" {
  stride = each(50, 200)
  found = List.filled_by(100, seed => is_hunted_down(seed, stride))
  expect found.count(it => it) >= 95
}

type Digit = Int where 0 <= it <= 9

const extremes: List<Nanos> = [1, 2, 100, 100, 104, 105, 112, 150, 150, 3_600_000_000_000]

fn check_description(runs: [Run], percent: Percent) {
  analysis = Analysis(history_of(runs), percent, [4, 5, 6])
  for run in runs {
    expect analysis.stretch_of(run.build).runs.has(run)
    expect outcome(run, analysis) != "" and 0.0 <= plot_of(analysis).x(run.build) <= 100.0
  }

  kept = without_strays(analysis.history, percent).runs
  for slowdown in analysis.slowdowns {
    suspects = slowdown.suspects
    expect lineup(slowdown, analysis).sum(span => span.size()) == suspects.count() + 1
    expect kept.any(run => run.build == suspects.last_fast and run.median() < slowdown.after)
    expect kept.any(run => run.build == suspects.first_slow and run.median() > slowdown.before)
  }
}

test "any history can be described and drawn" (
  entries: List<(Digit, Digit, List<Digit>)>,
  percent: Percent,
) {
  if entries.is_empty() { return }
  runs = entries.map(((build, usual, others)) => Run {
    ..steady(build * 3, 4.0),
    timings: (others + [usual, usual, usual]).map(digit => extremes[digit]),
  })

  check_description(runs, percent)
}

// Here runs may be short and scattered, so any timing, or every one, may be set aside.
test "a history that's full of strays can be described and drawn" (
  entries: List<(Digit, Digit, Digit?, Digit?)>,
  percent: Percent,
) {
  if entries.is_empty() { return }
  runs = entries.map(((build, first, second, third)) => Run {
    ..steady(build * 3, 4.0),
    timings: [some(first), second, third].filter_map(digit => extremes[try digit]),
  })

  check_description(runs, percent)
}

test "a range may end at a run whose median strays have dragged to the other side" {
  split = timed(6, [0.2, 0.5, 1.0, 2.0, 2.0, 100.0, 100.0, 100.0, 100.0])
  runs = [timed(0, [2.0, 2.0, 2.0]), split]
  check_description(runs, 1)
  expect Analysis(history_of(runs), 1, []).slowdowns
      .map(it => (it.suspects.first(), it.suspects.first_slow, it.status()))
    == [(1, 6, :unconfirmed)]
}

test "a stray run's timings don't carry a run that's split in half into a step" {
  split = timed(6, [2.0, 2.0, 1.0, 100.0, 100.0, 100.0, 100.0, 100.0, 2.0, 2.0, 2.0])
  runs = [timed(0, [2.0, 2.0, 2.0]), timed(3, [100.0, 100.0, 100.0]), split]
  check_description(runs, 1)
  analysis = Analysis(history_of(runs), 1, [])

  // Without its stray 1, the split run's median is 51, so it's a stray run too.
  expect analysis.slowdowns.is_empty() and analysis.strays() == runs[1..]
}
