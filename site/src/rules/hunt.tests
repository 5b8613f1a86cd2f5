// Tries the whole method on noisy data, as a person would: time what's suggested, and look again.
import random
import ./analysis { Analysis }
import ./existing { Existing }
import ./findings { Findings }
import ./helpers { history_of, rough_runs, steady, timed }
import ./lineup { lineup }
import ./outcome { outcome }
import ./plot { plot_of }
import ./run { Build, Nanos, Run }
import ./stray_timings { without_stray_timings }
import ./stretch { Percent }
import ./suspects { Suspects }

// Runs scatter by 1.5%, and one timing in thirty is a hitch.
fn measure(build: Build, culprit: Int, edit rng: random.Rng) -> Run {
  level = (if build < culprit { 4.0 } else { 4.6 }) * (1.0 + 0.015 * rng.normal())
  timed(build, List.filled_by(3, _ => {
    if rng.below(30) == 0 { level * 2.0 } else { level * (1.0 + 0.01 * rng.normal()) }
  }))
}

fn is_hunted_down(seed: Int, stride: Int) -> Bool {
  var rng = random.new(seed), runs = List<Run>()
  culprit = rng.between(1, 1000)
  for i in 0..=1000 / stride { runs.push(measure(i * stride, culprit, edit rng)) }
  loop {
    slowdown = Analysis(history_of(runs), 5, []).most_pressing() else return false
    next = slowdown.next
      else return slowdown.suspects.last_fast < culprit <= slowdown.suspects.first_slow
    runs.push(measure(next, culprit, edit rng))
  }
}

test "a hunt through noise nearly always ends at the right build" {
  stride = each(50, 200)
  found = List.filled_by(100, seed => is_hunted_down(seed, stride))
  expect found.count(it => it) >= 95
}

type Digit = Int where 0 <= it <= 9

const extremes: List<Nanos> = [1, 2, 100, 100, 104, 105, 112, 150, 150, 3_600_000_000_000]

fn check_description(runs: [Run], percent: Percent) {
  analysis = Analysis(history_of(runs), percent, [4, 5, 6])
  for run in runs {
    expect analysis.stretch_of(run.build).runs.has(run)
    expect outcome(run, analysis) != "" and 0.0 <= plot_of(Findings(analysis)).x(run.build) <= 100.0
  }

  kept = without_stray_timings(analysis.history, percent).runs
  for slowdown in analysis.slowdowns {
    suspects = slowdown.suspects
    expect lineup(slowdown, analysis).sum(span => span.size) == suspects.count + 1
    expect kept.any(run => run.build == suspects.last_fast and run.median() < slowdown.after)
    expect kept.any(run => run.build == suspects.first_slow and run.median() > slowdown.before)
  }
}

test "any history can be described and drawn" (
  entries: List<(Digit, Digit, List<Digit>)>,
  percent: Percent,
) {
  if entries.is_empty() { return }
  runs = entries.map(((build, usual, others)) => Run {
    ..steady(build * 3, 4.0),
    timings: (others + [usual, usual, usual]).map(digit => extremes[digit]),
  })

  check_description(runs, percent)
}

// Here runs may be short and scattered, so any timing, or every one, may be set aside.
test "a history that's full of strays can be described and drawn" (
  entries: List<(Digit, Digit, Digit?, Digit?)>,
  percent: Percent,
) {
  if entries.is_empty() { return }
  runs = entries.map(((build, first, second, third)) => Run {
    ..steady(build * 3, 4.0),
    timings: [some(first), second, third].filter_map(digit => extremes[try digit]),
  })

  check_description(runs, percent)
}

test "a range may end at a run whose median strays have dragged to the other side" {
  split = timed(6, [0.2, 0.5, 1.0, 2.0, 2.0, 100.0, 100.0, 100.0, 100.0])
  runs = [timed(0, [2.0, 2.0, 2.0]), split]
  check_description(runs, 1)
  expect Analysis(history_of(runs), 1, []).slowdowns
      .map(it => (it.suspects.first, it.suspects.first_slow, it.status()))
    == [(1, 6, :unconfirmed)]
}

test "a stray run's timings don't carry a run that's split in half into a step" {
  split = timed(6, [2.0, 2.0, 1.0, 100.0, 100.0, 100.0, 100.0, 100.0, 2.0, 2.0, 2.0])
  runs = [timed(0, [2.0, 2.0, 2.0]), timed(3, [100.0, 100.0, 100.0]), split]
  check_description(runs, 1)
  analysis = Analysis(history_of(runs), 1, [])

  // Without its stray 1, the split run's median is 51, so it's a stray run too.
  expect analysis.slowdowns.is_empty() and analysis.stray_runs() == runs[1..]
}

// As a reader of the table would count them, in unmarked runs whose timings mostly side with
// `level`.
fn timings_for(level: Nanos, other: Nanos, build: Build, analysis: Analysis) -> Int {
  analysis.history.runs
    .filter(run => run.build == build and not analysis.is_stray_run(run))
    .map(run => analysis.judged(run).timings)
    .filter(it => 2 * it.count(timing => (timing - level).abs() < (timing - other).abs()) > it.size)
    .sum(timings => timings.size)
}

test "a range is shown or announced as pinned only if two timings vouch for each end" {
  var pinned = 0, doubted = 0
  for seed in 0..3000 {
    var rng = random.new(seed)
    analysis = Analysis(history_of(rough_runs(edit rng)), 5, [])
    for slowdown in analysis.slowdowns {
      (before, after, range) = (slowdown.before, slowdown.after, slowdown.suspects)
      if slowdown.status() == :pinned { pinned += 1 }
      if range.count == 1
          and timings_for(before, after, range.last_fast, analysis) >= 2
          and timings_for(after, before, range.first_slow, analysis) >= 2 {
        continue
      }

      doubted += 1
      expect slowdown.status() != :pinned
      for run in analysis.history.runs {
        expect not outcome(run, analysis)
          .ends_with("pins the slowdown to build {range.first_slow}.")
      }
    }
  }

  expect pinned >= 100 and doubted >= 100
}

// The ticket's words, one number at a time. `timed` has the builds that have a run.
fn plain_suspects(range: Suspects, listed: [Build], timed: [Build]) -> List<Build> {
  var suspects = List<Build>()
  for build in range.last_fast + 1..=range.first_slow {
    is_covered = listed.any(it => it <= build) and listed.any(it => it >= build)
    if not is_covered or listed.has(build) or timed.has(build) { suspects.push(build) }
  }

  suspects
}

fn plain_suggestion(suspects: [Build], ruled_out: [Build]) -> Build? {
  suspects
    .filter(build => not ruled_out.has(build))
    .min_by(
      build => (max(suspects.count(it => it <= build), suspects.count(it => it > build)), build)
    )
}

fn some_builds(most: Int, edit rng: random.Rng) -> List<Build> {
  List.filled_by(rng.below(most + 1), _ => Build(rng.below(45)))
}

test "a hunt among the builds that exist matches a plain model" {
  set_time_limit(2m)
  var narrowed = 0, pinned = 0
  for seed in 0..2000 {
    var rng = random.new(seed)
    history = history_of(rough_runs(edit rng).map(run => Run { ..run, build: 3 + run.build * 5 }))
    listed = some_builds(12, edit rng)
    (elsewhere, skipped) = (some_builds(3, edit rng), some_builds(9, edit rng))
    analysis = Analysis(history, 5, skipped, known: Existing(listed).including(elsewhere))
    unlisted = Analysis(history, 5, skipped)
    expect analysis.stretches == unlisted.stretches
    expect analysis.slowdowns.size == unlisted.slowdowns.size
    for i, slowdown in analysis.slowdowns {
      (range, whole) = (slowdown.suspects, unlisted.slowdowns[i])
      expect (range.last_fast, range.first_slow)
        == (whole.suspects.last_fast, whole.suspects.first_slow)
      expect slowdown.recovery == whole.recovery

      suspects =
        plain_suspects(range, listed, elsewhere + without_stray_timings(history, 5).builds())
      expect (range.first, range.count) == (suspects[0], suspects.size)
      expect slowdown.next == plain_suggestion(suspects, history.builds() + skipped)
      spans = lineup(slowdown, analysis)[1..]
      expect spans.flat_map(span => analysis.existing.between(span.first, span.last)) == suspects
      expect spans.sum(span => span.size) == suspects.size
      if suspects.size < whole.suspects.count { narrowed += 1 }
      if slowdown.status() == :pinned {
        pinned += 1
        expect suspects.size == 1
      }
    }
  }

  expect narrowed >= 100 and pinned >= 20
}
