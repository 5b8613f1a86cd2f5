// Measures how much a history's runs scatter. Noise grows with the time measured, so distances here
// are between logarithms, where 0.01 is about one percent.
import ./run { Nanos, Run }
import ./stretch { Percent, Stretch }

// A run is off its level when it's this many times further from it than is usual.
const deviations_to_be_off = 4.0

// How many jumps between runs the scatter inside runs is worth as evidence.
const weight_of_inner_scatter = 4

pub fn distance(a: Nanos, b: Nanos) -> F64 { (F64(a) / F64(b)).ln().abs() }

fn middle(take values: List<F64>) -> F64 {
  if values.is_empty() { return 0.0 }
  values.sort_with((a, b) => a < b)
  values[(values.size - 1) / 2]
}

fn inner_scatter(run: Run) -> F64? {
  if run.timings.size < 2 { return none }
  distance(try run.timings.min(), run.median())
}

// The usual jump from one run to the next. In a short history most jumps may be real steps, so
// there the scatter inside each run decides instead.
pub fn noise(runs: [Run]) -> F64 {
  var jumps = List.filled(weight_of_inner_scatter, middle(runs.filter_map(inner_scatter)))
  for i in 1..runs.size { jumps.push(distance(runs[i - 1].median(), runs[i].median())) }

  // The median sets aside the steps and the strays, but by itself it's often low enough to raise
  // false alarms. The mean of what's left is steadier.
  limit = deviations_to_be_off * middle(jumps)
  ordinary = jumps.filter(jump => jump <= limit)
  ordinary.sum() / F64(ordinary.size)
}

// How far a run may be from a level and still belong to it.
pub fn tolerance(runs: [Run], percent: Percent) -> F64 {
  max(distance(100 + percent, 100), deviations_to_be_off * noise(runs))
}

pub fn is_stray(run: Run, level: Nanos, tolerance: F64) -> Bool {
  distance(run.median(), level) > tolerance
}

// Leaves out each run of one timing that neither run beside it agrees with.
pub fn without_lone_strays(runs: [Run], tolerance: F64) -> List<Run> {
  var kept = List<Run>()
  for i, run in runs {
    nearby = runs[max(i - 1, 0)..min(i + 2, runs.size)]
    agreeing = nearby.count(other => not is_stray(run, other.median(), tolerance))
    if run.timings.size > 1 or agreeing > 1 { kept.push(run) }
  }

  kept
}

// Most of the run's timings have to side with the level too. Otherwise one hitch in a run of two
// could pull its median across.
fn is_clearly_at(run: Run, level: Nanos, other: Nanos) -> Bool {
  nearer = run.timings.count(timing => distance(timing, level) < distance(timing, other))
  2 * nearer > run.timings.size
    and 2.0 * distance(run.median(), level) <= distance(run.median(), other)
}

fn vouches(run: Run, stretch: Stretch, neighbor: Stretch, tolerance: F64) -> Bool {
  is_clearly_at(run, stretch.level, neighbor.level) and not is_stray(run, stretch.level, tolerance)
}

// The evidence that clearly belongs to a stretch and not to its neighbor. Its build needs a run
// that's clear with its strays left in too. If there's none, the run that set the level stands
// alone.
pub fn witnesses(stretch: Stretch, neighbor: Stretch, tolerance: F64) -> List<Run> {
  clear_builds = Set.of(
    stretch.runs.filter(run => vouches(run, stretch, neighbor, tolerance)).map(run => run.build)
  )
  clear = stretch.evidence.filter(
    run => clear_builds.has(run.build) and vouches(run, stretch, neighbor, tolerance)
  )
  if not clear.is_empty() { return clear }
  [
    stretch.evidence.first_where(run => run.median() == stretch.level)
      else panic("a level is a run's median"),
  ]
}
