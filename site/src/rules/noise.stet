// Measures how much a history's runs scatter, and so how far from a level is too far. Noise grows
// with the time measured, so distances here are between logarithms, where 0.01 is about one
// percent.
import ./run { Nanos, Run }
import ./stretch { Percent }

// A run is off its level when it's this many times further from it than is usual.
const deviations_to_be_off = 4.0

// How many jumps between runs the scatter inside runs is worth as evidence.
const weight_of_inner_scatter = 4

pub fn distance(a: Nanos, b: Nanos) -> F64 { (F64(a) / F64(b)).ln().abs() }

fn middle(take values: List<F64>) -> F64 {
  if values.is_empty() { return 0.0 }
  values.sort_with((a, b) => a < b)
  values[(values.size - 1) / 2]
}

// A run of one timing counts, with no scatter. Otherwise a single longer run would speak for all.
fn inner_scatter(run: Run) -> F64 { distance(run.fastest(), run.median()) }

// The usual jump from one run to the next. In a short history most jumps may be real steps, so
// there the scatter inside each run decides instead.
pub fn noise(runs: [Run]) -> F64 {
  var jumps = List.filled(weight_of_inner_scatter, middle(runs.map(inner_scatter)))
  for i in 1..runs.size { jumps.push(distance(runs[i - 1].median(), runs[i].median())) }

  // The median sets aside the steps and the strays, but by itself it's often low enough to raise
  // false alarms. The mean of what's left is steadier.
  limit = deviations_to_be_off * middle(jumps)
  ordinary = jumps.filter(jump => jump <= limit)
  ordinary.sum() / F64(ordinary.size)
}

// How far a run may be from a level and still belong to it.
pub fn tolerance(runs: [Run], percent: Percent) -> F64 {
  max(distance(100 + percent, 100), deviations_to_be_off * noise(runs))
}

// This is only about distance. Analysis.is_stray_run decides which runs the page marks as strays.
pub fn is_off_level(run: Run, level: Nanos, tolerance: F64) -> Bool {
  distance(run.median(), level) > tolerance
}

// The runs whose own timings are further apart than a run may be from its level.
pub fn uneven_runs(runs: [Run], percent: Percent) -> List<Run> {
  allowed = tolerance(runs, percent)
  runs.filter(run => distance(run.fastest(), run.slowest()) > allowed)
}
