// Proposes where a history changes level. Nothing here is trusted: search.stet keeps a cut only
// if the evidence on both sides bears it out.
//
// It finds the cheapest way to explain the runs as a few levels. A run costs more the
// further it is from its level, but never much more than 1, so a wild one can't pull a level along.
import ./noise { is_off_level }
import ./run { Build, Run }

// A trip away from a level and back takes two cuts, which one odd run can't pay for but two can.
// One cut is cheaper than one odd run, so a change at the newest build does show.
const cost_of_cut = 0.75

// A busy machine makes a run slow, and little makes one fast. So where either of two runs could be
// the odd one out, the slow one is blamed.
const cost_of_slow_stray = 1.0
const cost_of_fast_stray = 1.1

const levels_per_tolerance = 16.0

// The cheapest explanation so far that ends at `level`.
data Fit { level: F64, cost: F64 = 0.0, cuts: List<Build> = [] }

fn cost_of_run(offset: F64) -> F64 {
  min(offset * offset, if offset > 0.0 { cost_of_slow_stray } else { cost_of_fast_stray })
}

// Rounding leaves a long history with no more levels to try than a short one.
fn levels_to_try(heights: [F64]) -> List<F64> {
  var levels = List<F64>()
  for height in heights {
    level = (height * levels_per_tolerance).round() / levels_per_tolerance
    if not levels.has(level) { levels.push(level) }
  }

  levels
}

// Each level may be reached more cheaply by a cut from the best fit, just before `build`.
fn consider_cut(edit fits: List<Fit>, build: Build) {
  best = copy cheapest(fits)
  for edit fit in fits {
    if best.cost + cost_of_cut < fit.cost {
      fit.cost = best.cost + cost_of_cut
      fit.cuts = best.cuts + [build]
    }
  }
}

fn cheapest(fits: [Fit]) -> read Fit {
  var best = 0
  for i, fit in fits {
    if fit.cost < fits[best].cost { best = i }
  }

  fits[best]
}

// Leaves out each run of one timing that neither run beside it agrees with, so that it pays for
// no cut.
fn without_isolated_runs(runs: [Run], tolerance: F64) -> List<Run> {
  var kept = List<Run>()
  for i, run in runs {
    nearby = runs[max(i - 1, 0)..min(i + 2, runs.size)]
    agreeing = nearby.count(other => not is_off_level(run, other.median(), tolerance))
    if run.timings.size > 1 or agreeing > 1 { kept.push(run) }
  }

  kept
}

// Returns the first build of each new level. The runs have to be in order of build.
pub fn propose_cuts(evidence: [Run], tolerance: F64) -> List<Build> {
  runs = without_isolated_runs(evidence, tolerance)
  if runs.is_empty() { return [] }
  heights = runs.map(run => F64(run.median()).ln() / tolerance)
  var fits = levels_to_try(heights).map(level => Fit { level })
  for i, run in runs {
    if i > 0 and run.build != runs[i - 1].build { consider_cut(edit fits, run.build) }
    for edit fit in fits { fit.cost += cost_of_run(heights[i] - fit.level) }
  }

  cheapest(fits).cuts
}
