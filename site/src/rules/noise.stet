// Measures how much a history's runs scatter. Noise grows with the time measured, so distances here
// are between logarithms, where 0.01 is about one percent.
import ./run { Build, Nanos, Run, count_timings, is_in_order }
import ./stretch { Percent, Stretch }

// A run is off its level when it's this many times further from it than is usual.
const deviations_to_be_off = 4.0

// How many jumps between runs the scatter inside runs is worth as evidence.
const weight_of_inner_scatter = 4

pub fn distance(a: Nanos, b: Nanos) -> F64 { (F64(a) / F64(b)).ln().abs() }

fn middle(take values: List<F64>) -> F64 {
  if values.is_empty() { return 0.0 }
  values.sort_with((a, b) => a < b)
  values[(values.size - 1) / 2]
}

// A run of one timing counts, with no scatter. Otherwise a single longer run would speak for all.
fn inner_scatter(run: Run) -> F64 { distance(run.fastest(), run.median()) }

// The usual jump from one run to the next. In a short history most jumps may be real steps, so
// there the scatter inside each run decides instead.
pub fn noise(runs: [Run]) -> F64 {
  var jumps = List.filled(weight_of_inner_scatter, middle(runs.map(inner_scatter)))
  for i in 1..runs.size { jumps.push(distance(runs[i - 1].median(), runs[i].median())) }

  // The median sets aside the steps and the strays, but by itself it's often low enough to raise
  // false alarms. The mean of what's left is steadier.
  limit = deviations_to_be_off * middle(jumps)
  ordinary = jumps.filter(jump => jump <= limit)
  ordinary.sum() / F64(ordinary.size)
}

// How far a run may be from a level and still belong to it.
pub fn tolerance(runs: [Run], percent: Percent) -> F64 {
  max(distance(100 + percent, 100), deviations_to_be_off * noise(runs))
}

pub fn is_stray(run: Run, level: Nanos, tolerance: F64) -> Bool {
  distance(run.median(), level) > tolerance
}

// The runs whose own timings are further apart than a run may be from its level.
pub fn uneven_runs(runs: [Run], percent: Percent) -> List<Run> {
  allowed = tolerance(runs, percent)
  runs.filter(run => distance(run.fastest(), run.slowest()) > allowed)
}

// Leaves out each run of one timing that neither run beside it agrees with.
pub fn without_lone_strays(runs: [Run], tolerance: F64) -> List<Run> {
  var kept = List<Run>()
  for i, run in runs {
    nearby = runs[max(i - 1, 0)..min(i + 2, runs.size)]
    agreeing = nearby.count(other => not is_stray(run, other.median(), tolerance))
    if run.timings.size > 1 or agreeing > 1 { kept.push(run) }
  }

  kept
}

// Most of the run's timings have to side with the level too. Otherwise one hitch in a run of two
// could pull its median across.
pub fn is_clearly_at(run: Run, level: Nanos, other: Nanos) -> Bool {
  nearer = run.timings.count(timing => distance(timing, level) < distance(timing, other))
  2 * nearer > run.timings.size
    and 2.0 * distance(run.median(), level) <= distance(run.median(), other)
}

fn vouches(run: Run, stretch: Stretch, neighbor: Stretch, tolerance: F64) -> Bool {
  is_clearly_at(run, stretch.level, neighbor.level) and not is_stray(run, stretch.level, tolerance)
}

// The search may have taken a timing from a run, though it's no stray. So the run's build also
// needs a run that vouches for the level with all such timings left in.
pub spec fn is_clear(run: Run, stretch: Stretch, neighbor: Stretch, tolerance: F64) -> Bool {
  vouches(run, stretch, neighbor, tolerance) and any whole in stretch.sifted {
    whole.build == run.build and vouches(whole, stretch, neighbor, tolerance)
  }
}

pub spec fn count_clear(stretch: Stretch, neighbor: Stretch, tolerance: F64) -> Int {
  stretch.evidence.count(run => is_clear(run, stretch, neighbor, tolerance))
}

// One of the stretch's builds, with a clear run. If it has no such build, then the first with a run
// that set its level.
pub spec fn is_witnessed(
  build: Build,
  stretch: Stretch,
  neighbor: Stretch,
  tolerance: F64,
) -> Bool {
  has_none_clear = every run in stretch.evidence { not is_clear(run, stretch, neighbor, tolerance) }
  is_first_at_level = every run in stretch.evidence {
    if run.median() == stretch.level { build <= run.build }
  }

  any run in stretch.evidence {
    run.build == build
      and (is_clear(run, stretch, neighbor, tolerance)
        or (has_none_clear and run.median() == stretch.level and is_first_at_level))
  }
}

pub spec fn is_first_witnessed(
  build: Build,
  stretch: Stretch,
  neighbor: Stretch,
  tolerance: F64,
) -> Bool {
  is_witnessed(build, stretch, neighbor, tolerance) and every run in stretch.evidence {
    if is_clear(run, stretch, neighbor, tolerance) { build <= run.build }
  }
}

pub spec fn is_last_witnessed(
  build: Build,
  stretch: Stretch,
  neighbor: Stretch,
  tolerance: F64,
) -> Bool {
  is_witnessed(build, stretch, neighbor, tolerance) and every run in stretch.evidence {
    if is_clear(run, stretch, neighbor, tolerance) { run.build <= build }
  }
}

fn clear_builds(stretch: Stretch, neighbor: Stretch, tolerance: F64) -> Set<Build> {
  claim every build: Build {
    result.has(build) == any run in stretch.sifted {
      run.build == build and vouches(run, stretch, neighbor, tolerance)
    }
  }

  var builds = Set<Build>()
  for run in stretch.sifted {
    if vouches(run, stretch, neighbor, tolerance) { builds.add(run.build) }
  }

  builds
}

fn clear_runs(stretch: Stretch, neighbor: Stretch, tolerance: F64) -> List<Run> {
  claim identical(
    result[..],
    stretch.evidence.filter(run => is_clear(run, stretch, neighbor, tolerance)),
  )

  builds = clear_builds(stretch, neighbor, tolerance)
  var clear = List<Run>()
  for at, run in stretch.evidence {
    invariant identical(
      clear[..],
      stretch.evidence[..at].filter(it => is_clear(it, stretch, neighbor, tolerance)),
    )

    if vouches(run, stretch, neighbor, tolerance) and builds.has(run.build) { clear.push(run) }
  }

  clear
}

// How many of a build's timings are in runs that vouch for the stretch. As in is_clear, they have
// to do so both as evidence and with all but their strays left in.
pub spec fn count_clear_timings(
  build: Build,
  stretch: Stretch,
  neighbor: Stretch,
  tolerance: F64,
) -> Int {
  min(
    count_timings(stretch.evidence.filter(it => vouches(it, stretch, neighbor, tolerance)), build),
    count_timings(stretch.sifted.filter(it => vouches(it, stretch, neighbor, tolerance)), build),
  )
}

fn timings_for(build: Build, run: Run, stretch: Stretch, neighbor: Stretch, tolerance: F64) -> Int {
  if run.build == build and vouches(run, stretch, neighbor, tolerance) {
    run.timings.size
  } else {
    0
  }
}

pub fn clear_timings(build: Build, stretch: Stretch, neighbor: Stretch, tolerance: F64) -> Int {
  claim result == count_clear_timings(build, stretch, neighbor, tolerance)

  min(
    stretch.evidence.sum(run => timings_for(build, run, stretch, neighbor, tolerance)),
    stretch.sifted.sum(run => timings_for(build, run, stretch, neighbor, tolerance)),
  )
}

// The evidence that clearly belongs to a stretch and not to its neighbor. If none does, the run
// that set the level stands alone.
pub fn witnesses(stretch: Stretch, neighbor: Stretch, tolerance: F64) -> List<Run> {
  claim result.size == max(1, count_clear(stretch, neighbor, tolerance))
  claim is_first_witnessed(result[0].build, stretch, neighbor, tolerance)
  claim is_last_witnessed(result[result.size - 1].build, stretch, neighbor, tolerance)

  clear = clear_runs(stretch, neighbor, tolerance)
  prove is_in_order(clear)

  if not clear.is_empty() { return clear }
  [
    stretch.evidence.first_where(run => run.median() == stretch.level)
      else panic("a level is a run's median"),
  ]
}
