// Decides which runs are clear, which means that they plainly belong to one side of a step. Only
// those narrow a range, confirm a slowdown or date a recovery.
import ./noise { distance, is_off_level }
import ./run { Build, Nanos, Run, count_timings, is_in_order }
import ./stretch { Stretch }

// The run's median is at least twice as near `level` as `other`. Most of its timings have to be
// nearer too, or one hitch in a run of two could pull the median across.
pub fn is_plainly_nearer(run: Run, level: Nanos, other: Nanos) -> Bool {
  nearer = run.timings.count(timing => distance(timing, level) < distance(timing, other))
  2 * nearer > run.timings.size
    and 2.0 * distance(run.median(), level) <= distance(run.median(), other)
}

// The run is plainly nearer this stretch than its neighbor, and is at its level.
fn fits_side(run: Run, stretch: Stretch, neighbor: Stretch, tolerance: F64) -> Bool {
  is_plainly_nearer(run, stretch.level(), neighbor.level())
    and not is_off_level(run, stretch.level(), tolerance)
}

// A clear run is evidence that fits its side. The search may have taken a timing from it that's no
// stray, so its build also needs a run that fits with all such timings left in.
pub spec fn is_clear(run: Run, stretch: Stretch, neighbor: Stretch, tolerance: F64) -> Bool {
  fits_side(run, stretch, neighbor, tolerance) and any whole in stretch.sifted {
    whole.build == run.build and fits_side(whole, stretch, neighbor, tolerance)
  }
}

pub spec fn count_clear(stretch: Stretch, neighbor: Stretch, tolerance: F64) -> Int {
  stretch.plateau.evidence.count(run => is_clear(run, stretch, neighbor, tolerance))
}

// The build has one of the stretch's clear runs. If there are none, it's the first build with a
// middle run, which is one whose median is the level.
pub spec fn is_clear_or_middle(
  build: Build,
  stretch: Stretch,
  neighbor: Stretch,
  tolerance: F64,
) -> Bool {
  has_none_clear = every run in stretch.plateau.evidence {
    not is_clear(run, stretch, neighbor, tolerance)
  }

  is_first_at_level = every run in stretch.plateau.evidence {
    if run.median() == stretch.level() { build <= run.build }
  }

  any run in stretch.plateau.evidence {
    run.build == build
      and (is_clear(run, stretch, neighbor, tolerance)
        or (has_none_clear and run.median() == stretch.level() and is_first_at_level))
  }
}

pub spec fn is_first_clear_or_middle(
  build: Build,
  stretch: Stretch,
  neighbor: Stretch,
  tolerance: F64,
) -> Bool {
  is_clear_or_middle(build, stretch, neighbor, tolerance)
    and every run in stretch.plateau.evidence {
      if is_clear(run, stretch, neighbor, tolerance) { build <= run.build }
    }
}

pub spec fn is_last_clear_or_middle(
  build: Build,
  stretch: Stretch,
  neighbor: Stretch,
  tolerance: F64,
) -> Bool {
  is_clear_or_middle(build, stretch, neighbor, tolerance)
    and every run in stretch.plateau.evidence {
      if is_clear(run, stretch, neighbor, tolerance) { run.build <= build }
    }
}

fn builds_that_fit(stretch: Stretch, neighbor: Stretch, tolerance: F64) -> Set<Build> {
  claim every build: Build {
    result.has(build) == any run in stretch.sifted {
      run.build == build and fits_side(run, stretch, neighbor, tolerance)
    }
  }

  var builds = Set<Build>()
  for run in stretch.sifted {
    if fits_side(run, stretch, neighbor, tolerance) { builds.add(run.build) }
  }

  builds
}

fn clear_runs(stretch: Stretch, neighbor: Stretch, tolerance: F64) -> List<Run> {
  claim identical(
    result[..],
    stretch.plateau.evidence.filter(run => is_clear(run, stretch, neighbor, tolerance)),
  )

  builds = builds_that_fit(stretch, neighbor, tolerance)
  var clear = List<Run>()
  for at, run in stretch.plateau.evidence {
    invariant identical(
      clear[..],
      stretch.plateau.evidence[..at].filter(it => is_clear(it, stretch, neighbor, tolerance)),
    )

    if fits_side(run, stretch, neighbor, tolerance) and builds.has(run.build) { clear.push(run) }
  }

  clear
}

// How many of a build's timings are in runs that fit the stretch's side. As in is_clear, they have
// to do so both as evidence and with all but their strays left in.
pub spec fn count_clear_timings(
  build: Build,
  stretch: Stretch,
  neighbor: Stretch,
  tolerance: F64,
) -> Int {
  min(
    count_timings(
      stretch.plateau.evidence.filter(it => fits_side(it, stretch, neighbor, tolerance)),
      build,
    ),
    count_timings(stretch.sifted.filter(it => fits_side(it, stretch, neighbor, tolerance)), build),
  )
}

fn timings_for(build: Build, run: Run, stretch: Stretch, neighbor: Stretch, tolerance: F64) -> Int {
  if run.build == build and fits_side(run, stretch, neighbor, tolerance) {
    run.timings.size
  } else {
    0
  }
}

pub fn clear_timings(build: Build, stretch: Stretch, neighbor: Stretch, tolerance: F64) -> Int {
  claim result == count_clear_timings(build, stretch, neighbor, tolerance)

  min(
    stretch.plateau.evidence.sum(run => timings_for(build, run, stretch, neighbor, tolerance)),
    stretch.sifted.sum(run => timings_for(build, run, stretch, neighbor, tolerance)),
  )
}

// The runs that stand for a side of a step. Those are its clear runs, or else its middle run alone.
pub fn clear_or_middle_runs(stretch: Stretch, neighbor: Stretch, tolerance: F64) -> List<Run> {
  claim result.size == max(1, count_clear(stretch, neighbor, tolerance))
  claim is_first_clear_or_middle(result[0].build, stretch, neighbor, tolerance)
  claim is_last_clear_or_middle(result[result.size - 1].build, stretch, neighbor, tolerance)

  clear = clear_runs(stretch, neighbor, tolerance)
  prove is_in_order(clear)

  if not clear.is_empty() { return clear }
  [
    stretch.plateau.evidence.first_where(run => run.median() == stretch.level())
      else panic("a level is a run's median"),
  ]
}
