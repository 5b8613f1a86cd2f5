// Signs that the speed came back, where the runs settle no recovery. This goes by the builds'
// times, strays included, and so is kept out of the slowdown, which no stray may change.
import ./analysis { Analysis }
import ./run { Build }
import ./slowdown { Slowdown }
import ./stretch { exceeds }

// Whether the timed builds from the one at `first` on are two or more, are after the slowdown's
// range, and are each less than a step above its old level.
pub spec fn is_back_from(first: Int, slowdown: Slowdown, analysis: Analysis) -> Bool {
  builds = analysis.history.builds()
  0 <= first <= builds.size - 2 and every at in first..builds.size {
    time = analysis.history.time_of(builds[at])
    builds[at] > slowdown.suspects.first_slow
      and (time - slowdown.before) * 100 < slowdown.before * analysis.percent
  }
}

// Whether a timed build is after the slowdown's range, and less than a step above its old level.
fn is_back(build: Build, slowdown: Slowdown, analysis: Analysis) -> Bool {
  build > slowdown.suspects.first_slow
    and not exceeds(analysis.history.time_of(build), slowdown.before, analysis.percent)
}

// The first build of the longest such row.
pub fn comeback(slowdown: Slowdown, analysis: Analysis) -> Build? {
  claim every first: Int {
    if is_back_from(first, slowdown, analysis) {
      result is some(build) and build <= analysis.history.builds()[first]
    }
  }

  claim if result is some(build) {
    any first, timed in analysis.history.builds() {
      timed == build and is_back_from(first, slowdown, analysis)
    }
  }

  builds = analysis.history.builds()
  prove every later in 0..builds.size {
    every earlier in 0..later { builds[earlier] < builds[later] }
  }

  var start = builds.size
  while start > 0 and is_back(builds[start - 1], slowdown, analysis) {
    invariant every at in start..builds.size { is_back(builds[at], slowdown, analysis) }

    start -= 1
  }

  if builds.size - start >= 2 { builds[start] } else { none }
}
