// Signs that the speed came back, where the runs settle no recovery. This goes by the builds'
// times, strays included, and so is kept out of the slowdown, which no stray may change.
import ./analysis { Analysis }
import ./slowdown { Slowdown }

// Whether the timed builds from the one at `first` on are two or more, are after the slowdown's
// range, and are each less than a step above its old level.
pub spec fn is_back_from(first: Int, slowdown: Slowdown, analysis: Analysis) -> Bool {
  (builds, times) = (analysis.history.builds(), analysis.history.times())
  0 <= first <= builds.size - 2 and every at in first..builds.size {
    builds[at] > slowdown.suspects.first_slow
      and (times[at] - slowdown.before) * 100 < slowdown.before * analysis.percent
  }
}
