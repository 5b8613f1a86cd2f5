// Whether the speed ever came back after a slowdown.
import ./noise { witnesses }
import ./run { Build, Nanos }
import ./stretch { Percent, Stretch, exceeds }

// The history was at `level` by `build`. A full recovery is less than a step above the old level.
pub data Recovery { is_full: Bool, build: Build, level: Nanos, is_confirmed: Bool }

fn recovery_at(stretches: [Stretch], at: Int, is_full: Bool, tolerance: F64) -> Recovery {
  seen = witnesses(stretches[at], stretches[at - 1], tolerance)

  // A lone run is also borne out if the history went on to be faster still.
  falls_further = stretches.get(at + 1) is some(next) and next.level < stretches[at].level
  is_confirmed = seen.size >= 2 or falls_further
  Recovery { is_full, build: seen[0].build, level: stretches[at].level, is_confirmed }
}

// `slow` is the place of the stretch that the slowdown began.
pub fn find_recovery(
  stretches: [Stretch],
  slow: Int,
  percent: Percent,
  tolerance: F64,
) -> Recovery? {
  require 1 <= slow < stretches.size
  claim (result is some(found) and found.is_full) == any later in slow + 1..stretches.size {
    not exceeds(stretches[later].level, stretches[slow - 1].level, percent)
  }

  for later in slow + 1..stretches.size {
    if not exceeds(stretches[later].level, stretches[slow - 1].level, percent) {
      return recovery_at(stretches, later, true, tolerance)
    }
  }

  latest = stretches.size - 1
  if not exceeds(stretches[slow].level, stretches[latest].level, percent) { return none }
  recovery_at(stretches, latest, false, tolerance)
}
