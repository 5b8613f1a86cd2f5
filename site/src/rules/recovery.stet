// Whether the speed ever came back after a slowdown.
import ./clear_runs { count_clear, is_first_clear_or_middle, clear_or_middle_runs }
import ./run { Build, Nanos }
import ./stretch { Percent, Stretch, exceeds }

// The history was at `level` by `build`. A full recovery is less than a step above the old level.
pub data Recovery { is_full: Bool, build: Build, level: Nanos, is_confirmed: Bool }

pub spec fn Recovery.is_at(self, stretches: [Stretch], at: Int, tolerance: F64) -> Bool {
  opaque

  if not (1 <= at < stretches.size) { return false }
  (before, stretch) = (stretches[at - 1], stretches[at])
  falls_further = at + 1 < stretches.size and stretches[at + 1].level() < stretch.level()
  @level == stretch.level()
    and is_first_clear_or_middle(@build, stretch, before, tolerance)
    and @is_confirmed == (count_clear(stretch, before, tolerance) >= 2 or falls_further)
}

// Every stretch between `slow` and `end` is at least a step above the one before `slow`.
spec fn stays_slow(stretches: [Stretch], slow: Int, end: Int, percent: Percent) -> Bool {
  1 <= slow < end <= stretches.size and every later in slow + 1..end {
    exceeds(stretches[later].level(), stretches[slow - 1].level(), percent)
  }
}

// A full recovery is at the first stretch that doesn't stay slow. Failing that, there's a partial
// one if the latest stretch is a step faster than the one that the slowdown began.
pub spec fn is_recovery_from(
  recovery: Recovery?,
  stretches: [Stretch],
  slow: Int,
  percent: Percent,
  tolerance: F64,
) -> Bool {
  latest = stretches.size - 1
  if not stays_slow(stretches, slow, stretches.size, percent) {
    recovery is some(full) and full.is_full and any at in slow + 1..stretches.size {
      stays_slow(stretches, slow, at, percent)
        and not stays_slow(stretches, slow, at + 1, percent)
        and full.is_at(stretches, at, tolerance)
    }
  } else if exceeds(stretches[slow].level(), stretches[latest].level(), percent) {
    recovery is some(partial)
      and not partial.is_full
      and partial.is_at(stretches, latest, tolerance)
  } else {
    recovery is none
  }
}

fn recovery_at(stretches: [Stretch], at: Int, is_full: Bool, tolerance: F64) -> Recovery {
  claim result.is_full == is_full and result.is_at(stretches, at, tolerance)

  seen = clear_or_middle_runs(stretches[at], stretches[at - 1], tolerance)

  // A lone run is also borne out if the history went on to be faster still.
  falls_further = stretches.get(at + 1) is some(next) and next.level() < stretches[at].level()
  is_confirmed = seen.size >= 2 or falls_further
  Recovery { is_full, build: seen[0].build, level: stretches[at].level(), is_confirmed }
}

// `slow` is the place of the stretch that the slowdown began.
pub fn find_recovery(
  stretches: [Stretch],
  slow: Int,
  percent: Percent,
  tolerance: F64,
) -> Recovery? {
  require 1 <= slow < stretches.size
  claim is_recovery_from(result, stretches, slow, percent, tolerance)

  for later in slow + 1..stretches.size {
    if not exceeds(stretches[later].level(), stretches[slow - 1].level(), percent) {
      return recovery_at(stretches, later, true, tolerance)
    }
  }

  latest = stretches.size - 1
  if not exceeds(stretches[slow].level(), stretches[latest].level(), percent) { return none }
  recovery_at(stretches, latest, false, tolerance)
}
