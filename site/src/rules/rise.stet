// A history that's plainly slower than it was. This goes by the builds' times alone, so it doesn't
// matter which runs were set aside.
import ./history { History }
import ./run { Build, Nanos }
import ./stretch { Percent, exceeds }

const smallest_rise: Percent = 10

// The timed build on each side of the split. A rise is neither a step nor a slowdown.
pub data Rise { last_earlier: Build, first_later: Build }

// Whether the times before `split` are two or more, as are the rest, and each of the rest is at
// least 10% and the smallest step above each of those before.
spec fn rises_at(split: Int, times: [Nanos], percent: Percent) -> Bool {
  2 <= split <= times.size - 2 and every earlier in times[..split] {
    every later in times[split..] { (later - earlier) * 100 >= earlier * max(10, percent) }
  }
}

pub spec fn has_rise(history: History, percent: Percent) -> Bool {
  times = history.times()
  any split in 0..times.size { rises_at(split, times, percent) }
}

// For each place, the fastest of the times from there on.
fn fastest_from(times: [Nanos]) -> List<Nanos> {
  claim result.size == times.size
  claim every at, fastest in result { fastest == times[at..].min() }

  var fastest: List<Nanos> = times
  for at in reverse 1..times.size { fastest[at - 1] = min(times[at - 1], fastest[at]) }
  fastest
}

// The slowest time before a split, and the fastest of the rest.
data Gap { split: Int, below: Nanos, above: Nanos }

fn Gap.is_wider_than(self, other: Gap) -> Bool {
  i128(@above) * other.below > i128(other.above) * @below
}

// Of several splits, it's the one with the widest gap in percent, and then the earliest.
fn widest_split(times: [Nanos], percent: Percent) -> Int? {
  claim if result is some(split) { rises_at(split, times, percent) }
  claim if result is none {
    every split in 0..times.size { not rises_at(split, times, percent) }
  }

  fastest = fastest_from(times)
  var slowest = try times.first(), widest: Gap? = none
  for split in 2..times.size - 1 {
    invariant slowest == times[..split - 1].max()

    // A split is kept as soon as one rises, and only another that rises replaces it.
    invariant if widest is some(it) { rises_at(it.split, times, percent) }
    invariant if widest is none {
      every tried in 0..split { not rises_at(tried, times, percent) }
    }

    slowest = max(slowest, times[split - 1])
    gap = Gap { split, below: slowest, above: fastest[split] }
    if not exceeds(gap.above, gap.below, max(smallest_rise, percent)) { continue }
    if widest is some(other) and not gap.is_wider_than(other) { continue }
    widest = gap
  }

  widest?.split
}

pub fn rise_in(history: History, percent: Percent) -> Rise? {
  claim (result is not none) == has_rise(history, percent)

  builds = history.builds()
  split = try widest_split(history.times(), percent)
  Rise { last_earlier: builds[split - 1], first_later: builds[split] }
}
