// The builds where a slowdown could have begun, and which of them to time next.
import ./existing { Existing, every_number }
import ./run { Build }

// The suspects are the `count` builds that exist after `last_fast`, from `first` up to and
// including `first_slow`.
pub data Suspects { last_fast: Build, first: Build, first_slow: Build, count: Int }
  where last_fast < first <= first_slow

pub fn Suspects.new(
  last_fast: Build,
  first_slow: Build,
  existing: Existing = every_number,
) -> Suspects {
  require last_fast < first_slow
  claim result.last_fast == last_fast and result.first_slow == first_slow
  claim result.are_among(existing)

  between = existing.count(last_fast + 1, first_slow - 1)
  first = if between == 0 { first_slow } else { existing.at(existing.place_of(last_fast + 1)) }
  Suspects { last_fast, first, first_slow, count: between + 1 }
}

pub spec fn Suspects.are_among(self, existing: Existing) -> Bool {
  @count == existing.tally(@last_fast + 1, @first_slow - 1) + 1
    and (@count == 1) == (@first == @first_slow)
    and (@first == @first_slow or existing.has(@first))
    and every build in @last_fast + 1..@first { not existing.has(build) }
}

// Whether this number is strictly between the range's ends.
pub fn Suspects.surrounds(self, build: Int) -> Bool { @last_fast < build < @first_slow }

pub fn Suspects.outrun_the_list(self, existing: Existing) -> Bool {
  existing.has_list() and not (existing.covers(@first) and existing.covers(@first_slow))
}

// Returns the suspect that's nearest the middle of them and isn't ruled out, since whichever way
// its timing goes, that leaves the fewest.
pub fn Suspects.suggest(self, ruled_out: [Build], existing: Existing = every_number) -> Build? {
  claim @allows(result, ruled_out, existing)

  prove every other in @last_fast + 1..@first_slow {
    if existing.has(other) { @is_placed(other, existing) }
  } by {
    @places_decide_worst_case(other, existing)
  }

  (fast, slow) = (existing.place_of(@last_fast + 1) - 1, existing.place_of(@first_slow))
  var below = (fast + slow) / 2
  var above = (fast + slow + 1) / 2
  while below > fast {
    invariant below + above == fast + slow and fast <= below <= above
    invariant every other in @last_fast + 1..@first_slow {
      if existing.has(other) and below < existing.place_of(other) < above { ruled_out.has(other) }
    }

    (lower, upper) = (Build(existing.at(below)), Build(existing.at(above)))
    if not ruled_out.has(lower) { return lower }
    if not ruled_out.has(upper) { return upper }
    below -= 1
    above += 1
  }

  none
}

// `next` is the best of the builds that exist inside the range and aren't ruled out, or else it's
// none and there's no such build.
pub spec fn Suspects.allows(self, next: Build?, ruled_out: [Build], existing: Existing) -> Bool {
  is_fit = if next is some(build) {
    @last_fast < build < @first_slow and existing.has(build) and not ruled_out.has(build)
  }

  is_fit and every other in @last_fast + 1..@first_slow {
    if existing.has(other) and not ruled_out.has(other) {
      next is some(build) and @is_no_worse(build, other, existing)
    }
  }
}

// Of two builds that tie, the lower is the better.
pub spec fn Suspects.is_no_worse(self, build: Int, other: Int, existing: Existing) -> Bool {
  (ours, theirs) = (@worst_case(build, existing), @worst_case(other, existing))
  ours < theirs or (ours == theirs and build <= other)
}

// The most suspects that can be left once this build has been found fast or slow.
spec fn Suspects.worst_case(self, build: Int, existing: Existing) -> Int {
  1 + max(existing.tally(@last_fast + 1, build - 1), existing.tally(build + 1, @first_slow - 1))
}

// The build's place is between those of the range's ends, and gives its worst case.
spec fn Suspects.is_placed(self, build: Build, existing: Existing) -> Bool {
  (fast, slow) = (existing.place_of(@last_fast + 1) - 1, existing.place_of(@first_slow))
  place = existing.place_of(build)
  fast < place < slow
    and existing.at(place) == build
    and @worst_case(build, existing) == max(place - fast, slow - place)
}

proof fn Suspects.places_decide_worst_case(self, build: Build, existing: Existing) {
  require @surrounds(build)
  claim if existing.has(build) { @is_placed(build, existing) }

  if existing.has(build) {
    // The suspects on each side of it are counted by their places.
    existing.places_count_builds(@last_fast + 1, build - 1)
    existing.places_count_builds(build + 1, @first_slow - 1)
    existing.each_build_takes_a_place(build)
  }
}
