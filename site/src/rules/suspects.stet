// The builds where a slowdown could have begun, and which of them to time next.
import ./run { Build }

// The suspects are the builds after `last_fast`, up to and including `first_slow`.
pub data Suspects { last_fast: Build, first_slow: Build } where last_fast < first_slow

pub fn Suspects.first(self) -> Build { @last_fast + 1 }
pub fn Suspects.count(self) -> Int { @first_slow - @last_fast }

// Whether timing this build could narrow the range.
pub fn Suspects.surrounds(self, build: Int) -> Bool { @last_fast < build < @first_slow }

// Returns the build that's nearest the middle and isn't ruled out, since whichever way its timing
// goes, that leaves the fewest suspects.
pub fn Suspects.suggest(self, ruled_out: [Build]) -> Build? {
  claim if result is some(build) {
    @last_fast < build < @first_slow and not ruled_out.has(build)
  }

  claim every other in @last_fast + 1..@first_slow {
    ruled_out.has(other) or (result is some(build) and @worst_case(build) <= @worst_case(other))
  }

  var below = (@last_fast + @first_slow) / 2
  var above = (@last_fast + @first_slow + 1) / 2
  while below > @last_fast {
    if not ruled_out.has(below) { return below }
    if not ruled_out.has(above) { return above }
    below -= 1
    above += 1
  }

  none
}

// `next` is inside the range and isn't ruled out, or else it's none and there's no such build.
pub spec fn Suspects.allows(self, next: Build?, ruled_out: [Build]) -> Bool {
  match next {
    some(build) => @last_fast < build < @first_slow and not ruled_out.has(build)
    none => every build in @last_fast + 1..@first_slow { ruled_out.has(build) }
  }
}

// The most suspects that can be left once this build has been found fast or slow.
pub spec fn Suspects.worst_case(self, build: Int) -> Int {
  max(build - @last_fast, @first_slow - build)
}
