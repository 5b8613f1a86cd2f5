// Which build numbers are real builds. There may be far too many to list, so they're counted.
import ./run { Build }

// `known` has every build that exists from the list's lowest to its highest, which are the numbers
// that the list covers. Outside those, every number is a build.
pub type Existing { known: List<Build> }
  claim every later in 0..@known.size {
    every earlier in 0..later { @known[earlier] < @known[later] }
  }

pub const every_number = Existing([])

pub fn Existing.new(listed: [Build]) -> Existing {
  claim every build: Build {
    result.covers(build) == (listed.any(it => it <= build) and listed.any(it => it >= build))
  }

  claim every build: Build {
    result.has(build) == (listed.has(build) or not result.covers(build))
  }

  var known = listed.sorted()
  known.dedup()

  // Sorting and dropping repeats keeps the same builds.
  prove every build: Build { known.has(build) == listed.has(build) }
  Existing { known }
}

// A build that has been timed exists, whether or not it's listed.
pub fn Existing.including(self, timed: [Build]) -> Existing {
  claim every build: Build { result.covers(build) == @covers(build) }
  claim every build: Build { result.has(build) == (@has(build) or timed.has(build)) }

  unlisted = timed.filter(build => not @has(build))
  if unlisted.is_empty() { self } else { Existing(@known + unlisted) }
}

pub fn Existing.has_list(self) -> Bool { not @known.is_empty() }

pub fn Existing.covers(self, build: Int) -> Bool {
  @has_list() and @known[0] <= build <= @known[@known.size - 1]
}

spec fn Existing.is_build(self, number: Int) -> Bool {
  @known.any(it => it == number) or @known.all(it => it < number) or @known.all(it => it > number)
}

// Counts the builds from `first` to `last` one by one.
pub spec fn Existing.tally(self, first: Int, last: Int) -> Int {
  range_list(first, last + 1).count(number => @is_build(number))
}

pub fn Existing.has(self, build: Int) -> Bool {
  claim result == @is_build(build)

  not @covers(build) or @known[@known.partition_point(it => it < build)] == build
}

// How many builds exist below this number. So the builds that exist have the places 0, 1, 2 and so
// on, with no gaps.
pub fn Existing.place_of(self, build: Int) -> Int {
  if not @has_list() or build <= @known[0] { return build }
  beyond = max(build - @known[@known.size - 1] - 1, 0)
  @known[0] + @known.partition_point(it => it < build) + beyond
}

pub fn Existing.at(self, place: Int) -> Int {
  claim @has(result) and @place_of(result) == place

  if not @has_list() or place <= @known[0] { return place }
  index = place - @known[0]
  if index < @known.size {
    @known[index]
  } else {
    @known[@known.size - 1] + 1 + index - @known.size
  }
}

// How many builds exist from `first` to `last`.
pub fn Existing.count(self, first: Build, last: Build) -> Int {
  require first <= last + 1
  claim result == @tally(first, last)

  proof @places_count_builds(first, last)
  @place_of(last + 1) - @place_of(first)
}

// The builds themselves. Count them first, since there may be no end of them.
pub fn Existing.between(self, first: Build, last: Build) -> List<Build> {
  start = @place_of(first)
  List.filled_by(@count(first, last), i => Build(@at(start + i)))
}

pub proof fn Existing.each_build_takes_a_place(self, number: Build) {
  claim @place_of(number + 1) == @place_of(number) + Int(@has(number))
}

pub proof fn Existing.places_count_builds(self, first: Build, last: Build) {
  require first <= last + 1
  claim @tally(first, last) == @place_of(last + 1) - @place_of(first)

  if first < last { @places_count_builds(first, last - 1) }
  @each_build_takes_a_place(last)
}
