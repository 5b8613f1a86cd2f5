// A run is one line of the notebook: a few timings of one build, on one card, in one scene.
import json { Json }
import time

// Fifteen digits leave room for builds that are numbered by their date and time, and are as many as
// a chart or a spreadsheet can hold exactly.
pub type Build = Int where 0 <= it <= 999_999_999_999_999

pub const nanos_per_ms = 1_000_000

// A timing is a whole number of nanoseconds, up to an hour, so that the rules compare them exactly.
pub type Nanos = Int where 1 <= it <= 3_600_000 * nanos_per_ms

pub type Timings = List<Nanos> where it.size >= 1

pub data Run {
  build: Build,
  card: Text,
  scene: Text,
  timings: Timings,
  entered: time.Date,
  note: Text = "",
}

pub Run is Json

// The time that stands for the whole run. One hitch among three timings doesn't move it.
pub fn Run.median(self) -> Nanos {
  claim 2 * @timings.count(timing => timing <= result) >= @timings.size
  claim 2 * @timings.count(timing => timing >= result) >= @timings.size

  median_of(@timings)
}

pub fn Run.fastest(self) -> Nanos { @timings.min() else panic("a run has a timing") }
pub fn Run.slowest(self) -> Nanos { @timings.max() else panic("a run has a timing") }

pub fn median_of(timings: [Nanos]) -> Nanos {
  require not timings.is_empty()

  sorted = timings.sorted()
  (sorted[(sorted.size - 1) / 2] + sorted[sorted.size / 2]) / 2
}

pub spec fn count_timings(runs: [Run], build: Build) -> Int {
  runs.sum(run => if run.build == build { run.timings.size } else { 0 })
}

pub spec fn has_no_more_timings(part: [Run], whole: [Run]) -> Bool {
  every build: Build { count_timings(part, build) <= count_timings(whole, build) }
}

pub spec fn is_in_order(runs: [Run]) -> Bool {
  every later in 0..runs.size {
    every earlier in 0..later { runs[earlier].build <= runs[later].build }
  }
}
