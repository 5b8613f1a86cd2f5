// A stretch is a series of runs at one level, its plateau is the evidence for that level, and a
// step is what lies between two plateaus. This file says how much evidence a step needs.
import ./run { Build, Nanos, Run, is_in_order }

// The smallest change that counts as a step.
pub type Percent = Int where 1 <= it <= 100

pub fn exceeds(slow: Nanos, fast: Nanos, percent: Percent) -> Bool {
  claim result == ((slow - fast) * 100 >= fast * percent)

  slow * 100 >= fast * (100 + percent)
}

// Where the bulk of some timings lie. Strike out any one, and most of the rest are still at or
// above `low`, and most are still at or below `high`.
pub data Bulk { low: Nanos, high: Nanos }

pub spec fn is_bulk_of(bulk: Bulk, timings: [Nanos]) -> Bool {
  2 * (timings.count(timing => timing >= bulk.low) - 1) > timings.size - 1
    and 2 * (timings.count(timing => timing <= bulk.high) - 1) > timings.size - 1
}

// A lone timing has no bulk, since nothing is left when it's struck out.
fn bulk_of(timings: [Nanos]) -> Bulk? {
  claim (result is none) == (timings.size < 2)
  claim if result is some(bulk) { is_bulk_of(bulk, timings) }

  if timings.size < 2 { return none }
  sorted = timings.sorted()
  Bulk { low: sorted[(sorted.size - 2) / 2], high: sorted[(sorted.size + 1) / 2] }
}

spec fn votes_of(run: Run) -> Int { min(run.timings.size, 2) }

spec fn votes_below(runs: [Run], level: Int) -> Int {
  runs.sum(run => if run.median() < level { votes_of(run) } else { 0 })
}

spec fn is_level_of(level: Nanos, runs: [Run]) -> Bool {
  opaque

  2 * votes_below(runs, level) < runs.sum(votes_of) <= 2 * votes_below(runs, level + 1)
}

// The level is the median of the middle run, or of the faster of the two middle ones. A run with
// only one timing gets half a vote, and no run gets more than one, however long it is.
fn level_of(runs: [Run]) -> Nanos {
  require not runs.is_empty()
  claim is_level_of(result, runs)

  var votes = List<Nanos>()
  for at, run in runs {
    invariant votes.size == runs[..at].sum(votes_of)
    invariant every level: Nanos {
      votes.count(vote => vote < level) == votes_below(runs[..at], level)
        and votes.count(vote => vote <= level) == votes_below(runs[..at], level + 1)
    }

    median = run.median()
    votes.push(median)
    if run.timings.size > 1 { votes.push(median) }
  }

  middle_vote(votes)
}

fn middle_vote(votes: [Nanos]) -> Nanos {
  claim 2 * votes.count(vote => vote < result) < votes.size
  claim 2 * votes.count(vote => vote <= result) >= votes.size

  votes.sorted()[(votes.size - 1) / 2]
}

// Some evidence, in order of build, and what's worked out from it alone.
pub type Plateau {
  pub readonly evidence: List<Run>,
  pub readonly timings: List<Nanos>,
  pub readonly level: Nanos,
  pub readonly bulk: Bulk?,
}
  claim not @evidence.is_empty() and is_in_order(@evidence)
  claim @timings == @evidence.flat_map(run => run.timings)
  claim is_level_of(@level, @evidence)
  claim if @bulk is some(bulk) { is_bulk_of(bulk, @timings) }

pub fn Plateau.new(evidence: [Run]) -> Plateau {
  require not evidence.is_empty()
  proved require is_in_order(evidence)
  claim identical(result.evidence[..], evidence)

  timings = evidence.flat_map(run => run.timings)
  Plateau { evidence, level: level_of(evidence), bulk: bulk_of(timings), timings }
}

pub fn Plateau.first_build(self) -> Build { @evidence[0].build }
pub fn Plateau.last_build(self) -> Build { @evidence[@evidence.size - 1].build }

pub type Stretch {
  pub readonly plateau: Plateau,
  // Every run from the plateau's first build to its last, without its stray timings.
  pub readonly sifted: List<Run>,
  // The stretch's share of the history, as it was entered. Nothing is judged by these.
  pub readonly runs: List<Run>,
}
  claim not @runs.is_empty() and has_builds_of(@runs, @plateau.evidence)

pub fn Stretch.new(plateau: Plateau, sifted: [Run], runs: [Run]) -> Stretch {
  require not runs.is_empty()
  proved require has_builds_of(runs, plateau.evidence)

  Stretch { plateau, sifted, runs }
}

pub fn Stretch.level(self) -> Nanos { @plateau.level }
pub fn Stretch.first_build(self) -> Build { @runs[0].build }
pub fn Stretch.last_build(self) -> Build { @runs[@runs.size - 1].build }

pub spec fn Stretch.has_findings_of(self, other: Stretch) -> Bool {
  identical(@plateau, other.plateau) and identical(@sifted, other.sifted)
}

// The levels have to differ by `percent`, and so does the bulk of the timings.
pub fn Plateau.is_slower_than(self, fast: Plateau, percent: Percent) -> Bool {
  claim result
    == (exceeds(@level, fast.level, percent)
      and @bulk is some(above)
      and fast.bulk is some(below)
      and exceeds(above.low, below.high, percent))

  slow_bulk = @bulk else return false
  fast_bulk = fast.bulk else return false
  exceeds(@level, fast.level, percent) and exceeds(slow_bulk.low, fast_bulk.high, percent)
}

pub fn is_step(before: Plateau, after: Plateau, percent: Percent) -> Bool {
  after.is_slower_than(before, percent) or before.is_slower_than(after, percent)
}

pub spec fn count_outside(timings: [Nanos], low: Nanos, high: Nanos) -> Int {
  timings.count(timing => timing < low or timing > high)
}

// `part` has no build that `whole` lacks, and no more timings outside any band.
pub spec fn is_drawn_from(part: [Run], whole: [Run]) -> Bool {
  has_builds_of(whole, part) and every low: Nanos {
    every high: Nanos { outside_in(part, low, high) <= outside_in(whole, low, high) }
  }
}

pub spec fn has_builds_of(whole: [Run], part: [Run]) -> Bool {
  every run in part {
    any other in whole { other.build == run.build }
  }
}

pub spec fn outside_in(runs: [Run], low: Nanos, high: Nanos) -> Int {
  runs.sum(run => count_outside(run.timings, low, high))
}

pub proof fn counted_by_run(runs: [Run], low: Nanos, high: Nanos) {
  claim outside_in(runs, low, high) == count_outside(runs.flat_map(run => run.timings), low, high)

  if not runs.is_empty() { counted_by_run(runs[..runs.size - 1], low, high) }
}

// Take any band that's narrower than a step. At least two of a step's timings lie outside it.
pub proof fn a_step_takes_two_timings(
  before: Plateau,
  after: Plateau,
  percent: Percent,
  low: Nanos,
  high: Nanos,
) {
  require is_step(before, after, percent)
  require (high - low) * 100 < low * percent
  claim count_outside(before.timings, low, high) + count_outside(after.timings, low, high) >= 2
}
