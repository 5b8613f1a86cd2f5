// What's known about one step up in a history.
import ./recovery { Recovery }
import ./run { Build, Nanos }
import ./suspects { Suspects }

// A reason to time a build again. Either a whole side of the step rests on one run, or an end of
// the range rests on one timing.
pub type Doubt = lone_run(Build) | lone_timing(Build)

pub fn Doubt.build(self) -> Build {
  match self {
    :lone_run(build) | :lone_timing(build) => build
  }
}

// One end of a range, with how many runs stand for its side, and how many timings for its build.
pub data End { build: Build, runs: Int, timings: Int }

pub fn find_doubt(fast: End, slow: End) -> Doubt? {
  if slow.runs < 2 { return :lone_run(slow.build) }
  if fast.runs < 2 { return :lone_run(fast.build) }
  if slow.timings < 2 { return :lone_timing(slow.build) }
  if fast.timings < 2 { return :lone_timing(fast.build) }
  none
}

// The most pressing comes first.
pub type Status = open | pinned | unconfirmed | recovered

pub data Slowdown {
  before: Nanos,
  after: Nanos,
  suspects: Suspects,
  next: Build?,
  doubt: Doubt?,
  recovery: Recovery?,
}

// A single timing may narrow a range, but can't pin it to one build.
pub fn Slowdown.is_unconfirmed(self) -> Bool {
  @doubt is some(:lone_run(_)) or (@doubt is not none and @suspects.count == 1)
}

pub fn Slowdown.status(self) -> Status {
  spec has_recovered = @recovery is some(it) and it.is_full and it.is_confirmed
  claim (result == :recovered) == has_recovered
  claim (result == :pinned) == (not has_recovered and @suspects.count == 1 and @doubt is none)

  if @recovery is some(recovery) and recovery.is_full and recovery.is_confirmed {
    return :recovered
  }

  if @is_unconfirmed() { return :unconfirmed }
  if @suspects.count == 1 { :pinned } else { :open }
}

pub fn Slowdown.needs_narrowing(self) -> Bool { @suspects.count > 1 and @status() != :recovered }

// A key that sorts slowdowns by status, and then from the largest down.
pub fn Slowdown.rank(self) -> (Int, Int) { (Int(@status()), -(@after * 1000 / @before)) }
