// What's known about one step up in a history.
import ./recovery { Recovery }
import ./run { Build, Nanos, Run }
import ./suspects { Suspects }

// A reason to time a build again. Either a whole side of the step rests on one run, or an end of
// the range rests on one timing.
pub type Doubt = lone_run(Build) | lone_timing(Build)

pub fn Doubt.build(self) -> Build {
  match self {
    :lone_run(build) | :lone_timing(build) => build
  }
}

// `fast` and `slow` are the runs that vouch for each side.
pub fn find_doubt(fast: [Run], slow: [Run], suspects: Suspects) -> Doubt? {
  if slow.size == 1 { return :lone_run(suspects.first_slow) }
  if fast.size == 1 { return :lone_run(suspects.last_fast) }
  if timings_of(slow, suspects.first_slow) == 1 { return :lone_timing(suspects.first_slow) }
  if timings_of(fast, suspects.last_fast) == 1 { return :lone_timing(suspects.last_fast) }
  none
}

fn timings_of(runs: [Run], build: Build) -> Int {
  runs.sum(run => if run.build == build { run.timings.size } else { 0 })
}

// The most pressing comes first.
pub type Status = open | pinned | unconfirmed | recovered

pub data Slowdown {
  before: Nanos,
  after: Nanos,
  suspects: Suspects,
  next: Build?,
  doubt: Doubt?,
  recovery: Recovery?,
}

pub fn Slowdown.status(self) -> Status {
  if @recovery is some(recovery) and recovery.is_full and recovery.is_confirmed {
    return :recovered
  }

  if @doubt is some(:lone_run(_)) { return :unconfirmed }
  if @suspects.count() == 1 { :pinned } else { :open }
}

// A key that sorts slowdowns by status, and then from the largest down.
pub fn Slowdown.rank(self) -> (Int, Int) { (Int(@status()), -(@after * 1000 / @before)) }
