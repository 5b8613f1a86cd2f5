// "One stray timing never establishes a step", as a claim that compares two whole analyses.
import ./analysis { Analysis, findings_decide_slowdowns }
import ./division { have_same_steps }
import ./existing { Existing }
import ./history { History, order_of_entry_is_ignored }
import ./run { Build, Nanos, Run }
import ./search { find_plateaus }
import ./stray_timings {
  agree, are_near, company, count_agreeing, is_borne_out, is_repeated, is_steady, left_with,
  scatter_in_a_run, sifted, without_stray_timings,
}
import ./stretch {
  Percent, Stretch, a_step_takes_two_timings, count_outside, counted_by_run, is_step, outside_in,
}

part proofs/one_stray

spec fn differ(a: Nanos, b: Nanos, percent: Int) -> Bool {
  (a - b).abs() * 100 >= min(a, b) * percent
}

spec fn struck_from(run: Run, stray: Nanos) -> [Run] {
  left_with(run, run.timings.filter(timing => timing != stray))
}

// A history with a timing, and the same history without it. `run` is the one that has the timing,
// perhaps as its only one, and both histories have the `others`.
pub data Mishap {
  spoiled: History,
  clean: History,
  stray: Nanos,
  run: Run,
  others: List<Run>,
  percent: Percent,
}

spec fn Mishap.is_one_timing(self) -> Bool {
  @spoiled.subject == @clean.subject
    and @run.timings.count(timing => timing == @stray) == 1
    and is_permutation(@spoiled.runs, @others + [@run])
    and is_permutation(@clean.runs, @others + struck_from(@run, @stray))
}

// The timing is at least 10% from the rest of its run, and at least a step from those and from
// every timing of a build that's near. Nothing is asked of how the other timings lie.
pub spec fn Mishap.is_one_stray(self) -> Bool {
  is_alone_in_run = every timing in @run.timings {
    timing == @stray or differ(@stray, timing, max(10, @percent))
  }

  is_alone_nearby = every other in @others {
    if are_near(@run.build, other.build, @others) {
      every timing in other.timings { differ(@stray, timing, @percent) }
    }
  }

  @is_one_timing() and is_alone_in_run and is_alone_nearby
}

// A stray adds no step, removes none, moves none, and changes the level on neither side of one.
pub proof fn a_stray_changes_no_step(mishap: Mishap, skipped: List<Build>, known: Existing) {
  require mishap.is_one_stray()
  claim if Analysis(mishap.spoiled, mishap.percent, skipped, known: known) returns spoiled {
    if Analysis(mishap.clean, mishap.percent, skipped, known: known) returns clean {
      have_same_steps(spoiled.stretches, clean.stretches)
    }
  }

  mishap.stray_changes_no_evidence()
}

// Nor does it change any slowdown's range, status or recovery. The suggestion may differ, since a
// build whose only timing is a stray has still been tested.
pub proof fn a_stray_changes_no_slowdown(mishap: Mishap, skipped: List<Build>, known: Existing) {
  require mishap.is_one_stray()
  claim if Analysis(mishap.spoiled, mishap.percent, skipped, known: known) returns spoiled {
    if Analysis(mishap.clean, mishap.percent, skipped, known: known) returns clean {
      spoiled.slowdowns.size == clean.slowdowns.size and every i, slowdown in spoiled.slowdowns {
        slowdown.suspects == clean.slowdowns[i].suspects
          and slowdown.status() == clean.slowdowns[i].status()
          and slowdown.recovery == clean.slowdowns[i].recovery
      }
    }
  }

  mishap.stray_changes_no_evidence()
  findings_decide_slowdowns(
    Analysis(mishap.spoiled, mishap.percent, skipped, known: known),
    Analysis(mishap.clean, mishap.percent, skipped, known: known),
    without_stray_timings(mishap.clean, mishap.percent),
    find_plateaus(without_stray_timings(mishap.clean, mishap.percent), mishap.percent),
  )
}

// If all of a history's timings but one are within a step of each other, then it's one stretch and
// has no slowdown, whatever that one timing is and wherever it falls.
pub proof fn one_stray_makes_no_step(analysis: Analysis, low: Nanos, high: Nanos) {
  require (high - low) * 100 < low * analysis.percent
  require count_outside(analysis.history.runs.flat_map(run => run.timings), low, high) <= 1
  claim analysis.stretches.size <= 1 and analysis.slowdowns.is_empty()

  counted_by_run(analysis.history.runs, low, high)
  if analysis.stretches.size >= 2 {
    evidence_has_two_outside(analysis.stretches, analysis.percent, low, high)
  }
}
