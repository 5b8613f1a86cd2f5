// Searches a sifted history for its plateaus. The search has three layers, which come in this
// order, and each of which may call the next more than once:
//
// 1. find_plateaus decides whether the uneven runs count as evidence.
// 2. set_strays_aside takes stray runs out of the evidence, until none is left.
// 3. keep_real_cuts cuts the evidence where cuts.stet proposes, and drops each cut that's no step.
import ./cuts { propose_cuts }
import ./history { History }
import ./noise { is_off_level }
import ./run { Build, Run, is_in_order }
import ./stray_timings { without_stray_timings }
import ./stretch { Percent, Plateau, is_drawn_from, is_step }

// A history's plateaus, and the tolerance that they were found with.
pub data Outline { plateaus: List<Plateau>, tolerance: F64 }

// An uneven run can outvote the runs of one timing beside it, or come between two that agree, and
// so hide their step. So a history that has both kinds is searched with and without the uneven
// ones.
pub fn find_plateaus(history: History, percent: Percent) -> Outline {
  claim is_sound(result, history, percent)

  with_uneven = set_strays_aside(history, percent)
  if not has_run_of_one_timing(history.runs) { return with_uneven }
  uneven = noise.uneven_runs(history.runs, percent)
  if uneven.is_empty() { return with_uneven }
  without_uneven = set_strays_aside(history, percent, left_out: uneven)
  if without_uneven.shows_a_step_hidden_in(with_uneven) { without_uneven } else { with_uneven }
}

fn has_run_of_one_timing(runs: [Run]) -> Bool { runs.any(run => run.timings.size == 1) }

// An uneven run is evidence like any other, so leaving it out has to pass each of these tests.
fn Outline.shows_a_step_hidden_in(self, other: Outline) -> Bool {
  // One plateau can count as more than the other outline has, but it's no step.
  has_step = @plateaus.size > 1

  // On a tie, nothing was hidden.
  shows_more = @levels_shown() > other.levels_shown()

  // Only runs of one timing can be hidden in that way, so the step has to be among some of them.
  has_outvoted_run = @plateaus.any(plateau => has_run_of_one_timing(plateau.evidence))

  has_step and shows_more and has_outvoted_run
}

// How many levels were found. Those that two runs show are counted first, so that one of them is
// never given up for levels that rest on one run each.
fn Outline.levels_shown(self) -> (Int, Int) {
  (@plateaus.count(plateau => plateau.evidence.size >= 2), @plateaus.size)
}

// A run's timings may be borne out, and yet turn out to be far from its level. The page would call
// it a stray run, so the cuts are made again without it.
fn set_strays_aside(history: History, percent: Percent, left_out: [Run] = []) -> Outline {
  claim is_sound(result, history, percent)

  // The noise is measured on `measured`, which keeps the stray runs that have several timings.
  // Without them the noise would seem smaller, which would make strays of yet more runs.
  var measured = history.without(left_out), evidence = measured
  loop {
    invariant is_drawn_from(measured.runs, history.runs)
    invariant is_drawn_from(evidence.runs, history.runs)

    tolerance = noise.tolerance(measured.runs, percent)
    Attempt { plateaus, stray_runs } = keep_real_cuts(evidence, percent, tolerance)
    if stray_runs.is_empty() { return Outline { plateaus, tolerance } }

    singles = stray_runs.filter(run => run.timings.size == 1)
    if singles.is_empty() {
      evidence = evidence.without(stray_runs)
    } else {
      // The milder ones may only look like strays beside the worst, so they get another hearing.
      // Any timing that only the worst bore out goes with them.
      worst = singles[..max(1, singles.size / 2)]
      measured = without_stray_timings(measured.without(worst), percent)
      evidence = measured
    }
  }
}

// The plateaus stand only if there are no stray runs.
data Attempt { plateaus: List<Plateau>, stray_runs: List<Run> }

// No cut is judged while there's a stray run, whose timings could outnumber the rest of its side.
fn keep_real_cuts(evidence: History, percent: Percent, tolerance: F64) -> Attempt {
  claim take_in(result.plateaus, evidence)
  claim if result.stray_runs.is_empty() { keep_to_their_levels(result.plateaus, tolerance) }
  claim if result.stray_runs.is_empty() {
    every i in 1..result.plateaus.size {
      is_step(result.plateaus[i - 1], result.plateaus[i], percent)
    }
  }

  var cuts = propose_cuts(evidence.runs, tolerance)
  loop {
    plateaus = cut_at(evidence, cuts)
    stray_runs = runs_off_level(plateaus, tolerance)
    if not stray_runs.is_empty() { return Attempt { plateaus, stray_runs } }
    unfounded = unfounded_cut(plateaus, percent)
      else return Attempt { stray_runs: blips(plateaus), plateaus }
    cuts.retain(cut => cut != unfounded)
  }
}

fn cut_at(history: History, cuts: [Build]) -> List<Plateau> {
  claim take_in(result, history)
  claim if cuts.is_empty() { result.size <= 1 }

  runs = history.runs
  prove is_in_order(runs)
  var plateaus = List<Plateau>(), start = 0
  for end in 1..=runs.size {
    invariant 0 <= start < end and (end <= runs.size or start == runs.size)
    invariant identical(plateaus.flat_map(plateau => plateau.evidence)[..], runs[..start])
    invariant if cuts.is_empty() { plateaus.size <= Int(end > runs.size) }
    invariant if start < runs.size and plateaus.last() is some(last) {
      last.last_build() < runs[start].build
    }

    if end == runs.size or (runs[end].build != runs[end - 1].build and cuts.has(runs[end].build)) {
      plateaus.push(Plateau(runs[start..end]))
      start = end
    }
  }

  plateaus
}

// The furthest from their level come first.
fn runs_off_level(plateaus: [Plateau], tolerance: F64) -> List<Run> {
  claim if result.is_empty() { keep_to_their_levels(plateaus, tolerance) }

  var found = plateaus.flat_map(it => {
    it.evidence
      .filter(run => is_off_level(run, it.level, tolerance))
      .map(run => (noise.distance(run.median(), it.level), run))
  })

  found.sort_with((a, b) => a.0 > b.0)
  found.map(it => it.1)
}

// The first cut that's no step.
fn unfounded_cut(plateaus: [Plateau], percent: Percent) -> Build? {
  claim if result is none {
    every i in 1..plateaus.size { is_step(plateaus[i - 1], plateaus[i], percent) }
  }

  for i in 1..plateaus.size {
    if not is_step(plateaus[i - 1], plateaus[i], percent) { return plateaus[i].first_build() }
  }

  none
}

// A lone run that's above both of its neighbors, or below both, isn't a change that lasted. The run
// just after one has to wait, since it may only stand out beside the first.
fn blips(plateaus: [Plateau]) -> List<Run> {
  var found = List<Run>()
  for i in 2..plateaus.size {
    (before, middle, after) = (plateaus[i - 2], plateaus[i - 1], plateaus[i])
    stands_out = (middle.level > before.level) == (middle.level > after.level)
    if middle.evidence.size == 1 and stands_out and found.last() != before.evidence[0] {
      found.push(middle.evidence[0])
    }
  }

  found
}

// The plateaus were found in this history. They're apart, keep to their levels, and have a step
// between each and the next.
spec fn is_sound(found: Outline, history: History, percent: Percent) -> Bool {
  plateaus = found.plateaus[..]
  are_apart(plateaus)
    and keep_to_their_levels(plateaus, found.tolerance)
    and is_drawn_from(plateaus.flat_map(plateau => plateau.evidence), history.runs)
    and every i in 1..plateaus.size { is_step(plateaus[i - 1], plateaus[i], percent) }
}

pub spec fn are_apart(plateaus: [Plateau]) -> Bool {
  every i in 1..plateaus.size { plateaus[i - 1].last_build() < plateaus[i].first_build() }
}

// The plateaus hold each of the history's runs once, in order, and no two share a build.
spec fn take_in(plateaus: [Plateau], history: History) -> Bool {
  identical(plateaus.flat_map(plateau => plateau.evidence), history.runs) and are_apart(plateaus)
}

pub spec fn keeps_to_its_level(plateau: Plateau, tolerance: F64) -> Bool {
  every run in plateau.evidence { not is_off_level(run, plateau.level, tolerance) }
}

spec fn keep_to_their_levels(plateaus: [Plateau], tolerance: F64) -> Bool {
  every plateau in plateaus { keeps_to_its_level(plateau, tolerance) }
}
