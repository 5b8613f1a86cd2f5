// Divides a history into level stretches.
import ./cuts { propose_cuts }
import ./history { History }
import ./noise { is_off_level }
import ./run { Build, Run, has_no_more_timings, is_in_order }
import ./stray_timings { without_stray_timings }
import ./stretch { Percent, Stretch, has_builds_of, is_drawn_from, is_step }

part proofs/division

// The stretches hold each of the history's runs once, in order, and no two share a build.
pub spec fn divides(stretches: [Stretch], history: History) -> Bool {
  identical(stretches.flat_map(stretch => stretch.runs), history.runs) and are_apart(stretches)
}

spec fn are_apart(stretches: [Stretch]) -> Bool {
  every i in 1..stretches.size { stretches[i - 1].last_build() < stretches[i].first_build() }
}

spec fn set_nothing_aside(stretches: [Stretch]) -> Bool {
  every stretch in stretches { identical(stretch.evidence, stretch.runs) }
}

fn cut_at(history: History, cuts: [Build]) -> List<Stretch> {
  claim divides(result, history) and set_nothing_aside(result)
  claim if cuts.is_empty() { result.size <= 1 }

  runs = history.runs
  prove is_in_order(runs)
  var stretches = List<Stretch>(), start = 0
  for end in 1..=runs.size {
    invariant 0 <= start < end and (end <= runs.size or start == runs.size)
    invariant identical(stretches.flat_map(stretch => stretch.runs)[..], runs[..start])
    invariant set_nothing_aside(stretches)
    invariant if cuts.is_empty() { stretches.size <= Int(end > runs.size) }
    invariant if start < runs.size and stretches.last() is some(last) {
      last.last_build() < runs[start].build
    }

    if end == runs.size or (runs[end].build != runs[end - 1].build and cuts.has(runs[end].build)) {
      stretches.push(Stretch(runs[start..end]))
      start = end
    }
  }

  stretches
}

fn unfounded_cut(stretches: [Stretch], percent: Percent) -> Build? {
  claim if result is none {
    every i in 1..stretches.size { is_step(stretches[i - 1], stretches[i], percent) }
  }

  for i in 1..stretches.size {
    if not is_step(stretches[i - 1], stretches[i], percent) { return stretches[i].first_build() }
  }

  none
}

pub spec fn keep_to_their_levels(stretches: [Stretch], tolerance: F64) -> Bool {
  every stretch in stretches {
    every run in stretch.evidence { not is_off_level(run, stretch.level, tolerance) }
  }
}

// The furthest from their level come first.
fn runs_off_level(stretches: [Stretch], tolerance: F64) -> List<Run> {
  claim if result.is_empty() { keep_to_their_levels(stretches, tolerance) }

  var strays = stretches.flat_map(it => {
    it.evidence
      .filter(run => is_off_level(run, it.level, tolerance))
      .map(run => (noise.distance(run.median(), it.level), run))
  })

  strays.sort_with((a, b) => a.0 > b.0)
  strays.map(it => it.1)
}

// A lone run that's above both of its neighbors, or below both, isn't a change that lasted. The run
// just after one has to wait, since it may only stand out beside the first.
fn blips(stretches: [Stretch]) -> List<Run> {
  var found = List<Run>()
  for i in 2..stretches.size {
    (before, middle, after) = (stretches[i - 2], stretches[i - 1], stretches[i])
    stands_out = (middle.level > before.level) == (middle.level > after.level)
    if middle.runs.size == 1 and stands_out and found.last() != before.runs[0] {
      found.push(middle.runs[0])
    }
  }

  found
}

// A search's stretches stand only if it met no stray runs.
data Attempt { stretches: List<Stretch>, strays: List<Run> }

// No cut is judged while there's a stray run, whose timings could outnumber the rest of its side.
fn search(history: History, percent: Percent, tolerance: F64) -> Attempt {
  claim divides(result.stretches, history) and set_nothing_aside(result.stretches)
  claim if result.strays.is_empty() { keep_to_their_levels(result.stretches, tolerance) }
  claim if result.strays.is_empty() {
    every i in 1..result.stretches.size {
      is_step(result.stretches[i - 1], result.stretches[i], percent)
    }
  }

  var cuts = propose_cuts(history.runs, tolerance)
  loop {
    stretches = cut_at(history, cuts)
    strays = runs_off_level(stretches, tolerance)
    if not strays.is_empty() { return Attempt { stretches, strays } }
    unfounded = unfounded_cut(stretches, percent)
      else return Attempt { strays: blips(stretches), stretches }
    cuts.retain(cut => cut != unfounded)
  }
}

// Some stretches, the tolerance that they were found with, and the history without its stray
// timings, in which they were found.
pub data Division { stretches: List<Stretch>, tolerance: F64, sifted: History }

fn with_sifted(stretches: [Stretch], sifted: History) -> List<Stretch> {
  claim identical(result.flat_map(it => it.runs), stretches.flat_map(it => it.runs))

  stretches.map(it => it.with_sifted(sifted.between(it.first_build(), it.last_build())))
}

// The stretches were found in this history. They're apart, rest on no stray, and have a step
// between each and the next.
spec fn is_sound(found: Division, history: History, percent: Percent) -> Bool {
  stretches = found.stretches[..]
  identical(found.sifted, history)
    and are_apart(stretches)
    and set_nothing_aside(stretches)
    and keep_to_their_levels(stretches, found.tolerance)
    and (every stretch in stretches { has_no_more_timings(stretch.sifted, history.runs) })
    and is_drawn_from(stretches.flat_map(stretch => stretch.runs), history.runs)
    and every i in 1..stretches.size { is_step(stretches[i - 1], stretches[i], percent) }
}

fn has_run_of_one_timing(runs: [Run]) -> Bool { runs.any(run => run.timings.size == 1) }

// How many levels were found. Those that two runs show come first.
fn Division.levels_shown(self) -> (Int, Int) {
  (@stretches.count(stretch => stretch.evidence.size >= 2), @stretches.size)
}

// An uneven run can outvote the runs of one timing beside it, or come between two that agree. So
// there's a second search without the uneven runs, which stands if such runs then show more levels.
pub fn find_stretches(history: History, percent: Percent) -> Division {
  claim is_sound(result, history, percent)

  found = settle(history, percent)
  if not has_run_of_one_timing(history.runs) { return found }
  uneven = noise.uneven_runs(history.runs, percent)
  if uneven.is_empty() { return found }
  retried = settle(history, percent, left_out: uneven)
  is_better = retried.stretches.size > 1
    and retried.levels_shown() > found.levels_shown()
    and retried.stretches.any(stretch => has_run_of_one_timing(stretch.evidence))
  if is_better { retried } else { found }
}

// A run's timings may be borne out, and yet turn out to be far from its level. The page would call
// it a stray, so the search begins again without it.
fn settle(history: History, percent: Percent, left_out: [Run] = []) -> Division {
  claim is_sound(result, history, percent)

  // Longer stray runs stay in `measured`. Without them the noise would seem smaller, which would
  // make strays of yet more runs.
  var measured = history.without(left_out), evidence = measured
  loop {
    invariant is_drawn_from(measured.runs, history.runs)
    invariant is_drawn_from(evidence.runs, history.runs)

    tolerance = noise.tolerance(measured.runs, percent)
    Attempt { stretches, strays } = search(evidence, percent, tolerance)
    if strays.is_empty() {
      return Division { stretches: with_sifted(stretches, history), tolerance, sifted: history }
    }

    lone = strays.filter(run => run.timings.size == 1)
    if lone.is_empty() {
      evidence = evidence.without(strays)
    } else {
      // The milder ones may only look like strays beside the worst, so they get another hearing.
      // Any timing that only the worst bore out goes with them.
      worst = lone[..max(1, lone.size / 2)]
      measured = without_stray_timings(measured.without(worst), percent)
      evidence = measured
    }
  }
}

// Gives each of the history's runs to the last of the stretches that begins at or before it, or
// else to the first.
fn cover(history: History, found: [Stretch]) -> List<Stretch> {
  proved require not found.is_empty()
    and every stretch in found { has_builds_of(history.runs, stretch.runs) }
  proved require are_apart(found) and set_nothing_aside(found)
  claim divides(result, history) and result.size == found.size
  claim every i, stretch in result { stretch.has_findings_of(found[i]) }
  claim every i in 1..result.size { result[i].first_build() == found[i].first_build() }

  runs = history.runs
  prove is_in_order(runs)
  var stretches = List<Stretch>(), start = 0
  for i, stretch in found {
    invariant stretches.size == i and 0 <= start <= runs.size and are_apart(stretches)
    invariant identical(stretches.flat_map(it => it.runs)[..], runs[..start])
    invariant if 0 < start < runs.size { runs[start - 1].build < runs[start].build }
    invariant if i == found.size { start == runs.size }
    invariant if 0 < i < found.size {
      start < runs.size
        and runs[start].build == found[i].first_build()
        and stretches[i - 1].last_build() < runs[start].build
    }

    end = if found.get(i + 1) is some(next) {
      history.position_of(next.first_build())
    } else {
      runs.size
    }

    proof slice_has_builds(runs, start, end, stretch.evidence)
    stretches.push(stretch.covering(runs[start..end]))
    start = end
  }

  stretches
}

// They have as many steps, at the same builds and between the same levels.
pub spec fn have_same_steps(a: [Stretch], b: [Stretch]) -> Bool {
  opaque

  max(a.size, 1) == max(b.size, 1) and every i in 1..a.size {
    a[i].first_build() == b[i].first_build()
      and a[i - 1].level == b[i - 1].level
      and a[i].level == b[i].level
  }
}

// If there's a step, then all that it's judged by is as `found` has it.
pub spec fn follow_from(stretches: [Stretch], tolerance: F64, found: Division) -> Bool {
  max(stretches.size, 1) == max(found.stretches.size, 1)
    and if stretches.size > 1 {
      identical(tolerance, found.tolerance)
        and every i, stretch in stretches { stretch.has_findings_of(found.stretches[i]) }
    }
}

pub fn divide(history: History, percent: Percent) -> Division {
  claim follow_from(
    result.stretches,
    result.tolerance,
    find_stretches(without_stray_timings(history, percent), percent),
  )
  claim have_same_steps(
    result.stretches,
    find_stretches(without_stray_timings(history, percent), percent).stretches,
  )
  claim divides(result.stretches, history)
  claim every i in 1..result.stretches.size {
    is_step(result.stretches[i - 1], result.stretches[i], percent)
  }

  claim is_drawn_from(result.stretches.flat_map(stretch => stretch.evidence), history.runs)
  claim result.stretches.size <= 1 or keep_to_their_levels(result.stretches, result.tolerance)

  found = find_stretches(without_stray_timings(history, percent), percent)

  // With no evidence there's no step, and the strays are all that there is to draw a level from.
  if found.stretches.is_empty() {
    whole = cut_at(history, [])
    return Division { ..found, stretches: whole, tolerance: noise.tolerance(history.runs, percent) }
  }

  proof each_has_builds(history.runs, found.stretches)
  stretches = cover(history, found.stretches)
  proof same_evidence(stretches, found.stretches)
  Division { ..found, stretches }
}
