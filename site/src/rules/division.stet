// Divides a history into level stretches.
import ./cuts { propose_cuts }
import ./history { History }
import ./noise { is_off_level }
import ./run { Build, Run, has_no_more_timings, is_in_order }
import ./stray_timings { without_stray_timings }
import ./stretch { Percent, Plateau, Stretch, has_builds_of, is_drawn_from, is_step }

part proofs/division

spec fn are_apart(plateaus: [Plateau]) -> Bool {
  every i in 1..plateaus.size { plateaus[i - 1].last_build() < plateaus[i].first_build() }
}

// The plateaus hold each of the history's runs once, in order, and no two share a build.
spec fn take_in(plateaus: [Plateau], history: History) -> Bool {
  identical(plateaus.flat_map(plateau => plateau.evidence), history.runs) and are_apart(plateaus)
}

fn cut_at(history: History, cuts: [Build]) -> List<Plateau> {
  claim take_in(result, history)
  claim if cuts.is_empty() { result.size <= 1 }

  runs = history.runs
  prove is_in_order(runs)
  var plateaus = List<Plateau>(), start = 0
  for end in 1..=runs.size {
    invariant 0 <= start < end and (end <= runs.size or start == runs.size)
    invariant identical(plateaus.flat_map(plateau => plateau.evidence)[..], runs[..start])
    invariant if cuts.is_empty() { plateaus.size <= Int(end > runs.size) }
    invariant if start < runs.size and plateaus.last() is some(last) {
      last.last_build() < runs[start].build
    }

    if end == runs.size or (runs[end].build != runs[end - 1].build and cuts.has(runs[end].build)) {
      plateaus.push(Plateau(runs[start..end]))
      start = end
    }
  }

  plateaus
}

fn unfounded_cut(plateaus: [Plateau], percent: Percent) -> Build? {
  claim if result is none {
    every i in 1..plateaus.size { is_step(plateaus[i - 1], plateaus[i], percent) }
  }

  for i in 1..plateaus.size {
    if not is_step(plateaus[i - 1], plateaus[i], percent) { return plateaus[i].first_build() }
  }

  none
}

pub spec fn keeps_to_its_level(plateau: Plateau, tolerance: F64) -> Bool {
  every run in plateau.evidence { not is_off_level(run, plateau.level, tolerance) }
}

spec fn keep_to_their_levels(plateaus: [Plateau], tolerance: F64) -> Bool {
  every plateau in plateaus { keeps_to_its_level(plateau, tolerance) }
}

// The furthest from their level come first.
fn runs_off_level(plateaus: [Plateau], tolerance: F64) -> List<Run> {
  claim if result.is_empty() { keep_to_their_levels(plateaus, tolerance) }

  var strays = plateaus.flat_map(it => {
    it.evidence
      .filter(run => is_off_level(run, it.level, tolerance))
      .map(run => (noise.distance(run.median(), it.level), run))
  })

  strays.sort_with((a, b) => a.0 > b.0)
  strays.map(it => it.1)
}

// A lone run that's above both of its neighbors, or below both, isn't a change that lasted. The run
// just after one has to wait, since it may only stand out beside the first.
fn blips(plateaus: [Plateau]) -> List<Run> {
  var found = List<Run>()
  for i in 2..plateaus.size {
    (before, middle, after) = (plateaus[i - 2], plateaus[i - 1], plateaus[i])
    stands_out = (middle.level > before.level) == (middle.level > after.level)
    if middle.evidence.size == 1 and stands_out and found.last() != before.evidence[0] {
      found.push(middle.evidence[0])
    }
  }

  found
}

// A search's plateaus stand only if it met no stray runs.
data Attempt { plateaus: List<Plateau>, strays: List<Run> }

// No cut is judged while there's a stray run, whose timings could outnumber the rest of its side.
fn search(history: History, percent: Percent, tolerance: F64) -> Attempt {
  claim take_in(result.plateaus, history)
  claim if result.strays.is_empty() { keep_to_their_levels(result.plateaus, tolerance) }
  claim if result.strays.is_empty() {
    every i in 1..result.plateaus.size {
      is_step(result.plateaus[i - 1], result.plateaus[i], percent)
    }
  }

  var cuts = propose_cuts(history.runs, tolerance)
  loop {
    plateaus = cut_at(history, cuts)
    strays = runs_off_level(plateaus, tolerance)
    if not strays.is_empty() { return Attempt { plateaus, strays } }
    unfounded = unfounded_cut(plateaus, percent)
      else return Attempt { strays: blips(plateaus), plateaus }
    cuts.retain(cut => cut != unfounded)
  }
}

// Some plateaus, and the tolerance that they were found with.
pub data Outline { plateaus: List<Plateau>, tolerance: F64 }

// The plateaus were found in this history. They're apart, rest on no stray, and have a step
// between each and the next.
spec fn is_sound(found: Outline, history: History, percent: Percent) -> Bool {
  plateaus = found.plateaus[..]
  are_apart(plateaus)
    and keep_to_their_levels(plateaus, found.tolerance)
    and is_drawn_from(plateaus.flat_map(plateau => plateau.evidence), history.runs)
    and every i in 1..plateaus.size { is_step(plateaus[i - 1], plateaus[i], percent) }
}

fn has_run_of_one_timing(runs: [Run]) -> Bool { runs.any(run => run.timings.size == 1) }

// How many levels were found. Those that two runs show come first.
fn Outline.levels_shown(self) -> (Int, Int) {
  (@plateaus.count(plateau => plateau.evidence.size >= 2), @plateaus.size)
}

// An uneven run can outvote the runs of one timing beside it, or come between two that agree. So
// there's a second search without the uneven runs, which stands if such runs then show more levels.
pub fn find_plateaus(history: History, percent: Percent) -> Outline {
  claim is_sound(result, history, percent)

  found = settle(history, percent)
  if not has_run_of_one_timing(history.runs) { return found }
  uneven = noise.uneven_runs(history.runs, percent)
  if uneven.is_empty() { return found }
  retried = settle(history, percent, left_out: uneven)
  is_better = retried.plateaus.size > 1
    and retried.levels_shown() > found.levels_shown()
    and retried.plateaus.any(plateau => has_run_of_one_timing(plateau.evidence))
  if is_better { retried } else { found }
}

// A run's timings may be borne out, and yet turn out to be far from its level. The page would call
// it a stray, so the search begins again without it.
fn settle(history: History, percent: Percent, left_out: [Run] = []) -> Outline {
  claim is_sound(result, history, percent)

  // Longer stray runs stay in `measured`. Without them the noise would seem smaller, which would
  // make strays of yet more runs.
  var measured = history.without(left_out), evidence = measured
  loop {
    invariant is_drawn_from(measured.runs, history.runs)
    invariant is_drawn_from(evidence.runs, history.runs)

    tolerance = noise.tolerance(measured.runs, percent)
    Attempt { plateaus, strays } = search(evidence, percent, tolerance)
    if strays.is_empty() { return Outline { plateaus, tolerance } }

    lone = strays.filter(run => run.timings.size == 1)
    if lone.is_empty() {
      evidence = evidence.without(strays)
    } else {
      // The milder ones may only look like strays beside the worst, so they get another hearing.
      // Any timing that only the worst bore out goes with them.
      worst = lone[..max(1, lone.size / 2)]
      measured = without_stray_timings(measured.without(worst), percent)
      evidence = measured
    }
  }
}

// A history's stretches, the tolerance that they were found with, and the history without its stray
// timings, in which they were found.
pub data Division { stretches: List<Stretch>, tolerance: F64, sifted: History }

pub fn divide(history: History, percent: Percent) -> Division {
  claim identical(result.sifted, without_stray_timings(history, percent))
  claim follow_from(
    result.stretches,
    result.tolerance,
    result.sifted,
    find_plateaus(result.sifted, percent),
  )
  claim have_steps_of(result.stretches, find_plateaus(result.sifted, percent).plateaus)
  claim divides(result.stretches, history)
  claim every i in 1..result.stretches.size {
    is_step(result.stretches[i - 1].plateau, result.stretches[i].plateau, percent)
  }

  claim is_drawn_from(result.stretches.flat_map(it => it.plateau.evidence), history.runs)
  claim result.stretches.size <= 1
    or every stretch in result.stretches { keeps_to_its_level(stretch.plateau, result.tolerance) }

  claim every stretch in result.stretches {
    has_no_more_timings(stretch.sifted, result.sifted.runs)
  }

  sifted = without_stray_timings(history, percent)
  found = find_plateaus(sifted, percent)

  // With no evidence there's no step, and the strays are all that there is to draw a level from.
  if found.plateaus.is_empty() {
    stretches: List<Stretch> = if history.runs.is_empty() {
      []
    } else {
      [Stretch(Plateau(history.runs), sifted.runs, history.runs)]
    }

    return Division { stretches, tolerance: noise.tolerance(history.runs, percent), sifted }
  }

  proof each_has_builds(history.runs, found.plateaus)
  stretches = share_out(history, sifted, found.plateaus)
  proof same_evidence(stretches, found.plateaus)
  Division { stretches, tolerance: found.tolerance, sifted }
}

// Gives each of the history's runs to the last of the plateaus that begins at or before it, or else
// to the first.
fn share_out(history: History, sifted: History, plateaus: [Plateau]) -> List<Stretch> {
  proved require not plateaus.is_empty()
    and every plateau in plateaus { has_builds_of(history.runs, plateau.evidence) }
  proved require are_apart(plateaus)
  claim divides(result, history) and result.size == plateaus.size
  claim every i, stretch in result { is_built_on(stretch, plateaus[i], sifted) }
  claim every i in 1..result.size { result[i].first_build() == plateaus[i].first_build() }

  runs = history.runs
  prove is_in_order(runs)
  var stretches = List<Stretch>(), start = 0
  for i, plateau in plateaus {
    invariant stretches.size == i and 0 <= start <= runs.size and share_no_build(stretches)
    invariant identical(stretches.flat_map(it => it.runs)[..], runs[..start])
    invariant if 0 < start < runs.size { runs[start - 1].build < runs[start].build }
    invariant if i == plateaus.size { start == runs.size }
    invariant if 0 < i < plateaus.size {
      start < runs.size
        and runs[start].build == plateaus[i].first_build()
        and stretches[i - 1].last_build() < runs[start].build
    }

    end = if plateaus.get(i + 1) is some(next) {
      history.position_of(next.first_build())
    } else {
      runs.size
    }

    proof slice_has_builds(runs, start, end, plateau.evidence)
    spanned = sifted.between(plateau.first_build(), plateau.last_build())
    stretches.push(Stretch(plateau, spanned, runs[start..end]))
    start = end
  }

  stretches
}

// The stretches hold each of the history's runs once, in order, and no two share a build.
pub spec fn divides(stretches: [Stretch], history: History) -> Bool {
  identical(stretches.flat_map(stretch => stretch.runs), history.runs) and share_no_build(stretches)
}

spec fn share_no_build(stretches: [Stretch]) -> Bool {
  every i in 1..stretches.size { stretches[i - 1].last_build() < stretches[i].first_build() }
}

// They have as many steps, at the same builds and between the same levels.
pub spec fn have_same_steps(a: [Stretch], b: [Stretch]) -> Bool {
  opaque

  max(a.size, 1) == max(b.size, 1) and every i in 1..a.size {
    a[i].first_build() == b[i].first_build()
      and a[i - 1].level() == b[i - 1].level()
      and a[i].level() == b[i].level()
  }
}

// The stretches have the plateaus' steps, at the same builds and between the same levels.
pub spec fn have_steps_of(stretches: [Stretch], plateaus: [Plateau]) -> Bool {
  opaque

  max(stretches.size, 1) == max(plateaus.size, 1) and every i in 1..stretches.size {
    stretches[i].first_build() == plateaus[i].first_build()
      and stretches[i - 1].level() == plateaus[i - 1].level
      and stretches[i].level() == plateaus[i].level
  }
}

spec fn is_built_on(stretch: Stretch, plateau: Plateau, sifted: History) -> Bool {
  identical(stretch.plateau, plateau)
    and identical(stretch.sifted[..], sifted.between(plateau.first_build(), plateau.last_build()))
}

// If there's a step, then all that it's judged by comes from the sifted history and its outline.
pub spec fn follow_from(
  stretches: [Stretch],
  tolerance: F64,
  sifted: History,
  found: Outline,
) -> Bool {
  max(stretches.size, 1) == max(found.plateaus.size, 1)
    and if stretches.size > 1 {
      identical(tolerance, found.tolerance)
        and every i, stretch in stretches { is_built_on(stretch, found.plateaus[i], sifted) }
    }
}
