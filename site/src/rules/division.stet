// Divides a history into level stretches.
import ./cuts { propose_cuts }
import ./history { History }
import ./noise { is_stray, without_lone_strays }
import ./run { Build, Run }
import ./strays { without_strays }
import ./stretch { Percent, Stretch, is_step }

// The stretches hold each of the history's runs once, in order, and no two share a build.
pub spec fn divides(stretches: [Stretch], history: History) -> Bool {
  identical(stretches.flat_map(stretch => stretch.runs), history.runs) and are_apart(stretches)
}

spec fn are_apart(stretches: [Stretch]) -> Bool {
  every i in 1..stretches.size { stretches[i - 1].last_build() < stretches[i].first_build() }
}

fn cut_at(history: History, cuts: [Build]) -> List<Stretch> {
  claim divides(result, history)

  runs = history.runs
  var stretches = List<Stretch>(), start = 0
  for end in 1..=runs.size {
    invariant 0 <= start < end and (end <= runs.size or start == runs.size)
    invariant identical(stretches.flat_map(stretch => stretch.runs)[..], runs[..start])
    invariant if start < runs.size and stretches.last() is some(last) {
      last.last_build() < runs[start].build
    }

    if end == runs.size or (runs[end].build != runs[end - 1].build and cuts.has(runs[end].build)) {
      stretches.push(Stretch(runs[start..end]))
      start = end
    }
  }

  stretches
}

// A lone run that's above both of its neighbors, or below both, isn't a change that lasted.
// Strays beside it don't count as company.
fn is_blip(before: Stretch, stretch: Stretch, after: Stretch, tolerance: F64) -> Bool {
  is_lone = stretch.runs.count(run => not is_stray(run, stretch.level, tolerance)) == 1
  is_lone and (stretch.level > before.level) == (stretch.level > after.level)
}

fn unfounded_cut(stretches: [Stretch], percent: Percent, tolerance: F64) -> Build? {
  claim if result is none {
    every i in 1..stretches.size { is_step(stretches[i - 1], stretches[i], percent) }
  }

  for i in 1..stretches.size {
    if not is_step(stretches[i - 1], stretches[i], percent) { return stretches[i].first_build() }
  }

  for i in 2..stretches.size {
    middle = stretches[i - 1]
    if is_blip(stretches[i - 2], middle, stretches[i], tolerance) { return middle.first_build() }
  }

  none
}

fn search(history: History, percent: Percent, tolerance: F64) -> List<Stretch> {
  claim divides(result, history)
  claim every i in 1..result.size { is_step(result[i - 1], result[i], percent) }

  var cuts = propose_cuts(without_lone_strays(history.runs, tolerance), tolerance)
  loop {
    stretches = cut_at(history, cuts)
    unfounded = unfounded_cut(stretches, percent, tolerance) else return stretches
    cuts.retain(cut => cut != unfounded)
  }
}

fn is_lone_stray(run: Run, stretch: Stretch, tolerance: F64) -> Bool {
  run.timings.size == 1 and is_stray(run, stretch.level, tolerance)
}

// A lone timing may be borne out by a neighbor, and yet turn out to be far from its level. The page
// would call it a stray, so the search begins again without it.
fn find_stretches(take evidence: History, percent: Percent) -> List<Stretch> {
  loop {
    tolerance = noise.tolerance(evidence.runs, percent)
    stretches = search(evidence, percent, tolerance)
    kept = stretches.flat_map(it => it.runs.filter(run => not is_lone_stray(run, it, tolerance)))
    if kept.size == evidence.runs.size { return stretches }
    evidence = History(evidence.subject, kept)
  }
}

// Gives each of the history's runs to the last of the stretches that begins at or before it.
fn cover(history: History, found: [Stretch]) -> List<Stretch> {
  runs = history.runs
  var stretches = List<Stretch>(), start = 0
  for i, stretch in found {
    end = match found.get(i + 1) {
      some(next) => runs.partition_point(run => run.build < next.first_build())
      none => runs.size
    }

    stretches.push(stretch.covering(runs[start..end]))
    start = end
  }

  stretches
}

pub fn divide(history: History, percent: Percent) -> List<Stretch> {
  claim divides(result, history)
  claim every i in 1..result.size { is_step(result[i - 1], result[i], percent) }

  evidence = without_strays(history, percent)

  // With no evidence there's no step, and the strays are all that there is to draw a level from.
  if evidence.runs.is_empty() { return cut_at(history, []) }
  cover(history, find_stretches(evidence, percent))
}
