part of division

proof fn same_evidence(stretches: [Stretch], found: [Stretch]) {
  require stretches.size == found.size
  require every i, stretch in stretches { identical(stretch.evidence, found[i].runs) }
  claim identical(
    stretches.flat_map(stretch => stretch.evidence),
    found.flat_map(stretch => stretch.runs),
  )

  if not found.is_empty() {
    same_evidence(stretches[..found.size - 1], found[..found.size - 1])
  }
}

proof fn slice_has_builds(runs: [Run], start: Int, end: Int, part: [Run]) {
  require 0 <= start <= runs.size
    and 0 <= end <= runs.size
    and is_in_order(runs)
    and has_builds_of(runs, part)
  require every run in part {
    (start == 0 or runs[start - 1].build < run.build)
      and (end == runs.size or run.build < runs[end].build)
  }

  claim if start <= end { has_builds_of(runs[start..end], part) }
}

pub proof fn same_steps_carry_over(a: [Stretch], b: [Stretch], found: [Stretch]) {
  about have_same_steps(a, found), have_same_steps(b, found)
  claim if have_same_steps(a, found) and have_same_steps(b, found) { have_same_steps(a, b) }
}

proof fn each_has_builds(runs: [Run], stretches: [Stretch]) {
  require has_builds_of(runs, stretches.flat_map(stretch => stretch.runs))
  claim every stretch in stretches { has_builds_of(runs, stretch.runs) }
}
