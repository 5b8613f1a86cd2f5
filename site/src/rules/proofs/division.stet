part of division

proof fn same_evidence(stretches: [Stretch], plateaus: [Plateau]) {
  require stretches.size == plateaus.size
  require every i, stretch in stretches { identical(stretch.plateau, plateaus[i]) }
  claim identical(
    stretches.flat_map(stretch => stretch.plateau.evidence),
    plateaus.flat_map(plateau => plateau.evidence),
  )

  if not plateaus.is_empty() {
    same_evidence(stretches[..plateaus.size - 1], plateaus[..plateaus.size - 1])
  }
}

proof fn slice_has_builds(runs: [Run], start: Int, end: Int, part: [Run]) {
  require 0 <= start <= runs.size
    and 0 <= end <= runs.size
    and is_in_order(runs)
    and has_builds_of(runs, part)
  require every run in part {
    (start == 0 or runs[start - 1].build < run.build)
      and (end == runs.size or run.build < runs[end].build)
  }

  claim if start <= end { has_builds_of(runs[start..end], part) }
}

pub proof fn same_steps_carry_over(a: [Stretch], b: [Stretch], found: [Plateau]) {
  about have_steps_of(a, found), have_steps_of(b, found)
  claim if have_steps_of(a, found) and have_steps_of(b, found) { have_same_steps(a, b) }
}

proof fn each_has_builds(runs: [Run], plateaus: [Plateau]) {
  require has_builds_of(runs, plateaus.flat_map(plateau => plateau.evidence))
  claim every plateau in plateaus { has_builds_of(runs, plateau.evidence) }
}
