// Divides a history into level stretches, in three stages:
//
// 1. stray_timings.stet sifts the history, so that no stray timing can change what follows.
// 2. search.stet finds the plateaus in what's left. It sets some runs aside as it goes.
// 3. share_out makes a stretch of each plateau, so that every run is in one, even a stray.
import ./history { History }
import ./noise
import ./run { Run, has_no_more_timings, is_in_order }
import ./search { Outline, are_apart, find_plateaus, keeps_to_its_level }
import ./stray_timings { without_stray_timings }
import ./stretch { Percent, Plateau, Stretch, has_builds_of, is_drawn_from, is_step }

part proofs/division

// A history's stretches, the tolerance that they were found with, and the history without its stray
// timings, in which they were found.
pub data Division { stretches: List<Stretch>, tolerance: F64, sifted: History }

pub fn divide(history: History, percent: Percent) -> Division {
  claim identical(result.sifted, without_stray_timings(history, percent))
  claim follow_from(
    result.stretches,
    result.tolerance,
    result.sifted,
    find_plateaus(result.sifted, percent),
  )
  claim have_steps_of(result.stretches, find_plateaus(result.sifted, percent).plateaus)
  claim divides(result.stretches, history)
  claim every i in 1..result.stretches.size {
    is_step(result.stretches[i - 1].plateau, result.stretches[i].plateau, percent)
  }

  claim is_drawn_from(result.stretches.flat_map(it => it.plateau.evidence), history.runs)
  claim result.stretches.size <= 1
    or every stretch in result.stretches { keeps_to_its_level(stretch.plateau, result.tolerance) }

  claim every stretch in result.stretches {
    has_no_more_timings(stretch.sifted, result.sifted.runs)
  }

  sifted = without_stray_timings(history, percent)
  found = find_plateaus(sifted, percent)

  // With no evidence there's no step, and the strays are all that there is to draw a level from.
  if found.plateaus.is_empty() {
    stretches: List<Stretch> = if history.runs.is_empty() {
      []
    } else {
      [Stretch(Plateau(history.runs), sifted.runs, history.runs)]
    }

    return Division { stretches, tolerance: noise.tolerance(history.runs, percent), sifted }
  }

  proof each_has_builds(history.runs, found.plateaus)
  stretches = share_out(history, sifted, found.plateaus)
  proof same_evidence(stretches, found.plateaus)
  Division { stretches, tolerance: found.tolerance, sifted }
}

// Gives each of the history's runs to the last of the plateaus that begins at or before it, or else
// to the first.
fn share_out(history: History, sifted: History, plateaus: [Plateau]) -> List<Stretch> {
  proved require not plateaus.is_empty()
    and every plateau in plateaus { has_builds_of(history.runs, plateau.evidence) }
  proved require are_apart(plateaus)
  claim divides(result, history) and result.size == plateaus.size
  claim every i, stretch in result { is_built_on(stretch, plateaus[i], sifted) }
  claim every i in 1..result.size { result[i].first_build() == plateaus[i].first_build() }

  runs = history.runs
  prove is_in_order(runs)
  var stretches = List<Stretch>(), start = 0
  for i, plateau in plateaus {
    invariant stretches.size == i and 0 <= start <= runs.size and share_no_build(stretches)
    invariant identical(stretches.flat_map(it => it.runs)[..], runs[..start])
    invariant if 0 < start < runs.size { runs[start - 1].build < runs[start].build }
    invariant if i == plateaus.size { start == runs.size }
    invariant if 0 < i < plateaus.size {
      start < runs.size
        and runs[start].build == plateaus[i].first_build()
        and stretches[i - 1].last_build() < runs[start].build
    }

    end = if plateaus.get(i + 1) is some(next) {
      history.position_of(next.first_build())
    } else {
      runs.size
    }

    proof slice_has_builds(runs, start, end, plateau.evidence)
    spanned = sifted.between(plateau.first_build(), plateau.last_build())
    stretches.push(Stretch(plateau, spanned, runs[start..end]))
    start = end
  }

  stretches
}

// The stretches hold each of the history's runs once, in order, and no two share a build.
pub spec fn divides(stretches: [Stretch], history: History) -> Bool {
  identical(stretches.flat_map(stretch => stretch.runs), history.runs) and share_no_build(stretches)
}

spec fn share_no_build(stretches: [Stretch]) -> Bool {
  every i in 1..stretches.size { stretches[i - 1].last_build() < stretches[i].first_build() }
}

// They have as many steps, at the same builds and between the same levels.
pub spec fn have_same_steps(a: [Stretch], b: [Stretch]) -> Bool {
  opaque

  max(a.size, 1) == max(b.size, 1) and every i in 1..a.size {
    a[i].first_build() == b[i].first_build()
      and a[i - 1].level() == b[i - 1].level()
      and a[i].level() == b[i].level()
  }
}

// The stretches have the plateaus' steps, at the same builds and between the same levels.
pub spec fn have_steps_of(stretches: [Stretch], plateaus: [Plateau]) -> Bool {
  opaque

  max(stretches.size, 1) == max(plateaus.size, 1) and every i in 1..stretches.size {
    stretches[i].first_build() == plateaus[i].first_build()
      and stretches[i - 1].level() == plateaus[i - 1].level
      and stretches[i].level() == plateaus[i].level
  }
}

spec fn is_built_on(stretch: Stretch, plateau: Plateau, sifted: History) -> Bool {
  identical(stretch.plateau, plateau)
    and identical(stretch.sifted[..], sifted.between(plateau.first_build(), plateau.last_build()))
}

// If there's a step, then all that it's judged by comes from the sifted history and its outline.
pub spec fn follow_from(
  stretches: [Stretch],
  tolerance: F64,
  sifted: History,
  found: Outline,
) -> Bool {
  max(stretches.size, 1) == max(found.plateaus.size, 1)
    and if stretches.size > 1 {
      identical(tolerance, found.tolerance)
        and every i, stretch in stretches { is_built_on(stretch, found.plateaus[i], sifted) }
    }
}
