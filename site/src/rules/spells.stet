// Builds that are plainly slower, though their timings agree too little to settle a new level.
import ./analysis { Analysis }
import ./run { Build, count_timings }
import ./stretch { exceeds }

// A whole row of oddly slow builds. It's neither a step nor a slowdown.
pub data Spell { key first: Build, last: Build }

// Here stray timings count too, since they may be all that a build has.
fn is_oddly_slow(build: Build, analysis: Analysis) -> Bool {
  level = analysis.stretch_of(build).level()
  analysis.history.between(build, build).all(run => {
    run.timings.all(timing => exceeds(timing, level, analysis.percent))
      and analysis.is_stray_run(run)
  })
}

fn has_two_timings(build: Build, analysis: Analysis) -> Bool {
  claim result == (count_timings(analysis.history.runs, build) >= 2)

  analysis.history.runs.sum(run => if run.build == build { run.timings.size } else { 0 }) >= 2
}

// Whether the timed builds from the one at `first` to the one at `last` are a spell.
spec fn is_spell(first: Int, last: Int, builds: [Build], analysis: Analysis) -> Bool {
  if not (0 <= first <= last < builds.size) { return false }
  is_newest = last == builds.size - 1
  (every at in first..=last { is_oddly_slow(builds[at], analysis) })
    and (first == 0 or not is_oddly_slow(builds[first - 1], analysis))
    and (is_newest or not is_oddly_slow(builds[last + 1], analysis))
    and (first < last or (is_newest and count_timings(analysis.history.runs, builds[last]) >= 2))
}

// `spells` are just those that end before the build at `end`.
spec fn are_the_spells(spells: [Spell], end: Int, builds: [Build], analysis: Analysis) -> Bool {
  has_all = every last in 0..end {
    every first in 0..=last {
      if is_spell(first, last, builds, analysis) {
        spells.has(Spell { first: builds[first], last: builds[last] })
      }
    }
  }

  has_all and every spell in spells {
    any last in 0..end {
      any first in 0..=last {
        is_spell(first, last, builds, analysis)
          and spell == Spell { first: builds[first], last: builds[last] }
      }
    }
  }
}

// Returns the spells in order of build.
pub fn spells_in(analysis: Analysis) -> List<Spell> {
  claim are_the_spells(result, analysis.history.builds().size, analysis.history.builds(), analysis)

  builds = analysis.history.builds()
  odd = builds.map(build => is_oddly_slow(build, analysis))
  var spells = List<Spell>(), start = 0
  for at, build in builds {
    invariant 0 <= start <= at and (start == 0 or not odd[start - 1])
    invariant every i in start..at { odd[i] }
    invariant are_the_spells(spells, at, builds, analysis)

    is_newest = at + 1 == builds.size
    if not odd[at] {
      start = at + 1
    } else if is_newest or not odd[at + 1] {
      // One odd build is just a stray, unless no later build has shown that it passed.
      if start < at or (is_newest and has_two_timings(build, analysis)) {
        spells.push(Spell { first: builds[start], last: build })
      }
    }
  }

  spells
}
