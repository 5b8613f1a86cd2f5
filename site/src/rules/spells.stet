// Builds that are plainly slower, though their timings agree too little to settle a new level.
import ./analysis { Analysis }
import ./run { Build, count_timings }
import ./stretch { exceeds }

// A whole row of oddly slow builds. It's neither a step nor a slowdown.
pub data Spell { key first: Build, last: Build }

// Here stray timings count too, since they may be all that a build has.
fn is_oddly_slow(build: Build, analysis: Analysis) -> Bool {
  level = analysis.stretch_of(build).level
  analysis.history.between(build, build).all(run => {
    run.timings.all(timing => exceeds(timing, level, analysis.percent)) and analysis.is_stray(run)
  })
}

// Returns the spells in order of build.
pub fn spells_in(analysis: Analysis) -> List<Spell> {
  builds = analysis.history.builds()
  odd = builds.map(build => is_oddly_slow(build, analysis))
  var spells = List<Spell>(), start = 0
  for at, build in builds {
    is_newest = at + 1 == builds.size
    if not odd[at] {
      start = at + 1
    } else if is_newest or not odd[at + 1] {
      // One odd build is just a stray, unless no later build has shown that it passed.
      if start < at or (is_newest and count_timings(analysis.history.runs, build) >= 2) {
        spells.push(Spell { first: builds[start], last: build })
      }
    }
  }

  spells
}
