// Picks the builds of one history that have been timed, and are worth timing again.
import ./analysis { Analysis }
import ./findings { Findings, aftermath }
import ./history { Subject }
import ./run { Build }

// Why a build is worth timing again. If it has several reasons, the first of them is given.
pub type Reason = begins_spell | doubted | unclear | before_rise | begins_rise | begins_comeback

// A build that has been timed, and is worth timing again.
pub data Check { subject: Subject, build: Build, reason: Reason }

// The build is an unskipped suspect, between the ends of a slowdown that has no suggestion and
// hasn't recovered.
spec fn could_revive_a_hunt(build: Build, analysis: Analysis) -> Bool {
  analysis.existing.has(build)
    and not analysis.skipped.has(build)
    and any slowdown in analysis.slowdowns {
      slowdown.suspects.surrounds(build)
        and slowdown.next is none
        and slowdown.status() != :recovered
    }
}

// The first build of each spell, the build on each side of a rise, and any by which the speed may
// have come back. A slowdown that has no suggestion and hasn't recovered adds its unskipped
// suspects between its ends, and its doubted build if it's unconfirmed. Each comes once, in order
// of build.
pub fn checks_in(findings: Findings) -> List<Check> {
  // No hunt is left with nothing to time, unless every build that would help is skipped.
  claim every build: Build {
    if could_revive_a_hunt(build, findings.analysis) { result.any(check => check.build == build) }
  }

  analysis = findings.analysis
  builds = analysis.history.builds()
  firsts = findings.spells.map(spell => spell.first)
  doubted = analysis.slowdowns
    .filter(it => it.status() == :unconfirmed and it.next is none)
    .filter_map(it => it.doubt?.build())
  unclear = unclear_suspects(analysis)
  rise = findings.rise()
  aftermaths = analysis.slowdowns.map(it => aftermath(it, analysis))
  var checks = List<Check>()
  for at, build in builds {
    invariant every seen in builds[..at] {
      if unclear.has(seen) { checks.any(check => check.build == seen) }
    }

    found = Reason.all.first_where(reason => match reason {
      :begins_spell => firsts.has(build)
      :doubted => doubted.has(build)
      :unclear => unclear.has(build)
      :before_rise => rise?.last_earlier == build
      :begins_rise => rise?.first_later == build
      :begins_comeback => aftermaths.has(:comeback(build))
    })

    if found is some(reason) {
      checks.push(Check { subject: analysis.history.subject, build, reason })
    }
  }

  checks
}

// Where there's no suggestion, every unskipped suspect has been timed.
fn unclear_suspects(analysis: Analysis) -> List<Build> {
  claim every build: Build { result.has(build) == could_revive_a_hunt(build, analysis) }
  claim every build in result { analysis.history.builds().has(build) }

  prove every build: Build {
    if could_revive_a_hunt(build, analysis) { analysis.history.runs.any(run => run.build == build) }
  }

  stalled = analysis.slowdowns.filter(it => it.status() != :recovered and it.next is none)
  analysis.history.builds().filter(build => {
    stalled.any(slowdown => slowdown.suspects.surrounds(build))
      and analysis.existing.has(build)
      and not analysis.skipped.has(build)
  })
}
