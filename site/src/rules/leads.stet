// Looks across the histories. Their findings are set side by side, and their timings never meet.
import ./analysis { Analysis }
import ./comeback { comeback }
import ./history { Subject }
import ./rise { unexplained_rise }
import ./run { Build }
import ./slowdown { Slowdown }
import ./spells { spells_in }

pub data Lead { subject: Subject, slowdown: Slowdown }

spec fn leads_of(analysis: Analysis) -> [Lead] {
  analysis.slowdowns.map(slowdown => Lead { subject: analysis.history.subject, slowdown })
}

// Every slowdown in the notebook, with the most pressing first.
pub fn leads_in(analyses: [Analysis]) -> List<Lead> {
  claim is_permutation(result, analyses.flat_map(analysis => leads_of(analysis)))

  var leads = List<Lead>()
  for analysis in analyses {
    for slowdown in analysis.slowdowns {
      leads.push(Lead { subject: analysis.history.subject, slowdown })
    }
  }

  leads.sorted_by(lead => lead.slowdown.rank())
}

pub fn Lead.is_worth_timing(self) -> Bool {
  @slowdown.next is not none and @slowdown.status() != :recovered
}

// Whether one build could have slowed the same scene on both cards.
pub fn Lead.may_share_cause(self, other: Lead) -> Bool {
  (ours, theirs) = (@slowdown.suspects, other.slowdown.suspects)
  overlap = ours.first <= theirs.first_slow and theirs.first <= ours.first_slow
  overlap and @subject.scene == other.subject.scene and @subject.card != other.subject.card
}

// Why a build is worth timing again. If it has several reasons, the first of them is given.
pub type Reason = begins_spell | doubted | unclear | before_rise | begins_rise | begins_comeback

// A build that has been timed, and is worth timing again.
pub data Check { subject: Subject, build: Build, reason: Reason }

// The build is an unskipped suspect, between the ends of a slowdown that has no suggestion and
// hasn't recovered.
spec fn could_revive_a_hunt(build: Build, analysis: Analysis) -> Bool {
  analysis.existing.has(build)
    and not analysis.skipped.has(build)
    and any slowdown in analysis.slowdowns {
      slowdown.suspects.surrounds(build)
        and slowdown.next is none
        and slowdown.status() != :recovered
    }
}

// The first build of each spell, the build on each side of a rise, and any by which the speed may
// have come back. A slowdown that has no suggestion and hasn't recovered adds its unskipped
// suspects between its ends, and its doubted build if it's unconfirmed. Each comes once, in order
// of build.
pub fn checks_in(analysis: Analysis) -> List<Check> {
  // No hunt is left with nothing to time, unless every build that would help is skipped.
  claim every build: Build {
    if could_revive_a_hunt(build, analysis) { result.any(check => check.build == build) }
  }

  builds = analysis.history.builds()
  firsts = spells_in(analysis).map(spell => spell.first)
  doubted = analysis.slowdowns
    .filter(it => it.status() == :unconfirmed and it.next is none)
    .filter_map(it => it.doubt?.build())
  unclear = unclear_suspects(analysis)
  rise = unexplained_rise(analysis)
  comebacks = analysis.slowdowns.filter_map(it => comeback(it, analysis))
  var checks = List<Check>()
  for at, build in builds {
    invariant every seen in builds[..at] {
      if unclear.has(seen) { checks.any(check => check.build == seen) }
    }

    found = Reason.all.first_where(reason => match reason {
      :begins_spell => firsts.has(build)
      :doubted => doubted.has(build)
      :unclear => unclear.has(build)
      :before_rise => rise?.last_earlier == build
      :begins_rise => rise?.first_later == build
      :begins_comeback => comebacks.has(build)
    })

    if found is some(reason) {
      checks.push(Check { subject: analysis.history.subject, build, reason })
    }
  }

  checks
}

// Where there's no suggestion, every unskipped suspect has been timed.
fn unclear_suspects(analysis: Analysis) -> List<Build> {
  claim every build: Build { result.has(build) == could_revive_a_hunt(build, analysis) }
  claim every build in result { analysis.history.builds().has(build) }

  prove every build: Build {
    if could_revive_a_hunt(build, analysis) { analysis.history.runs.any(run => run.build == build) }
  }

  stalled = analysis.slowdowns.filter(it => it.status() != :recovered and it.next is none)
  analysis.history.builds().filter(build => {
    stalled.any(slowdown => slowdown.suspects.surrounds(build))
      and analysis.existing.has(build)
      and not analysis.skipped.has(build)
  })
}
