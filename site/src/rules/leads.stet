// Looks across the histories. Their findings are set side by side, and their timings never meet.
import ./analysis { Analysis }
import ./history { Subject }
import ./slowdown { Slowdown }

pub data Lead { subject: Subject, slowdown: Slowdown }

spec fn leads_of(analysis: Analysis) -> [Lead] {
  analysis.slowdowns.map(slowdown => Lead { subject: analysis.history.subject, slowdown })
}

// Every slowdown in the notebook, with the most pressing first.
pub fn leads_in(analyses: [Analysis]) -> List<Lead> {
  claim is_permutation(result, analyses.flat_map(analysis => leads_of(analysis)))

  var leads = List<Lead>()
  for analysis in analyses {
    for slowdown in analysis.slowdowns {
      leads.push(Lead { subject: analysis.history.subject, slowdown })
    }
  }

  leads.sorted_by(lead => lead.slowdown.rank())
}

pub fn Lead.is_worth_timing(self) -> Bool {
  @slowdown.next is not none and @slowdown.status() != :recovered
}

// Whether one build could have slowed the same scene on both cards.
pub fn Lead.may_share_cause(self, other: Lead) -> Bool {
  (ours, theirs) = (@slowdown.suspects, other.slowdown.suspects)
  overlap = ours.first <= theirs.first_slow and theirs.first <= ours.first_slow
  overlap and @subject.scene == other.subject.scene and @subject.card != other.subject.card
}
