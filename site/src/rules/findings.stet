// Gathers the spells, the rise and the comebacks, and says which finding gives way to which. They
// count stray timings, and so are kept out of the analysis, which no stray may change.
import ./analysis { Analysis }
import ./comeback { comeback, is_back_from }
import ./history { Subject }
import ./recovery { Recovery }
import ./rise { Rise, has_rise, rise_in }
import ./run { Build }
import ./slowdown { Slowdown }
import ./spells { Spell, spells_in }

// The most that can be said of a history. Each case says more than those after it, which give way.
// The slowdown is the most pressing one, and the spell is the newest.
pub type Verdict = slowdown(Slowdown) | spell(Spell) | rise(Rise) | all_is_well

pub type Findings {
  pub readonly analysis: Analysis,
  // These are listed whatever the verdict.
  pub readonly spells: List<Spell>,
  pub readonly verdict: Verdict,
}
  claim identical(@spells, spells_in(@analysis))
  claim (@verdict is :slowdown(_)) == not @analysis.slowdowns.is_empty()
  claim (@verdict is :spell(_)) == (@analysis.slowdowns.is_empty() and not @spells.is_empty())
  claim if @verdict is :spell(newest) { @spells.last() == newest }
  claim (@verdict is :rise(_))
    == (has_rise(@analysis.history, @analysis.percent)
      and @analysis.slowdowns.is_empty()
      and @spells.is_empty())

pub fn Findings.new(analysis: Analysis) -> Findings {
  claim identical(result.analysis, analysis)

  spells = spells_in(analysis)
  verdict: Verdict = if analysis.most_pressing() is some(slowdown) {
    :slowdown(slowdown)
  } else if spells.last() is some(newest) {
    :spell(newest)
  } else if rise_in(analysis.history, analysis.percent) is some(rise) {
    :rise(rise)
  } else {
    :all_is_well
  }

  Findings { analysis, spells, verdict }
}

pub fn Findings.subject(self) -> Subject { @analysis.history.subject }

// The rise that the page warns of.
pub fn Findings.rise(self) -> Rise? {
  if @verdict is :rise(rise) { rise } else { none }
}

// Whether a slowdown's speed came back.
pub type Aftermath = recovery(Recovery) | comeback(Build) | still_slow

// A full recovery says the most. A comeback says more than a partial one, since it's at the old
// speed.
pub fn aftermath(slowdown: Slowdown, analysis: Analysis) -> Aftermath {
  spec has_recovered = slowdown.recovery is some(it) and it.is_full
  claim every first: Int {
    if not has_recovered and is_back_from(first, slowdown, analysis) {
      result is :comeback(build) and build <= analysis.history.builds()[first]
    }
  }

  claim if result is :comeback(build) {
    not has_recovered and any first, timed in analysis.history.builds() {
      timed == build and is_back_from(first, slowdown, analysis)
    }
  }

  if slowdown.recovery is some(full) and full.is_full { return :recovery(full) }
  if comeback(slowdown, analysis) is some(build) { return :comeback(build) }
  if slowdown.recovery is some(partial) { :recovery(partial) } else { :still_slow }
}
