// How the page writes figures and findings.
import ./analysis { Analysis }
import ./comeback { is_back_from }
import ./findings { Findings, aftermath }
import ./recovery { Recovery }
import ./rise { Rise, has_rise }
import ./run { Build, Nanos, nanos_per_ms }
import ./slowdown { Doubt, Slowdown }
import ./spells { Spell, spells_in }
import ./suspects { Suspects }

// Shows at least three digits, however cheap the shader.
pub fn ms(timing: Nanos) -> Text {
  places = (9 - "{timing}".size).clamp(2, 6)
  "{(F64(timing) / F64(nanos_per_ms)).to_fixed(places)} ms"
}

// A timing in milliseconds, with every digit that was entered, and no unit.
pub fn exact_ms(timing: Int) -> Text {
  var fraction = (timing % nanos_per_ms).zero_pad(6)
  while fraction.size > 2 and fraction.ends_with("0") { fraction.truncate(fraction.size - 1) }
  "{timing / nanos_per_ms}.{fraction}"
}

pub fn change(before: Nanos, after: Nanos) -> Text {
  percent = (100.0 * F64(after - before) / F64(before)).abs()
  sign = if after < before { "−" } else { "+" }
  "{sign}{percent.to_fixed(if percent < 9.95 { 1 } else { 0 })}%"
}

fn builds(first: Build, last: Build) -> Text {
  if first == last { "build {first}" } else { "builds {first}–{last}" }
}

pub fn range(suspects: Suspects) -> Text { builds(suspects.first, suspects.first_slow) }

pub fn spell(found: Spell) -> Text {
  "Slower in {builds(found.first, found.last)}, at no steady level"
}

pub fn rise(found: Rise) -> Text { "Slower from build {found.first_later}, with no clear step" }

pub fn headline(slowdown: Slowdown) -> Text {
  "{change(slowdown.before, slowdown.after)} in {range(slowdown.suspects)}"
}

// A history's verdict, and its newest spell if that's beside a slowdown.
pub fn summary_lines(findings: Findings) -> List<Text> {
  claim if spells_in(findings.analysis).last() is some(newest) {
    result.has(spell(newest)) and every line in result {
      not line.starts_with("Level") and not line.starts_with("Down")
    }
  }

  // However its runs were judged, a history that has plainly got slower isn't said to be well.
  claim if has_rise(findings.analysis.history, findings.analysis.percent) {
    every line in result {
      not line.starts_with("Level") and not line.starts_with("Down")
    }
  }

  match findings.verdict {
    :slowdown(slowdown) => {
      others = findings.analysis.slowdowns.size - 1
      line = if others == 0 {
        headline(slowdown)
      } else {
        "{headline(slowdown)}, and {others} more"
      }

      if findings.spells.last() is some(newest) { [line, spell(newest)] } else { [line] }
    }
    :spell(newest) => [spell(newest)]
    :rise(found) => [rise(found)]
    :all_is_well => [all_is_well(findings.analysis)]
  }
}

pub fn summary(findings: Findings) -> Text { summary_lines(findings).join(". ") }

fn all_is_well(analysis: Analysis) -> Text {
  first = analysis.stretches.first() else return "No runs"
  latest = analysis.stretches[analysis.stretches.size - 1]
  if analysis.stretches.size > 1 {
    return "Down from {ms(first.level())} to {ms(latest.level())}"
  }

  if first.first_build() == first.last_build() { return "One build, at {ms(first.level())}" }
  strays = analysis.stray_runs().size
  if strays == 0 { return "Level at {ms(first.level())}" }
  "Level at {ms(first.level())}, with {strays.with_noun("stray", "strays")}"
}

pub fn recovery(slowdown: Slowdown, analysis: Analysis) -> Text {
  // However their runs were judged, the newest builds aren't gainsaid if they're at the old speed.
  claim every first: Int {
    if is_back_from(first, slowdown, analysis) { result != "The speed hasn't come back." }
  }

  match aftermath(slowdown, analysis) {
    :recovery(found) => recovered(slowdown, found)
    :comeback(build) => "The speed may have come back by build {build}."
    :still_slow => "The speed hasn't come back."
  }
}

fn recovered(slowdown: Slowdown, found: Recovery) -> Text {
  subject = if found.is_full { "The speed" } else { "Some of the speed" }
  verb = if found.is_confirmed { "came back" } else { "may have come back" }
  rest = if found.is_full { "" } else { ", which is still {change(slowdown.before, found.level)}" }
  caution = if found.is_confirmed { "" } else { " Only one run says so." }
  "{subject} {verb} by build {found.build}, to {ms(found.level)}{rest}.{caution}"
}

pub fn doubt(reason: Doubt) -> Text {
  match reason {
    :lone_run(build) => "One side of this step rests on a single run, of build {build}."
    :lone_timing(build) => "One end of this range rests on a single timing, of build {build}."
  }
}

pub fn effort(suspects: Suspects) -> Text {
  var runs = 0, left = suspects.count
  while left > 1 {
    left = left.ceil_div(2)
    runs += 1
  }

  if runs == 1 {
    "One more run should pin it down."
  } else {
    "About {runs} more runs should pin it down."
  }
}
