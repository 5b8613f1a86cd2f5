// How the page writes figures and findings.
import ./analysis { Analysis }
import ./run { Nanos, nanos_per_ms }
import ./slowdown { Slowdown }
import ./suspects { Suspects }

// Shows at least three digits, however cheap the shader.
pub fn ms(timing: Nanos) -> Text {
  places = (9 - "{timing}".size).clamp(2, 6)
  "{(F64(timing) / F64(nanos_per_ms)).to_fixed(places)} ms"
}

pub fn change(before: Nanos, after: Nanos) -> Text {
  percent = (100.0 * F64(after - before) / F64(before)).abs()
  sign = if after < before { "−" } else { "+" }
  "{sign}{percent.to_fixed(if percent < 9.95 { 1 } else { 0 })}%"
}

pub fn range(suspects: Suspects) -> Text {
  if suspects.count() == 1 { return "build {suspects.first_slow}" }
  "builds {suspects.first()}–{suspects.first_slow}"
}

pub fn headline(slowdown: Slowdown) -> Text {
  "{change(slowdown.before, slowdown.after)} in {range(slowdown.suspects)}"
}

// One line on a history, led by its most pressing slowdown.
pub fn summary(analysis: Analysis) -> Text {
  if analysis.most_pressing() is some(slowdown) {
    others = analysis.slowdowns.size - 1
    return if others == 0 { headline(slowdown) } else { "{headline(slowdown)}, and {others} more" }
  }

  first = analysis.stretches.first() else return "No runs"
  latest = analysis.stretches[analysis.stretches.size - 1]
  if analysis.stretches.size > 1 { return "Down from {ms(first.level)} to {ms(latest.level)}" }
  if first.first_build() == first.last_build() { return "One build, at {ms(first.level)}" }
  "Level at {ms(first.level)}"
}
