// What a run that has just been saved tells us.
import ./analysis { Analysis }
import ./run { Run }
import ./slowdown { Slowdown }
import ./words

// `analysis` is of the run's history, with the run in it.
pub fn outcome(run: Run, analysis: Analysis) -> Text {
  stretch = analysis.stretch_of(run.build)
  if analysis.is_stray(run) {
    return "At {words.change(stretch.level, run.median())}, it's a stray until another run agrees."
  }

  for slowdown in analysis.slowdowns {
    if slowdown.suspects.surrounds(run.build) {
      return "It isn't clearly fast or slow, so it narrows nothing."
    }

    if run.build == slowdown.suspects.first_slow { return "It's slow. {progress(slowdown)}" }
    if run.build == slowdown.suspects.last_fast { return "It's fast. {progress(slowdown)}" }
  }

  if analysis.history.runs.size == 1 { return "It begins a new history." }
  if stretch.runs.size == 1 {
    return "It may begin a new level, at {words.ms(stretch.level)}."
  }

  "It fits the level of {words.ms(stretch.level)}."
}

fn progress(slowdown: Slowdown) -> Text {
  range = words.range(slowdown.suspects)
  if slowdown.doubt is some(:lone_run(_)) { return "A slowdown may have begun in {range}." }
  if slowdown.suspects.count() == 1 { return "That pins the slowdown to {range}." }
  "That leaves {range} under suspicion."
}
