// What a run that has just been saved tells us.
import ./analysis { Analysis }
import ./clear_runs { is_plainly_nearer }
import ./run { Run }
import ./slowdown { Slowdown }
import ./words

// `analysis` is of the run's history, with the run in it.
pub fn outcome(run: Run, analysis: Analysis) -> Text {
  stretch = analysis.stretch_of(run.build)
  judged = analysis.judged(run)
  if analysis.is_stray_run(run) {
    offset = words.change(stretch.level(), judged.median())
    return "At {offset}, it's a stray until another run agrees."
  }

  for slowdown in analysis.slowdowns {
    if slowdown.suspects.surrounds(run.build) {
      return "It isn't clearly fast or slow, so it narrows nothing."
    }

    // An earlier run may have made this build an end of the range, and this one may disagree.
    if run.build == slowdown.suspects.first_slow {
      return verdict("slow", is_plainly_nearer(judged, slowdown.after, slowdown.before), slowdown)
    }

    if run.build == slowdown.suspects.last_fast {
      return verdict("fast", is_plainly_nearer(judged, slowdown.before, slowdown.after), slowdown)
    }
  }

  if analysis.history.runs.size == 1 { return "It begins a new history." }
  if stretch.runs.size == 1 {
    return "It may begin a new level, at {words.ms(stretch.level())}."
  }

  "It fits the level of {words.ms(stretch.level())}."
}

fn verdict(side: Str, is_nearer: Bool, slowdown: Slowdown) -> Text {
  if not is_nearer { return "It isn't clearly {side}, so it confirms nothing." }
  "It's {side}. {progress(slowdown)}"
}

fn progress(slowdown: Slowdown) -> Text {
  range = words.range(slowdown.suspects)
  if slowdown.is_unconfirmed() { return "A slowdown may have begun in {range}." }
  if slowdown.suspects.count == 1 { return "That pins the slowdown to {range}." }
  "That leaves {range} under suspicion."
}
