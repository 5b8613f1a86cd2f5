// Runs and histories that several files of tests share.
import random
import time
import ./analysis { Analysis }
import ./findings { Findings }
import ./history { History, Subject }
import ./run { Build, Nanos, Run, nanos_per_ms }
import ./stretch { Percent }

pub fn day(number: Int) -> time.Date { time.Date.of(2027, 1, number) else panic("not a day") }

pub fn ms(amount: F64) -> Nanos {
  (amount * F64(nanos_per_ms)).round().to_int() else panic("not a timing")
}

pub fn timed(build: Build, timings: [F64], card: Str = "Aurora", scene: Str = "Fog") -> Run {
  Run { build, card, scene, timings: timings.map(ms), entered: day(1) }
}

pub fn history_of(runs: [Run]) -> History {
  History(Subject { scene: "Fog", card: "Aurora" }, runs)
}

pub fn findings_of(runs: [Run], percent: Percent = 5) -> Findings {
  Findings(Analysis(history_of(runs), percent, []))
}

// A run of three timings that agree.
pub fn steady(build: Build, level: F64) -> Run { timed(build, [level, level - 0.01, level + 0.01]) }

// A steady run at each level, for builds 10, 20, 30 and so on.
pub fn series(levels: [F64]) -> List<Run> {
  List.filled_by(levels.size, i => steady(10 * (i + 1), levels[i]))
}

// A level history whose two halves are just short of a step apart.
pub fn on_the_brink() -> List<Run> {
  [
    timed(10, [3.87, 3.89, 3.90]),
    timed(20, [4.00, 3.87, 3.94]),
    timed(30, [4.12, 4.16, 4.13]),
    timed(40, [4.04, 4.11, 4.08]),
  ]
}

// Two runs at 4 ms, of builds 10 and 20, and then those that are written as "30: 8 9 10, 40: 12".
pub fn level_then(later: Str) -> List<Run> { runs_from("10: 4 4 4, 20: 4 4 4, {later}") }

pub fn runs_from(text: Str) -> List<Run> {
  text.split(',').list().map(written => {
    (build, some(timings)) = written.trim().cut(':') else panic("not a run")
    timed(
      build.to_int() else panic("not a build"),
      timings.words().list().map(word => word.to_float() else panic("not a timing")),
    )
  })
}

// After level_then, these have a spell and no step.
pub const tripled_at_no_level = "30: 8 9 10, 40: 12 14 16"

// After level_then, these have a range of one build, which rests on one timing.
pub const pinned_by_one = "21: 6, 30: 6 6 6, 40: 6 6 6"

// A whole history, which has a rise and no step.
pub const tripled_from_scatter = "10: 3.5 4 4.5, 20: 3 3.75 4.25, 30: 12 12 12, 40: 12 12 12"

pub fn on(card: Str, runs: [Run], scene: Str = "Fog") -> List<Run> {
  runs.map(run => Run { ..run, card, scene })
}

// A run on each of these cards, with its position as its id. A dash is a run that's deleted.
pub fn runs_on(cards: [Text]) -> Map<Text, Run> {
  var runs = Map<Text, Run>()
  for i, card in cards {
    if card != "-" {
      runs["{i}"] = Run { ..timed(i, [4.0], card: card), note: "Run {i}" }
    }
  }

  runs
}

// Up to ten runs of a few crowded builds, which slow down from 4 ms to 6 ms and may recover. Runs
// are short, and one timing in four is a hitch that others may agree with.
pub fn rough_runs(edit rng: random.Rng) -> List<Run> {
  (slow, recovered) = (rng.between(2, 5), rng.between(4, 12))
  List.filled_by(rng.between(3, 10), _ => {
    build = rng.below(8)
    level = if slow <= build < recovered { 6.0 } else { 4.0 }
    timed(build, List.filled_by(rng.between(1, 3), _ => {
      if rng.below(4) == 0 { [4.0, 6.0, 9.0, 12.0][rng.below(4)] } else { level }
    }))
  })
}
