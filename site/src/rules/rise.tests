// Compares the rises with a slow, plain reading of their rule.
import random
import ./check_again { checks_in }
import ./helpers { findings_of, runs_from, timed }
import ./run { Run }
import ./spells { spells_in }
import ./words

fn plain_time(build: Build, runs: [Run]) -> F64 {
  timings = runs.filter(run => run.build == build).flat_map(run => run.timings).sorted()
  F64(timings[timings.size / 2] + timings[(timings.size - 1) / 2]) / 2.0
}

// Tries every pair of an earlier and a later build, at every split.
fn plain_rise(history: History, percent: Percent) -> Rise? {
  builds = history.builds()
  var found: Rise? = none, widest = 0.0
  for split in 2..builds.size - 1 {
    var gap = 1.0e30
    for earlier in builds[..split].map(build => plain_time(build, history.runs)) {
      for later in builds[split..].map(build => plain_time(build, history.runs)) {
        gap = min(gap, 100.0 * (later - earlier) / earlier)
      }
    }

    if gap >= F64(max(10, percent)) and gap > widest {
      found = Rise { last_earlier: builds[split - 1], first_later: builds[split] }
      widest = gap
    }
  }

  found
}

// Short runs that get slower by fits and starts, and seldom agree.
fn climbing_runs(edit rng: random.Rng) -> List<Run> {
  var level = 20, build = 0
  List.filled_by(rng.between(3, 9), _ => {
    level += [-2, 0, 1, 2, 4, 20, 40][rng.below(7)]
    build += [0, 1, 1, 5][rng.below(4)]
    timed(build, List.filled_by(rng.between(1, 3), _ => F64(level + level / 6 * rng.below(3))))
  })
}

test "a rise is given and offered just when a history has one, and no slowdown or spell" {
  percent: Percent = each(1, 5, 20)
  var warned = 0
  for seed in 0..2000 {
    var rng = random.new(seed)
    findings = findings_of(climbing_runs(edit rng), percent: percent)
    analysis = findings.analysis
    said = words.summary(findings)
    is_explained = not analysis.slowdowns.is_empty() or not spells_in(analysis).is_empty()
    if not is_explained and plain_rise(analysis.history, percent) is some(rise) {
      warned += 1
      expect said == "Slower from build {rise.first_later}, with no clear step"
      expect checks_in(findings).map(it => it.build) == [rise.last_earlier, rise.first_later]
    } else {
      expect findings.rise() is none and not said.contains("Slower from")
    }
  }

  expect warned >= 30
}

test "of several splits it's the widest in percent, and then the earliest" {
  (times, split) = each<(List<Nanos>, Int)>(
    ([10, 10, 20, 20, 35, 35], 2),
    ([10, 10, 20, 20, 40, 40], 2),
    ([10, 10, 20, 20, 41, 41], 4),
    ([10, 15, 30, 20, 41, 41], 4),
  )
  scale = each(1, 80_000_000_000)
  expect widest_split(times.map(time => Nanos(time * scale)), 5) == split
}
