// Compares the spells with a slow, plain reading of their rule.
import random
import ./helpers { findings_of, timed }
import ./run { Run }
import ./stretch { Percent }
import ./words

fn is_odd_build(build: Build, analysis: Analysis) -> Bool {
  runs = analysis.history.runs.filter(run => run.build == build)
  level = analysis.stretch_of(build).level()
  runs.all(run => analysis.stray_runs().has(run))
    and runs.flat_map(run => run.timings).all(it => (it - level) * 100 >= level * analysis.percent)
}

// Tries every pair of builds as a spell's ends.
fn plain_spells(analysis: Analysis) -> List<(Build, Build)> {
  builds = analysis.history.builds()
  odd = builds.map(build => is_odd_build(build, analysis))
  var found = List<(Build, Build)>()
  for first in 0..builds.size {
    for last in first..builds.size {
      is_row = odd[first..last + 1].all(it => it)
      is_whole = odd.get(first - 1) != true and odd.get(last + 1) != true
      timings =
        analysis.history.runs.filter(it => it.build == builds[last]).flat_map(it => it.timings)
      is_enough = first < last or (last == builds.size - 1 and timings.size >= 2)
      if is_row and is_whole and is_enough { found.push((builds[first], builds[last])) }
    }
  }

  found
}

// A level that may step up or down halfway, where two runs in five are anywhere from 2 to 20 ms.
fn wild_runs(edit rng: random.Rng) -> List<Run> {
  later = [4.0, 4.0, 3.0, 6.0][rng.below(4)]
  List.filled_by(rng.between(1, 24), _ => {
    build = rng.below(30)
    level = if build < 15 { 4.0 } else { later }
    if rng.below(5) < 3 { return timed(build, [level, level, level]) }
    timed(build, List.filled_by(rng.between(1, 3), _ => 2.0 + 18.0 * rng.float()))
  })
}

test "a summary gives the newest spell, and is level or down only if there's none" {
  percent: Percent = each(1, 5, 20)
  var with_one = 0, with_several = 0
  for seed in 0..1000 {
    var rng = random.new(seed)
    findings = findings_of(wild_runs(edit rng), percent: percent)
    analysis = findings.analysis
    spells = plain_spells(analysis)
    expect spells_in(analysis).map(spell => (spell.first, spell.last)) == spells
    said = words.summary(findings)
    is_calm = ["Level", "Down", "One build"].any(word => said.contains(word))
    has_no_rise = findings.rise() is none
    expect is_calm == (spells.is_empty() and analysis.slowdowns.is_empty() and has_no_rise)
    expect said.contains("Slower in") == not spells.is_empty()
    (first, last) = spells.last() else continue
    builds = if first == last { "build {first}" } else { "builds {first}–{last}" }
    expect said.ends_with("Slower in {builds}, at no steady level")
    if spells.size == 1 { with_one += 1 } else { with_several += 1 }
  }

  expect with_one >= 100 and with_several >= 5
}
