part of stray_timings

proof fn filter_is_slice(runs: [Run], from: Int, to: Int, keep: fn(Run) -> Bool) {
  require 0 <= from <= to <= runs.size
  require every i, run in runs { keep(run) == (from <= i < to) }
  claim identical(runs.filter(keep), runs[from..to])

  prove runs[..from].filter(keep).is_empty() and runs[to..].filter(keep).is_empty()
  prove identical(runs[from..to].filter(keep), runs[from..to])
}

proof fn sifting_adds_nothing(kept: [Run], runs: [Run], percent: Percent) {
  require is_permutation(kept, runs.flat_map(run => sifted(run, runs, percent)))
  claim is_drawn_from(kept, runs)

  prove every low: Nanos {
    every high: Nanos { outside_in(kept, low, high) <= outside_in(runs, low, high) }
  } by {
    sifting_adds_no_timing(runs, runs, percent, low, high)
  }
}

proof fn sifting_adds_no_timing(
  part: [Run],
  runs: [Run],
  percent: Percent,
  low: Nanos,
  high: Nanos,
) {
  claim outside_in(part.flat_map(run => sifted(run, runs, percent)), low, high)
    <= outside_in(part, low, high)

  if part.last() is some(last) {
    sifting_adds_no_timing(part[..part.size - 1], runs, percent, low, high)
    prove outside_in(sifted(last, runs, percent), low, high) <= outside_in([last], low, high)
  }
}
