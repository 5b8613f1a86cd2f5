part of strays

proof fn filter_is_slice(runs: [Run], from: Int, to: Int, keep: fn(Run) -> Bool) {
  require 0 <= from <= to <= runs.size
  require every i, run in runs { keep(run) == (from <= i < to) }
  claim identical(runs.filter(keep), runs[from..to])

  prove identical(runs, runs[..from] + runs[from..to] + runs[to..])
  prove runs[..from].filter(keep).is_empty() and runs[to..].filter(keep).is_empty()
  prove identical(runs[from..to].filter(keep), runs[from..to])
}
