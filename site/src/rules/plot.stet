// Where builds and timings fall on a chart, as percentages of its width and height.
import ./findings { Findings }
import ./run { Build }

const side_margin = 2.0

// The `anchors` are spaced evenly across the chart, and other builds fall in proportion between
// them. `low` and `high` are the timings at its bottom and top.
pub data Plot { anchors: List<Build>, low: Int, high: Int } where anchors.size > 0 and low < high

// Even spacing opens up the builds that a hunt has packed together.
pub type Spacing = to_scale | even

pub fn plot_of(findings: Findings, spacing: Spacing = :to_scale) -> Plot {
  var anchors = findings.analysis.history.builds()
  if spacing == :to_scale and anchors.size > 2 { anchors.remove_range(1, anchors.size - 1) }
  (low, high) = timing_range(findings)
  Plot { anchors, low, high }
}

// The range takes in every timing near the levels, and the medians of a spell's runs, but not a
// wild timing, which would flatten the rest. It's never so narrow that noise looks like a step.
fn timing_range(findings: Findings) -> (Int, Int) {
  analysis = findings.analysis
  levels = analysis.stretches.map(stretch => stretch.level()).sorted()
  (fastest, slowest) = (levels[0], levels[levels.size - 1])
  var low: Int = fastest, high: Int = slowest
  for timing in analysis.history.runs.flat_map(run => run.timings) {
    if fastest * 2 / 3 <= timing <= slowest * 3 / 2 {
      low = min(low, timing)
      high = max(high, timing)
    }
  }

  for spell in findings.spells {
    for run in analysis.history.between(spell.first, spell.last) {
      high = max(high, analysis.judged(run).median())
    }
  }

  margin = max((high - low) / 6, high / 20 + 1)
  (max(low - margin, 0), high + margin)
}

pub fn Plot.x(self, build: Build) -> F64 {
  if @anchors.size == 1 { return 50.0 }
  right = @anchors.partition_point(anchor => anchor < build).clamp(1, @anchors.size - 1)
  part = F64(build - @anchors[right - 1]) / F64(@anchors[right] - @anchors[right - 1])
  side_margin + (100.0 - 2.0 * side_margin) * (F64(right - 1) + part) / F64(@anchors.size - 1)
}

pub fn Plot.shows(self, timing: Int) -> Bool { @low <= timing <= @high }

// A timing that's off the chart is put on its edge.
pub fn Plot.y(self, timing: Int) -> F64 {
  100.0 * F64(@high - timing.clamp(@low, @high)) / F64(@high - @low)
}

// The smallest of 1, 2, 5, 10, 20 and so on that cuts `span` into at most `parts`.
fn round_step(span: Int, parts: Int) -> Int {
  var power = 1
  loop {
    for step in [power, 2 * power, 5 * power] {
      if step * parts >= span { return step }
    }

    power *= 10
  }
}

fn round_numbers(low: Int, high: Int, parts: Int) -> List<Int> {
  step = round_step(high - low, parts)
  first = low.ceil_div(step)
  List.filled_by(high / step - first + 1, i => (first + i) * step)
}

pub fn Plot.timing_ticks(self) -> List<Int> { round_numbers(@low, @high, 6) }

pub fn Plot.build_ticks(self) -> List<Int> {
  last = @anchors[@anchors.size - 1]
  parts = (40 / "{last}".size).clamp(3, 10)
  if @anchors.size <= 2 { return round_numbers(@anchors[0], last, parts) }
  stride = @anchors.size.ceil_div(parts)
  List.filled_by(@anchors.size.ceil_div(stride), i => Int(@anchors[i * stride]))
}
