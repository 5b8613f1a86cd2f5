// Draws a history. Every position is a percentage, so a chart fits any width and its text keeps its
// size.
import ../rules/analysis { Analysis }
import ../rules/findings { Findings }
import ../rules/plot { Plot, Spacing, plot_of }
import ../rules/run { Nanos, Run }
import ../rules/stretch { Stretch }
import ../rules/words

pub fn percent(amount: F64) -> Text { "{amount.to_fixed(2)}%" }

pub view Sparkline(findings: Findings) {
  live plot = plot_of(findings)

  analysis = findings.analysis

  <svg class="sparkline" aria-hidden="true">
    <Bands analysis={analysis} plot={@plot}/>
    for i, run in analysis.history.runs key i {
      <circle
        class="dot"
        cx={percent(@plot.x(run.build))}
        cy={percent(@plot.y(analysis.judged(run).median()))}
        r="2"
      />
    }
    <Levels stretches={analysis.stretches} plot={@plot}/>
  </svg>
}

pub view Chart(findings: Findings) {
  var spacing = Spacing.to_scale
  live plot = plot_of(findings, spacing: @spacing)

  analysis = findings.analysis

  <figure class="panel chart">
    <div class="plot">
      <svg role="img" aria-label="Timings by build. {words.summary(findings)}.">
        <Axes plot={@plot}/>
        <Bands analysis={analysis} plot={@plot}/>
        <Suggestions analysis={analysis} plot={@plot}/>
        <Levels stretches={analysis.stretches} plot={@plot}/>
        for i, run in analysis.history.runs key i {
          <RunMarks
            run={run}
            plot={@plot}
            median={analysis.judged(run).median()}
            is_stray={analysis.is_stray_run(run)}
          />
        }
        <StepLabels stretches={analysis.stretches} plot={@plot}/>
      </svg>
    </div>
    <figcaption>
      <ul class="legend">
        <li class="key-run">"A run's median"</li>
        <li class="key-timing">"One timing"</li>
        <li class="key-stray">"Stray run"</li>
        <li class="key-level">"Level stretch"</li>
        <li class="key-band">"Suspect builds"</li>
        <li class="key-next">"Time next"</li>
      </ul>
      <div class="segmented" role="group" aria-label="Spacing of builds">
        <button class="small" aria-pressed={@spacing == :to_scale} on.click={@spacing = :to_scale}>
          "To scale"
        </button>
        <button class="small" aria-pressed={@spacing == :even} on.click={@spacing = :even}>
          "Evenly spaced"
        </button>
      </div>
    </figcaption>
  </figure>
}

view Axes(plot: Plot) {
  <g class="timing-axis">
    for timing in plot.timing_ticks() {
      y = percent(plot.y(timing))
      <line class="rule" x1="0" x2="100%" y1={y} y2={y}/>
      <text x="-8" y={y}>"{words.exact_ms(timing)} ms"</text>
    }
  </g>
  <g class="build-axis">
    for build in plot.build_ticks() {
      x = percent(plot.x(build))
      <line class="rule" x1={x} x2={x} y1="0" y2="100%"/>
      <text x={x} y="100%" dy="18">"{build}"</text>
    }
  </g>
}

view Bands(analysis: Analysis, plot: Plot) {
  for i, slowdown in analysis.slowdowns key i {
    left = plot.x(slowdown.suspects.last_fast)
    width = plot.x(slowdown.suspects.first_slow) - left
    <rect
      class="band is-{slowdown.status().name}"
      x={percent(left)}
      width={percent(width)}
      height="100%"
    />
  }
}

view Suggestions(analysis: Analysis, plot: Plot) {
  for next in analysis.slowdowns.filter_map(slowdown => slowdown.next) {
    <text class="suggestion" x={percent(plot.x(next))} y="-3" data-tip="Time build {next} next">
      "◆"
    </text>
  }
}

view Levels(stretches: [Stretch], plot: Plot) {
  for i, stretch in stretches key i {
    y = percent(plot.y(stretch.level()))
    end = percent(plot.x(stretch.last_build()))
    if stretches.get(i + 1) is some(next) {
      <line
        class="riser"
        class.up={next.level() > stretch.level()}
        x1={end}
        y1={y}
        x2={percent(plot.x(next.first_build()))}
        y2={percent(plot.y(next.level()))}
      />
    }
    <line class="level" x1={percent(plot.x(stretch.first_build()))} x2={end} y1={y} y2={y}/>
  }
}

view StepLabels(stretches: [Stretch], plot: Plot) {
  for i, before in stretches key i {
    after = stretches.get(i + 1) else continue
    x = (plot.x(before.last_build()) + plot.x(after.first_build())) / 2.0
    y = (plot.y(before.level()) + plot.y(after.level())) / 2.0
    <text
      class="step-label"
      class.up={after.level() > before.level()}
      x={percent(x)}
      y={percent(y)}
    >
      {words.change(before.level(), after.level())}
    </text>
  }
}

view RunMarks(run: Run, plot: Plot, median: Nanos, is_stray: Bool) {
  x = percent(plot.x(run.build))
  y = percent(plot.y(median))
  timings = run.timings.map(words.exact_ms).join(", ")

  <g class="run" class.stray={is_stray} data-tip="Build {run.build}: {timings} ms">
    for i, timing in run.timings key i {
      if plot.shows(timing) {
        <circle class="timing" cx={x} cy={percent(plot.y(timing))} r="1.75"/>
      } else {
        <text class="off-chart" x={x} y={percent(plot.y(timing))} dy="-7">
          if timing > plot.high { "▲" } else { "▼" }
        </text>
      }
    }
    <circle class="median" cx={x} cy={y} r="4"/>
    <circle class="reach" cx={x} cy={y} r="11"/>
  </g>
}
