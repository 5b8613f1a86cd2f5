// The runs that were set aside, in case one of them was real.
import ../rules/analysis { Analysis }
import ../rules/words
import ./run_form

pub view StrayRuns(analysis: Analysis) {
  live strays = analysis.stray_runs()

  if not @strays.is_empty() {
    <div class="row strays">
      <span class="muted">"Set aside as stray until a second run agrees:"</span>
      for i, run in @strays key i {
        offset = words.change(analysis.stretch_of(run.build).level(), analysis.judged(run).median())
        <button
          class="small"
          data-tip="Enter another run of this build"
          on.click={run_form.begin_at(analysis.history.subject, run.build)}
        >
          "Build {run.build}, {offset}"
        </button>
      }
    </div>
  }
}
