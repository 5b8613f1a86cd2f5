// The first screen, which shows the whole notebook at a glance.
import ../notebook
import ../rules/analysis { Analysis }
import ../rules/words
import ./chart { Sparkline }
import ./links { HistoryLink }
import ./run_form
import ./status { StatusBadge }

pub view Overview() {
  <title>"Shader Timing Notebook"</title>
  if notebook.runs.is_empty() {
    <Welcome/>
  } else {
    <header><h1>"Where did it slow down?"</h1></header>
    for scene in notebook.names.scenes {
      <section class="scene">
        <h2>{scene}</h2>
        <div class="tiles">
          for analysis in notebook.analyses
              if analysis.history.subject.scene == scene
              key analysis.history.subject.card {
            <Tile analysis={analysis}/>
          }
        </div>
      </section>
    }
  }
}

view Tile(analysis: Analysis) {
  subject = analysis.history.subject

  <HistoryLink class="panel tile" subject={subject}>
    <header>
      <h3>{subject.card}</h3>
      if analysis.most_pressing() is some(slowdown) { <StatusBadge status={slowdown.status()}/> }
    </header>
    <Sparkline analysis={analysis}/>
    <p>{words.summary(analysis)}</p>
  </HistoryLink>
}

view Welcome() {
  <div class="welcome">
    <h1>"Your notebook is empty"</h1>
    <p>
      "Time an old build and a new one, on the same card and in the same scene. "
      "If the new one is slower, the notebook will tell you which build to time next."
    </p>
    <div class="row">
      <button class="primary" on.click={run_form.begin()}>"Add the first run"</button>
      <button on.click={notebook.load_example()}>"Show the example"</button>
    </div>
  </div>
}
