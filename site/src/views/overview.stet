// The first screen, which shows the whole notebook at a glance.
import ../notebook
import ../rules/findings { Findings }
import ../rules/slowdown { Status }
import ../rules/words
import ./chart { Sparkline }
import ./links { HistoryLink }
import ./queue { Queue }
import ./run_form
import ./smallest_step { SmallestStep }
import ./status { StatusBadge, status_label, status_meaning }

pub view Overview() {
  live all_findings = notebook.analyses.map(analysis => Findings(analysis))

  <title>"Shader Timing Notebook"</title>
  if notebook.runs.is_empty() {
    <Welcome/>
  } else {
    <header>
      <hgroup><h1>"Where did it slow down?"</h1><p>{extent()}</p></hgroup>
      <SmallestStep/>
    </header>
    <Tally/>
    <div class="board">
      <div class="scenes">
        for scene in notebook.names.scenes {
          <Scene scene={scene} shown={@all_findings.filter(it => it.subject().scene == scene)}/>
        }
      </div>
      <Queue all_findings={@all_findings}/>
    </div>
  }
}

fn extent() -> Text {
  runs = notebook.runs.size.with_noun("run", "runs")
  scenes = notebook.names.scenes.size.with_noun("scene", "scenes")
  cards = notebook.names.cards.size.with_noun("card", "cards")
  "{runs} of {scenes}, on {cards}"
}

view Tally() {
  <dl class="tally">
    for status in Status.all {
      count = notebook.leads.count(lead => lead.slowdown.status() == status)
      <div class="is-{status.name}" class.nothing={count == 0}>
        <dt><b>"{count}"</b> " {status_label(status)}"</dt>
        <dd>{status_meaning(status)}</dd>
      </div>
    }
  </dl>
}

view Scene(scene: Str, shown: [Findings]) {
  <section class="scene">
    <h2>{scene}</h2>
    <div class="tiles">
      for findings in shown key findings.subject().card { <Tile findings={findings}/> }
    </div>
  </section>
}

view Tile(findings: Findings) {
  subject = findings.subject()

  <HistoryLink class="panel tile" subject={subject}>
    <header>
      <h3>{subject.card}</h3>
      if findings.verdict is :slowdown(slowdown) { <StatusBadge status={slowdown.status()}/> }
    </header>
    <Sparkline findings={findings}/>
    for line in words.summary_lines(findings) { <p>{line}</p> }
  </HistoryLink>
}

view Welcome() {
  <div class="welcome">
    <h1>"Your notebook is empty"</h1>
    <p>
      "Time an old build and a new one, on the same card and in the same scene. "
      "If the new one is slower, the notebook will tell you which build to time next."
    </p>
    <div class="row">
      <button class="primary" on.click={run_form.begin()}>"Add the first run"</button>
      <button on.click={notebook.load_example()}>"Show the example"</button>
    </div>
  </div>
}
