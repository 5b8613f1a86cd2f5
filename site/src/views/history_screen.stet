// One card's history in one scene.
import icons { Icon }
import ../cards
import ../notebook
import ../rules/findings { Findings }
import ../rules/history { Subject }
import ./chart { Chart }
import ./links { HistoryLink }
import ./rename_form { RenameButton }
import ./run_table { RunTable }
import ./slowdown_card { SlowdownCard }
import ./smallest_step { SmallestStep }
import ./stray_runs { StrayRuns }
import ./warning_card { RiseCard, SpellCard }

pub view HistoryScreen(subject: Subject) {
  live found = notebook.analysis_of(subject).map(analysis => Findings(analysis))

  <title>"{subject.scene} on {subject.card} · Shader Timing Notebook"</title>
  <header>
    <hgroup>
      <a class="back" href="/"><Icon name={icons.arrow_left}/>"All histories"</a>
      <h1>"{subject.scene} " <span class="muted">"on {subject.card}"</span></h1>
      <p>
        if @found is some(findings) { {extent(findings)} } else { "This history has no runs." }
      </p>
    </hgroup>
    <div class="row card-choices">
      <OtherCards subject={subject}/>
      if @found is not none and cards.can_rename(subject.card) {
        <RenameButton card={subject.card}/>
      }
    </div>
  </header>
  if @found is some(findings) {
    <Chart findings={findings}/>
    if not findings.spells.is_empty() {
      <section>
        <h2>"Slow spells"</h2>
        for spell in findings.spells.reversed() { <SpellCard spell={spell}/> }
      </section>
    }
    <Slowdowns findings={findings}/>
    <StrayRuns analysis={findings.analysis}/>
    <section><h2>"Runs"</h2><RunTable analysis={findings.analysis}/></section>
  }
}

view Slowdowns(findings: Findings) {
  analysis = findings.analysis

  <section>
    <header><h2>"Slowdowns"</h2><SmallestStep/></header>
    match findings.verdict {
      :slowdown(_) => for i, slowdown in analysis.slowdowns.reversed() key i {
        <SlowdownCard slowdown={slowdown} analysis={analysis}/>
      }
      :spell(_) => <p class="muted">
        "A spell may be hiding one, but there's no step to trace yet."
      </p>
      :rise(rise) => <RiseCard rise={rise}/>
      :all_is_well => <p class="muted">
        if analysis.history.builds().size == 1 {
          "Time a second build, to have something to compare."
        } else {
          "No lasting slowdown of {analysis.percent}% or more stands out from the noise."
        }
      </p>
    }
  </section>
}

fn extent(findings: Findings) -> Text {
  analysis = findings.analysis
  runs = analysis.history.runs.size.with_noun("run", "runs")
  builds = analysis.history.builds().size.with_noun("build", "builds")

  // Beside a rise, "in 1 level stretch" would say that nothing has changed.
  if findings.verdict is :rise(_) { return "{runs} of {builds}" }
  stretches = analysis.stretches.size.with_noun("level stretch", "level stretches")
  "{runs} of {builds}, in {stretches}"
}

view OtherCards(subject: Subject) {
  live siblings =
    notebook.analyses.map(it => it.history.subject).filter(it => it.scene == subject.scene)

  if @siblings.size > 1 {
    <nav class="cards" aria-label="Cards">
      for other in @siblings key other.card {
        <HistoryLink subject={other} aria-current={if other == subject { "page" }}>
          {other.card}
        </HistoryLink>
      }
    </nav>
  }
}
