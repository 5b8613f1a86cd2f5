// One card's history in one scene.
import icons { Icon }
import ../cards
import ../notebook
import ../rules/analysis { Analysis }
import ../rules/history { Subject }
import ../rules/rise { unexplained_rise }
import ../rules/spells { spells_in }
import ./chart { Chart }
import ./links { HistoryLink }
import ./rename_form { RenameButton }
import ./rise_card { RiseCard }
import ./run_table { RunTable }
import ./slowdown_card { SlowdownCard }
import ./smallest_step { SmallestStep }
import ./spell_card { SpellCard }
import ./stray_runs { StrayRuns }

pub view HistoryScreen(subject: Subject) {
  live found = notebook.analysis_of(subject)

  <title>"{subject.scene} on {subject.card} · Shader Timing Notebook"</title>
  <header>
    <hgroup>
      <a class="back" href="/"><Icon name={icons.arrow_left}/>"All histories"</a>
      <h1>"{subject.scene} " <span class="muted">"on {subject.card}"</span></h1>
      <p>
        if @found is some(analysis) { {extent(analysis)} } else { "This history has no runs." }
      </p>
    </hgroup>
    <div class="row card-choices">
      <OtherCards subject={subject}/>
      if @found is not none and cards.can_rename(subject.card) {
        <RenameButton card={subject.card}/>
      }
    </div>
  </header>
  if @found is some(analysis) {
    <Chart analysis={analysis}/>
    <Findings analysis={analysis}/>
    <StrayRuns analysis={analysis}/>
    <section><h2>"Runs"</h2><RunTable analysis={analysis}/></section>
  }
}

view Findings(analysis: Analysis) {
  live spells = spells_in(analysis)

  if not @spells.is_empty() {
    <section>
      <h2>"Slow spells"</h2>
      for spell in @spells.reversed() { <SpellCard spell={spell}/> }
    </section>
  }
  <section>
    <header><h2>"Slowdowns"</h2><SmallestStep/></header>
    for i, slowdown in analysis.slowdowns.reversed() key i {
      <SlowdownCard slowdown={slowdown} analysis={analysis}/>
    }
    if analysis.history.builds().size == 1 {
      <p class="muted">"Time a second build, to have something to compare."</p>
    } else if unexplained_rise(analysis) is some(rise) {
      <RiseCard rise={rise}/>
    } else if analysis.slowdowns.is_empty() and not @spells.is_empty() {
      <p class="muted">"A spell may be hiding one, but there's no step to trace yet."</p>
    } else if analysis.slowdowns.is_empty() {
      <p class="muted">
        "No lasting slowdown of {analysis.percent}% or more stands out from the noise."
      </p>
    }
  </section>
}

fn extent(analysis: Analysis) -> Text {
  runs = analysis.history.runs.size.with_noun("run", "runs")
  builds = analysis.history.builds().size.with_noun("build", "builds")

  // Beside a rise, "in 1 level stretch" would say that nothing has changed.
  if unexplained_rise(analysis) is not none { return "{runs} of {builds}" }
  stretches = analysis.stretches.size.with_noun("level stretch", "level stretches")
  "{runs} of {builds}, in {stretches}"
}

view OtherCards(subject: Subject) {
  live siblings =
    notebook.analyses.map(it => it.history.subject).filter(it => it.scene == subject.scene)

  if @siblings.size > 1 {
    <nav class="cards" aria-label="Cards">
      for other in @siblings key other.card {
        <HistoryLink subject={other} aria-current={if other == subject { "page" }}>
          {other.card}
        </HistoryLink>
      }
    </nav>
  }
}
