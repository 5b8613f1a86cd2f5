// One slowdown: where it could have begun, what to time next, and whether the speed came back.
import icons { Icon }
import ../notebook
import ../rules/analysis { Analysis }
import ../rules/existing { Existing }
import ../rules/history { Subject }
import ../rules/leads { Lead }
import ../rules/lineup { Span, lineup, listing }
import ../rules/run { Build }
import ../rules/slowdown { Slowdown }
import ../rules/suspects { Suspects }
import ../rules/words
import ./links { BuildsLink, HistoryLink }
import ./listed_suspects { ListedSuspects }
import ./run_form
import ./status { StatusBadge }

// A longer range is drawn as bars, and not a box for each build.
const most_boxes = 64

pub view SlowdownCard(slowdown: Slowdown, analysis: Analysis) {
  live spans = lineup(slowdown, analysis)

  suspects = slowdown.suspects

  <article class="panel slowdown is-{slowdown.status().name}">
    <div class="evidence">
      <header>
        <h3>{words.headline(slowdown)}</h3>
        <StatusBadge status={slowdown.status()}/>
        <span class="levels">"{words.ms(slowdown.before)} → {words.ms(slowdown.after)}"</span>
      </header>
      <Strip spans={@spans} existing={analysis.existing} has_boxes={suspects.count <= most_boxes}/>
      <p class="ends">
        <span>"{suspects.last_fast} is fast"</span>
        <span>{suspects.count.with_noun("suspect", "suspects")}</span>
        <span>"{suspects.first_slow} is slow"</span>
      </p>
      <Facts slowdown={slowdown} analysis={analysis} spans={@spans}/>
      <ListedSuspects suspects={suspects} subject={analysis.history.subject}/>
    </div>
    <Advice slowdown={slowdown} analysis={analysis}/>
  </article>
}

view Strip(spans: [Span], existing: Existing, has_boxes: Bool) {
  <div class="strip" aria-hidden="true">
    for span in spans {
      if has_boxes {
        for build in existing.between(span.first, span.last) {
          <span class="mark-{span.mark.name}" data-tip="{build}: {span.mark.name}"></span>
        }
      } else {
        <span
          class="mark-{span.mark.name} bar"
          style.flex-grow="{span.size}"
          data-tip="{span.label()}: {span.mark.name}"
        ></span>
      }
    }
  </div>
}

view Facts(slowdown: Slowdown, analysis: Analysis, spans: [Span]) {
  <ul class="facts">
    if listing(spans, [:untested, :next, :skipped], analysis.existing) is some(builds) {
      <li><Icon name={icons.circle_dashed}/><span>"Untested: {builds}."</span></li>
    }
    if listing(spans, [:unclear], analysis.existing) is some(builds) {
      <li>
        <Icon name={icons.scale}/><span>"Timed, but not clearly at either level: {builds}."</span>
      </li>
    }
    for span in spans if span.mark == :skipped {
      <li>
        <Icon name={icons.ban}/>
        <span>"Build {span.first} is skipped, but is still a suspect."</span>
        <button
          class="link"
          aria-label="Unskip build {span.first}"
          on.click={notebook.unskip(span.first)}
        >
          "Unskip"
        </button>
      </li>
    }
    <ListCaveats suspects={slowdown.suspects} analysis={analysis}/>
    <li><Icon name={icons.activity}/><span>{words.recovery(slowdown, analysis)}</span></li>
    <Elsewhere lead={Lead { subject: analysis.history.subject, slowdown }}/>
    if slowdown.doubt is some(doubt) {
      <li class="doubt">
        <Icon name={icons.triangle_alert}/>
        <span>{words.doubt(doubt)}</span>
        <button class="link" on.click={run_form.begin_at(analysis.history.subject, doubt.build())}>
          "Check it"
        </button>
      </li>
    }
  </ul>
}

view ListCaveats(suspects: Suspects, analysis: Analysis) {
  if suspects.outrun_the_list(analysis.existing) {
    <li>
      <Icon name={icons.list_ordered}/>
      <span>
        "The build list doesn't cover all of this range, so some suspects may not exist. "
        <BuildsLink>"Add to it under Builds"</BuildsLink> "."
      </span>
    </li>
  }
  for build in analysis.history.builds()
      if suspects.surrounds(build) and not analysis.existing.has(build) {
    <li class="doubt">
      <Icon name={icons.triangle_alert}/>
      <span>"Build {build} isn't listed, and has only stray timings, so it isn't a suspect."</span>
    </li>
  }
}

view Elsewhere(lead: Lead) {
  for i, other in notebook.leads if lead.may_share_cause(other) key i {
    verb = if other.slowdown.is_unconfirmed() { "may have slowed" } else { "slowed" }
    <li>
      <Icon name={icons.layers}/>
      <span>
        <HistoryLink subject={other.subject}>{other.subject.card}</HistoryLink>
        " {verb} too: {words.headline(other.slowdown)}."
      </span>
    </li>
  }
}

view Description(build: Build, subject: Subject) {
  if notebook.description_of(build, subject) is some(description) {
    <p class="description">{description}</p>
  }
}

view Advice(slowdown: Slowdown, analysis: Analysis) {
  (subject, suspects) = (analysis.history.subject, slowdown.suspects)

  <div class="advice" tabindex="-1">
    if slowdown.next is some(next) {
      <h4>"Time next"</h4>
      <strong class="next">"{next}"</strong>
      <Description build={next} subject={subject}/>
      <p>{words.effort(suspects)}</p>
      <div class="choices">
        <button
          class.primary={slowdown.status() != :recovered}
          aria-label="Enter timings for build {next}"
          on.click={run_form.begin_at(subject, next)}
        >
          "Enter timings"
        </button>
        if notebook.is_example(subject) {
          <button
            data-tip="Make up timings for this build of the example"
            on.click={run_form.announce(notebook.simulate(subject, next) else return)}
          >
            "Simulate"
          </button>
        }
        <button
          class="ghost"
          aria-label="Skip build {next}"
          data-tip="For a build that's broken, or was never made"
          on.click={notebook.skip(next, subject)}
        >
          "Skip"
        </button>
      </div>
    } else if suspects.count == 1 {
      <h4>
        if slowdown.doubt is none { "It began in" } else { "It seems to begin in" }
      </h4>
      <strong>"{suspects.first_slow}"</strong>
      <Description build={suspects.first_slow} subject={subject}/>
      if suspects.last_fast + 1 == suspects.first_slow {
        <p>"The build just before it is fast."</p>
      } else {
        <p>"The list has no build between {suspects.last_fast} and {suspects.first_slow}."</p>
      }
    } else {
      <h4>"Nothing left to suggest"</h4>
      <p>"Every build in the range has been timed or skipped."</p>
    }
  </div>
}
