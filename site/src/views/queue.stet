// What to time, for someone who has just found a spare machine.
import ../cards
import ../notebook
import ../rules/check_again { Check, Reason, checks_in }
import ../rules/findings { Findings }
import ../rules/leads { Lead }
import ../rules/words
import ./links { HistoryLink }
import ./run_form

pub view Queue(all_findings: [Findings]) {
  var chosen = ""
  live renames = cards.watch_renames(on.rename: @chosen = value.name_for(@chosen))

  // The chosen card may have lost its last run since.
  live card = if notebook.names.cards.has(@chosen) { @chosen } else { "" }
  live on_card = notebook.leads.filter(lead => @card == "" or lead.subject.card == @card)
  live wanted = @on_card.filter(lead => lead.is_worth_timing())
  live checks = all_findings
    .filter(findings => @card == "" or findings.subject().card == @card)
    .flat_map(checks_in)

  <aside class="queue">
    <h2>"Time next"</h2>
    <div class="panel">
      <label class="inline-field">
        "Spare machine"
        <select value={@card} on.change={@chosen = value}>
          <option value="">"Any card"</option>
          for name in notebook.names.cards { <option value={name}>{name}</option> }
        </select>
      </label>
      <ul>
        for i, lead in @wanted key i { <Errand lead={lead}/> }
      </ul>
      if not @checks.is_empty() {
        <h3 id="check-again">"Check again"</h3>
        <ul aria-labelledby="check-again">
          for i, check in @checks key i { <Recheck check={check}/> }
        </ul>
      } else if @on_card.all(lead => not lead.slowdown.needs_narrowing()) {
        <p class="muted">
          "No range needs narrowing. It's a good moment to time the newest build."
        </p>
      } else if @wanted.is_empty() {
        <p class="muted">
          "Skipped builds are in the way. Unskip one that can be timed, to narrow its range."
        </p>
      }
    </div>
  </aside>
}

view Errand(lead: Lead) {
  slowdown = lead.slowdown
  next = slowdown.next else return
  suspects = slowdown.suspects.count.with_noun("suspect", "suspects")

  <li class="errand is-{slowdown.status().name}">
    <div>
      <HistoryLink subject={lead.subject}>{lead.subject.scene}</HistoryLink>
      <small>{lead.subject.card}</small>
      <small>
        <b>{words.change(slowdown.before, slowdown.after)}</b>
        if slowdown.status() == :unconfirmed { ", unconfirmed" } else { ", {suspects}" }
      </small>
      if notebook.description_of(next, lead.subject) is some(description) {
        <small>"{next}: {description}"</small>
      }
    </div>
    <button
      aria-label="Time build {next} of {lead.subject.scene} on {lead.subject.card}"
      on.click={run_form.begin_at(lead.subject, next)}
    >
      "Time {next}"
    </button>
  </li>
}

table reason_label(reason: Reason) -> Str {
  :begins_spell    => "Begins a slow spell"
  :doubted         => "Ends an unconfirmed range"
  :unclear         => "Timed, but still a suspect"
  :before_rise     => "Comes just before a rise"
  :begins_rise     => "Begins a rise"
  :begins_comeback => "The speed may be back"
}

view Recheck(check: Check) {
  (subject, build) = (check.subject, check.build)

  <li class="recheck">
    <div>
      <HistoryLink subject={subject}>{subject.scene}</HistoryLink>
      <small>{subject.card}</small>
      <small>{reason_label(check.reason)}</small>
    </div>
    <button
      aria-label="Check build {build} of {subject.scene} on {subject.card}"
      on.click={run_form.begin_at(subject, build)}
    >
      "Check {build}"
    </button>
  </li>
}
