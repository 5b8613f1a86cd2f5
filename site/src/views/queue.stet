// What to time, for someone who has just found a spare machine.
import ../notebook
import ../rules/leads { Lead }
import ../rules/words
import ./links { HistoryLink }
import ./run_form

pub view Queue() {
  var chosen = ""

  // The chosen card may have lost its last run since.
  live card = if notebook.names.cards.has(@chosen) { @chosen } else { "" }
  live wanted = notebook.leads.filter(
    lead => lead.is_worth_timing() and (@card == "" or lead.subject.card == @card)
  )

  <aside class="queue">
    <h2>"Time next"</h2>
    <div class="panel">
      <label class="inline-field">
        "Spare machine"
        <select value={@card} on.change={@chosen = value}>
          <option value="">"Any card"</option>
          for name in notebook.names.cards { <option value={name}>{name}</option> }
        </select>
      </label>
      <ul>
        for i, lead in @wanted key i { <Errand lead={lead}/> }
      </ul>
      if @wanted.is_empty() {
        <p class="muted">
          "No range needs narrowing. It's a good moment to time the newest build."
        </p>
      }
    </div>
  </aside>
}

view Errand(lead: Lead) {
  slowdown = lead.slowdown
  next = slowdown.next else return
  suspects = slowdown.suspects.count().with_noun("suspect", "suspects")

  <li class="errand is-{slowdown.status().name}">
    <div>
      <HistoryLink subject={lead.subject}>{lead.subject.scene}</HistoryLink>
      <small>{lead.subject.card}</small>
      <small>
        <b>{words.change(slowdown.before, slowdown.after)}</b>
        if slowdown.status() == :unconfirmed { ", unconfirmed" } else { ", {suspects}" }
      </small>
    </div>
    <button
      aria-label="Time build {next} of {lead.subject.scene} on {lead.subject.card}"
      on.click={run_form.begin_at(lead.subject, next)}
    >
      "Time {next}"
    </button>
  </li>
}
