// The dialog in which a run is entered or edited.
import text_search
import time
import widgets/combobox
import widgets/dialog
import widgets/toasts
import ../cards
import ../notebook
import ../rules/entry { Entry, Field, Mistake, entry_of, names_in, read_build, tidy }
import ../rules/history { Subject, subject_of }
import ../rules/outcome { outcome }
import ../rules/rename { Rename, is_same_card }
import ../rules/run { Build, Run }
import ./links

var is_open = false
var draft = Entry {}
var editing_id: Text? = none
var mistake: Mistake? = none
var last_subject = Subject { scene: "", card: "" }

// The run that's being edited is left out, so that the spelling of its names can be corrected.
live names = names_in(notebook.runs_by_id.filter((id, _) => @editing_id != id).values())

fn open(entry: Entry, id: Text? = none) {
  @editing_id = id
  @draft = entry
  @mistake = none
  @is_open = true
  Window.focus(if entry.build == "" { "build" } else { "timings" })
}

// Someone at a test machine is likely to stay with one card and scene.
pub fn begin() {
  subject = links.shown_subject() else @last_subject
  open(Entry { card: subject.card, scene: subject.scene })
}

pub fn begin_at(subject: Subject, build: Build) {
  open(Entry { build: "{build}", card: subject.card, scene: subject.scene })
}

pub fn begin_editing(id: Str) {
  open(entry_of(notebook.runs_by_id.get(id) else return), id: id)
}

pub fn announce(run: Run) {
  analysis = notebook.analysis_of(subject_of(run)) else return
  toasts.show("Saved build {run.build}. {outcome(run, analysis)}", duration: 8s)
}

fn first_entered() -> time.Date? { notebook.runs_by_id.get(try @editing_id)?.entered }

fn save(adds_another: Bool = false) {
  run = @draft.read(@names, first_entered() else notebook.today()) catch found {
    Window.focus(found.field.name)
    @mistake = found
    return
  }

  if @editing_id is some(id) { cards.revise_run(id, run) } else { notebook.add(run) }
  announce(run)
  @last_subject = subject_of(run)
  if adds_another { return open(Entry { card: run.card, scene: run.scene }) }
  @is_open = false
  links.show_history(subject_of(run))
}

// A run that was saved under its card's old name would start a separate card.
fn follow(change: Rename) {
  @last_subject.card = change.name_for(@last_subject.card)
  if is_same_card(tidy(@draft.card), change.from) { @draft.card = change.to }
}

// A click outside an AlertDialog does nothing, so a slip of the mouse can't lose what was typed.
pub view RunDialog() {
  live renames = cards.watch_renames(on.rename: follow(value))

  if @is_open {
    <dialog.AlertDialog aria-labelledby="run-title" on.close={@is_open = false}>
      <h2 id="run-title">
        if @editing_id is none { "New run" } else { "Edit run" }
      </h2>
      <form autocomplete="off" on.submit={save()} on.input={@mistake = none}>
        <Fields/>
        <footer>
          <button type="button" class="ghost" on.click={@is_open = false}>"Cancel"</button>
          if @editing_id is none {
            <button type="button" on.click={save(adds_another: true)}>
              "Save and add another"
            </button>
          }
          <button class="primary">"Save"</button>
        </footer>
      </form>
    </dialog.AlertDialog>
  }
}

fn is_wrong(field: Field) -> Bool { @mistake?.field == field }

view Fields() {
  <div class="pair">
    <Labeled field={:card} label="Card">
      <NameInput field={:card} known={notebook.names.cards} text={edit @draft.card}/>
    </Labeled>
    <Labeled field={:scene} label="Scene">
      <NameInput field={:scene} known={notebook.names.scenes} text={edit @draft.scene}/>
    </Labeled>
  </div>
  <Labeled field={:build} label="Build number">
    <input
      id="build"
      aria-labelledby="label-build"
      inputmode="numeric"
      aria-invalid={is_wrong(:build)}
      value={edit @draft.build}
    />
    if read_build(@draft.build) is some(build)
        and notebook.is_unlisted(build, Subject { scene: @draft.scene, card: @draft.card }) {
      <small class="unlisted" role="status">
        "Build {build} isn't in the build list, so it may be a typo. You can still save it."
      </small>
    }
  </Labeled>
  <Labeled field={:timings} label="Timings in milliseconds">
    <input
      id="timings"
      aria-labelledby="label-timings"
      aria-invalid={is_wrong(:timings)}
      value={edit @draft.timings}
    />
    <small>"Three or more are best, as in 4.21 4.18 4.25"</small>
  </Labeled>
  <label>"Note (optional)" <input value={edit @draft.note}/></label>
}

view Labeled(field: Field, label: Str, children: view()) {
  <div class="labeled">
    <label id="label-{field.name}" for={field.name}>{label}</label>
    children()
    if @mistake is some(mistake) and mistake.field == field {
      <small class="mistake" role="alert">{mistake.message}</small>
    }
  </div>
}

view NameInput(field: Field, known: [Text], edit text: Text) {
  <combobox.Combobox
    id={field.name}
    aria-invalid={is_wrong(field)}
    text={@text}
    options={known.filter(name => known.has(@text) or text_search.contains(name, @text))}
    no_options=""
    on.input={@text = value}
    on.pick={@text = value}
  >
    view row(name) { {name} }
  </combobox.Combobox>
}
