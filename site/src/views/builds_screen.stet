// The build list, to add to, look through and prune.
import browser
import fields
import icons { Icon }
import uploads
import extra/data_table
import widgets/toasts
import ../notebook
import ../rules/build_list { BuildList }
import ../rules/run { Build }
import ./refusals { show_refusal }

pub data Row { build: Build, description: Text, is_timed: Bool, is_skipped: Bool }

pub Row is fields.Fields

action change_list(after: BuildList, message: Text) {
  overlap if running

  before = copy notebook.build_list
  notebook.set_build_list(after)
  if await toasts.show_with_button(message, "Undo") {
    notebook.set_build_list(notebook.build_list.undoing(before, after))
  }
}

fn add_builds(text: Str) {
  before = notebook.build_list.descriptions
  after = notebook.build_list.adding(text)
  added = after.descriptions.size - before.size
  changed = before.count((build, description) => after.descriptions.get(build) != description)
  if added + changed == 0 {
    return toasts.show("That has nothing that's new to the list.")
  }

  rest = if changed == 0 {
    ""
  } else {
    ", and changed {changed.with_noun("description", "descriptions")}"
  }

  change_list(after, "Added {added.with_noun("build", "builds")}{rest}.")
}

fn export_list() {
  Files.download(File([notebook.build_list.text()], "shader-builds-{notebook.today()}.txt"))
}

pub view BuildsScreen() {
  live builds = notebook.build_list.descriptions.keys()

  <title>"Builds · Shader Timing Notebook"</title>
  <header>
    <hgroup>
      <a class="back" href="/"><Icon name={icons.arrow_left}/>"All histories"</a>
      <h1>"Builds"</h1>
      <p>
        if @builds.min() is some(lowest) and @builds.max() is some(highest) {
          "{@builds.size.with_noun("build", "builds")}, covering {lowest} to {highest}"
        } else {
          "The list is empty, so every whole number counts as a build."
        }
      </p>
    </hgroup>
    if not @builds.is_empty() {
      <div class="row">
        <button on.click={export_list()}>"Export the list"</button>
        <button on.click={change_list(BuildList {}, "Cleared the list.")}>"Clear the list"</button>
      </div>
    }
  </header>
  <AddBuilds/>
  if not @builds.is_empty() { <BuildTable/> }
}

view AddBuilds() {
  var pasted = ""
  var mistake: Text? = none

  fn add_pasted() {
    add_builds(@pasted) catch bad {
      @mistake = bad.message
      return Window.focus("pasted")
    }

    @pasted = ""
    @mistake = none
  }

  <form class="panel" on.submit={add_pasted()} on.input={@mistake = none}>
    <label for="pasted">"Builds to add"</label>
    <textarea
      id="pasted"
      spellcheck="false"
      aria-invalid={@mistake is not none}
      value={edit @pasted}
    ></textarea>
    <small class="muted">
      "One to a line, with a description if you like, as in “483400 Fog: blue noise”. "
      "A build that's missing from the middle of the list won't be suspected."
    </small>
    if @mistake is some(message) {
      <small class="mistake" role="alert">"Nothing was added. {message}"</small>
    }
    <div class="row">
      <button class="primary" disabled={@pasted.is_blank()}>"Add builds"</button>
      <uploads.FileButton multiple={false} on.files={for file in value { add_file(file) }}>
        "Choose a text file"
      </uploads.FileButton>
    </div>
  </form>
}

fn refuse_file(reason: Str) { show_refusal("Nothing was added.", reason) }

action add_file(file: File) {
  overlap if running

  text = await Files.read_text(file) else return refuse_file("The file isn't UTF-8 text.")
  add_builds(text) catch bad { refuse_file(bad.message) }
}

view BuildTable() {
  live timed = Set.of(notebook.own_runs.map(run => run.build))
  live skipped = Set.of(notebook.skipped)
  live rows = notebook.build_list.descriptions.map((build, description) => Row {
    build,
    description,
    is_timed: @timed.has(build),
    is_skipped: @skipped.has(build),
  })

  live columns = [
    data_table.column("build", "Build", width: 170),
    data_table.column("description", "Description", cell_class: "wrap"),
    data_table.column("state", "State", sortable: false, width: 170, has_data: false),
    data_table.actions_column("Actions", width: 140),
  ]
  live table = data_table.table(@rows, row => "{row.build}", @columns, default_sort: "build")

  <div class="stack">
    <data_table.Search table={@table} label="Search the builds"/>
    <data_table.Table table={@table} label="Listed builds">
      view cell(row, field) {
        match field {
          "build" => "{row.build}"
          "state" => <State row={row}/>
          "actions" => <Actions row={row}/>
          else => "{row.description}"
        }
      }
    </data_table.Table>
    <data_table.Footer table={@table}/>
  </div>
}

view State(row: Row) {
  if row.is_timed { <span class="badge success">"Timed"</span> " " }
  if row.is_skipped { <span class="badge warning">"Skipped"</span> }
}

view Actions(row: Row) {
  build = row.build
  verb = if row.is_skipped { "Unskip" } else { "Skip" }

  <div class="row-buttons">
    <button
      class="ghost small"
      aria-label="{verb} build {build}"
      on.click={if row.is_skipped { notebook.unskip(build) } else { notebook.skip(build, none) }}
    >
      {verb}
    </button>
    <button
      class="ghost icon small"
      aria-label="Remove build {build}"
      on.click={change_list(notebook.build_list.without(build), "Removed build {build}.")}
    >
      <Icon name={icons.trash_2}/>
    </button>
  </div>
}
