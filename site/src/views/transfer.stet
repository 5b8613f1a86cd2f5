// Importing and exporting the notebook.
import browser
import icons { Icon }
import uploads
import widgets/toasts
import ../notebook
import ../rules/sheet { new_runs, write_sheet }
import ./refusals { show_refusal }

fn refuse(reason: Str) { show_refusal("Nothing was imported.", reason) }

action import_file(file: File) {
  overlap if running

  text = await Files.read_text(file) else return refuse("The file isn't UTF-8 text.")

  // A run that only the example has is still new, or it would be lost with the example.
  runs = new_runs(
    text,
    notebook.own_runs,
    notebook.today(),
    spelled_like: notebook.runs,
  ) catch bad {
    return refuse(bad.message)
  }

  if runs.is_empty() {
    return toasts.show("That file has no runs that are new to the notebook.")
  }

  ids = runs.map(run => notebook.add(run))
  if await toasts.show_with_button(
    "Imported {ids.size.with_noun("new run", "new runs")}.",
    "Undo",
  ) {
    for id in ids { notebook.remove(id) }
  }
}

fn export_file() {
  Files.download(File([write_sheet(notebook.own_runs)], "shader-timings-{notebook.today()}.csv"))
}

pub view TransferButtons() {
  <uploads.FileButton
    class="ghost"
    aria-label="Import"
    accept=".csv,.tsv"
    multiple={false}
    disabled={notebook.is_loading}
    on.files={for file in value { import_file(file) }}
  >
    <Icon name={icons.upload}/>
    <span class="wide-only">"Import"</span>
  </uploads.FileButton>
  <button
    class="ghost"
    aria-label="Export"
    data-tip="Save your own runs as CSV"
    on.click={export_file()}
  >
    <Icon name={icons.download}/>
    <span class="wide-only">"Export"</span>
  </button>
}
