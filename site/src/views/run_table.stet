// A history's runs, to look through, correct or delete.
import fields
import icons { Icon }
import locale
import time
import extra/data_table
import widgets/toasts
import ../cards
import ../notebook
import ../rules/analysis { Analysis }
import ../rules/history { subject_of }
import ../rules/run { Build, Nanos, Run }
import ../rules/words
import ./refusals { show_refusal }
import ./run_form

pub data Row {
  id: Text,
  build: Build,
  median: Nanos,
  level: Nanos,
  is_stray: Bool,
  entered: time.Date,
  note: Text,
}

pub Row is fields.Fields

fn row_of(id: Str, run: Run, analysis: Analysis) -> Row {
  Row {
    id,
    build: run.build,
    median: analysis.judged(run).median(),
    level: analysis.stretch_of(run.build).level(),
    is_stray: analysis.is_stray_run(run),
    entered: run.entered,
    note: run.note,
  }
}

action delete(id: Text) {
  overlap if running

  run = copy (notebook.runs_by_id.get(id) else return)
  card = cards.card_called(run.card)
  notebook.remove(id)
  if not await toasts.show_with_button("Deleted a run of build {run.build}.", "Undo") { return }
  cards.restore_run(id, run, card) catch refusal {
    show_refusal("The run wasn't brought back.", refusal.message)
  }
}

pub view RunTable(analysis: Analysis) {
  live runs = notebook.runs_by_id.filter((_, run) => subject_of(run) == analysis.history.subject)
  live rows = @runs.map((id, run) => row_of(id, run, analysis))
  live columns = [
    data_table.column("build", "Build"),
    data_table.column("median", "Median"),
    data_table.column("level", "Its stretch"),
    data_table.column(
      "timings",
      "Timings (ms)",
      sortable: false,
      cell_class: "wrap",
      has_data: false,
    ),
    data_table.column("entered", "Entered"),
    data_table.column("note", "Note", cell_class: "wrap"),
    data_table.actions_column("Actions", width: 96),
  ]
  live table = data_table.table(@rows, row => row.id, @columns, default_sort: "-build")

  <div class="stack">
    <data_table.Table table={@table} label="Runs">
      view cell(row, field) {
        match field {
          "build" => "{row.build}"
          "median" => <Median row={row}/>
          "level" => "{words.ms(row.level)}"
          "timings" => if @runs.get(row.id) is some(run) {
            <Timings run={run} judged={analysis.judged(run)}/>
          }
          "entered" => "{locale.date(row.entered)}"
          "actions" => <Actions row={row}/>
          else => "{@table.cell_text(row, field)}"
        }
      }
    </data_table.Table>
    <data_table.Footer table={@table}/>
  </div>
}

view Median(row: Row) {
  if row.is_stray {
    <span class="badge finding is-unconfirmed">"Stray"</span> " "
  }
  "{words.ms(row.median)}"
}

view Timings(run: Run, judged: Run) {
  <span class="timings">
    for i, timing in run.timings key i {
      if i > 0 { " " }
      if judged.timings.has(timing) {
        {words.exact_ms(timing)}
      } else {
        <s class="stray" data-tip="A stray timing, left out of the median">
          {words.exact_ms(timing)}
        </s>
      }
    }
  </span>
}

view Actions(row: Row) {
  <div class="row-buttons">
    <button
      class="ghost icon small"
      aria-label="Edit build {row.build}"
      on.click={run_form.begin_editing(row.id)}
    >
      <Icon name={icons.pencil}/>
    </button>
    <button
      class="ghost icon small"
      aria-label="Delete build {row.build}"
      on.click={delete(row.id)}
    >
      <Icon name={icons.trash_2}/>
    </button>
  </div>
}
