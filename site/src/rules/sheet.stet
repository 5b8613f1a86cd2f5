// The notebook's runs as CSV, to back up or to pass round a team.
import csv
import time
import ./entry { Entry, entry_of, names_in }
import ./run { Build, Run, Timings }

pub data BadSheet { message: Text }

const needed_columns: List<Text> = ["build", "card", "scene", "timings_ms"]

pub fn write_sheet(runs: [Run]) -> Text {
  var sheet = csv.Writer.for_people(',')
  sheet.write_row(needed_columns + ["entered", "note"])
  for run in runs.sorted_by(run => (run.scene[..], run.card[..], run.build)) {
    entry = entry_of(run)
    sheet.write_row([
      entry.build,
      entry.card,
      entry.scene,
      entry.timings,
      "{run.entered}",
      entry.note,
    ])
  }

  // Without this mark, Excel misreads accents.
  "\u{feff}{sheet.take_text()}"
}

fn cell(row: csv.Reader, column: Str) -> Text { csv.unescape_formula(row.get(column) else "") }

// A spreadsheet with a cell for each timing has columns with no name just after timings_ms.
fn has_spilled_timings(row: csv.Reader) -> Bool {
  timings_at = row.names.find("timings_ms") else panic("the columns have been checked")
  for at in timings_at + 1..row.names.size {
    if row.names[at] != "" { break }
    if not row.row[at].is_blank() { return true }
  }

  false
}

fn read_row(row: csv.Reader, names: entry.Names, today: time.Date) -> Run {
  if has_spilled_timings(row) {
    fail BadSheet {
      message: "Line {row.line}: Put all of a run's timings in one cell, with spaces between.",
    }
  }

  day = cell(row, "entered")
  entered = (if day.is_blank() { some(today) } else { time.Date.parse(day.trim()) })
    else fail BadSheet { message: "Line {row.line}: Write the day as in {today}." }
  typed = Entry {
    build: cell(row, "build"),
    card: cell(row, "card"),
    scene: cell(row, "scene"),
    timings: cell(row, "timings_ms"),
    note: cell(row, "note"),
  }

  typed.read(names, entered) catch mistake {
    fail BadSheet { message: "Line {row.line}: {mistake.message}" }
  }
}

fn read_sheet(text: Str, take names: entry.Names, today: time.Date) -> List<Run> {
  var rows = csv.named_reader(text, csv.guess_separator(text)), runs = List<Run>()
  rows.rename_columns(name => name.trim().lower_ascii())
  if not needed_columns.all(column => rows.names.has(column)) {
    fail BadSheet {
      message: "The first line has to name these columns: {needed_columns.join(", ")}.",
    }
  }

  while rows.next() {
    run = read_row(rows, names, today)
    names.learn(run)
    runs.push(run)
  }

  runs
}

fn measurement(run: Run) -> (Build, Text, Text, Timings) {
  (run.build, run.card, run.scene, run.timings)
}

// Returns the sheet's runs that the notebook doesn't have. A run that came in twice would seem to
// confirm itself. If any line is wrong, the whole sheet is refused. The runs in `spelled_like` only
// lend their names' spellings.
pub fn new_runs(
  text: Str,
  notebook: [Run],
  today: time.Date,
  spelled_like: [Run] = [],
) -> List<Run> {
  runs = read_sheet(text, names_in(notebook + spelled_like), today) catch csv.ParseError(error) {
    fail BadSheet { message: "Line {error.line} isn't valid CSV: {error.kind.message()}." }
  }

  var unmatched = notebook.map(measurement), fresh = List<Run>()
  for run in runs {
    if unmatched.find(measurement(run)) is some(at) {
      _ = unmatched.swap_remove(at)
    } else {
      fresh.push(run)
    }
  }

  fresh
}
