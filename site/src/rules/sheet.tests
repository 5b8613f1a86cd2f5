import ./helpers { day, timed }
import ./words

const header = "build,card,scene,timings_ms\n"

test "a sheet reads back as the runs that were written" (build: Build, timings: Timings) {
  name = each("Aurora", `A, "B"; C`, "=1+1", "'quoted", "-O2", "Día")
  run = Run { build, card: name, scene: name, timings, entered: day(3), note: name }
  expect new_runs(write_sheet([run]), [], day(9)) == [run]
  expect new_runs(write_sheet([run]), [run], day(9)).is_empty()
}

test "a spreadsheet's columns may be in any order, and take known spellings" {
  text = "Scene;Card; Build;timings_ms\nfog;AURORA;7;4.1 4.2\n"
  expect new_runs(text, [timed(1, [4.0])], day(1)) == [timed(7, [4.1, 4.2])]
}

test "two runs with the same timings are still two runs" {
  text = "{header}1,Aurora,Fog,4\n1,Aurora,Fog,4\n"
  expect new_runs(text, [], day(9)).size == 2
  expect new_runs(text, [timed(1, [4.0])], day(9)).size == 1
}

test "a sheet with a mistake is refused" {
  text = each(
    "",
    "a,b\n1,2\n",
    "{header}1,A,B,4,5\n",
    "{header}1,A,\"B,4\n",
    "entered,{header}soon,1,A,B,4\n",
  )
  expect new_runs(text, [], day(1)) fails BadSheet { .. }
}

test "timings that run on into columns with no name aren't dropped" {
  text = "build,card,scene,timings_ms,,\n1,Aurora,Fog,4.1 4.2,,\n2,Aurora,Fog,9.0,4.2,4.3\n"
  expect new_runs(text, [], day(1)) fails BadSheet {
    message: "Line 3: Put all of a run's timings in one cell, with spaces between.",
  }
}

type Cells = List<Timings?> where it.size <= 4

test "a row is imported with all of its timings, or not at all" (first: Timings, more: Cells) {
  comma = each(",", ";", "\t")
  cells = more.map(timings => timings.map(it => it.map(words.exact_ms).join(" ")) else "")

  // A column of row numbers often has no name either.
  lines: List<List<Text>> = [
    ["", "build", "card", "scene", "timings_ms"] + List.filled(more.size, "") + ["note"],
    ["0", "1", "Aurora", "Fog", first.map(words.exact_ms).join(" ")] + cells + ["7"],
  ]
  runs = new_runs(lines.map(line => line.join(comma)).join("\n"), [], day(1)) catch _ {
    expect cells.any(it => it != "")
    return
  }

  expect runs.map(run => run.timings.size) == [first.size + more.sum(it => it?.size else 0)]
}
