import test_tabs { css, open_tab }
import ../rules/helpers { timed }
import ../rules/sheet
import ./devkit { open_devkit, runs_of, ten_runs }
import ./pages {
  column, csv_header, exported, holds, import_csv, open_with, rename_to, tiles, undo,
}

with test_tabs

test "importing a file twice adds its runs once, and Undo takes back only those" {
  tab = open_with([timed(1, [4.0])])
  text = "{csv_header}\n1,Aurora,Fog,4\n2,Aurora,Fog,4\n3,Aurora,Fog,9\n"
  import_csv(tab, text)
  expect tab.is_visible("Imported 2 new runs.")
  import_csv(tab, text)
  expect tab.is_visible("That file has no runs that are new to the notebook.")
  expect tab.is_visible("3 runs of 3 builds, in 1 level stretch")
  tab.click("Undo")
  expect tab.is_visible("1 run of 1 build, in 1 level stretch")
}

test "a bad line is named, and nothing is imported" {
  tab = open_with([timed(1, [4.0])])
  import_csv(tab, "{csv_header}\n2,Aurora,Fog,4\n3,,Fog,4\n")
  expect tab.is_visible("Nothing was imported. Line 3: Name the card.")
  expect tab.count(css(".run")) == 1
}

test "an export has the person's own runs, and not the example's" {
  tab = open_with([], address: "/")
  tab.click("Show the example")
  import_csv(tab, "{csv_header}\n2,Aurora,Fog,4.5 4.125\n")
  lines = exported(tab).lines()
  expect lines.size == 2 and lines[1].starts_with("2,Aurora,Fog,4.50 4.125,")
}

test "a backup restores a run that began in the example, on a browser that still shows it" {
  tab = open_tab("/?scene=Volumetric fog&card=Aurora 780")
  tab.click("Edit build 1500")
  tab.type("Note (optional)", "Ask about the driver")
  tab.click("Save")
  backup = exported(tab)

  other = open_tab("/?scene=Volumetric fog&card=Aurora 780", browser: "laptop")
  import_csv(other, backup)
  other.click("Remove the example")
  expect column(other, 6) == ["Ask about the driver"]
}

test "a file that can't be read says why, and adds no run" {
  (bytes, reason) = each<(List<u8>, Text)>(
    ([0xff, 0xfe, 0x38, 0x00], "The file isn't UTF-8 text."),
    ("{csv_header},entered\n10,A,Fog,4,yesterday".bytes, "Line 2: Write the day as in 2027-03-01."),
    (
      "{csv_header}\n10,A,Fog,4\n20,\"A,Fog,4".bytes,
      "Line 3 isn't valid CSV: a quote isn't closed.",
    ),
  )
  tab = open_with([], address: "/")
  import_csv(tab, bytes)
  expect tab.is_visible("Nothing was imported. {reason}")
  expect tab.is_visible("Your notebook is empty")
}

test "semicolons or tabs may separate the cells, and an export is named for its day" {
  tab = open_with([], address: "/")
  for text in [
    "build;card;scene;timings_ms\n10;Devkit;Fog;4 4 4",
    "build\tcard\tscene\ttimings_ms\n20\tdevkit\tFOG\t4 4 4",
  ] {
    import_csv(tab, text)
  }

  expect tab.is_visible("2 runs of 1 scene, on 1 card")
  expect tab.texts(css(".tile h3")) == ["Devkit"] and tiles(tab) == ["Level at 4.00 ms"]
  tab.click("Export")
  expect tab.downloads().map(file => file.name) == ["shader-timings-2027-03-01.csv"]
}

test "undoing an import takes back its runs, whatever their card is called by then" {
  tab = open_devkit()
  import_csv(tab, sheet.write_sheet(runs_of("Devkit B", "Fog", "50: 6 6 6")))
  rename_to(tab, "Radeon 9070")
  undo(tab, "Imported 1 new run")
  expect holds(tab, ten_runs(card: "Radeon 9070"))
}
