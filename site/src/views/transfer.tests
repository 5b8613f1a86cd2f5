import test_tabs { BrowserTab, css, open_tab }
import ../rules/helpers { timed }
import ./pages { open_with }

with test_tabs

fn import_rows(tab: BrowserTab, rows: Str) {
  tab.add_file("runs.csv", "text/csv", "build,card,scene,timings_ms\n{rows}".bytes)
  tab.type(css("input[type=file]"), "runs.csv")
}

test "importing a file twice adds its runs once, and Undo takes back only those" {
  tab = open_with([timed(1, [4.0])])
  rows = "1,Aurora,Fog,4\n2,Aurora,Fog,4\n3,Aurora,Fog,9\n"
  import_rows(tab, rows)
  expect tab.is_visible("Imported 2 new runs.")
  import_rows(tab, rows)
  expect tab.is_visible("That file has no runs that are new to the notebook.")
  expect tab.is_visible("3 runs of 3 builds, in 1 level stretch")
  tab.click("Undo")
  expect tab.is_visible("1 run of 1 build, in 1 level stretch")
}

test "a bad line is named, and nothing is imported" {
  tab = open_with([timed(1, [4.0])])
  import_rows(tab, "2,Aurora,Fog,4\n3,,Fog,4\n")
  expect tab.is_visible("Nothing was imported. Line 3: Name the card.")
  expect tab.count(css(".run")) == 1
}

test "an export has the person's own runs, and not the example's" {
  tab = open_with([], address: "/")
  tab.click("Show the example")
  import_rows(tab, "2,Aurora,Fog,4.5 4.125\n")
  tab.click("Export")
  lines = tab.downloads()[0].text().lines()
  expect lines.size == 2 and lines[1].starts_with("2,Aurora,Fog,4.50 4.125,")
}

test "a backup restores a run that began in the example, on a browser that still shows it" {
  tab = open_tab("/?scene=Volumetric fog&card=Aurora 780")
  tab.click("Edit build 1500")
  tab.type("Note (optional)", "Ask about the driver")
  tab.click("Save")
  tab.click("Export")

  other = open_tab("/?scene=Volumetric fog&card=Aurora 780", browser: "laptop")
  other.add_file("runs.csv", "text/csv", tab.downloads()[0].text().bytes)
  other.type(css("input[type=file]"), "runs.csv")
  other.click("Remove the example")
  expect other.texts(css("tbody tr > :nth-child(6)")) == ["Ask about the driver"]
}
