import test_tabs { css }
import ../rules/helpers { level_then, series, timed }
import ./pages { add_run, column, open_with }

with test_tabs

test "the table lists one card's runs by build, whenever they were entered" {
  tab = open_with(series([4.0, 9.0, 4.1, 6.0, 6.0]) + [timed(15, [1.0], card: "Basalt")])
  add_run(tab, "5", "4.05 4.123 3.9")
  expect column(tab, 1) == ["50", "40", "30", "20", "10", "5"]
  expect column(tab, 2) == ["6.00 ms", "6.00 ms", "4.10 ms", "Stray 9.00 ms", "4.00 ms", "4.05 ms"]
  expect column(tab, 3) == ["6.00 ms", "6.00 ms", "4.05 ms", "4.05 ms", "4.05 ms", "4.05 ms"]
  expect column(tab, 4)[5] == "4.05 4.123 3.90"
}

test "an edit replaces the run and keeps its day, and the next run is a new one" {
  tab = open_with(series([4.0, 4.0]))
  tab.click("Edit build 10")
  expect tab.value("Timings in milliseconds") == "4.00 3.99 4.01"
  tab.type("Build number", "100")
  tab.type("Note (optional)", "Was a typo")
  tab.click("Save")
  expect column(tab, 5) == ["Jan 1, 2027", "Jan 1, 2027"] and column(tab, 6)[0] == "Was a typo"
  add_run(tab, "50", "4")
  expect column(tab, 1) == ["100", "50", "20"]
}

test "the case of a card's only run can be corrected" {
  tab = open_with(series([4.0]))
  tab.click("Edit build 10")
  tab.type("Card", "AURORA")
  tab.click("Save")
  expect tab.texts(css("h1")) == ["Fog on AURORA"]
}

test "deleting the last run can be undone" {
  tab = open_with(series([4.0]))
  tab.click("Delete build 10")
  expect tab.is_visible("This history has no runs.")
  tab.click("Undo")
  tab.reload()
  expect column(tab, 4) == ["4.00 3.99 4.01"]
}

test "a double click deletes one run" {
  tab = open_with(series([4.0, 4.0, 4.0, 4.0]))
  tab.double_click("Delete build 40")
  expect column(tab, 1) == ["30", "20", "10"]
}

test "a run's median leaves out its strays, which are listed and struck out" {
  (timings, listed, struck) = each(
    ("6", "6.00", ""),
    ("6 12", "6.00 12.00", "12.00"),
    ("6 12 0.6", "6.00 12.00 0.60", "12.00 0.60"),
  )
  tab = open_with(level_then("25: {timings}, 30: 6 6 6, 40: 6 6 6"))
  expect column(tab, 2)[2] == "6.00 ms" and column(tab, 4)[2] == listed
  expect tab.texts(css("tbody s")).join(" ") == struck
}

test "a run with no timing left is shown whole" {
  tab = open_with(level_then("30: 8 9 10, 40: 4 4 4"))
  expect column(tab, 2)[1] == "Stray 9.00 ms" and column(tab, 4)[1] == "8.00 9.00 10.00"
  expect tab.count(css("tbody s")) == 0
}
