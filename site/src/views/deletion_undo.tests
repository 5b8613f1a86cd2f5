// The Undo that follows a run's deletion, and which card it puts the run back on.
import test_tabs { BrowserTab, css, open_tab }
import ../rules/run { Run }
import ../rules/sheet
import ./devkit { fog_on_devkit, open_devkit, runs_of, ten_runs }
import ./pages { add_run, holds, import_csv, open_history, open_with, rename_to, tiles, undo }

with test_tabs

test "a deleted run comes back under its card's present name" {
  tab = open_devkit()
  tab.click("Delete build 40")
  rename_to(tab, "Radeon 9070")
  undo(tab, "Deleted a run")
  expect holds(tab, ten_runs(card: "Radeon 9070"))
  tab.click("Delete build 10")
  undo(tab, "Renamed 5 runs")
  undo(tab, "Deleted a run")
  expect holds(tab, ten_runs())
}

test "a card whose only run was deleted to free its name comes back as it was" {
  runs = ten_runs() + runs_of("Radeon", "Snow", "10: 9 9 9")
  tab = open_with(runs, address: "/?scene=Snow&card=Radeon")
  tab.click("Delete build 10")
  tab.click("All histories")
  tab.click(css(".scene:last-child .tile"))
  rename_to(tab, "Radeon")
  undo(tab, "Renamed 6 runs")
  undo(tab, "Deleted a run")
  expect holds(tab, runs)
}

test "a deleted run doesn't bring back a second spelling of a name" {
  tab = open_with(
    ten_runs() + runs_of("radeon", "Snow", "10: 9"),
    address: "/?scene=Snow&card=radeon",
  )
  tab.click("Delete build 10")
  import_csv(tab, sheet.write_sheet(runs_of("Radeon", "Snow", "20: 9")))
  undo(tab, "Deleted a run")
  expect holds(tab, ten_runs() + runs_of("Radeon", "Snow", "10: 9, 20: 9"))
}

test "a deleted run keeps its own spelling of a card that was saved with two" {
  runs = runs_of("Kit", "Fog", "10: 4") + runs_of("kit", "Fog", "20: 4, 30: 4")
  tab = open_with(runs, address: "/?scene=Fog&card=kit")
  tab.click("Delete build 20")
  tab.click("Undo")
  expect holds(tab, runs)
}

test "moving a card's last run to a new card doesn't take its deleted run along" {
  tab = open_with(runs_of("Kit", "Fog", "10: 4, 20: 9"), address: "/?scene=Fog&card=Kit")
  tab.click("Delete build 10")
  tab.click("Edit build 20")
  tab.type("Card", "Basalt")
  tab.click("Save")
  tab.click("Undo")
  expect holds(tab, runs_of("Kit", "Fog", "10: 4") + runs_of("Basalt", "Fog", "20: 9"))
}

fn level_runs(card: Str) -> List<Run> { runs_of(card, "Fog", "10: 4 4 4, 20: 4 4 4, 30: 4 4 4") }

// Radeon's only run has just been deleted, and Devkit B has three.
fn without_radeon(scene: Str = "Fog") -> BrowserTab {
  runs = level_runs("Devkit B") + runs_of("Radeon", scene, "40: 9 9 9")
  tab = open_with(runs, address: "/?scene={scene}&card=Radeon")
  tab.click("Delete build 40")
  open_history(tab, "Fog", "Devkit B")
  tab
}

fn stays_deleted(name: Str) -> Text {
  "The run wasn't brought back. Another card is called {name} now, and timings from different "
    + "cards are never pooled."
}

test "a deleted run doesn't come back while another card has been given its name" {
  (scene, name) = each(("Fog", "Radeon"), ("Rain", "Radeon"), ("Fog", "RADEON"))
  tab = without_radeon(scene: scene)
  rename_to(if each(false, true) { open_tab(fog_on_devkit) } else { tab }, name)
  undo(tab, "Deleted a run")
  expect holds(tab, level_runs(name)) and tab.is_visible(stays_deleted(name))
  tab.reload()
  tab.click("All histories")
  expect tab.texts(css(".tile h3")) == [name] and tiles(tab) == ["Level at 4.00 ms"]
  expect holds(tab, level_runs(name))
}

test "a deleted run comes back on a card of its own, once the other card has given up the name" {
  tab = without_radeon()
  rename_to(tab, "Radeon")
  other = each("Devkit B", "RX")
  if other == "RX" { rename_to(tab, other) } else { undo(tab, "Renamed 3 runs") }
  undo(tab, "Deleted a run")
  expect holds(tab, level_runs(other) + runs_of("Radeon", "Fog", "40: 9 9 9"))
}

test "a deleted run doesn't come back if a rename's Undo has given another card its name" {
  tab = without_radeon()
  rename_to(tab, "Radeon")
  rename_to(tab, "RX")
  undo(tab, "Renamed 3 runs to RX.")
  undo(tab, "Deleted a run")
  expect holds(tab, level_runs("Radeon")) and tab.is_visible(stays_deleted("Radeon"))
}

test "a run that's added under a deleted run's name is on the same card" {
  tab = without_radeon()
  tab.back()
  tab.back()
  add_run(tab, "50", "9 9 9")
  undo(tab, "Deleted a run")
  expect tab.texts(css("h1")) == ["Fog on Radeon"] and tab.count(css(".run")) == 2
}

test "of two cards with one name and no runs, only the first to come back does" {
  runs = runs_of("Kit", "Fog", "10: 4") + runs_of("Radeon", "Fog", "20: 9")
  tab = open_with(runs, address: "/?scene=Fog&card=Radeon")
  tab.click("Delete build 20")
  open_history(tab, "Fog", "Kit")
  rename_to(tab, "Radeon")
  tab.click("Delete build 10")
  undo(tab, "Deleted a run of build 20")
  undo(tab, each("Deleted a run of build 10", "Renamed 1 run"))
  expect holds(tab, runs[1..]) and tab.screen().contains("Another card is called Radeon now")
}
