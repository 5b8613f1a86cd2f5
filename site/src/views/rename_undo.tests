// The Undo that follows a rename.
import test_tabs { css, wait }
import ./devkit { open_devkit, runs_of, ten_runs }
import ./pages { add_run, exported, finding, holds, import_csv, open_with, rename_to, undo }

with test_tabs

test "Undo gives the old name back, to a run that was added since as well" {
  tab = open_devkit()
  rename_to(tab, "Radeon 9070")
  wait(50s)
  add_run(tab, "25", "4 4 4")
  tab.click("Undo")
  if each(false, true) { tab.reload() }
  expect tab.texts(css("h1")) == ["Fog on Devkit B"]
  expect finding(tab) == "+50% in builds 26–30, Open, 5 suspects, 27"
  expect exported(tab).lines().count(line => line.contains(",Devkit B,")) == 7
  tab.click("All histories")
  expect tab.is_visible("11 runs of 2 scenes, on 2 cards")
  expect tab.texts(css(".queue option")) == ["Any card", "Devkit B", "Devkit B2"]
}

test "Undo leaves the screen where it is" {
  (tile, title) = each(
    (".scene:last-child .tile", "Rain on Devkit B"),
    (".scene:first-child .tile:first-child", "Fog on Devkit B2"),
    ("h1", "Where did it slow down?"),
  )
  tab = open_devkit()
  rename_to(tab, "Radeon 9070")
  tab.click("All histories")
  tab.click(css(tile))
  tab.click("Undo")
  expect tab.texts(css("h1")) == [title] and holds(tab, ten_runs())
}

test "Undo finds a card that has been renamed again" {
  (first, second) = each(("Radeon", "RX"), ("DEVKIT B", "RX"), ("Radeon", "RADEON"))
  tab = open_devkit()
  rename_to(tab, first)
  rename_to(tab, second)
  if each(false, true) {
    undo(tab, "Renamed 6 runs to {second}.")
    expect holds(tab, ten_runs(card: first))
  }

  undo(tab, "Renamed 6 runs to {first}.")
  expect tab.texts(css("h1")) == ["Fog on Devkit B"] and holds(tab, ten_runs())
}

test "Undo is refused once another card has the old name" {
  tab = open_devkit()
  older = exported(tab)
  rename_to(tab, "Radeon 9070")
  import_csv(tab, older)
  before = exported(tab)
  undo(tab, "Renamed 6 runs to Radeon 9070.")
  expect tab.is_visible(
    "The rename wasn't undone. Another card is called Devkit B, and timings from different cards "
      + "are never pooled."
  )
  expect tab.texts(css("h1")) == ["Fog on Radeon 9070"] and exported(tab) == before
}

test "the screen follows a rename's Undo, though the card has no runs left" {
  tab = open_with(runs_of("Kit", "Fog", "10: 4"), address: "/?scene=Fog&card=Kit")
  rename_to(tab, "Radeon")
  tab.click("Delete build 10")
  undo(tab, "Renamed 1 run")
  expect tab.texts(css("h1")) == ["Fog on Kit"] and tab.is_visible("This history has no runs.")
  undo(tab, "Deleted a run")
  expect holds(tab, runs_of("Kit", "Fog", "10: 4"))
}
