import test_tabs { css, open_tab }
import ../rules/sheet
import ./devkit { fog_on_devkit, open_devkit, runs_of, ten_runs }
import ./pages {
  add_run, exported, finding, holds, import_csv, open_with, rename_to, suggested, tiles,
}

with test_tabs

test "a rename reaches every scene and screen, and outlasts a reload" {
  tab = open_devkit()
  tab.click("Rename card")
  expect tab.value("Card name") == "Devkit B" and tab.is_focused("Card name")
  tab.type("Card name", "Radeon 9070")
  tab.press("enter")
  expect tab.is_visible("Renamed 6 runs to Radeon 9070.") and not tab.is_visible("Card name")
  if each(false, true) { tab.reload() }
  expect tab.texts(css("h1")) == ["Fog on Radeon 9070"]
  expect finding(tab) == "+50% in builds 21–30, Open, 10 suspects, 25"
  expect tab.title() == "Fog on Radeon 9070 · Shader Timing Notebook"
  tab.click(css(".cards a", text: "Devkit B2"))
  expect tab.is_visible("Radeon 9070 slowed too: +50% in builds 21–30.")
  tab.click("All histories")
  expect tab.is_visible("10 runs of 2 scenes, on 2 cards")
  expect tab.texts(css(".tile h3")) == ["Devkit B2", "Radeon 9070", "Radeon 9070"]
  expect tiles(tab)[4..] == ["Level at 2.00 ms"]
}

test "only the new name is offered, and the export differs in nothing else" {
  tab = open_devkit()
  rename_to(tab, "Radeon 9070")
  tab.click("All histories")
  expect tab.texts(css(".queue option")) == ["Any card", "Devkit B2", "Radeon 9070"]
  expect holds(tab, ten_runs(card: "Radeon 9070"))
  expect exported(tab).contains("40,Radeon 9070,Rain,2.00 2.00 2.00,2027-01-04,Devkit B was warm")
  tab.click("Add a run")
  tab.press_in("Card", "down")
  expect tab.texts(css("[role=option]")) == ["Devkit B2", "Radeon 9070"]
}

test "a name is tidied, and may have any signs in it, or differ only in case" {
  (typed, name) = each(
    ("  Radeon   9070 ", "Radeon 9070"),
    ("DEVKIT B", "DEVKIT B"),
    ("R&D Süd, #2", "R&D Süd, #2"),
    ("=50% + \"B\"/?", "=50% + \"B\"/?"),
  )
  tab = open_devkit()
  rename_to(tab, typed)
  expect tab.texts(css("h1")) == ["Fog on {name}"] and holds(tab, ten_runs(card: name))
  tab.click("All histories")
  tab.click(css(".scene:last-child .tile"))
  expect tab.texts(css("h1")) == ["Rain on {name}"] and tab.count(css(".run")) == 2
  import_csv(tab, exported(tab))
  expect tab.is_visible("That file has no runs that are new to the notebook.")
}

test "a run that's typed in another case joins the renamed card" {
  tab = open_devkit()
  rename_to(tab, "DEVKIT B")
  tab.click("Add a run")
  tab.type("Card", "devkit b")
  tab.type("Build number", "25")
  tab.type("Timings in milliseconds", "4 4 4")
  tab.click("Save")
  expect tab.texts(css("h1")) == ["Fog on DEVKIT B"]
  expect finding(tab) == "+50% in builds 26–30, Open, 5 suspects, 27"
}

test "a refusal says why, and leaves the text to be corrected" {
  (typed, reason) = each(
    ("   ", "Name the card."),
    (
      " devkit  b2",
      "Another card is called devkit b2, and timings from different cards are never pooled.",
    ),
  )
  tab = open_devkit()
  rename_to(tab, typed)
  expect tab.texts(css(".mistake")) == [reason]
  expect tab.value("Card name") == typed and tab.is_focused("Card name")
  expect holds(open_tab("/"), ten_runs())
  tab.type("Card name", "Radeon 9070")
  expect tab.count(css(".mistake")) == 0
  tab.click("Save")
  expect holds(tab, ten_runs(card: "Radeon 9070"))
}

test "cancelling, or saving the name as it was, does nothing" {
  (typed, button) = each(("Radeon 9070", "Cancel"), ("Devkit B", "Save"), (" Devkit  B ", "Save"))
  tab = open_devkit()
  before = tab.screen()
  tab.click("Rename card")
  tab.type("Card name", typed)
  tab.click(button)
  expect tab.screen() == before and not tab.is_visible("Undo") and holds(tab, ten_runs())
  tab.click("Rename card")
  expect tab.value("Card name") == "Devkit B"
}

test "an older export comes back as a separate card" {
  tab = open_devkit()
  older = exported(tab)
  rename_to(tab, "Radeon 9070")
  import_csv(tab, older)
  expect tab.is_visible("Imported 6 new runs.")
  tab.click("All histories")
  expect tab.is_visible("16 runs of 2 scenes, on 3 cards")
}

test "beside the example, only the person's own cards can be renamed" {
  tab = open_tab("/")
  before = tab.texts(css(".tile"))
  import_csv(tab, sheet.write_sheet(ten_runs() + runs_of("Aurora 780", "Snow", "10: 1 1 1")))
  tally = tab.texts(css(".tally"))
  for scene in ["Volumetric fog", "Snow"] {
    tab.visit("/?scene={scene}&card=Aurora 780")
    expect tab.is_visible("Runs") and not tab.is_visible("Rename card")
  }

  tab.visit(fog_on_devkit)
  rename_to(tab, "aurora 780")
  expect tab.texts(css(".mistake"))
    == ["One of the example's cards is called aurora 780. Remove the example first."]
  tab.type("Card name", "Radeon 9070")
  tab.click("Save")
  expect tab.is_visible("Renamed 6 runs to Radeon 9070.")
  tab.click("All histories")
  expect tab.texts(css(".tile")).filter(tile => before.has(tile)) == before
  expect tab.texts(css(".tally")) == tally

  tab.click("Remove the example")
  tab.click(css(".scene:last-child .tile"))
  rename_to(tab, "Basalt X2")
  expect tab.is_visible("Renamed 1 run to Basalt X2.")
}

test "a history with no runs has no card to rename" {
  expect not open_with([], address: fog_on_devkit).is_visible("Rename card")
}

test "the run form and the spare machine follow a rename and its Undo" {
  tab = open_devkit()
  add_run(tab, "25", "4 4 4")
  rename_to(tab, "Radeon 9070")
  tab.click("All histories")
  tab.type("Spare machine", "Radeon 9070")
  tab.click("Add a run")
  expect tab.value("Card") == "Radeon 9070"
  tab.type("Build number", "27")
  tab.click("Undo")
  expect tab.value("Card") == "Devkit B" and tab.value("Build number") == "27"
  tab.click("Cancel")
  expect tab.value("Spare machine") == "Devkit B"
  expect suggested(tab) == "Time 27"
}

test "the history never leaves the screen, and Back doesn't go to its old name" {
  tab = open_with(ten_runs(), address: "/")
  tab.click(css(".scene:last-child .tile"))
  always(
    () => tab.count(css(".run")) == 2,
    () => {
      rename_to(tab, "Radeon 9070")
      tab.click("Undo")
      rename_to(tab, "RX")
    },
  )

  tab.back()
  expect tab.is_visible("10 runs of 2 scenes, on 2 cards")
}

test "a rename that can't be saved leaves every saved run with the old name" {
  tab = open_devkit()
  tab.set_storage_full(true)
  rename_to(tab, "Radeon 9070")
  expect tab.is_visible("This browser isn't saving the notebook. Export it before you leave.")
  expect holds(tab, ten_runs(card: "Radeon 9070")) and holds(open_tab("/"), ten_runs())
}
