import random
import test_tabs { BrowserTab, css, open_tab, wait }
import ../rules/helpers { day, runs_from, timed }
import ../rules/run { Run }
import ../rules/sheet
import ./pages { add_run, exported, finding, import_csv, open_with, suggested, tiles }

with test_tabs

const fog_on_devkit = "/?scene=Fog&card=Devkit B"

fn runs_of(card: Str, scene: Str, text: Str) -> List<Run> {
  runs_from(text).map(run => Run {
    ..run,
    card,
    scene,
    entered: day(run.build / 10),
    note: if run.build == 40 { "Devkit B was warm" } else { "" },
  })
}

fn ten_runs(card: Str = "Devkit B") -> List<Run> {
  runs_of(card, "Fog", "10: 4 4 4, 20: 4 4 4, 30: 6 6 6, 40: 6 6 6")
    + runs_of(card, "Rain", "10: 2 2 2, 40: 2 2 2")
    + runs_of("Devkit B2", "Fog", "10: 8 8 8, 20: 8 8 8, 30: 10 10 10, 40: 10 10 10")
}

fn open_devkit() -> BrowserTab { open_with(ten_runs(), address: fog_on_devkit) }

fn rename_to(tab: BrowserTab, name: Str) {
  tab.click("Rename card")
  tab.type("Card name", name)
  tab.click("Save")
}

// Whether the notebook has just these runs, down to their notes and days.
fn holds(tab: BrowserTab, runs: [Run]) -> Bool { exported(tab) == sheet.write_sheet(runs) }

test "a rename reaches every scene and screen, and outlasts a reload" {
  tab = open_devkit()
  tab.click("Rename card")
  expect tab.value("Card name") == "Devkit B" and tab.is_focused("Card name")
  tab.type("Card name", "Radeon 9070")
  tab.press("enter")
  expect tab.is_visible("Renamed 6 runs to Radeon 9070.") and not tab.is_visible("Card name")
  if each(false, true) { tab.reload() }
  expect tab.texts(css("h1")) == ["Fog on Radeon 9070"]
  expect finding(tab) == "+50% in builds 21–30, Open, 10 suspects, 25"
  expect tab.title() == "Fog on Radeon 9070 · Shader Timing Notebook"
  tab.click(css(".cards a", text: "Devkit B2"))
  expect tab.is_visible("Radeon 9070 slowed too: +50% in builds 21–30.")
  tab.click("All histories")
  expect tab.is_visible("10 runs of 2 scenes, on 2 cards")
  expect tab.texts(css(".tile h3")) == ["Devkit B2", "Radeon 9070", "Radeon 9070"]
  expect tiles(tab)[4..] == ["Level at 2.00 ms"]
}

test "only the new name is offered, and the export differs in nothing else" {
  tab = open_devkit()
  rename_to(tab, "Radeon 9070")
  tab.click("All histories")
  expect tab.texts(css(".queue option")) == ["Any card", "Devkit B2", "Radeon 9070"]
  expect holds(tab, ten_runs(card: "Radeon 9070"))
  expect exported(tab).contains("40,Radeon 9070,Rain,2.00 2.00 2.00,2027-01-04,Devkit B was warm")
  tab.click("Add a run")
  tab.press_in("Card", "down")
  expect tab.texts(css("[role=option]")) == ["Devkit B2", "Radeon 9070"]
}

test "a name is tidied, and may have any signs in it, or differ only in case" {
  (typed, name) = each(
    ("  Radeon   9070 ", "Radeon 9070"),
    ("DEVKIT B", "DEVKIT B"),
    ("R&D Süd, #2", "R&D Süd, #2"),
    ("=50% + \"B\"/?", "=50% + \"B\"/?"),
  )
  tab = open_devkit()
  rename_to(tab, typed)
  expect tab.texts(css("h1")) == ["Fog on {name}"] and holds(tab, ten_runs(card: name))
  tab.click("All histories")
  tab.click(css(".scene:last-child .tile"))
  expect tab.texts(css("h1")) == ["Rain on {name}"] and tab.count(css(".run")) == 2
  import_csv(tab, exported(tab))
  expect tab.is_visible("That file has no runs that are new to the notebook.")
}

test "a run that's typed in another case joins the renamed card" {
  tab = open_devkit()
  rename_to(tab, "DEVKIT B")
  tab.click("Add a run")
  tab.type("Card", "devkit b")
  tab.type("Build number", "25")
  tab.type("Timings in milliseconds", "4 4 4")
  tab.click("Save")
  expect tab.texts(css("h1")) == ["Fog on DEVKIT B"]
  expect finding(tab) == "+50% in builds 26–30, Open, 5 suspects, 27"
}

test "a refusal says why, and leaves the text to be corrected" {
  (typed, reason) = each(
    ("   ", "Name the card."),
    (
      " devkit  b2",
      "Another card is called devkit b2, and timings from different cards are never pooled.",
    ),
  )
  tab = open_devkit()
  rename_to(tab, typed)
  expect tab.texts(css(".mistake")) == [reason]
  expect tab.value("Card name") == typed and tab.is_focused("Card name")
  expect holds(open_tab("/"), ten_runs())
  tab.type("Card name", "Radeon 9070")
  expect tab.count(css(".mistake")) == 0
  tab.click("Save")
  expect holds(tab, ten_runs(card: "Radeon 9070"))
}

test "cancelling, or saving the name as it was, does nothing" {
  (typed, button) = each(("Radeon 9070", "Cancel"), ("Devkit B", "Save"), (" Devkit  B ", "Save"))
  tab = open_devkit()
  before = tab.screen()
  tab.click("Rename card")
  tab.type("Card name", typed)
  tab.click(button)
  expect tab.screen() == before and not tab.is_visible("Undo") and holds(tab, ten_runs())
  tab.click("Rename card")
  expect tab.value("Card name") == "Devkit B"
}

test "an older export comes back as a separate card" {
  tab = open_devkit()
  older = exported(tab)
  rename_to(tab, "Radeon 9070")
  import_csv(tab, older)
  expect tab.is_visible("Imported 6 new runs.")
  tab.click("All histories")
  expect tab.is_visible("16 runs of 2 scenes, on 3 cards")
}

test "beside the example, only the person's own cards can be renamed" {
  tab = open_tab("/")
  before = tab.texts(css(".tile"))
  import_csv(tab, sheet.write_sheet(ten_runs() + runs_of("Aurora 780", "Snow", "10: 1 1 1")))
  tally = tab.texts(css(".tally"))
  for scene in ["Volumetric fog", "Snow"] {
    tab.visit("/?scene={scene}&card=Aurora 780")
    expect tab.is_visible("Runs") and not tab.is_visible("Rename card")
  }

  tab.visit(fog_on_devkit)
  rename_to(tab, "aurora 780")
  expect tab.texts(css(".mistake"))
    == ["One of the example's cards is called aurora 780. Remove the example first."]
  tab.type("Card name", "Radeon 9070")
  tab.click("Save")
  expect tab.is_visible("Renamed 6 runs to Radeon 9070.")
  tab.click("All histories")
  expect tab.texts(css(".tile")).filter(tile => before.has(tile)) == before
  expect tab.texts(css(".tally")) == tally

  tab.click("Remove the example")
  tab.click(css(".scene:last-child .tile"))
  rename_to(tab, "Basalt X2")
  expect tab.is_visible("Renamed 1 run to Basalt X2.")
}

test "a history with no runs has no card to rename" {
  expect not open_with([], address: fog_on_devkit).is_visible("Rename card")
}

// Presses Undo on the message that has these words.
fn undo(tab: BrowserTab, words: Str) {
  at = tab.texts(css(".toast")).find_where(it => it.contains(words)) else panic("no such message")
  tab.click(css(".toast:nth-child({at + 1}) button", text: "Undo"))
}

test "Undo gives the old name back, to a run that was added since as well" {
  tab = open_devkit()
  rename_to(tab, "Radeon 9070")
  wait(50s)
  add_run(tab, "25", "4 4 4")
  tab.click("Undo")
  if each(false, true) { tab.reload() }
  expect tab.texts(css("h1")) == ["Fog on Devkit B"]
  expect finding(tab) == "+50% in builds 26–30, Open, 5 suspects, 27"
  expect exported(tab).lines().count(line => line.contains(",Devkit B,")) == 7
  tab.click("All histories")
  expect tab.is_visible("11 runs of 2 scenes, on 2 cards")
  expect tab.texts(css(".queue option")) == ["Any card", "Devkit B", "Devkit B2"]
}

test "Undo leaves the screen where it is" {
  (tile, title) = each(
    (".scene:last-child .tile", "Rain on Devkit B"),
    (".scene:first-child .tile:first-child", "Fog on Devkit B2"),
    ("h1", "Where did it slow down?"),
  )
  tab = open_devkit()
  rename_to(tab, "Radeon 9070")
  tab.click("All histories")
  tab.click(css(tile))
  tab.click("Undo")
  expect tab.texts(css("h1")) == [title] and holds(tab, ten_runs())
}

test "Undo finds a card that has been renamed again" {
  (first, second) = each(("Radeon", "RX"), ("DEVKIT B", "RX"), ("Radeon", "RADEON"))
  tab = open_devkit()
  rename_to(tab, first)
  rename_to(tab, second)
  if each(false, true) {
    undo(tab, "Renamed 6 runs to {second}.")
    expect holds(tab, ten_runs(card: first))
  }

  undo(tab, "Renamed 6 runs to {first}.")
  expect tab.texts(css("h1")) == ["Fog on Devkit B"] and holds(tab, ten_runs())
}

test "Undo is refused once another card has the old name" {
  tab = open_devkit()
  older = exported(tab)
  rename_to(tab, "Radeon 9070")
  import_csv(tab, older)
  before = exported(tab)
  undo(tab, "Renamed 6 runs to Radeon 9070.")
  expect tab.is_visible(
    "The rename wasn't undone. Another card is called Devkit B, and timings from different cards "
      + "are never pooled."
  )
  expect tab.texts(css("h1")) == ["Fog on Radeon 9070"] and exported(tab) == before
}

test "a deleted run comes back under its card's present name" {
  tab = open_devkit()
  tab.click("Delete build 40")
  rename_to(tab, "Radeon 9070")
  undo(tab, "Deleted a run")
  expect holds(tab, ten_runs(card: "Radeon 9070"))
  tab.click("Delete build 10")
  undo(tab, "Renamed 5 runs")
  undo(tab, "Deleted a run")
  expect holds(tab, ten_runs())
}

test "a card whose only run was deleted to free its name comes back as it was" {
  runs = ten_runs() + runs_of("Radeon", "Snow", "10: 9 9 9")
  tab = open_with(runs, address: "/?scene=Snow&card=Radeon")
  tab.click("Delete build 10")
  tab.click("All histories")
  tab.click(css(".scene:last-child .tile"))
  rename_to(tab, "Radeon")
  undo(tab, "Renamed 6 runs")
  undo(tab, "Deleted a run")
  expect holds(tab, runs)
}

test "a deleted run doesn't bring back a second spelling of a name" {
  tab = open_with(
    ten_runs() + runs_of("radeon", "Snow", "10: 9"),
    address: "/?scene=Snow&card=radeon",
  )
  tab.click("Delete build 10")
  import_csv(tab, sheet.write_sheet(runs_of("Radeon", "Snow", "20: 9")))
  undo(tab, "Deleted a run")
  expect holds(tab, ten_runs() + runs_of("Radeon", "Snow", "10: 9, 20: 9"))
}

test "undoing an import takes back its runs, whatever their card is called by then" {
  tab = open_devkit()
  import_csv(tab, sheet.write_sheet(runs_of("Devkit B", "Fog", "50: 6 6 6")))
  rename_to(tab, "Radeon 9070")
  undo(tab, "Imported 1 new run")
  expect holds(tab, ten_runs(card: "Radeon 9070"))
}

test "the run form and the spare machine follow a rename and its Undo" {
  tab = open_devkit()
  add_run(tab, "25", "4 4 4")
  rename_to(tab, "Radeon 9070")
  tab.click("All histories")
  tab.type("Spare machine", "Radeon 9070")
  tab.click("Add a run")
  expect tab.value("Card") == "Radeon 9070"
  tab.type("Build number", "27")
  tab.click("Undo")
  expect tab.value("Card") == "Devkit B" and tab.value("Build number") == "27"
  tab.click("Cancel")
  expect tab.value("Spare machine") == "Devkit B"
  expect suggested(tab) == "Time 27"
}

test "the history never leaves the screen, and Back doesn't go to its old name" {
  tab = open_with(ten_runs(), address: "/")
  tab.click(css(".scene:last-child .tile"))
  always(
    () => tab.count(css(".run")) == 2,
    () => {
      rename_to(tab, "Radeon 9070")
      tab.click("Undo")
      rename_to(tab, "RX")
    },
  )

  tab.back()
  expect tab.is_visible("10 runs of 2 scenes, on 2 cards")
}

test "another tab's screen, deleted run and open form all follow a rename" {
  tab = open_devkit()
  other = open_tab("/?scene=Rain&card=Devkit B")
  other.click("Delete build 10")
  other.click("Edit build 40")
  rename_to(tab, "Radeon 9070")
  expect other.texts(css("h1")) == ["Rain on Radeon 9070"] and other.value("Card") == "Radeon 9070"
  other.click("Save")
  other.click("Undo")
  expect holds(tab, ten_runs(card: "Radeon 9070"))
  tab.click("Undo")
  expect other.texts(css("h1")) == ["Rain on Devkit B"] and holds(other, ten_runs())
}

test "Undo finds a card that another tab has renamed" {
  tab = open_devkit()
  other = open_tab(fog_on_devkit)
  rename_to(tab, "Radeon 9070")
  rename_to(other, "RX")
  tab.click("Undo")
  expect holds(other, ten_runs()) and other.texts(css("h1")) == ["Fog on Devkit B"]
}

test "moving a card's last run to a new card doesn't take its deleted run along" {
  tab = open_with(runs_of("Kit", "Fog", "10: 4, 20: 9"), address: "/?scene=Fog&card=Kit")
  tab.click("Delete build 10")
  tab.click("Edit build 20")
  tab.type("Card", "Basalt")
  tab.click("Save")
  tab.click("Undo")
  expect holds(tab, runs_of("Kit", "Fog", "10: 4") + runs_of("Basalt", "Fog", "20: 9"))
}

test "another tab doesn't follow one run that's moved to a new card" {
  tab = open_with(runs_of("A", "Fog", "10: 4 4 4, 20: 4 4 4"), address: "/?scene=Fog&card=A")
  other = open_tab("/?scene=Fog&card=A")
  tab.click("Edit build 20")
  tab.type("Card", "B")
  tab.click("Save")
  expect tab.texts(css("h1")) == ["Fog on B"] and other.texts(css("h1")) == ["Fog on A"]
  expect other.is_visible("1 run of 1 build, in 1 level stretch")
}

test "a deleted run keeps its own spelling of a card that was saved with two" {
  runs = runs_of("Kit", "Fog", "10: 4") + runs_of("kit", "Fog", "20: 4, 30: 4")
  tab = open_with(runs, address: "/?scene=Fog&card=kit")
  tab.click("Delete build 20")
  tab.click("Undo")
  expect holds(tab, runs)
}

test "the screen follows a rename's Undo, though the card has no runs left" {
  tab = open_with(runs_of("Kit", "Fog", "10: 4"), address: "/?scene=Fog&card=Kit")
  rename_to(tab, "Radeon")
  tab.click("Delete build 10")
  undo(tab, "Renamed 1 run")
  expect tab.texts(css("h1")) == ["Fog on Kit"] and tab.is_visible("This history has no runs.")
  undo(tab, "Deleted a run")
  expect holds(tab, runs_of("Kit", "Fog", "10: 4"))
}

test "two tabs can't give two cards the same name" {
  tab = open_devkit()
  other = open_tab("/?scene=Fog&card=Devkit B2")
  other.click("Rename card")
  other.type("Card name", "Radeon 9070")
  rename_to(tab, "Radeon 9070")
  other.click("Save")
  expect other.count(css(".mistake")) == 1 and holds(tab, ten_runs(card: "Radeon 9070"))
}

test "a rename that can't be saved leaves every saved run with the old name" {
  tab = open_devkit()
  tab.set_storage_full(true)
  rename_to(tab, "Radeon 9070")
  expect tab.is_visible("This browser isn't saving the notebook. Export it before you leave.")
  expect holds(tab, ten_runs(card: "Radeon 9070")) and holds(open_tab("/"), ten_runs())
}

test "a thousand runs are renamed together, as another tab sees it" {
  set_time_limit(2m)
  runs = List.filled_by(1000, i => timed(i, [4.0], card: "Devkit B", scene: "Scene {i % 20}"))
  tab = open_with([], address: "/?scene=Scene 0&card=Devkit B")
  import_csv(tab, sheet.write_sheet(runs))
  other = open_tab("/?scene=Scene 7&card=Devkit B")
  rename_to(tab, "Radeon 9070")
  expect tab.is_visible("Renamed 1,000 runs to Radeon 9070.")
  expect other.texts(css("h1")) == ["Scene 7 on Radeon 9070"]
  other.reload()
  expect holds(other, runs.map(run => Run { ..run, card: "Radeon 9070" }))
}

// Goes by links, since a reload would take the messages away.
fn open_history(tab: BrowserTab, scene: Str, card: Str) {
  if tab.is_visible("All histories") { tab.click("All histories") }
  at = tab.texts(css(".scene h2")).find(scene) else panic("no such scene")
  tab.click(css(".scene:nth-child({at + 1}) .tile h3", text: card))
}

fn level_runs(card: Str) -> List<Run> { runs_of(card, "Fog", "10: 4 4 4, 20: 4 4 4, 30: 4 4 4") }

// Radeon's only run has just been deleted, and Devkit B has three.
fn without_radeon(scene: Str = "Fog") -> BrowserTab {
  runs = level_runs("Devkit B") + runs_of("Radeon", scene, "40: 9 9 9")
  tab = open_with(runs, address: "/?scene={scene}&card=Radeon")
  tab.click("Delete build 40")
  open_history(tab, "Fog", "Devkit B")
  tab
}

fn stays_deleted(name: Str) -> Text {
  "The run wasn't brought back. Another card is called {name} now, and timings from different "
    + "cards are never pooled."
}

test "a deleted run doesn't come back while another card has been given its name" {
  (scene, name) = each(("Fog", "Radeon"), ("Rain", "Radeon"), ("Fog", "RADEON"))
  tab = without_radeon(scene: scene)
  rename_to(if each(false, true) { open_tab(fog_on_devkit) } else { tab }, name)
  undo(tab, "Deleted a run")
  expect holds(tab, level_runs(name)) and tab.is_visible(stays_deleted(name))
  tab.reload()
  tab.click("All histories")
  expect tab.texts(css(".tile h3")) == [name] and tiles(tab) == ["Level at 4.00 ms"]
  expect holds(tab, level_runs(name))
}

test "a deleted run comes back on a card of its own, once the other card has given up the name" {
  tab = without_radeon()
  rename_to(tab, "Radeon")
  other = each("Devkit B", "RX")
  if other == "RX" { rename_to(tab, other) } else { undo(tab, "Renamed 3 runs") }
  undo(tab, "Deleted a run")
  expect holds(tab, level_runs(other) + runs_of("Radeon", "Fog", "40: 9 9 9"))
}

test "a deleted run doesn't come back if a rename's Undo has given another card its name" {
  tab = without_radeon()
  rename_to(tab, "Radeon")
  rename_to(tab, "RX")
  undo(tab, "Renamed 3 runs to RX.")
  undo(tab, "Deleted a run")
  expect holds(tab, level_runs("Radeon")) and tab.is_visible(stays_deleted("Radeon"))
}

test "a run that's added under a deleted run's name is on the same card" {
  tab = without_radeon()
  tab.back()
  tab.back()
  add_run(tab, "50", "9 9 9")
  undo(tab, "Deleted a run")
  expect tab.texts(css("h1")) == ["Fog on Radeon"] and tab.count(css(".run")) == 2
}

test "of two cards with one name and no runs, only the first to come back does" {
  runs = runs_of("Kit", "Fog", "10: 4") + runs_of("Radeon", "Fog", "20: 9")
  tab = open_with(runs, address: "/?scene=Fog&card=Radeon")
  tab.click("Delete build 20")
  open_history(tab, "Fog", "Kit")
  rename_to(tab, "Radeon")
  tab.click("Delete build 10")
  undo(tab, "Deleted a run of build 20")
  undo(tab, each("Deleted a run of build 10", "Renamed 1 run"))
  expect holds(tab, runs[1..]) and tab.screen().contains("Another card is called Radeon now")
}

// Four runs of three cards. Each is in a scene of its own, so a tile shows what it's called.
const true_cards: List<Text> = ["A", "B", "C", "C"]

// Each run's card, as the first screen has it, or none if the run is deleted.
fn names_shown(tab: BrowserTab) -> List<Text?> {
  if tab.is_visible("All histories") { tab.click("All histories") }
  (scenes, cards) = (tab.texts(css(".scene h2")), tab.texts(css(".tile h3")))
  List.filled_by(true_cards.size, run => scenes.find("Scene {run}").map(at => cards[at]))
}

// A tab, and the run that each of its offers to undo is about, from the newest back.
data Desk { tab: BrowserTab, offers: List<Int> = [] }

// Takes a step that's about one run or its card, and returns that run.
fn take_a_step(edit desk: Desk, edit rng: random.Rng) -> Int {
  tab = desk.tab
  if not desk.offers.is_empty() and rng.below(3) == 0 {
    at = rng.below(desk.offers.size)
    var places = List<Int>()
    for place, text in tab.texts(css(".toast")) {
      if text.contains("Undo") { places.push(place + 1) }
    }

    tab.click(css(".toast:nth-child({places[at]}) button", text: "Undo"))
    return desk.offers.remove(at)
  }

  run = rng.below(true_cards.size)
  name = names_shown(tab)[run] else return run
  open_history(tab, "Scene {run}", name)
  if rng.below(2) == 0 {
    tab.click("Delete build 10")
  } else {
    rename_to(tab, ["A", "a", "B", "C", "D"].filter(it => it != name)[rng.below(4)])
    if tab.is_visible("Cancel") {
      tab.click("Cancel")
      return run
    }
  }

  desk.offers.insert(0, run)
  run
}

test "deletions, renames and Undos in two tabs pool no cards, split none, and touch no other" {
  set_time_limit(2m)
  var rng = random.new(each(0..24))
  runs = List.filled_by(4, i => timed(10, [4.0], card: true_cards[i], scene: "Scene {i}"))
  var desks = [Desk { tab: open_with(runs, address: "/") }, Desk { tab: open_tab("/") }]
  var before = names_shown(desks[0].tab)
  for _ in 0..16 {
    edit desk = desks[rng.below(2)]
    touched = take_a_step(edit desk, edit rng)
    after = names_shown(desk.tab)
    for run, card in true_cards {
      if card != true_cards[touched] { expect after[run] == before[run] }
      for other in 0..run {
        if after[run] is some(ours) and after[other] is some(theirs) {
          expect (ours.lower_ascii() == theirs.lower_ascii()) == (card == true_cards[other])
        }
      }
    }

    before = after
  }
}
