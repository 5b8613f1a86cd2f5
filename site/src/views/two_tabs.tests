// How a tab follows the cards when another renames them, or moves or deletes their runs.
import random
import test_tabs { BrowserTab, css, open_tab }
import ../rules/helpers { timed }
import ../rules/run { Run }
import ../rules/sheet
import ./devkit { fog_on_devkit, open_devkit, runs_of, ten_runs }
import ./pages { holds, import_csv, open_history, open_with, rename_to }

with test_tabs

test "another tab's screen, deleted run and open form all follow a rename" {
  tab = open_devkit()
  other = open_tab("/?scene=Rain&card=Devkit B")
  other.click("Delete build 10")
  other.click("Edit build 40")
  rename_to(tab, "Radeon 9070")
  expect other.texts(css("h1")) == ["Rain on Radeon 9070"] and other.value("Card") == "Radeon 9070"
  other.click("Save")
  other.click("Undo")
  expect holds(tab, ten_runs(card: "Radeon 9070"))
  tab.click("Undo")
  expect other.texts(css("h1")) == ["Rain on Devkit B"] and holds(other, ten_runs())
}

test "Undo finds a card that another tab has renamed" {
  tab = open_devkit()
  other = open_tab(fog_on_devkit)
  rename_to(tab, "Radeon 9070")
  rename_to(other, "RX")
  tab.click("Undo")
  expect holds(other, ten_runs()) and other.texts(css("h1")) == ["Fog on Devkit B"]
}

test "another tab doesn't follow one run that's moved to a new card" {
  tab = open_with(runs_of("A", "Fog", "10: 4 4 4, 20: 4 4 4"), address: "/?scene=Fog&card=A")
  other = open_tab("/?scene=Fog&card=A")
  tab.click("Edit build 20")
  tab.type("Card", "B")
  tab.click("Save")
  expect tab.texts(css("h1")) == ["Fog on B"] and other.texts(css("h1")) == ["Fog on A"]
  expect other.is_visible("1 run of 1 build, in 1 level stretch")
}

test "two tabs can't give two cards the same name" {
  tab = open_devkit()
  other = open_tab("/?scene=Fog&card=Devkit B2")
  other.click("Rename card")
  other.type("Card name", "Radeon 9070")
  rename_to(tab, "Radeon 9070")
  other.click("Save")
  expect other.count(css(".mistake")) == 1 and holds(tab, ten_runs(card: "Radeon 9070"))
}

test "a thousand runs are renamed together, as another tab sees it" {
  set_time_limit(2m)
  runs = List.filled_by(1000, i => timed(i, [4.0], card: "Devkit B", scene: "Scene {i % 20}"))
  tab = open_with([], address: "/?scene=Scene 0&card=Devkit B")
  import_csv(tab, sheet.write_sheet(runs))
  other = open_tab("/?scene=Scene 7&card=Devkit B")
  rename_to(tab, "Radeon 9070")
  expect tab.is_visible("Renamed 1,000 runs to Radeon 9070.")
  expect other.texts(css("h1")) == ["Scene 7 on Radeon 9070"]
  other.reload()
  expect holds(other, runs.map(run => Run { ..run, card: "Radeon 9070" }))
}

// Four runs of three cards. Each is in a scene of its own, so a tile shows what it's called.
const true_cards: List<Text> = ["A", "B", "C", "C"]

// Each run's card, as the first screen has it, or none if the run is deleted.
fn names_shown(tab: BrowserTab) -> List<Text?> {
  if tab.is_visible("All histories") { tab.click("All histories") }
  (scenes, cards) = (tab.texts(css(".scene h2")), tab.texts(css(".tile h3")))
  List.filled_by(true_cards.size, run => scenes.find("Scene {run}").map(at => cards[at]))
}

// A tab, and the run that each of its offers to undo is about, from the newest back.
data Desk { tab: BrowserTab, offers: List<Int> = [] }

// Takes a step that's about one run or its card, and returns that run.
fn take_a_step(edit desk: Desk, edit rng: random.Rng) -> Int {
  tab = desk.tab
  if not desk.offers.is_empty() and rng.below(3) == 0 {
    at = rng.below(desk.offers.size)
    var places = List<Int>()
    for place, text in tab.texts(css(".toast")) {
      if text.contains("Undo") { places.push(place + 1) }
    }

    tab.click(css(".toast:nth-child({places[at]}) button", text: "Undo"))
    return desk.offers.remove(at)
  }

  run = rng.below(true_cards.size)
  name = names_shown(tab)[run] else return run
  open_history(tab, "Scene {run}", name)
  if rng.below(2) == 0 {
    tab.click("Delete build 10")
  } else {
    rename_to(tab, ["A", "a", "B", "C", "D"].filter(it => it != name)[rng.below(4)])
    if tab.is_visible("Cancel") {
      tab.click("Cancel")
      return run
    }
  }

  desk.offers.insert(0, run)
  run
}

test "deletions, renames and Undos in two tabs pool no cards, split none, and touch no other" {
  set_time_limit(2m)
  var rng = random.new(each(0..24))
  runs = List.filled_by(4, i => timed(10, [4.0], card: true_cards[i], scene: "Scene {i}"))
  var desks = [Desk { tab: open_with(runs, address: "/") }, Desk { tab: open_tab("/") }]
  var before = names_shown(desks[0].tab)
  for _ in 0..16 {
    edit desk = desks[rng.below(2)]
    touched = take_a_step(edit desk, edit rng)
    after = names_shown(desk.tab)
    for run, card in true_cards {
      if card != true_cards[touched] { expect after[run] == before[run] }
      for other in 0..run {
        if after[run] is some(ours) and after[other] is some(theirs) {
          expect (ours.lower_ascii() == theirs.lower_ascii()) == (card == true_cards[other])
        }
      }
    }

    before = after
  }
}
