// The steps and readings that the page's tests share.
import json
import test_tabs { BrowserTab, css, open_blank_tab }
import ../rules/helpers { runs_from }
import ../rules/run { Run }
import ../rules/sheet

pub const fog_on_aurora = "/?scene=Fog&card=Aurora"

// Opens the page in a browser that has already saved these runs.
pub fn open_with(runs: [Run], address: Str = fog_on_aurora) -> BrowserTab {
  tab = open_blank_tab()
  tab.store(:local, "settings", `{"has_visited":true}`)
  tab.visit(address)
  for i, run in runs { tab.store_file("runs/{i}", json.encode(run).bytes) }
  tab.reload()
  tab
}

// Adds a run to the history that's on the screen.
pub fn add_run(tab: BrowserTab, build: Str, timings: Str) {
  tab.click("Add a run")
  tab.type("Build number", build)
  tab.type("Timings in milliseconds", timings)
  tab.click("Save")
}

pub const builds_screen = "/?screen=builds"

pub const changelists = """
  483100
  483150 Water: new normals
  483200
  483400 Fog: blue noise
  484200 Fog: 64 march steps
  484600
  484870 Sky: bigger table
  """

// Four runs, which leave six suspects among those.
pub const ends = "482000: 4 4 4, 483100: 4 4 4, 484870: 5 5 5, 485500: 5 5 5"

pub fn open_hunt(runs: [Run] = runs_from(ends), list: Str = changelists) -> BrowserTab {
  tab = open_with(runs)
  paste_builds(tab, list)
  tab.visit(fog_on_aurora)
  tab
}

// Goes to the Builds screen, and adds to the list.
pub fn paste_builds(tab: BrowserTab, text: Str) {
  tab.click("Builds")
  tab.paste("Builds to add", text)
  tab.click("Add builds")
}

pub const csv_header = "build,card,scene,timings_ms"

pub fn import_csv(tab: BrowserTab, contents: [u8]) {
  tab.add_file("runs.csv", "text/csv", contents)
  tab.type(css("input[type=file]"), "runs.csv")
}

pub fn exported(tab: BrowserTab) -> Text {
  tab.click("Export")
  tab.downloads().last()?.text() else panic("nothing was exported")
}

// Each tile's status, if it has one, and its lines.
pub fn tiles(tab: BrowserTab) -> List<Text> { tab.texts(css(".tile .badge, .tile p")) }

// The buttons under "Time next", and those under "Check again".
pub fn suggested(tab: BrowserTab) -> Text { tab.texts(css(".errand button")).join(", ") }
pub fn offered(tab: BrowserTab) -> Text { tab.texts(css(".recheck button")).join(", ") }

// Each slowdown's headline, status and count, and its suggestion if it has one.
pub fn finding(tab: BrowserTab) -> Text {
  tab.texts(css(".slowdown h3, .slowdown .badge, .ends :nth-child(2), .advice .next")).join(", ")
}

pub fn facts(tab: BrowserTab) -> List<Text> { tab.texts(css(".facts li > span")) }

// A column of the screen's table, counting from 1.
pub fn column(tab: BrowserTab, number: Int) -> List<Text> {
  tab.texts(css("tbody tr > :nth-child({number})"))
}

// Whether the notebook has just these runs, down to their notes and days.
pub fn holds(tab: BrowserTab, runs: [Run]) -> Bool { exported(tab) == sheet.write_sheet(runs) }

pub fn rename_to(tab: BrowserTab, name: Str) {
  tab.click("Rename card")
  tab.type("Card name", name)
  tab.click("Save")
}

// Presses Undo on the message that has these words.
pub fn undo(tab: BrowserTab, words: Str) {
  at = tab.texts(css(".toast")).find_where(it => it.contains(words)) else panic("no such message")
  tab.click(css(".toast:nth-child({at + 1}) button", text: "Undo"))
}

// Goes by links, since a reload would take the messages away.
pub fn open_history(tab: BrowserTab, scene: Str, card: Str) {
  if tab.is_visible("All histories") { tab.click("All histories") }
  at = tab.texts(css(".scene h2")).find(scene) else panic("no such scene")
  tab.click(css(".scene:nth-child({at + 1}) .tile h3", text: card))
}
