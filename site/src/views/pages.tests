import json
import test_tabs { BrowserTab, open_blank_tab }
import ../rules/helpers { runs_from }
import ../rules/run { Run }

pub const fog_on_aurora = "/?scene=Fog&card=Aurora"

// Opens the page in a browser that has already saved these runs.
pub fn open_with(runs: [Run], address: Str = fog_on_aurora) -> BrowserTab {
  tab = open_blank_tab()
  tab.store(:local, "settings", `{"has_visited":true}`)
  tab.visit(address)
  for i, run in runs { tab.store_file("runs/{i}", json.encode(run).bytes) }
  tab.reload()
  tab
}

// Adds a run to the history that's on the screen.
pub fn add_run(tab: BrowserTab, build: Str, timings: Str) {
  tab.click("Add a run")
  tab.type("Build number", build)
  tab.type("Timings in milliseconds", timings)
  tab.click("Save")
}

pub const builds_screen = "/?screen=builds"

pub const changelists = """
  483100
  483150 Water: new normals
  483200
  483400 Fog: blue noise
  484200 Fog: 64 march steps
  484600
  484870 Sky: bigger table
  """

// Four runs, which leave six suspects among those.
pub const ends = "482000: 4 4 4, 483100: 4 4 4, 484870: 5 5 5, 485500: 5 5 5"

pub fn open_hunt(runs: [Run] = runs_from(ends), list: Str = changelists) -> BrowserTab {
  tab = open_with(runs)
  paste_builds(tab, list)
  tab.visit(fog_on_aurora)
  tab
}

// Goes to the Builds screen, and adds to the list.
pub fn paste_builds(tab: BrowserTab, text: Str) {
  tab.click("Builds")
  tab.paste("Builds to add", text)
  tab.click("Add builds")
}
