import test_tabs { BrowserTab, css, open_tab }
import ./pages {
  add_run, builds_screen, changelists, column, fog_on_aurora, open_with, paste_builds,
}

with test_tabs

// The table's builds and descriptions, written as they would be pasted.
fn shown(tab: BrowserTab) -> Text {
  (builds, descriptions) = (column(tab, 1), column(tab, 2))
  List.filled_by(builds.size, i => Text("{builds[i]} {descriptions[i]}".trim())).join("\n")
}

// The reload clears away the first addition's Undo.
fn open_listed(text: Str = changelists) -> BrowserTab {
  tab = open_with([], address: "/")
  paste_builds(tab, text)
  tab.reload()
  tab
}

fn choose_file(tab: BrowserTab, bytes: [u8]) {
  tab.add_file("builds.txt", "text/plain", bytes)
  tab.type(css("main input[type=file]"), "builds.txt")
}

test "the list is in order, and says which builds are skipped, or timed outside the example" {
  tab = open_tab(fog_on_aurora)
  add_run(tab, "9", "4")
  add_run(tab, "100", "4")
  paste_builds(tab, "1500 Sky\n\n100\tFog\n9\n20")
  expect tab.is_visible("Added 4 builds.") and tab.value("Builds to add") == ""
  tab.click("Skip build 20")
  tab.click("Skip build 100")
  tab.reload()
  expect tab.is_visible("4 builds, covering 9 to 1500") and shown(tab) == "9\n20\n100 Fog\n1500 Sky"
  expect column(tab, 3) == ["Timed", "Skipped", "Timed Skipped", ""]
  tab.click("Unskip build 100")
  tab.click("Remove the example")
  expect column(tab, 3) == ["Timed", "Skipped", "Timed", ""]
}

test "a build is listed once, and Undo puts the descriptions back" {
  tab = open_listed()
  paste_builds(tab, "#484600 Shadows: softer\n\n483400\n483150 Water: reverted")
  expect tab.is_visible("Added 0 builds, and changed 2 descriptions.")
  expect shown(tab)
    == changelists.replace("484600", "484600 Shadows: softer").replace("new normals", "reverted")
  tab.click("Undo")
  expect shown(tab) == changelists
  paste_builds(tab, "483400")
  expect tab.is_visible("That has nothing that's new to the list.")
}

test "a bad line refuses the whole text, which is left to be corrected" {
  text = "483300\n{each("48x500", "483,500 Fog", "483500 483600")}"
  tab = open_listed()
  paste_builds(tab, text)
  expect tab.texts(css(".mistake"))[0].starts_with("Nothing was added. Line 2: ")
  expect tab.value("Builds to add") == text and shown(tab) == changelists
  tab.type("Builds to add", "483300\n483500")
  tab.click("Add builds")
  expect tab.count(css(".mistake")) == 0 and column(tab, 1).size == 9
}

test "a file with a bad line, or that isn't text, adds nothing" {
  tab = open_listed("7")
  choose_file(tab, "8\n9 10".bytes)
  expect tab.is_visible("Nothing was added. Line 2: Put each build on a line of its own.")
  choose_file(tab, [0xff, 0xfe, 0x38, 0x00])
  expect tab.is_visible("Nothing was added. The file isn't UTF-8 text.") and shown(tab) == "7"
}

test "the exported list reads back into an empty notebook, and isn't in the runs' export" {
  tab = open_listed()
  tab.click("Export the list")
  tab.click("Export")
  expect tab.downloads()[1].text().lines() == ["build,card,scene,timings_ms,entered,note"]
  other = open_tab(builds_screen, browser: "laptop")
  expect other.is_visible("The list is empty, so every whole number counts as a build.")
  choose_file(other, tab.downloads()[0].text().bytes)
  expect shown(other) == changelists
}

test "Undo reverses a removal or a clearing, and keeps what another tab has added since" {
  (button, left) = each(("Remove build 2", "1 a\n3"), ("Clear the list", "3"))
  first = open_listed("1 a\n2 b")
  second = open_tab(builds_screen)
  first.click(button)
  paste_builds(second, "3")
  expect shown(first) == left
  first.click("Undo")
  expect shown(first) == "1 a\n2 b\n3" and shown(second) == shown(first)
}

test "a list that can't be read or saved is reported" {
  tab = open_listed("7")
  tab.store_file("builds/list", `{"descriptions":{"-1":""}}`.bytes)
  tab.reload()
  expect tab.is_visible("The findings leave out the build list, which couldn't be read.")
  tab.set_storage_full(true)
  paste_builds(tab, "8")
  expect tab.is_visible("This browser isn't saving the notebook. Export it before you leave.")
  expect shown(tab) == "8"
}
