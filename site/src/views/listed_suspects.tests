import test_tabs { BrowserTab, css }
import ../rules/helpers { level_then, runs_from }
import ./pages { ends, open_hunt }

with test_tabs

fn listed(tab: BrowserTab) -> List<Text> { tab.texts(css(".suspect")) }
fn described(tab: BrowserTab) -> List<Text> { tab.texts(css(".advice .description")) }

test "a slowdown shows its listed suspects, and describes the one that it suggests" {
  tab = open_hunt()
  expect listed(tab) == [
    "483150 Water: new normals",
    "483200",
    "483400 Fog: blue noise",
    "484200 Fog: 64 march steps",
    "484600",
    "484870 Sky: bigger table",
  ]
  expect described(tab) == ["Fog: blue noise"]
  tab.click("All histories")
  expect tab.texts(css(".errand small"))
    == ["Aurora", "+25%, 6 suspects", "483400: Fog: blue noise"]
  tab.back()
  tab.click("Skip build 483400")
  expect described(tab).is_empty()
}

test "a sole suspect is described, whether or not it's confirmed" {
  tab = open_hunt(runs: runs_from("{ends}, 483400: 4 4 4, 484200: {each("5", "5 5 5")}"))
  expect described(tab) == ["Fog: 64 march steps"]
}

fn open_listing(count: Int) -> BrowserTab {
  lines = List.filled_by(count, i => "{100 - 2 * i} Change {i}")
  open_hunt(runs: level_then("100: 6 6 6, 200: 6 6 6"), list: "20\n" + lines.join("\n"))
}

test "more than ten listed suspects are folded away, but the suggestion is still described" {
  expect listed(open_listing(10)).size == 10
  tab = open_listing(11)
  expect listed(tab).is_empty() and described(tab) == ["Change 6"]
  tab.click(css("summary", text: "11 listed suspects"))
  expect listed(tab).size == 11 and listed(tab)[0] == "80 Change 10"
}
