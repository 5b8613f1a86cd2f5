// How the build list shapes a hunt, from the Builds screen to a slowdown's card.
import test_tabs { css, open_tab }
import ../rules/helpers { level_then, runs_from }
import ./pages {
  add_run, ends, facts, finding, fog_on_aurora, offered, open_hunt, paste_builds, tiles,
}

with test_tabs

const hunted = "{ends}, 483400: 4 4 4, 484200: 5 5 5"
const not_covered = "Add to it under Builds"

const six = "+25% in builds 483150–484870, Open, 6 suspects, 483400"
const pinned = "+25% in build 484200, Pinned, 1 suspect"

test "only the listed builds are suspects, and the findings follow the list at once" {
  tab = open_hunt()
  expect finding(tab) == six and tab.is_visible("About 3 more runs should pin it down.")
  expect facts(tab)
    == ["Untested: 483150, 483200, 483400, 484200, 484600.", "The speed hasn't come back."]
  expect tab.count(css(".strip span")) == 7
  expect tab.attribute(css(".strip :nth-child(4)"), "data-tip") == "483400: next"

  other = open_tab("/")
  expect tiles(other) == ["Open", "+25% in builds 483150–484870"]
  expect other.is_visible("+25%, 6 suspects") and other.is_visible("Time 483400")
  other.click("Builds")
  other.click("Clear the list")
  expect finding(tab) == "+25% in builds 483101–484870, Open, 1,770 suspects, 483985"
  expect not tab.is_visible(not_covered)
  other.click("Undo")
  expect finding(tab) == six
  tab.reload()
  expect finding(tab) == six
}

test "a hunt ends at one listed build, which is pinned by two timings" {
  tab = open_hunt()
  add_run(tab, "483400", "4 4 4")
  expect tab.is_visible(
    "Saved build 483400. It's fast. That leaves builds 484200–484870 under suspicion."
  )
  expect finding(tab) == "+25% in builds 484200–484870, Open, 3 suspects, 484200"
  add_run(tab, "484200", "5 5 5")
  expect tab.is_visible("Saved build 484200. It's slow. That pins the slowdown to build 484200.")
  expect finding(tab) == pinned
  expect tab.is_visible("The list has no build between 483400 and 484200.")
}

test "one timing leaves a sole suspect unconfirmed" {
  tab = open_hunt(runs: runs_from("{ends}, 483400: 4 4 4, 484200: 5"))
  expect finding(tab) == "+25% in build 484200, Unconfirmed, 1 suspect"
  tab.click("All histories")
  expect offered(tab) == "Check 484200"
}

const reopened = "+25% in builds 483800–484200, Open, 2 suspects, 483800"

test "listing a build between its ends opens a pinned slowdown" {
  tab = open_hunt(runs: runs_from(hunted))
  paste_builds(tab, "483800")
  tab.back()
  expect finding(tab) == reopened
}

test "so does a run on another card in another scene, until it's deleted" {
  tab = open_hunt(runs: runs_from(hunted))
  other = open_tab("/?scene=Rain&card=Basalt")
  add_run(other, "483800", each("7 7 7", "7"))
  expect finding(tab) == reopened
  other.click("Delete build 483800")
  expect finding(tab) == pinned
}

test "an unlisted build with only a stray timing changes no status, and is named" {
  tab = open_hunt(runs: runs_from("{hunted}, 483800: 9"))
  expect finding(tab) == pinned
  expect facts(tab)[0]
    == "Build 483800 isn't listed, and has only stray timings, so it isn't a suspect."
  paste_builds(tab, "483800")
  tab.back()
  expect finding(tab) == "+25% in builds 483800–484200, Open, 2 suspects"
  expect facts(tab)[0] == "Timed, but not clearly at either level: 483800."
}

test "a stray timing in the middle of a range doesn't make its build exist, and listing it does" {
  tab = open_hunt(runs: level_then("30: 6 6 6, 40: 6 6 6, 25: 9"), list: "20\n30")
  expect finding(tab) == "+50% in build 30, Pinned, 1 suspect"
  expect facts(tab)[0]
    == "Build 25 isn't listed, and has only stray timings, so it isn't a suspect."
  paste_builds(tab, "25")
  tab.back()
  expect finding(tab) == "+50% in builds 25–30, Open, 2 suspects"
}

test "a skipped build is a suspect for as long as it exists" {
  tab = open_hunt()
  tab.click("Skip build 483400")
  expect finding(tab) == "+25% in builds 483150–484870, Open, 6 suspects, 483200"
  other = open_tab("/")
  other.click("Builds")
  other.click("Skip build 483200")
  expect finding(tab) == "+25% in builds 483150–484870, Open, 6 suspects, 484200"
  expect tab.count(css(".mark-skipped")) == 2
  other.click("Remove build 483400")
  other.click("Remove build 483200")
  expect finding(tab) == "+25% in builds 483150–484870, Open, 4 suspects, 484200"
  expect facts(tab) == ["Untested: 483150, 484200, 484600.", "The speed hasn't come back."]
}

test "every number that the list doesn't cover is a suspect, and the card says so" {
  (list, found, untested) = each(
    ("10\n20\n24\n26", "+50% in builds 24–30, Open, 6 suspects, 27", "24, 26–29"),
    ("26\n30", "+50% in builds 21–30, Open, 7 suspects, 23", "21–26"),
    ("10\n20", "+50% in builds 21–30, Open, 10 suspects, 25", "21–29"),
  )
  tab = open_hunt(runs: level_then("30: 6 6 6, 40: 6 6 6"), list: list)
  expect finding(tab) == found and facts(tab)[0] == "Untested: {untested}."
  tab.click(not_covered)
  expect tab.texts(css("h1")) == ["Builds"]
}

test "a list that has every suspect covers the range" {
  (list, found) = each(
    ("20\n30", "+50% in build 30, Pinned, 1 suspect"),
    ("21\n30", "+50% in builds 21–30, Open, 2 suspects, 21"),
  )
  tab = open_hunt(runs: level_then("30: 6 6 6, 40: 6 6 6"), list: list)
  expect finding(tab) == found and not tab.is_visible(not_covered)
}

test "the example ignores the list, and its runs make no build exist" {
  tab = open_tab("/")
  overview = tab.texts(css(".tally, .tile, .queue li"))
  fog = open_tab("/?scene=Volumetric fog&card=Aurora 780")
  cards = fog.texts(css(".slowdown"))
  paste_builds(tab, each("1000\n1600", "1258 Fog: thicker\n1259"))
  tab.back()
  expect tab.texts(css(".tally, .tile, .queue li")) == overview
  expect fog.texts(css(".slowdown")) == cards

  paste_builds(tab, "1000\n1600")
  tab.visit(fog_on_aurora)
  add_run(tab, "1259", "4 4 4")
  add_run(tab, "1600", "6 6 6")
  expect finding(tab) == "+50% in build 1600, Unconfirmed, 1 suspect"
}

test "20,000 builds, and a range that goes far beyond them, are counted exactly" {
  set_time_limit(2m)
  (slow, found, untested) = each(
    (
      "2000000: 6 6 6, 3000000: 6 6 6",
      "+50% in builds 200–2000000, Open, 19,999 suspects, 1000000",
      "19,998 builds from 200 to 1999900",
    ),
    (
      "900000000000000: 6 6 6, 900000000000100: 6 6 6",
      "+50% in builds 200–900000000000000, Open, 899,999,998,019,999 suspects, 450000000990000",
      "899,999,998,019,998 builds from 200 to 899999999999999",
    ),
  )
  list = List.filled_by(20_000, i => "{100 * (i + 1)}").join("\n")
  tab = open_hunt(runs: runs_from("0: 4 4 4, 100: 4 4 4, {slow}"), list: list)
  expect finding(tab) == found and facts(tab)[0] == "Untested: {untested}."
  expect tab.count(css(".strip span")) == 5
  tab.click(css("summary", text: "19,999 listed suspects"))
  expect 0 < tab.count(css(".suspect")) < 200
}
