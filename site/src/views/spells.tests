// What a history's tile and screen say of a spell.
import test_tabs { BrowserTab, css }
import ../rules/helpers { level_then, tripled_at_no_level }
import ./pages { open_with, tiles }

with test_tabs

const no_slowdown = "No lasting slowdown of 5% or more stands out from the noise."

fn spell(builds: Str) -> Text { "Slower in {builds}, at no steady level" }

fn listed(tab: BrowserTab) -> List<Text> { tab.texts(css(".spell h3")) }

test "a history that tripled has a spell, which is no step and isn't in the tally" {
  tab = open_with(level_then(tripled_at_no_level))
  expect not tab.is_visible(no_slowdown) and listed(tab) == [spell("builds 30–40")]
  expect tab.is_visible("4 runs of 4 builds, in 1 level stretch") and tab.count(css(".band")) == 0
  expect tab.is_visible(
    "Every timing here is slow, but they don't settle a new level. Time build 30 again, to see "
      + "whether it's real."
  )
  expect tab.is_visible("A spell may be hiding one, but there's no step to trace yet.")
  expect tab.attribute(css(".plot svg"), "aria-label")
    == "Timings by build. {spell("builds 30–40")}."
  tab.click("All histories")
  expect tiles(tab) == [spell("builds 30–40")]
  expect tab.texts(css(".tally b")) == ["0", "0", "0", "0"]
}

fn open_overview(later: Str) -> BrowserTab { open_with(level_then(later), address: "/") }

test "a tile gives a spell in addition to a slowdown" {
  (later, status, headline, builds) = each<(Str, Text, Text, Str)>(
    ("{tripled_at_no_level}, 30: 9 9 9", "Open", "+125% in builds 21–30", "build 40"),
    (
      "30: 6 6 6, 40: 6 6 6, 50: 4 4 4, 60: 4 4 4, 70: 8 9 10, 80: 12 14 16",
      "Recovered",
      "+50% in builds 21–30",
      "builds 70–80",
    ),
  )
  expect tiles(open_overview(later)) == [status, headline, spell(builds)]
}

test "a spell may be inside a slowdown's range" {
  expect tiles(open_overview("21: 8 9 10, 22: 12 14 16, 23: 6 6 6, 40: 6 6 6"))
    == ["Open", "+50% in builds 21–23", spell("builds 21–22")]
}

test "one build is a spell only if it's the newest, and has two timings and no ordinary run" {
  (later, is_spell) = each(
    ("30: 7.2 8 8.9", true),
    ("30: 8, 30: 12", true),
    ("30: 7.2 8 8.9, 30: 4 4 4", false),
    ("30: 8", false),
    ("30: 8, 30: 4 4 4", false),
    ("30: 8 9 10, 40: 4 4 4, 50: 4 4 4", false),
  )
  line = if is_spell { spell("build 30") } else { "Level at 4.00 ms, with 1 stray" }
  expect tiles(open_overview(later)) == [line]
}

test "a whole row of oddly slow builds is one spell" {
  (later, builds) = each(
    ("30: 8, 40: 8.5, 50: 9, 60: 7.5", "builds 30–60"),
    ("30: 4 4 4, 40: 6 6 6, 50: 7 7 7, 60: 8 8 8, 70: 4 4 4, 80: 4 4 4, 90: 4 4 4", "builds 40–60"),
  )
  expect tiles(open_overview(later)) == [spell(builds)]
}

test "a history that got faster, and then had a spell, isn't summed up as down" {
  expect tiles(open_overview("30: 3 3 3, 40: 3 3 3, 50: 8 9 10")) == [spell("build 50")]
}

test "a history's screen lists every spell, and its tile gives the newest" {
  tab = open_with(level_then("30: 8, 40: 12, 50: 4 4 4, 60: 4 4 4, 70: 8 9 10"))
  expect listed(tab) == [spell("build 70"), spell("builds 30–40")]
  tab.click("All histories")
  expect tiles(tab) == [spell("build 70")]
}

test "a spell that's ended by a second run leaves the history level" {
  tab = open_with(level_then("30: 7.2 8 8.9, 30: 4 4 4"))
  expect tab.is_visible(no_slowdown) and listed(tab).is_empty()
}
