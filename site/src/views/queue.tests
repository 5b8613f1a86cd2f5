import test_tabs { css }
import ../rules/helpers {
  level_then, on, pinned_by_one, runs_from, tripled_at_no_level, tripled_from_scatter,
}
import ../rules/run { Run }
import ./pages { add_run, offered, open_hunt, open_with, suggested, tiles }

with test_tabs

const all_narrowed = "No range needs narrowing. It's a good moment to time the newest build."

test "spells and unconfirmed ranges are offered apart from the suggestions" {
  (later, checks, next) = each(
    (tripled_at_no_level, "Check 30", ""),
    ("{tripled_at_no_level}, 30: 9 9 9", "Check 40", "Time 25"),
    ("30: 8", "", ""),
    ("30: 6 6 6, 40: 6 6 6, 50: 4 4 4, 60: 4 4 4, 70: 8 9 10, 80: 12 14 16", "Check 70", ""),
    ("30: 8, 40: 12, 50: 4 4 4, 60: 4 4 4, 70: 8 9 10", "Check 30, Check 70", ""),
    (pinned_by_one, "Check 21", ""),
    ("{pinned_by_one}, 21: 6", "", ""),
    ("{pinned_by_one}, 21: 4 4 4", "", "Time 25"),
    ("{pinned_by_one}, 50: 4 4 4, 60: 4 4 4", "", ""),
    ("29: 4 4 4, 30: 4, 31: 6 6 6, 40: 6 6 6", "Check 30", ""),
    // A side with one run is offered only once there's nothing left to suggest.
    ("22: 6 6 6", "", "Time 21"),
    ("21: 20, 22: 6 6 6", "Check 21, Check 22", ""),
    // So are the suspects that have been timed, unless the speed has come back.
    ("21: 9, 23: 6 6 6, 40: 6 6 6", "", "Time 22"),
    ("21: 9, 22: 2, 23: 6 6 6, 40: 6 6 6", "Check 21, Check 22", ""),
    ("21: 9, 22: 6 6 6, 40: 6 6 6, 50: 4 4 4, 60: 4 4 4", "", ""),
    // Build 21 is the doubted end of two slowdowns.
    ("21: 6 6 6, 22: 9 9 9, 30: 9 9 9", "Check 21", ""),
  )
  tab = open_with(level_then(later), address: "/")
  expect offered(tab) == checks and suggested(tab) == next
  expect tab.is_visible("Check again") == (checks != "")
  expect tab.is_visible(all_narrowed) == (checks == "" and next == "")
}

test "the builds to check follow the chosen card, and open the form" {
  runs = on("Aurora", level_then(tripled_at_no_level))
    + on("Basalt", level_then("29: 4 4 4, 30: 6, 40: 6 6 6"))
    + on("Cinder", level_then("30: 4"))
  tab = open_with(runs, address: "/")
  expect offered(tab) == "Check 30, Check 30"
  expect tab.texts(css(".recheck small"))
    == ["Aurora", "Begins a slow spell", "Basalt", "Ends an unconfirmed range"]
  tab.type("Spare machine", "Cinder")
  expect offered(tab) == "" and tab.is_visible(all_narrowed)
  tab.type("Spare machine", "Basalt")
  expect offered(tab) == "Check 30"
  tab.click("Check build 30 of Fog on Basalt")
  expect ["Card", "Scene", "Build number"].map(field => tab.value(field)) == ["Basalt", "Fog", "30"]
  tab.type("Timings in milliseconds", "6")
  tab.click("Save")
  expect tab.texts(css(".slowdown .badge")) == ["Pinned"]
}

const hitch_inside = "21: 9, 22: 6 6 6, 40: 6 6 6"

test "a suspect that has only a hitch is offered, and timing it again pins the slowdown" {
  tab = open_with(level_then(hitch_inside), address: "/")
  expect offered(tab) == "Check 21" and not tab.is_visible(all_narrowed)
  tab.click("Check build 21 of Fog on Aurora")
  tab.type("Timings in milliseconds", "4 4 4")
  tab.click("Save")
  tab.click("All histories")
  expect tiles(tab) == ["Pinned", "+50% in build 22"]
  expect offered(tab) == "" and tab.is_visible(all_narrowed)
}

const in_the_way =
  "Skipped builds are in the way. Unskip one that can be timed, to narrow its range."

test "skipped builds are said to be in the way, if the chosen card has nothing else to offer" {
  pinned = "21: 6 6 6, 40: 6 6 6"
  (other, is_blocked) =
    each((pinned, true), (tripled_at_no_level, false), ("30: 6 6 6, 40: 6 6 6", false))
  tab = open_with(level_then("22: 6 6 6, 40: 6 6 6") + on("Basalt", level_then(other)))
  tab.click("Skip build 21")
  tab.click("All histories")
  expect tab.is_visible(in_the_way) == is_blocked and not tab.is_visible(all_narrowed)
  tab.type("Spare machine", "Basalt")
  expect not tab.is_visible(in_the_way) and tab.is_visible(all_narrowed) == (other == pinned)
  tab.type("Spare machine", "Aurora")
  expect tiles(tab)[..2] == ["Open", "+50% in builds 21–22"]
  expect offered(tab) == "" and suggested(tab) == ""
  expect tab.is_visible(in_the_way) and not tab.is_visible(all_narrowed)
}

test "a timed build isn't offered again if it's skipped, or isn't a suspect" {
  tab = open_hunt(runs: level_then("21: 9, 23: 6 6 6, 40: 6 6 6"), list: "20\n22\n23")
  tab.click("Skip build 22")
  add_run(tab, "22", "2")
  tab.click("All histories")
  expect offered(tab) == "" and tab.is_visible(in_the_way)
}

test "each build is offered once, with its first reason" {
  (runs, offers) = each<(List<Run>, List<Text>)>(
    (
      runs_from(tripled_from_scatter),
      ["Comes just before a rise", "Check 20", "Begins a rise", "Check 30"],
    ),
    (
      level_then("21: 8 9 10, 22: 12 14 16, 23: 6 6 6, 40: 6 6 6"),
      ["Begins a slow spell", "Check 21", "Timed, but still a suspect", "Check 22"],
    ),
    (
      level_then("30: 6 6 6, 40: 6 6 6, 50: 4, 60: 3.7, 70: 3.4"),
      ["The speed may be back", "Check 50"],
    ),
  )
  tab = open_with(runs, address: "/")
  expect tab.texts(css(".recheck small:last-child, .recheck button")) == offers
}
