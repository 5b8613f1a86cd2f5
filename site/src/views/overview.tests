import test_tabs { BrowserTab, css }
import ../rules/helpers { level_then, on, pinned_by_one, series, timed }
import ./pages { facts, open_with, suggested, tiles }

with test_tabs

test "a tile leads to its history, whatever is in its names" {
  tab = open_with([timed(7, [4.0], card: "A&B #2 / 50%", scene: "Día + noche?")], address: "/")
  tab.click(css(".tile"))
  tab.reload()
  expect tab.texts(css("h1")) == ["Día + noche? on A&B #2 / 50%"]
  expect tab.is_visible("1 run of 1 build, in 1 level stretch")
  tab.click("All histories")
  expect tiles(tab) == ["One build, at 4.00 ms"]
}

fn open_mixture() -> BrowserTab {
  runs = on("Aurora", series([4.0, 4.0, 5.0, 5.0]))
    + on("Basalt", series([8.0, 8.0, 12.0, 12.0]))
    + on("Cinder", series([1.0, 1.0, 1.0, 3.0]))
    + on("Dune", series([2.0, 2.0, 4.0, 4.0, 2.0, 2.0]), scene: "Rain")
  open_with(runs, address: "/")
}

test "the overview counts the slowdowns, and sums up each history" {
  tab = open_mixture()
  expect tab.is_visible("18 runs of 2 scenes, on 4 cards")
  expect tab.texts(css(".tally dt")) == ["2 Open", "0 Pinned", "1 Unconfirmed", "1 Recovered"]
  expect tiles(tab) == [
    "Open", "+25% in builds 21–30",
    "Open", "+50% in builds 21–30",
    "Unconfirmed", "+200% in builds 31–40",
    "Recovered", "+100% in builds 21–30",
  ]
  expect tab.count(css(".sparkline .dot")) == 18
  expect tab.attribute(css(".sparkline .band.is-unconfirmed"), "x") == "66.00%"
}

test "the queue puts large confirmed slowdowns first, and leaves out the recovered" {
  tab = open_mixture()
  expect tab.texts(css(".errand small")) == [
    "Basalt", "+50%, 10 suspects", "Aurora", "+25%, 10 suspects", "Cinder", "+200%, unconfirmed",
  ]
  tab.type("Spare machine", "Dune")
  expect tab.count(css(".errand")) == 0
  tab.type("Spare machine", "Cinder")
  expect suggested(tab) == "Time 35"
  tab.click("Time build 35 of Fog on Cinder")
  expect ["Card", "Scene", "Build number"].map(field => tab.value(field)) == ["Cinder", "Fog", "35"]
}

fn tally(tab: BrowserTab) -> Text { tab.texts(css(".tally dt")).join(", ") }

test "one timing at either end leaves a range of one build unconfirmed" {
  (later, headline) = each(
    (pinned_by_one, "+50% in build 21"),
    ("21: 6 12 0.6, 30: 6 6 6, 40: 6 6 6", "+50% in build 21"),
    ("29: 4 4 4, 30: 4, 31: 6 6 6, 40: 6 6 6", "+50% in build 31"),
  )
  tab = open_with(level_then(later), address: "/")
  expect tiles(tab) == ["Unconfirmed", headline]
  expect tally(tab) == "0 Open, 0 Pinned, 1 Unconfirmed, 0 Recovered"
}

test "a second run pins a range that rested on one timing, or opens it" {
  (second, badge, headline, next) = each(
    ("6", "Pinned", "+50% in build 21", ""),
    ("4 4 4", "Open", "+50% in builds 22–30", "Time 25"),
  )
  tab = open_with(level_then("{pinned_by_one}, 21: {second}"), address: "/")
  expect tiles(tab) == [badge, headline] and suggested(tab) == next
}

test "another card's range that rests on one timing isn't given as a fact" {
  basalt = on("Basalt", level_then(pinned_by_one))
  tab = open_with(series([4.0, 4.0, 6.0, 6.0]) + basalt)
  expect facts(tab)[2..] == ["Basalt may have slowed too: +50% in build 21."]
}

test "a slowdown names the cards whose ranges overlap its own, in the same scene" {
  tab = open_mixture()
  tab.visit("/?scene=Fog&card=Aurora")
  expect facts(tab)[2..] == ["Basalt slowed too: +50% in builds 21–30."]
  tab.click(css(".facts a"))
  expect tab.texts(css("h1")) == ["Fog on Basalt"]
}
