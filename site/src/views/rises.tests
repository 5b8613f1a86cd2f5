// What a history's tile and screen say of a rise.
import test_tabs { BrowserTab, css }
import ../rules/helpers { runs_from, tripled_from_scatter }
import ./pages { add_run, open_with, tiles }

with test_tabs

fn rise(build: Int) -> Text { "Slower from build {build}, with no clear step" }

// What the first screen says of its one history, and what it offers to time or check.
fn overview(tab: BrowserTab) -> List<Text> { tiles(tab) + tab.texts(css(".queue li button")) }

test "a history that tripled from scattered runs has a rise, which isn't in the tally" {
  tab = open_with(runs_from(tripled_from_scatter), address: "/")
  expect overview(tab) == [rise(30), "Check 20", "Check 30"]
  expect tab.texts(css(".tally b")) == ["0", "0", "0", "0"]
}

test "a history's screen gives its rise and doesn't call it level, until a run settles the step" {
  tab = open_with(runs_from(tripled_from_scatter))
  expect tab.texts(css(".rise h3")) == [rise(30)] and tab.is_visible("4 runs of 4 builds")
  expect tab.is_visible(
    "Every build from 30 on is slower than every build before it, but the timings don't settle a "
      + "step. Time builds 20 and 30 again."
  )
  expect tab.attribute(css(".plot svg"), "aria-label") == "Timings by build. {rise(30)}."
  expect not ["Level at", "1 level stretch", "Down", "No lasting"].any(
    it => tab.screen().contains(it)
  )
  add_run(tab, "20", "4 4 4")
  expect tab.count(css(".rise")) == 0 and tab.is_visible("5 runs of 4 builds, in 2 level stretches")
  tab.click("All histories")
  expect overview(tab) == ["Open", "+200% in builds 21–30", "Time 25"]
}

test "a rise takes two builds on each side, and 10% or the smallest step" {
  rise_at_40 = [rise(40), "Check 30", "Check 40"]
  (runs, percent, shown) = each<(Str, Str, List<Text>)>(
    ("10: 4, 20: 4.3, 30: 4.6, 40: 12 12 12, 50: 12 12 12", "5", rise_at_40),
    ("10: 4, 20: 4.1, 30: 3.95, 40: 6, 50: 6.02, 60: 5.9", "1", rise_at_40),
    (
      "10: 4, 20: 4.1, 30: 3.95, 40: 6, 50: 6.02, 60: 5.9",
      "5",
      ["Open", "+50% in builds 31–40", "Time 35"],
    ),
    ("10: 4, 20: 4, 30: 4, 40: 8, 50: 8, 60: 8, 50: 4", "5", rise_at_40),
    ("10: 3, 20: 4, 30: 4.4 4.4 4.4, 40: 4.4 4.4 4.4", "5", [rise(30), "Check 20", "Check 30"]),
    ("10: 3, 20: 4.01, 30: 4.4 4.4 4.4, 40: 4.4 4.4 4.4", "5", ["Level at 4.40 ms, with 2 strays"]),
    ("10: 3, 20: 4, 30: 4.4 4.4 4.4, 40: 4.4 4.4 4.4", "20", ["Level at 4.40 ms, with 1 stray"]),
    ("10: 4, 30: 12 12 12, 40: 12 12 12", "5", ["Level at 12.00 ms, with 1 stray"]),
  )
  tab = open_with(runs_from(runs), address: "/")
  tab.type("Smallest step", percent)
  expect overview(tab) == shown
}
