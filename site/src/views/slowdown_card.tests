import test_tabs { BrowserTab, css }
import ../rules/helpers { level_then, runs_from, series, steady, timed }
import ./pages { add_run, facts, finding, offered, open_with }

with test_tabs

fn advice(tab: BrowserTab) -> List<Text> { tab.texts(css(".advice > :not(div)")) }

test "a slowdown is hunted down by following the suggestions" {
  tab = open_with(series([4.0, 4.0, 6.0, 6.0]))
  expect finding(tab) == "+50% in builds 21–30, Open, 10 suspects, 25"
  expect tab.texts(css(".levels")) == ["4.00 ms → 6.00 ms"]
  expect tab.texts(css(".ends span")) == ["20 is fast", "10 suspects", "30 is slow"]
  expect facts(tab) == ["Untested: 21–29.", "The speed hasn't come back."]
  expect advice(tab) == ["Time next", "25", "About 4 more runs should pin it down."]
  expect tab.count(css(".strip span")) == 11
  expect tab.attribute(css(".strip :nth-child(6)"), "data-tip") == "25: next"

  for build in [25, 22, 23, 24] {
    tab.click("Enter timings for build {build}")
    expect tab.is_focused("Timings in milliseconds")
    tab.type("Timings in milliseconds", if build < 24 { "4 4 4" } else { "6 6 6" })
    tab.press("enter")
  }

  expect finding(tab) == "+50% in build 24, Pinned, 1 suspect"
  expect tab.texts(css(".levels")) == ["4.00 ms → 6.00 ms"]
  expect advice(tab) == ["It began in", "24", "The build just before it is fast."]
}

test "one slow timing is no slowdown" {
  tab = open_with(series([4.0, 4.0]) + [timed(30, [6.0])])
  expect tab.is_visible("No lasting slowdown of 5% or more stands out from the noise.")
}

test "one build has nothing to be compared with" {
  tab = open_with(runs_from("10: 4 4 4"))
  expect tab.is_visible("Time a second build, to have something to compare.")
}

test "the advice says when one run is left, when none is, and when a build is in doubt" {
  tab = open_with(level_then("22: 6 6 6, 40: 6 6 6"))
  expect advice(tab) == ["Time next", "21", "One more run should pin it down."]
  tab.click("Skip build 21")
  expect advice(tab)[1] == "Every build in the range has been timed or skipped."

  doubted = open_with(level_then("21: 6, 30: 6 6 6, 40: 6 6 6"))
  expect finding(doubted) == "+50% in build 21, Unconfirmed, 1 suspect"
  expect advice(doubted)[..2] == ["It seems to begin in", "21"]
}

test "one slow run is unconfirmed until it's checked" {
  tab = open_with(series([4.0, 4.0, 4.0, 6.0]))
  expect finding(tab) == "+50% in builds 31–40, Unconfirmed, 10 suspects, 35"
  expect facts(tab)[2] == "One side of this step rests on a single run, of build 40."
  tab.click("Check it")
  expect tab.value("Build number") == "40"
  tab.type("Timings in milliseconds", "6 6.1")
  tab.click("Save")
  expect finding(tab) == "+50% in builds 31–40, Open, 10 suspects, 35" and facts(tab).size == 2
}

test "a stray inside the range is named, and isn't suggested" {
  tab = open_with(series([4.0, 4.0, 9.0, 6.0, 6.0]))
  expect facts(tab)[..2]
    == ["Untested: 21–29, 31–39.", "Timed, but not clearly at either level: 30."]
  expect advice(tab)[1] == "29"
}

test "the card says whether the speed came back" {
  (later, sentence) = each(
    ([4.1, 4.1], "The speed came back by build 50, to 4.10 ms."),
    ([5.0, 5.0], "Some of the speed came back by build 50, to 5.00 ms, which is still +25%."),
    ([6.0, 4.0], "The speed may have come back by build 60, to 4.00 ms. Only one run says so."),
  )
  expect facts(open_with(series([4.0, 4.0, 6.0, 6.0, later[0], later[1]])))[1] == sentence
}

test "a vast range is drawn as a few bars" {
  tab = open_with([steady(0, 4.0), steady(999_999_999_999_999, 6.0)])
  expect tab.count(css(".strip span")) == 5 and advice(tab)[1] == "499999999999999"
}

test "skipping moves the suggestion, and never narrows the range" {
  tab = open_with(series([4.0, 4.0, 6.0]) + [steady(23, 6.0)])
  tab.click("Skip build 21")
  tab.click("Skip build 22")
  tab.reload()
  expect advice(tab)[0] == "Nothing left to suggest"
  expect finding(tab) == "+50% in builds 21–23, Open, 3 suspects"
  expect facts(tab)[0] == "Untested: 21–22."
  tab.click("Unskip build 22")
  expect advice(tab)[1] == "22"
}

test "a small step shows once the smallest step is lowered" {
  tab = open_with(series([4.0, 4.0, 4.16, 4.16]))
  expect finding(tab) == ""
  tab.type("Smallest step", "3%")
  tab.reload()
  expect finding(tab) == "+4.0% in builds 21–30, Open, 10 suspects, 25"
}

test "a run counts as a single timing, whatever strays are beside it" {
  timings = each("6", "6 12", "6 12 0.6")
  tab = open_with(level_then("25: {timings}, 30: 6 6 6, 40: 6 6 6"))
  expect finding(tab) == "+50% in builds 21–25, Open, 5 suspects, 22"
  expect facts(tab)[2] == "One end of this range rests on a single timing, of build 25."
  expect tab.count(css(".run.stray")) == 0 and tab.count(css(".strays")) == 0
}

test "a timing confirms a slowdown, whatever strays are beside it" {
  tab = open_with(level_then("30: 6 6 6, 40: {each("6", "6 12", "6 12 0.6")}"))
  expect finding(tab) == "+50% in builds 21–30, Open, 10 suspects, 25"
}

test "an uneven run leaves a slowdown standing, and may narrow it" {
  (runs, build, timings, before, after) = each(
    (
      "10: 4.02, 20: 3.98, 30: 6.01, 40: 5.97",
      "25",
      "4.01 6.02 5.99",
      "+50% in builds 21–30, Open, 10 suspects, 25",
      "+51% in builds 21–25, Open, 5 suspects, 22",
    ),
    (
      "10: 4, 20: 4, 30: 4, 40: 4, 50: 8, 60: 8, 70: 8, 80: 8",
      "10",
      "4 8 8",
      "+100% in builds 41–50, Open, 10 suspects, 45",
      "+100% in builds 41–50, Open, 10 suspects, 45",
    ),
  )
  tab = open_with(runs_from(runs))
  expect finding(tab) == before
  add_run(tab, build, timings)
  expect finding(tab) == after
}

const slowed = "30: 6 6 6, 40: 6 6 6"
const scattered_fast = "50: 4, 60: 3.7, 70: 3.4"

// The one slowdown's finding and note, and then what's offered to check again.
fn hunt(later: Str) -> List<Text> {
  tab = open_with(level_then(later))
  shown: List<Text> = [finding(tab), facts(tab)[1]]
  tab.click("All histories")
  shown + [offered(tab)]
}

test "scattered runs at the old speed say that it may have come back" {
  later = each(scattered_fast, "50: 3 3.5 4, 60: 3.2 3.7 4.3")
  expect hunt("{slowed}, {later}") == [
    "+50% in builds 21–30, Open, 10 suspects, 25",
    "The speed may have come back by build 50.",
    "Check 50",
  ]
}

test "it takes two fast builds at the end, and a run that settles it makes a recovery" {
  (later, status, note) = each(
    ("{scattered_fast}, 50: 4 4 4", "Recovered", "The speed came back by build 50, to 4.00 ms."),
    ("{scattered_fast}, 80: 6 6 6", "Open", "The speed hasn't come back."),
    ("50: 4", "Open", "The speed hasn't come back."),
    ("50: 4.2, 60: 3.4", "Open", "The speed hasn't come back."),
  )
  expect hunt("{slowed}, {later}") == ["+50% in builds 21–30, {status}, 10 suspects, 25", note, ""]
}

test "the whole row is named, though it's no step down, or follows a partial recovery" {
  (later, headline, build) = each(
    (
      "30: 4.24 4.24 4.24, 40: 4.24 4.24 4.24, 50: 4.24 4.24 4.24, 60: 4.05 4.05 4.05, 70: 4.05 4.05 4.05",
      "+6.0% in builds 21–30",
      60,
    ),
    ("{slowed}, 50: 4.199999, 60: 3.4", "+50% in builds 21–30", 50),
    ("{slowed}, 50: 5 5 5, 60: 5 5 5, 70: 4, 80: 3.7, 90: 3.4", "+50% in builds 21–30", 70),
  )
  note = "The speed may have come back by build {build}."
  expect hunt(later) == ["{headline}, Open, 10 suspects, 25", note, "Check {build}"]
}
