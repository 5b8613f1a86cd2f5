import test_tabs { BrowserTab, css }
import ../rules/helpers { runs_from }
import ./pages { open_with }

with test_tabs

const tripled = "10: 3.5 4 4.5, 20: 3 3.75 4.25, 30: 12 12 12, 40: 12 12 12"

fn rise(build: Int) -> Text { "Slower from build {build}, with no clear step" }

// What the first screen says of its one history, and what it offers to time or check.
fn overview(tab: BrowserTab) -> List<Text> {
  tab.texts(css(".tile .badge, .tile p, .queue li button"))
}

test "a history that tripled from scattered runs has a rise, which isn't in the tally" {
  tab = open_with(runs_from(tripled), address: "/")
  expect overview(tab) == [rise(30), "Check 20", "Check 30"]
  expect tab.texts(css(".tally b")) == ["0", "0", "0", "0"]
}
