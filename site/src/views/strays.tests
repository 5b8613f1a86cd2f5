import test_tabs { css }
import ../rules/helpers { series }
import ./pages { open_with }

test "a stray that a second run repeats becomes a slowdown" with test_tabs {
  tab = open_with(series([4.0, 4.0, 5.0, 4.0, 4.0]))
  tab.click("Build 30, +25%")
  tab.type("Timings in milliseconds", "5 5 5")
  tab.click("Save")
  expect tab.count(css(".strays")) == 0
  expect tab.texts(css(".slowdown header > *"))[..2] == ["+25% in builds 21–30", "Recovered"]
}
