import test_tabs { css }
import ../rules/helpers { on_the_brink, series }
import ./pages { add_run, finding, open_with }

test "a stray that a second run repeats becomes a slowdown" with test_tabs {
  tab = open_with(series([4.0, 4.0, 5.0, 4.0, 4.0]))
  tab.click("Build 30, +25%")
  tab.type("Timings in milliseconds", "5 5 5")
  tab.click("Save")
  expect tab.count(css(".strays")) == 0
  expect finding(tab) == "+25% in builds 21–30, Recovered, 10 suspects, 25"
}

test "a timing that the page calls a stray opens no slowdown" with test_tabs {
  tab = open_with(on_the_brink())
  add_run(tab, "49", "5.00")
  expect tab.texts(css(".strays button")) == ["Build 49, +27%"]
  expect tab.is_visible("5 runs of 5 builds, in 1 level stretch")
  expect tab.is_visible("No lasting slowdown of 5% or more stands out from the noise.")
}
