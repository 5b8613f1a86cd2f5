import test_tabs { css, open_tab }
import ../rules/helpers { timed }
import ./pages { open_with }

with test_tabs

test "a first visit shows the example, which stays away once it's removed" {
  tab = open_tab("/")
  expect tab.texts(css(".scene h2")) == ["Neon alley", "Ocean surface", "Volumetric fog"]
  expect tab.count(css(".tile")) == 9
  tab.click("Remove the example")
  tab.reload()
  expect tab.is_visible("Your notebook is empty")
  tab.click("Show the example")
  expect tab.count(css(".tile")) == 9
}

test "a tile leads to its history, whatever is in its names" {
  tab = open_with([timed(7, [4.0], card: "A&B #2 / 50%", scene: "Día + noche?")], address: "/")
  tab.click(css(".tile"))
  tab.reload()
  expect tab.texts(css("h1")) == ["Día + noche? on A&B #2 / 50%"]
  expect tab.is_visible("1 run of 1 build, in 1 level stretch")
  tab.click("All histories")
  expect tab.texts(css(".tile p")) == ["One build, at 4.00 ms"]
}
