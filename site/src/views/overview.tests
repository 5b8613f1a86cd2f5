import test_tabs { css, open_tab }

with test_tabs

test "a first visit shows the example, which stays away once it's removed" {
  tab = open_tab("/")
  expect tab.texts(css(".scene h2")) == ["Neon alley", "Ocean surface", "Volumetric fog"]
  expect tab.count(css(".tile")) == 9
  tab.click("Remove the example")
  tab.reload()
  expect tab.is_visible("Your notebook is empty")
  tab.click("Show the example")
  expect tab.count(css(".tile")) == 9
}
