import test_tabs { css, open_tab }

with test_tabs

const screens: List<Text> = ["/", "/?scene=Volumetric fog&card=Aurora 780", "/?screen=builds"]

test "each screen fits a phone" {
  tab = open_tab(screens[each(0..3)])
  tab.resize(360, 740)
  expect not tab.overflows_horizontally(css("html"))
}

test "a run's buttons don't overlap on a phone" {
  tab = open_tab(screens[1])
  tab.resize(360, 740)
  expect not tab.bounding_box("Edit build 1500").overlaps(tab.bounding_box("Delete build 1500"))
}

test "a history opens at its top" {
  tab = open_tab("/")
  tab.resize(360, 740)
  tab.click(css(".scene:last-child .tile:last-child"))
  expect tab.bounding_box(css(".back")).y > 0.0
}

test "random use breaks nothing" {
  set_time_limit(5m)
  open_tab(screens[each(0..3)]).run_random_steps(60)
}
