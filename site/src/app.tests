import test_tabs { css, open_tab }
import ./views/pages { import_csv, tiles }

with test_tabs

const screens: List<Text> = ["/", "/?scene=Volumetric fog&card=Aurora 780", "/?screen=builds"]

test "each screen fits a phone" {
  tab = open_tab(screens[each(0..3)])
  tab.resize(360, 740)
  expect not tab.overflows_horizontally(css("html"))
}

test "a run's buttons don't overlap on a phone" {
  tab = open_tab(screens[1])
  tab.resize(360, 740)
  expect not tab.bounding_box("Edit build 1500").overlaps(tab.bounding_box("Delete build 1500"))
}

test "a history opens at its top" {
  tab = open_tab("/")
  tab.resize(360, 740)
  tab.click(css(".scene:last-child .tile:last-child"))
  expect tab.bounding_box(css(".back")).y > 0.0
}

test "random use breaks nothing" {
  set_time_limit(5m)
  open_tab(screens[each(0..3)]).run_random_steps(60)
}

test "README.md's hunt runs as it's shown, from a first visit" {
  tab = open_tab("/")
  tab.click("Remove the example")
  import_csv(tab, """
    build,card,scene,timings_ms
    100,Devkit,Fog,4.01 3.99 4.00
    200,Devkit,Fog,4.02 4.00 3.98
    300,Devkit,Fog,6.01 5.99 6.00
    400,Devkit,Fog,6.00 6.02 5.98
    """)
  expect tiles(tab) == ["Open", "+50% in builds 201–300"]
  expect tab.is_visible("+50%, 100 suspects") and tab.is_visible("Time 250")
  tab.click("Time build 250 of Fog on Devkit")
  tab.type("Timings in milliseconds", "6 6 6")
  tab.click("Save")
  expect tab.is_visible("Saved build 250. It's slow. That leaves builds 201–250 under suspicion.")
  for build in [225, 237, 243, 240, 241, 242] {
    tab.click("Enter timings for build {build}")
    tab.type("Timings in milliseconds", if build < 242 { "4 4 4" } else { "6 6 6" })
    tab.click("Save")
  }

  expect tab.texts(css(".slowdown .badge, .advice > :not(p)")) == ["Pinned", "It began in", "242"]
}
