import test_tabs { css, open_tab }
import ../rules/helpers { series }
import ./pages { add_run, fog_on_aurora, open_hunt, open_with, paste_builds }

with test_tabs

test "two runs in an empty notebook show a slowdown, and outlast a reload" {
  tab = open_with([], address: "/")
  tab.click("Add the first run")
  tab.type("Card", "Aurora")
  tab.type("Scene", "Fog & rain")
  tab.type("Build number", "200")
  tab.type("Timings in milliseconds", "6.0 6.1 5.9")
  tab.click("Save and add another")
  expect tab.value("Card") == "Aurora" and tab.value("Timings in milliseconds") == ""
  expect tab.is_focused("Build number")
  tab.type("Build number", "100")
  tab.type("Timings in milliseconds", "4.0, 4.1, 3.9")
  tab.press("enter")
  expect tab.is_visible("Saved build 100. It's fast. A slowdown may have begun in builds 101–200.")
  tab.reload()
  expect tab.texts(css("h1")) == ["Fog & rain on Aurora"]
  expect tab.texts(css(".step-label")) == ["+50%"]
}

test "a mistake is pointed out, and nothing is saved or lost" {
  tab = open_with(series([4.0]))
  add_run(tab, "20", "4.1 fast")
  expect tab.texts(css(".mistake")) == ["“fast” isn't a number of milliseconds."]
  expect tab.is_focused("Timings in milliseconds") and tab.value("Build number") == "20"
  expect tab.count(css(".run")) == 1
  tab.type("Timings in milliseconds", "4.1")
  expect tab.count(css(".mistake")) == 0
  tab.double_click("Save and add another")
  expect tab.count(css(".run")) == 2
}

test "a form that's canceled starts afresh" {
  tab = open_with(series([4.0]))
  add_run(tab, "soon", "4.1")
  tab.click("Cancel")
  tab.click("Add a run")
  expect tab.value("Build number") == "" and tab.count(css(".mistake")) == 0
}

test "a known card is offered, and is recognized in any case" {
  tab = open_with(series([4.0]))
  tab.click("Add a run")
  tab.type("Card", "AURORA")
  expect tab.texts(css("[role=option]")) == ["Aurora"]
  tab.press("escape")
  tab.type("Build number", "5")
  tab.type("Timings in milliseconds", "4")
  tab.click("Save")
  expect tab.is_visible("2 runs of 2 builds, in 1 level stretch")
}

test "two tabs that enter runs at once keep both" {
  first = open_with(series([4.0]))
  second = open_tab(fog_on_aurora)
  first.click("Add a run")
  first.type("Build number", "20")
  add_run(second, "30", "4.0")
  first.type("Timings in milliseconds", "4.0")
  first.click("Save")
  expect first.count(css(".run")) == 3 and second.count(css(".run")) == 3
}

test "a covered build that isn't listed gets a warning, and is still saved" {
  tab = open_hunt()
  tab.click("Add a run")
  for build in ["483099", "483100", "483400", "484871", "soon"] {
    tab.type("Build number", build)
    expect tab.count(css(".unlisted")) == 0
  }

  tab.type("Card", "Basalt")
  tab.type("Scene", "Rain")
  tab.type("Build number", "#483800")
  expect tab.texts(css(".unlisted"))
    == ["Build 483800 isn't in the build list, so it may be a typo. You can still save it."]
  tab.type("Timings in milliseconds", "7 7 7")
  tab.click("Save")
  expect tab.is_visible("Saved build 483800. It begins a new history.")
}

test "a build that the example suggests gets no warning" {
  tab = open_tab("/?scene=Volumetric fog&card=Aurora 780")
  paste_builds(tab, "1000\n1600")
  tab.back()
  tab.click("Enter timings for build 1258")
  expect tab.count(css(".unlisted")) == 0
  tab.type("Card", "Cinder")
  expect tab.count(css(".unlisted")) == 1
}
