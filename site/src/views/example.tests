// The made-up example, and what's left when it's removed.
import json
import test_tabs { css, open_tab, wait }
import ./pages { add_run, column, exported, fog_on_aurora, import_csv }

with test_tabs

test "a first visit shows the example, which stays away once it's removed" {
  tab = open_tab("/")
  expect tab.texts(css(".scene h2")) == ["Neon alley", "Ocean surface", "Volumetric fog"]
  expect tab.count(css(".tile")) == 9
  tab.click("Remove the example")
  tab.reload()
  expect tab.is_visible("Your notebook is empty")
  tab.click("Show the example")
  expect tab.count(css(".tile")) == 9
}

test "a slowdown in the example is hunted down, and only typed runs outlast the example" {
  tab = open_tab("/?scene=Volumetric fog&card=Basalt X2")
  for _ in 0..8 {
    if tab.is_visible(css("button", text: "Simulate")) { tab.click("Simulate") }
    wait(10s)
  }

  expect tab.texts(css(".advice > :not(p)")) == ["It began in", "1243"]
  add_run(tab, "1600", "7 7 7")
  tab.click("Edit build 1500")
  tab.click("Save")
  tab.click("Remove the example")
  expect column(tab, 1) == ["1600", "1500"]
}

test "a build that was skipped in the example is forgotten with it" {
  tab = open_tab("/?scene=Volumetric fog&card=Aurora 780")
  tab.click("Skip build 1258")
  tab.click("Remove the example")
  add_run(tab, "1257", "4 4 4")
  add_run(tab, "1259", "6 6 6")
  expect tab.texts(css(".advice strong")) == ["1258"]
}

test "a build that was skipped in one's own hunt outlasts the example" {
  tab = open_tab("/?scene=Fog&card=Aurora")
  add_run(tab, "20", "4 4 4")
  add_run(tab, "30", "4.5 4.5 4.5")
  tab.click("Skip build 25")
  tab.type("Smallest step", "20%")
  tab.click("Remove the example")
  tab.type("Smallest step", "5%")
  expect tab.texts(css(".advice strong")) == ["24"]
}

// The first three make something that could be lost or left behind.
type Deed = skip_own | skip_in_example | edit_example | narrow_own | hide_steps

test "the example takes its own skips with it, and nothing of the person's" {
  set_time_limit(2m)
  deeds = [Deed.all[each(0..3)], Deed.all[each(0..5)]]
  (own, example) = (fog_on_aurora, "/?scene=Volumetric fog&card=Basalt X2")
  tab = open_tab(own)
  add_run(tab, "100", "4 4 4")
  add_run(tab, "900", "4.5 4.5 4.5")
  var own_skips = List<Int>()
  for deed in deeds {
    tab.visit(if deed is :skip_in_example | :edit_example { example } else { own })
    next = tab.texts(css(".advice .next")).first() else continue
    match deed {
      :skip_own | :skip_in_example => tab.click("Skip build {next}")
      :narrow_own => add_run(tab, next, "4 4 4")
      :edit_example => {
        tab.click("Edit build 1500")
        tab.click("Save")
      }
      :hide_steps => tab.type("Smallest step", "20%")
    }

    if deed == :skip_own { own_skips.push(next.to_int() else panic("not a build")) }
  }

  backup = exported(tab)
  tab.click("Remove the example")
  expect exported(tab) == backup
  expect (tab.stored(:local, "settings") else "").contains(`"skipped":` + json.encode(own_skips))

  restored = open_tab("/", browser: "laptop")
  import_csv(restored, backup)
  restored.click("Remove the example")
  expect exported(restored) == backup
}
