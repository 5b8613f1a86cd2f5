import test_tabs { css }
import ../rules/helpers { series }
import ./pages { add_run, exported, open_with }

with test_tabs

test "the help opens and closes" {
  tab = open_with([])
  tab.click("How it works")
  expect tab.is_visible("Stretches and steps") and tab.is_visible("Slow spells")
  expect tab.is_visible("Rises") and tab.is_visible("The build list")
  tab.click("Close")
  expect not tab.is_visible("Stretches and steps")
}

test "a damaged run is reported, and the others still show" {
  tab = open_with(series([4.0, 4.0]))
  tab.store_file("runs/0", `{"build":10,"timings":[]}`.bytes)
  tab.reload()
  expect tab.is_visible("The findings leave out 1 saved run that couldn't be read.")
  expect tab.count(css(".run")) == 1
}

test "a run that can't be saved can still be exported" {
  tab = open_with([])
  tab.set_storage_full(true)
  add_run(tab, "7", "4.5")
  expect tab.is_visible("This browser isn't saving the notebook. Export it before you leave.")
  expect exported(tab).contains("7,Aurora,Fog,4.50,")
}
