import test_tabs { BrowserTab, css }
import ../rules/helpers { level_then, series, timed }
import ./pages { open_with }

with test_tabs

// The chart runs from 3 ms up to 11 ms, and from build 100 at 2% to build 200 at 98%.
fn open_step() -> BrowserTab {
  open_with([
    timed(200, [10.0, 10.0]),
    timed(100, [4.0, 4.0]),
    timed(150, [10.0, 10.0]),
    timed(125, [4.0, 400.0, 4.0]),
    timed(140, [7.0, 7.0], card: "Basalt"),
  ])
}

fn place(tab: BrowserTab, selector: Str, attributes: [Str]) -> Text {
  attributes.map(name => tab.attribute(css(selector), name) else "missing").join(" ")
}

test "the levels, the step and the suspects are drawn where they belong" {
  tab = open_step()
  expect tab.is_visible("4 runs of 4 builds, in 2 level stretches")
  expect place(tab, ".riser + .level", ["x1", "x2", "y1", "y2"]) == "2.00% 26.00% 87.50% 87.50%"
  expect place(tab, ".level + .level", ["x1", "x2", "y1", "y2"]) == "50.00% 98.00% 12.50% 12.50%"
  expect place(tab, ".riser.up", ["x1", "x2", "y1", "y2"]) == "26.00% 50.00% 87.50% 12.50%"
  expect place(tab, ".band.is-open", ["x", "width"]) == "26.00% 24.00%"
  expect place(tab, ".suggestion", ["x", "data-tip"]) == "37.52% Time build 137 next"
  expect tab.texts(css(".step-label")) == ["+150%"]
  expect tab.texts(css(".timing-axis text")) == ["4.00 ms", "6.00 ms", "8.00 ms", "10.00 ms"]
}

test "each timing is marked, and the builds can be spaced evenly" {
  tab = open_step()
  median = `[data-tip="Build 125: 4.00, 400.00, 4.00 ms"] .median`
  expect tab.count(css(".timing")) == 8 and tab.texts(css(".off-chart")) == ["▲"]
  expect place(tab, median, ["cx", "cy"]) == "26.00% 87.50%"
  tab.click("Evenly spaced")
  expect place(tab, median, ["cx", "cy"]) == "34.00% 87.50%"
  expect tab.texts(css(".build-axis text")) == ["100", "125", "150", "200"]
}

test "a stray run is ringed, and makes no step" {
  tab = open_with(series([4.0, 4.0, 5.0, 4.0]))
  expect tab.attribute(css(".run.stray"), "data-tip") == "Build 30: 5.00, 4.99, 5.01 ms"
  expect tab.count(css(".level")) == 1 and tab.count(css(".band")) == 0
}

// This chart runs from 6 ms up to 14 ms.
test "a run is drawn at its median, and each timing at its own height on the axis" {
  tab = open_with([timed(1, [13.0, 7.0, 10.0])])
  expect place(tab, ".median", ["cy"]) == "50.00%"
  expect [1, 2].map(n => place(tab, ".timing:nth-child({n})", ["cy"])) == ["12.50%", "87.50%"]
  expect tab.attribute(css(".timing-axis text", text: "8.00 ms"), "y") == "75.00%"
  tab.click("All histories")
  expect place(tab, ".sparkline .dot", ["cy"]) == "50.00%"
}

test "a run is drawn at the median of its timings that aren't strays" {
  tab = open_with([timed(1, [10.0, 10.0, 40.0, 50.0, 60.0])])
  expect place(tab, ".median", ["cy"]) == "50.00%" and tab.count(css(".off-chart")) == 3
  tab.click("All histories")
  expect place(tab, ".sparkline .dot", ["cy"]) == "50.00%"
}

// This chart runs from 2 ms up to 18 ms.
test "a spell's medians are inside the scale, at their own heights" {
  tab = open_with(level_then("30: 9 10.5 12, 40: 14 16 18"))
  heights = [30, 40].map(build => place(tab, `[data-tip^="Build ` + "{build}\"] .median", ["cy"]))
  expect heights == ["46.88%", "12.50%"] and tab.count(css(".off-chart")) == 0
}
