import ./helpers { findings_of, level_then, ms, timed }

fn uneven() -> Findings {
  runs = [timed(100, [4.0, 4.0]), timed(125, [4.0, 4.0, 400.0]), timed(200, [10.0, 10.0])]
  findings_of(runs)
}

test "builds are placed to scale, or evenly" {
  builds: List<Build> = [100, 125, 150, 200]
  expect builds.map(build => plot_of(uneven()).x(build)) == [2.0, 26.0, 50.0, 98.0]
  expect builds.map(build => plot_of(uneven(), spacing: :even).x(build)) == [2.0, 50.0, 66.0, 98.0]
  expect plot_of(uneven(), spacing: :even).build_ticks() == [100, 125, 200]
}

test "a wild timing is put on the edge, and doesn't stretch the chart" {
  plot = plot_of(uneven())
  expect (plot.low, plot.high) == (3_000_000, 11_000_000)
  expect [plot.y(ms(4.0)), plot.y(ms(10.0)), plot.y(ms(400.0))] == [87.5, 12.5, 0.0]
  expect plot.timing_ticks() == [4_000_000, 6_000_000, 8_000_000, 10_000_000]
}

test "a single timing is in the middle" {
  plot = plot_of(findings_of([timed(7, [4.0])]))
  expect (plot.x(7), plot.y(ms(4.0))) == (50.0, 50.0) and plot.build_ticks() == [7]
}

fn scale(later: Str) -> (Int, Int) {
  plot = plot_of(findings_of(level_then(later)))
  (plot.low, plot.high)
}

test "every spell stretches the scale to its medians, and a stray run that's in none doesn't" {
  expect scale("30: 9 10.5 12, 40: 14 16 180") == (2_000_000, 18_000_000)
  expect scale("30: 16, 40: 8, 50: 4 4 4, 60: 4 4 4, 70: 9 10 12") == (2_000_000, 18_000_000)
  expect scale("30: 14 16 18, 40: 4 4 4") == scale("40: 4 4 4")
  expect scale("30: 16") == scale("40: 4 4 4")
}
