import ./helpers { day, ms, timed }

const filled = Entry { build: "12", card: "Aurora", scene: "Fog", timings: "4.1" }

test "timings may be separated and labeled in the usual ways" {
  text =
    each("4.1 4.25", " 4.1,  4.25, ", "4.1,4.25", "4.1ms; 4.25 MS", "4.1\t4.25\n", "4.1\u{a0}4.25")
  expect read_timings(text) == [ms(4.1), ms(4.25)]
}

test "a timing that can't be right, or could mean two things, is refused" {
  text = each(
    "",
    " , ",
    "ms",
    "0",
    "-4",
    "4.1.2",
    "60fps",
    "4 us",
    "nan",
    "inf",
    "1e300",
    "4,1",
    "1,234.5",
  )
  expect read_timings(text) fails Mistake { field: :timings, .. }
}

expect read_build(" #0042 ") == 42

test "a build is a whole number of up to fifteen digits" {
  build = each("", "-1", "1.5", "12a", "1000000000000000", "99999999999999999999999")
  expect Entry { ..filled, build }.read(Names {}, day(1)) fails Mistake { field: :build, .. }
}

test "a card and a scene are needed" {
  expect Entry { ..filled, card: " " }.read(Names {}, day(1)) fails Mistake { field: :card, .. }
  expect Entry { ..filled, scene: "" }.read(Names {}, day(1)) fails Mistake { field: :scene, .. }
}

test "a name takes a known spelling, but a similar card stays apart" {
  known: List<Text> = ["RTX 4070"]
  expect read_name(" rtx   4070 ", known, :card) == "RTX 4070"
  expect read_name("RTX 4070 Ti", known, :card) == "RTX 4070 Ti"
}

test "a run that's opened for editing reads back unchanged" (build: Build, timings: Timings) {
  run = Run { ..timed(build, [1.0]), timings }
  expect entry_of(run).read(Names {}, day(1)) == run
}
