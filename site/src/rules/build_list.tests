fn list(text: Str) -> BuildList { BuildList {}.adding(text) }

expect list("").text() == ""

expect list("30\tFog:  noise \r\n\r\n  #9\r20\u{a0}Sky 2\n").text()
  == "9\n20 Sky 2\n30 Fog: noise\n"

expect list("\u{feff}999999999999999 2.0\n0 64 steps").text() == "0 64 steps\n999999999999999 2.0\n"

test "a later description replaces an earlier one, and a line with none keeps it" {
  expect list("1 a\n2 b\n3").adding("1 c\n2\n3 d\n4 e\n4\n5 f\n05 g").text()
    == "1 c\n2 b\n3 d\n4 e\n5 g\n"
}

test "a line that doesn't begin with a build is refused by its number" {
  line = each("48x500", "483,500 Fog", "-5", "4.5", "Fog 7", "7: Fog", "1000000000000000", "# 7")
  expect list("483300\n\n{line}\n483400") fails BadLine {
    message: "Line 3: Begin with a build's whole number, as in “1240 Fog: blue noise”.",
  }
}

test "a description that's only more builds is refused" {
  line = each("483500 483600", "483500\t#483600 7", "483500 483600, 483700")
  expect list(line) fails BadLine { message: "Line 1: Put each build on a line of its own." }
}

test "undoing a change keeps what has been done since" {
  before = list("1 a\n2 b\n3 c")
  added = before.adding("1 x\n2 y\n4\n5")
  expect added.adding("2 z\n5 e\n6").without(3).undoing(before, added).text()
    == "1 a\n2 z\n5 e\n6\n"
  expect list("1\n2 z\n7").undoing(before, BuildList {}).text() == "1 a\n2 z\n3 c\n7\n"
}

test "whatever is accepted is exported as text that reads back the same, and can be undone" (
  lines: List<(u8, Text)>,
) {
  var grown = BuildList {}
  for (build, description) in lines {
    next = grown.adding("{build} {description}") catch _ { continue }
    expect next.descriptions.has(build) and next.undoing(grown, next) == grown
    grown = next
  }

  expect list(grown.text()) == grown
}
