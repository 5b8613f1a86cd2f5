// The builds that a team says it has made, and that list as text.
import json { Json }
import ./entry { read_build, tidy }
import ./run { Build }

// A build with no description has an empty one.
pub data BuildList { descriptions: Map<Build, Text> = Map() }

pub BuildList is Json

pub data Listed { key build: Build, description: Text }

pub data BadLine { message: Text }

fn BuildList.enter(edit self, build: Build, description: Str) {
  if description != "" or not @descriptions.has(build) { @descriptions[build] = description }
}

// Several builds on one line would otherwise be read as one, and the rest would be cleared of
// suspicion.
fn is_only_builds(description: Str) -> Bool {
  words = description.replace(",", " ").replace(";", " ").words().list().map(read_build)
  not words.is_empty() and words.all(build => build is not none)
}

// Returns the list with the text's builds added. If any line is bad, the whole text is refused.
pub fn BuildList.adding(self, text: Str) -> BuildList {
  claim if succeeds {
    every build, description in @descriptions {
      result.descriptions.get(build) is some(now) and (now != "" or description == "")
    }
  }

  var list = self
  for at, line in text.replace("\r\n", "\n").replace("\r", "\n").lines() {
    spaced = tidy(line)
    if spaced.is_empty() { continue }
    (number, rest) = spaced.cut(' ')
    build = read_build(number) else fail BadLine {
      message: "Line {at + 1}: Begin with a build's whole number, as in “1240 Fog: blue noise”.",
    }

    description = rest else ""
    if is_only_builds(description) {
      fail BadLine { message: "Line {at + 1}: Put each build on a line of its own." }
    }

    list.enter(build, description)
  }

  list
}

pub fn BuildList.without(self, build: Build) -> BuildList {
  BuildList { descriptions: @descriptions.filter((other, _) => other != build) }
}

// Reverses the change from `before` to `after`, and keeps whatever has been done since.
pub fn BuildList.undoing(self, before: BuildList, after: BuildList) -> BuildList {
  claim every build: Build {
    (then, left) = (before.descriptions.get(build), after.descriptions.get(build))
    now = @descriptions.get(build)
    (if now == left { result.descriptions.get(build) == then })
      and (if then == left { result.descriptions.get(build) == now })
  }

  var kept = @descriptions.filter((build, now) => {
    before.descriptions.has(build) or after.descriptions.get(build) != now
  })

  for build, then in before.descriptions {
    (left, now) = (after.descriptions.get(build), @descriptions.get(build))

    // A build that has been listed again with no description gets its old one back too.
    if then != left and (now == left or now == "") { kept[build] = then }
  }

  BuildList { descriptions: kept }
}

// The listed builds that are `wanted`, in order.
pub fn BuildList.select(self, wanted: fn(Build) -> Bool) -> List<Listed> {
  var found = List<Listed>()
  for build, description in @descriptions {
    if wanted(build) { found.push(Listed { build, description }) }
  }

  found.sorted_by(it => it.build)
}

// A line for each build, in order, which `adding` reads back.
pub fn BuildList.text(self) -> Text {
  @select(_ => true)
    .map(it => if it.description == "" { "{it.build}\n" } else { "{it.build} {it.description}\n" })
    .join("")
}
