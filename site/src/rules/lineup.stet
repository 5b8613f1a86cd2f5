// Lines up a slowdown's builds, from the last fast one to the first slow one, with what's known of
// each.
import ./analysis { Analysis }
import ./run { Build }
import ./slowdown { Slowdown }

pub type Mark = fast | slow | untested | next | unclear | skipped

// Builds that are side by side and have the same mark.
pub data Span { key first: Build, last: Build, mark: Mark }

pub fn Span.size(self) -> Int { @last - @first + 1 }

pub fn Span.label(self) -> Text {
  if @first == @last { "{@first}" } else { "{@first}–{@last}" }
}

pub fn lineup(slowdown: Slowdown, analysis: Analysis) -> List<Span> {
  suspects = slowdown.suspects
  var marks = Map<Build, Mark>()
  for build in analysis.skipped.filter(it => suspects.surrounds(it)) { marks[build] = :skipped }
  for build in analysis.history.builds().filter(it => suspects.surrounds(it)) {
    marks[build] = :unclear
  }

  if slowdown.next is some(next) { marks[next] = :next }
  marks[suspects.last_fast] = :fast
  marks[suspects.first_slow] = :slow

  var spans = List<Span>(), from: Int = suspects.last_fast
  for (build, mark) in marks.map((build, mark) => (build, mark)).sorted_by(it => it.0) {
    if from < build {
      spans.push(Span { first: from, last: build - 1, mark: :untested })
    }

    spans.push(Span { first: build, last: build, mark })
    from = build + 1
  }

  spans
}

// The builds that have any of these marks, as in "21–24, 26". It's none if there are none.
pub fn listing(spans: [Span], marks: [Mark]) -> Text? {
  var joined = List<Span>()
  for span in spans.filter(it => marks.has(it.mark)) {
    if joined.last() is some(last) and last.last + 1 == span.first {
      joined[joined.size - 1].last = span.last
    } else {
      joined.push(span)
    }
  }

  if joined.is_empty() { return none }
  joined.map(span => span.label()).join(", ")
}
