// Lines up the builds that exist from a slowdown's last fast one to its first slow one, with what's
// known of each.
import ./analysis { Analysis }
import ./existing { Existing }
import ./run { Build }
import ./slowdown { Slowdown }

// More builds than this, with gaps between them, are counted and not named.
const most_named = 10

pub type Mark = fast | slow | untested | next | unclear | skipped

// `size` builds that have the same mark, and no other build between them.
pub data Span { key first: Build, last: Build, size: Int = 1, mark: Mark }

fn Span.has_gaps(self) -> Bool { @size <= @last - @first }

pub fn Span.label(self) -> Text {
  if @has_gaps() {
    return "{@size.with_commas()} builds from {@first} to {@last}"
  }

  if @first == @last { "{@first}" } else { "{@first}–{@last}" }
}

fn Span.extend(edit self, next: Span) {
  @last = next.last
  @size += next.size
}

pub fn lineup(slowdown: Slowdown, analysis: Analysis) -> List<Span> {
  (suspects, existing) = (slowdown.suspects, analysis.existing)
  var marks = Map<Build, Mark>()
  for build in analysis.skipped.filter(it => suspects.surrounds(it)) { marks[build] = :skipped }
  for build in analysis.history.builds().filter(it => suspects.surrounds(it)) {
    marks[build] = :unclear
  }

  marks.retain((build, _) => existing.has(build))
  if slowdown.next is some(next) { marks[next] = :next }
  marks[suspects.last_fast] = :fast
  marks[suspects.first_slow] = :slow

  var spans = List<Span>(), from = existing.place_of(suspects.last_fast)
  for (build, mark) in marks.map((build, mark) => (build, mark)).sorted_by(it => it.0) {
    place = existing.place_of(build)
    if from < place {
      (first, last) = (existing.at(from), existing.at(place - 1))
      spans.push(Span { first, last, size: place - from, mark: :untested })
    }

    spans.push(Span { first: build, last: build, mark })
    from = place + 1
  }

  spans
}

// The builds that have any of these marks, as in "21–24, 26". It's none if there are none.
pub fn listing(spans: [Span], marks: [Mark], existing: Existing) -> Text? {
  var joined = List<Span>()
  for at, span in spans {
    if not marks.has(span.mark) { continue }
    if at > 0 and marks.has(spans[at - 1].mark) {
      joined[joined.size - 1].extend(span)
    } else {
      joined.push(span)
    }
  }

  if joined.is_empty() { return none }
  joined
    .flat_map(span => if span.size <= most_named { cut_at_gaps(span, existing) } else { [span] })
    .map(span => span.label())
    .join(", ")
}

fn cut_at_gaps(span: Span, existing: Existing) -> List<Span> {
  var parts = List<Span>()
  for build in existing.between(span.first, span.last) {
    part = Span { first: build, last: build, mark: span.mark }
    if parts.last() is some(last) and last.last + 1 == build {
      parts[parts.size - 1].extend(part)
    } else {
      parts.push(part)
    }
  }

  parts
}
