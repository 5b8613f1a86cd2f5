// An entry is a run as a person types it. This file reads one, or says what's wrong with it.
import time
import unicode
import ./run { Build, Nanos, Run, Timings, nanos_per_ms }
import ./words

pub data Entry {
  build: Text = "",
  card: Text = "",
  scene: Text = "",
  timings: Text = "",
  note: Text = "",
}

pub type Field = build | card | scene | timings

pub data Mistake { field: Field, message: Text }

pub fn read_build(text: Str) -> Build? {
  digits = unicode.trim(text)
  Build.of(try (digits.strip_prefix("#") else digits).parse_digits(10))
}

fn bad_timing(message: Str) -> Mistake { Mistake { field: :timings, message } }

fn read_timing(word: Str) -> Nanos {
  number = word.strip_suffix("ms") else word
  amount = number.to_float() else fail bad_timing("“{word}” isn't a number of milliseconds.")
  if (amount * F64(nanos_per_ms)).round().to_int() is some(nanos)
      and Nanos.of(nanos) is some(timing) {
    return timing
  }

  fail bad_timing("“{word}” has to be more than zero, and at most an hour.")
}

// "4,1" could be one timing or two, and a wrong guess would go unnoticed. "4.1,4.2" is plain.
fn has_unclear_comma(word: Str) -> Bool {
  parts = word.split(',').list().filter(part => not part.is_empty())
  parts.size > 1 and parts[..parts.size - 1].any(part => part.parse_digits(10) is not none)
}

fn read_timings(text: Str) -> Timings {
  var timings = List<Nanos>()
  spaced = tidy(text.replace(";", " ")).lower_ascii()
  for word in spaced.words() {
    if has_unclear_comma(word) {
      fail bad_timing("“{word}” is unclear. Use a point for decimals, and a space between timings.")
    }

    for part in word.split(',') {
      if part != "" and part != "ms" { timings.push(read_timing(part)) }
    }
  }

  if timings.is_empty() { fail bad_timing("Enter at least one timing.") }
  timings
}

// Leaves one plain space between words.
pub fn tidy(text: Str) -> Text {
  var spaced = ""
  for char in unicode.trim(text).chars {
    spaced.push_char(if char.is_space() { ' ' } else { char })
  }

  spaced.words().list().join(" ")
}

// A name that differs from a known one only in case or spacing takes its spelling, so that a slip
// of the Shift key doesn't start a second history.
pub fn spelling_of(name: Str, known: [Text]) -> Text {
  if known.has(name) { return name }
  key = unicode.name_key(name)
  known.first_where(other => unicode.name_key(other) == key) else name
}

fn read_name(text: Str, known: [Text], field: Field) -> Text {
  name = tidy(text)
  if name.is_empty() { fail Mistake { field, message: "Name the {field.name}." } }
  spelling_of(name, known)
}

// The cards and scenes that the notebook knows.
pub data Names { cards: List<Text> = [], scenes: List<Text> = [] }

pub fn Names.learn(edit self, run: Run) {
  if not @cards.has(run.card) { @cards.push(run.card) }
  if not @scenes.has(run.scene) { @scenes.push(run.scene) }
}

pub fn names_in(runs: [Run]) -> Names {
  var names = Names {}
  for run in runs { names.learn(run) }
  names.cards.sort_by(unicode.name_key)
  names.scenes.sort_by(unicode.name_key)
  names
}

pub fn Entry.read(self, names: Names, entered: time.Date) -> Run {
  build = read_build(@build)
    else fail Mistake { field: :build, message: "A build is a whole number, such as 1240." }
  Run {
    build,
    card: read_name(@card, names.cards, :card),
    scene: read_name(@scene, names.scenes, :scene),
    timings: read_timings(@timings),
    entered,
    note: tidy(@note),
  }
}

// The entry that reads back as this run, for editing or exporting it.
pub fn entry_of(run: Run) -> Entry {
  timings = run.timings.map(words.exact_ms).join(" ")
  Entry { build: "{run.build}", card: run.card, scene: run.scene, timings, note: run.note }
}
