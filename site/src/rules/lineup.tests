import ./helpers { history_of, level_then }

fn untested(later: Str, listed: [Build], skipped: [Build] = []) -> Text? {
  analysis = Analysis(history_of(level_then(later)), 5, skipped, known: Existing(listed))
  spans = lineup(analysis.slowdowns[0], analysis)
  listing(spans, [:untested, :next, :skipped], analysis.existing)
}

const slow = "30: 6 6 6, 40: 6 6 6"

expect untested(slow, []) == "21–29"
expect untested(slow, [10, 20, 24, 26], skipped: [22, 27]) == "24, 26–29"
expect untested("25: 9 9 9, {slow}", [20, 22, 24, 26, 30]) == "22, 24, 26"
expect untested(slow, [20, 30]) is none

test "more than ten builds with gaps between them are counted" {
  far = "900: 6 6 6, 999: 6 6 6"
  listed = List.filled_by(11, i => Build(30 + 10 * i))
  expect untested(far, listed[..10] + [20, 900]) == "30, 40, 50, 60, 70, 80, 90, 100, 110, 120"
  expect untested(far, listed + [20, 900]) == "11 builds from 30 to 130"
}
