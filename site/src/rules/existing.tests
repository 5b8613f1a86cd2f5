const gappy = Existing([26, 10, 24, 20, 24])

expect gappy.between(8, 28) == [8, 9, 10, 20, 24, 26, 27, 28]
expect gappy.including([22, 5, 24, 99]).between(8, 28) == [8, 9, 10, 20, 22, 24, 26, 27, 28]
expect gappy.count(0, 999_999_999_999_999) == 1_000_000_000_000_000 - 13
expect every_number.including([5, 9]).between(4, 7) == [4, 5, 6, 7]

type Small = Int where 0 <= it <= 30

test "the builds that exist are the listed, the timed, and those that aren't covered" (
  listed: List<Small>,
  timed: List<Small>,
  first: Small,
) {
  existing = Existing(listed.map(it => Build(it))).including(timed.map(it => Build(it)))
  var expected = List<Build>()
  for build in first..=35 {
    is_covered = listed.any(it => it <= build) and listed.any(it => it >= build)
    exists = not is_covered or (listed + timed).any(it => it == build)
    expect existing.covers(build) == is_covered and existing.has(build) == exists
    if exists { expected.push(build) }
    expect existing.between(first, build) == expected
  }
}
