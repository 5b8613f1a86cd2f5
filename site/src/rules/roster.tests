import random
import ./helpers { runs_on, timed }

// The notebook with these cards' runs, written as "A A - B".
fn state(cards: Str) -> Map<Text, Run> { runs_on(cards.words().list().map(it => "{it}")) }

// The name that run 0 would come back under, after the notebook has been in each of these states.
fn name_after(states: Str) -> Text {
  var roster = Roster(), runs = Map<Text, Run>()
  for cards in states.split(',') {
    runs = state(cards)
    roster.notice(runs)
  }

  roster.name_of(roster.cards["0"], runs) catch _ { "refused" }
}

test name_after {
  "A A, - A, - B, - D"        => "D"
  "A A, - A, - a"             => "a"
  "A B, - B, - A"             => "refused"
  "A B, - B, - a"             => "refused"
  "A B, - B, - A, - E"        => "A"
  "A B, - B, - A, - -"        => "A"
  // A new run is on the card that had its name last.
  "A B, - B, - B A, - B C"    => "C"
  "A B, - B, - A, - E, - E A" => "A"
  "A B, - B, - A, - -, - - A" => "refused"
  "A A, - A, - B, - B A"      => "B"
  // One run that's moved is no rename.
  "A B B, - B B, - A B"       => "A"
  "A A B, - A B, - B B"       => "A"
  // A tab may hear of several changes at once.
  "A A B, - A B, - - A"       => "refused"
  "A A B, - A B, - B A"       => "B"
}

test "a rename shows in the runs, and a run that's moved to another card isn't one" {
  (after, found) = each(
    ("A A B", ""),
    ("C C B", "A to C"),
    ("a a B", "A to a"),
    ("C C B C", "A to C"),
    ("C", "A to C"),
    ("C C D", "A to C, B to D"),
    ("C A B", ""),
    ("C D B", ""),
    ("A A A", ""),
    ("B B B", ""),
  )
  var roster = Roster()
  roster.notice(state("A A B"))
  roster.notice(state(after))
  expect roster.renames.map(it => "{it.from} to {it.to}").join(", ") == found
}

test "this tab's rename is told of once, and its edit of a card's only run isn't one" {
  var roster = Roster()
  roster.notice(state("A B"))
  roster.notice_rename(roster.cards["0"], "C", state("C B"))
  roster.notice(state("C B"))
  roster.notice_edit("1", state("C D"))
  expect roster.renames == [Rename { from: "A", to: "C" }]
}

test "a tab that misses some changes still never takes one card for another" (seed: u32) {
  var rng = random.new(seed), roster = Roster()
  var names: List<Text> = ["A", "B", "C"], runs = state("A B C A B C")
  roster.notice(runs)
  cards = names.map(name => roster.card_called(name) else panic("it has runs"))
  for _ in 0..30 {
    // Another tab deletes a run, brings one back, or renames a card, if that pools nothing.
    (run, name) = (rng.below(6), ["A", "B", "C", "D"][rng.below(4)])
    is_free = not runs.any((_, it) => it.card == name and it.build % 3 != run % 3)
    if rng.below(2) == 0 {
      _ = runs.swap_remove("{run}")
    } else if is_free {
      for mate in [run, (run + 3) % 6] {
        if mate == run or runs.has("{mate}") { runs["{mate}"] = timed(mate, [4.0], card: name) }
      }
    }

    if rng.below(2) == 0 { continue }
    roster.notice(runs)
    for i, card in cards {
      found = roster.name_of(card, runs) catch _ { continue }
      expect runs.all((_, it) => (it.card == found) == (it.build % 3 == i))
    }
  }
}
