import ./helpers { runs_on }

fn renamed(cards: [Text], from: Str, to: Str, example_cards: [Text] = []) -> Map<Text, Run> {
  Rename { from, to }.apply(runs_on(cards), example_cards)
}

test "a rename takes every spelling of its card, and no card with a longer name" {
  to = each("Radeon", "KIT", "Kit 3")
  expect renamed(["Kit", "Kit 2", "kit", "Kit"], "Kit", to) == runs_on([to, "Kit 2", to, to])
}

test "a name that's blank, or another card's in any case, is refused" {
  to = each("", "Süd", "SÜD", "Su\u{308}d")
  expect renamed(["Kit", "Süd"], "Kit", to) fails Refusal { .. }
}

test "the example's cards keep their names to themselves, even one that has lost its runs" {
  (from, to) = each(("Aurora", "Radeon"), ("Aurora", "AURORA"), ("Kit", "basalt"))
  expect renamed(["Kit", "Aurora"], from, to, example_cards: ["Aurora", "Basalt"]) fails Refusal {
    ..,
  }

  expect renamed(["Kit", "Aurora"], from, to).any((_, run) => run.card == to)
}
