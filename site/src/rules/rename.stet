// Gives a card a new name, on all of its runs at once.
import unicode
import ./run { Run }

pub data Rename { from: Text, to: Text }

pub data Refusal { message: Text }

pub fn is_same_card(one: Str, other: Str) -> Bool {
  unicode.name_key(one) == unicode.name_key(other)
}

pub fn is_among(card: Str, cards: [Text]) -> Bool { cards.any(other => is_same_card(other, card)) }

// What a card is called after the rename.
pub fn Rename.name_for(self, card: Str) -> Text {
  if is_same_card(card, @from) { @to } else { card }
}

// Returns all of the notebook's runs, by id, as they are after the rename. `example_cards` is empty
// unless the example is showing. An Undo is a rename too.
pub fn Rename.apply(self, runs: Map<Text, Run>, example_cards: [Text]) -> Map<Text, Run> {
  spec is_taken = any _, run in runs {
    is_same_card(run.card, @to) and not is_same_card(run.card, @from)
  }

  spec touches_example = any card in example_cards {
    is_same_card(card, @from) or is_same_card(card, @to)
  }

  claim fails == (@to == "" or is_taken or touches_example)

  // No run is lost or doubled, and nothing changes but the name on this card's runs.
  claim if succeeds { result.size == runs.size }
  claim if succeeds {
    every id, run in runs {
      result.get(id) == if is_same_card(run.card, @from) { Run { ..run, card: @to } } else { run }
    }
  }

  // The card is left with one spelling, and no card is split or pooled with another.
  claim if succeeds {
    every _, run in result {
      if is_same_card(run.card, @to) { run.card == @to }
    }
  }

  claim if succeeds {
    every i, one in runs {
      every j, other in runs {
        result.get(i) is some(one_now)
          and result.get(j) is some(other_now)
          and is_same_card(one_now.card, other_now.card) == is_same_card(one.card, other.card)
      }
    }
  }

  if is_among(@from, example_cards) {
    fail Refusal { message: "The example's cards can't be renamed." }
  }

  if @to == "" { fail Refusal { message: "Name the card." } }
  if is_among(@to, example_cards) {
    fail Refusal {
      message: "One of the example's cards is called {@to}. Remove the example first.",
    }
  }

  if not is_same_card(@from, @to) and runs.any((_, run) => is_same_card(run.card, @to)) {
    fail Refusal {
      message: "Another card is called {@to}, and timings from different cards are never pooled.",
    }
  }

  var renamed = Map<Text, Run>()
  for id, run in runs { renamed[id] = Run { ..run, card: @name_for(run.card) } }
  renamed
}
