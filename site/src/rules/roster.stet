// Tells the cards apart while the page is open, so that an Undo finds the one that it's about. A
// name can't, since a card whose runs are all deleted leaves its name free for another.
import unicode
import ./rename { Refusal, is_same_card }
import ./run { Run }

// A card stays the same through renames, and while it has no runs.
pub type Card { number: Int }

pub type Roster {
  // Each card's latest name.
  names: Map<Card, Text> = Map(),
  // The card of each run that has been seen, by id, even if it has been deleted since.
  cards: Map<Text, Card> = Map(),
  // All of the cards. Those that had runs most recently come last.
  by_recency: List<Card> = [],
}

pub fn Roster.new() -> Roster { Roster {} }

// The ids of the runs that have one name, in any case.
data Group { name: Text, ids: List<Text> = [] }

fn groups_in(runs: Map<Text, Run>) -> List<Group> {
  var groups = Map<Text, Group>()
  for id, run in runs {
    groups.get_or_insert(unicode.name_key(run.card), Group { name: run.card }).ids.push(id)
  }

  groups.values()
}

fn Roster.is_called(self, card: Card, name: Str) -> Bool { is_same_card(@names[card], name) }

// The card that has this name, or else the last that had it.
pub fn Roster.card_called(self, name: Str) -> Card? {
  @by_recency.last_where(card => @is_called(card, name))
}

// Takes in the notebook's runs as they are now, whichever tab changed them.
pub fn Roster.notice(edit self, runs: Map<Text, Run>) {
  groups = groups_in(runs)
  former = groups.map(group => group.ids.filter_map(id => @cards.get(id)))

  // A name stays with a card that has a run under it.
  var holders = List.filled_by(groups.size, i => {
    former[i].first_where(card => @is_called(card, groups[i].name))
  })

  // Or else it goes to one whose runs have left their old name for it, which is a rename.
  for i in 0..groups.size {
    if holders[i] is none {
      holders[i] = former[i].first_where(card => not holders.has(card))
    }
  }

  // Or else its runs are new to it. They're on the last card of that name, if that's still free.
  for i, group in groups {
    if holders[i] is not none { continue }
    holders[i] =
      @by_recency.last_where(card => @is_called(card, group.name) and not holders.has(card))
  }

  for i, group in groups {
    card = holders[i] else Card { number: @names.size }
    @rename(card, group.name)
    for id in group.ids { @cards[id] = card }
    @by_recency.retain(other => other != card)
    @by_recency.push(card)
  }
}

// This is needed only for a card with no runs, whose rename doesn't show.
pub fn Roster.rename(edit self, card: Card, name: Str) { @names[card] = name }

// An edited run counts as a new one, so that moving it isn't taken for a rename.
pub fn Roster.notice_edit(edit self, id: Str, runs: Map<Text, Run>) {
  _ = @cards.swap_remove(id)
  @notice(runs)
}

// The name by which an Undo can reach this card and no other. It fails while another card has it.
pub fn Roster.name_of(self, card: Card, runs: Map<Text, Run>) -> Text {
  spec is_taken = any id, run in runs { @is_called(card, run.card) and @cards.get(id) != card }
  claim fails == is_taken
  claim if succeeds {
    every id, run in runs {
      if is_same_card(result, run.card) { @cards.get(id) == card }
    }
  }

  for id, run in runs {
    if @is_called(card, run.card) and @cards.get(id) != card {
      fail Refusal {
        message: "Another card is called {run.card} now, and timings from different cards are "
          + "never pooled.",
      }
    }
  }

  @names[card]
}
