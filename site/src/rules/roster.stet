// Follows each card while the page is open. A name can't do that, since it changes with a rename,
// and a card whose runs are all deleted leaves it free for another. So a card is known by the ids
// of its runs, and a rename shows as those runs moving to another name.
import unicode
import ./rename { Refusal, Rename, is_same_card }
import ./run { Run }

// A card stays the same through renames, and while it has no runs.
pub type Card { number: Int }

pub type Roster {
  // Each card's latest name.
  names: Map<Card, Text> = Map(),
  // The card of each run that has been seen, by id, even if it has been deleted since.
  cards: Map<Text, Card> = Map(),
  // All of the cards. Those that had runs most recently come last.
  by_recency: List<Card> = [],
  // The notebook's runs as they were when they were last noticed.
  seen: Map<Text, Run> = Map(),
  // The renames so far, for whatever holds a name and not a Card, such as the page's address.
  pub readonly renames: List<Rename> = [],
}

pub fn Roster.new() -> Roster { Roster {} }

fn Roster.is_called(self, card: Card, name: Str) -> Bool { is_same_card(@names[card], name) }

// The card that has this name, or else the last that had it.
pub fn Roster.card_called(self, name: Str) -> Card? {
  @by_recency.last_where(card => @is_called(card, name))
}

// Takes in the notebook's runs as they are now, whichever tab changed them.
pub fn Roster.notice(edit self, runs: Map<Text, Run>) {
  moves = @moves_in(runs)
  for move in moves {
    if @is_plain_rename(move, runs) {
      @renames.push(Rename { from: @names[move.card], to: move.to })
    }
  }

  groups = groups_in(runs)
  holders = @holders_of(groups, moves)
  for i, group in groups {
    card = holders[i] else Card { number: @names.size }
    @names[card] = group.name
    for id in group.ids { @cards[id] = card }
    @by_recency.retain(other => other != card)
    @by_recency.push(card)
  }

  @seen = runs
}

// Takes in a rename that this tab has made. The runs wouldn't show it if the card has none.
pub fn Roster.notice_rename(edit self, card: Card, to: Str, runs: Map<Text, Run>) {
  @renames.push(Rename { from: @names[card], to })
  @names[card] = to
  @seen = runs
}

// Takes in an edit that this tab has made. The run counts as a new one, or else moving a card's
// only run would pass for a rename.
pub fn Roster.notice_edit(edit self, id: Str, runs: Map<Text, Run>) {
  _ = @cards.swap_remove(id)
  @notice(runs)
}

// A run of this card has arrived under this name, from another name or from being deleted.
data Move { card: Card, to: Text }

fn Roster.moves_in(self, runs: Map<Text, Run>) -> List<Move> {
  var moves = List<Move>()
  for id, run in runs {
    if @seen.get(id)?.card == run.card { continue }
    move = Move { card: @cards.get(id) else continue, to: run.card }
    if not moves.has(move) { moves.push(move) }
  }

  moves
}

// Whether all of the card's runs that are left have made the move, to a name that was free. After
// any other move, the old name or the new one may mean another card, so a held name has to stay.
fn Roster.is_plain_rename(self, move: Move, runs: Map<Text, Run>) -> Bool {
  var has_moved = false
  for id, before in @seen {
    if @cards.get(id) != move.card { continue }
    now = runs.get(id) else continue
    if now.card != move.to { return false }
    if before.card != move.to { has_moved = true }
  }

  has_moved
    and (@is_called(move.card, move.to)
      or not @seen.any((_, run) => is_same_card(run.card, move.to)))
}

// The ids of the runs that have one name, in any case.
data Group { name: Text, ids: List<Text> = [] }

fn groups_in(runs: Map<Text, Run>) -> List<Group> {
  var groups = Map<Text, Group>()
  for id, run in runs {
    groups.get_or_insert(unicode.name_key(run.card), Group { name: run.card }).ids.push(id)
  }

  groups.values()
}

// The card that has each group's name now, or none where it's a new card.
fn Roster.holders_of(self, groups: [Group], moves: [Move]) -> List<Card?> {
  // A name stays with a card that has a run under it.
  var holders = groups.map(group => {
    group.ids.filter_map(id => @cards.get(id)).first_where(card => @is_called(card, group.name))
  })

  // Or else it goes to one whose runs have moved to it, and have left it no other name.
  for i, group in groups {
    if holders[i] is not none { continue }
    holders[i] = moves.first_where(
      move => is_same_card(move.to, group.name) and not holders.has(move.card)
    )?.card
  }

  // Or else its runs are new to it. They're on the last card of that name, if that's still free.
  for i, group in groups {
    if holders[i] is not none { continue }
    holders[i] =
      @by_recency.last_where(card => @is_called(card, group.name) and not holders.has(card))
  }

  holders
}

// The name by which an Undo can reach this card and no other. It fails while another card has it.
pub fn Roster.name_of(self, card: Card, runs: Map<Text, Run>) -> Text {
  spec is_taken = any id, run in runs { @is_called(card, run.card) and @cards.get(id) != card }
  claim fails == is_taken
  claim if succeeds {
    every id, run in runs {
      if is_same_card(result, run.card) { @cards.get(id) == card }
    }
  }

  for id, run in runs {
    if @is_called(card, run.card) and @cards.get(id) != card {
      fail Refusal {
        message: "Another card is called {run.card} now, and timings from different cards are "
          + "never pooled.",
      }
    }
  }

  @names[card]
}
