// Follows the notebook's cards in this tab. The roster hears of every change to the runs, and the
// changes that it has to be told about, or asked about, are made here.
import ./notebook
import ./rules/example
import ./rules/rename { Rename, is_among, is_same_card }
import ./rules/roster { Card, Roster }
import ./rules/run { Run }

var roster = Roster()

live example_cards: List<Text> = if notebook.has_example { example.cards() } else { [] }

task keep_roster {
  restart on notebook.runs_by_id

  @roster.notice(notebook.runs_by_id)
}

// An Undo holds on to this, since the name may be another card's by the time that it's pressed.
pub fn card_called(name: Str) -> Card {
  @roster.card_called(name) else panic("no run has been on that card")
}

// Tells of each rename, so that a name that's held outside the runs can follow it.
pub helper watch_renames(on.rename: Rename) {
  var heard = @roster.renames.size

  task pass_on {
    restart on @roster.renames.size

    for change in copy @roster.renames[@heard..] { on.rename(change) }
    @heard = @roster.renames.size
  }
}

pub fn can_rename(name: Str) -> Bool { not is_among(name, @example_cards) }

// Makes a rename, or undoes one, and returns how many runs the card has. Nothing waits between the
// writes, so all are saved or none.
pub fn rename_card(card: Card, to: Str) -> ignorable Int {
  // This is read once, since reading it after each write would copy all of the runs each time.
  before = copy notebook.runs_by_id
  renamed = Rename { from: @roster.name_of(card, before), to }.apply(before, @example_cards)
  for id, run in renamed {
    if before.get(id) != run { notebook.put(id, run) }
  }

  @roster.notice_rename(card, to, notebook.runs_by_id)
  renamed.count((_, run) => run.card == to)
}

// Saves an edit, which may move the run to another card.
pub fn revise_run(id: Str, run: Run) {
  notebook.revise(id, run)
  if notebook.runs_by_id.has(id) { @roster.notice_edit(id, notebook.runs_by_id) }
}

// Puts a run back on the card that it was removed from, unless another card has that one's name.
pub fn restore_run(id: Str, run: Run, card: Card) {
  name = @roster.name_of(card, notebook.runs_by_id)

  // A card that was saved with two spellings has a history under each, and the roster knows only
  // one of them. So a run keeps its own while that's still in use, and goes back to its history.
  keeps_spelling = is_same_card(name, run.card) and notebook.names.cards.has(run.card)
  notebook.put(id, if keeps_spelling { run } else { Run { ..run, card: name } })
}
