// The button and the dialog that rename a card.
import icons { Icon }
import widgets/dialog
import widgets/toasts
import ../cards
import ../rules/entry { tidy }
import ../rules/rename { Rename }
import ../rules/roster { Card }
import ./refusals { show_refusal }

action offer_undo(change: Rename, renamed: Card, count: Int) {
  overlap if running

  message = "Renamed {count.with_noun("run", "runs")} to {change.to}."

  // The usual ten seconds are too short to add a run and then think again.
  if not await toasts.show_with_button(message, "Undo", duration: 1m) { return }
  cards.rename_card(renamed, change.from) catch refusal {
    return show_refusal("The rename wasn't undone.", refusal.message)
  }
}

pub view RenameButton(card: Str) {
  var is_open = false

  <button class="ghost small" on.click={@is_open = true}>
    <Icon name={icons.pencil}/>"Rename card"
  </button>
  if @is_open { <RenameDialog card={card} on.close={@is_open = false}/> }
}

view RenameDialog(card: Str, on.close) {
  var typed: Text = card
  var mistake: Text? = none

  fn save() {
    change = Rename { from: card, to: tidy(@typed) }
    if change.to == card { return on.close() }
    renamed = cards.card_called(card)
    count = cards.rename_card(renamed, change.to) catch refusal {
      @mistake = refusal.message
      return Window.focus("new-name")
    }

    on.close()
    offer_undo(change, renamed, count)
  }

  <dialog.AlertDialog aria-labelledby="rename-title" on.close={on.close()}>
    <h2 id="rename-title">"Rename this card"</h2>
    <form autocomplete="off" on.submit={save()} on.input={@mistake = none}>
      <div class="labeled">
        <label for="new-name">"Card name"</label>
        <input id="new-name" aria-invalid={@mistake is not none} value={edit @typed}/>
        if @mistake is some(message) { <small class="mistake" role="alert">{message}</small> }
        <small>"All of its runs take the new name, in every scene."</small>
      </div>
      <footer>
        <button type="button" class="ghost" on.click={on.close()}>"Cancel"</button>
        <button class="primary">"Save"</button>
      </footer>
    </form>
  </dialog.AlertDialog>
}
