import router
import ../rules/history { Subject }
import ../rules/rename { Rename }

pub view HistoryLink(subject: Subject, children: view(), ...a) {
  <a href="?scene={subject.scene}&card={subject.card}" ...>children()</a>
}

pub view BuildsLink(children: view(), ...a) {<a href="/?screen=builds" ...>children()</a>}

// The history that's on the screen, if one is.
pub fn shown_subject() -> Subject? {
  Subject { scene: try router.query("scene"), card: try router.query("card") }
}

fn address_of(subject: Subject) -> Href { "/?scene={subject.scene}&card={subject.card}" }

pub fn show_history(subject: Subject) {
  if shown_subject() != subject { router.push(address_of(subject)) }
}

// Keeps the history that's on the screen there. Its old address is dropped, as it has no runs now.
pub fn follow(change: Rename) {
  shown = shown_subject() else return
  card = change.name_for(shown.card)
  if card != shown.card { router.replace(address_of(Subject { ..shown, card })) }
}
