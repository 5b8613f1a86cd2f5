import router
import ../rules/history { Subject }

pub view HistoryLink(subject: Subject, children: view(), ...a) {
  <a href="?scene={subject.scene}&card={subject.card}" ...>children()</a>
}

pub view BuildsLink(children: view(), ...a) {<a href="/?screen=builds" ...>children()</a>}

// The history that's on the screen, if one is.
pub fn shown_subject() -> Subject? {
  Subject { scene: try router.query("scene"), card: try router.query("card") }
}

pub fn show_history(subject: Subject) {
  if shown_subject() != subject { router.push("/?scene={subject.scene}&card={subject.card}") }
}
