import ../rules/history { Subject }

pub view HistoryLink(subject: Subject, children: view(), ...a) {
  <a href="?scene={subject.scene}&card={subject.card}" ...>children()</a>
}
