// A slowdown's suspects that are in the build list, with what each one changed.
import ../notebook
import ../rules/build_list { Listed }
import ../rules/history { Subject }
import ../rules/suspects { Suspects }

const most_unfolded = 10

pub view ListedSuspects(suspects: Suspects, subject: Subject) {
  live listed = notebook.listed_suspects(suspects, subject)

  if @listed.size > most_unfolded {
    <details>
      <summary>{@listed.size.with_noun("listed suspect", "listed suspects")}</summary>
      <ul class="listed long" aria-label="Listed suspects" tabindex="0">
        for suspect in @listed row_height 24 { <Suspect suspect={suspect}/> }
      </ul>
    </details>
  } else if not @listed.is_empty() {
    <ul class="listed" aria-label="Listed suspects">
      for suspect in @listed { <Suspect suspect={suspect}/> }
    </ul>
  }
}

view Suspect(suspect: Listed) {
  <li class="suspect"><b>"{suspect.build}"</b> " " <span>{suspect.description}</span></li>
}
