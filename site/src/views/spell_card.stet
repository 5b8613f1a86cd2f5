// One slow spell, which has no range to narrow.
import ../rules/spells { Spell }
import ../rules/words

pub view SpellCard(spell: Spell) {
  <article class="panel spell">
    <h3>{words.spell(spell)}</h3>
    <p class="muted">
      "Every timing here is slow, but they don't settle a new level. "
      "Time build {spell.first} again, to see whether it's real."
    </p>
  </article>
}
