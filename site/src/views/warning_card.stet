// The findings that warn of a slowdown, but have no range to narrow.
import ../rules/rise { Rise }
import ../rules/spells { Spell }
import ../rules/words

pub view SpellCard(spell: Spell) {
  <WarningCard kind="spell" title={words.spell(spell)}>
    "Every timing here is slow, but they don't settle a new level. "
    "Time build {spell.first} again, to see whether it's real."
  </WarningCard>
}

pub view RiseCard(rise: Rise) {
  <WarningCard kind="rise" title={words.rise(rise)}>
    "Every build from {rise.first_later} on is slower than every build before it, but the timings "
    "don't settle a step. Time builds {rise.last_earlier} and {rise.first_later} again."
  </WarningCard>
}

view WarningCard(kind: Literal, title: Str, children: view()) {
  <article class="panel {kind}"><h3>{title}</h3><p class="muted">children()</p></article>
}
