// A rise, which has no range to narrow.
import ../rules/rise { Rise }
import ../rules/words

pub view RiseCard(rise: Rise) {
  <article class="panel rise">
    <h3>{words.rise(rise)}</h3>
    <p class="muted">
      "Every build from {rise.first_later} on is slower than every build before it, but the timings "
      "don't settle a step. Time builds {rise.last_earlier} and {rise.first_later} again."
    </p>
  </article>
}
