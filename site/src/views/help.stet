import icons { Icon }
import widgets/dialog

pub view HelpButton() {
  var is_open = false

  <button class="ghost" aria-label="How it works" on.click={@is_open = true}>
    <Icon name={icons.book_open}/>
    <span class="wide-only">"How it works"</span>
  </button>
  if @is_open {
    <dialog.Sheet side={:right} aria-labelledby="help-title" on.close={@is_open = false}>
      <header class="row">
        <h2 id="help-title">"Reading the notebook"</h2>
        <button class="end" on.click={@is_open = false}>"Close"</button>
      </header>
      <Topics/>
    </dialog.Sheet>
  }
}

view Topic(title: Str, children: view()) {
  <div class="topic"><h3>{title}</h3><p>children()</p></div>
}

view Topics() {
  <Topic title="Runs and histories">
    "A run is a few timings of one build, and its median stands for it. Each card and scene has "
    "a history of its own, in order of build number."
  </Topic>
  <Topic title="Stretches and steps">
    "A stretch's level is that of its middle run. A step between two stretches has to stand out "
    "from the noise and reach the smallest step that you chose. One timing never makes a step, "
    "and a slowdown is unconfirmed until two runs agree on each side. It's pinned to one build "
    "only when two timings agree at each end of its range."
  </Topic>
  <Topic title="Strays">
    "A timing that no other agrees with, in its own run or a build nearby, counts toward no step. "
    "A run with other timings is judged by those, and the table strikes out its strays. "
    "A run that's far from its stretch is ringed on the chart, and narrows no range. If you think "
    "that it's real, time that build again. An uneven run, whose own timings are far apart, is left "
    "out if it would hide a step among runs of one timing."
  </Topic>
  <Topic title="Slow spells">
    "A build is oddly slow if all its runs are strays, and all its timings are at least the "
    "smallest step above its stretch. Two or more in a row are a slow spell, and so is the newest "
    "build alone, if it has two timings. A spell settles no new level, so it isn't a slowdown or "
    "in the tally, but it may be hiding one. “Check again” offers its first build."
  </Topic>
  <Topic title="Rises">
    "A build's time is the median of all its timings, strays included. A history has a rise if its "
    "builds split into earlier and later, two or more of each, with every later time at least 10% "
    "above every earlier one, or the smallest step if that's larger. If it has no slowdown or "
    "spell, the notebook warns of the rise, and “Check again” offers the build on each side of the "
    "widest gap. A rise isn't a step, and isn't in the tally."
  </Topic>
  <Topic title="Suspects">
    "A slowdown began after the last build that's clearly fast, and no later than the first that's "
    "clearly slow. The suspects are the builds there that exist, and the notebook suggests the "
    "untested one nearest the middle of them. Skip one that's broken or was never made, and it "
    "won't be suggested for any card or scene. Once nothing is left to suggest, “Check again” "
    "offers the unskipped suspects between the range's ends, unless the slowdown has recovered. If "
    "they're all skipped, and there's nothing else to time, “Time next” says that they're in the way."
  </Topic>
  <Topic title="Whether the speed came back">
    "A slowdown has recovered once a later stretch is less than a step above its old level. Failing "
    "that, if the history ends in two or more builds whose times are that fast, the speed may have "
    "come back, and “Check again” offers the first of them. The slowdown's status stays as it was."
  </Topic>
  <Topic title="The build list">
    "If your build numbers have gaps, paste the real ones under Builds, each with a description if "
    "you like. The list covers the numbers from its lowest build to its highest. There, a build "
    "exists only if it's listed or has a run on any card, so one that's missing from the middle "
    "isn't suspected. Outside that, every whole number counts. The example ignores the list."
  </Topic>
  <Topic title="Renaming a card">
    "“Rename card”, on a history's screen, gives a new name to all of the card's runs, in every "
    "scene. The old name isn't remembered, so a run that's later typed or imported under it starts "
    "a separate card. The example's cards can't be renamed. A deleted run can't be brought back "
    "while another card has been given its card's name."
  </Topic>
  <Topic title="Keeping and sharing">
    "The notebook is kept only in this browser, so export it now and then. An import adds the runs "
    "that you don't have yet, from a CSV file with the columns build, card, scene and timings_ms. "
    "The build list has its own export, under Builds."
  </Topic>
}
