# Shader Timing Notebook

A notebook of hand-entered graphics timings. It divides each history into level stretches, marks the steps between them, and names the builds where each slowdown could have begun. It runs in the browser, with no server. It's written in Stet, whose pages are experimental, and has been tried only in Chromium.

    stet run --watch    # serves it on this machine, and needs Node 22.15 or later
    stet test           # runs the tests, some of them in Chromium
    stet prove          # proves the claims
    stet release        # writes the site to site/dist

## Using it

- **Add a run:** a build number, a card, a scene and a few timings in milliseconds.
- **Open a history** to see its chart. Each slowdown shows its suspect builds, one to time next, whether the speed came back, and which other cards slowed in the same builds. Any **slow spell** is listed too: builds that are plainly slower, at no steady level. A history with neither may still warn of a **rise**, when all of its later builds are slower than all of its earlier ones. **Skip** a build that's broken or was never made.
- **Builds,** in the top bar, keeps the **build list**, for a team whose build numbers have gaps. Paste it or choose a text file, with a build number on each line, and optionally a description after spaces or a tab. A hunt then suspects only the builds that exist, and shows their descriptions. There you can also skip, unskip or remove a build, clear the list, or export it as text that reads back the same.
- **Rename card,** on a history's screen, gives a new name to every run on that card, in every scene.
- **With a spare machine,** pick its card under "Time next" on the first screen. **Check again** there offers builds that have been timed already: the first of each slow spell, the build on each side of a rise that the page warns of, and the build by which the speed may have come back. For a slowdown that has no suggestion and isn't Recovered, it offers each unskipped suspect between the ends, and the doubted build if it's unconfirmed. A build appears once per history. With nothing to offer for the chosen card, the panel says that skipped builds are in the way if such a slowdown still has several suspects, and otherwise that no range needs narrowing.
- **Export** the runs as CSV, since only this browser has them. **Import** adds those that you lack, from a file with the columns `build`, `card`, `scene` and `timings_ms`, and optionally `entered` and `note`.

A first visit shows a made-up example, where **Simulate** invents timings for the suggested build. Removing the example keeps any run that you typed, edited or imported. It forgets the builds that you skipped in its histories, unless one is in a range of your own.

## The rules, and what's proved

The rules use three terms:

- A **stray timing** is at least 10% from every other timing of its run, and at least the smallest step from those and from every timing nearby. "Nearby" reaches, on each side, to the next build with a run that has two timings less than 10% apart. That's usually just its own build and the two beside it.
- The **evidence** is what's left once stray timings, stray runs and any uneven runs that hide a step are set aside (see "The other rules").
- A **clear run** is evidence that plainly belongs to one side of a step. Its median is at least twice as near that side's level as the other's, and most of its timings are nearer it too.

**The proofs are about the steps that the page finds, and finding them is only tested.** A notebook that never found a step would meet every claim below. So "Level", "No lasting slowdown" and "The speed hasn't come back" aren't proved true of your timings, and nor is it proved that a range holds the build that's really at fault. Which runs are strays, and which are clear, is only tested too. Runs that disagree with each other can all be set aside, which can hide a large slowdown or a recovery. The warning of a rise, and "may have come back", go by every timing and so catch the plainest cases, but not all (see "Limits").

| Rule | What's proved | Where the proof stops |
|-|-|-|
| History is ordered by build number. | Every history's runs are in order of build, and the order of entry changes no history. Each run is in exactly one stretch, and no build is in two. | |
| Cards are never pooled. | Each card and scene have exactly one history, which has all of their runs and no others. | It goes by the exact names on the saved runs. Giving a run the right name is only tested. |
| One stray timing never establishes a step. | With or without any one stray timing, a history has the same steps, at the same builds and between the same levels. Each slowdown has the same range, status and recovery. That holds whatever the noise, the other strays and the build list. | A timing that another agrees with isn't a stray, and can tip a history that was on the brink of a step. A stray can still change the suggestion, a slow spell, a rise, "may have come back" and Check again, and makes its build exist for the other histories. |
| | If all of a history's timings but one differ by less than the smallest step, it has no step. At any step, strike any one timing from the evidence, and most on the slow side are still a step above most on the fast side. | |
| | Every run of a step's evidence is within a margin of its stretch's level. The search checks this on every call, and begins again without any run that isn't. | The margin's size is only tested. It's the smallest step or four times the measured noise, whichever is larger, so it can be very wide. A run that's marked as a stray only because of a hitch that another timing agrees with may still count toward a step by its other timings. |
| Each slowdown shows the builds responsible. | Every step up has exactly one slowdown, with that step's levels, and there are no others. Its range runs from the last clear run before the step to the first clear run after it. A side with none uses a run that set its level. It's marked as resting on one run exactly when a side has fewer than two clear runs. The list behind the tally and "Time next" has each slowdown once, under its own card. | |
| One saved timing never pins a build. | Each end of a pinned range has at least two timings that aren't strays. A slowdown is pinned exactly when its range is one build, each side has two clear runs, each end has two timings in clear runs, and it has no full, confirmed recovery. | A run that's saved twice counts twice, so it can confirm itself. Telling open from unconfirmed is only tested. |
| A history with a slow spell is never called level. | Every row of oddly slow builds that's long enough is a spell, and nothing else is. If a history has any, its summary gives one, and has no line that begins "Level" or "Down". | Which builds are oddly slow is only tested. So is that the summary gives the newest spell. |
| A history with a rise is never called level. | If a history has a rise, no line of its summary begins "Level" or "Down". There's a rise to warn of exactly when it has one, and no slowdown or spell. | Working out each build's time is only tested. So are choosing among several splits, and the warning's words. |
| The suggested build exists, is untested and unskipped, and is inside the suspect range. | It exists, is strictly between the range's ends, has no run on that card in that scene, not even a stray one, and isn't skipped. Of such builds, it leaves the fewest suspects at worst, and is the lowest if several tie. There's no suggestion only if there's no such build. | |
| A range with no suggestion offers its suspects again. | If a slowdown isn't Recovered and has no suggestion, each unskipped build that exists between its ends is among those to check again. | The other builds that are offered are only tested, and so is what the panel says when it's empty. |
| A slowdown is never pinned while another build exists between its ends. | A build exists exactly when it's listed, timed, or outside the numbers that the list covers. A slowdown's first suspect and its count of suspects go by the builds that exist. A pinned one has none between its ends. | A build with only stray timings doesn't count as timed in its own history. Gathering the list and the other histories' runs, and leaving out the example, are only tested. |
| The list never changes a step, a level, a range's ends or a recovery. | Whichever builds exist, a history has the same stretches, and each slowdown has the same ends and recovery. With an empty list, every number in a range is a suspect. | |
| It notes whether the speed came back. | A slowdown has a full recovery exactly when a later stretch is less than a step above its old level, and it names the first such stretch. Otherwise it has a partial one exactly when the latest stretch is a step faster than its slow level, and it names the latest. Either gives that stretch's level and first clear build. | Faster runs count only if the page finds a stretch in them. |
| | The note is never "The speed hasn't come back" while the history ends in two or more builds, after the range, that are less than a step above the old level. With no full recovery, the build to name is the first of that whole row, and there's none without such a row. | Working out each build's time is only tested, and so are the note's other words. |
| A rename changes nothing in a run but its card's name, and leaves all of the card's runs with one name. | A rename, or its Undo, gives back the same runs, with the new name on each of that card's and nothing else changed. No card is split, or pooled with another. It's refused exactly when the new name is empty or another card's, or either name is one of the example's. An Undo is also refused by the next rule. | Tidying the name, matching names in another case, and knowing the example's cards are only tested. So is finding a card's present name, for the run form and other tabs. |
| No Undo puts one card's run on another card. | The name that an Undo goes by is on no run of another card. It's withheld exactly when such a run has it. | Keeping track of which card each run is on is only tested, and so is passing that name on. A tab knows only what it has seen (see "Limits"). |

These are proved too:

- A run's median has at least half of its timings on each side, and a stretch's level is the median of the middle run of its evidence, where a run of one timing counts as half.
- Adding to the build list drops no build and blanks no description.
- Undoing a change to the build list restores each build that's still as the change left it, and leaves alone those that the change didn't touch.

The proofs are about calculations that finish. That an analysis finishes, and doesn't panic, is only tested. So are reading entries, CSV and the build list, exporting, saving, passing the saved runs and settings to the rules, and all that the page draws, including the rest of Check again and the message on saving.

In tests on 40 noisy builds, with a step of about eight times the noise, at least 95 of 100 steps are placed exactly, and at most 5 of 100 level histories raise a false alarm. Those are fixed samples, and at 5% noise the long-run share of exact steps is nearer 94.5%. Shorter histories do worse: with ten builds at 5% noise, about one level history in five shows a slowdown. It's also tested that a stray run hides no step, that one uneven run with timings at both levels erases no step that two runs show on each side, and that a history's only lone timing changes no step if it's marked as a stray.

## The other rules

- A run is judged, marked and plotted by its timings that aren't strays, so beside a level of 6, `6 12` counts as a single timing of 6. The table gives their median, lists every timing and strikes out the strays, and the chart keeps a small dot for each. A run with no timing left is shown and marked by the median of them all, with none struck out.
- A run's median stands for it, and a stretch's level is that of its middle run. A run of one timing gets half a vote. Levels leave out stray timings and stray runs, unless a history has nothing else, when it's one stretch.
- A step has to stand out from the history's own noise, and reach the **smallest step**, which is 5% unless you change it.
- The noise goes by the usual jump between runs and the usual scatter inside one, where a run of one timing has none. An **uneven run** has timings further apart than the noise and the smallest step allow. It counts like any other, unless it hides a step among runs of one timing. If the other runs show more levels without the uneven ones, then those are left out of the evidence, and narrow no range.
- A slowdown with only one run on a side is **unconfirmed**. So is a range of one build, until each end has two timings in clear runs, not counting strays. Only then is it **pinned**. A single timing may narrow a wider range, which stays open, with a warning. **Recovered** comes before all of these.
- A **stray run**, which the page marks, is further from its level than both the noise and the smallest step allow. A lone run above both of its neighbors, or below both, is one too. A second run that agrees usually makes a level of them, but not always (see "Limits"). A run that's at neither level leaves its build under suspicion.
- A timed build is **oddly slow** if all its runs are marked as strays, and all its timings, stray or not, are at least the smallest step above its stretch's level. A **slow spell** is a whole unbroken row of such builds, among a history's timed builds. It needs two or more, or else the newest build with two or more timings. A history's screen lists every spell, and its tile gives the newest, beside any slowdown. A history with one is never summed up as "Level" or "Down", and never says "No lasting slowdown". A spell isn't a step or a slowdown, and isn't in the tally.
- A build's **time** is the median of all its timings in that history, strays included, to the nanosecond below. A history has a **rise** if its timed builds split into earlier and later, two or more of each, with every later time at least 10% above every earlier one, or the smallest step if that's larger. Of several splits, it takes the widest gap in percent, and then the earliest. With no slowdown or spell, the history's tile and screen read "Slower from build 30, with no clear step", and never "Level", "Down" or "No lasting slowdown". A rise isn't a step, and isn't in the tally.
- A slowdown with no full recovery has the note "The speed may have come back by build 50" if its history ends in a row of two or more timed builds, after its range, whose times are each less than the smallest step above its old level, or below it. It names the first of the whole row, and takes the place of a note about a partial recovery. It isn't a recovery, so the status, tally and suggestion stay.
- The build list is shared by every card and scene, and **covers** the numbers from its lowest build to its highest. There, a build **exists** only if it's listed, or has a run on any card in any scene, with the one exception that follows. Outside that, every whole number of up to 15 digits does, so a stale list clears no newer build. The example's histories ignore the list, and its runs make no build exist.
- A build doesn't exist on the word of one stray timing, in that timing's own history. If a covered build isn't listed, and has only stray timings in a history and no run in any other, it isn't a suspect in that history, which may stay Pinned. The slowdown names that build. Listing it makes it a suspect, and so does a second timing that agrees.
- The suspects are the existing builds after the last fast one, up to and including the first slow one. One suspect is a range of one build. The suggestion is the untested, unskipped suspect that leaves the fewest if its timing goes the worse way, or the lower of two that tie. "Untested" means on that card, in that scene. An offer to check a doubtful run again is shown apart from the suggestion.
- A skipped build is skipped for every card and scene, and is still a suspect if it exists. Removing a build from the list doesn't unskip it. "Untested" counts a row of more than ten builds with gaps between them, and doesn't name each one.
- A slowdown shows its listed suspects, folded away if there are more than ten, and says if it has a suspect that the list doesn't cover, unless the list is empty. The run form warns of a covered build that isn't listed, and still saves it. None of that goes for the example's histories.
- A build is listed once. A later description replaces an earlier one, and a line with none keeps it. A bad line refuses the whole text, and a description that's only more build numbers is bad, even with commas or semicolons between them. Undo reverses one addition, removal or clearing, and leaves what has been changed since.
- The chart's scale takes in the levels, the timings near them, and the medians of a spell's runs. Any other timing is put on its edge.
- Names that differ only in case, or in how many spaces are between their words, are the same card or scene when they're typed or imported. `RTX4070` and `RTX 4070` are two. `4,1` is refused, since it could be one timing or two.
- A card's new name is tidied as in the run form, and may differ from the old one only in case. It's refused if it's blank, or is another card's, since that would pool their timings. While the example is showing, its three cards can't be renamed, and no other can take their names. Scenes can't be renamed.
- A rename's Undo is offered for a minute. It gives the card its old name back, on runs added since as well, and even if it has been renamed again. It's refused if another card has taken that name meanwhile, or has taken the new one while the card had no runs.
- A deletion's Undo puts the run back on its own card. While another card has that card's name, in any scene or case of letters, through a rename or any Undo, it's refused and says why. The run then stays deleted. A run that's typed, imported or edited under the name of a card with no runs is on that card, so it stands in no Undo's way.
- Whatever holds a card's name follows a rename or its Undo, in every open tab: the history on the screen, the run form, "Spare machine", and a deleted run that Undo brings back.
- An import with a bad line is refused whole. That includes a line whose timings run on into columns with no name. A run is known by its build, card, scene and timings, so one that a teammate has corrected arrives as a second run, and the two can confirm each other. An export of the runs leaves out the example, the build list, the skipped builds and the smallest step.

## Limits

- **A steady climb may show as one step.** Six steady runs that rise by about 10% each show as one confirmed step of +32%, in a range where the time rose by only 10%. A slow drift shows as a few steps or as none.
- **Timings that agree may tip a borderline history.** That goes for two matching hitches nearby, too. In noisy histories made wholly of single timings, so can about one in 8,000 of those that the page marks as strays.
- **A build that's missing from the middle of the list isn't suspected,** so a slowdown that began there is blamed on the next build that exists.
- **A card's old name isn't remembered,** so a run that's later typed or imported under it starts a separate card. That includes the runs of an export made before the rename. A link that has the old name finds no runs.
- Only a card's name is saved, so each tab tells the cards apart by the runs that it has seen. A run that it first sees under the name of a card with no runs is taken to be on that card. That's wrong if the run was deleted before the tab was opened and has been brought back, or was added and renamed while the tab was asleep.
- A tab tells another's rename from how the runs changed, so it also follows a card whose only run is edited to a new name there. A run that it saves in the moment before it hears of a rename keeps the old name.
- **A side of two or three single timings is fragile.** One more timing that disagrees can make strays of them, and so can a run between them with no timing at their level. Several uneven runs in a short history can still pass for noise. A rise or a spell may then warn of the lost step, but the history may also be called level.
- In a history of a few builds that all differ, real steps can pass for noise.
- A side's only run shows no step until two of its timings agree, or a second run agrees with one.
- The build list is saved whole, so if two tabs change it at the very same moment, the later change wins.
- **A rise needs every later build to be slower than every earlier one,** so one wild build can hide it, and so can a slow start or a recovery, and the history may then be called level. It's not given beside a slowdown or a spell, even one that's elsewhere in the history. It counts strays, so one stray timing can make or hide a rise. The chart still draws the stretch that was found, with any builds that are far from it on its edge.
- **"May have come back" goes by the newest builds alone,** strays included. One slow timing of a newer build takes it away, and two fast ones can bring it. Scattered fast runs in the middle of a history still get "The speed hasn't come back", and so does just one at its end.
- Check again may go on offering a build that's really between the two levels, since no run of it is clear. Listing and skipping it, under Builds, ends that for a suspect. A build that it offers for another reason is offered even if it's skipped.
- A spell goes by every timing, so one wild fast timing keeps its build out of a spell.
- A run can stay a stray though a second agrees. `30: 6 6 6` and `30: 6.25 6.25 6.25` both do in the middle of a level of 4.
- Undoing a deletion can leave two scenes, `fog` and `Fog`, if the scene had no other run and was entered again in another case.
- Undoing a deletion doubles a run that was imported again meanwhile, and so does a line that's twice in one file. One timing can then pin a build.
- An import drops a real second run that has the same timings as one of yours, with its note.
- An import ignores other named columns without a word, even if they hold timings.
- An import's Undo deletes its runs even if they've been corrected since.
- If two tabs edit one run, the later Save wins, with no warning or Undo.
- One wrong line in the build list can clear thousands of builds. A wrapped line such as `64 march steps` makes the list cover every number from 64 on.
- A build can be pinned though the one before it was timed slow as often as fast. The slow run is listed as a stray, and isn't offered under Check again.
- Two small rises can add up unseen. Two runs at each of 4, 4.19 and 4.39 ms are "Level at 4.19 ms".
- With 3% of noise and a step of 10%, about one hunt in five ends on a range without the true build.
- A partial recovery names the latest stretch, even if the speed came back earlier and that stretch is another slowdown.
- Back can lead to a card's old name after a rename. "Add a run" there fills in that name.
- A double click on a slowdown's Skip skips two builds.
- Export gives a file with no runs, and no warning, if it's pressed while the notebook is loading.
- Undoing the deletion of an example's run, after the example has been removed, brings back that run and the example's notice.

## The code

- site/src/rules/ has the rules and their claims, with no vars or views. Begin at analysis.stet. strays.stet sets strays aside, the search in cuts.stet only proposes steps, and division.stet drops stray runs and keeps the steps that stretch.stet accepts. spells.stet finds the slow spells, rise.stet a rise, and comeback.stet the signs that the speed came back. build_list.stet reads the list, existing.stet says which builds exist, and suspects.stet picks among them. rename.stet renames a card, and roster.stet tells the cards apart for an Undo. one_stray.stet and list_only_narrows.stet state the rules about strays and the list, and rules/proofs/ has the lemmas.
- site/src/notebook.stet has what's saved, and site/src/views/ has the screens.

The page uses Stet's look, data table, dialog, toasts, tooltips, combobox, file button and icons. It leaves these parts:

- **zoomable** would enlarge the chart's dots and text along with its builds. "Evenly spaced" opens up crowded builds instead.
- **tabs,** since each card's history has an address, and so is a link.
- **menus** and **shortcuts,** since the few commands all fit in the top bar.
- **undo** restores a whole document, which would erase another tab's runs. A toast's Undo reverses just one deletion, import, rename or change to the build list.
