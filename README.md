# Shader Timing Notebook

This page helps a graphics team find the build that made a shader slow. You enter a few timings of any build, in any order. The page finds the lasting steps in them, names the builds where each slowdown could have begun, and suggests one to time next.

It runs in the browser with no server, and keeps the notebook only in that browser. It's written in Stet, whose pages are experimental, and has been tried only in Chromium.

## Start it

Run the first of these commands, which needs Node 22.15 or later, and open the address that it prints.

    stet run --watch    # serves the page on this machine
    stet test           # runs the tests, some of them in Chromium
    stet prove          # proves the claims
    stet release        # writes the site to site/dist

## Hunt down a slowdown

1. A first visit shows a made-up example. Press **Remove the example**.
2. Save these lines as `fog.csv`. Press **Import**, and choose that file.

   ```
   build,card,scene,timings_ms
   100,Devkit,Fog,4.01 3.99 4.00
   200,Devkit,Fog,4.02 4.00 3.98
   300,Devkit,Fog,6.01 5.99 6.00
   400,Devkit,Fog,6.00 6.02 5.98
   ```

3. The tile for Devkit is now Open, with "+50% in builds 201–300". Beside it, "Time next" gives 100 suspects, and suggests build 250.
4. Press **Time 250**, enter the timings `6 6 6`, and press **Save**. The page opens the history's chart, and says "Saved build 250. It's slow. That leaves builds 201–250 under suspicion." It now suggests 225.
5. Press **Enter timings** for each suggestion in turn. They are 225, 237, 243, 240, 241 and 242. Give `4 4 4` for a build below 242, and `6 6 6` for the others.

The slowdown is now Pinned, and the page says that it began in 242.

## What you can rely on

These things are proved for every notebook:

- A history is ordered by build number, and has the runs of just one card and scene.
- One stray timing never makes, moves or removes a step.
- The suggested build exists, is untested and unskipped, and is inside the suspect range.
- A build isn't pinned on the word of one saved timing, or while another build exists between the ends of its range.

**Finding the steps is only tested.** The proofs are about the steps that the page finds, and a notebook that never found one would meet them all. So "Level", "No lasting slowdown" and "The speed hasn't come back" aren't proved true of your timings, and nor is it proved that a range holds the build that's really at fault. Saving, importing and all that the page draws are only tested too.

The rest of this file gives [the rules](#the-rules), [their limits](#limits), [the proofs in detail](#the-proofs-in-detail) and [a map of the code](#the-code). There, `30: 6 6 6` means a run of build 30 with those timings.

## The rules

### Runs and histories

A **run** is a build number, a card, a scene and a few timings in milliseconds. You enter one with **Add a run**. `4,1` is refused, since it could be one timing or two.

A typed or imported name that differs from a known one only in case, or in how many spaces are between its words, is the same card or scene. `RTX4070` and `RTX 4070` are two cards.

Each card and scene have one **history**, in order of build, whatever the day of entry. The first screen has a tile for each, and a tally of the slowdowns. A history's own screen has its chart, its findings and its runs.

### Steps and strays

The page divides a history into level **stretches**. A run's median stands for it, and a stretch's **level** is that of its middle run, where a run of one timing gets half a vote.

A **step** between two stretches has to stand out from the history's own noise, and reach the **smallest step**, which is 5% unless you change it. The **noise** goes by the usual jump between runs and the usual scatter inside one, where a run of one timing has none. The **tolerance** is the smallest step or four times the noise, whichever is larger, so it can be very wide.

Levels and steps go by the **evidence**, which is what's left once three things are set aside. A history with no evidence is one stretch, whose level goes by all of its runs.

- A **stray timing** is at least 10% from every other timing of its run, and at least the smallest step from those and from every timing nearby. "Nearby" reaches, on each side, to the next build with a run that has two timings less than 10% apart. That's usually just its own build and the two beside it.
- A **stray run**, which the page marks, is further from its level than the tolerance. A lone run that's above both of its neighbors, or below both, is one too. A second run that agrees with it usually makes a new level, but [not always](#limits).
- An **uneven run** has timings that are further apart than the tolerance. It counts like any other, unless it hides a step among runs of one timing. If the other runs show more levels without the uneven ones, then those are set aside.

A run is judged, marked and plotted without its stray timings, so beside a level of 6, `6 12` counts as a single timing of 6. The table gives that median, lists every timing and strikes out the strays, and the chart keeps a small dot for each. A run with no timing left is shown and marked by the median of them all, with none struck out.

The chart's scale takes in the levels, the timings near them, and the medians of a slow spell's runs. Any other timing is put on its edge.

### Slowdowns

Each step up is a **slowdown**. A **clear run** is evidence that plainly belongs to one side of it. Its median is at least twice as near that side's level as the other's, and most of its timings are nearer it too.

The slowdown's **range** runs from the last clear run before the step to the first one after it. A side with no clear run uses a run that set its level. No other run narrows a range, so one that's at neither level leaves its build under suspicion.

The **suspects** are the builds that [exist](#the-build-list) after the last fast one, up to and including the first slow one. A slowdown also names the other cards that slowed in the same scene, in a range that overlaps its own. Its status is the first of these that fits:

- It's **Recovered** if it has a full recovery that two clear runs show, or that a still faster stretch follows.
- It's **Unconfirmed** if a side has fewer than two clear runs. So is a range of one suspect, until each end has two timings in clear runs, not counting strays.
- It's **Pinned** if it has one suspect.
- Otherwise it's **Open**. A single timing may narrow such a range, with a warning.

A **full recovery** is the first later stretch that's less than a step above the old level. Failing that, there's a **partial recovery** if the latest stretch is a step faster than the slow level. The slowdown's note gives that stretch's level and its first clear build.

### Spells, rises and comebacks

Runs that disagree with each other can all be set aside, which can hide a large slowdown or a recovery. Three warnings catch the plainest cases, since they go by every timing, strays included. None of them is a step, a slowdown or a recovery, so they change no status, tally or suggestion.

A timed build is **oddly slow** if all its runs are marked as strays, and all its timings are at least the smallest step above its stretch's level. A **slow spell** is a whole unbroken row of such builds, among a history's timed builds. It needs two or more, or else the newest build with two or more timings. A history's screen lists every spell, and its tile gives the newest, beside any slowdown.

A build's **time** is the median of all its timings in that history, to the nanosecond below. A history has a **rise** if its timed builds split into earlier and later, two or more of each, with every later time at least 10% above every earlier one, or the smallest step if that's larger. Of several splits, it takes the widest gap in percent, and then the earliest. If the history has no slowdown or spell, its tile and screen read "Slower from build 30, with no clear step".

A history with a spell or a rise is never summed up as "Level" or "Down", and never says "No lasting slowdown".

A slowdown with no full recovery has a **comeback** if its history ends in a row of two or more timed builds, after its range, whose times are each below its old level or less than the smallest step above it. Its note then reads "The speed may have come back by build 50", and names the first of the whole row. That takes the place of a note about a partial recovery.

### What to time next

The **suggestion** is the untested, unskipped suspect that leaves the fewest if its timing goes the worse way, or the lower of two that tie. A build is untested if it has no run on that card in that scene, not even a stray one. A slowdown's "Untested" line counts a row of more than ten builds with gaps between them, and doesn't name each one.

**Skip** a build that's broken or was never made. It's then skipped for every card and scene, and is still a suspect if it exists.

With a spare machine, pick its card under "Time next" on the first screen. Apart from the suggestions, **Check again** there offers these builds, which have been timed already, once for each history:

- It offers the first build of each spell and of each comeback.
- It offers the build on each side of a rise that the page warns of.
- For a slowdown that has no suggestion and isn't Recovered, it offers each unskipped suspect between the ends, and the doubted build if it's Unconfirmed.

With nothing to offer for the chosen card, the panel says that skipped builds are in the way if such a slowdown still has several suspects. Otherwise it says that no range needs narrowing.

### The build list

If your build numbers have gaps, keep the real ones under **Builds**, in the top bar. Paste them or choose a text file, with a build number on each line, and optionally a description after spaces or a tab. There you can also skip, unskip or remove a build, clear the list, or export it as text that reads back the same. Removing a build doesn't unskip it.

A build is listed once. A later description replaces an earlier one, and a line with none keeps it. A bad line refuses the whole text, and a description that's only more build numbers is bad, even with commas or semicolons between them. Undo reverses one addition, removal or clearing, and leaves what has been changed since.

Every card and scene share the list, which **covers** the numbers from its lowest build to its highest. There, a build **exists** only if it's listed, or has a run on any card in any scene. Outside that, every whole number of up to 15 digits exists, so a stale list clears no newer build.

The one exception is a covered, unlisted build that has only stray timings in one history, and no run in any other. It isn't a suspect in that history, which may stay Pinned, and the slowdown names it. Listing it makes it a suspect, and so does a second timing that agrees.

A slowdown shows its listed suspects with their descriptions, folded away if there are more than ten. Unless the list is empty, it also says if it has a suspect that the list doesn't cover. The run form warns of a covered build that isn't listed, and still saves it.

### Renaming and deleting

**Rename card**, on a history's screen, gives a new name to every run on that card, in every scene. The name is tidied as in the run form, and may differ from the old one only in case. It's refused if it's blank, or is another card's, since that would pool their timings. Scenes can't be renamed.

A rename's Undo is offered for a minute. It gives the card its old name back, on runs added since as well, and even if it has been renamed again. It's refused if another card has taken that name meanwhile, or has taken the new one while the card had no runs.

Whatever holds a card's name follows a rename or its Undo, in every open tab. That means the history on the screen, the run form, "Spare machine", and a deleted run that Undo brings back.

A deletion's Undo puts the run back on its own card. While another card has that card's name, in any scene or case of letters, through a rename or any Undo, it's refused and says why. The run then stays deleted. A run that's typed, imported or edited under the name of a card with no runs is on that card, so it stands in no Undo's way.

### Importing and exporting

**Export** saves the runs as CSV. It leaves out the example, the build list, the skipped builds and the smallest step.

**Import** adds the runs that you lack, from a file with the columns `build`, `card`, `scene` and `timings_ms`, and optionally `entered` and `note`. A run is known by its build, card, scene and timings. A file with a bad line is refused whole, and that includes a line whose timings run on into columns with no name.

### The example

In the example, **Simulate** invents timings for the suggested build. Its histories ignore the build list, and get no listed suspects or warnings from it. Its runs make no build exist. While it's showing, its three cards can't be renamed, and no other can take their names.

Removing the example keeps any run that you typed, edited or imported. It forgets the builds that you skipped in its histories, unless one is in a range of your own.

## Limits

### Steps can be missed or misplaced

- Noise can mislead. With ten builds at 5% noise, about one level history in five shows a slowdown. With 3% noise and a step of 10%, about one hunt in five ends on a range without the true build.
- A steady climb may show as one step. Six steady runs that rise by about 10% each can show as one confirmed step of +32%, in a range where the time rose by only 10%.
- A slow drift shows as a few steps or as none. Two runs at each of 4, 4.19 and 4.39 ms can be "Level at 4.19 ms".
- In a history of a few builds that all differ, real steps can pass for noise. Several uneven runs in a short history can pass for noise too, and hide a step.
- A side's only run shows no step until two of its timings agree, or a second run agrees with one.
- A side of two or three single timings is fragile. One more timing that disagrees can make strays of them, and so can a run between them with no timing at their level. A rise or a spell may then warn of the lost step, but the history may also be called level.
- A run can stay a stray though a second agrees, as `30: 6 6 6` and `30: 6.25 6.25 6.25` do in the middle of a level of 4. The page still says that each is a stray until another agrees.
- A timing that another agrees with isn't a stray, and may tip a borderline history. That goes for two matching hitches nearby, too. In noisy histories made wholly of single timings, so can about one in 8,000 of those that the page marks as strays.
- A run that's marked as a stray only because of a hitch that another timing agrees with may still count toward a step by its other timings.
- A build can be pinned though the one before it was timed slow as often as fast. That slow run is listed as a stray, but raises no doubt and isn't offered under Check again.
- A build that's missing from the middle of the list isn't suspected, so a slowdown that began there is blamed on the next build that exists. One wrong line, such as a wrapped `64 march steps`, can make the list cover thousands of builds and so clear them.

### Warnings and notes can mislead

- One wild fast timing keeps its build out of a spell.
- One wild build can hide a rise, and so can a slow start or a recovery, and the history may then be called level. One stray timing can make or hide a rise. A slowdown or a spell hides it even from elsewhere in the history.
- The chart of a rise still draws the stretch that was found, with any builds that are far from it on its edge.
- One slow timing of a newer build takes a comeback away, and two fast ones can bring one. Scattered fast runs in the middle of a history still get "The speed hasn't come back", and so does just one at its end.
- A partial recovery names the latest stretch, even if the speed came back earlier and that stretch is another slowdown.
- Check again may go on offering a build that's really between the two levels, since no run of it is clear. Listing and skipping it, under Builds, ends that for a suspect. A build that it offers for another reason is offered even if it's skipped.

### Runs can be doubled or lost

- A run that's saved twice counts twice, so one timing can pin a build. That happens if a file has a line twice, or if you undo the deletion of a run that was imported again meanwhile.
- A run that a teammate has corrected is imported as a second run, and the two can confirm each other. A real second run with the same timings as yours is dropped, with its note.
- An import ignores any other named column without a word, even if it holds timings.
- An import's Undo deletes its runs, even one that has been corrected since.
- If two tabs edit one run, the later Save wins, with no warning or Undo. The build list is saved whole, so if two tabs change it at the very same moment, the later change wins.
- Export gives a file with no runs, and no warning, if it's pressed while the notebook is loading.
- A double click on a slowdown's Skip skips two builds.
- If you delete one of the example's runs, remove the example and undo the deletion, that run comes back, and so does the example's notice.

### Names can be mixed up

- A card's old name isn't remembered, so a run that's later typed or imported under it starts a separate card. That includes the runs of an export made before the rename. A link or Back can lead to the old name, which has no runs, and "Add a run" there fills it in.
- Undoing a deletion can leave two scenes, `fog` and `Fog`, if the scene had no other run and was entered again in another case.
- Only a card's name is saved, so each tab tells the cards apart by the runs that it has seen. A run that it first sees under the name of a card with no runs is taken to be on that card. That's wrong if the run was deleted before the tab was opened and has been brought back, or was added and renamed while the tab was asleep.
- A tab tells another's rename from how the runs changed, so it also follows a card whose only run is edited to a new name there. A run that it saves in the moment before it hears of a rename keeps the old name.

## The proofs in detail

Each row names some of the rules above, and says how much of them is proved.

| Subject | What's proved | What's only tested, or isn't covered |
|-|-|-|
| Histories | Each card and scene have exactly one history, with all of their runs and no others, in order of build. The order of entry changes nothing. Each run is in exactly one stretch, and no build is in two. | The proof goes by the exact names on the saved runs. Giving a run the right name is only tested. |
| Medians and levels | A run's median has at least half of its timings on each side, and a level is that of the middle run of its evidence. | |
| Stray timings | With or without any one stray timing, a history has the same steps, at the same builds and between the same levels. Each slowdown has the same range, status and recovery. That holds whatever the noise, the other strays and the build list. | A stray can still change the suggestion, a spell, a rise, a comeback and Check again, and makes its build exist for the other histories. |
| Steps | If all of a history's timings but one differ by less than the smallest step, it has no step. At any step, strike any one timing from the evidence, and most on the slow side are still a step above most on the fast side. Every run of a step's evidence is within the tolerance of its level. The search checks that on every call, and begins again without any run that isn't. | The size of the tolerance is only tested, and so is which runs are strays. |
| Ranges | Every step up has exactly one slowdown, with that step's levels and the range that the rule gives, and there are no others. It's marked as resting on one run exactly when a side has fewer than two clear runs. The list behind the tally and "Time next" has each slowdown once, under its own card. | Which runs are clear is only tested. |
| Statuses | A slowdown is Pinned or Recovered exactly when the rule says so. Each end of a pinned range has at least two saved timings that aren't strays, and no build exists between its ends. | Telling Open from Unconfirmed is only tested. |
| Recoveries | A slowdown has a full or a partial recovery exactly when the rule says so, with the right level and build. | Faster runs count only if the page finds a stretch in them. |
| Spells | Every row of oddly slow builds that's long enough is a spell, and nothing else is. If a history has any, its summary gives one, and has no line that begins "Level" or "Down". | Which builds are oddly slow is only tested. So is that the summary gives the newest spell. |
| Rises | There's a rise to warn of exactly when the rule says so. If a history has a rise at all, no line of its summary begins "Level" or "Down". | Working out each build's time is only tested. So are choosing among several splits, and the warning's words. |
| Comebacks | A slowdown has a comeback exactly when the rule says so, at the right build. Its note is never "The speed hasn't come back" while the history ends in such a row. | Working out each build's time is only tested, and so are the note's other words. |
| The suggestion | It exists, is strictly between the range's ends, is untested and unskipped, and is the best such build. There's none only if there's no such build. | |
| Check again | A slowdown that has no suggestion and isn't Recovered has each unskipped suspect between its ends among the builds to check. | The other offers are only tested, and so is what the panel says when it's empty. |
| Which builds exist | A build exists exactly when it's listed, timed or not covered, where stray timings don't count in their own history. A slowdown's first suspect and its count go by those builds, so with an empty list every number in a range is a suspect. The list changes no stretch, level, end of a range or recovery. | Gathering the list and the other histories' runs, and leaving out the example, are only tested. |
| Changing the list | An addition drops no build and blanks no description. An Undo restores each build that's still as the change left it, and leaves alone those that the change didn't touch. | Reading the list is only tested. |
| Renames | A rename, or its Undo, gives back the same runs, with the new name on each of that card's and nothing else changed. No card is split, or pooled with another. It's refused exactly when the new name is empty or another card's, or either name is one of the example's. An Undo is also refused by the next row. | Tidying the name, matching names in another case, and knowing the example's cards are only tested. So is finding a card's present name, for the run form and other tabs. |
| Undos | The name that an Undo goes by is on no run of another card. It's withheld exactly when such a run has it. | Keeping track of which card each run is on is only tested, and so is passing that name on. |

The proofs are about calculations that finish. That an analysis finishes, and doesn't panic, is only tested. So are reading entries and CSV, exporting, passing the saved runs and settings to the rules, and the message on saving.

In tests on 40 noisy builds, with a step of about eight times the noise, at least 95 of 100 steps are placed exactly, and at most 5 of 100 level histories raise a false alarm. Those are fixed samples, and at 5% noise the long-run share of exact steps is nearer 94.5%. It's also tested that a stray run hides no step, that one uneven run with timings at both levels erases no step that two runs show on each side, and that a history's only lone timing changes no step if it's marked as a stray.

## The code

All of it is in site/src. notebook.stet has what's saved, cards.stet follows the cards through renames and Undos, and views/ has the screens. rules/ has the rules and their claims, with no vars or views. A history goes through them in this order:

1. history.stet sorts the runs into histories.
2. division.stet divides one into stretches. It has stray_timings.stet *sift* out the stray timings, and search.stet find the *plateaus*, each of which is one stretch's evidence. The search measures with noise.stet, takes proposals from cuts.stet, and keeps the steps that stretch.stet accepts.
3. analysis.stet makes a slowdown of each step up, with clear_runs.stet, suspects.stet, existing.stet and recovery.stet.
4. findings.stet adds what spells.stet, rise.stet and comeback.stet find, and says which gives way to which.
5. check_again.stet picks the builds to time again, leads.stet looks across the histories, and words.stet writes it all out.

Beside those, roster.stet tells the cards apart, rename.stet renames one, and entry.stet, sheet.stet and build_list.stet read what people give the page. one_stray.stet and list_only_narrows.stet state the claims that compare two analyses, and rules/proofs/ has the lemmas.

A file's tests are beside it, and those that span several screens are named for their subject, as views/two_tabs.tests is. The helpers that they share are in rules/helpers.tests, views/pages.tests and views/devkit.tests.

The page uses Stet's look, data table, dialog, toasts, tooltips, combobox, file button and icons. It leaves these parts:

- **zoomable** would enlarge the chart's dots and text along with its builds. "Evenly spaced" opens up crowded builds instead.
- **tabs** aren't needed, since each card's history has an address, and so is a link.
- **menus** and **shortcuts** aren't needed, since the few commands all fit in the top bar.
- **undo** restores a whole document, which would erase another tab's runs. A toast's Undo reverses just one deletion, import, rename or change to the build list.
