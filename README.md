# Shader Timing Notebook

A notebook of hand-entered graphics timings. It divides each history into level stretches, marks the steps between them, and names the builds where each slowdown could have begun. It runs in the browser, with no server. It's written in Stet, whose pages are experimental, and has been tried only in Chromium.

    stet run --watch    # serves it on this machine, and needs Node 22.15 or later
    stet test           # runs the tests, some of them in Chromium
    stet prove          # proves the claims
    stet release        # writes the site to site/dist

## Using it

- **Add a run:** a build number, a card, a scene and a few timings in milliseconds.
- **Open a history** to see its chart. Each slowdown shows its suspect builds, one to time next, whether the speed came back, and which other cards slowed in the same builds. **Skip** a build that's broken or was never made.
- **With a spare machine,** pick its card under "Time next" on the first screen.
- **Export** the runs as CSV, since only this browser has them. **Import** adds those that you lack, from a file with the columns `build`, `card`, `scene` and `timings_ms`, and optionally `entered` and `note`.

A first visit shows a made-up example, where **Simulate** invents timings for the suggested build. Removing the example keeps any run that you typed or edited, and any skipped build in one of your own ranges.

## The rules, and what's proved

| Rule | What's proved |
|-|-|
| History is ordered by build number. | Every history's runs are in order of build. Its stretches hold each run once, in that order, and no build is in two. |
| Cards are never pooled. | Every run's card and scene has a history, which has all of their runs and no others. |
| One stray timing never establishes a step. | If all of a history's timings but one differ by less than the smallest step, it has no step and no slowdown. At any step that is found, strike out any one timing, and most of those on the slow side are still a step above most on the fast side. |
| The suggested build is untested and inside the suspect range. | It's strictly between the range's ends, has no run on that card in that scene, and isn't skipped. There's no suggestion only if there's no such build. |
| It notes whether the speed came back. | The search for a recovery reports a full one exactly when a later stretch is less than a step above the old level. Its build, and partial recoveries, are only tested. |

**Finding the steps is only tested.** A notebook that never found one would meet the claims above. In tests on 40 noisy builds, with a step of about eight times the noise, at least 95 of 100 steps are placed exactly, and at most 5 of 100 level histories raise a false alarm. These are only tested too: the levels, the ends of a range, which runs are strays, whether a slowdown is confirmed, that the order of entry changes no stretch, that a wild timing adds no step to a history that has some, reading entries and CSV, saving, and all that the page draws.

## What the brief left open

- A run's median stands for it, and a stretch's level is that of its middle run. A run of one timing gets half a vote.
- A step has to stand out from the history's own noise, and reach the **smallest step**, which is 5% unless you change it.
- A slowdown with only one run on a side is **unconfirmed**. A lone run above both of its neighbors, or below both, is a **stray** until a second run agrees. A run that's at neither level leaves its build under suspicion.
- The suspects run from just after the last fast build to the first slow one. "Untested" means on that card, in that scene. An offer to check a doubtful run again is shown apart from the suggestion.
- Every whole number of up to 15 digits is taken to be a build. A skipped build is skipped for every card and scene, and is still a suspect.
- Names that differ only in case or spacing are the same card or scene. `4,1` is refused, since it could be one timing or two.
- An import with a bad line is refused whole. A run is known by its build, card, scene and timings, so one that a teammate has corrected arrives as a second run. An export leaves out the example, the skipped builds and the smallest step.

The method has limits. A slow drift shows as a few steps or as none. In a history of a few builds that all differ, real steps can pass for noise, and a hitch in a side's only run can hide a step until there's a second.

## The code

- site/src/rules/ has the rules and their claims, with no vars or views. Begin at analysis.stet. The search in cuts.stet only proposes steps, and division.stet keeps those that stretch.stet accepts.
- site/src/notebook.stet has what's saved, and site/src/views/ has the screens.

The page uses Stet's look, data table, dialog, toasts, tooltips, combobox, file button and icons. It leaves these parts:

- **zoomable** would enlarge the chart's dots and text along with its builds. "Evenly spaced" opens up crowded builds instead.
- **tabs,** since each card's history has an address, and so is a link.
- **menus** and **shortcuts,** since the few commands all fit in the top bar.
- **undo** restores a whole document, which would erase another tab's runs. A toast's Undo reverses just one deletion or import.
