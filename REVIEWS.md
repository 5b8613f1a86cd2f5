# Reviews

## 2027-01-08, of fe043a1

I drove the built page in Chromium, and saw each bug below there. `30: 6 6 6` means a run of build 30 with those timings. Each case is one card in one scene, with a smallest step of 5%, unless it says otherwise.

**Tried, with no fault found:** renaming and its Undo (twice over, across tabs, with a form open), odd names through export, import and reload, the limits of builds and timings, a step of exactly 5%, a double click on Save, and a reload during an import (the browser warns, and it's saved whole or not at all). On 400 random histories in the page, the order of entry and one stray timing changed no tile's slowdown, and the suggestions were untested and in range. With 10,000 runs, or 20,000 listed builds, a save takes about a second, or 5 seconds if the runs are all in one history.

### Bugs, worst first

1. **A history that tripled is called level, if its earlier runs are scattered.**
   - Input: `10: 3.5 4 4.5`, `20: 3 3.75 4.25`, `30: 12 12 12`, `40: 12 12 12`. Or `10: 4`, `20: 4.3`, `30: 4.6`, `40: 12 12 12`, `50: 12 12 12`.
   - Right: a slowdown, or at least a warning that it got slower. Every later timing is over 2.6 times every earlier one, and several runs show each side. SPEC.md asks for lasting steps in noisy results, and the owner called this a fault when the later runs were the scattered ones ("Three findings that mislead"). No limit in README.md covers it.
   - Seen: "Level at 12.00 ms, with 2 strays" (3 in the second case), "No lasting slowdown of 5% or more", a tally of zeros, "No range needs narrowing", and nothing under Check again.
2. **"The speed hasn't come back" is said when it has, if the later runs are scattered.**
   - Input: `4 4 4` at 10 and 20, `6 6 6` at 30 and 40, then `50: 4`, `60: 3.7`, `70: 3.4`. Or then `50: 3 3.5 4`, `60: 3.2 3.7 4.3`.
   - Right: that it came back, or may have. Every run since build 50 has a median at or below the old level, and SPEC.md says that the page notes whether the speed ever came back.
   - Seen: Open, "The speed hasn't come back.", and 25 to time next. The later runs are listed as strays.
3. **Undoing a deletion can double a run, so that one timing pins a build.**
   - Input: import `4 4 4` at 10 and 20, `21: 6`, and `6 6 6` at 30 and 40, which is Unconfirmed. Delete the run of build 21, import the same file again, and press the deletion's Undo while it's still offered.
   - Right: five runs, and Unconfirmed. Build 21 was timed once, and README.md says that one timing never pins a build.
   - Seen: "6 runs of 5 builds", Pinned, and "It began in 21", also after a reload.
4. **A run stays a stray after a second run agrees with it.**
   - Input: `4 4 4` at 10, 20, 40 and 50, and `30: 6 6 6`. Add `30: 6.25 6.25 6.25`.
   - Right: "+50% in builds 21–30", Recovered, as it is with `6.2 6.2 6.2`. The two runs differ by 4.2%, which is less than the smallest step, and README.md says that such a run is a stray only "until a second run agrees".
   - Seen: "Level at 4.00 ms, with 2 strays", and "At +56%, it's a stray until another run agrees."
5. **Undoing a deletion can split a scene in two.**
   - Input: in an empty notebook, add `10: 4 4 4` in the scene `fog`, and delete it. Add `20: 6 6 6` on the same card in `Fog`, and press the deletion's Undo.
   - Right: one scene, with a slowdown. README.md says that names which differ only in case are the same scene.
   - Seen: "2 runs of 2 scenes", `Fog` and `fog`, each with "One build", also after a reload.

### For the owner to decide

README.md names these gaps, or allows them, and each could hurt a user.

- **An Undo can pool two cards.** Delete card A's only run, `10: 4 4 4`. Rename card B, with `8 8 8` at 20 and 30, to A, and undo the deletion. That gives a false "+100% in builds 11–20", though SPEC.md says that cards are never pooled.
- **A corrected run confirms its own first version.** With the five runs of bug 3, importing `21: 6.1` turns Unconfirmed into Pinned.
- **One stray line in the build list can clear thousands of builds.** Take `4 4 4` at 400000 and 470000, and `6 6 6` at 483400 and 483500. Paste `483400 Fog: raise to`, its wrapped remainder `64 march steps`, and `483500 Sky`. The list now covers 64 to 483500, and the slowdown is Pinned to 483400.
- **A climb is blamed on one range.** Steady runs of 4, 8, 16, 32, 64 and 128 ms at builds 10 to 60 give only "+700% in builds 31–40". The time rose by 100% there, as it did in four ranges that aren't named.
- **Short, noisy histories raise false alarms.** Run through the rules alone, with 5% noise between runs, 38 of 200 level histories of ten builds had a slowdown, and 21 of those had one that wasn't Unconfirmed. With 3% noise and a real step of 10%, 35 of 200 hunts that followed the suggestions ended on a range without the true build.
- **A partial recovery can name a build that got slower.** With two steady runs at each of 4, 8, 5 and 7 ms, at builds 10 to 80, it says "Some of the speed came back by build 70". It came back by 50, and 70 is another slowdown.
- **Back can lead to a card's old name,** after a rename, if that history was also visited earlier. It says "This history has no runs", and Add a run there fills in the old name, which would start a separate card.
- **A rename's Undo is refused after the ticket's case 6,** since the import has taken the old name. The ticket gives Undo no exception.

It doesn't mention these:

- **An import drops timings in named extra columns, without a word.** With the columns `timings_ms,t2,t3`, the cells `4.1,4.2,4.3` give a run of one timing.
- **Saving an edit overwrites another tab's.** With a run's form open in two tabs, the later Save puts back the old timings, with no warning or Undo.

## 2027-01-08, second review, of 21d523c

The code is the same as in the review above, so I looked where that one didn't, and don't repeat its findings. I saw each case below in the built page, in Chromium. They're written as above.

**Tried, with no fault found:** a name that begins another card's, with Tab, Enter and Escape in the run form; searching the build list, and a list file with a byte-order mark; odd CSV (semicolons, formulas, far dates) and its round trip; skips, the list, the smallest step and a deletion across two tabs; a hunt in the example; a phone's width; and 10,000 runs in 200 histories with 20,000 listed builds, where nothing that I timed took over 3 seconds. Through the rules alone, 12,000 hunts of up to three steps, with three timings a run and at most 1% noise, all ended and pinned no wrong build. 60,000 wild histories, each at three smallest steps, caused no panic or hang.

### Bugs, worst first

Bugs 1 to 3 all need a history that's mostly runs of one timing, which the form and README.md allow. I couldn't bring them about with two or three agreeing timings in each run.

1. **One uneven run erases a slowdown, and nothing is marked as a stray.**
   - Input: `10: 4.02`, `20: 3.98`, `30: 6.01`, `40: 5.97`, which is Open, "+50% in builds 21–30", and suggests 25. Add `25: 4.01 6.02 5.99`. Or take `4` at 10, 20, 30 and 40, and `8` at 50, 60, 70 and 80, and add `10: 4 8 8`.
   - Right: the slowdown stays. In the first case, the new run can only narrow the range or leave it. In the second, it's one bad run of an old build, beside eight that show a clean doubling. SPEC.md asks for lasting steps in noisy results. README.md's limits cover a borderline history, and builds that all differ, and these are neither.
   - Seen: "It fits the level of 5.97 ms", and then "Level at 5.97 ms", "No lasting slowdown of 5% or more" and a tally of zeros. The second is "Level at 8.00 ms". Neither has a stray, a spell or anything to check again.
2. **Lowering the smallest step hides a large slowdown.**
   - Input: `10: 4`, `20: 4.1`, `30: 3.95`, `40: 6`, `50: 6.02`, `60: 5.9`, which is Open, "+50% in builds 31–40". Choose a smallest step of 1%.
   - Right: the same slowdown. A step of 50% is also one of 1% or more, and the noise hasn't changed.
   - Seen: "Level at 6.00 ms, with 4 strays", and "No lasting slowdown of 1% or more". It looks like the first review's bug 1, but here each side's runs are within 4% of each other. Through the rules alone, take 1,000 such histories of six builds, with about 2% noise. The step was lost in 5 at 5%, 32 at 3%, 154 at 2% and 579 at 1%.
3. **One fast timing erases a doubling, and makes strays of three runs that agree exactly.**
   - Input: `4` at 10, 20 and 30, and `8` at 40, 50 and 60, which is Open, "+100% in builds 31–40". Add a second run, `50: 4`, as when a timing is entered under the wrong build.
   - Right: the slowdown stays, or at least there's a warning that it's slower. Three builds in a row were timed at 8 ms, the newest among them, and one timing disagrees.
   - Seen: "Level at 4.00 ms, with 3 strays", "No lasting slowdown", and nothing to check again. Builds 40, 50 and 60 are each "+100%", and "Set aside as stray until a second run agrees".
4. **The first screen says "No range needs narrowing" while one more run would narrow an open range.**
   - Input: `4 4 4` at 10 and 20, `21: 9`, and `6 6 6` at 22 and 40.
   - Right: it shouldn't say so. The slowdown is Open with two suspects, and build 21 has only a hitch. Adding `21: 4 4 4` pins it to 22. README.md gives what Check again offers, but nothing allows this sentence here.
   - Seen: the tile is Open, "+50% in builds 21–22". Beside it is "No range needs narrowing. It's a good moment to time the newest build.", with nothing to time or check. About 1 in 80 of the 12,000 hunts ended with an open range and nothing offered.

### For the owner to decide

README.md names these gaps, or allows them, and each could hurt a user.

- **A build is blamed although the one before it was timed slow as often as fast.** `10: 4 4 4`, `20: 4 4 4`, `20: 6 6 6`, with `6 6 6` at 21 and 30, is Pinned: "It began in 21. The build just before it is fast." The other run of 20 is listed as a stray, but the slowdown shows no doubt, and Check again doesn't offer 20.
- **A recovery that's just under a step is denied.** Steady runs of 4, 4, 4.24, 4.24, 4.24, 4.05 and 4.05 ms give "+6.0%" and "The speed hasn't come back", with no strays. The last two builds are within 1.3% of the old level.
- **Two small rises add up unseen.** Two steady runs at each of 4, 4.19 and 4.39 ms are "Level at 4.19 ms", with "No lasting slowdown of 5% or more", though the time rose by 9.8% and stayed there.
- **An import drops a real second run, but keeps a repeated line.** Take `4 4 4` at 10 and 20, `21: 6`, and `6 6 6` at 30 and 40. A teammate's `21: 6`, with another day and a note, is "no runs that are new", so the note is lost and it stays Unconfirmed. But a file with the line `21: 6` twice, as when two sheets are pasted together, makes it Pinned.

It doesn't mention these:

- **An import's Undo deletes a run that has been corrected since,** with no warning. A build list's Undo leaves later changes alone.
- **A double click on a slowdown's Skip skips two builds,** for every card and scene. With a range of 21–30, that's 25 and then 24. Both are shown, with Unskip.
- **Export gives a file with no runs, and no warning, if it's pressed while the notebook is loading.** With 10,000 runs, that was only in the first fifth of a second after the top bar appeared, but a slower device would take longer.
- **An example's run can outlive the example.** Delete one, remove the example, and undo the deletion. The example's notice comes back, with that one run.
