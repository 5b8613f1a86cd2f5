// What a build list may change and what it may not, as claims that compare whole analyses.
import ./analysis { Analysis, findings_decide_slowdowns }
import ./existing { Existing }
import ./history { History }
import ./run { Build }
import ./search { find_plateaus }
import ./stray_timings { without_stray_timings }
import ./stretch { Percent }

// Whichever builds exist, a history has the same steps and levels, and each of its slowdowns has
// the same ends and recovery.
pub proof fn the_list_moves_no_finding(
  history: History,
  percent: Percent,
  skipped: List<Build>,
  one: Existing,
  other: Existing,
) {
  claim if Analysis(history, percent, skipped, known: one) returns ours {
    if Analysis(history, percent, skipped, known: other) returns theirs {
      identical(ours.stretches, theirs.stretches)
        and ours.slowdowns.size == theirs.slowdowns.size
        and every i, slowdown in ours.slowdowns {
          slowdown.suspects.last_fast == theirs.slowdowns[i].suspects.last_fast
            and slowdown.suspects.first_slow == theirs.slowdowns[i].suspects.first_slow
            and slowdown.recovery == theirs.slowdowns[i].recovery
        }
    }
  }

  findings_decide_slowdowns(
    Analysis(history, percent, skipped, known: one),
    Analysis(history, percent, skipped, known: other),
    without_stray_timings(history, percent),
    find_plateaus(without_stray_timings(history, percent), percent),
  )
}

// With an empty list, every number in a range is a suspect.
pub proof fn no_list_clears_no_build(analysis: Analysis, at: Int) {
  require not analysis.existing.has_list() and 0 <= at < analysis.slowdowns.size

  spec range = analysis.slowdowns[at].suspects
  claim range.first == range.last_fast + 1 and range.count == range.first_slow - range.last_fast

  prove range.are_among(analysis.existing) and analysis.existing.has(range.last_fast + 1)
}
