// A history's stretches and slowdowns, and how each of its runs is judged.
import ./clear_runs {
  clear_or_middle_runs, clear_timings, count_clear, count_clear_timings, is_clear,
  is_first_clear_or_middle, is_last_clear_or_middle,
}
import ./division { Division, divide, divides, follow_from, have_steps_of }
import ./existing { Existing, every_number }
import ./history { History }
import ./noise { is_off_level }
import ./recovery { Recovery, find_recovery, is_recovery_from }
import ./run { Build, Nanos, Run, count_timings, has_no_more_timings }
import ./search { Outline, find_plateaus, keeps_to_its_level }
import ./slowdown { End, Slowdown, find_doubt }
import ./stray_timings { without_stray_timings }
import ./stretch { Percent, Stretch, is_drawn_from, is_step }
import ./suspects { Suspects }

part proofs/analysis

// The build exists, is inside the range, and is neither tested nor skipped.
spec fn could_be_next(
  build: Build,
  range: Suspects,
  history: History,
  skipped: [Build],
  existing: Existing,
) -> Bool {
  range.last_fast < build < range.first_slow
    and existing.has(build)
    and not skipped.has(build)
    and every run in history.runs { run.build != build }
}

// The suggestion is the best of those builds. There's none only if there's no such build.
spec fn is_well_advised(
  slowdown: Slowdown,
  history: History,
  skipped: [Build],
  existing: Existing,
) -> Bool {
  range = slowdown.suspects
  (if slowdown.next is some(next) { could_be_next(next, range, history, skipped, existing) })
    and every other: Build {
      if could_be_next(other, range, history, skipped, existing) {
        slowdown.next is some(next) and range.is_no_worse(next, other, existing)
      }
    }
}

// The places of the stretches that are slower than the one before, among the first `size`.
spec fn steps_up(stretches: [Stretch], size: Int) -> [Int] {
  range_list(1, size)
    .filter(at => 1 <= at < stretches.size and stretches[at].level() > stretches[at - 1].level())
}

// The slowdown is that of the step into the stretch at `at`. Its range runs from the last build
// that's clearly in the stretch before, to the first that's clearly in this one.
spec fn describes(
  slowdown: Slowdown,
  stretches: [Stretch],
  at: Int,
  percent: Percent,
  tolerance: F64,
) -> Bool {
  opaque

  if not (1 <= at < stretches.size) { return false }
  (before, after, range) = (stretches[at - 1], stretches[at], slowdown.suspects)
  fewest_clear = min(count_clear(before, after, tolerance), count_clear(after, before, tolerance))
  fewest_timings = min(
    count_clear_timings(range.last_fast, before, after, tolerance),
    count_clear_timings(range.first_slow, after, before, tolerance),
  )
  slowdown.before == before.level()
    and slowdown.after == after.level()
    and is_last_clear_or_middle(range.last_fast, before, after, tolerance)
    and is_first_clear_or_middle(range.first_slow, after, before, tolerance)
    and (slowdown.doubt is some(:lone_run(_))) == (fewest_clear < 2)
    and (slowdown.doubt is none) == (fewest_clear >= 2 and fewest_timings >= 2)
    and is_recovery_from(slowdown.recovery, stretches, at, percent, tolerance)
}

pub type Analysis {
  pub readonly history: History,
  pub readonly percent: Percent,
  pub readonly skipped: List<Build>,
  pub readonly existing: Existing,
  pub readonly tolerance: F64,
  pub readonly stretches: List<Stretch>,
  pub readonly slowdowns: List<Slowdown>,
  // Each build's timings that aren't strays. Equal timings of one build bear each other out, so it
  // doesn't matter which run has them.
  borne_out: Set<(Build, Nanos)>,
}
  claim divides(@stretches, @history)
  claim is_drawn_from(@stretches.flat_map(stretch => stretch.plateau.evidence), @history.runs)
  claim @stretches.size <= 1
    or every stretch in @stretches { keeps_to_its_level(stretch.plateau, @tolerance) }
  claim every i in 1..@stretches.size {
    is_step(@stretches[i - 1].plateau, @stretches[i].plateau, @percent)
  }
  claim every slowdown in @slowdowns { is_well_advised(slowdown, @history, @skipped, @existing) }
  claim every slowdown in @slowdowns { slowdown.suspects.are_among(@existing) }
  claim every slowdown in @slowdowns { slowdown.before < slowdown.after }
  // Each step up has exactly one slowdown, and they're in the same order.
  claim @slowdowns.size == steps_up(@stretches, @stretches.size).size
  claim every i, at in steps_up(@stretches, @stretches.size) {
    describes(@slowdowns[i], @stretches, at, @percent, @tolerance)
  }

// `skipped` has the builds that can't be timed, because they're broken or were never made. `known`
// has those that exist by the build list and the other histories' runs. This history adds its own,
// apart from any that has only stray timings, since a stray may change no range and no status.
pub fn Analysis.new(
  history: History,
  percent: Percent,
  skipped: [Build],
  known: Existing = every_number,
) -> Analysis {
  claim identical(result.history, history)
  claim result.percent == percent and result.skipped == skipped
  claim identical(
    result.existing,
    known.including(without_stray_timings(history, percent).builds()),
  )
  claim identical(result.stretches, divide(history, percent).stretches)
  claim have_steps_of(
    result.stretches,
    find_plateaus(without_stray_timings(history, percent), percent).plateaus,
  )
  claim follow_from(
    result.stretches,
    result.tolerance,
    without_stray_timings(history, percent),
    find_plateaus(without_stray_timings(history, percent), percent),
  )

  // Nobody's change is blamed on the word of one timing, or of a stray.
  claim every slowdown in result.slowdowns {
    if slowdown.status() == :pinned {
      count_timings(without_stray_timings(history, percent).runs, slowdown.suspects.last_fast) >= 2
        and count_timings(
          without_stray_timings(history, percent).runs,
          slowdown.suspects.first_slow,
        ) >= 2
    }
  }

  // Nor is it blamed while another build could be at fault.
  claim every slowdown in result.slowdowns {
    if slowdown.status() == :pinned {
      every build: Build {
        if slowdown.suspects.last_fast < build < slowdown.suspects.first_slow {
          not known.has(build)
            and without_stray_timings(history, percent).runs.all(run => run.build != build)
        }
      }
    }
  }

  Division { stretches, tolerance, sifted } = divide(history, percent)
  existing = known.including(sifted.builds())
  ruled_out = tested_or_skipped(history, skipped)
  slowdowns = find_slowdowns(stretches, percent, tolerance, ruled_out, existing)
  proof pins_take_two_timings(
    slowdowns,
    stretches,
    percent,
    tolerance,
    without_stray_timings(history, percent).runs,
  )
  borne_out = timings_by_build(sifted)
  Analysis { history, percent, skipped, existing, tolerance, stretches, slowdowns, borne_out }
}

fn timings_by_build(history: History) -> Set<(Build, Nanos)> {
  Set.of(history.runs.flat_map(run => run.timings.map(timing => (run.build, timing))))
}

fn tested_or_skipped(history: History, skipped: [Build]) -> List<Build> {
  claim every slowdown: Slowdown {
    every existing: Existing {
      if slowdown.suspects.allows(slowdown.next, result, existing) {
        is_well_advised(slowdown, history, skipped, existing)
      }
    }
  }

  history.builds() + skipped
}

fn find_slowdowns(
  stretches: [Stretch],
  percent: Percent,
  tolerance: F64,
  ruled_out: [Build],
  existing: Existing,
) -> List<Slowdown> {
  claim result.size == steps_up(stretches, stretches.size).size
  claim every i, at in steps_up(stretches, stretches.size) {
    describes(result[i], stretches, at, percent, tolerance)
  }

  claim every found in result {
    found.before < found.after
      and found.suspects.are_among(existing)
      and found.suspects.allows(found.next, ruled_out, existing)
  }

  var slowdowns = List<Slowdown>()
  for at in 1..stretches.size {
    invariant slowdowns.size == steps_up(stretches, at).size
    invariant every i, step in steps_up(stretches, at) {
      describes(slowdowns[i], stretches, step, percent, tolerance)
    }

    if stretches[at].level() > stretches[at - 1].level() {
      slowdowns.push(slowdown_at(stretches, at, percent, tolerance, ruled_out, existing))
    }
  }

  slowdowns
}

// Only a run that's clearly fast or clearly slow narrows the range, so a build whose run is a stray
// stays under suspicion.
fn slowdown_at(
  stretches: [Stretch],
  at: Int,
  percent: Percent,
  tolerance: F64,
  ruled_out: [Build],
  existing: Existing,
) -> Slowdown {
  claim describes(result, stretches, at, percent, tolerance)
    and result.suspects.are_among(existing)
    and result.suspects.allows(result.next, ruled_out, existing)

  before = stretches[at - 1]
  after = stretches[at]
  fast = clear_or_middle_runs(before, after, tolerance)
  slow = clear_or_middle_runs(after, before, tolerance)
  (last_fast, first_slow) = (fast[fast.size - 1].build, slow[0].build)
  fast_timings = clear_timings(last_fast, before, after, tolerance)
  slow_timings = clear_timings(first_slow, after, before, tolerance)
  suspects = Suspects(last_fast, first_slow, existing: existing)
  Slowdown {
    before: before.level(),
    after: after.level(),
    suspects,
    next: suspects.suggest(ruled_out, existing: existing),
    doubt: find_doubt(
      End { build: last_fast, runs: fast.size, timings: fast_timings },
      End { build: first_slow, runs: slow.size, timings: slow_timings },
    ),
    recovery: find_recovery(stretches, at, percent, tolerance),
  }
}

pub fn Analysis.most_pressing(self) -> Slowdown? { @slowdowns.min_by(slowdown => slowdown.rank()) }

// The stretch that has a build which has been timed.
pub fn Analysis.stretch_of(self, build: Build) -> read Stretch {
  @stretches[@stretches.partition_point(stretch => stretch.last_build() < build)]
}

// One of the history's runs as it's judged, marked and plotted. That's without its stray timings,
// unless it has no others.
pub fn Analysis.judged(self, run: Run) -> Run {
  timings = run.timings.filter(timing => @borne_out.has((run.build, timing)))
  if timings.is_empty() { run } else { Run { ..run, timings } }
}

// Whether the page marks this run as a stray, which goes by the finished stretches and not by what
// the search set aside. A run inside a suspect range could belong to either side, so it has to be
// off both levels.
pub fn Analysis.is_stray_run(self, run: Run) -> Bool {
  judged = @judged(run)
  is_off_level(judged, @stretch_of(run.build).level(), @tolerance)
    and @slowdowns.all(
      it => not it.suspects.surrounds(run.build) or is_off_level(judged, it.after, @tolerance)
    )
}

pub fn Analysis.stray_runs(self) -> List<Run> { @history.runs.filter(run => @is_stray_run(run)) }
