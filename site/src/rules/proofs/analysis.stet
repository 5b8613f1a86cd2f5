part of analysis

spec fn describe_all(
  slowdowns: [Slowdown],
  stretches: [Stretch],
  percent: Percent,
  tolerance: F64,
) -> Bool {
  slowdowns.size == steps_up(stretches, stretches.size).size
    and every i, at in steps_up(stretches, stretches.size) {
      describes(slowdowns[i], stretches, at, percent, tolerance)
    }
}

proof fn pins_take_two_timings(
  slowdowns: [Slowdown],
  stretches: [Stretch],
  percent: Percent,
  tolerance: F64,
  sifted: [Run],
) {
  require describe_all(slowdowns, stretches, percent, tolerance)
  require stretches.size <= 1
    or every stretch in stretches { has_no_more_timings(stretch.sifted, sifted) }
  claim every slowdown in slowdowns {
    if slowdown.doubt is none {
      count_timings(sifted, slowdown.suspects.last_fast) >= 2
        and count_timings(sifted, slowdown.suspects.first_slow) >= 2
    }
  }

  prove every i, slowdown in slowdowns {
    if slowdown.doubt is none {
      count_timings(sifted, slowdown.suspects.last_fast) >= 2
        and count_timings(sifted, slowdown.suspects.first_slow) >= 2
    }
  } by {
    // Each end's timings are counted in the stretch on its own side of the step.
    at = steps_up(stretches, stretches.size)[i]
    (before, after, range) = (stretches[at - 1], stretches[at], slowdown.suspects)
    clear_timings_are_sifted(range.last_fast, before, after, tolerance, sifted)
    clear_timings_are_sifted(range.first_slow, after, before, tolerance, sifted)
  }
}

proof fn clear_timings_are_sifted(
  build: Build,
  stretch: Stretch,
  neighbor: Stretch,
  tolerance: F64,
  sifted: [Run],
) {
  require has_no_more_timings(stretch.sifted, sifted)
  claim count_clear_timings(build, stretch, neighbor, tolerance) <= count_timings(sifted, build)
}

spec fn are_alike(one: Slowdown, other: Slowdown) -> Bool {
  one.suspects.last_fast == other.suspects.last_fast
    and one.suspects.first_slow == other.suspects.first_slow
    and (one.doubt is none) == (other.doubt is none)
    and (one.doubt is some(:lone_run(_))) == (other.doubt is some(:lone_run(_)))
    and one.before == other.before
    and one.after == other.after
    and one.recovery == other.recovery
}

// `describes` leaves no choice of ends, doubt or recovery, and looks neither at the runs as they
// were entered nor at which builds exist. So two analyses with the same findings have the same
// slowdowns, but for their suspects, and with the same builds they have those too.
pub proof fn findings_decide_slowdowns(
  one: Analysis,
  other: Analysis,
  sifted: History,
  found: Outline,
) {
  require one.percent == other.percent
  require follow_from(one.stretches, one.tolerance, sifted, found)
  require follow_from(other.stretches, other.tolerance, sifted, found)
  claim one.slowdowns.size == other.slowdowns.size
  claim every i, slowdown in one.slowdowns { are_alike(slowdown, other.slowdowns[i]) }
  claim if identical(one.existing, other.existing) {
    every i, slowdown in one.slowdowns {
      slowdown.suspects == other.slowdowns[i].suspects
        and slowdown.status() == other.slowdowns[i].status()
    }
  }

  (a, b) = (one.stretches[..], other.stretches[..])
  if a.size > 1 {
    same_steps_up(a, b)
    prove every i, slowdown in one.slowdowns { are_alike(slowdown, other.slowdowns[i]) } by {
      described_alike(
        slowdown,
        other.slowdowns[i],
        a,
        b,
        steps_up(a, a.size)[i],
        one.percent,
        one.tolerance,
      )
    }
  }
}

spec fn have_same_findings(a: [Stretch], b: [Stretch]) -> Bool {
  a.size == b.size and every i, stretch in a { stretch.has_findings_of(b[i]) }
}

proof fn same_steps_up(a: [Stretch], b: [Stretch]) {
  require have_same_findings(a, b)
  claim identical(steps_up(a, a.size), steps_up(b, b.size))
}

proof fn described_alike(
  one: Slowdown,
  other: Slowdown,
  a: [Stretch],
  b: [Stretch],
  at: Int,
  percent: Percent,
  tolerance: F64,
) {
  require have_same_findings(a, b)
  require describes(one, a, at, percent, tolerance) and describes(other, b, at, percent, tolerance)
  claim are_alike(one, other)

  judged_alike(a[at - 1], a[at], b[at - 1], b[at], tolerance)
  judged_alike(a[at], a[at - 1], b[at], b[at - 1], tolerance)
  recovered_alike(one.recovery, other.recovery, a, b, at, percent, tolerance)
}

proof fn recovered_alike(
  one: Recovery?,
  other: Recovery?,
  a: [Stretch],
  b: [Stretch],
  slow: Int,
  percent: Percent,
  tolerance: F64,
) {
  require have_same_findings(a, b) and 1 <= slow < a.size
  require is_recovery_from(one, a, slow, percent, tolerance)
  require is_recovery_from(other, b, slow, percent, tolerance)
  claim one == other

  if one is some(ours) and other is some(theirs) {
    prove every at in 1..a.size {
      if ours.is_at(a, at, tolerance) and theirs.is_at(b, at, tolerance) { ours == theirs }
    } by {
      judged_alike(a[at], a[at - 1], b[at], b[at - 1], tolerance)
    }
  }
}

spec fn are_judged_alike(
  a: Stretch,
  beside_a: Stretch,
  b: Stretch,
  beside_b: Stretch,
  tolerance: F64,
) -> Bool {
  count_clear(a, beside_a, tolerance) == count_clear(b, beside_b, tolerance)
    and (every build: Build {
      count_clear_timings(build, a, beside_a, tolerance)
        == count_clear_timings(build, b, beside_b, tolerance)
    })
    and every one: Build {
      every other: Build {
        (if is_first_clear_or_middle(one, a, beside_a, tolerance)
            and is_first_clear_or_middle(other, b, beside_b, tolerance) {
          one == other
        })
          and (if is_last_clear_or_middle(one, a, beside_a, tolerance)
              and is_last_clear_or_middle(other, b, beside_b, tolerance) {
                one == other
              })
      }
    }
}

proof fn judged_alike(
  a: Stretch,
  beside_a: Stretch,
  b: Stretch,
  beside_b: Stretch,
  tolerance: F64,
) {
  require a.has_findings_of(b) and beside_a.has_findings_of(beside_b)
  claim are_judged_alike(a, beside_a, b, beside_b, tolerance)

  prove every run in a.plateau.evidence {
    is_clear(run, a, beside_a, tolerance) == is_clear(run, b, beside_b, tolerance)
  }
}
