// A stray steadies no run, so the same builds are near each other with it or without. It keeps no
// timing company, so the same timings are borne out. And it's set aside itself.
part of one_stray

proof fn Mishap.stray_agrees_with_no_mate(self) {
  require @is_one_stray()
  claim every timing in @run.timings {
    agree(@stray, timing, @percent) == (timing == @stray)
      and agree(@stray, timing, scatter_in_a_run) == (timing == @stray)
  }
}

proof fn striking_keeps_counts(run: Run, stray: Nanos, timing: Nanos, percent: Percent) {
  require not agree(stray, timing, percent)
  claim count_agreeing(timing, run, percent)
    == struck_from(run, stray).sum(it => count_agreeing(timing, it, percent))
  claim every left in struck_from(run, stray) {
    count_agreeing(timing, left, percent) == count_agreeing(timing, run, percent)
  }
}

proof fn Mishap.stray_steadies_no_run(self) {
  require @is_one_stray()
  claim not is_repeated(@stray, @run)
  claim every left in struck_from(@run, @stray) {
    every timing in left.timings { is_repeated(timing, left) == is_repeated(timing, @run) }
  }

  claim is_steady(@run) == any left in struck_from(@run, @stray) { is_steady(left) }

  @stray_agrees_with_no_mate()
  count_same(@run.timings, it => agree(@stray, it, scatter_in_a_run), it => it == @stray)
  if struck_from(@run, @stray).first() is some(left) {
    prove every timing in @run.timings {
      if timing != @stray { is_repeated(timing, left) == is_repeated(timing, @run) }
    } by {
      striking_keeps_counts(@run, @stray, timing, scatter_in_a_run)
    }

    prove if is_steady(@run) { is_steady(left) }
    prove if is_steady(left) { is_steady(@run) }
  }
}

proof fn Mishap.stray_parts_no_builds(self, a: Build, b: Build) {
  require @is_one_stray()
  claim are_near(a, b, @spoiled.runs) == are_near(a, b, @clean.runs)
  claim if are_near(a, b, @spoiled.runs) { are_near(a, b, @others) and are_near(b, a, @others) }

  @stray_steadies_no_run()

  // In each history, the others count for the same, so only the stray's own run could differ.
  nearness_in_parts(@spoiled.runs, @others, [@run], a, b)
  nearness_in_parts(@clean.runs, @others, struck_from(@run, @stray), a, b)
}

proof fn nearness_in_parts(runs: [Run], some_runs: [Run], rest: [Run], a: Build, b: Build) {
  require is_permutation(runs, some_runs + rest)
  claim are_near(a, b, runs) == (are_near(a, b, some_runs) and are_near(a, b, rest))
}

// What one run adds to a timing's company.
spec fn share(other: Run, timing: Nanos, build: Build, runs: [Run], percent: Percent) -> Int {
  if are_near(build, other.build, runs) { count_agreeing(timing, other, percent) } else { 0 }
}

proof fn company_in_parts(
  runs: [Run],
  some_runs: [Run],
  rest: [Run],
  timing: Nanos,
  build: Build,
  percent: Percent,
) {
  require is_permutation(runs, some_runs + rest)
  claim company(timing, build, runs, percent)
    == some_runs.sum(it => share(it, timing, build, runs, percent))
      + rest.sum(it => share(it, timing, build, runs, percent))

  permutation_sum(runs, some_runs + rest, it => share(it, timing, build, runs, percent))
}

proof fn none_agrees(stray: Nanos, other: Run, percent: Percent) {
  require every timing in other.timings { differ(stray, timing, percent) }
  claim count_agreeing(stray, other, percent) == 0
}

proof fn Mishap.stray_has_no_company(self) {
  require @is_one_stray()
  claim company(@stray, @run.build, @spoiled.runs, @percent) <= 1

  @stray_agrees_with_no_mate()
  count_same(@run.timings, it => agree(@stray, it, @percent), it => it == @stray)
  company_in_parts(@spoiled.runs, @others, [@run], @stray, @run.build, @percent)
  prove every other in @others {
    share(other, @stray, @run.build, @spoiled.runs, @percent) == 0
  } by {
    @stray_parts_no_builds(@run.build, other.build)
    prove if are_near(@run.build, other.build, @others) {
      count_agreeing(@stray, other, @percent) == 0
    } by {
      none_agrees(@stray, other, @percent)
    }
  }
}

proof fn Mishap.stray_is_no_company(self, timing: Nanos, build: Build) {
  require @is_one_stray()
  require not (are_near(@run.build, build, @others) and agree(@stray, timing, @percent))
  claim company(timing, build, @spoiled.runs, @percent)
    == company(timing, build, @clean.runs, @percent)

  company_in_parts(@spoiled.runs, @others, [@run], timing, build, @percent)
  company_in_parts(@clean.runs, @others, struck_from(@run, @stray), timing, build, @percent)
  prove every other in @others {
    share(other, timing, build, @spoiled.runs, @percent)
      == share(other, timing, build, @clean.runs, @percent)
  } by {
    @stray_parts_no_builds(build, other.build)
  }

  @stray_parts_no_builds(build, @run.build)
  if are_near(build, @run.build, @spoiled.runs) {
    striking_keeps_counts(@run, @stray, timing, @percent)
  }
}

proof fn Mishap.other_runs_are_sifted_alike(self, at: Int) {
  require @is_one_stray() and 0 <= at < @others.size
  claim identical(
    sifted(@others[at], @spoiled.runs, @percent),
    sifted(@others[at], @clean.runs, @percent),
  )

  other = @others[at]
  prove every timing in other.timings {
    is_borne_out(timing, other, @spoiled.runs, @percent)
      == is_borne_out(timing, other, @clean.runs, @percent)
  } by {
    @stray_is_no_company(timing, other.build)
  }

  filter_same(
    other.timings,
    it => is_borne_out(it, other, @spoiled.runs, @percent),
    it => is_borne_out(it, other, @clean.runs, @percent),
  )
}

proof fn Mishap.its_own_run_is_sifted_alike(self) {
  require @is_one_stray()
  claim identical(
    sifted(@run, @spoiled.runs, @percent),
    struck_from(@run, @stray).flat_map(it => sifted(it, @clean.runs, @percent)),
  )

  @stray_agrees_with_no_mate()
  @stray_steadies_no_run()
  @stray_has_no_company()
  prove not is_borne_out(@stray, @run, @spoiled.runs, @percent)
  striking_keeps_filter(@run.timings, @stray, it => is_borne_out(it, @run, @spoiled.runs, @percent))
  if struck_from(@run, @stray).first() is some(left) {
    prove every timing in left.timings {
      is_borne_out(timing, @run, @spoiled.runs, @percent)
        == is_borne_out(timing, left, @clean.runs, @percent)
    } by {
      @stray_is_no_company(timing, @run.build)
    }

    filter_same(
      left.timings,
      it => is_borne_out(it, @run, @spoiled.runs, @percent),
      it => is_borne_out(it, left, @clean.runs, @percent),
    )
    prove identical(sifted(@run, @spoiled.runs, @percent), sifted(left, @clean.runs, @percent))
  }
}

proof fn striking_keeps_filter(timings: [Nanos], stray: Nanos, keep: fn(Nanos) -> Bool) {
  require not keep(stray)
  claim identical(timings.filter(it => it != stray).filter(keep), timings.filter(keep))
}

proof fn Mishap.stray_changes_no_sifting(self) {
  require @is_one_stray()
  claim is_permutation(
    @spoiled.runs.flat_map(it => sifted(it, @spoiled.runs, @percent)),
    @clean.runs.flat_map(it => sifted(it, @clean.runs, @percent)),
  )

  left = struck_from(@run, @stray)
  prove every at in 0..@others.size {
    identical(
      sifted(@others[at], @spoiled.runs, @percent),
      sifted(@others[at], @clean.runs, @percent),
    )
  } by {
    @other_runs_are_sifted_alike(at)
  }

  @its_own_run_is_sifted_alike()
  prove identical(
    @others.flat_map(it => sifted(it, @spoiled.runs, @percent)),
    @others.flat_map(it => sifted(it, @clean.runs, @percent)),
  )
  sifting_in_parts(@spoiled.runs, @others, [@run], @percent)
  sifting_in_parts(@clean.runs, @others, left, @percent)
}

proof fn sifting_in_parts(runs: [Run], some_runs: [Run], rest: [Run], percent: Percent) {
  require is_permutation(runs, some_runs + rest)
  claim is_permutation(
    sifted_among(runs, runs, percent),
    sifted_among(some_runs, runs, percent) + sifted_among(rest, runs, percent),
  )

  sifting_ignores_order(runs, some_runs + rest, runs, percent)
}

spec fn sifted_among(part: [Run], runs: [Run], percent: Percent) -> [Run] {
  part.flat_map(run => sifted(run, runs, percent))
}

proof fn sifting_ignores_order(a: [Run], b: [Run], runs: [Run], percent: Percent) {
  require is_permutation(a, b)
  claim is_permutation(sifted_among(a, runs, percent), sifted_among(b, runs, percent))

  prove every kept: Run {
    sifted_among(a, runs, percent).count_of(kept) == sifted_among(b, runs, percent).count_of(kept)
  } by {
    // Each count is a sum over the runs, and a sum ignores their order.
    copies_by_run(a, runs, percent, kept)
    copies_by_run(b, runs, percent, kept)
    permutation_sum(a, b, run => sifted(run, runs, percent).count_of(kept))
  }
}

proof fn copies_by_run(part: [Run], runs: [Run], percent: Percent, kept: Run) {
  claim sifted_among(part, runs, percent).count_of(kept)
    == part.sum(run => sifted(run, runs, percent).count_of(kept))

  if not part.is_empty() { copies_by_run(part[..part.size - 1], runs, percent, kept) }
}

proof fn Mishap.stray_changes_no_evidence(self) {
  require @is_one_stray()
  claim identical(
    without_stray_timings(@spoiled, @percent),
    without_stray_timings(@clean, @percent),
  )

  @stray_changes_no_sifting()
  order_of_entry_is_ignored(
    without_stray_timings(@spoiled, @percent),
    without_stray_timings(@clean, @percent),
  )
}

proof fn evidence_has_two_outside(stretches: [Stretch], percent: Percent, low: Nanos, high: Nanos) {
  require stretches.size >= 2 and is_step(stretches[0].plateau, stretches[1].plateau, percent)
  require (high - low) * 100 < low * percent
  claim outside_in(stretches.flat_map(stretch => stretch.plateau.evidence), low, high) >= 2

  a_step_takes_two_timings(stretches[0].plateau, stretches[1].plateau, percent, low, high)
  prove identical(stretches, [stretches[0]] + [stretches[1]] + stretches[2..])
  rest = stretches[2..].flat_map(stretch => stretch.plateau.evidence)
  counted_by_run(stretches[0].plateau.evidence, low, high)
  counted_by_run(stretches[1].plateau.evidence, low, high)
  counted_by_run(rest, low, high)
}
