import ./analysis { Analysis }
import ./helpers { day }
import ./history { histories }
import ./spells { spells_in }

test "the example's slowdowns are the ones that were planted" {
  found = histories(runs(day(8))).flat_map(history => Analysis(history, 5, []).slowdowns)
  planted = [1357, 1131, 1493, 1088, 1243, 1243, 1243]
  expect found.map(it => it.status())
    == [:pinned, :recovered, :unconfirmed, :recovered, :open, :open, :open]
  for i, slowdown in found {
    expect slowdown.suspects.last_fast < planted[i] <= slowdown.suspects.first_slow
  }
}

expect pretend_run(Subject { scene: "Neon alley", card: "A real card" }, 1, day(8), 0) is none

expect histories(runs(day(8))).all(history => spells_in(Analysis(history, 5, [])).is_empty())
