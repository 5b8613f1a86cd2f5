// A notebook of two cards, for the tests of renames, deletions and their Undos.
import test_tabs { BrowserTab }
import ../rules/helpers { day, runs_from }
import ../rules/run { Run }
import ./pages { open_with }

pub const fog_on_devkit = "/?scene=Fog&card=Devkit B"

pub fn runs_of(card: Str, scene: Str, text: Str) -> List<Run> {
  runs_from(text).map(run => Run {
    ..run,
    card,
    scene,
    entered: day(run.build / 10),
    note: if run.build == 40 { "Devkit B was warm" } else { "" },
  })
}

pub fn ten_runs(card: Str = "Devkit B") -> List<Run> {
  runs_of(card, "Fog", "10: 4 4 4, 20: 4 4 4, 30: 6 6 6, 40: 6 6 6")
    + runs_of(card, "Rain", "10: 2 2 2, 40: 2 2 2")
    + runs_of("Devkit B2", "Fog", "10: 8 8 8, 20: 8 8 8, 30: 10 10 10, 40: 10 10 10")
}

pub fn open_devkit() -> BrowserTab { open_with(ten_runs(), address: fog_on_devkit) }
