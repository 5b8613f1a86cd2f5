// A made-up notebook for a first visit. Its true speeds are known, so it can also pretend to time
// any build, and a visitor can watch a range close in.
import random
import time
import ./history { Subject }
import ./run { Build, Nanos, Run }

// The cards are invented too, so that no real timing is ever pooled with these.
table Card | title: Str       | slowness: F64 | scatter: F64 {
  aurora   | "Aurora 780"     | 1.0           | 0.008
  basalt   | "Basalt X2"      | 1.4           | 0.010
  kestrel  | "Kestrel Mobile" | 3.1           | 0.014
}

table Scene | title: Str       | ms: F64 {
  alley     | "Neon alley"     | 2.4
  ocean     | "Ocean surface"  | 3.1
  fog       | "Volumetric fog" | 4.2
}

table true_ratio(scene: Scene, card: Card, build: Int) -> F64 {
  :fog   | :aurora  | 1243..     => 1.24
  :fog   | :basalt  | 1243..     => 1.16
  :fog   | :kestrel | 1412..     => 1.17
  :fog   | :kestrel | 1243..     => 1.38
  :fog   | :aurora  | 1088..1150 => 1.14
  :ocean | :basalt  | 1131..1322 => 1.31
  :ocean | :kestrel | 1493..     => 1.22
  :alley | :aurora  | 1204..     => 0.85
  :alley | :kestrel | 1357..     => 1.19
  _      | _        | _          => 1.0
}

fn measure(scene: Scene, card: Card, build: Build, day: time.Date, edit rng: random.Rng) -> Run {
  true_ms = scene.ms * card.slowness * true_ratio(scene, card, build)
  micros = 1000.0 * true_ms * (1.0 + card.scatter * rng.normal())
  var timings = List<Nanos>()
  for _ in 0..3 + rng.below(3) {
    hundredths = (micros * (1.0 + card.scatter * rng.normal()) / 10.0).to_int_clamped(1, 100_000)
    timings.push(hundredths * 10_000)
  }

  Run { build, card: card.title, scene: scene.title, timings, entered: day }
}

fn parts_of(subject: Subject) -> (Scene, Card)? {
  scene = try Scene.all.first_where(it => it.title == subject.scene)
  card = try Card.all.first_where(it => it.title == subject.card)
  (scene, card)
}

pub fn cards() -> List<Text> { Card.all.map(card => card.title) }

pub fn can_pretend(subject: Subject) -> Bool { parts_of(subject) is not none }

pub fn pretend_run(subject: Subject, build: Build, today: time.Date, seed: Int) -> Run? {
  (scene, card) = try parts_of(subject)
  var rng = random.new(seed)
  Run { ..measure(scene, card, build, today, edit rng), note: "Simulated" }
}

fn builds_timed(scene: Scene, card: Card, edit rng: random.Rng) -> List<Build> {
  var builds: List<Build> = [1500], build = 1000
  while build < 1490 {
    builds.push(build)
    build += rng.between(10, 38)
  }

  // Someone has already hunted this slowdown down.
  if scene == :alley and card == :kestrel { builds += [1352, 1356, 1357, 1359] }
  builds
}

fn spoil(edit run: Run) {
  run.timings = run.timings.map(timing => timing + 800_000)
  run.note = "A backup may have been running"
}

pub fn runs(today: time.Date) -> List<Run> {
  var rng = random.new(7), all = List<Run>()
  for scene in Scene.all {
    for card in Card.all {
      for i, build in builds_timed(scene, card, edit rng) {
        day = today.plus_days(-rng.below(60)) else today
        var run = measure(scene, card, build, day, edit rng)
        if (scene, card, i) is (:fog, :aurora, 17) | (:alley, :basalt, 9) { spoil(edit run) }
        all.push(run)
      }
    }
  }

  all
}
