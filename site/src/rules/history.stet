// Sorts the notebook's runs into histories, one for each card and scene.
import time
import ./run { Build, Nanos, Run, has_no_more_timings, median_of }
import ./stretch { is_drawn_from }

// What a history is about.
pub data Subject { scene: Text, card: Text }

pub fn subject_of(run: Run) -> Subject { Subject { scene: run.scene, card: run.card } }

// The rest of a run settles a tie between builds, so that the order of entry can't.
fn place_of(run: Run) -> (Build, [Nanos], time.Date, Str) {
  (run.build, run.timings[..], run.entered, run.note[..])
}

fn in_order(take runs: List<Run>) -> List<Run> {
  claim is_permutation(result, old runs)
  claim every i in 1..result.size { not (place_of(result[i]) < place_of(result[i - 1])) }

  runs.sort_by(run => place_of(run))
  runs
}

pub type History { pub readonly subject: Subject, pub readonly runs: List<Run> }
  // Timings from different cards are never pooled, and nor are those from different scenes.
  claim every run in @runs { run.card == @subject.card and run.scene == @subject.scene }
  // A history is ordered by build number, whatever the day of entry.
  claim every i in 1..@runs.size { @runs[i - 1].build <= @runs[i].build }
  claim every i in 1..@runs.size { place_of(@runs[i - 1]) <= place_of(@runs[i]) }

pub fn History.new(subject: Subject, notebook: [Run]) -> History {
  claim result.subject == subject
  claim is_permutation(result.runs, notebook.filter(run => subject_of(run) == subject))

  History { subject, runs: in_order(notebook.filter(run => subject_of(run) == subject)) }
}

// The same runs make the same history, and so the same findings, in whatever order they came.
pub proof fn order_of_entry_is_ignored(one: History, other: History) {
  require one.subject == other.subject and is_permutation(one.runs, other.runs)
  claim identical(one, other)

  permutation_sorted(one.runs, other.runs, (a, b) => place_of(a) < place_of(b))
}

// The builds that have been timed, in order and without repeats.
pub fn History.builds(self) -> List<Build> {
  claim every run in @runs { result.has(run.build) }
  claim every build in result { @runs.any(run => run.build == build) }
  claim every i in 1..result.size { result[i - 1] < result[i] }

  var builds = List<Build>()
  for run in @runs {
    if builds.last() != run.build { builds.push(run.build) }
  }

  builds
}

// Where a build's runs begin.
pub fn History.position_of(self, build: Build) -> Int {
  claim 0 <= result < @runs.size and @runs[result].build == build
  claim result == 0 or @runs[result - 1].build < build

  @runs.find_where(run => run.build == build) else panic("the build hasn't been timed")
}

// The runs of these two builds, and of any between them.
pub fn History.between(self, first: Build, last: Build) -> [Run] {
  claim has_no_more_timings(result, @runs)

  from_first = @runs[@runs.partition_point(run => run.build < first)..]
  from_first[..from_first.partition_point(run => run.build <= last)]
}

// A timed build's time is the median of all its timings, strays included.
pub fn History.time_of(self, build: Build) -> Nanos {
  median_of(@between(build, build).flat_map(run => run.timings))
}

pub fn History.times(self) -> List<Nanos> {
  claim result.size == @builds().size

  @builds().map(build => @time_of(build))
}

pub fn History.without(self, unwanted: [Run]) -> History {
  claim is_drawn_from(result.runs, @runs)

  History(@subject, @runs.filter(run => not unwanted.has(run)))
}

pub fn histories(notebook: [Run]) -> List<History> {
  claim every run in notebook { result.any(history => history.subject == subject_of(run)) }

  // A card and scene have only one history, and have none until they have a run.
  claim every later in 0..result.size {
    every earlier in 0..later { result[earlier].subject != result[later].subject }
  }

  claim every history in result { not history.runs.is_empty() }
  claim every history in result {
    is_permutation(history.runs, notebook.filter(run => subject_of(run) == history.subject))
  }

  var subjects = List<Subject>()
  for at, run in notebook {
    invariant every seen in notebook[..at] { subjects.has(subject_of(seen)) }
    invariant subjects.all_distinct(subject => subject)
    invariant every subject in subjects { notebook.any(seen => subject_of(seen) == subject) }

    if not subjects.has(subject_of(run)) { subjects.push(subject_of(run)) }
  }

  subjects.sort_by(subject => (subject.scene.lower_ascii(), subject.card.lower_ascii()))
  subjects.map(subject => History(subject, notebook))
}
