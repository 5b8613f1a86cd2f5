// The notebook as this browser keeps it. Only the runs, the build list and the settings are saved,
// and every finding is worked out from them.
import json { Json }
import locale
import page
import storage
import time
import ./rules/analysis { Analysis }
import ./rules/build_list { BuildList, Listed }
import ./rules/entry { names_in }
import ./rules/example
import ./rules/existing { Existing, every_number }
import ./rules/history { Subject, histories, subject_of }
import ./rules/leads { leads_in }
import ./rules/run { Build, Run }
import ./rules/stretch { Percent }
import ./rules/suspects { Suspects }

data Settings {
  smallest_step: Percent = 5,
  skipped: List<Build> = [],
  // Those of `skipped` that were skipped in one of the example's histories.
  skipped_in_example: List<Build> = [],
  has_visited: Bool = false,
}

Settings is Json

// The example's runs are known by their ids, so that removing it never takes a real run.
const example_prefix = "example-"

const list_key = "list"

live stored = storage.records<Run>("runs")

// The list is one record, since a long one with descriptions could outgrow a slot.
live lists = storage.records<BuildList>("builds")
live settings = storage.slot("settings", Settings {})

pub live is_loading = @stored.is_loading or @lists.is_loading
pub live is_unsaved = @stored.is_unavailable or @stored.has_failed or @lists.has_failed
pub live unreadable_count = @stored.unreadable.size
pub live is_list_unreadable = @lists.unreadable.has(list_key)
pub live build_list = @lists.all.get(list_key) else BuildList {}
pub live runs_by_id = @stored.all
pub live runs = @stored.all.values()
pub live names = names_in(@runs)
pub live smallest_step = @settings.value.smallest_step
pub live skipped = @settings.value.skipped
live listed = Existing(@build_list.descriptions.keys())

pub live analyses = histories(@runs).map(history => {
  Analysis(history, @smallest_step, @skipped, known: known_to(history.subject))
})

pub live leads = leads_in(@analyses)
pub live own_runs = @stored.all.filter((id, _) => not id.starts_with(example_prefix)).values()
pub live has_example = @own_runs.size < @runs.size

task greet_first_visit {
  run while not @is_loading

  if @settings.value.has_visited { return }
  @settings.change(it => it.has_visited = true)
  if @runs.is_empty() { load_example() }
}

pub fn today() -> time.Date { locale.local_date(Clock.now()) else time.date(Clock.now()) }

// The builds that exist, apart from those that only this history has timed.
fn known_to(subject: Subject) -> Existing {
  if is_example(subject) or not @listed.has_list() { return every_number }
  @listed.including(@own_runs.filter_map(run => if subject_of(run) == subject {
    none
  } else {
    run.build
  }))
}

pub fn listed_suspects(suspects: Suspects, subject: Subject) -> List<Listed> {
  if is_example(subject) { return [] }
  @build_list.select(build => suspects.first <= build <= suspects.first_slow)
}

pub fn description_of(build: Build, subject: Subject) -> Text? {
  description = try @build_list.descriptions.get(build)
  if description == "" or is_example(subject) { none } else { description }
}

// Whether the list covers this build, and doesn't have it.
pub fn is_unlisted(build: Build, subject: Subject) -> Bool {
  not @listed.has(build) and not is_example(subject)
}

pub fn analysis_of(subject: Subject) -> Analysis? {
  @analyses.first_where(analysis => analysis.history.subject == subject)
}

// Returns the new run's id.
pub fn add(run: Run) -> ignorable Text {
  id: Text = page.uuid()
  @stored.set(id, run)
  id
}

pub fn put(id: Str, run: Run) { @stored.set(id, run) }

pub fn remove(id: Str) { @stored.remove(id) }

// An example's run becomes the person's own once they've edited it, and so gets a new id.
pub fn revise(id: Str, run: Run) {
  if not id.starts_with(example_prefix) { return put(id, run) }
  remove(id)
  add(run)
}

pub fn set_build_list(list: BuildList) { @lists.set(list_key, list) }

pub fn set_smallest_step(percent: Percent) { @settings.change(it => it.smallest_step = percent) }

pub fn is_example(subject: Subject) -> Bool { @has_example and example.can_pretend(subject) }

// A build that's broken or was never made is skipped for every card and scene. `subject` is the
// history that suggested it, if one did.
pub fn skip(build: Build, subject: Subject?) {
  is_trial = subject is some(it) and is_example(it)
  @settings.change(it => {
    if it.skipped.has(build) { return }
    it.skipped.push(build)
    if is_trial { it.skipped_in_example.push(build) }
  })
}

pub fn unskip(build: Build) {
  @settings.change(it => {
    it.skipped.retain(other => other != build)
    it.skipped_in_example.retain(other => other != build)
  })
}

pub fn load_example() {
  for i, run in example.runs(today()) { @stored.set("{example_prefix}{i}", run) }
}

pub fn remove_example() {
  for id in @stored.all.keys() {
    if id.starts_with(example_prefix) { @stored.remove(id) }
  }

  // A build that was skipped only to try the example shouldn't be passed over in a real hunt.
  for build in copy @settings.value.skipped_in_example {
    if not @leads.any(lead => lead.slowdown.suspects.surrounds(build)) { unskip(build) }
  }
}

// Adds a made-up run to one of the example's histories. It goes when the example does.
pub fn simulate(subject: Subject, build: Build) -> Run? {
  run = try example.pretend_run(subject, build, today(), Random.below(1_000_000))
  @stored.set("{example_prefix}{page.uuid()}", run)
  run
}
