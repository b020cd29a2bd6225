// What the user asks to have tested, and the mistakes in it that would let a loss go unseen.

import ./acceptance { AcceptableLoss }
import ./schedule { Stage }
import ./survival { Change, Fields }
import ./version { Version, possible_changes, read_known, would_set, writable_samples }

pub type UpdateCount = Int where it >= 1

pub data Suite<Stored: Owned> {
  // Oldest first.
  versions: List<Version<Stored>>,
  // Each version writes the part of each sample that it knows. Updates set a field to each value
  // that it has in a sample, and clear it if a sample leaves it out.
  samples: List<Fields>,
  acceptable: List<AcceptableLoss> = [],
  // The most updates in one chain. Each one more multiplies the work by the number of updates that
  // the samples give.
  max_updates: UpdateCount = 2,
}

pub type SetupError =
  | no_versions
  | duplicate_version(Text)
  | unknown_version(Text)
  | unknown_field(Text)
  | no_fields(Text)
  | nothing_to_write(Text)
  | too_few_values(Text)
  // The version's name, and then the field's.
  | untested_field(Text, Text)
  | first_version_withdrawn(Text)
  | last_version_withdrawn(Text)
  // Each of these has a migration's name.
  | migration_of_first_version(Text)
  | migration_name_taken(Text)
  | migration_may_misread(Text)
  | unknown_migration(Text)
  | nothing_to_migrate(Text)
  | migration_never_read(Text)

SetupError is Shown {
  fn text(self) -> Text {
    match self {
      :no_versions => "there are no versions to run"
      :duplicate_version(name) => "two versions are named {name}"
      :unknown_version(name) => "no version is named {name}"
      :unknown_field(field) => "the field {field} is missing from a version's list of fields"
      :no_fields(name) => "the version {name} has no fields"
      :nothing_to_write(name) => "there's no sample that the version {name} can write"
      :too_few_values(field) => "the samples need more values of {field} to show it being lost"
      :untested_field(name, field) =>
        "the samples that the version {name} can write need more values of {field}"
      :first_version_withdrawn(name) => "the first version, {name}, can't be withdrawn"
      :last_version_withdrawn(name) => "the last version, {name}, can't be withdrawn"
      :migration_of_first_version(name) => "the first version can't have the migration {name}"
      :migration_name_taken(name) =>
        "the migration {name} has the name of a version or of another migration"
      :migration_may_misread(name) => "the migration {name} can lose a field, but can't misread one"
      :unknown_migration(name) => "no migration is named {name}"
      :nothing_to_migrate(name) => "no version runs before or during the migration {name}"
      :migration_never_read(name) => "no version runs during or after the migration {name}"
    }
  }
}

pub fn validate<Stored: Owned>(suite: Suite<Stored>) fails SetupError {
  claim if succeeds {
    not suite.versions.is_empty() and every version in suite.versions {
      not version.fields.is_empty()
        and every field in version.fields { has_enough_values(suite, field) }
    }
  }

  claim if succeeds {
    every version in suite.versions {
      every field in version.fields { not is_untested(suite, version, field) }
    }
  }

  claim if succeeds {
    not suite.versions[0].is_withdrawn and not suite.versions[suite.versions.size - 1].is_withdrawn
  }

  if suite.versions.is_empty() { fail :no_versions }

  var names = Set<Text>()
  for at, version in suite.versions {
    invariant every done in suite.versions[..at] { not done.fields.is_empty() }

    if names.has(version.name) { fail :duplicate_version(version.name) }
    names.add(version.name)
    validate_version(version, suite.samples)
  }

  first = suite.versions[0]
  last = suite.versions[suite.versions.size - 1]
  if first.is_withdrawn { fail :first_version_withdrawn(first.name) }
  if last.is_withdrawn { fail :last_version_withdrawn(last.name) }

  migrations = migration_names(suite)
  validate_migrations(migrations, names)

  known = known_fields(suite)
  for sample in suite.samples {
    for field, _ in sample {
      if not known.has(field) { fail :unknown_field(field) }
    }
  }

  for loss in suite.acceptable {
    if not known.has(loss.field) { fail :unknown_field(loss.field) }
    name = loss.by else continue
    if names.has(name) { continue }
    if not migrations.has(loss.by) { fail :unknown_version(name) }
    if loss.during == :reading { fail :migration_may_misread(name) }
  }

  if known.first_where(field => not has_enough_values(suite, field)) is some(field) {
    fail :too_few_values(field)
  }

  for version in suite.versions {
    if version.fields.first_where(field => is_untested(suite, version, field)) is some(field) {
      fail :untested_field(version.name, field)
    }
  }
}

pub fn validate_stages(stages: [Stage], names: [Text], migrations: [Text?] = []) fails SetupError {
  if stages.is_empty() { fail :no_versions }
  for at, stage in stages {
    running = stage.running()
    if stage is :migrate(name, _) {
      if not migrations.any(own => own == name) { fail :unknown_migration(name) }
      if not runs_a_version(stages[..=at]) { fail :nothing_to_migrate(name) }
      if not runs_a_version(stages[at..]) { fail :migration_never_read(name) }
    } else if running.is_empty() {
      fail :no_versions
    }

    if running.first_where(name => not names.has(name)) is some(name) {
      fail :unknown_version(name)
    }
  }
}

fn runs_a_version(stages: [Stage]) -> Bool { stages.any(stage => not stage.running().is_empty()) }

// A step and a declaration go by a name alone, so no two can share one.
fn validate_migrations(migrations: [Text?], versions: Set<Text>) fails SetupError {
  for at, migration in migrations {
    name = migration else continue
    if at == 0 { fail :migration_of_first_version(name) }
    if versions.has(name) or migrations[..at].has(migration) { fail :migration_name_taken(name) }
  }
}

fn validate_version<Stored: Owned>(version: Version<Stored>, samples: [Fields]) fails SetupError {
  if version.fields.is_empty() { fail :no_fields(version.name) }
  if writable_samples(version, samples).is_empty() { fail :nothing_to_write(version.name) }
  for field in version.read_only {
    if not version.fields.has(field) { fail :unknown_field(field) }
  }
}

// A field that never has a value can't be seen to vanish. And if it has only one, that may be a
// default, and an update that's ignored looks like one that worked.
fn has_enough_values<Stored: Owned>(suite: Suite<Stored>, field: Str) -> Bool {
  spec values = changes_to(field, suite.samples)

  claim if result {
    any change in values { change.value is not none and is_tried(suite, change) }
  }

  claim if result { values.count(change => is_tried(suite, change)) >= 2 }

  changes = changes_to(field, suite.samples).filter(change => is_tried(suite, change))
  changes.any(change => change.value is not none) and changes.size >= 2
}

// Whether the samples never have this version store a value whose loss it would notice. Another
// version's records won't do instead, since a pair is tested without them. It's let off if the
// samples have such values, and its `can_set` rules out every one.
fn is_untested<Stored: Owned>(suite: Suite<Stored>, version: Version<Stored>, field: Str) -> Bool {
  changes =
    changes_to(field, suite.samples).filter(change => not is_default(suite, version, change))
  if changes.any(change => is_put_at_risk(suite, version, change)) { return false }
  changes.all(change => change.value is none)
    or changes.any(change => would_set(version, suite.samples, change))
}

// Whether this version gives a record this value while a chain still has an update to lose it with.
fn is_put_at_risk<Stored: Owned>(
  suite: Suite<Stored>,
  version: Version<Stored>,
  change: Change,
) -> Bool {
  if suite.max_updates > 1 { return is_tried_by(suite, version, change) }
  writable_samples(version, suite.samples).any(sample => sample.get(change.field) == change.value)
}

// Whether this version shows this value in all the records whose writers don't know the field. If
// it can read no such record, its default is taken to be no value.
fn is_default<Stored: Owned>(
  suite: Suite<Stored>,
  version: Version<Stored>,
  change: Change,
) -> Bool {
  var is_shown = false
  for writer in suite.versions {
    if writer.fields.has(change.field) { continue }
    for sample in writable_samples(writer, suite.samples) {
      view = read_known(version, writer.write(sample)) catch _ { continue }
      if view.get(change.field) != change.value { return false }
      is_shown = true
    }
  }

  is_shown or change.value is none
}

// It isn't enough that a sample has a value, since `can_set` may rule it out in every version.
fn is_tried<Stored: Owned>(suite: Suite<Stored>, change: Change) -> Bool {
  suite.versions.any(own => own.fields.has(change.field) and is_tried_by(suite, own, change))
}

// Whether this version gives a record this value, in its write or in its first update.
fn is_tried_by<Stored: Owned>(
  suite: Suite<Stored>,
  version: Version<Stored>,
  change: Change,
) -> Bool {
  for sample in writable_samples(version, suite.samples) {
    if sample.get(change.field) == change.value or can_make(version, sample, change) { return true }
  }

  suite.versions.any(writer => writable_samples(writer, suite.samples).any(sample => {
    view = read_known(version, writer.write(sample)) catch _ { return false }
    can_make(version, view, change)
  }))
}

fn can_make<Stored: Owned>(version: Version<Stored>, view: Fields, change: Change) -> Bool {
  not possible_changes(version, view, [change]).is_empty()
}

pub fn version_names<Stored: Owned>(suite: Suite<Stored>) -> List<Text> {
  suite.versions.map(version => version.name)
}

// Oldest first.
pub fn withdrawn_names<Stored: Owned>(suite: Suite<Stored>) -> List<Text> {
  claim every name: Text {
    result.has(name)
      == any version in suite.versions { version.is_withdrawn and version.name == name }
  }

  suite.versions.filter_map(version => if version.is_withdrawn { some(version.name) } else { none })
}

// The name of each version's migration, by the version's position.
pub fn migration_names<Stored: Owned>(suite: Suite<Stored>) -> List<Text?> {
  suite.versions.map(version => version.migration?.name)
}

// Every update that the samples give.
pub fn sample_changes<Stored: Owned>(suite: Suite<Stored>) -> List<Change> {
  known_fields(suite).flat_map(field => changes_to(field, suite.samples))
}

fn changes_to(field: Str, samples: [Fields]) -> List<Change> {
  // Each value that a sample has, and only once.
  claim every change: Change {
    result.count_of(change)
      == if change.field == field and samples.any(sample => sample.get(field) == change.value) {
        1
      } else {
        0
      }
  }

  Set.of(samples.map(sample => Change { field, value: sample.get(field) })).keys()
}

pub fn known_fields<Stored: Owned>(suite: Suite<Stored>) -> List<Text> {
  claim every version in suite.versions {
    every field in version.fields { result.has(field) }
  }

  var fields = Set<Text>()
  for version in suite.versions { fields.extend(version.fields) }
  fields.keys()
}
