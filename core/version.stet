// One version of the user's program, as far as its stored records go.

import ./survival { Change, Fields }

// Why a version couldn't write, read or update a record, or a migration couldn't migrate it.
pub data Refusal { reason: Text }

// Turns a failure of the user's own into a Refusal, as in `catch e { fail Refusal.of(e) }`.
pub fn Refusal.of(failure: any Shown) -> Refusal { Refusal { reason: "{failure}" } }

// A script that edits stored records directly.
pub data Migration<Stored: Owned> { name: Text, migrate: fn(Stored) -> Stored fails Refusal }

// Stored is a record as it's kept, such as its JSON text, its bytes or a row's columns.
pub data Version<Stored: Owned> {
  name: Text,
  // The fields that this version knows. Any others that `read` returns are ignored.
  fields: List<Text>,
  // Makes a new record. It's only given fields that this version knows.
  write: fn(Fields) -> Stored fails Refusal,
  read: fn(Stored) -> Fields fails Refusal,
  // Edits a record that any version may have left. It's only asked for fields that it knows.
  update: fn(Stored, Change) -> Stored fails Refusal,
  // The fields that it writes once and never updates, such as an id.
  read_only: List<Text> = [],
  // Whether it would ever give the named field the value that it has in this record, or leave it
  // out if it has none. Writes and updates that it wouldn't make aren't tried.
  can_set: fn(Fields, Str) -> Bool = sets_anything,
  // A route runs this before the version starts. The first version can't have one.
  migration: Migration<Stored>? = none,
  // A route never runs a withdrawn version, though it does run its migration. The first and the
  // last version can't be withdrawn.
  is_withdrawn: Bool = false,
}

// What each version reads from one record, by its position in the suite. The views are frozen so
// that they can be handed out without copying.
pub type Views = Map<Int, Frozen<Fields>>

fn sets_anything(_record: Fields, _field: Str) -> Bool { true }

// The part of a record that this version knows.
fn known_part<Stored: Owned>(version: Version<Stored>, record: Fields) -> Fields {
  var part = Fields()
  for field in version.fields {
    if record.get(field) is some(value) { part[field] = value }
  }

  part
}

// What this version reads from a record, in the fields that it lists. Nothing else calls `read`.
pub fn read_known<Stored: Owned>(version: Version<Stored>, record: Stored) -> Fields fails Refusal {
  claim succeeds == (version.read(record) succeeds)
  claim if succeeds { is_view_of(version, record, result) }

  var view = version.read(record)
  view.retain((field, _) => version.fields.has(field))
  view
}

// The same, or none if it refuses the record, for a caller that has no use for the reason.
pub fn view_of<Stored: Owned>(version: Version<Stored>, record: Stored) -> Fields? {
  claim (result is not none) == (version.read(record) succeeds)
  claim if result is some(view) { is_view_of(version, record, view) }

  some(read_known(version, record)) catch _ { none }
}

// Whether this version gets the given value from a record. One that refuses the record doesn't.
pub fn reads_as<Stored: Owned>(version: Version<Stored>, record: Stored, right: Change) -> Bool {
  claim result == shows(version, record, right)

  if not version.fields.has(right.field) { return false }
  view = view_of(version, record) else return false
  view.get(right.field) == right.value
}

pub fn migration_of<Stored: Owned>(version: Version<Stored>) -> read Migration<Stored> {
  version.migration else panic("a plan only runs the migrations that versions bring")
}

// The view has what this version reads from the record, for each field that it knows.
pub spec fn is_view_of<Stored: Owned>(
  version: Version<Stored>,
  record: Stored,
  view: Fields,
) -> Bool {
  version.read(record) returns own
    and every field in version.fields { view.get(field) == own.get(field) }
}

pub spec fn are_views_of<Stored: Owned>(
  versions: [Version<Stored>],
  record: Stored,
  views: Views,
) -> Bool {
  every reader, view in views {
    0 <= reader < versions.size and is_view_of(versions[reader], record, view)
  }
}

// This version reads both records, and sees the field differ between them.
pub spec fn sees_change<Stored: Owned>(
  version: Version<Stored>,
  field: Str,
  before: Stored,
  after: Stored,
) -> Bool {
  version.read(before) returns was
    and version.read(after) returns now
    and was.get(field) != now.get(field)
}

pub spec fn shows<Stored: Owned>(version: Version<Stored>, record: Stored, right: Change) -> Bool {
  version.fields.has(right.field)
    and version.read(record) returns view
    and view.get(right.field) == right.value
}

// This version reads the field as one of these right values.
pub spec fn sees_right<Stored: Owned>(
  version: Version<Stored>,
  field: Str,
  record: Stored,
  values: [Change],
) -> Bool {
  any right in values { right.field == field and shows(version, record, right) }
}

// What this version makes of each sample that it could have written.
pub fn writable_samples<Stored: Owned>(
  version: Version<Stored>,
  samples: [Fields],
) -> List<Fields> {
  parts = samples.map(sample => known_part(version, sample))
  parts.filter(part => version.fields.all(field => version.can_set(part, field)))
}

// Whether this version would give a field this value, in some sample that it may not be able to
// write.
pub fn would_set<Stored: Owned>(
  version: Version<Stored>,
  samples: [Fields],
  change: Change,
) -> Bool {
  samples.any(sample => {
    var record = known_part(version, sample)
    set_field(edit record, change.field, change.value)
    version.can_set(record, change.field)
  })
}

fn updates_field<Stored: Owned>(version: Version<Stored>, field: Str) -> Bool {
  version.fields.has(field) and not version.read_only.has(field)
}

// The updates that this version could make to a record that it sees as `view`.
pub fn possible_changes<Stored: Owned>(
  version: Version<Stored>,
  view: Fields,
  changes: [Change],
) -> List<Change> {
  var record = copy view
  changes.filter(change => {
    if not updates_field(version, change.field) { return false }
    set_field(edit record, change.field, change.value)
    is_possible = version.can_set(record, change.field)
    set_field(edit record, change.field, view.get(change.field))
    is_possible
  })
}

pub fn set_field(edit record: Fields, field: Str, value: Str?) {
  if value is some(text) { record[field] = text } else { _ = record.swap_remove(field) }
}
