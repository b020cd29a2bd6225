// Small versions for the tests, which keep a contact in a row of named columns.

import ./acceptance { AcceptableLoss }
import ./helpers { ann, named }
import ./suite { Suite }
import ./survival { Change, Fields }
import ./version { Refusal, Version }

pub type Row = List<(Text, Text)>

// A field is written to all of its columns, and read from the first one that the row has.
pub data Mapping { field: Text, columns: List<Text>, absence: Absence = :left_out }

// How a version stores a field that has no value, and what it shows if the row has none of the
// field's columns. Every version reads a blank column as no value.
pub table Absence | is_blank: Bool | default: Str? {
  left_out        | false          | none
  blank           | true           | none
  shows_555       | true           | "555"
  shows_unlisted  | true           | "unlisted"
}

// What a version does about columns that it doesn't know.
pub type Strangers = keep | drop | refuse

pub fn plain(field: Str) -> Mapping { Mapping { field, columns: [field] } }

pub fn toy(name: Str, mappings: [Mapping], strangers: Strangers) -> Version<Row> {
  Version {
    name,
    fields: mappings.map(mapping => mapping.field),
    write: write_row(_, mappings),
    read: read_row(_, mappings, strangers),
    update: update_row(_, _, mappings, strangers),
  }
}

// Knows only the name.
pub fn narrow(name: Str, strangers: Strangers) -> Version<Row> {
  toy(name, [plain("name")], strangers)
}

// Knows the phone too.
pub fn wide(name: Str) -> Version<Row> { toy(name, [plain("name"), plain("phone")], :keep) }

// The same, with its own way to treat a missing phone.
pub fn with_phone(name: Str, absence: Absence) -> Version<Row> {
  toy(name, [plain("name"), Mapping { ..plain("phone"), absence }], :keep)
}

// Knows only the name, and keeps it in these columns.
pub fn renamed(name: Str, take columns: List<Text>, strangers: Strangers = :drop) -> Version<Row> {
  toy(name, [Mapping { field: "name", columns }], strangers)
}

pub fn suite_of(take versions: List<Version<Row>>) -> Suite<Row> {
  has_phone = versions.any(version => version.fields.has("phone"))
  Suite { versions, samples: [if has_phone { ann() } else { named("Ann") }, named("Bo")] }
}

pub fn withdrawing(take suite: Suite<Row>, names: [Text]) -> Suite<Row> {
  for edit version in suite.versions { version.is_withdrawn = names.has(version.name) }
  suite
}

// These stand in for one of a version's functions, as in
// `Version { ..wide("v1"), write: write_nothing }`.
pub fn sets_nothing(_record: Fields, _field: Str) -> Bool { false }
pub fn write_nothing(_fields: Fields) -> Row { [] }
pub fn refuse_write(_fields: Fields) -> Row { fail Refusal { reason: "full" } }

pub fn write_with_phone(fields: Fields) -> Row {
  if not fields.has("phone") { fail Refusal { reason: "no phone" } }
  wide("").write(fields)
}

fn write_row(fields: Fields, mappings: [Mapping]) -> Row {
  var row = Row()
  for mapping in mappings {
    if not fields.has(mapping.field) and not mapping.absence.is_blank { continue }
    for column in mapping.columns { row.push((column, fields.get(mapping.field) else "")) }
  }

  row.sorted()
}

fn read_row(row: Row, mappings: [Mapping], strangers: Strangers) -> Fields {
  if strangers == :refuse and row.first_where(cell => is_stranger(cell.0, mappings)) is some(cell) {
    fail Refusal { reason: "unknown column {cell.0}" }
  }

  var fields = Fields()
  for mapping in mappings {
    if mapping.absence.default is some(value) { fields[mapping.field] = value }
    for column in reverse mapping.columns {
      if row.first_where(cell => cell.0 == column) is some(cell) { fields[mapping.field] = cell.1 }
    }
  }

  fields.retain((_, value) => not value.is_empty())
  fields
}

fn update_row(row: Row, change: Change, mappings: [Mapping], strangers: Strangers) -> Row {
  var fields = read_row(row, mappings, strangers)
  _ = fields.swap_remove(change.field)
  if change.value is some(value) { fields[change.field] = value }
  kept = row.filter(cell => strangers == :keep and is_stranger(cell.0, mappings))
  (write_row(fields, mappings) + kept).sorted()
}

fn is_stranger(column: Str, mappings: [Mapping]) -> Bool {
  not mappings.any(mapping => mapping.columns.has(column))
}

// What generated tests make a version from.
pub type NameColumns = old | both | new
pub data Design { name_columns: NameColumns, has_phone: Bool, strangers: Strangers }

// These are drawn apart from a Design, since few fleets pass if every version has some.
pub data Quirks { phone: Absence = :left_out, read_only: ReadOnly = :nothing }

// The other field is the phone or the tier.
pub type ReadOnly = nothing | the_name | the_other | everything

pub fn ReadOnly.among(self, fields: [Text]) -> List<Text> {
  fields.filter(field => match self {
    :nothing => false
    :the_name => field == "name"
    :the_other => field != "name"
    :everything => true
  })
}

// The versions are named v0, v1 and so on.
pub fn suite_from(designs: [Design], quirks: [Quirks] = []) -> Suite<Row> {
  suite_of(List.filled_by(designs.size, i => {
    built("v{i}", designs[i], quirks.get(i) else Quirks {})
  }))
}

fn built(name: Str, design: Design, quirks: Quirks) -> Version<Row> {
  var mappings: List<Mapping> = [name_in(design.name_columns)]
  if design.has_phone {
    mappings.push(Mapping { ..plain("phone"), absence: quirks.phone })
  }

  var version = toy(name, mappings, design.strangers)
  version.read_only = quirks.read_only.among(version.fields)
  version
}

fn name_in(name_columns: NameColumns) -> Mapping {
  columns: List<Text> = match name_columns {
    :old => ["name"]
    :both => ["title", "name"]
    :new => ["title"]
  }

  Mapping { field: "name", columns }
}

// Whether a version knows the tier, and what it reads a stored "gold" as. One that misreads "gold"
// never sets it, but "other" is stored as "gold".
pub type TierReading = unknown | exact | gold_as_free | gold_as_other

// An update touches only its own field's columns, or writes back all that its version read, and
// keeps or drops the other columns.
pub type Updates = in_place | rewriting | dropping

pub data Habits {
  name_columns: NameColumns = :old,
  tier: TierReading = :unknown,
  updates: Updates = :in_place,
}

// The versions are named v1, v2 and so on. Ann's tier is "gold", and Bo's is "free".
pub fn suite_with(habits: [Habits], take acceptable: List<AcceptableLoss>) -> Suite<Row> {
  versions = List.filled_by(habits.size, i => with_habits("v{i + 1}", habits[i]))
  var samples: List<Fields> = [named("Ann"), named("Bo")]
  if habits.any(own => own.tier != :unknown) {
    samples[0]["tier"] = "gold"
    samples[1]["tier"] = "free"
  }

  Suite { versions, samples, acceptable }
}

pub fn with_habits(name: Str, habits: Habits) -> Version<Row> {
  Version {
    name,
    fields: habits.mappings().map(mapping => mapping.field),
    write: write_with(_, habits),
    read: read_with(_, habits),
    update: update_with(_, _, habits),
    can_set: can_set_with(_, _, habits),
  }
}

fn Habits.mappings(self) -> List<Mapping> {
  if @tier == :unknown { [name_in(@name_columns)] } else { [name_in(@name_columns), plain("tier")] }
}

fn write_with(fields: Fields, habits: Habits) -> Row {
  var stored = copy fields
  if fields.get("tier") == "other" { stored["tier"] = "gold" }
  write_row(stored, habits.mappings())
}

fn read_with(row: Row, habits: Habits) -> Fields {
  var fields = read_row(row, habits.mappings(), :keep)
  if fields.get("tier") == "gold" {
    if habits.tier == :gold_as_free { fields["tier"] = "free" }
    if habits.tier == :gold_as_other { fields["tier"] = "other" }
  }

  fields
}

fn update_with(row: Row, change: Change, habits: Habits) -> Row {
  var fields = if habits.updates == :in_place { Fields() } else { read_with(row, habits) }
  _ = fields.swap_remove(change.field)
  if change.value is some(value) { fields[change.field] = value }
  written = write_with(fields, habits)
  if habits.updates == :dropping { return written }

  targeted = habits.mappings().filter(mapping => mapping.field == change.field)
  others = row.filter(cell => is_stranger(cell.0, targeted))
  (written + others.filter(cell => not written.any(own => own.0 == cell.0))).sorted()
}

fn can_set_with(record: Fields, field: Str, habits: Habits) -> Bool {
  habits.tier == :exact or record.get(field) != "gold"
}
