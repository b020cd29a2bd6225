// The tests' one kit for making versions. Each keeps a contact in a row of named columns.
//
// Call `toy` with the fields that a version knows, or one of the shorthands below it. For a version
// that's odd in some other way, fill in a `Toy`. fleets.tests has types for drawing whole fleets of
// these, and scripts.tests gives them migrations.

import ./acceptance { AcceptableLoss }
import ./helpers { ann, gold_and_free, named }
import ./suite { Suite }
import ./survival { Change, Fields }
import ./version { Refusal, Version }

pub type Row = List<(Text, Text)>

// Every version reads a column that holds this as no value.
pub const blank_cell = "(blank)"

// How a version keeps one field.
pub data Kept {
  field: Text,
  // It's written to all of these, and read from the first one that the row has.
  columns: List<Text>,
  // An update of the field removes these as well.
  old_columns: List<Text> = [],
  // What it's taken to be if the row has none of its columns.
  shows: Text? = none,
  // What a write stores if it's given no value.
  stores: Text? = none,
  blanks: Blanks = :left_alone,
  gold: GoldReading = :exact,
  // What the version would never set it to.
  never_sets: List<Text?> = [],
  // Whether the version refuses to read a row that has none of its columns.
  is_required: Bool = false,
  // Whether it refuses to store a row that has no value for it. An update stores `shows` if it
  // must.
  is_needed: Bool = false,
  // Whether a write forgets it, though an update doesn't.
  is_unwritten: Bool = false,
}

// What a version does about a blank column, when it stores a field that has no value.
pub type Blanks = left_alone | removed | stored

// What a version reads a stored "gold" as. Every version stores "other" as "gold".
pub table GoldReading | shown: Str {
  exact               | "gold"
  gold_as_free        | "free"
  gold_as_other       | "other"
}

// How an update treats the columns of the other fields.
pub type Editing =
  // It doesn't touch them.
  | in_place
  // It stores all that it read, and keeps the columns that it doesn't know.
  | writing_back
  // It stores all that it read, and nothing else.
  | anew

pub data Toy {
  fields: List<Kept>,
  editing: Editing = :in_place,
  // Every update removes these columns.
  drops: List<Text> = [],
  // It can't read a row that has one of these columns, or any column at all if it's strict, unless
  // it knows that column.
  refuses: List<Text> = [],
  is_strict: Bool = false,
  ignores_clearing: Bool = false,
  // It saves nothing if it already reads the value that an update sets.
  skips_unchanged: Bool = false,
}

pub fn Toy.version(self, name: Str) -> Version<Row> {
  Version {
    name,
    fields: @fields.map(own => own.field),
    write: write(_, self),
    read: read(_, self),
    update: update(_, _, self),
    can_set: can_set(_, _, self),
  }
}

pub fn toy(name: Str, take fields: List<Kept>, editing: Editing = :in_place) -> Version<Row> {
  Toy { fields, editing }.version(name)
}

pub fn kept(field: Str) -> Kept { Kept { field, columns: [field] } }
pub fn showing(field: Str, shows: Str) -> Kept { Kept { ..kept(field), shows } }
pub fn name_in(take columns: List<Text>) -> Kept { Kept { field: "name", columns } }

// A version that misreads "gold" never sets it.
pub fn tier_read(gold: GoldReading) -> Kept {
  Kept { ..kept("tier"), gold, never_sets: if gold == :exact { [] } else { ["gold"] } }
}

// The ways to treat a missing phone.
pub table Absence | blanks: Blanks | default: Str? {
  left_out        | :removed       | none
  blank           | :stored        | none
  shows_555       | :stored        | "555"
  shows_unlisted  | :stored        | "unlisted"
}

pub fn phone(absence: Absence) -> Kept {
  Kept { ..kept("phone"), blanks: absence.blanks, shows: absence.default }
}

// Knows only the name.
pub fn narrow(name: Str, editing: Editing) -> Version<Row> { toy(name, [kept("name")], editing) }

// The same, and it refuses a row that has any other column.
pub fn strict(name: Str) -> Version<Row> {
  Toy { fields: [kept("name")], is_strict: true }.version(name)
}

// Knows only the name, and keeps it in these columns.
pub fn renamed(name: Str, take columns: List<Text>, editing: Editing = :anew) -> Version<Row> {
  toy(name, [name_in(columns)], editing)
}

// Knows the name and the phone.
pub fn wide(name: Str, absence: Absence = :left_out) -> Version<Row> {
  toy(name, [kept("name"), phone(absence)], :writing_back)
}

// These two are for `fleet_of`. The first knows only the name, and the second the tier too.
pub fn untiered(editing: Editing = :in_place) -> Toy { Toy { fields: [kept("name")], editing } }

pub fn tiered(gold: GoldReading = :exact, editing: Editing = :in_place) -> Toy {
  Toy { fields: [kept("name"), tier_read(gold)], editing }
}

// The same toy, with its name in these columns.
pub fn Toy.with_name_in(take self, take columns: List<Text>) -> Toy {
  @fields[0] = name_in(columns)
  self
}

// Each of these can take the place of one of a version's functions.
pub fn sets_nothing(_record: Fields, _field: Str) -> Bool { false }
pub fn write_nothing(_fields: Fields) -> Row { [] }
pub fn refuse_write(_fields: Fields) -> Row { fail Refusal { reason: "full" } }

pub fn write_with_phone(fields: Fields) -> Row {
  if not fields.has("phone") { fail Refusal { reason: "no phone" } }
  wide("").write(fields)
}

// The samples are Ann and Bo. Ann has a phone, if any version knows of one.
pub fn suite_of(take versions: List<Version<Row>>) -> Suite<Row> {
  has_phone = versions.any(version => version.fields.has("phone"))
  Suite { versions, samples: [if has_phone { ann() } else { named("Ann") }, named("Bo")] }
}

// The versions are named v1, v2 and so on. If any knows the tier, the samples have that in place of
// a phone: Ann's is "gold", and Bo's is "free".
pub fn fleet_of(toys: [Toy], take acceptable: List<AcceptableLoss> = []) -> Suite<Row> {
  var suite = suite_of(List.filled_by(toys.size, at => toys[at].version("v{at + 1}")))
  if suite.versions.any(version => version.fields.has("tier")) { suite.samples = gold_and_free() }
  suite.acceptable = acceptable
  suite
}

// Adds an empty sample, so that updates clear each field too.
pub fn with_clearing(take suite: Suite<Row>) -> Suite<Row> {
  suite.samples.push(Fields())
  suite
}

pub fn withdrawing(take suite: Suite<Row>, names: [Text]) -> Suite<Row> {
  for edit version in suite.versions { version.is_withdrawn = names.has(version.name) }
  suite
}

fn write(record: Fields, toy: Toy) -> Row {
  var row = Row()
  for own in toy.fields { own.store(edit row, record.get(own.field) else own.stores) }
  toy.check_needed(row)
  for own in toy.fields {
    if own.is_unwritten { remove(edit row, own.columns) }
  }

  row.sort()
  row
}

fn read(row: Row, toy: Toy) -> Fields {
  if row.first_where(cell => toy.refuses_column(cell.0)) is some(cell) {
    fail Refusal { reason: "unknown column {cell.0}" }
  }

  var record = Fields()
  for own in toy.fields {
    cell = own.cell_in(row)
    if cell is none and own.is_required { fail Refusal { reason: "no {own.field}" } }
    value = cell else own.shows else continue
    if value != blank_cell {
      record[own.field] = if value == "gold" { own.gold.shown } else { value }
    }
  }

  record
}

fn update(before: Row, change: Change, toy: Toy) -> Row {
  if toy.ignores_clearing and change.value is none { return before }
  if toy.skips_unchanged and read(before, toy).get(change.field) == change.value { return before }

  var row = if toy.editing == :anew { Row() } else { copy before }
  remove(edit row, toy.drops)
  if toy.editing != :in_place {
    record = read(before, toy)
    for own in toy.fields { own.store(edit row, record.get(own.field) else own.stores) }
  }

  for own in toy.fields {
    if own.field == change.field {
      remove(edit row, own.columns)
      remove(edit row, own.old_columns)
      own.store(edit row, change.value)
    } else if own.is_needed and own.cell_in(row) is none {
      own.store(edit row, own.shows)
    }
  }

  toy.check_needed(row)
  row.sort()
  row
}

fn can_set(record: Fields, field: Str, toy: Toy) -> Bool {
  not toy.fields.any(
    own => own.field == field and own.never_sets.any(value => value == record.get(field))
  )
}

fn Toy.refuses_column(self, column: Str) -> Bool {
  (@is_strict or @refuses.has(column)) and not @fields.any(own => own.columns.has(column))
}

fn Toy.check_needed(self, row: Row) {
  for own in @fields {
    if own.is_needed and (own.cell_in(row) else blank_cell) == blank_cell {
      fail Refusal { reason: "no {own.field}" }
    }
  }
}

fn Kept.cell_in(self, row: Row) -> Str? {
  for column in @columns {
    for cell in row {
      if cell.0 == column { return cell.1 }
    }
  }

  none
}

fn Kept.store(self, edit row: Row, value: Str?) {
  if value is none and @blanks == :left_alone { return }
  remove(edit row, @columns)
  if value is none and @blanks == :removed { return }
  cell = if value == "other" { "gold" } else { value else blank_cell }
  for column in @columns { row.push((column, cell)) }
}

fn remove(edit row: Row, columns: [Text]) { row.retain(cell => not columns.has(cell.0)) }
