// Small versions for the tests, which keep a contact in a row of named columns.

import ./suite { Suite }
import ./survival { Change, Fields }
import ./version { Refusal, Version }

pub type Row = List<(Text, Text)>

// A field is written to all of its columns, and read from the first one that the row has.
pub data Mapping { field: Text, columns: List<Text> }

// What a version does about columns that it doesn't know.
pub type Strangers = keep | drop | refuse

pub fn plain(field: Str) -> Mapping { Mapping { field, columns: [field] } }

pub fn toy(name: Str, mappings: [Mapping], strangers: Strangers) -> Version<Row> {
  Version {
    name,
    fields: mappings.map(mapping => mapping.field),
    write: write_row(_, mappings),
    read: read_row(_, mappings, strangers),
    update: update_row(_, _, mappings, strangers),
  }
}

// Knows only the name.
pub fn narrow(name: Str, strangers: Strangers) -> Version<Row> {
  toy(name, [plain("name")], strangers)
}

// Knows the phone too.
pub fn wide(name: Str) -> Version<Row> { toy(name, [plain("name"), plain("phone")], :keep) }

// Knows only the name, and keeps it in these columns.
pub fn renamed(name: Str, take columns: List<Text>, strangers: Strangers = :drop) -> Version<Row> {
  toy(name, [Mapping { field: "name", columns }], strangers)
}

pub fn ann() -> Fields { Map.of_pairs([("name", "Ann"), ("phone", "555")]) }
pub fn named(name: Str) -> Fields { Map.of_pairs([("name", Text(name))]) }

pub fn suite_of(take versions: List<Version<Row>>) -> Suite<Row> {
  has_phone = versions.any(version => version.fields.has("phone"))
  Suite { versions, samples: [if has_phone { ann() } else { named("Ann") }, named("Bo")] }
}

fn write_row(fields: Fields, mappings: [Mapping]) -> Row {
  var row = Row()
  for mapping in mappings {
    value = fields.get(mapping.field) else continue
    for column in mapping.columns { row.push((column, value)) }
  }

  row.sorted()
}

fn read_row(row: Row, mappings: [Mapping], strangers: Strangers) -> Fields {
  if strangers == :refuse and row.first_where(cell => is_stranger(cell.0, mappings)) is some(cell) {
    fail Refusal { reason: "unknown column {cell.0}" }
  }

  var fields = Fields()
  for mapping in mappings {
    for column in reverse mapping.columns {
      if row.first_where(cell => cell.0 == column) is some(cell) { fields[mapping.field] = cell.1 }
    }
  }

  fields
}

fn update_row(row: Row, change: Change, mappings: [Mapping], strangers: Strangers) -> Row {
  var fields = read_row(row, mappings, strangers)
  _ = fields.swap_remove(change.field)
  if change.value is some(value) { fields[change.field] = value }
  kept = row.filter(cell => strangers == :keep and is_stranger(cell.0, mappings))
  (write_row(fields, mappings) + kept).sorted()
}

fn is_stranger(column: Str, mappings: [Mapping]) -> Bool {
  not mappings.any(mapping => mapping.columns.has(column))
}

// What generated tests make a version from.
pub type NameColumns = old | both | new
pub data Design { name_columns: NameColumns, has_phone: Bool, strangers: Strangers }

// The versions are named v0, v1 and so on.
pub fn suite_from(designs: [Design]) -> Suite<Row> {
  suite_of(List.filled_by(designs.size, i => built("v{i}", designs[i])))
}

fn built(name: Str, design: Design) -> Version<Row> {
  columns: List<Text> = match design.name_columns {
    :old => ["name"]
    :both => ["title", "name"]
    :new => ["title"]
  }

  var mappings: List<Mapping> = [Mapping { field: "name", columns }]
  if design.has_phone { mappings.push(plain("phone")) }
  toy(name, mappings, design.strangers)
}
