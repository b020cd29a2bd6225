// Versions for the tests that are spelled out column by column, for when each one's defaults and
// updates matter.

import ./survival { Change, Fields }
import ./toys { Row }
import ./version { Refusal, Version }

// How a version keeps one field.
pub data Kept {
  field: Text,
  // It's written to all of these, and read from the first one that the row has.
  columns: List<Text>,
  // An update of the field removes these as well.
  old_columns: List<Text> = [],
  // What it's read as if the row has none of its columns.
  shows: Text? = none,
  // What a write stores if it's given no value.
  stores: Text? = none,
  // Whether a row that has none of its columns is refused.
  is_required: Bool = false,
  // What the version would never set it to.
  never_sets: List<Text?> = [],
}

pub fn kept(field: Str) -> Kept { Kept { field, columns: [field] } }
pub fn showing(field: Str, shows: Str) -> Kept { Kept { ..kept(field), shows } }

// What an update does besides setting its own field.
pub type Editing =
  | in_place
  | dropping(Text)
  // It stores all that it read, and keeps the other columns.
  | writing_back
  // It stores all that it read, and nothing else.
  | anew

pub fn keeping(name: Str, fields: [Kept], editing: Editing = :in_place) -> Version<Row> {
  Version {
    name,
    fields: fields.map(own => own.field),
    write: write(_, fields),
    read: read(_, fields),
    update: update(_, _, fields, editing),
    can_set: can_set(_, _, fields),
  }
}

fn write(record: Fields, fields: [Kept]) -> Row {
  var row = Row()
  for own in fields {
    value = record.get(own.field) else own.stores else continue
    for column in own.columns { row.push((column, value)) }
  }

  row.sorted()
}

fn read(row: Row, fields: [Kept]) -> Fields {
  cells = Map.of_pairs(row)
  var record = Fields()
  for own in fields {
    found = own.columns.first_where(column => cells.has(column))
    if found is some(column) {
      record[own.field] = cells[column]
    } else if own.is_required {
      fail Refusal { reason: "no {own.field}" }
    } else if own.shows is some(value) {
      record[own.field] = value
    }
  }

  record
}

fn update(row: Row, change: Change, fields: [Kept], editing: Editing) -> Row {
  var cells = Map.of_pairs(row)
  match editing {
    :in_place => {}
    :dropping(column) => _ = cells.swap_remove(column)
    :writing_back => for (column, value) in write(read(row, fields), fields) {
      cells[column] = value
    }
    :anew => cells = Map.of_pairs(write(read(row, fields), fields))
  }

  for own in fields.filter(own => own.field == change.field) {
    for column in own.columns + own.old_columns { _ = cells.swap_remove(column) }
    value = change.value else continue
    for column in own.columns { cells[column] = value }
  }

  cells.map((column, value) => (column, value)).sorted()
}

fn can_set(record: Fields, field: Str, fields: [Kept]) -> Bool {
  not fields.any(
    own => own.field == field and own.never_sets.any(value => value == record.get(field))
  )
}
