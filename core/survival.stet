// The rule that every chain is judged by: a step sets the fields that it targets, and leaves the
// others as they were.

// The common view of a record: each field's value, by its name. A field with no value is left out.
pub type Fields = Map<Text, Text>

// Sets one field, or clears it if the value is none.
pub data Change { field: Text, value: Text? }

// Sets each known field as this record has it.
pub fn set_all(known: [Text], fields: Fields) -> List<Change> {
  known.map(field => Change { field, value: fields.get(field) })
}

// A field that a reader should have seen with one value, and saw with another.
pub data Loss { field: Text, expected: Text?, found: Text? }

// The value that should have been seen.
internal fn Loss.owed(self) -> Change { Change { field: @field, value: @expected } }

// Compares what one reader sees of the fields that it knows, before and after an update. `misread`
// has the right value of each field that was being misread, since coming to see that is no loss.
pub fn update_losses(
  known: [Text],
  before: Fields,
  change: Change,
  after: Fields,
  misread: [Change] = [],
) -> List<Loss> {
  // No field changes unnoticed, and nor does an update that didn't take.
  claim every field in known {
    if field != change.field and after.get(field) != before.get(field) {
      result.any(loss => loss.field == field) != is_mended(field, after, misread)
    }
  }

  claim if known.has(change.field) and after.get(change.field) != change.value {
    result.any(loss => loss.field == change.field)
  }

  // Each loss is real.
  claim every loss in result {
    known.has(loss.field)
      and loss.found != loss.expected
      and loss.found == after.get(loss.field)
      and if loss.field == change.field {
        loss.expected == change.value
      } else {
        loss.expected == before.get(loss.field)
      }
  }

  known.filter_map(field => {
    if field == change.field {
      compare(field, change.value, after.get(field))
    } else if is_mended(field, after, misread) {
      none
    } else {
      compare(field, before.get(field), after.get(field))
    }
  })
}

// Whether this view has the right value of a field that was being misread.
pub fn is_mended(field: Str, view: Fields, misread: [Change]) -> Bool {
  misread.any(right => right.field == field and right.value == view.get(field))
}

// Compares what one reader sees of a new record with what was put in it. A field that the writer
// didn't set may read as anything, since that's where the reader's default goes.
pub fn write_losses(known: [Text], written: [Change], after: Fields) -> List<Loss> {
  claim every change in written {
    if known.has(change.field) and after.get(change.field) != change.value {
      result.any(loss => loss.field == change.field)
    }
  }

  claim every loss in result {
    known.has(loss.field)
      and loss.found != loss.expected
      and loss.found == after.get(loss.field)
      and written.any(change => change.field == loss.field and change.value == loss.expected)
  }

  written.filter_map(change => {
    if not known.has(change.field) { return none }
    compare(change.field, change.value, after.get(change.field))
  })
}

fn compare(field: Str, expected: Str?, found: Str?) -> Loss? {
  if found == expected { none } else { Loss { field, expected, found } }
}
