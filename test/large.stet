// Checks a large suite: 8 versions of a JSON record that grows to 20 fields, with 3 samples.
// Along the way one field is renamed, so the route needs a backfill, or else a migration.

import json
import mixedfleet { Change, Fields, Hop, Migration, Refusal, Suite, Version }

// This version writes the renamed field under both names.
const bridge = 4

fn keys_of(field: Str, number: Int) -> List<Text> {
  if field != "f0" or number < bridge { return [field] }
  if number == bridge { ["renamed", field] } else { ["renamed"] }
}

fn fields_of(number: Int) -> List<Text> { List.filled_by(12 + number, i => "f{i}") }

fn write(fields: Fields, number: Int) -> Text {
  var members = Fields()
  for field, value in fields {
    for key in keys_of(field, number) { members[key] = value }
  }

  json.encode(members)
}

fn read(stored: Text, number: Int) -> Fields {
  var members = json.decode<Fields>(stored) catch e { fail Refusal.of(e) }
  value = keys_of("f0", number).filter_map(key => members.swap_remove(key)).first()
    else fail Refusal { reason: "f0 is missing" }
  members["f0"] = value
  members
}

// It keeps the fields that it doesn't know, but only its own names for the renamed one.
fn update(stored: Text, change: Change, number: Int) -> Text {
  var fields = read(stored, number)
  _ = fields.swap_remove("renamed")
  fields[change.field] = change.value else panic("every sample has every field")
  write(fields, number)
}

fn copy_renamed(stored: Text) -> Text {
  var members = json.decode<Fields>(stored) catch e { fail Refusal.of(e) }
  if members.get("f0") is some(value) { members["renamed"] = value }
  json.encode(members)
}

fn version(number: Int) -> Version<Text> {
  Version {
    name: "v{number}",
    fields: fields_of(number),
    write: write(_, number),
    read: read(_, number),
    update: update(_, _, number),
  }
}

fn main() -> u8 {
  samples = List.filled_by(3, i => Map.of(fields_of(8), field => (field, "{field} of sample {i}")))
  var suite = Suite { versions: List.filled_by(8, i => version(i + 1)), samples }
  report = mixedfleet.check(suite)
  Console.print("{report.table}")

  route: List<Hop> = [
    Hop { from: "v1", to: "v4" },
    Hop { from: "v4", to: "v8", needs_backfill: true },
  ]
  if report.route != some(route) or report.rollback_point?.stages_before != 2 { return 1 }

  suite.versions[bridge].migration = Migration { name: "rename", migrate: copy_renamed }
  migrated = mixedfleet.check(suite)
  hops: List<Hop> = [route[0], Hop { from: "v4", to: "v8", migrations: ["rename"] }]
  if migrated.route != some(hops) or migrated.rollback_point?.stages_before != 2 { return 1 }

  // With v4 withdrawn, nothing writes both names.
  suite.versions[bridge - 1].is_withdrawn = true
  stranded = mixedfleet.check(suite)
  if stranded.route is none and stranded.rollback_point?.stage == :run(["v3", "v5"]) {
    0
  } else {
    1
  }
}
