import ./helpers { named }
import ./toys { Row, wide }

fn gives_only_ann_a_phone(record: Fields, field: Str) -> Bool {
  field != "phone" or record.get("name") == "Ann"
}

test "each update is tried on the record as it is, whichever others are possible" {
  version = Version<Row> { ..wide("v1"), can_set: gives_only_ann_a_phone }
  changes: List<Change> = [
    Change { field: "name", value: each("Ann", "Bo") },
    Change { field: "phone", value: "555" },
  ]
  expect possible_changes(version, named("Ann"), changes) == changes
  expect possible_changes(version, named("Bo"), changes) == changes[..1]
}
