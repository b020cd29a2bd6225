// The examples in README.md.

import json { Json }
import mixedfleet { Change, Fields, Refusal, Suite, Version }

data OldContact is Json { name: Text }

fn write_old(fields: Fields) -> Text { json.encode(OldContact { name: fields["name"] }) }

fn read_old(stored: Text) -> Fields {
  contact = json.decode<OldContact>(stored) catch e { fail Refusal.of(e) }
  Map.of_pairs([("name", contact.name)])
}

fn update_old(stored: Text, change: Change) -> Text {
  var contact = json.decode<OldContact>(stored) catch e { fail Refusal.of(e) }
  contact.name = change.value else fail Refusal { reason: "a contact needs a name" }
  json.encode(contact)
}

fn write_new(fields: Fields) -> Text { json.encode(fields) }

fn read_new(stored: Text) -> Fields {
  json.decode<Fields>(stored) catch e { fail Refusal.of(e) }
}

fn update_new(stored: Text, change: Change) -> Text {
  var fields = read_new(stored)
  _ = fields.swap_remove(change.field)
  if change.value is some(value) { fields[change.field] = value }
  write_new(fields)
}

test "the old version drops the new version's phone" {
  v1 = Version {
    name: "v1",
    fields: ["name"],
    write: write_old,
    read: read_old,
    update: update_old,
  }

  v2 = Version {
    name: "v2",
    fields: ["name", "phone"],
    write: write_new,
    read: read_new,
    update: update_new,
  }

  report = mixedfleet.check(Suite {
    versions: [v1, v2],
    samples: [Map.of_pairs([("name", "Ann"), ("phone", "555")]), Map.of_pairs([("name", "Bo")])],
  })

  expect not report.table.is_safe_together("v1", "v2")
  expect report.route is none
  expect "{report.findings[0]}" == """
    v1 loses phone: expected "555", found nothing
      1. v2 writes name = "Ann", phone = "555"
      2. v1 sets name to "Ann"  <- here
      3. v2 reads it
    """
}

fn fill_tiers(stored: Text) -> Text {
  var fields = read_new(stored)
  if not fields.has("tier") { fields["tier"] = "free" }
  write_new(fields)
}

test "the script has to run before anyone can leave the tier out" {
  v1 = Version {
    name: "v1",
    fields: ["name"],
    write: write_new,
    read: read_new,
    update: update_new,
  }

  tiers = mixedfleet.Migration { name: "tiers", migrate: fill_tiers }
  v2 = Version { ..v1, name: "v2", fields: ["name", "tier"], migration: tiers }
  suite = Suite {
    versions: [v1, v2],
    samples: [Map.of_pairs([("name", "Ann"), ("tier", "gold")]), Map.of_pairs([("name", "Bo")])],
  }

  expect "{mixedfleet.check(suite)}".contains("""
    Upgrade route:
      1. migrate every record with tiers, beside v1
      2. run v1 beside v2
    """)

  too_late = mixedfleet.check_rollout(suite, [:run(["v1", "v2"]), :migrate("tiers", ["v2"])])
  expect "{too_late.findings[0]}" == """
    tiers loses tier: expected nothing, found "free"
      1. v2 writes name = "Bo"
      2. tiers migrates it  <- here
      3. v2 reads it
    """
}

test "the route goes around a withdrawn version" {
  v1 = Version {
    name: "v1",
    fields: ["name"],
    write: write_new,
    read: read_new,
    update: update_new,
  }

  v2 = Version { ..v1, name: "v2", is_withdrawn: true }
  v3 = Version { ..v1, name: "v3" }
  report = mixedfleet.check(Suite {
    versions: [v1, v2, v3],
    samples: [Map.of_pairs([("name", "Ann")]), Map.of_pairs([("name", "Bo")])],
  })

  expect report.table.is_safe_together("v1", "v2")
  expect "{report}".contains("""
    Withdrawn: v2

    Upgrade route:
      1. run v1 beside v3
    """)
}
