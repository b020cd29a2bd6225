// Three releases of an address book that keeps each contact as JSON. They rename "mail" to "email",
// and the last one adds a phone number.

import json { Json }
import mixedfleet { Change, Fields, Migration, Refusal, Suite, Version }

// v1 decodes a record into its own type, so its updates drop whatever else was there.
data ContactV1 is Json { name: Text, mail: Text = "" }

fn write_v1(fields: Fields) -> Text {
  json.encode(ContactV1 { name: fields["name"], mail: fields["email"] })
}

fn read_v1(stored: Text) -> Fields {
  contact = json.decode<ContactV1>(stored) catch e { fail Refusal.of(e) }
  Map.of_pairs([("name", contact.name), ("email", contact.mail)])
}

fn update_v1(stored: Text, change: Change) -> Text {
  var fields = read_v1(stored)
  set(edit fields, change.field, change.value)
  write_v1(fields)
}

// v2 writes the address under both names and reads either. Its updates keep what it doesn't know.
fn write_v2(fields: Fields) -> Text {
  var members = copy fields
  members["mail"] = fields["email"]
  json.encode(members)
}

fn read_v2(stored: Text) -> Fields {
  var members = members_of(stored)
  if members.swap_remove("mail") is some(mail) and not members.has("email") {
    members["email"] = mail
  }

  members
}

fn update_v2(stored: Text, change: Change) -> Text {
  var members = read_v2(stored)
  set(edit members, change.field, change.value)
  write_v2(members)
}

// v3 has forgotten the old name.
data ContactV3 is Json { name: Text, email: Text, phone: Text? = none }

fn write_v3(fields: Fields) -> Text {
  json.encode(ContactV3 {
    name: fields["name"],
    email: fields["email"],
    phone: fields.get("phone"),
  })
}

fn read_v3(stored: Text) -> Fields {
  contact = json.decode<ContactV3>(stored) catch e { fail Refusal.of(e) }
  var fields: Fields = Map.of_pairs([("name", contact.name), ("email", contact.email)])
  set(edit fields, "phone", contact.phone)
  fields
}

fn update_v3(stored: Text, change: Change) -> Text {
  var fields = read_v3(stored)
  set(edit fields, change.field, change.value)
  write_v3(fields)
}

// A script that could take the backfill's place. It moves the address, and so v1 no longer finds
// it.
fn move_addresses(stored: Text) -> Text {
  var members = members_of(stored)
  if members.swap_remove("mail") is some(mail) { members["email"] = mail }
  json.encode(members)
}

fn members_of(stored: Str) -> Fields {
  json.decode<Fields>(stored) catch e { fail Refusal.of(e) }
}

fn set(edit fields: Fields, field: Str, value: Str?) {
  if value is some(text) { fields[field] = text } else { _ = fields.swap_remove(field) }
}

fn main() {
  var suite = Suite<Text> {
    versions: [
      Version {
        name: "v1",
        fields: ["name", "email"],
        write: write_v1,
        read: read_v1,
        update: update_v1,
      },
      Version {
        name: "v2",
        fields: ["name", "email"],
        write: write_v2,
        read: read_v2,
        update: update_v2,
      },
      Version {
        name: "v3",
        fields: ["name", "email", "phone"],
        write: write_v3,
        read: read_v3,
        update: update_v3,
      },
    ],
    samples: [
      Map.of_pairs([("name", "Ann"), ("email", "ann@example.com"), ("phone", "555-0100")]),
      Map.of_pairs([("name", "Bo"), ("email", "bo@example.com")]),
    ],
  }

  Console.print("{mixedfleet.check(suite)}")

  suite.versions[2].migration = Migration { name: "addresses", migrate: move_addresses }
  if mixedfleet.check(suite).rollback_point is some(point) {
    Console.print("\nWith the script, rolling back is unsafe once you {point.stage}.")
    Console.print("\n{point.outcome.findings[0]}")
  }
}
