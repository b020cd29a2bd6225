const known: List<Text> = ["name", "phone"]
const rename = Change { field: "name", value: "Bo" }

fn contact(name: Str, phone: Str?) -> Fields {
  var fields = Fields()
  fields["name"] = name
  if phone is some(number) { fields["phone"] = number }
  fields
}

test "an update may change its target" {
  expect update_losses(known, contact("Ann", "555"), rename, contact("Bo", "555")).is_empty()
}

test "an untargeted field mustn't vanish, change or appear" {
  (before, after): (Str?, Str?) = each(("555", none), ("555", ""), (none, ""))
  losses = update_losses(known, contact("Ann", before), rename, contact("Bo", after))
  expect losses == [Loss { field: "phone", expected: before, found: after }]
}

test "an update that doesn't take is a loss" {
  ann = contact("Ann", "555")
  expect update_losses(known, ann, rename, ann)
    == [Loss { field: "name", expected: "Bo", found: "Ann" }]
  expect update_losses(known, ann, Change { field: "phone", value: none }, ann)
    == [Loss { field: "phone", expected: none, found: "555" }]
}

test "a reader is only judged on the fields that it knows" {
  expect update_losses(["name"], contact("Ann", "555"), rename, contact("Bo", none)).is_empty()
  expect write_losses(["phone"], [rename], Fields()).is_empty()
}

test "a reader may have a default for a field that the writer didn't set" {
  expect write_losses(known, [rename], contact("Bo", "unlisted")).is_empty()
  expect write_losses(known, [rename], contact("B", "unlisted"))
    == [Loss { field: "name", expected: "Bo", found: "B" }]
}
