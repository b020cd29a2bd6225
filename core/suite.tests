import mixedfleet { check }
import ./fleets { ReadOnly }
import ./helpers { ann, headlines, named, person }
import ./scripts { bringing, renaming }
import ./search { run_rollout }
import ./toys {
  Absence, Kept, Row, Toy, kept, narrow, refuse_write, sets_nothing, showing, suite_of, toy, wide,
}

test "updates use each value in the samples, and clear a field that one leaves out" {
  suite = Suite {
    versions: [narrow("v1", :anew), wide("v2")],
    samples: [ann(), named("Bo"), ann()],
  }

  validate(suite)
  expect sample_changes(suite) == [
    Change { field: "name", value: "Ann" },
    Change { field: "name", value: "Bo" },
    Change { field: "phone", value: "555" },
    Change { field: "phone", value: none },
  ]
}

test "a suite that would test nothing is refused" {
  expect validate(suite_of([])) fails :no_versions
  expect validate(suite_of([toy("v1", [], :writing_back)])) fails :no_fields("v1")
  expect validate(Suite { versions: [wide("v1")], samples: [] }) fails :nothing_to_write("v1")

  picky = Version<Row> { ..wide("v2"), can_set: sets_nothing }
  expect validate(suite_of([wide("v1"), picky])) fails :nothing_to_write("v2")
}

test "a slip in a name is refused" {
  expect validate(suite_of([wide("v1"), wide("v1")])) fails :duplicate_version("v1")

  misspelled = Version<Row> { ..wide("v1"), read_only: ["fone"] }
  expect validate(suite_of([misspelled])) fails :unknown_field("fone")

  one = suite_of([wide("v1")])
  expect validate(Suite {
    ..one,
    acceptable: [AcceptableLoss { field: "fone" }],
  }) fails :unknown_field("fone")

  expect validate(Suite {
    ..one,
    acceptable: [AcceptableLoss { field: "phone", by: "v2" }],
  }) fails :unknown_version("v2")

  unlisted = Suite { versions: [narrow("v1", :writing_back)], samples: [ann(), named("Bo")] }
  expect validate(unlisted) fails :unknown_field("phone")
}

test "the message for two versions with one name gives that name" {
  message = "{check(suite_of([wide("v1"), wide("v1")]))}" catch e { "{e}" }
  expect message == "two versions are named v1"
}

test "a field needs a value, and a second one even if it's read-only" {
  expect validate(Suite { versions: [wide("v1")], samples: [ann()] }) fails :too_few_values("name")

  frozen = Version<Row> { ..wide("v1"), read_only: ["name", "phone"] }
  validate(suite_of([frozen]))
  expect validate(Suite { versions: [frozen], samples: [ann()] }) fails :too_few_values("name")
  phoneless = Suite { versions: [frozen], samples: [named("Ann"), named("Bo")] }
  expect validate(phoneless) fails :too_few_values("phone")
}

test "each stage of a rollout runs some of the suite's versions" {
  names: List<Text> = ["v1", "v2"]
  validate_stages([:run(["v2", "v1"])], names)
  expect validate_stages([], names) fails :no_versions
  expect validate_stages([:run(["v1"]), :run([])], names) fails :no_versions
  expect validate_stages([:run(["v1", "v3"])], names) fails :unknown_version("v3")
}

fn never_sets(record: Fields, field: Str, value: Str) -> Bool { record.get(field) != value }

// It knows the phone, and never gives any field this value.
fn refusing(value: Str, take read_only: List<Text>) -> Version<Row> {
  Version { ..wide("v2"), read_only, can_set: never_sets(_, _, value) }
}

// Cy gives the name its second value, where no version would write Ann's.
fn with_cy(take versions: List<Version<Row>>) -> Suite<Row> {
  Suite { versions, samples: [ann(), named("Bo"), named("Cy")] }
}

test "a read-only field needs a value in a sample that a version which knows it can write" {
  picky = refusing(each("Ann", "555"), ["name", "phone"])
  suite = suite_of([narrow("v1", :anew), picky])
  expect validate(suite) fails :too_few_values("phone")
  expect validate(with_cy([picky])) fails :too_few_values("phone")
}

test "a value that no version would write or set doesn't count" {
  expect validate(suite_of([refusing("555", [])])) fails :too_few_values("phone")
  expect validate(suite_of([refusing("Ann", [])])) fails :too_few_values("name")
}

test "a value counts if only an update gives it" { validate(with_cy([refusing("Ann", ["name"])])) }

test "a write that's refused is left for the report, and isn't a lack of values" {
  validate(with_cy([Version { ..refusing("Ann", ["name"]), write: refuse_write }]))
}

fn gives_only_ann_a_phone(record: Fields, field: Str) -> Bool {
  is_ann = record.get("name") == "Ann"
  if field == "name" { not is_ann } else { is_ann or not record.has("phone") }
}

test "a value counts if it can only be set in another version's record" {
  picky = Version<Row> { ..wide("v2"), read_only: ["name"], can_set: gives_only_ann_a_phone }
  expect validate(with_cy([picky])) fails :too_few_values("phone")
  validate(suite_of([narrow("v1", :writing_back), picky]))
}

fn never_clears(record: Fields, field: Str) -> Bool { record.has(field) }

test "being left out only counts if a version that knows the field would leave it out" {
  picky = Version<Row> { ..wide("v2"), can_set: never_clears }
  expect validate(suite_of([picky])) fails :too_few_values("phone")
  expect validate(suite_of([narrow("v1", :writing_back), picky])) fails :too_few_values("phone")
  validate(suite_of([wide("v1"), picky]))
}

fn hide_phone(row: Row) -> Fields { narrow("", :writing_back).read(row) }

fn ignore_phone(row: Row, change: Change) -> Row {
  if change.field == "phone" { row } else { wide("").update(row, change) }
}

fn with_any_phones() -> List<Fields> {
  var samples: List<Fields> = [named("Ann"), named("Bo"), named("Cy")]
  for edit sample in samples {
    if each(none, some("555"), some("777")) is some(phone) { sample["phone"] = phone }
  }

  samples
}

// This doesn't look at how values are counted, but at what the count is for.
test "any suite that's let through shows up a version that hides a field or ignores its updates" {
  is_read_only = each(false, true)
  sound = refusing(each("Ann", "Bo", "555", "777", ""), if is_read_only { ["phone"] } else { [] })
  samples = with_any_phones()
  var faulty: List<Version<Row>> = [Version { ..sound, read: hide_phone }]
  if not is_read_only { faulty.push(Version { ..sound, update: ignore_phone }) }
  for version in faulty {
    suite = Suite { versions: [version], samples }
    validate(suite) catch _ { continue }
    expect not run_rollout(suite, [:run([version.name])]).passed()
  }
}

test "a pair isn't let through untested because a third version can write the value" {
  // Only Ann has a phone. v2 would store it, but can't write her name.
  suite = suite_of([narrow("v1", :anew), refusing("Ann", ["phone"]), wide("v3")])
  expect validate(suite) fails :untested_field("v2", "phone")
  expect "{SetupError.untested_field("v2", "phone")}"
    == "the samples that the version v2 can write need more values of phone"

  cy: Fields = Map.of_pairs([("name", "Cy"), ("phone", "555")])
  validate(Suite { ..suite, samples: suite.samples + [cy] })
}

test "a version may know a field that only a later one sets" {
  reader = refusing("555", each(ReadOnly.all).among(["name", "phone"]))
  validate(suite_of([narrow("v1", :anew), reader, wide("v3")]))
}

// Like many a `can_set`, these two judge the whole record, whichever field they're asked about.
fn avoids_record(record: Fields, _field: Str, name: Str) -> Bool { record.get("name") != name }

fn needs_phone(record: Fields, field: Str, name: Str) -> Bool {
  avoids_record(record, field, name) and record.has("phone")
}

// It would store any phone, though maybe not any name.
fn any_phone_keeper(read_only: ReadOnly) -> Version<Row> {
  name = each("Ann", "Bo", "")
  var keeper = wide("v2", each(Absence.left_out, Absence.shows_555))
  keeper.read_only = read_only.among(keeper.fields)
  each(
    Version { ..keeper, can_set: never_sets(_, _, name) },
    Version { ..keeper, can_set: avoids_record(_, _, name) },
    Version { ..keeper, can_set: needs_phone(_, _, name) },
  )
}

test "in any suite that's let through, dropping a field shows up beside each version that sets it" {
  keeper = any_phone_keeper(each(:nothing, :the_other))
  var suite = Suite { versions: [narrow("v1", :anew), keeper], samples: with_any_phones() }
  if each(false, true) { suite.versions.push(wide("v3")) }
  suite.max_updates = each(1, 2)
  validate(suite) catch _ { return }
  expect not run_rollout(suite, [:run(["v1", "v2"])]).passed()
}

fn drop_phone(row: Row, change: Change) -> Row {
  wide("").update(row, change).filter(cell => cell.0 != "phone" or change.field == "phone")
}

test "dropping a field shows up even if every version knows it, and none reveals its default" {
  keeper = any_phone_keeper(each(:nothing, :the_other))
  dropper = Version { ..keeper, name: "v1", update: drop_phone }
  suite = Suite { versions: [dropper, keeper], samples: with_any_phones(), max_updates: each(1, 2) }
  validate(suite) catch _ { return }

  // This is the limit that README.md gives: nothing tells that all it writes is its default.
  default = keeper.read(Row()).get("phone")
  writes_only_default = default is not none
    and writable_samples(keeper, suite.samples).all(sample => sample.get("phone") == default)
  if suite.max_updates == 1 and writes_only_default { return }

  expect not run_rollout(suite, [:run(["v1", "v2"])]).passed()
}

test "in any suite that's let through, an older version doesn't hide a newer one's ignored updates" {
  deaf = Version { ..any_phone_keeper(:nothing), update: ignore_phone }
  suite = Suite { versions: [narrow("v1", :writing_back), deaf], samples: with_any_phones() }
  validate(suite) catch _ { return }
  expect not run_rollout(suite, [:run(["v2"])]).passed()
}

test "a field isn't let through if its only value is also its default" {
  // If v1 drops Ann's "555", v2 still shows it.
  read_only = each(ReadOnly.nothing, ReadOnly.the_other).among(["name", "phone"])
  picky = Version<Row> { ..wide("v2", :shows_555), read_only, can_set: never_clears }
  var suite = suite_of([narrow("v1", :anew), picky])
  expect validate(suite) fails :too_few_values("phone")

  // Another version's second value doesn't help v2.
  longer = Suite { ..suite, versions: suite.versions + [wide("v3")] }
  expect validate(longer) fails :untested_field("v2", "phone")

  suite.samples[1]["phone"] = "777"
  validate(suite)
}

fn only_555(record: Fields, field: Str) -> Bool { field != "phone" or record.get(field) == "555" }

test "a version may only ever store its default, if it rules out the other values" {
  fixed = Version<Row> { ..wide("v2", :shows_555), can_set: only_555 }
  var suite = suite_of([narrow("v1", :anew), fixed, wide("v3")])
  suite.samples[1]["phone"] = "777"
  validate(suite)
}

test "a read-only field needs a second value, since its only one may be a default" {
  fields: List<Kept> = [kept("name"), showing("currency", "USD")]
  versions = [toy("v1", fields), Toy { fields, drops: ["currency"] }.version("v2")]
  var suite = Suite {
    versions: versions.map(version => Version { ..version, read_only: ["currency"] }),
    samples: [person("Ann", "currency", "USD"), person("Bo", "currency", "USD")],
  }

  expect check(suite) fails :too_few_values("currency")

  suite.samples.push(person("Cy", "currency", "EUR"))
  report = check(suite)
  expect report.route is none
  expect headlines(report.findings) == [`v2 loses currency: expected "EUR", found "USD"`]
}

fn with_tier(name: Str, tier: Str, phone: Str? = none) -> Fields {
  var sample = person(name, "tier", tier)
  if phone is some(number) { sample["phone"] = number }
  sample
}

test "with one update, a version needs a value in a record that it writes" {
  never_gold = Kept { ..kept("tier"), never_sets: ["gold"] }
  suite = Suite {
    versions: [
      toy("v1", [kept("name"), never_gold], :anew),
      toy("v2", [kept("name"), never_gold, kept("phone")]),
      toy("v3", [kept("name"), kept("tier"), kept("phone")]),
    ],
    samples: [with_tier("Ann", "gold", "555"), with_tier("Bo", "free")],
    max_updates: 1,
  }

  expect check(suite) fails :untested_field("v2", "phone")

  report = check(
    each(
      Suite { ..suite, max_updates: 2 },
      Suite { ..suite, samples: suite.samples + [with_tier("Cy", "free", "777")] },
    )
  )

  expect report.route is none
  expect headlines(report.findings).all(line => line.starts_with("v1 loses phone"))
  expect not report.table.is_safe_together("v1", "v2")
}

test "the first version can't have a migration" {
  suite = suite_of([bringing(wide("v1"), "a", []), wide("v2")])
  expect validate(suite) fails :migration_of_first_version("a")
}

test "a migration needs a name of its own" {
  name = each("v1", "v2", "v3", "v4", "a")
  versions = [wide("v1"), bringing(wide("v2"), "a", []), bringing(wide("v3"), name, []), wide("v4")]
  expect validate(suite_of(versions)) fails :migration_name_taken(_)
}

test "a declaration may let a migration lose a field, but not misread one" {
  var suite = renaming(:drop("name"), [AcceptableLoss { field: "name", by: "titles" }])
  validate(suite)
  suite.acceptable[0].during = :reading
  expect validate(suite) fails :migration_may_misread("titles")
  suite.acceptable[0].by = none
  validate(suite)
}
