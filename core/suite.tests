import ./toys { Row, ann, named, narrow, suite_of, toy, wide }

fn sets_nothing(_record: Fields, _field: Str) -> Bool { false }

test "updates use each value in the samples, and clear a field that one leaves out" {
  suite = Suite {
    versions: [narrow("v1", :drop), wide("v2")],
    samples: [ann(), named("Bo"), ann()],
  }

  validate(suite)
  expect sample_changes(suite) == [
    Change { field: "name", value: "Ann" },
    Change { field: "name", value: "Bo" },
    Change { field: "phone", value: "555" },
    Change { field: "phone", value: none },
  ]
}

test "a suite that would test nothing is refused" {
  expect validate(suite_of([])) fails :no_versions
  expect validate(suite_of([toy("v1", [], :keep)])) fails :no_fields("v1")
  expect validate(Suite { versions: [wide("v1")], samples: [] }) fails :nothing_to_write("v1")

  picky = Version<Row> { ..wide("v2"), can_set: sets_nothing }
  expect validate(suite_of([wide("v1"), picky])) fails :nothing_to_write("v2")
}

test "a slip in a name is refused" {
  expect validate(suite_of([wide("v1"), wide("v1")])) fails :duplicate_version("v1")

  misspelled = Version<Row> { ..wide("v1"), read_only: ["fone"] }
  expect validate(suite_of([misspelled])) fails :unknown_field("fone")

  one = suite_of([wide("v1")])
  expect validate(Suite {
    ..one,
    acceptable: [AcceptableLoss { field: "fone" }],
  }) fails :unknown_field("fone")

  expect validate(Suite {
    ..one,
    acceptable: [AcceptableLoss { field: "phone", by: "v2" }],
  }) fails :unknown_version("v2")

  unlisted = Suite { versions: [narrow("v1", :keep)], samples: [ann(), named("Bo")] }
  expect validate(unlisted) fails :unknown_field("phone")
}

test "a field needs a value, and a second one if it's updated" {
  expect validate(Suite { versions: [wide("v1")], samples: [ann()] }) fails :too_few_values("name")

  frozen = Version<Row> { ..wide("v1"), read_only: ["name", "phone"] }
  validate(Suite { versions: [frozen], samples: [ann()] })
  expect validate(Suite { versions: [frozen], samples: [named("Bo")] }) fails :too_few_values(
    "phone"
  )
}

test "each stage of a rollout runs some of the suite's versions" {
  names: List<Text> = ["v1", "v2"]
  validate_stages([:run(["v2", "v1"])], names)
  expect validate_stages([], names) fails :no_versions
  expect validate_stages([:run(["v1"]), :run([])], names) fails :no_versions
  expect validate_stages([:run(["v1", "v3"])], names) fails :unknown_version("v3")
}
