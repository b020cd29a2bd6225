import ./acceptance { AcceptableLoss }
import ./chain { Finding, Problem, Step }
import ./helpers { ann, named }
import ./survival { Change, Fields, Loss }
import ./toys {
  Kept, Row, kept, name_in, narrow, refuse_write, renamed, sets_nothing, strict, suite_of, toy,
  wide, write_nothing, write_with_phone,
}
import ./version { Refusal, Version }

fn write(version: Str, take fields: Fields) -> Step { Step { version, action: :write(fields) } }
fn read(version: Str) -> Step { Step { version, action: :read } }

fn update(version: Str, field: Str, value: Str?) -> Step {
  Step { version, action: :update(Change { field, value }) }
}

fn lost(field: Str, expected: Str?, found: Str?) -> Problem {
  :lost(Loss { field, expected, found })
}

// The chains that begin with the newer of two versions.
fn newer_first() -> Schedule { Schedule.together([1], [0, 1]) }

fn from_newer(take older: Version<Row>, take newer: Version<Row>) -> Outcome {
  run_chains(suite_of([older, newer]), newer_first())
}

test "an old version that keeps what it doesn't know passes" {
  expect from_newer(narrow("old", :writing_back), wide("new")).passed()
}

test "written by new, edited by old and read by new loses the new field at the edit" {
  outcome = from_newer(narrow("old", :anew), wide("new"))
  expect not outcome.passed()
  expect outcome.findings == [
    Finding {
      chain: [write("new", ann()), update("old", "name", "Ann"), read("new")],
      step: 2,
      problem: lost("phone", "555", none),
    },
  ]
}

test "a version that can't read the other's record is reported, with its reason" {
  expect from_newer(strict("old"), wide("new")).findings == [
    Finding {
      chain: [write("new", ann()), read("old")],
      step: 2,
      problem: :refused("unknown column phone"),
    },
  ]
}

test "a value that was stored but is misread changes at the read" {
  expect from_newer(narrow("old", :anew), renamed("new", ["title"])).findings == [
    Finding {
      chain: [write("new", named("Ann")), read("old")],
      step: 2,
      problem: lost("name", "Ann", none),
    },
  ]
}

test "a stale second copy of a field is caught" {
  outcome = from_newer(narrow("old", :writing_back), renamed("new", ["title", "name"]))
  expect outcome.findings == [
    Finding {
      chain: [write("new", named("Ann")), update("old", "name", "Bo"), read("new")],
      step: 3,
      problem: lost("name", "Bo", "Ann"),
    },
  ]
}

fn refuse_update(_row: Row, _change: Change) -> Row { fail Refusal { reason: "locked" } }

test "a value that its own writer can't read back changes at the write" {
  outcome = from_newer(narrow("old", :writing_back), Version {
    ..narrow("new", :writing_back),
    write: write_nothing,
  })

  expect outcome.findings.map(finding => (finding.culprit(), finding.chain.size))
    == [(write("new", named("Ann")), 2), (write("new", named("Ann")), 2)]
}

test "a refused write or update is a finding" {
  expect from_newer(wide("old"), Version { ..wide("new"), write: refuse_write }).findings
    == [Finding { chain: [write("new", ann())], step: 1, problem: :refused("full") }]

  outcome = from_newer(Version { ..wide("old"), update: refuse_update }, wide("new"))
  chain: List<Step> = [write("new", ann()), update("old", "name", "Ann")]
  expect outcome.findings == [Finding { chain, step: 2, problem: :refused("locked") }]
}

// It leaves a mark that nobody reads, and wipes the phone the next time that it finds the mark.
fn wipe_on_second_update(row: Row, change: Change) -> Row {
  if row.has(("mark", "")) { return narrow("", :anew).update(row, change) }
  narrow("", :writing_back).update(row, change) + [("mark", "")]
}

test "a loss that takes two updates is named at the second, and needs chains that long" {
  suite = suite_of([
    Version { ..narrow("old", :writing_back), update: wipe_on_second_update },
    wide("new"),
  ])
  [finding] = run_chains(suite, newer_first()).findings else panic("expected one finding")
  expect finding.chain.size == 4 and finding.step == 3 and finding.field() == "phone"
  expect run_chains(Suite { ..suite, max_updates: 1 }, newer_first()).passed()
}

fn only_ann(record: Fields, _field: Str) -> Bool { record.get("name") == "Ann" }

fn refuse_bo(row: Row, change: Change) -> Row {
  if change.value == "Bo" { fail Refusal { reason: "not Bo" } }
  narrow("", :writing_back).update(row, change)
}

test "a version isn't asked for an update that it would never make" {
  picky = Version { ..narrow("old", :writing_back), update: refuse_bo }
  expect not from_newer(picky, wide("new")).passed()
  expect from_newer(Version { ..picky, can_set: only_ann }, wide("new")).passed()
  expect from_newer(Version { ..picky, read_only: ["name"] }, wide("new")).passed()
}

test "no chains is not a pass" {
  expect not run_chains(suite_of([wide("v1")]), Schedule.together([], [0])).passed()
}

fn accepting(take loss: AcceptableLoss, take versions: List<Version<Row>>) -> Outcome {
  everyone = List.filled_by(versions.size, i => i)
  run_chains(
    Suite { ..suite_of(versions), acceptable: [loss] },
    Schedule.together(everyone, everyone),
  )
}

test "a declared loss passes, and is still listed" {
  loss = AcceptableLoss { field: "phone", by: each(none, some(Text("old"))) }
  outcome = accepting(loss, [narrow("old", :anew), wide("new")])
  expect outcome.passed()
  expect outcome.accepted.map(finding => finding.problem) == [lost("phone", "555", none)]
}

test "a declaration covers only its own field, version and kind of step" {
  loss = each(
    AcceptableLoss { field: "name", by: "old" },
    AcceptableLoss { field: "phone", by: "new" },
    AcceptableLoss { field: "phone", by: "old", during: :reading },
  )

  expect not accepting(loss, [narrow("old", :anew), wide("new")]).passed()
}

// Like a version that meets a case that's newer than it is, this one takes Ann for Bo.
fn read_as_bo(row: Row) -> Fields {
  var fields = wide("").read(row)
  fields["name"] = "Bo"
  fields
}

fn store_as_read(row: Row, change: Change) -> Row {
  wide("").update(wide("").write(read_as_bo(row)), change)
}

fn only_bo(record: Fields, field: Str) -> Bool { field != "name" or record.get(field) == "Bo" }

test "an accepted misreading doesn't excuse storing what was misread" {
  loss = AcceptableLoss { field: "name", by: "old", during: :reading }
  careful = Version { ..wide("old"), read: read_as_bo, can_set: only_bo }
  expect accepting(loss, [careful, wide("new")]).passed()

  outcome = accepting(loss, [Version { ..careful, update: store_as_read }, wide("new")])
  expect outcome.findings.map(finding => finding.culprit()) == [update("old", "phone", "555")]
}

// The three steps of renaming a column: write the old one, write both, and write the new one.
fn renaming() -> Suite<Row> {
  suite_of([renamed("v1", ["name"]), renamed("v2", ["title", "name"]), renamed("v3", ["title"])])
}

test "a record outlives the version that wrote it" {
  first: Stage = :run(["v1", "v2"])
  second: Stage = :run(["v2", "v3"])
  expect run_rollout(renaming(), [first]).passed() and run_rollout(renaming(), [second]).passed()
  expect run_rollout(renaming(), [first, second]).findings.map(finding => finding.chain)
    == [[write("v1", named("Ann")), read("v3")]]
}

test "a version that has stopped meets no more records" {
  suite = suite_of([strict("old"), wide("new")])
  expect run_rollout(suite, [:run(["old"]), :run(["new"])]).passed()
  expect not run_rollout(suite, [:run(["old"]), :run(["new"]), :run(["old"])]).passed()
}

fn backfill(version: Str) -> Step { Step { version, action: :backfill } }

test "a backfill brings old records up to date" {
  expect run_rollout(renaming(), [:run(["v1", "v2"]), :backfill("v2"), :run(["v2", "v3"])]).passed()
}

test "a backfill is undone if the old version runs after it" {
  stages: List<Stage> = [:backfill("v2"), :run(["v1", "v2"]), :run(["v2", "v3"])]
  expect not run_rollout(renaming(), stages).passed()
}

test "a backfill loses the fields that its version doesn't know" {
  suite = suite_of([wide("v1"), narrow("v2", :writing_back), wide("v3")])
  expect run_rollout(suite, [:run(["v1"]), :run(["v2"]), :run(["v3"])]).passed()
  expect run_rollout(suite, [:run(["v1"]), :backfill("v2")]).passed()
  expect run_rollout(suite, [:run(["v1"]), :backfill("v2"), :run(["v3"])]).findings == [
    Finding {
      chain: [write("v1", ann()), backfill("v2"), read("v3")],
      step: 2,
      problem: lost("phone", "555", none),
    },
  ]
}

fn needs_phone(record: Fields, field: Str) -> Bool { field != "phone" or record.has(field) }

test "a backfill has to cope with records that its version would never have written" {
  picky = Version { ..wide("v2"), write: write_with_phone, can_set: needs_phone }
  suite = suite_of([narrow("v1", :writing_back), picky])
  expect run_rollout(suite, [:run(["v1", "v2"])]).passed()

  findings = run_rollout(suite, [:run(["v1"]), :backfill("v2")]).findings
  expect findings.all(finding => finding.problem == :refused("no phone"))
  expect findings.map(finding => finding.chain) == [
    [write("v1", named("Ann")), backfill("v2")],
    [write("v1", named("Ann")), update("v2", "name", "Ann"), backfill("v2")],
  ]
}

test "a loss that only shows after a second backfill is named at the first" {
  suite =
    suite_of([wide("v1"), narrow("v2", :writing_back), narrow("v3", :writing_back), wide("v4")])
  stages: List<Stage> = [:run(["v1"]), :backfill("v2"), :backfill("v3"), :run(["v4"])]
  expect run_rollout(suite, stages).findings == [
    Finding {
      chain: [write("v1", ann()), backfill("v2"), backfill("v3"), read("v4")],
      step: 2,
      problem: lost("phone", "555", none),
    },
  ]
}

test "a field that's read but not listed is ignored" {
  leaky = Version { ..narrow("v2", :writing_back), read: wide("").read }
  suite = suite_of([wide("v1"), leaky, wide("v3")])
  [finding] = run_rollout(suite, [:run(["v1"]), :backfill("v2"), :run(["v3"])]).findings
    else panic("expected one finding")
  expect finding.culprit() == backfill("v2")
}

test "a backfill loses a cleared field that then reads as a default" {
  // The default is the samples' only phone, so no other chain shows the field being dropped.
  suite = suite_of([wide("v1", :shows_555), narrow("v2", :writing_back)])
  expect run_rollout(suite, [:run(["v1"]), :backfill("v2"), :run(["v1"])]).findings == [
    Finding {
      chain: [write("v1", named("Bo")), backfill("v2"), read("v1")],
      step: 2,
      problem: lost("phone", none, "555"),
    },
  ]

  // A phone that was never set may read as the default.
  expect run_rollout(suite, [:backfill("v2"), :run(["v1"])]).passed()
}

// These never update a record. v1 has no phone, and v2 and v3 have different defaults for it.
fn two_defaults() -> Suite<Row> {
  versions = [narrow("v1", :writing_back), wide("v2", :shows_unlisted), wide("v3", :shows_555)]
  suite_of(versions.map(version => Version { ..version, read_only: version.fields }))
}

test "a default has to survive a backfill, if the version that showed it runs later" {
  var stages: List<Stage> = [:run(["v1", "v2"]), :backfill("v3")]
  var chain: List<Step> = [write("v1", named("Ann")), backfill("v3"), read("v2")]
  if each(false, true) {
    stages.push(:backfill("v3"))
    chain.insert(2, backfill("v3"))
  }

  expect run_rollout(two_defaults(), stages).passed()
  expect run_rollout(two_defaults(), stages + [:run(["v2"])]).findings
    == [Finding { chain, step: 2, problem: lost("phone", "unlisted", "555") }]
}

test "a backfill doesn't owe one version's default to another" {
  stages: List<Stage> = [:run(["v1", "v2"]), :backfill("v1"), :run(["v3"])]
  expect run_rollout(two_defaults(), stages).findings == [
    Finding {
      chain: [write("v2", named("Bo")), backfill("v1"), read("v3")],
      step: 2,
      problem: lost("phone", none, "555"),
    },
  ]
}

// It reads and backfills, but makes no records or updates of its own.
fn passive(version: Version<Row>) -> Version<Row> { Version { ..version, can_set: sets_nothing } }

fn stamped(row: Row) -> Row {
  wide("").update(row, Change { field: "phone", value: "000" })
}

fn write_stamped(fields: Fields) -> Row { stamped(wide("").write(fields)) }
fn update_stamped(row: Row, change: Change) -> Row { stamped(wide("").update(row, change)) }

test "a value that a version stored without listing its field isn't taken for a default" {
  stamper = each(
    Version<Row> { ..narrow("v1", :writing_back), write: write_stamped },
    Version<Row> { ..narrow("v1", :writing_back), update: update_stamped },
  )

  blind = toy("blind", [Kept { field: "phone", columns: ["mobile"] }], :writing_back)
  var suite = suite_of([
    stamper,
    passive(blind),
    passive(wide("v2")),
    narrow("v3", :writing_back),
    wide("v4"),
  ])
  suite.acceptable.push(AcceptableLoss { field: "phone", by: "v1" })
  outcome = run_rollout(suite, [:run(["v1", "blind", "v2"]), :backfill("v3"), :run(["v4"])])
  expect outcome.findings.map(finding => (finding.culprit(), finding.problem))
    == [(backfill("v3"), lost("phone", "000", none))]
}

test "a default that a backfill has stored is owed to every version" {
  suite = suite_of([narrow("v1", :writing_back), passive(wide("v2", :shows_unlisted)), wide("v3")])
  outcome = run_rollout(suite, [:run(["v1"]), :backfill("v2"), :backfill("v1"), :run(["v3"])])
  expect outcome.findings.map(finding => (finding.culprit(), finding.problem))
    == [(backfill("v1"), lost("phone", "unlisted", none))]
}

test "a default that was put back is lost at the step that changes it again" {
  stages: List<Stage> = [
    :run(["v1", "v2"]),
    :backfill("v3"),
    :backfill("v1"),
    :backfill("v3"),
    :run(["v2"]),
  ]
  findings = run_rollout(two_defaults(), stages).findings
  expect findings.first_where(own => own.problem == lost("phone", "unlisted", "555"))?.step == 4
}

test "a default that an update changed isn't reported again after a backfill" {
  stamper = Version<Row> { ..narrow("v1", :writing_back), update: update_stamped }
  suite = suite_of([stamper, passive(wide("v2", :shows_unlisted))])
  expect run_rollout(suite, [:run(["v1", "v2"]), :backfill("v2")]).findings == [
    Finding {
      chain: [write("v1", named("Ann")), update("v1", "name", "Ann"), read("v2")],
      step: 2,
      problem: lost("phone", "unlisted", "000"),
    },
  ]
}

test "a field that's already wrong doesn't hide the loss of another" {
  newer = toy("new", [name_in(["title"]), kept("phone")], :writing_back)
  expect from_newer(narrow("old", :anew), newer).findings.map(finding => finding.problem)
    == [lost("name", "Ann", none), lost("phone", "555", none)]
}

test "a record that's written after a backfill isn't rewritten by it" {
  // Its backfill strips the phone that v2 would refuse, but its new records still have one.
  forgetful = Version { ..wide("v1"), read: narrow("", :writing_back).read, read_only: ["phone"] }
  var suite = suite_of([forgetful, strict("v2")])
  suite.acceptable.push(AcceptableLoss { field: "phone" })
  expect run_rollout(suite, [:backfill("v1"), :run(["v2"])]).findings.map(finding => finding.chain)
    == [[write("v1", ann()), read("v2")]]
}

fn update_blanking(row: Row, change: Change) -> Row { wide("", :blank).update(row, change) }

test "a field that an update blanked is no longer owed its default" {
  blanker = Version<Row> { ..narrow("v1", :writing_back), update: update_blanking }
  var suite = suite_of([blanker, passive(wide("v2", :shows_unlisted)), narrow("v3", :writing_back)])
  suite.acceptable.push(AcceptableLoss { field: "phone", by: "v1" })
  outcome = run_rollout(suite, [:run(["v1", "v2"]), :backfill("v3"), :run(["v2"])])
  expect outcome.findings.map(finding => (finding.culprit(), finding.problem))
    == [(backfill("v3"), lost("phone", none, "unlisted"))]
}
