// Compares the search with a slow model, which follows every chain one stage at a time, and
// remembers what each field was last set to. It shares no logic with the search.

import ./chain { Finding, Step }
import ./fleets { PhoneDesign, Quirks, ReadOnly, phone_fleet }
import ./helpers { headlines, may_lose, shown }
import ./rollouts { MigratingRollout, PlainRollout }
import ./schedule { Stage }
import ./scripts { OtherEdit, Script, bringing, with_scripts }
import ./search { run_rollout }
import ./suite { Suite }
import ./survival { Change, Fields, Loss }
import ./toys { Absence, Row, Toy, fleet_of, kept, phone, untiered }
import ./version { Version }

// The last value that each field was set to.
type Truth = Map<Text, Text?>

// `visits_left` is how many more times this stage's backfill or migration will reach the record.
data Place { stage: Int, visits_left: Int, updates_left: Int }

// How often a stage may reach a record that was written before it.
fn visits_in(stage: Stage) -> List<Int> {
  match stage {
    :run(_) => [0]
    :backfill(_) => [1]
    :migrate(_, _) => [1, 2]
  }
}

// `origin` is the row as its write, backfill or migration left it. `shown` has the defaults that
// versions have shown, by version and field. `filled` has what migrations have stored for them in
// fields that were never set.
data Record {
  row: Row = [],
  origin: Row = [],
  truth: Truth = Truth(),
  shown: Map<(Text, Text), Text> = Map(),
  filled: Map<(Text, Text), Text> = Map(),
  // The migration that made the last step.
  migrated_by: Text? = none,
}

pub fn model_passes(suite: Suite<Row>, stages: [Stage]) -> Bool {
  for stage in 0..stages.size {
    for version in running_in(suite, stages[stage]) {
      for sample in suite.samples {
        for visits_left in Set.of(visits_in(stages[stage]) + [0]) {
          place = Place { stage, visits_left, updates_left: suite.max_updates }
          record = Record {}.after(version, :write(sample)) catch _ { return false }
          if not (survives(suite, stages, place, record) catch _ { false }) { return false }
        }
      }
    }
  }

  true
}

fn survives(suite: Suite<Row>, stages: [Stage], place: Place, arrived: Record) -> Bool {
  var record = copy arrived
  for version in running_in(suite, stages[place.stage]) {
    if not record.wrong_for(version).is_empty() { return false }
    for field, value in version.read(record.row) {
      if not record.truth.has(field) { record.shown[(version.name, field)] = value }
    }
  }

  for version in running_in(suite, stages[place.stage]) {
    if place.updates_left == 0 { break }

    for field in version.fields.filter(field => not version.read_only.has(field)) {
      for sample in suite.samples {
        updated = record.after(version, :update(Change { field, value: sample.get(field) }))
        next = Place { ..place, updates_left: place.updates_left - 1 }
        if not survives(suite, stages, next, updated) { return false }
      }
    }
  }

  if place.visits_left > 0 {
    rewritten = match stages[place.stage] {
      :backfill(name) => record.after(version_named(suite, name), :backfill)
      :migrate(name, _) => record.migrated(suite, name)
      :run(_) => panic("it makes no visits")
    }

    return survives(suite, stages, Place { ..place, visits_left: place.visits_left - 1 }, rewritten)
  }

  stage = place.stage + 1
  stage == stages.size or visits_in(stages[stage]).all(visits_left => {
    survives(suite, stages, Place { ..place, stage, visits_left }, record) catch _ { false }
  })
}

// A migration may store a new value in a field that was never set, unless it's running twice in a
// row or the last one is gone. The toys' migrations never store a default.
fn Record.migrated(self, suite: Suite<Row>, name: Str) -> Record {
  var next = @after(version_named(suite, name), :migrate)
  next.migrated_by = name
  for version in suite.versions {
    view = version.read(next.row) catch _ { continue }
    for field, value in view {
      if @truth.has(field) or not next.row.any(cell => cell.1 == value) { continue }
      owed = @filled.get((version.name, field))
      may_replace = @migrated_by != name and @row.any(cell => cell.1 == owed)
      if owed is none or may_replace { next.filled[(version.name, field)] = value }
    }
  }

  next
}

// The fields that a version gets wrong. One that was never set has to read as it did at first.
fn Record.wrong_for(self, version: Version<Row>) -> List<Text> {
  view = version.read(@row)
  version.fields.filter(field => {
    if @shown.get((version.name, field)) is some(own) and view.get(field) != own { return true }
    if @filled.get((version.name, field)) is some(own) and view.get(field) != own { return true }
    if @truth.get(field) is some(value) { return view.get(field) != value }
    view.get(field) != version.read(@origin).get(field)
  })
}

fn Record.after(self, version: Version<Row>, action: chain.Action) -> Record {
  var next = Record { ..self, migrated_by: none }
  match action {
    :write(sample) => next.store(version, sample, version.fields)
    :backfill => {
      view = version.read(@row)
      next.store(version, view, view.keys())
    }
    :update(change) => {
      next.row = version.update(@row, change)
      next.truth[change.field] = change.value
      next.shown.retain((key, _) => key.1 != change.field)
      next.filled.retain((key, _) => key.1 != change.field)
    }
    :migrate => {
      migration = version.migration else panic("no such migration")
      next.row = migration.migrate(@row)
      next.origin = next.row
    }
    :read => _ = version.read(@row)
  }

  next
}

// A write sets each of its version's fields, and a backfill those that it read a value in, if they
// had never been set.
fn Record.store(edit self, version: Version<Row>, fields: Fields, targets: [Text]) {
  @row = version.write(fields)
  @origin = @row
  for field in targets {
    if not @truth.has(field) { @truth[field] = fields.get(field) }
  }
}

fn running_in(suite: Suite<Row>, stage: Stage) -> List<Version<Row>> {
  match stage {
    :run(names) | :migrate(_, names) => names.map(name => version_named(suite, name))
    :backfill(name) => [version_named(suite, name)]
  }
}

// A migration's name gives the version that brings it.
fn version_named(suite: Suite<Row>, name: Str) -> Version<Row> {
  suite.versions.first_where(version => version.name == name or version.migration?.name == name)
    else panic("no such version")
}

fn replay(suite: Suite<Row>, steps: [Step]) -> Record {
  var record = Record {}
  for step in steps {
    record = record.after(version_named(suite, step.version), step.action)
  }

  record
}

fn sees_wrong(suite: Suite<Row>, steps: [Step], reader: Str, field: Str) -> Bool {
  replay(suite, steps).wrong_for(version_named(suite, reader)).has(field)
}

// Replays a finding, to see that it happens, and happens first at the step that it names.
fn expect_real(suite: Suite<Row>, finding: Finding) {
  steps = finding.chain
  last = steps.size - 1
  :lost(loss) = finding.problem else {
    expect finding.step == steps.size
    _ = replay(suite, steps[..last])
    expect replay(suite, steps) fails _
    return
  }

  reader = steps[last].version
  record = replay(suite, steps)
  expect version_named(suite, reader).read(record.row).get(loss.field) == loss.found
  expect loss.expected != loss.found
  if record.truth.get(loss.field) != some(loss.expected) {
    return expect_lost_default(suite, finding, loss)
  }

  // Each version that handled the record earlier still saw the right value, and so did the reader,
  // unless a backfill or a migration stood between it and the record.
  for done in 1..finding.step {
    // A migration may undo what one backfill stored, and leave it to another to lose the value.
    is_undone = steps[done - 1].action is :backfill
      and finding.culprit().action is :backfill
      and steps[done..finding.step].any(step => step.action is :migrate)

    // A rewrite's loss is a finding even after a misreading, which an update may have passed on.
    was_misreading = steps[done - 1].action is :update(_)
      and finding.culprit().action is (:backfill | :migrate)
      and steps.any(step => step.action is :migrate)
      and knows_and_sees_wrong(suite, steps[..done - 1], steps[done - 1].version, loss.field)
    if steps[done - 1].action is not :migrate and not is_undone and not was_misreading {
      expect not knows_and_sees_wrong(suite, steps[..done], steps[done - 1].version, loss.field)
    }

    if done < last and not steps[done..].any(step => step.action is :backfill | :migrate) {
      expect not sees_wrong(suite, steps[..done], reader, loss.field)
    }
  }

  // The reader may refuse the record as that step left it, if it only comes after another rewrite.
  is_rewritten_later = steps[finding.step..].any(step => step.action is :backfill | :migrate)
  is_lost = sees_wrong(suite, steps[..finding.step], reader, loss.field) catch _ {
    is_rewritten_later
  }

  expect is_lost
}

// The field was never set, and the step that's named changed what its reader shows.
fn expect_lost_default(suite: Suite<Row>, finding: Finding, loss: Loss) {
  reader = reader_of(suite, finding)
  before = replay(suite, finding.chain[..finding.step - 1])
  after = replay(suite, finding.chain[..finding.step])
  expect finding.step > 1

  // A backfill sets the field, but a migration can bring the default back.
  earlier = finding.chain[..finding.step - 1]
  is_only_backfilled = not version_named(suite, earlier[0].version).fields.has(loss.field)
    and not earlier.any(step => step.action is :update(change) and change.field == loss.field)
  is_restored = is_only_backfilled and earlier.any(step => step.action is :migrate)
  expect not before.truth.has(loss.field) or is_restored

  owed = Change { field: loss.field, value: loss.expected }
  was = reading_of(reader, before.row, loss.field)
  now = reading_of(reader, after.row, loss.field)

  // What a migration filled in may be erased before its reader can make anything of the record.
  is_erased = earlier.any(step => step.action is :migrate)
    and before.row.any(cell => cell.1 == loss.expected)
    and not after.row.any(cell => cell.1 == loss.expected)

  // After the step the reader shows something else. But it may refuse an erased value's record, and
  // its default may stand in for what a backfill erased, until a later step fills the field.
  may_be_masked =
    is_erased and finding.culprit().action is :backfill and finding.step < finding.chain.size - 1
  expect now != owed or may_be_masked
  expect now is not none or is_erased

  // Before the step it showed the value, unless it refused the record or needed a later migration.
  expect was == owed
    or (is_erased and (was is none or shows_once_migrated(suite, finding, before, owed)))
    or (was is none and may_be_blamed_late(suite, finding, owed))
}

// What a version reads in a field, or none if it refuses the row.
fn reading_of(version: Version<Row>, row: Row, field: Str) -> Change? {
  view = version.read(row) catch _ { return none }
  Change { field, value: view.get(field) }
}

// Whether a finding's reader would have come to show the value in this record, by way of the
// migrations after the step that's named. It may not need them all.
fn shows_once_migrated(suite: Suite<Row>, finding: Finding, record: Record, owed: Change) -> Bool {
  var records: List<Record> = [record]
  for step in finding.chain[finding.step..].filter(step => step.action is :migrate) {
    records.append(records.map(own => own.after(version_named(suite, step.version), :migrate)))
  }

  records.any(own => reading_of(reader_of(suite, finding), own.row, owed.field) == owed)
}

// This excuses a known limit, which README.md describes. A default isn't watched while its reader
// would refuse the record, so the step that makes the record readable again is blamed, though an
// earlier one may have changed the default. All that can be asked is that the reader showed it in
// the last record that it could read.
fn may_be_blamed_late(suite: Suite<Row>, finding: Finding, owed: Change) -> Bool {
  for done in reverse 1..finding.step {
    row = replay(suite, finding.chain[..done]).row
    if reading_of(reader_of(suite, finding), row, owed.field) is some(seen) { return seen == owed }
  }

  false
}

fn reader_of(suite: Suite<Row>, finding: Finding) -> Version<Row> {
  version_named(suite, finding.chain[finding.chain.size - 1].version)
}

fn knows_and_sees_wrong(suite: Suite<Row>, steps: [Step], reader: Str, field: Str) -> Bool {
  version_named(suite, reader).fields.has(field) and sees_wrong(suite, steps, reader, field)
}

fn expect_agreement(suite: Suite<Row>, stages: [Stage]) {
  outcome = run_rollout(suite, stages)
  expect outcome.passed() == model_passes(suite, stages)
  for finding in outcome.findings { expect_real(suite, finding) }
}

test "a rollout passes just if the first model's does, and its findings replay" (
  designs: [PhoneDesign; 3],
  rollout: PlainRollout,
) {
  expect_agreement(phone_fleet(designs), rollout.stages())
}

test "the first model agrees on versions with defaults and read-only fields" (
  designs: [PhoneDesign; 3],
  quirks: [Quirks; 3],
  rollout: PlainRollout,
) {
  expect_agreement(phone_fleet(designs, quirks), rollout.stages())
}

// Drawn fleets mostly fail for some other reason, so this tries each mix that differs in no more.
test "the first model agrees on every mix of three ways to treat a missing phone" {
  var designs = List<PhoneDesign>(), quirks = List<Quirks>()
  read_only = each(ReadOnly.the_name, ReadOnly.everything)
  for _ in 0..3 {
    has_phone = each(false, true)
    designs.push(PhoneDesign { name_columns: :old, has_phone })
    quirks.push(Quirks { phone: if has_phone { each(Absence.all) } else { :left_out }, read_only })
  }

  suite = phone_fleet(designs, quirks)
  expect_agreement(suite, [:run(["v1", "v2"]), :run(["v2", "v3"])])
  expect_agreement(suite, [:run(["v1"]), :backfill("v2"), :run(["v3"])])
  expect_agreement(suite, [:run(["v1", "v2"]), :backfill("v1"), :run(["v3"])])
  expect_agreement(suite, [:run(["v1", "v2"]), :backfill("v3"), :run(["v1"])])
  expect_agreement(suite, [:run(["v1", "v2"]), :backfill("v2"), :backfill("v3"), :run(["v1"])])
}

test "a finding replays even if its reader would refuse the record between two backfills" {
  suite = phone_fleet([
    PhoneDesign { name_columns: :old, has_phone: false },
    PhoneDesign { name_columns: :both, has_phone: false, editing: :anew },
    PhoneDesign { name_columns: :old, has_phone: true, is_strict: true },
  ])

  stages: List<Stage> = [:backfill("v3"), :backfill("v2"), :backfill("v1"), :run(["v1", "v3"])]
  findings = run_rollout(suite, stages).findings
  expect findings.any(finding => finding.field() == "phone")
  for finding in findings { expect_real(suite, finding) }
}

test "the first model agrees on plans with migrations" (
  designs: [PhoneDesign; 3],
  quirks: [Quirks; 3],
  scripts: [Script; 2],
  rollout: MigratingRollout,
) {
  suite = if each(false, true) { phone_fleet(designs, quirks) } else { phone_fleet(designs) }
  expect_agreement(with_scripts(suite, scripts, "phone"), rollout.stages())
}

test "the first model agrees on each migration of the phone, however a missing one is treated" {
  var designs = List<PhoneDesign>(), quirks = List<Quirks>()
  for _ in 0..3 {
    has_phone = each(false, true)
    designs.push(PhoneDesign { name_columns: :old, has_phone })
    phone: Absence = if has_phone { each(:left_out, :shows_unlisted) } else { :left_out }
    quirks.push(Quirks { phone, read_only: :the_name })
  }

  scripts = [Script { other: each(OtherEdit.all) }, Script { other: :reveal_again }]
  suite = with_scripts(phone_fleet(designs, quirks), scripts, "phone")
  expect_agreement(suite, [:run(["v1"]), :migrate("m2", ["v2"]), :run(["v3"])])
  expect_agreement(suite, [
    :run(["v1"]),
    :migrate("m2", []),
    :migrate("m3", []),
    :run(["v2", "v3"]),
  ])
  expect_agreement(suite, [:run(["v1"]), :migrate("m2", []), :backfill("v2"), :run(["v3"])])
  expect_agreement(suite, [:run(["v1"]), :backfill("v2"), :migrate("m2", []), :run(["v3"])])
  expect_agreement(suite, [:migrate("m2", ["v1"]), :run(["v2"]), :backfill("v1"), :run(["v3"])])
}

test "a migration's loss replays though a version that misread the value had updated the record" {
  picky = PhoneDesign { name_columns: :new, has_phone: true, is_strict: true }
  usual = PhoneDesign { name_columns: :old, has_phone: true }
  script = Script { name: :move_or_clear, other: :undo_on_restart }
  suite = with_scripts(phone_fleet([picky, usual], [Quirks { phone: :blank }]), [script], "phone")
  expect_agreement(suite, [:run(["v1", "v2"]), :migrate("m2", ["v1"]), :run(["v2"])])
}

test "an update that erases a filled value is named, though it makes the reader refuse the record" {
  suite = phone_fleet([
    PhoneDesign { name_columns: :old, has_phone: false, editing: :anew },
    PhoneDesign { name_columns: :new, has_phone: true, is_strict: true },
    PhoneDesign { name_columns: :new, has_phone: false, is_strict: true },
  ])

  scripts = [
    Script { name: :move_or_clear, other: :undo_on_restart },
    Script { name: :hide, other: :fill_free },
  ]
  expect_agreement(with_scripts(suite, scripts, "phone"), [
    :run(["v3", "v1"]),
    :migrate("m3", []),
    :run(["v1"]),
    :migrate("m2", []),
    :run(["v2", "v1"]),
  ])
}

test "a backfill that erases a value is named, though a default hides that until a migration" {
  both = PhoneDesign { name_columns: :both, has_phone: true }
  designs = [
    PhoneDesign { ..both, has_phone: false, editing: :anew },
    PhoneDesign { ..both, editing: :anew },
    PhoneDesign { ..both, is_strict: true },
  ]

  quirks = [
    Quirks {},
    Quirks { phone: :shows_555, read_only: :the_name },
    Quirks { phone: :shows_555 },
  ]
  suite =
    with_scripts(phone_fleet(designs, quirks), [Script { name: :hide, other: :fill_free }], "phone")
  expect_agreement(Suite { ..suite, max_updates: 1 }, [
    :run(["v1", "v3"]),
    :migrate("m2", []),
    :backfill("v1"),
    :migrate("m2", ["v3"]),
    :run(["v2", "v1"]),
  ])
}

test "known limit: a restart is blamed for a default that changed while its reader refused the row" {
  designs = [
    PhoneDesign { name_columns: :old, has_phone: false },
    PhoneDesign { name_columns: :old, has_phone: true, is_strict: true },
  ]

  suite =
    phone_fleet(designs, [Quirks {}, Quirks { phone: :shows_unlisted, read_only: :the_other }])
  scripts = [Script { name: :move_or_clear, other: :fill_gold }]
  stages: List<Stage> = [:run(["v2", "v1"]), :migrate("m2", []), :run(["v2", "v1"])]
  migrating = with_scripts(suite, scripts, "phone")
  expect_agreement(migrating, stages)

  // The first run stores "gold", and a title that v2 refuses. The second only clears the title.
  expect shown(run_rollout(migrating, stages).findings).has("""
    m2 loses phone: expected "unlisted", found "gold"
      1. v1 writes name = "Ann"
      2. m2 migrates it
      3. m2 migrates it  <- here
      4. v2 reads it
    """)
}

test "known limit: declaring the loss for the step that's wrongly blamed lets a plan pass" {
  picky = Toy { fields: [kept("name"), phone(:shows_unlisted)], is_strict: true }
  var suite = fleet_of([untiered(), picky, picky])
  suite.versions[1] =
    bringing(suite.versions[1], "guilty", [:fill("phone", "000"), :fill("mark", "1")])
  suite.versions[2] = bringing(suite.versions[2], "innocent", [:drop("mark")])
  stages: List<Stage> = [
    :run(["v1", "v2"]),
    :migrate("guilty", []),
    :migrate("innocent", []),
    :run(["v2"]),
  ]
  expect_agreement(suite, stages)
  expect headlines(run_rollout(suite, stages).findings)
    == [`innocent loses phone: expected "unlisted", found "000"`]

  suite.acceptable.push(may_lose("phone", "innocent"))
  expect run_rollout(suite, stages).passed()
}

// A long run of the test of plans with migrations draws this fleet, and rightly fails to replay it.
test "known limit: a backfill is blamed for a field that was filled while its reader refused the row" {
  both = PhoneDesign { name_columns: :both }
  suite = phone_fleet([PhoneDesign { has_phone: true, is_strict: true }, both, both])
  scripts = [
    Script { name: :move_or_clear, other: :fill_gold },
    Script { name: :move_or_clear, other: :drop },
  ]

  stages: List<Stage> = [
    :run(["v1"]),
    :migrate("m3", []),
    :backfill("v2"),
    :migrate("m2", []),
    :run(["v1"]),
  ]

  // The phone is still empty after the backfill. It's m2 that stores "gold".
  expect shown(run_rollout(with_scripts(suite, scripts, "phone"), stages).findings).has("""
    v2 loses phone: expected nothing, found "gold"
      1. v1 writes name = "Bo"
      2. m3 migrates it
      3. m3 migrates it
      4. v2 rewrites it in a backfill  <- here
      5. v2 sets name to "Ann"
      6. m2 migrates it
      7. m2 migrates it
      8. v1 reads it
    """)
}
