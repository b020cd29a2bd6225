// Compares the search with a slow model, which follows every chain one stage at a time, and
// remembers what each field was last set to. It shares no logic with the search.

import ./chain { Finding, Step }
import ./schedule { Stage }
import ./search { run_rollout }
import ./suite { Suite }
import ./survival { Change, Fields, Loss }
import ./toys { Absence, Design, Quirks, ReadOnly, Row, suite_from }
import ./version { Version }

// The last value that each field was set to.
type Truth = Map<Text, Text?>

// `is_rewritten` says whether this stage's backfill has reached the record.
data Place { stage: Int, is_rewritten: Bool, updates_left: Int }

// `origin` is the row as its write or its latest backfill left it. `shown` has the defaults that
// versions have shown, by version and field.
data Record {
  row: Row = [],
  origin: Row = [],
  truth: Truth = Truth(),
  shown: Map<(Text, Text), Text> = Map(),
}

pub fn model_passes(suite: Suite<Row>, stages: [Stage]) -> Bool {
  for stage in 0..stages.size {
    for version in running_in(suite, stages[stage]) {
      for sample in suite.samples {
        for is_rewritten in [false, true] {
          place = Place { stage, is_rewritten, updates_left: suite.max_updates }
          record = Record {}.after(version, :write(sample)) catch _ { return false }
          if not (survives(suite, stages, place, record) catch _ { false }) { return false }
        }
      }
    }
  }

  true
}

fn survives(suite: Suite<Row>, stages: [Stage], place: Place, arrived: Record) -> Bool {
  var record = copy arrived
  for version in running_in(suite, stages[place.stage]) {
    if not record.wrong_for(version).is_empty() { return false }
    for field, value in version.read(record.row) {
      if not record.truth.has(field) { record.shown[(version.name, field)] = value }
    }
  }

  for version in running_in(suite, stages[place.stage]) {
    if place.updates_left == 0 { break }

    for field in version.fields.filter(field => not version.read_only.has(field)) {
      for sample in suite.samples {
        updated = record.after(version, :update(Change { field, value: sample.get(field) }))
        next = Place { ..place, updates_left: place.updates_left - 1 }
        if not survives(suite, stages, next, updated) { return false }
      }
    }
  }

  if stages[place.stage] is :backfill(name) and not place.is_rewritten {
    next = Place { ..place, is_rewritten: true }
    return survives(suite, stages, next, record.after(version_named(suite, name), :backfill))
  }

  next = Place { ..place, stage: place.stage + 1, is_rewritten: false }
  next.stage == stages.size or survives(suite, stages, next, record)
}

// The fields that a version gets wrong. One that was never set has to read as it did at first.
fn Record.wrong_for(self, version: Version<Row>) -> List<Text> {
  view = version.read(@row)
  version.fields.filter(field => {
    if @shown.get((version.name, field)) is some(own) and view.get(field) != own { return true }
    if @truth.get(field) is some(value) { return view.get(field) != value }
    view.get(field) != version.read(@origin).get(field)
  })
}

fn Record.after(self, version: Version<Row>, action: chain.Action) -> Record {
  var next = copy self
  match action {
    :write(sample) => next.store(version, sample)
    :backfill => next.store(version, version.read(@row))
    :update(change) => {
      next.row = version.update(@row, change)
      next.truth[change.field] = change.value
      next.shown.retain((key, _) => key.1 != change.field)
    }
    :migrate => panic("this model has no migrations")
    :read => _ = version.read(@row)
  }

  next
}

// Writing a whole record sets each of its version's fields that had never been set.
fn Record.store(edit self, version: Version<Row>, fields: Fields) {
  @row = version.write(fields)
  @origin = @row
  for field in version.fields {
    if not @truth.has(field) { @truth[field] = fields.get(field) }
  }
}

fn running_in(suite: Suite<Row>, stage: Stage) -> List<Version<Row>> {
  match stage {
    :run(names) | :migrate(_, names) => names.map(name => version_named(suite, name))
    :backfill(name) => [version_named(suite, name)]
  }
}

fn version_named(suite: Suite<Row>, name: Str) -> Version<Row> {
  suite.versions.first_where(version => version.name == name) else panic("no such version")
}

fn replay(suite: Suite<Row>, steps: [Step]) -> Record {
  var record = Record {}
  for step in steps {
    record = record.after(version_named(suite, step.version), step.action)
  }

  record
}

fn sees_wrong(suite: Suite<Row>, steps: [Step], reader: Str, field: Str) -> Bool {
  replay(suite, steps).wrong_for(version_named(suite, reader)).has(field)
}

// Replays a finding, to see that it happens, and happens first at the step that it names.
fn expect_real(suite: Suite<Row>, finding: Finding) {
  steps = finding.chain
  last = steps.size - 1
  :lost(loss) = finding.problem else {
    expect finding.step == steps.size
    _ = replay(suite, steps[..last])
    expect replay(suite, steps) fails _
    return
  }

  reader = steps[last].version
  record = replay(suite, steps)
  expect version_named(suite, reader).read(record.row).get(loss.field) == loss.found
  expect loss.expected != loss.found
  if record.truth.get(loss.field) != some(loss.expected) {
    return expect_lost_default(suite, finding, loss)
  }

  // Each version that handled the record earlier still saw the right value, and so did the reader,
  // unless a backfill stood between it and the record.
  for done in 1..finding.step {
    expect not knows_and_sees_wrong(suite, steps[..done], steps[done - 1].version, loss.field)
    if done < last and not steps[done..].any(step => step.action is :backfill) {
      expect not sees_wrong(suite, steps[..done], reader, loss.field)
    }
  }

  // The reader may refuse the record as that step left it, if it only comes after another backfill.
  is_rewritten_later = steps[finding.step..].any(step => step.action is :backfill)
  is_lost = sees_wrong(suite, steps[..finding.step], reader, loss.field) catch _ {
    is_rewritten_later
  }

  expect is_lost
}

// The field was never set, and the step that's named changed what its reader shows.
fn expect_lost_default(suite: Suite<Row>, finding: Finding, loss: Loss) {
  reader = version_named(suite, finding.chain[finding.chain.size - 1].version)
  before = replay(suite, finding.chain[..finding.step - 1])
  after = replay(suite, finding.chain[..finding.step])
  expect finding.step > 1 and not before.truth.has(loss.field)
  expect reader.read(before.row).get(loss.field) == loss.expected
  expect reader.read(after.row).get(loss.field) != loss.expected
}

fn knows_and_sees_wrong(suite: Suite<Row>, steps: [Step], reader: Str, field: Str) -> Bool {
  version_named(suite, reader).fields.has(field) and sees_wrong(suite, steps, reader, field)
}

fn expect_agreement(suite: Suite<Row>, stages: [Stage]) {
  outcome = run_rollout(suite, stages)
  expect outcome.passed() == model_passes(suite, stages)
  for finding in outcome.findings { expect_real(suite, finding) }
}

type Pick = Int where 0 <= it < 3
type Move = together(Pick, Pick) | backfill(Pick)
type Moves = List<Move> where 1 <= it.size <= 4

fn stage_of(move: Move) -> Stage {
  match move {
    :together(a, b) => :run(["v{a}", "v{b}"])
    :backfill(a) => :backfill("v{a}")
  }
}

test "a rollout passes just if the model's does, and its findings replay" (
  designs: [Design; 3],
  moves: Moves,
) {
  expect_agreement(suite_from(designs), moves.map(stage_of))
}

test "the same goes for versions with defaults and read-only fields" (
  designs: [Design; 3],
  quirks: [Quirks; 3],
  moves: Moves,
) {
  expect_agreement(suite_from(designs, quirks), moves.map(stage_of))
}

// Drawn fleets mostly fail for some other reason, so this tries each mix that differs in no more.
test "the same goes for every mix of three ways to treat a missing phone" {
  var designs = List<Design>(), quirks = List<Quirks>()
  read_only = each(ReadOnly.the_name, ReadOnly.everything)
  for _ in 0..3 {
    has_phone = each(false, true)
    designs.push(Design { name_columns: :old, has_phone, strangers: :keep })
    quirks.push(Quirks { phone: if has_phone { each(Absence.all) } else { :left_out }, read_only })
  }

  suite = suite_from(designs, quirks)
  expect_agreement(suite, [:run(["v0", "v1"]), :run(["v1", "v2"])])
  expect_agreement(suite, [:run(["v0"]), :backfill("v1"), :run(["v2"])])
  expect_agreement(suite, [:run(["v0", "v1"]), :backfill("v0"), :run(["v2"])])
  expect_agreement(suite, [:run(["v0", "v1"]), :backfill("v2"), :run(["v0"])])
  expect_agreement(suite, [:run(["v0", "v1"]), :backfill("v1"), :backfill("v2"), :run(["v0"])])
}

test "a finding replays even if its reader would refuse the record between two backfills" {
  suite = suite_from([
    Design { name_columns: :old, has_phone: false, strangers: :keep },
    Design { name_columns: :both, has_phone: false, strangers: :drop },
    Design { name_columns: :old, has_phone: true, strangers: :refuse },
  ])

  stages: List<Stage> = [:backfill("v2"), :backfill("v1"), :backfill("v0"), :run(["v0", "v2"])]
  findings = run_rollout(suite, stages).findings
  expect findings.any(finding => finding.field() == "phone")
  for finding in findings { expect_real(suite, finding) }
}
