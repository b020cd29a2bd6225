// Compares the search with a slow model, which follows every chain one stage at a time, and
// remembers what each field was last set to. It shares no logic with the search.

import ./chain { Finding, Step }
import ./schedule { Stage }
import ./search { run_rollout }
import ./suite { Suite }
import ./survival { Change, Fields }
import ./toys { Design, Row, suite_from }
import ./version { Version }

// The last value that each field was set to.
type Truth = Map<Text, Text?>

// `is_rewritten` says whether this stage's backfill has reached the record.
data Place { stage: Int, is_rewritten: Bool, updates_left: Int }

fn model_passes(suite: Suite<Row>, stages: [Stage]) -> Bool {
  for stage in 0..stages.size {
    for version in running_in(suite, stages[stage]) {
      for sample in suite.samples {
        for is_rewritten in [false, true] {
          place = Place { stage, is_rewritten, updates_left: suite.max_updates }
          truth = truth_after(Truth(), version, :write(sample))
          if not (survives(suite, stages, place, version.write(sample), truth) catch _ { false }) {
            return false
          }
        }
      }
    }
  }

  true
}

fn survives(suite: Suite<Row>, stages: [Stage], place: Place, row: Row, truth: Truth) -> Bool {
  for version in running_in(suite, stages[place.stage]) {
    view = version.read(row)
    if version.fields.any(field => is_wrong(view, field, truth)) { return false }
    if place.updates_left == 0 { continue }

    for field in version.fields {
      for sample in suite.samples {
        change = Change { field, value: sample.get(field) }
        next = Place { ..place, updates_left: place.updates_left - 1 }
        updated = truth_after(truth, version, :update(change))
        if not survives(suite, stages, next, version.update(row, change), updated) { return false }
      }
    }
  }

  if stages[place.stage] is :backfill(name) and not place.is_rewritten {
    version = version_named(suite, name)
    next = Place { ..place, is_rewritten: true }
    return survives(suite, stages, next, version.write(version.read(row)), truth)
  }

  next = Place { ..place, stage: place.stage + 1, is_rewritten: false }
  next.stage == stages.size or survives(suite, stages, next, row, truth)
}

fn is_wrong(view: Fields, field: Str, truth: Truth) -> Bool {
  truth.get(field) is some(value) and value != view.get(field)
}

fn truth_after(before: Truth, version: Version<Row>, action: chain.Action) -> Truth {
  var truth = copy before
  match action {
    :write(sample) => for field in version.fields { truth[field] = sample.get(field) }
    :update(change) => truth[change.field] = change.value
    :backfill | :read => {}
  }

  truth
}

fn running_in(suite: Suite<Row>, stage: Stage) -> List<Version<Row>> {
  match stage {
    :run(names) => names.map(name => version_named(suite, name))
    :backfill(name) => [version_named(suite, name)]
  }
}

fn version_named(suite: Suite<Row>, name: Str) -> Version<Row> {
  suite.versions.first_where(version => version.name == name) else panic("no such version")
}

fn replay(suite: Suite<Row>, steps: [Step]) -> (Row, Truth) {
  var row = Row(), truth = Truth()
  for step in steps {
    version = version_named(suite, step.version)
    truth = truth_after(truth, version, step.action)
    match step.action {
      :write(sample) => row = version.write(sample)
      :update(change) => row = version.update(row, change)
      :backfill => row = version.write(version.read(row))
      :read => _ = version.read(row)
    }
  }

  (row, truth)
}

fn sees_wrong(suite: Suite<Row>, steps: [Step], reader: Str, field: Str) -> Bool {
  (row, truth) = replay(suite, steps)
  is_wrong(version_named(suite, reader).read(row), field, truth)
}

// Replays a finding, to see that it happens, and happens first at the step that it names.
fn expect_real(suite: Suite<Row>, finding: Finding) {
  steps = finding.chain
  last = steps.size - 1
  :lost(loss) = finding.problem else {
    expect finding.step == steps.size
    _ = replay(suite, steps[..last])
    expect replay(suite, steps) fails _
    return
  }

  reader = steps[last].version
  (row, truth) = replay(suite, steps)
  expect version_named(suite, reader).read(row).get(loss.field) == loss.found
  expect truth.get(loss.field) == some(loss.expected) and loss.expected != loss.found

  // Each version that handled the record earlier still saw the right value, and so did the reader,
  // unless a backfill stood between it and the record.
  for done in 1..finding.step {
    expect not knows_and_sees_wrong(suite, steps[..done], steps[done - 1].version, loss.field)
    if done < last and not steps[done..].any(step => step.action is :backfill) {
      expect not sees_wrong(suite, steps[..done], reader, loss.field)
    }
  }

  // The reader may refuse the record as that step left it, if it only comes after another backfill.
  is_rewritten_later = steps[finding.step..].any(step => step.action is :backfill)
  is_lost = sees_wrong(suite, steps[..finding.step], reader, loss.field) catch _ {
    is_rewritten_later
  }

  expect is_lost
}

fn knows_and_sees_wrong(suite: Suite<Row>, steps: [Step], reader: Str, field: Str) -> Bool {
  version_named(suite, reader).fields.has(field) and sees_wrong(suite, steps, reader, field)
}

type Pick = Int where 0 <= it < 3
type Move = together(Pick, Pick) | backfill(Pick)
type Moves = List<Move> where 1 <= it.size <= 4

fn stage_of(move: Move) -> Stage {
  match move {
    :together(a, b) => :run(["v{a}", "v{b}"])
    :backfill(a) => :backfill("v{a}")
  }
}

test "a rollout passes just if the model's does, and its findings replay" (
  designs: [Design; 3],
  moves: Moves,
) {
  suite = suite_from(designs)
  stages = moves.map(stage_of)
  outcome = run_rollout(suite, stages)
  expect outcome.passed() == model_passes(suite, stages)
  for finding in outcome.findings { expect_real(suite, finding) }
}

test "a finding replays even if its reader would refuse the record between two backfills" {
  suite = suite_from([
    Design { name_columns: :old, has_phone: false, strangers: :keep },
    Design { name_columns: :both, has_phone: false, strangers: :drop },
    Design { name_columns: :old, has_phone: true, strangers: :refuse },
  ])

  stages: List<Stage> = [:backfill("v2"), :backfill("v1"), :backfill("v0"), :run(["v0", "v2"])]
  findings = run_rollout(suite, stages).findings
  expect findings.any(finding => finding.field() == "phone")
  for finding in findings { expect_real(suite, finding) }
}
