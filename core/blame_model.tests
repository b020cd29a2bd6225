// Compares the search with a second slow model, on fleets that misread values and have some losses
// accepted. It follows every chain one stage at a time, remembers the right value of each field,
// and lists who is to blame for what. It shares no logic with the search.

import ./acceptance { AcceptableLoss, Access }
import ./chain { Finding }
import ./schedule { Stage }
import ./search { run_rollout }
import ./suite { Suite }
import ./survival { Change, Fields }
import ./toys { Habits, Row, suite_with }
import ./version { Version }

data Fault { field: Text, by: Text, during: Access }

// A record on its way through a rollout. `truth` has what each field should read as, and leaves out
// one that was never set, or was lost in storing.
data Record { row: Row, truth: Map<Text, Text?>, stage: Int, is_rewritten: Bool, updates_left: Int }

type Model { suite: Suite<Row>, stages: List<Stage>, faults: Set<Fault> = Set() }

fn faults_in(suite: Suite<Row>, stages: [Stage]) -> Set<Fault> {
  var model = Model { suite, stages }
  for stage in 0..stages.size {
    for version in versions_in(suite, stages[stage..=stage]) {
      for sample in suite.samples {
        if not version.fields.all(field => version.can_set(sample, field)) { continue }
        row = version.write(sample)
        truth = Map.of(version.fields, field => (field, sample.get(field)))
        for is_rewritten in [false, true] {
          model.follow(Record { row, truth, stage, is_rewritten, updates_left: suite.max_updates })
        }
      }
    }
  }

  model.faults
}

fn Model.follow(edit self, record: Record) {
  for version in versions_in(@suite, @stages[record.stage..=record.stage]) {
    for field in version.fields {
      if record.truth.has(field) and not record.is_right_for(version, field) {
        @faults.add(Fault { field, by: version.name, during: :reading })
      }

      for sample in copy @suite.samples {
        if record.updates_left == 0 or not version.can_set(sample, field) { continue }
        @follow(@updated(record, version, Change { field, value: sample.get(field) }))
      }
    }
  }

  if @stages[record.stage] is :backfill(_) and not record.is_rewritten {
    @follow(@backfilled(record))
  } else if record.stage + 1 < @stages.size {
    @follow(Record { ..record, stage: record.stage + 1, is_rewritten: false })
  }
}

// An update loses a field that it didn't target if a version that comes next sees it change, or if
// such a version knows it, and none in the whole rollout can get the right value any more.
fn Model.updated(edit self, before: Record, version: Version<Row>, change: Change) -> Record {
  row = version.update(before.row, change)
  var after = Record { ..before, row, updates_left: before.updates_left - 1 }
  after.truth[change.field] = change.value
  for reader in @readers_of(before) {
    for field in reader.fields {
      if field == change.field { continue }
      has_changed = reader.read(before.row).get(field) != reader.read(row).get(field)
      is_gone = after.truth.has(field) and not @is_right_from(0, after, field)
      if has_changed or is_gone {
        @faults.add(Fault { field, by: version.name, during: :storing })
      }

      if is_gone or (has_changed and before.is_right_for(reader, field)) {
        _ = after.truth.swap_remove(field)
      }
    }
  }

  after
}

// A backfill loses a field if it misread it and no later version gets the right value, or if it
// left out a value that a later version knows.
fn Model.backfilled(edit self, before: Record) -> Record {
  version = versions_in(@suite, @stages[before.stage..=before.stage])[0]
  view = version.read(before.row)
  var after = Record { ..before, row: version.write(view), is_rewritten: true }
  for field in version.fields {
    if not before.truth.has(field) { after.truth[field] = view.get(field) }
  }

  later = versions_in(@suite, @stages[before.stage..])
  for field, value in before.truth {
    if @is_right_from(before.stage, after, field) { continue }
    _ = after.truth.swap_remove(field)
    if version.fields.has(field)
        or (value is not none and later.any(own => own.fields.has(field))) {
      @faults.add(Fault { field, by: version.name, during: :storing })
    }
  }

  after
}

// The versions that can meet a record before its next backfill.
fn Model.readers_of(self, record: Record) -> List<Version<Row>> {
  var last = record.stage
  while last + 1 < @stages.size {
    if @stages[last] is :backfill(_) and (last > record.stage or not record.is_rewritten) { break }
    last += 1
  }

  versions_in(@suite, @stages[record.stage..=last])
}

fn Model.is_right_from(self, stage: Int, record: Record, field: Str) -> Bool {
  versions_in(@suite, @stages[stage..]).any(version => record.is_right_for(version, field))
}

fn Record.is_right_for(self, version: Version<Row>, field: Str) -> Bool {
  version.fields.has(field)
    and @truth.get(field) is some(value)
    and version.read(@row).get(field) == value
}

fn versions_in(suite: Suite<Row>, stages: [Stage]) -> List<Version<Row>> {
  suite.versions.filter(version => stages.any(stage => stage.running().has(version.name)))
}

fn fault_in(finding: Finding) -> Fault {
  culprit = finding.culprit()
  Fault {
    field: finding.field() else panic("these versions refuse nothing"),
    by: culprit.version,
    during: if culprit.action is :read { :reading } else { :storing },
  }
}

fn is_declared(fault: Fault, suite: Suite<Row>) -> Bool {
  [none, some(fault.by)].any(by => {
    suite.acceptable.has(AcceptableLoss { field: fault.field, by, during: fault.during })
  })
}

type Pick = Int where 1 <= it <= 3
type Move = together(Pick, Pick) | backfill(Pick)
type Moves = List<Move> where 2 <= it.size <= 4
type Field = name | tier

fn stage_of(move: Move) -> Stage {
  match move {
    :together(a, b) => :run(["v{a}", "v{b}"])
    :backfill(a) => :backfill("v{a}")
  }
}

fn anyone_may(during: Access) -> List<AcceptableLoss> {
  ["name", "tier"].map(field => AcceptableLoss { field, during })
}

test "with every loss accepted, those that are listed are the model's" (
  habits: [Habits; 3],
  moves: Moves,
) {
  suite = Suite {
    ..suite_with(habits, anyone_may(:reading) + anyone_may(:storing)),
    max_updates: 1,
  }

  stages = moves.map(stage_of)
  outcome = run_rollout(suite, stages)
  expect outcome.passed()
  expect Set.of(outcome.accepted.map(fault_in)) == faults_in(suite, stages)
}

test "with every misreading accepted, a rollout passes just if its losses in storing are too" (
  habits: [Habits; 3],
  moves: Moves,
  may_lose: [(Field, Pick); 2],
) {
  declared = may_lose.map(((field, by)) => AcceptableLoss { field: "{field}", by: "v{by}" })
  suite = Suite { ..suite_with(habits, anyone_may(:reading) + declared), max_updates: 1 }
  stages = moves.map(stage_of)
  undeclared = faults_in(suite, stages).keys().filter(fault => not is_declared(fault, suite))
  outcome = run_rollout(suite, stages)
  expect outcome.passed() == undeclared.is_empty()
  expect outcome.findings.all(finding => undeclared.has(fault_in(finding)))
}
