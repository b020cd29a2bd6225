// Compares the search with a second slow model, on fleets that misread values and have some losses
// accepted. It follows every chain one stage at a time, remembers the right value of each field,
// and lists every finding in full. It shares no logic with the search.

import ./acceptance { AcceptableLoss, Access }
import ./chain { Action, Finding, Step }
import ./declarations { Excused, Field, Withheld, all_but, anyone_may, migrations_may_lose }
import ./fleets {
  Chore, ColumnDesign, Knowing, Odds, TierDesign, TierReading, column_fleet, odd_tier_fleet,
  tier_fleet,
}
import ./helpers { named }
import ./rollouts { LongerRollout, MigratingRollout, MixedRollout, OneOfThree }
import ./schedule { Stage }
import ./scripts { Script, with_scripts }
import ./search { run_rollout }
import ./suite { Suite }
import ./survival { Change, Fields, Loss }
import ./toys { Editing, Row }
import ./version { Version }

// A record on its way through a rollout.
data Record {
  stage: Int,
  // How many more times this stage's backfill or migration will reach it, and whether it has yet.
  visits_left: Int,
  is_visited: Bool = false,
  steps: List<Step> = [],
  row: Row = [],
  // The row as it was before the last step.
  earlier_row: Row = [],
  // By each version that could meet the row, when it was stored.
  readings: List<Reading> = [],
  // What each field should read as. It leaves out one that was never set, or was lost in storing.
  truth: Map<Text, Text?> = Map(),
  // The fields that have been lost in storing at some time.
  damaged: Set<Text> = Set(),
  dropped: List<Dropped> = [],
  defaults: List<Default> = [],
  is_refused: Bool = false,
  // What each field was last set to, even if that's been lost, and what was found in its place.
  given: Map<Text, Text?> = Map(),
  remains: List<Change> = [],
  // For each right value that no version can read, the step since which none could.
  vanished: Map<Text, Int> = Map(),
  taken: List<Taken> = [],
  filled: List<Filled> = [],
  // The steps at which a migration changed the row.
  migrated_at: List<Int> = [],
}

// What a version that's yet to meet the record would read in a field that was never set, and what
// it would have read otherwise. `is_seen` says that some version saw the value arrive, and nothing
// else change.
data Filled {
  version: Text,
  field: Text,
  value: Text,
  otherwise: Text? = none,
  is_seen: Bool = true,
  changed_at: Int? = none,
}

// A value that a version read before the migration's step at `step`, and hasn't since.
data Taken { version: Text, field: Text, value: Text?, step: Int }

// How often a stage may reach a record that was written before it.
fn visits_in(stage: Stage) -> List<Int> {
  match stage {
    :run(_) => [0]
    :backfill(_) => [1]
    :migrate(_, _) => [1, 2]
  }
}

// A value that the backfill at `step` didn't know, and that no version has looked for since.
data Dropped { field: Text, value: Text?, step: Int }

// What a version showed for a field that had never been set, and the steps after which it would
// have read something else since it last could.
data Default { version: Text, field: Text, value: Text, changed_at: List<Int> = [] }

// What one version reads from a record.
data Reading { version: Text, fields: List<Text>, view: Fields }

type Model { suite: Suite<Row>, stages: List<Stage>, findings: List<Finding> = [] }

fn findings_in(suite: Suite<Row>, stages: [Stage]) -> List<Finding> {
  var model = Model { suite, stages }
  for stage in 0..stages.size {
    for version in versions_in(suite, stages[stage..=stage]) {
      for sample in suite.samples {
        if not version.fields.all(field => version.can_set(sample, field)) { continue }
        for visits_left in Set.of(visits_in(stages[stage]) + [0]) {
          model.write(Record { stage, visits_left }, version, sample)
        }
      }
    }
  }

  model.findings
}

fn Model.follow(edit self, stored: Record) {
  if stored.is_refused { return }
  @go_on(Record { ..stored, vanished: @vanished_in(stored), earlier_row: stored.row })
}

// Tries each thing that could happen next to a record.
fn Model.go_on(edit self, record: Record) {
  for version in versions_in(@suite, @stages[record.stage..=record.stage]) {
    if updates_in(record.steps) == @suite.max_updates { break }
    for field in version.fields.filter(field => not version.read_only.has(field)) {
      for sample in copy @suite.samples {
        if not version.can_set(sample, field) { continue }
        @update(record, version, Change { field, value: sample.get(field) })
      }
    }
  }

  if record.visits_left > 0 {
    visited = Record { ..record, visits_left: record.visits_left - 1, is_visited: true }
    if @stages[record.stage] is :migrate(name, _) { return @migrate(visited, name) }
    @backfill(visited, versions_in(@suite, @stages[record.stage..=record.stage])[0])
  } else if record.stage + 1 < @stages.size {
    for visits_left in visits_in(@stages[record.stage + 1]) {
      @go_on(Record { ..record, stage: record.stage + 1, visits_left, is_visited: false })
    }
  }
}

fn Model.write(edit self, empty: Record, version: Version<Row>, sample: Fields) {
  var fields = copy sample
  fields.retain((field, _) => version.fields.has(field))
  var after = empty.with_step(version, :write(fields))
  after.row = version.write(fields) catch e { return @refuse(after.steps, e.reason) }
  @read_back(edit after)
  for field in version.fields { @set(edit after, field, fields.get(field)) }
  @follow(after)
}

// An update loses a field that it didn't target if a version that comes next sees it change to a
// wrong value, or if none in the whole rollout can get the right value any more.
fn Model.update(edit self, before: Record, version: Version<Row>, change: Change) {
  var after = before.with_step(version, :update(change))
  after.row = version.update(before.row, change) catch e { return @refuse(after.steps, e.reason) }
  @read_back(edit after)
  after.taken.retain(taken => taken.field != change.field)
  is_new_value = before.truth.get(change.field) is some(right) and right != change.value
  if is_new_value and @seen_by_each(before, change.field) == @seen_by_each(after, change.field) {
    // The update had no effect, whatever its own version reads back.
    after.give(change.field, change.value)
    @blame(edit after, change.field, change.value, after.steps.size)
  } else {
    @set(edit after, change.field, change.value)
  }

  // A value has to be known as lost before what's left in its place can count.
  for field in Set.of(before.readings.flat_map(reading => reading.fields)) {
    if field == change.field { continue }
    knowers = before.readings.filter(reading => reading.fields.has(field))
    for earlier in knowers.sorted_by(own => before.given.get(field) != some(own.view.get(field))) {
      is_right = before.truth.get(field) is some(right)
        and after.readings.any(
          now => now.version == earlier.version and now.view.get(field) == right
        )
      if is_right { continue }
      @blame(edit after, field, earlier.view.get(field), after.steps.size, only: earlier.version)
    }
  }

  for field, value in copy after.truth {
    if not @is_still_there(after, field) { @blame(edit after, field, value, after.steps.size) }
  }

  @check_taken(edit after)
  after.filled.retain(own => own.field != change.field)
  is_idle =
    updates_in(before.steps) == 0 and version.read(before.row).get(change.field) == change.value
  @check_filled(
    before,
    edit after,
    if is_idle { @never_set(before, but: version.fields) } else { [] },
  )
  @follow(after)
}

// What each version in the rollout reads in a field, if it knows the field and can read the record.
fn Model.seen_by_each(self, record: Record, field: Str) -> Map<Text, Text?> {
  var seen = Map<Text, Text?>()
  for version in versions_in(@suite, @stages) {
    view = version.read(record.row) catch _ { continue }
    if version.fields.has(field) { seen[version.name] = view.get(field) }
  }

  seen
}

// A backfill loses a field if it misread it and no later version gets the right value, or if it
// left out a field that a later version knows.
fn Model.backfill(edit self, before: Record, version: Version<Row>) {
  view = version.read(before.row)
  var after = before.with_step(version, :backfill)
  after.row = version.write(view) catch e { return @refuse(after.steps, e.reason) }
  @read_back(edit after)
  step = after.steps.size

  blank = @never_set(before).filter(field => version.fields.has(field) and not view.has(field))
  for field in version.fields {
    if before.truth.get(field) is some(value) and value != view.get(field) {
      is_intact = @can_be_read(after, field, since: after.stage)
      @blame(edit after, field, value, if is_intact { step + 1 } else { step })
    } else if not blank.has(field) {
      @set(edit after, field, view.get(field))
    }
  }

  for field, value in @values_in(before, after.row) {
    if version.fields.has(field) { continue }
    _ = after.truth.swap_remove(field)
    after.dropped.push(Dropped { field, value, step: before.vanished.get(field) else step })
  }

  for dropped in replace(edit after.dropped, []) {
    if after.readings.any(reading => reading.fields.has(dropped.field)) {
      after.truth[dropped.field] = dropped.value
      @blame(edit after, dropped.field, dropped.value, dropped.step)
    } else {
      after.dropped.push(dropped)
    }
  }

  @check_taken(edit after)
  after.filled.retain(own => own.changed_at is not none or view.get(own.field) != own.value)
  @note_filled(before, edit after, blank, may_replace: false)
  @check_filled(before, edit after, @never_set(before, but: version.fields))
  @follow(after)
}

// A migration loses a value that a version from here on read before its step and doesn't after it,
// or that it leaves no version able to read. Any other wrong reading is an earlier step's, or the
// read's.
fn Model.migrate(edit self, before: Record, name: Str) {
  var after = Record { ..before, steps: before.steps + [Step { version: name, action: :migrate }] }
  after.row = @migrated(before.row, name) catch e { return @refuse(after.steps, e.reason) }
  @read_back(edit after)
  step = after.steps.size

  for version in versions_in(@suite, @stages[after.stage..]) {
    view = version.read(before.row) catch _ { continue }
    for field, given in before.given {
      value = view.get(field)
      is_owed =
        value == given or (value is not none and before.remains.has(Change { field, value }))
      if version.fields.has(field) and is_owed {
        after.taken.push(Taken { version: version.name, field, value, step })
      }
    }
  }

  var culprits = @vanished_in(after)
  for dropped in replace(edit after.dropped, []) {
    if not after.readings.any(reading => reading.fields.has(dropped.field)) {
      after.dropped.push(dropped)
    } else if after.is_intact(dropped.field) {
      after.truth[dropped.field] = dropped.value
      culprits[dropped.field] = dropped.step
    }
  }

  after.truth.retain((field, _) => before.is_intact(field))
  for field, value in copy after.truth {
    for reader in after.readings.map(reading => reading.version) {
      if after.taken.any(
        own => own.version == reader and own.field == field and own.value == value
      ) {
        continue
      }

      @blame(edit after, field, value, culprits.get(field) else (step + 1), only: reader)
    }
  }

  @check_taken(edit after)
  is_rerun = before.migrated_at.has(step - 1) and before.steps[step - 2].version == name
  if after.row != before.row { after.migrated_at.push(step) }
  @note_filled(before, edit after, @never_set(before), may_replace: not is_rerun)
  @check_filled(before, edit after, if is_rerun { @never_set(before) } else { [] })
  @follow(after)
}

fn Model.never_set(self, record: Record, but: [Text] = []) -> List<Text> {
  fields = Set.of(@suite.versions.flat_map(version => version.fields)).keys()
  fields.filter(
    field => not (record.given.has(field) or record.damaged.has(field) or but.has(field))
  )
}

// A step fills in a field for each later version that shows a new value in it. That may take the
// place of an earlier one, unless it comes of running a migration twice in a row.
fn Model.note_filled(self, before: Record, edit after: Record, fields: [Text], may_replace: Bool) {
  for field in fields {
    was = @seen_by_each(before, field)
    var added = List<Filled>()
    for name, shown in @seen_by_each(after, field) {
      value = shown else continue
      if not @stages[after.stage..].any(stage => stage.running().has(name)) { continue }
      if was.get(name) == some(shown) { continue }
      var own = Filled { version: name, field, value, otherwise: was.get(name) else none }
      at = after.filled.find_where(known => {
        known.version == name and known.field == field and known.changed_at is none
      })

      if at is some(index) {
        earlier = copy after.filled[index]
        if earlier.value == value or earlier.otherwise == value { continue }
        own.otherwise = earlier.otherwise
        if may_replace { _ = after.filled.remove(index) }
      }

      added.push(own)
    }

    is_seen = added.any(own => {
      version = versions_in(@suite, [:run([own.version])])[0]
      view = version.read(before.row) catch _ { return false }
      now = version.read(after.row) catch _ { return false }
      version.fields.all(other => fields.has(other) or view.get(other) == now.get(other))
    })

    after.filled.append(added.map(own => Filled { ..own, is_seen }))
  }
}

// Blames a step for changing a filled value, once its version comes. In a row that a migration has
// changed, the fields in `steady` also have to end up as they would have without the step.
fn Model.check_filled(edit self, before: Record, edit after: Record, steady: [Text]) {
  step = after.steps.size
  is_migration = after.steps[step - 1].action is :migrate
  for own in replace(edit after.filled, []) {
    version = versions_in(@suite, [:run([own.version])])[0]
    var shown = @seen_by_each(after, own.field).get(own.version)
    if shown is none
        and @met_by(version, after) is some(view)
        and view.get(own.field) != own.value {
      otherwise = @met_by(version, Record { ..after, row: before.row })
      if otherwise is none or otherwise?.get(own.field) == own.value {
        shown = some(view.get(own.field))
      }
    }

    if shown is none or after.row == before.row {
      after.filled.push(own)
    } else if shown == some(some(own.value)) {
      after.filled.push(Filled { ..own, changed_at: none })
    } else if own.is_seen or is_migration or own.changed_at is not none {
      after.filled.push(Filled { ..own, changed_at: own.changed_at else step })
    }
  }

  for version in versions_in(@suite, @stages[after.stage..]) {
    if steady.is_empty() or before.migrated_at.is_empty() { break }
    was = @met_by(version, Record { ..after, row: before.row }) else continue
    now = @met_by(version, after) else continue
    is_rest_alike = version.fields.all(own => steady.has(own) or was.get(own) == now.get(own))
    for field, value in was {
      if not steady.has(field) or now.get(field) == value { continue }
      is_known = after.filled.any(own => {
        own.version == version.name and own.field == field and own.changed_at == step
      })

      if not is_known and (is_migration or is_rest_alike or not now.has(field)) {
        after.filled.push(Filled { version: version.name, field, value, changed_at: step })
      }
    }
  }

  for own in replace(edit after.filled, []) {
    reading = after.readings.first_where(reading => reading.version == own.version) else {
      after.filled.push(own)
      continue
    }

    loss = Loss { field: own.field, expected: own.value, found: reading.view.get(own.field) }
    if own.changed_at is some(at) and loss.found != loss.expected {
      chain = after.steps + [Step { version: own.version, action: :read }]
      @findings.push(Finding { chain, step: at, problem: :lost(loss) })
    }
  }
}

// What a version would read when it next runs, if only migrations reached the record until then.
fn Model.met_by(self, version: Version<Row>, record: Record) -> Fields? {
  var row = copy record.row
  for stage in record.first_stage_ahead()..@stages.size {
    if @stages[record.stage..=stage].any(own => own.running().has(version.name)) { break }
    if @stages[stage] is :migrate(name, _) {
      row = @migrated(row, name) catch _ { return none }
    }
  }

  some(version.read(row)) catch _ { none }
}

// Blames a migration for each value that it took, once the version that it took it from comes.
fn Model.check_taken(edit self, edit record: Record) {
  for taken in replace(edit record.taken, []) {
    version = versions_in(@suite, [:run([taken.version])])[0]
    fine = [taken.value, record.given[taken.field]]
    if fine.has(version.read(record.row).get(taken.field)) catch _ { false } { continue }
    if record.readings.any(reading => reading.version == taken.version) {
      @blame(edit record, taken.field, taken.value, taken.step, only: taken.version)
    } else {
      record.taken.push(taken)
    }
  }
}

// Only a migration can put a version that knows a field out of sight of the step that destroys it.
fn Model.vanished_in(self, record: Record) -> Map<Text, Int> {
  var vanished = Map<Text, Int>()
  is_migrated = record.steps.any(step => step.action is :migrate)
    or @stages[record.first_stage_ahead()..].any(stage => stage is :migrate(_, _))
  for field, _ in record.truth {
    if is_migrated and not @is_still_there(record, field) {
      vanished[field] = record.vanished.get(field) else record.steps.size
    }
  }

  vanished
}

// The first stage whose backfill or migration is yet to reach the record.
fn Record.first_stage_ahead(self) -> Int {
  if @visits_left > 0 and not @is_visited { @stage } else { @stage + 1 }
}

// Whether a field was set, and hasn't been lost in storing since.
fn Record.is_intact(self, field: Str) -> Bool {
  @given.has(field) and not @remains.any(left => left.field == field)
}

fn Record.give(edit self, field: Str, value: Str?) {
  @truth[field] = value
  @given[field] = value
  @remains.retain(left => left.field != field)
}

// The right values. For a field that was lost, what's left of it has to survive in turn, and so
// does the value of one that was never set, if rewriting the record as this row takes it away.
fn Model.values_in(self, record: Record, rewritten: Row) -> Map<Text, Text?> {
  var values = copy record.truth
  for field in Set.of(record.readings.flat_map(reading => reading.fields)) {
    if values.has(field) { continue }
    var shown = List<Text>(), taken = List<Text>(), is_changed = false
    for version in @suite.versions {
      reading = record.readings.first_where(own => own.version == version.name) else continue
      value = reading.view.get(field) else continue
      shown.push(value)
      now = version.read(rewritten) catch _ {
        taken.push(value)
        continue
      }

      if now.get(field) != value {
        taken.push(value)
        is_changed = true
      }
    }

    if record.damaged.has(field) or (is_changed and not record.given.has(field)) {
      values[field] = taken.first() else shown.first()
    }
  }

  values
}

// The last step set a field. If its own version reads that back, any other's read is to blame.
fn Model.set(edit self, edit record: Record, field: Str, value: Str?) {
  step = record.steps.size
  author = record.steps[step - 1].version
  is_stored = record.readings.any(own => own.version == author and own.view.get(field) == value)
  record.give(field, value)
  @blame(edit record, field, value, if is_stored { step + 1 } else { step })
}

// Blames a step for each reading that lacks the expected value. Unless that step is the read
// itself, the value is then lost in storing.
fn Model.blame(
  edit self,
  edit record: Record,
  field: Str,
  expected: Str?,
  step: Int,
  only: Str? = none,
) {
  for reading in record.readings {
    if only is some(name) and reading.version != name { continue }
    found = reading.view.get(field)
    if not reading.fields.has(field) or found == expected { continue }
    chain = record.steps + [Step { version: reading.version, action: :read }]
    @findings.push(Finding { chain, step, problem: :lost(Loss { field, expected, found }) })
    if step <= record.steps.size {
      // If it only changed from one misreading to another, the right value may still be there.
      if record.truth.get(field) is some(right) and right == expected {
        _ = record.truth.swap_remove(field)
      }

      record.damaged.add(field)
      if record.given.get(field) is some(given)
          and (given == expected or not record.is_intact(field)) {
        record.remains.push(Change { field, value: found })
      }
    }
  }
}

fn Record.with_step(self, version: Version<Row>, take action: Action) -> Record {
  Record { ..self, steps: @steps + [Step { version: version.name, action }] }
}

fn Model.refuse(edit self, take chain: List<Step>, reason: Str) {
  step = chain.size
  @findings.push(Finding { chain, step, problem: :refused(reason) })
}

// Replaces the readings of the row before the last step with those of the row that it stored.
fn Model.read_back(edit self, edit record: Record) {
  for reading in replace(edit record.readings, []) {
    for field, value in reading.view {
      if record.truth.has(field) or record.damaged.has(field) { continue }
      record.defaults.push_unique(Default { version: reading.version, field, value })
    }
  }

  for version in @readers_of(record) {
    view = version.read(record.row) catch e {
      @refuse(record.with_step(version, :read).steps, e.reason)
      record.is_refused = true
      continue
    }

    record.readings.push(Reading { version: version.name, fields: version.fields, view })
  }

  @check_defaults(edit record)
}

fn Model.check_defaults(edit self, edit record: Record) {
  last = record.steps[record.steps.size - 1].action
  for default in replace(edit record.defaults, []) {
    if last is :update(change) and change.field == default.field { continue }
    version = versions_in(@suite, [:run([default.version])])[0]
    view = version.read(record.row) catch _ {
      record.defaults.push(default)
      continue
    }

    loss = Loss { field: default.field, expected: default.value, found: view.get(default.field) }
    changed_at = default.changed_at + [record.steps.size]
    if loss.found == loss.expected {
      record.defaults.push(Default { ..default, changed_at: [] })
    } else if record.readings.any(reading => reading.version == version.name) {
      chain = record.with_step(version, :read).steps
      @findings.push(Finding { chain, step: changed_at[0], problem: :lost(loss) })
    } else {
      record.defaults.push(Default { ..default, changed_at })
    }
  }
}

// The versions that can meet a record before its next backfill or migration.
fn Model.readers_of(self, record: Record) -> List<Version<Row>> {
  var last = record.stage
  while last + 1 < @stages.size {
    if @stages[last] is not :run(_) and (last > record.stage or record.visits_left > 0) { break }
    last += 1
  }

  versions_in(@suite, @stages[record.stage..=last])
}

// Whether any version in the rollout can get a field's right value. Those that have stopped can't
// vouch for an empty field if the last step made some version show a value where it showed none.
// Nor can they later, unless one that showed something else comes to show none.
fn Model.is_still_there(self, record: Record, field: Str) -> Bool {
  if record.truth[field] is not none { return @can_be_read(record, field, since: 0) }
  was = @seen_by_each(Record { ..record, row: record.earlier_row }, field)
  now = @seen_by_each(record, field)
  is_filled = now.any((name, value) => value is not none and was.get(name) is some(none))
  is_emptied = now.any((name, value) => value is none and was.get(name) is not some(none))
  is_doubted = is_filled or (record.vanished.has(field) and not is_emptied)
  @can_be_read(record, field, since: if is_doubted { record.stage } else { 0 })
}

// Whether a version that runs at the stage `since` or later gets a field's right value from the
// record, as it is or as the backfills and migrations ahead will leave it.
fn Model.can_be_read(self, record: Record, field: Str, since: Int) -> Bool {
  var row = copy record.row
  if @reads_from(since, row, field, record.truth[field]) { return true }
  for stage in record.first_stage_ahead()..@stages.size {
    match @stages[stage] {
      :run(_) => continue
      :migrate(name, _) => row = @migrated(row, name) catch _ { return false }
      :backfill(_) => {
        version = versions_in(@suite, @stages[stage..=stage])[0]
        if not version.fields.has(field) { return false }
        row = version.write(version.read(row)) catch _ { return false }
      }
    }

    if @reads_from(stage, row, field, record.truth[field]) { return true }
  }

  false
}

fn Model.migrated(self, row: Row, name: Str) -> Row {
  for version in @suite.versions {
    if version.migration is some(own) and own.name == name { return own.migrate(row) }
  }

  panic("no such migration")
}

fn Model.reads_from(self, stage: Int, row: Row, field: Str, value: Str?) -> Bool {
  versions_in(@suite, @stages[stage..]).any(version => {
    view = version.read(row) catch _ { return false }
    version.fields.has(field) and view.get(field) == value
  })
}

// In the order in which they start.
fn versions_in(suite: Suite<Row>, stages: [Stage]) -> List<Version<Row>> {
  var names = Set<Text>()
  for stage in stages {
    match stage {
      :run(running) | :migrate(_, running) => names.extend(running)
      :backfill(name) => names.add(name)
    }
  }

  names.keys().flat_map(name => suite.versions.filter(version => version.name == name))
}

fn updates_in(steps: [Step]) -> Int { steps.count(step => step.action is :update(_)) }

type Verb = write | update | backfill | migrate | read

// The search merges the findings that show one fault, so only one of them has to be listed.
data Fault { field: Text?, by: Text, verb: Verb }

fn fault_in(finding: Finding) -> Fault {
  step = finding.chain[finding.step - 1]
  verb: Verb = match step.action {
    :write(_) => :write
    :update(_) => :update
    :backfill => :backfill
    :migrate => :migrate
    :read => :read
  }

  Fault { field: finding.field(), by: step.version, verb }
}

fn is_declared(finding: Finding, suite: Suite<Row>) -> Bool {
  fault = fault_in(finding)
  field = fault.field else return false
  during: Access = if fault.verb == :read { :reading } else { :storing }
  [none, some(fault.by)].any(by => suite.acceptable.has(AcceptableLoss { field, by, during }))
}

pub fn has_only_declared_losses(suite: Suite<Row>, stages: [Stage]) -> Bool {
  findings_in(suite, stages).all(finding => is_declared(finding, suite))
}

// The steps that made the record which a finding is about.
fn history_of(finding: Finding) -> List<Text> {
  finding.chain.filter(step => step.action is not :read).map(step => "{step}")
}

fn expect_agreement(suite: Suite<Row>, stages: [Stage]) {
  outcome = run_rollout(suite, stages)
  expected = findings_in(suite, stages)
  undeclared = expected.filter(finding => not is_declared(finding, suite))
  expect outcome.passed() == undeclared.is_empty()

  // Each chain that's listed is one of the model's, with the same step and the same values.
  declared = expected.filter(finding => is_declared(finding, suite))
  expect shown(outcome.findings.first_where(finding => not undeclared.has(finding))) == none
  expect shown(outcome.accepted.first_where(finding => not declared.has(finding))) == none

  // Each fault is listed, unless its chain had already failed, or it's a loss in a record that's
  // refused. Its chain is as short as any, except that it may have rewrites that it doesn't need.
  failed = Set.of(undeclared.map(history_of))
  unreadable = Set.of(undeclared.filter(own => own.problem is :refused(_)).map(history_of))
  listed = (outcome.findings + outcome.accepted).map(own => (fault_in(own), own.chain.size))
  rewrites = stages.sum(stage => visits_in(stage).max() else panic("there's always one"))
  missed = expected.first_where(finding => {
    fault = fault_in(finding)
    longest = finding.chain.count(step => step.action is not (:backfill | :migrate)) + rewrites
    if listed.any(own => own.0 == fault and own.1 <= longest) { return false }
    history = history_of(finding)
    if fault.field is not none and unreadable.has(history) { return false }
    not List.filled_by(history.size, size => failed.has(history[..size])).has(true)
  })

  expect shown(missed) == none
}

fn shown(finding: read Finding?) -> Text? { finding.map(own => "{own}") }

test "with every loss accepted, those that are listed are the second model's" (
  designs: [TierDesign; 3],
  rollout: LongerRollout,
) {
  suite = tier_fleet(designs, anyone_may(:reading) + anyone_may(:storing))
  for max_updates in [1, 2] {
    expect_agreement(Suite { ..suite, max_updates }, rollout.stages())
  }
}

test "with every misreading accepted, a rollout passes just if its losses in storing are too" (
  designs: [TierDesign; 3],
  rollout: LongerRollout,
  may_lose: [(Field, OneOfThree); 2],
) {
  declared = may_lose.map(((field, by)) => AcceptableLoss { field: "{field}", by: "v{by}" })
  suite = tier_fleet(designs, anyone_may(:reading) + declared)
  for max_updates in [1, 2] {
    expect_agreement(Suite { ..suite, max_updates }, rollout.stages())
  }
}

test "the second model agrees on defaults, read-only fields, cleared fields and refusals too" (
  designs: [TierDesign; 3],
  rollout: LongerRollout,
  odds: Odds,
  withheld: Withheld,
) {
  expect_agreement(odd_tier_fleet(designs, odds, all_but(withheld)), rollout.stages())
}

type Missing = left_out | blank | free | gold

// The names are all kept alike, and every version has its own way with the tier.
test "the second model agrees on fleets that differ only in the tier" (
  tiers: [(TierReading, Missing, Editing); 3],
  rollout: LongerRollout,
  withheld: Withheld,
) {
  var odds: Odds = []
  for at, (_, missing, _) in tiers {
    match missing {
      :left_out => {}
      :blank => odds.push((at + 1, :stores_blank))
      :free => odds.push((at + 1, :defaults_to_free))
      :gold => odds.push((at + 1, :defaults_to_gold))
    }
  }

  designs = tiers.map(((tier, _, editing)) => TierDesign { tier, editing })
  expect_agreement(odd_tier_fleet(designs, odds, all_but(withheld)), rollout.stages())
}

test "a default is still owed after an update that stored it was accepted as a loss" {
  designs = [TierReading.unknown, :gold_as_other, :gold_as_free].map(tier => TierDesign {
    tier,
    editing: :writing_back,
  })

  suite = odd_tier_fleet(designs, [(2, :defaults_to_gold)], all_but([]))
  expect_agreement(suite, [:run(["v2", "v1"]), :backfill("v3"), :backfill("v2")])
}

test "a record that its last good reader refuses is reported, whatever is accepted" {
  both = TierDesign { name_columns: :both, tier: :gold_as_free }
  odds: Odds = [(2, :refuses_title)]
  suite = odd_tier_fleet([both, TierDesign { tier: :exact }, both], odds, all_but([]))
  stages: List<Stage> = [:run(["v1"]), :run(["v2", "v3"])]
  expect_agreement(suite, stages)
  expect not run_rollout(suite, stages).passed()
}

// What the chain's own steps last set a field to.
fn last_set(chain: [Step], field: Str) -> Change? {
  for step in reverse chain {
    if step.action is :update(change) and change.field == field { return change }
    if step.action is :write(fields) and fields.get(field) is some(value) {
      return Change { field, value }
    }
  }

  none
}

// This asks neither model, but only the finding's own chain.
test "whatever may be misread, no finding's reader gets the value that was last set" (
  designs: [TierDesign; 3],
  rollout: LongerRollout,
  odds: Odds,
) {
  suite = odd_tier_fleet(designs, odds, anyone_may(:reading))
  unharmed = run_rollout(suite, rollout.stages()).findings.first_where(finding => {
    :lost(loss) = finding.problem else return false
    last_set(finding.chain, loss.field) == Change { field: loss.field, value: loss.found }
  })

  expect shown(unharmed) == none
}

test "the second model agrees on plans with migrations" (
  designs: [TierDesign; 3],
  scripts: [Script; 2],
  rollout: MigratingRollout,
  odds: Odds,
  withheld: Withheld,
  excused: Excused,
) {
  suite = odd_tier_fleet(designs, odds, all_but(withheld) + migrations_may_lose(excused))
  expect_agreement(
    Suite { ..with_scripts(suite, scripts, "tier"), max_updates: 1 },
    rollout.stages(),
  )
}

// The model is too slow for two updates on a longer plan.
test "the second model agrees on two updates around one migration" (
  designs: [TierDesign; 3],
  script: Script,
  picks: [OneOfThree; 3],
  beside: OneOfThree?,
  withheld: Withheld,
  excused: Excused,
) {
  suite = tier_fleet(designs, all_but(withheld) + migrations_may_lose(excused))
  expect_agreement(with_scripts(suite, [script], "tier"), [
    :run(["v{picks[0]}", "v{picks[1]}"]),
    :migrate("m2", if beside is some(pick) { ["v{pick}"] } else { [] }),
    :run(["v{picks[2]}"]),
  ])
}

test "a backfill isn't blamed for a value that an undeclared misreading hid the loss of" {
  designs = [
    TierDesign { name_columns: :new, editing: :writing_back },
    TierDesign {},
    TierDesign {},
  ]
  suite = with_scripts(odd_tier_fleet(designs, [], []), [Script { name: :copy_back }], "tier")
  expect_agreement(suite, [
    :migrate("m2", ["v3", "v1"]),
    :backfill("v3"),
    :migrate("m2", ["v2"]),
    :backfill("v2"),
  ])
}

test "a backfill that drops what a migration filled in loses it for a later version" {
  designs = [TierReading.exact, :unknown, :exact].map(tier => TierDesign { tier })
  suite = with_scripts(tier_fleet(designs, all_but([])), [Script { other: :fill_free }], "tier")
  expect_agreement(suite, [:run(["v2"]), :migrate("m2", ["v1"]), :backfill("v2"), :run(["v3"])])
}

test "the second model agrees on fleets that keep the tier in either of two columns" (
  designs: [ColumnDesign; 4],
  chores: [Chore; 2],
  rollout: MixedRollout,
) {
  var suite = column_fleet(designs, chores, anyone_may(:reading) + anyone_may(:storing))
  if each(false, true) { suite.samples.push(named("Cy")) }
  expect_agreement(suite, rollout.stages())
}

test "a default that shows once a backfill has erased a filled value isn't owed in turn" {
  reader = ColumnDesign { knowing: Knowing { column: :level, shows: :paid } }
  designs = [reader, ColumnDesign {}, ColumnDesign { knowing: Knowing {} }]
  suite = column_fleet(designs, [:fill(:level, :free)], anyone_may(:reading) + anyone_may(:storing))
  expect_agreement(suite, [
    :run(["v2"]),
    :migrate("m2", []),
    :backfill("v3"),
    :migrate("m2", []),
    :run(["v1"]),
  ])
}
