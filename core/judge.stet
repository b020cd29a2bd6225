// Makes each kind of step, and judges it.
//
// After each step, every version that could come next reads the record. So a loss is caught at the
// step that causes it, and one trail covers the chains that end in each of those reads.
//
// Every kind of step goes the same way. It stores a record, the next readers read that back, the
// account follows the step, and then its losses are reported in this order:
//   1. Wrong readings of the values that were set. A write, an update or a backfill is held to its
//      intent. A migration has none, and other versions may follow it, so it's held to the ledger.
//   2. Misread values that the step destroyed, which no change of view shows. After a migration,
//      the ledger has already covered those.
//   3. Values that were owed to just one version, which has now met the record. A write has none.
// The order matters, since a finding can hide a later one of the same field.

import ./acceptance { may_be_misread }
import ./account { Account }
import ./chain { Step, read_by }
import ./defaults { Defaults }
import ./ledger { Ledger }
import ./reporter { Reporter }
import ./schedule { Schedule, Turn }
import ./suite { Suite, known_fields }
import ./survival { Change, Fields, set_all }
import ./trail { State, Trail }
import ./transition { Transition }
import ./version { Views, are_views_of, migration_of, read_known, sees_change, sees_right, shows }

pub type Judge<Stored: Key + Owned> {
  pub readonly suite: read Suite<Stored>,
  pub readonly schedule: read Schedule,
  pub readonly reporter: Reporter,
}
  claim identical(@reporter.acceptable, @suite.acceptable)

  // A search that has failed never passes again.
  claim every method {
    @reporter.has_failed() or not (old self).reporter.has_failed()
  }
  claim every method {
    identical(@suite, old @suite) and identical(@schedule, old @schedule)
  }

pub fn Judge.new(suite: Suite<Stored>, schedule: Schedule) -> Judge<Stored> {
  Judge { suite, schedule, reporter: Reporter(suite.acceptable) }
}

// Starts a trail with a write. It's none if that was refused.
pub fn Judge.write<Stored: Key + Owned + Copy>(
  edit self,
  turn: Turn,
  sample: Fields,
) -> Trail<Stored>? {
  claim @reporter.hides_nothing()
  claim if result is some(trail) { @can_extend(trail) }
  claim @suite.versions[turn.version].write(sample) succeeds or @reporter.has_failed()

  version = @suite.versions[turn.version]
  steps: List<Step> = [Step { version: version.name, action: :write(sample) }]
  record = version.write(sample) catch e {
    @reporter.refuse(steps, e.reason)
    return none
  }

  views = @read_back(steps, record, turn.phase)

  // There was no record before, and nothing that's asked about a write looks at one.
  transition = Transition {
    versions: @suite.versions,
    schedule: @schedule,
    steps,
    before: record,
    after: record,
    phase: turn.phase,
    views,
  }

  targets = set_all(version.fields, sample)
  unset = known_fields(@suite).filter(field => not version.fields.has(field))
  ledger = if @schedule.will_migrate(turn.phase) { some(Ledger.of(targets)) } else { none }
  var account = Account { defaults: Defaults(unset), ledger }

  @reporter.compare_views(transition, edit account, turn.version, :store(targets, []))
  Trail { steps, updates: 0, state: State { record, phase: turn.phase, account }, views }
}

// Extends a copy of a trail by an update. It's none if that was refused.
pub fn Judge.update<Stored: Key + Owned + Copy>(
  edit self,
  trail: Trail<Stored>,
  turn: Turn,
  change: Change,
) -> Trail<Stored>? {
  proved require @can_extend(trail)
  claim @reporter.hides_nothing()
  claim if result is some(longer) { @can_extend(longer) }

  spec editor = (old @suite).versions[turn.version]

  // A refused update fails the search. Any other answers for each change to an untargeted field,
  // unless that puts right a misreading which was accepted.
  claim editor.update(trail.state.record, change) succeeds or @reporter.has_failed()
  claim every reader, version in @suite.versions {
    every field in version.fields {
      if @schedule.can_come_next(reader, turn.phase)
          and field != change.field
          and editor.update(trail.state.record, change) returns stored
          and sees_change(version, field, trail.state.record, stored) {
        @reporter.answers_for(field, editor.name)
          or (may_be_misread(@suite.acceptable, field)
            and sees_right(version, field, stored, trail.state.account.misread))
      }
    }
  }

  version = @suite.versions[turn.version]
  record = version.update(trail.state.record, change) catch e {
    step = Step { version: version.name, action: :update(change) }
    @reporter.refuse(trail.steps + [step], e.reason)
    return none
  }

  @judge_update(trail, turn, change, record)
}

// The same, once the update has stored this record.
fn Judge.judge_update<Stored: Key + Owned + Copy>(
  edit self,
  trail: Trail<Stored>,
  turn: Turn,
  change: Change,
  take record: Stored,
) -> Trail<Stored> {
  proved require @can_extend(trail)
  claim @reporter.hides_nothing()
  claim @can_extend(result)

  // If any version that could come next sees an untargeted field change, the update answers for it
  // as a loss in storing. No accepted misreading will do, unless the change puts it right.
  claim every reader, version in @suite.versions {
    every field in version.fields {
      if @schedule.can_come_next(reader, turn.phase)
          and field != change.field
          and sees_change(version, field, trail.state.record, record)
          and not sees_right(version, field, record, trail.state.account.misread) {
        @reporter.answers_for(field, @suite.versions[turn.version].name)
      }
    }
  }

  // So it does for a misread value, once no version can read it.
  claim every right in trail.state.account.misread {
    if right.field != change.field and @last_step(result, trail.state.record).is_gone(right) {
      @reporter.answers_for(right.field, @suite.versions[turn.version].name)
    }
  }

  editor = @suite.versions[turn.version]
  before = trail.state
  steps = trail.steps + [Step { version: editor.name, action: :update(change) }]
  views = @read_back(steps, record, turn.phase)
  transition = Transition {
    versions: @suite.versions,
    schedule: @schedule,
    steps,
    before: before.record,
    after: record,
    phase: turn.phase,
    views,
  }

  // Looking ahead is slow, and a version that drops a column does so at its first update.
  is_probe = trail.updates == 0 and trail.views[turn.version].get(change.field) == change.value
  steady: List<Text> = if is_probe { before.account.unset_except(editor.fields) } else { [] }
  var account = before.account
  account.follow_update(transition, change, steady)

  // A version that misread the old value as the new one reads that back even if it stored nothing.
  misread = before.account.misread
  is_skipped = misread.any(right => right.field == change.field and right != change)
    and transition.is_same_to_all(change.field)
  witness = if is_skipped { none } else { some(turn.version) }
  @reporter.compare_views(transition, edit account, witness, :change(change, trail.views, misread))
  prove every reader, version in @suite.versions {
    every field in version.fields {
      if views.has(reader)
          and field != change.field
          and sees_change(version, field, before.record, record)
          and not sees_right(version, field, record, misread) {
        @reporter.answers_for(field, editor.name)
      }
    }
  }

  if edit account.ledger is some(ledger) { ledger.note_remains(trail.views, views) }
  @reporter.report_unreadable(transition, edit account)
  @reporter.report_due(transition, edit account, before.account.failed)
  state = State { record, phase: turn.phase, account }
  Trail { steps, updates: trail.updates + 1, state, views }
}

// Extends a trail by a backfill. Returns false if that was refused.
pub fn Judge.backfill<Stored: Key + Owned + Copy>(
  edit self,
  edit trail: Trail<Stored>,
  turn: Turn,
) -> Bool {
  proved require @can_extend(trail)
  claim @reporter.hides_nothing()
  claim if result { @can_extend(trail) } else { @reporter.has_failed() }

  spec before = (old trail).state

  // A backfill answers in storing for a value that it misread, unless that can still be read.
  claim every right in before.account.misread {
    version = @suite.versions[turn.version]
    if result
        and @schedule.can_come_next(turn.version, turn.phase)
        and version.fields.has(right.field)
        and not shows(version, before.record, right) {
      @reporter.answers_for(right.field, version.name)
        or @last_step(trail, before.record).will_be_readable(right)
    }
  }

  version = @suite.versions[turn.version]
  trail.steps.push(Step { version: version.name, action: :backfill })
  trail.state.phase = turn.phase
  record = version.write(trail.views[turn.version]) catch e {
    @reporter.refuse(trail.steps, e.reason)
    return false
  }

  earlier_views = replace(edit trail.views, @read_back(trail.steps, record, turn.phase))
  earlier = replace(edit trail.state.record, record)
  transition = Transition {
    versions: @suite.versions,
    schedule: @schedule,
    steps: trail.steps,
    before: earlier,
    after: trail.state.record,
    phase: turn.phase,
    views: trail.views,
  }

  edit account = trail.state.account
  owed = account.follow_backfill(transition, turn.version, earlier_views)
  prove every right in before.account.misread {
    if version.fields.has(right.field) and not shows(version, before.record, right) {
      owed.destroyed.has(right) or transition.will_be_readable(right)
    }
  }

  already_failed = copy account.failed
  @reporter.compare_views(transition, edit account, turn.version, :store(owed.targets, owed.intact))
  @reporter.report_destroyed(transition, edit account, owed.destroyed)
  @reporter.report_due(transition, edit account, already_failed)
  true
}

// Extends a trail by a migration's step. Returns false if that was refused.
pub fn Judge.migrate<Stored: Key + Owned + Copy>(
  edit self,
  edit trail: Trail<Stored>,
  turn: Turn,
) -> Bool {
  proved require @reporter.excuses(trail.state.account)
  claim @reporter.hides_nothing()
  claim if result { @can_extend(trail) } else { @reporter.has_failed() }

  spec script = migration_of((old @suite).versions[turn.version])
  spec before = (old trail).state

  claim result == (script.migrate(before.record) succeeds)
  claim if script.migrate(before.record) returns stored { identical(trail.state.record, stored) }

  // A migration answers in storing for each right value that it takes from a version that could
  // come next. No accepted misreading will do, and nor will a declaration that names a version.
  claim if result and before.account.ledger is some(ledger) {
    every entry in ledger.entries {
      if @last_step(trail, before.record).is_taken(entry.debt.owed) {
        @reporter.answers_for(entry.debt.owed.field, script.name)
      }
    }
  }

  // Whoever is to blame, no such version gets a value wrong unless a loss of that field was
  // declared.
  claim if result and before.account.ledger is some(ledger) {
    every reader, version in @suite.versions {
      every entry in ledger.entries {
        if @schedule.can_come_next(reader, turn.phase)
            and not entry.is_written_off()
            and version.fields.has(entry.debt.owed.field)
            and not shows(version, trail.state.record, entry.debt.owed) {
          @reporter.covers(entry.debt.owed.field)
        }
      }
    }
  }

  migration = migration_of(@suite.versions[turn.version])
  trail.steps.push(Step { version: migration.name, action: :migrate })
  trail.state.phase = turn.phase
  record = migration.migrate(trail.state.record) catch e {
    @reporter.refuse(trail.steps, e.reason)
    return false
  }

  trail.views = @read_back(trail.steps, record, turn.phase)
  earlier = replace(edit trail.state.record, record)
  transition = Transition {
    versions: @suite.versions,
    schedule: @schedule,
    steps: trail.steps,
    before: earlier,
    after: trail.state.record,
    phase: turn.phase,
    views: trail.views,
  }

  edit account = trail.state.account
  faults = account.follow_migration(transition, migration)

  already_failed = copy account.failed
  @reporter.report_faults(transition, edit account, faults, already_failed)
  @reporter.report_due(transition, edit account, already_failed)

  // Once no rewrite lies ahead, comparing each reader's views shows every change.
  if @schedule.phases[turn.phase].rewrite is none { account.ledger = none }
  true
}

// Has each version that could come next read the record that these steps have stored.
fn Judge.read_back(edit self, steps: [Step], record: Stored, phase: Int) -> Views {
  claim @reporter.hides_nothing()
  claim are_views_of(@suite.versions, record, result)
  claim @reporter.has_failed() or every reader in 0..@suite.versions.size {
    if @schedule.can_come_next(reader, phase) { result.has(reader) }
  }

  var views = Views()
  for turn in @schedule.phases[phase].turns {
    version = @suite.versions[turn.version]
    view = read_known(version, record) catch e {
      @reporter.refuse(read_by(steps, version.name), e.reason)
      continue
    }

    @reporter.count_chain()
    views[turn.version] = Frozen.of(view)
  }

  views
}

// A trail's last step, which found the record as `before`.
spec fn Judge.last_step(self, trail: Trail<Stored>, before: Stored) -> Transition<Stored> {
  Transition {
    versions: @suite.versions,
    schedule: @schedule,
    steps: trail.steps,
    before,
    after: trail.state.record,
    phase: trail.state.phase,
    views: trail.views,
  }
}

// The trail's views are true, and it passes over no loss that should have failed the search.
pub spec fn Judge.can_extend(self, trail: Trail<Stored>) -> Bool {
  @reporter.excuses(trail.state.account)
    and are_views_of(@suite.versions, trail.state.record, trail.views)
}
