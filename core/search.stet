// Passes records through every chain that a fleet could make, shortest first.
//
// After each step, every version that could come next reads the record. So a loss is caught at the
// step that causes it, and one walk covers the chains that end in each of those reads.

import ./acceptance { AcceptableLoss, allows, is_accepted, may_be_misread }
import ./account { Account }
import ./chain { Finding, Outcome, Problem, Step, keep_shortest, lists, verb }
import ./debt { Debt, Fault, take_lost }
import ./defaults { Defaults }
import ./ledger { Ledger }
import ./schedule { Schedule, Stage, Turn }
import ./suite { Suite, known_fields, migration_names, sample_changes, version_names }
import ./survival { Change, Fields, Loss, is_mended, set_all, update_losses, write_losses }
import ./transition { Transition }
import ./version {
  Version, Views, are_views_of, migration_of, possible_changes, read_known, reads_as, sees_change,
  sees_right, set_field, shows, writable_samples,
}

// All that decides how a chain can go on. Chains that reach the same state are followed only once.
type State<Stored: Key + Owned> {
  record: Stored,
  phase: Int,
  account: Account,
  // The maker and the kind of each step that's still to be blamed. Two chains that differ only in
  // these both have to be followed, since a declaration may excuse just one of them.
  suspects: List<(Text, Text)> = [],
}

// Notes who made each step that will be blamed for a loss, once a version comes that sees it.
fn State.name_suspects(edit self, steps: [Step]) {
  claim identical(self, State { ..old self, suspects: @suspects })

  @suspects = @account.blamed_steps()
    .map(step => (steps[step - 1].version, Text(verb(steps[step - 1].action))))
}

// A chain so far, without its read.
type Trail<Stored: Key + Owned> {
  steps: List<Step>,
  updates: Size,
  state: State<Stored>,
  views: Views,
}

// Who can update the record. Acting later only leaves fewer versions to see a loss, so each one's
// first turn will usually do. But a loss that was seen can excuse a migration, and a version that
// shows no value counts for less once it has stopped.
fn State.editors(self, schedule: Schedule) -> List<Turn> {
  phase = schedule.phases[@phase]
  may_differ = phase.rewrite is some(:migration(_, _)) or @account.is_empty_field_misread()
  if may_differ { phase.turns_with_repeats } else { phase.turns }
}

// What a step was meant to do to a record.
type Intent =
  // A write or a backfill should have stored the first values. The second are known to be in the
  // record, even though the step's own version may misread them.
  | store([Change], [Change])
  // An update should have made this change, and left the rest of each view as it was, unless it
  // lets a reader see one of these values, which were being misread.
  | change(read Change, read Views, [Change])

type Search<Stored: Key + Owned> {
  suite: read Suite<Stored>,
  schedule: read Schedule,
  waiting: Deque<Trail<Stored>> = Deque(),
  seen: Set<State<Stored>> = Set(),
  outcome: Outcome = Outcome {},
}
  // Nothing is let through that wasn't declared.
  claim every finding in @outcome.accepted { is_accepted(finding, @suite.acceptable) }

  // A field is only passed over, or misread undeclared, if the search has already failed.
  claim @has_failed()
    or every trail in @waiting { trail.state.account.is_excused(@suite.acceptable) }

  claim every trail in @waiting {
    are_views_of(@suite.versions, trail.state.record, trail.views)
  }

  // A search that has failed never passes again.
  claim every method { @has_failed() or not (old self).has_failed() }
  claim every method {
    identical(@suite, old @suite) and identical(@schedule, old @schedule)
  }

spec fn Search.has_failed(self) -> Bool { not @outcome.findings.is_empty() }

// Either the search has failed, or the user let this version lose this field in storing.
spec fn Search.answers_for(self, field: Str, by: Str) -> Bool {
  @has_failed() or allows(@suite.acceptable, field, by, :storing)
}

// Either the search has failed, or each version that could come next has given its view.
spec fn Search.has_heard_from_all(self, phase: Int, views: Views) -> Bool {
  every reader in 0..@suite.versions.size {
    if @schedule.can_come_next(reader, phase) { views.has(reader) or @has_failed() }
  }
}

// No step was refused, and no comparison found a loss of any field but these.
spec fn found_only(declared: [AcceptableLoss]) -> Bool {
  not Outcome.add_refusal called
    and (every update_losses returned losses { names_each(declared, losses) })
    and every write_losses returned losses { names_each(declared, losses) }
}

spec fn names_each(declared: [AcceptableLoss], losses: [Loss]) -> Bool {
  every loss in losses {
    any rule in declared { rule.field == loss.field }
  }
}

// Runs the chains of a rollout, whose stages have been validated.
pub fn run_rollout<Stored: Key + Owned + Copy>(suite: Suite<Stored>, stages: [Stage]) -> Outcome {
  run_chains(suite, Schedule.of(stages, version_names(suite), migration_names(suite)))
}

pub fn run_chains<Stored: Key + Owned + Copy>(suite: Suite<Stored>, schedule: Schedule) -> Outcome {
  // Whatever is found reaches the outcome, and makes it fail unless it was declared.
  claim every finding in result.accepted { is_accepted(finding, suite.acceptable) }
  claim if result.passed() { found_only(suite.acceptable) }

  changes = sample_changes(suite)
  var search = Search { suite, schedule }
  for turn in schedule.writers {
    for sample in writable_samples(suite.versions[turn.version], suite.samples) {
      search.write(turn, sample)
    }
  }

  while search.waiting.pop_front() is some(trail) {
    invariant search.has_failed() or found_only(suite.acceptable)

    for turn in trail.state.editors(schedule) {
      view = trail.views[turn.version]
      for change in possible_changes(suite.versions[turn.version], view, changes) {
        search.update(trail, turn, change)
      }
    }
  }

  search.outcome
}

fn Search.write<Stored: Key + Owned + Copy>(edit self, turn: Turn, sample: Fields) {
  claim @has_failed() or found_only(@suite.acceptable)
  claim @suite.versions[turn.version].write(sample) succeeds or @has_failed()

  version = @suite.versions[turn.version]
  steps: List<Step> = [Step { version: version.name, action: :write(sample) }]
  record = version.write(sample) catch e { return @outcome.add_refusal(steps, e.reason) }
  targets = set_all(version.fields, sample)

  unset = known_fields(@suite).filter(field => not version.fields.has(field))
  ledger = if @schedule.will_migrate(turn.phase) { some(Ledger.of(targets)) } else { none }
  state = State {
    record,
    phase: turn.phase,
    account: Account { defaults: Defaults(unset), ledger },
  }

  var trail = Trail { steps, updates: 0, state, views: Views() }
  trail.views = @read_back(trail)
  @compare_views(edit trail, turn.version, :store(targets, []))
  @follow(trail)
}

fn Search.update<Stored: Key + Owned + Copy>(
  edit self,
  before: Trail<Stored>,
  turn: Turn,
  change: Change,
) {
  proved require @has_failed() or before.state.account.is_excused(@suite.acceptable)
  proved require are_views_of(@suite.versions, before.state.record, before.views)
  claim @has_failed() or found_only(@suite.acceptable)

  spec editor = (old @suite).versions[turn.version]

  // A refused update fails the search. Any other answers for each change to an untargeted field,
  // unless that puts right a misreading which was accepted.
  claim editor.update(before.state.record, change) succeeds or @has_failed()
  claim every reader, version in @suite.versions {
    every field in version.fields {
      if @schedule.can_come_next(reader, turn.phase)
          and field != change.field
          and editor.update(before.state.record, change) returns stored
          and sees_change(version, field, before.state.record, stored) {
        @answers_for(field, editor.name)
          or (may_be_misread(@suite.acceptable, field)
            and sees_right(version, field, stored, before.state.account.misread))
      }
    }
  }

  version = @suite.versions[turn.version]
  record = version.update(before.state.record, change) catch e {
    step = Step { version: version.name, action: :update(change) }
    return @outcome.add_refusal(before.steps + [step], e.reason)
  }

  @follow(@judge_update(before, turn, change, record))
}

// Extends a trail by an update that stored this record, and reports what it lost.
fn Search.judge_update<Stored: Key + Owned + Copy>(
  edit self,
  before: Trail<Stored>,
  turn: Turn,
  change: Change,
  take record: Stored,
) -> Trail<Stored> {
  proved require @has_failed() or before.state.account.is_excused(@suite.acceptable)
  proved require are_views_of(@suite.versions, before.state.record, before.views)
  claim @has_failed()
    or (found_only(@suite.acceptable) and result.state.account.is_excused(@suite.acceptable))
  claim are_views_of(@suite.versions, result.state.record, result.views)

  // If any version that could come next sees an untargeted field change, the update answers for it
  // as a loss in storing. No accepted misreading will do, unless the change puts it right.
  claim every reader, version in @suite.versions {
    every field in version.fields {
      if @schedule.can_come_next(reader, turn.phase)
          and field != change.field
          and sees_change(version, field, before.state.record, record)
          and not sees_right(version, field, record, before.state.account.misread) {
        @answers_for(field, @suite.versions[turn.version].name)
      }
    }
  }

  // So it does for a misread value, once no version can read it.
  claim every right in before.state.account.misread {
    if right.field != change.field
        and @transition(result.steps, before.state.record, record, turn.phase, result.views)
          .is_gone(right) {
      @answers_for(right.field, @suite.versions[turn.version].name)
    }
  }

  steps =
    before.steps + [Step { version: @suite.versions[turn.version].name, action: :update(change) }]
  state = State { ..before.state, record, phase: turn.phase }
  var trail = Trail { steps, updates: before.updates + 1, state, views: Views() }
  trail.views = @read_back(trail)
  transition =
    @transition(trail.steps, before.state.record, trail.state.record, turn.phase, trail.views)

  // Looking ahead is slow, and a version that drops a column does so at its first update.
  is_probe = before.updates == 0 and before.views[turn.version].get(change.field) == change.value
  known = @suite.versions[turn.version].fields
  steady: List<Text> = if is_probe { before.state.account.unset_except(known) } else { [] }
  trail.state.account.follow_update(transition, change, steady)

  // A version that misread the old value as the new one reads that back even if it stored nothing.
  is_skipped = before.state.account.misread.any(
    right => right.field == change.field and right != change
  ) and transition.is_same_to_all(change.field)
  witness = if is_skipped { none } else { some(turn.version) }
  @compare_views(edit trail, witness, :change(change, before.views, before.state.account.misread))
  prove every reader, version in @suite.versions {
    every field in version.fields {
      if trail.views.has(reader)
          and field != change.field
          and sees_change(version, field, before.state.record, trail.state.record)
          and not sees_right(version, field, trail.state.record, before.state.account.misread) {
        @answers_for(field, @suite.versions[turn.version].name)
      }
    }
  }

  if edit trail.state.account.ledger is some(ledger) {
    ledger.note_remains(before.views, trail.views)
  }

  @report_unreadable(edit trail, before.state.record)
  @report_lost_defaults(edit trail)
  @report_lost_fills(edit trail)
  trail
}

fn Search.transition(
  self,
  steps: [Step],
  before: Stored,
  after: Stored,
  phase: Int,
  views: Views,
) -> Transition<Stored> {
  Transition { versions: @suite.versions, schedule: @schedule, steps, before, after, phase, views }
}

// A trail's last step, which found this record.
fn Search.last_step(self, trail: Trail<Stored>, before: Stored) -> Transition<Stored> {
  @transition(trail.steps, before, trail.state.record, trail.state.phase, trail.views)
}

// If all who still run misread a value, none of them sees an update destroy it. So the versions
// that have stopped, or are yet to start, are asked too.
fn Search.report_unreadable<Stored: Key + Owned + Copy>(
  edit self,
  edit trail: Trail<Stored>,
  before: Stored,
) {
  proved require are_views_of(@suite.versions, trail.state.record, trail.views)
  proved require @has_failed() or trail.state.account.is_excused(@suite.acceptable)
  proved require trail.steps.last() is some(last) and last.action is not :read
  proved require @has_heard_from_all(trail.state.phase, trail.views)

  spec by = (old trail).steps[(old trail).steps.size - 1].version

  claim @has_failed()
    or (found_only(@suite.acceptable) and trail.state.account.is_excused(@suite.acceptable))
  claim every right in (old trail).state.account.misread {
    if @last_step(trail, before).is_gone(right) { @answers_for(right.field, by) }
  }

  destroyed =
    trail.state.account.misread.filter(right => not @last_step(trail, before).has_survived(right))
  prove every right in trail.state.account.misread {
    if @last_step(trail, before).is_gone(right) { destroyed.has(right) }
  }

  trail.state.account.misread.retain(right => not destroyed.has(right))
  unreported = destroyed.filter(right => not trail.state.account.failed.has(right.field))
  @report_destroyed(edit trail, unreported)
}

// Extends a trail by a backfill. Returns false if that was refused.
fn Search.backfill<Stored: Key + Owned + Copy>(
  edit self,
  edit trail: Trail<Stored>,
  turn: Turn,
) -> Bool {
  proved require @has_failed() or trail.state.account.is_excused(@suite.acceptable)
  proved require are_views_of(@suite.versions, trail.state.record, trail.views)
  claim @has_failed()
    or (found_only(@suite.acceptable) and trail.state.account.is_excused(@suite.acceptable))
  claim if result {
    are_views_of(@suite.versions, trail.state.record, trail.views)
  } else {
    @has_failed()
  }

  // A backfill answers in storing for a value that it misread, unless that can still be read.
  claim every right in (old trail).state.account.misread {
    version = @suite.versions[turn.version]
    if result
        and @schedule.can_come_next(turn.version, turn.phase)
        and version.fields.has(right.field)
        and not shows(version, (old trail).state.record, right) {
      @answers_for(right.field, version.name)
        or @transition(
          trail.steps,
          (old trail).state.record,
          trail.state.record,
          turn.phase,
          trail.views,
        ).will_be_readable(right)
    }
  }

  version = @suite.versions[turn.version]
  before = replace(edit trail.views, Views())
  trail.steps.push(Step { version: version.name, action: :backfill })
  trail.state.phase = turn.phase
  record = version.write(before[turn.version]) catch e {
    @outcome.add_refusal(trail.steps, e.reason)
    return false
  }

  earlier = replace(edit trail.state.record, record)
  trail.views = @read_back(trail)
  transition = @transition(trail.steps, earlier, trail.state.record, turn.phase, trail.views)

  backfill = trail.state.account.follow_backfill(transition, turn.version, before)
  already_lost = copy trail.state.account.failed
  @compare_views(edit trail, turn.version, :store(backfill.targets, backfill.intact))
  @report_destroyed(edit trail, backfill.destroyed)
  if edit trail.state.account.ledger is some(ledger) {
    spoiled = ledger.take_spoiled(trail.views)
    @report_faults(edit trail, spoiled, already_lost)
  }

  @report_lost_defaults(edit trail)
  @report_lost_fills(edit trail)
  true
}

// Extends a trail by a migration's step. Returns false if that was refused.
fn Search.migrate<Stored: Key + Owned + Copy>(
  edit self,
  edit trail: Trail<Stored>,
  turn: Turn,
) -> Bool {
  proved require @has_failed() or trail.state.account.is_excused(@suite.acceptable)
  claim @has_failed()
    or (found_only(@suite.acceptable) and trail.state.account.is_excused(@suite.acceptable))
  claim if result {
    are_views_of(@suite.versions, trail.state.record, trail.views)
  } else {
    @has_failed()
  }

  spec versions = (old @suite).versions
  spec script = migration_of(versions[turn.version])
  spec before = (old trail).state

  claim result == (script.migrate(before.record) succeeds)
  claim if script.migrate(before.record) returns stored { identical(trail.state.record, stored) }

  // A migration answers in storing for each right value that it takes from a version that could
  // come next. No accepted misreading will do, and nor will a declaration that names a version.
  claim if result and before.account.ledger is some(ledger) {
    every entry in ledger.entries {
      if @transition(trail.steps, before.record, trail.state.record, turn.phase, trail.views)
          .is_taken(entry.debt.owed) {
        @answers_for(entry.debt.owed.field, script.name)
      }
    }
  }

  // Whoever is to blame, no such version gets a value wrong unless a loss of that field was
  // declared.
  claim if result and before.account.ledger is some(ledger) {
    every reader, version in @suite.versions {
      every entry in ledger.entries {
        if @schedule.can_come_next(reader, turn.phase)
            and not entry.is_written_off()
            and version.fields.has(entry.debt.owed.field)
            and not shows(version, trail.state.record, entry.debt.owed) {
          @has_failed() or any rule in @suite.acceptable { rule.field == entry.debt.owed.field }
        }
      }
    }
  }

  migration = migration_of(@suite.versions[turn.version])
  trail.steps.push(Step { version: migration.name, action: :migrate })
  trail.state.phase = turn.phase
  record = migration.migrate(trail.state.record) catch e {
    @outcome.add_refusal(trail.steps, e.reason)
    return false
  }

  step = trail.steps.size
  earlier = replace(edit trail.state.record, record)
  trail.views = @read_back(trail)
  transition = @transition(trail.steps, earlier, trail.state.record, turn.phase, trail.views)
  trail.state.account.follow_migration(transition, migration)
  var ledger =
    trail.state.account.ledger.take() else panic("the record was written before this migration")
  faults = ledger.take_faults(
    @suite.versions,
    trail.views,
    trail.state.account.left_out,
    read_at: step + 1,
  )
  prove if not @has_failed() and before.account.ledger is some(first) {
    every entry in first.entries {
      if transition.is_taken(entry.debt.owed) {
        any fault in faults { fault.is_of(entry.debt.owed) and fault.lost_at == step }
      }
    }
  }

  prove every reader, version in @suite.versions {
    every entry in ledger.entries {
      if trail.views.has(reader)
          and not entry.is_written_off()
          and version.fields.has(entry.debt.owed.field) {
        shows(version, trail.state.record, entry.debt.owed)
          or any fault in faults { fault.is_of(entry.debt.owed) }
      }
    }
  }

  // Once no rewrite lies ahead, comparing each reader's views shows every change.
  if @schedule.phases[turn.phase].rewrite is not none { trail.state.account.ledger = ledger }
  already_lost = copy trail.state.account.failed
  @report_faults(edit trail, faults, already_lost)
  @report_lost_defaults(edit trail)
  @report_lost_fills(edit trail)
  true
}

// Reports faults that were waiting for a reader. Of the fields in `already_lost`, it only reports
// what the last step lost, since that's a finding of its own even after a misreading.
fn Search.report_faults<Stored: Key + Owned + Copy>(
  edit self,
  edit trail: Trail<Stored>,
  faults: [Fault],
  already_lost: [Text],
) {
  proved require @has_failed()
    or (trail.state.account.is_excused(@suite.acceptable) and already_lost.is_empty())
  proved require trail.steps.last() is some(last) and last.action is not :read

  spec by = (old trail).steps[(old trail).steps.size - 1].version

  claim @has_failed()
    or (found_only(@suite.acceptable) and trail.state.account.is_excused(@suite.acceptable))
  claim every fault in faults {
    @has_failed() or any rule in @suite.acceptable { rule.field == fault.loss.field }
  }

  claim every fault in faults {
    if fault.lost_at == trail.steps.size { @answers_for(fault.loss.field, by) }
  }

  for fault in faults {
    loss = fault.loss
    is_misread = fault.lost_at > trail.steps.size
    if not is_misread { trail.state.account.write_off(loss) }

    if already_lost.has(loss.field) and fault.lost_at != trail.steps.size { continue }

    if is_misread { trail.state.account.misread.push_unique(loss.owed()) }
    chain = read_by(trail.steps, @suite.versions[fault.reader].name)
    @report(
      Finding { chain, step: fault.lost_at, problem: :lost(loss) },
      edit trail.state.account.failed,
    )
  }
}

// Has each version that could come next read the record that was just stored.
fn Search.read_back<Stored: Key + Owned + Copy>(edit self, trail: Trail<Stored>) -> Views {
  claim @has_failed() or found_only(@suite.acceptable)
  claim are_views_of(@suite.versions, trail.state.record, result)
  claim @has_heard_from_all(trail.state.phase, result)

  var views = Views()
  for turn in @schedule.phases[trail.state.phase].turns {
    version = @suite.versions[turn.version]
    view = read_known(version, trail.state.record) catch e {
      @outcome.add_refusal(read_by(trail.steps, version.name), e.reason)
      continue
    }

    @outcome.chains += 1
    views[turn.version] = Frozen.of(view)
  }

  views
}

// Reports what each version gets wrong in the record that was just stored. `witness` is the version
// that stored it, unless its reading a value back wouldn't show that the value was stored.
fn Search.compare_views<Stored: Key + Owned + Copy>(
  edit self,
  edit trail: Trail<Stored>,
  witness: Int?,
  intent: Intent,
) {
  proved require @has_failed() or trail.state.account.is_excused(@suite.acceptable)
  proved require trail.steps.last() is some(last) and last.action is not :read

  spec by = (old trail).steps[(old trail).steps.size - 1].version

  claim @has_failed()
    or (found_only(@suite.acceptable) and trail.state.account.is_excused(@suite.acceptable))
  claim every reader, view in trail.views { @answers_for_update(by, intent, reader, view) }
  claim if intent is :change(change, _, _) {
    every right in (old trail).state.account.misread {
      trail.state.account.misread.has(right)
        or right.field == change.field
        or @answers_for(right.field, by)
    }
  }

  already_lost = copy trail.state.account.failed
  for reader, view in trail.views {
    version = @suite.versions[reader]
    losses = intent.losses(reader, version.fields, view)
    if losses.is_empty() { continue }
    chain = read_by(trail.steps, version.name)
    own = if witness is some(author) { trail.views.get(author) } else { none }
    @report_each(edit trail.state, chain, intent, own, losses, already_lost)
  }
}

// Reports the losses that a chain's read shows, except for those of the fields in `already_lost`.
// `own` is what the witness reads from the record.
fn Search.report_each<Stored: Key + Owned + Copy>(
  edit self,
  edit state: State<Stored>,
  chain: [Step],
  intent: Intent,
  own: read Fields?,
  losses: [Loss],
  already_lost: [Text],
) {
  proved require @has_failed()
    or (state.account.is_excused(@suite.acceptable) and already_lost.is_empty())
  proved require chain.size >= 2 and chain[chain.size - 2].action is not :read
  proved require chain[chain.size - 1].action is :read
  claim @has_failed()
    or (names_each(@suite.acceptable, losses) and state.account.is_excused(@suite.acceptable))
  claim if intent is :change(change, _, _) {
    every loss in losses {
      loss.field == change.field or @answers_for(loss.field, chain[chain.size - 2].version)
    }
  }

  // An update only forgets the right value of another field if it answers for losing it.
  claim if intent is :change(change, _, _) {
    every right in (old state).account.misread {
      state.account.misread.has(right)
        or right.field == change.field
        or @answers_for(right.field, chain[chain.size - 2].version)
    }
  }

  for loss in losses {
    right = loss.owed()
    step = state.step_that_changed(right, intent, own, read_at: chain.size)
    is_misread = step == chain.size
    if not is_misread {
      state.account.write_off(loss)
      state.account.defaults.mark_set(loss.field)
    }

    if already_lost.has(loss.field) { continue }

    if is_misread { state.account.misread.push_unique(right) }
    @report(Finding { chain, step, problem: :lost(loss) }, edit state.account.failed)
  }
}

// If the step was an update, its version answers for each other field that this reader saw change,
// except to its right value.
spec fn Search.answers_for_update(
  self,
  by: Str,
  intent: Intent,
  reader: Int,
  view: Fields,
) -> Bool {
  :change(change, before, misread) = intent else return true
  version = @suite.versions.get(reader) else return false
  earlier = before.get(reader) else return false
  every field in version.fields {
    field == change.field
      or view.get(field) == earlier.get(field)
      or is_mended(field, view, misread)
      or @answers_for(field, by)
  }
}

fn Intent.losses(self, reader: Int, known: [Text], view: Fields) -> List<Loss> {
  match self {
    :store(targets, _) => write_losses(known, targets, view)
    :change(change, before, misread) => update_losses(known, before[reader], change, view, misread)
  }
}

fn Intent.sets(self, field: Str, value: Str?) -> Bool {
  match self {
    :store(targets, _) => targets.any(target => target.field == field and target.value == value)
    :change(change, _, _) => change.field == field and change.value == value
  }
}

// Blames a trail's last step for losing these values.
fn Search.report_destroyed<Stored: Key + Owned + Copy>(
  edit self,
  edit trail: Trail<Stored>,
  destroyed: [Change],
) {
  proved require are_views_of(@suite.versions, trail.state.record, trail.views)
  proved require @has_failed() or trail.state.account.is_excused(@suite.acceptable)
  proved require trail.steps.last() is some(last) and last.action is not :read

  spec by = (old trail).steps[(old trail).steps.size - 1].version

  claim @has_failed()
    or (found_only(@suite.acceptable) and trail.state.account.is_excused(@suite.acceptable))
  claim every right in destroyed {
    every reader, version in @suite.versions {
      if trail.views.has(reader) and version.fields.has(right.field) {
        shows(version, trail.state.record, right) or @answers_for(right.field, by)
      }
    }
  }

  for reader, view in trail.views {
    invariant every done, seen in trail.views {
      _rest.has(done) or @answers_for_missing(by, destroyed, done, seen)
    }

    version = @suite.versions[reader]
    losses = write_losses(version.fields, destroyed, view)
    for at, loss in losses {
      invariant every done in losses[..at] { @answers_for(done.field, by) }

      trail.state.account.write_off(loss)
      chain = read_by(trail.steps, version.name)
      @report(
        Finding { chain, step: trail.steps.size, problem: :lost(loss) },
        edit trail.state.account.failed,
      )
    }
  }
}

// A version answers for each of these values that this reader knows of, and doesn't see.
spec fn Search.answers_for_missing(
  self,
  by: Str,
  values: [Change],
  reader: Int,
  view: Fields,
) -> Bool {
  version = @suite.versions.get(reader) else return false
  every right in values {
    not version.fields.has(right.field)
      or view.get(right.field) == right.value
      or @answers_for(right.field, by)
  }
}

// Reports each default that a reader of this record showed earlier, and no longer does.
fn Search.report_lost_defaults<Stored: Key + Owned + Copy>(edit self, edit trail: Trail<Stored>) {
  proved require @has_failed() or trail.state.account.is_excused(@suite.acceptable)
  claim @has_failed()
    or (found_only(@suite.acceptable) and trail.state.account.is_excused(@suite.acceptable))

  for fault in trail.state.account.defaults.take_lost(trail.views) {
    chain = read_by(trail.steps, @suite.versions[fault.reader].name)
    @report(
      Finding { chain, step: fault.lost_at, problem: :lost(fault.loss) },
      edit trail.state.account.failed,
    )
  }
}

// Reports each filled value that a reader of this record would have read, and doesn't.
fn Search.report_lost_fills<Stored: Key + Owned + Copy>(edit self, edit trail: Trail<Stored>) {
  proved require @has_failed() or trail.state.account.is_excused(@suite.acceptable)
  proved require trail.steps.last() is some(last) and last.action is not :read
  claim @has_failed()
    or (found_only(@suite.acceptable) and trail.state.account.is_excused(@suite.acceptable))
  claim every fill in (old trail).state.account.fills.waiting {
    if fill.is_missed_in((old trail).views) {
      @has_failed() or any rule in @suite.acceptable { rule.field == fill.debt.owed.field }
    }
  }

  faults = trail.state.account.fills.take_lost(trail.views)
  already_lost = copy trail.state.account.failed
  @report_faults(edit trail, faults, already_lost)
  trail.state.account.forget_settled(@suite.versions, @schedule.phases[trail.state.phase])
}

// Lists a loss as accepted, or else as a finding, whose field is then added to `lost`.
fn Search.report<Stored: Key + Owned + Copy>(
  edit self,
  take finding: Finding,
  edit lost: List<Text>,
) {
  claim if is_accepted(finding, @suite.acceptable) {
    lists(@outcome.accepted, finding) and lost == old lost
  } else {
    lists(@outcome.findings, finding)
  }

  if is_accepted(finding, @suite.acceptable) {
    return keep_shortest(edit @outcome.accepted, finding)
  }

  if finding.field() is some(field) { lost.push_unique(field) }
  lost.sort()
  keep_shortest(edit @outcome.findings, finding)
}

// The step at which a value changed, given that the read at step `read_at` gets it wrong.
fn State.step_that_changed(
  self,
  right: Change,
  intent: Intent,
  own: read Fields?,
  read_at: Size,
) -> Size {
  if intent is :store(_, intact) {
    if intact.has(right) { return read_at }
    if @account.left_out.first_where(debt => debt.owed.field == right.field)?.lost_at
        is some(step) {
      return step
    }
  }

  // If the last step set the field, and its own version reads that value back, then the value got
  // into the record, and it's the other version's read that changes it.
  was_stored = own is some(view) and intent.sets(right.field, view.get(right.field))
  if was_stored { read_at } else { read_at - 1 }
}

fn read_by(steps: [Step], reader: Str) -> List<Step> {
  steps + [Step { version: reader, action: :read }]
}

// Takes a trail through each backfill and migration ahead of it, and queues it at each stop for
// more updates. Most trails have used up their updates, and this way those are never kept.
fn Search.follow<Stored: Key + Owned + Copy>(edit self, take first: Trail<Stored>) {
  proved require @has_failed() or first.state.account.is_excused(@suite.acceptable)
  proved require are_views_of(@suite.versions, first.state.record, first.views)
  claim @has_failed() or found_only(@suite.acceptable)

  var trail = take first
  loop {
    invariant are_views_of(@suite.versions, trail.state.record, trail.views)
    invariant @has_failed()
      or (found_only(@suite.acceptable) and trail.state.account.is_excused(@suite.acceptable))

    phase = @schedule.phases[trail.state.phase]
    can_update = trail.updates < @suite.max_updates
    if not can_update and phase.rewrite is none { return }

    // If some version couldn't read the record, there's nothing to compare its next view with.
    if trail.views.size < phase.turns.size { return }
    trail.state.name_suspects(trail.steps)

    // A backfill may have left a record like a new one, which shows a stored misreading in fewer
    // steps.
    is_shortcut = trail.steps.size == 1 and trail.state.account.is_empty_field_misread()
    if not @seen.add(trail.state) and not is_shortcut { return }

    // Until the next rewrite, comparing each reader's views shows any change to its defaults.
    if phase.rewrite is some(next) {
      for reader in @schedule.versions_from(next.turn().phase) {
        if trail.views.get(reader) is some(view) { trail.state.account.defaults.note(reader, view) }
      }
    }

    if can_update { @waiting.push_back(trail) }
    rewrite = phase.rewrite else return
    is_stored = match rewrite {
      :backfill(turn) => @backfill(edit trail, turn)
      :migration(only, first_of_two) => {
        // A migration makes its own views, so these aren't worth copying.
        trail.views = Views()
        var once = copy trail

        // allow(may-not-terminate): a migration always leads to a later phase.
        if @migrate(edit once, only) { @follow(once) }
        @migrate(edit trail, first_of_two)
      }
      :restart(turn) => @migrate(edit trail, turn)
    }

    if not is_stored { return }
  }
}
