// Compares what a record's readers see with what they're owed, and lists each loss in an Outcome.
//
// Only a value's first change is a finding. So several methods take `already_failed`, the fields
// that the chain had failed over, and pass over those. It's a copy from before the step, so that
// each reader who sees the same new loss is still heard.

import ./acceptance { AcceptableLoss, allows, is_accepted }
import ./account { Account }
import ./chain { Finding, Outcome, Step, keep_shortest, lists, read_by }
import ./debt { Fault, lost_at_among }
import ./defaults { Defaults }
import ./survival { Change, Fields, Loss, is_mended, update_losses, write_losses }
import ./transition { Transition }
import ./version { Views, shows }

pub type Reporter {
  pub readonly acceptable: [AcceptableLoss],
  pub readonly outcome: Outcome = Outcome {},
}
  // Nothing is let through that wasn't declared.
  claim every finding in @outcome.accepted { is_accepted(finding, @acceptable) }

  // A search that has failed never passes again.
  claim every method { @has_failed() or not (old self).has_failed() }
  claim every method { identical(@acceptable, old @acceptable) }

pub fn Reporter.new(acceptable: [AcceptableLoss]) -> Reporter { Reporter { acceptable } }

// What a step was meant to do to a record.
pub type Intent =
  // A write or a backfill should have stored the first values. The second are known to be in the
  // record, even though the step's own version may misread them.
  | store([Change], [Change])
  // An update should have made this change, and left the rest of each view as it was, unless it
  // lets a reader see one of these values, which were being misread.
  | change(read Change, read Views, [Change])

pub spec fn Reporter.has_failed(self) -> Bool { not @outcome.findings.is_empty() }

// Either the search has failed, or the user let this version lose this field in storing.
pub spec fn Reporter.answers_for(self, field: Str, by: Str) -> Bool {
  @has_failed() or allows(@acceptable, field, by, :storing)
}

// Either the search has failed, or the user declared some loss of this field.
pub spec fn Reporter.covers(self, field: Str) -> Bool { @has_failed() or names(@acceptable, field) }

// A field is only passed over, or misread undeclared, if the search has already failed.
pub spec fn Reporter.excuses(self, account: Account) -> Bool {
  @has_failed() or account.is_excused(@acceptable)
}

// Either the search has failed, or all that this call found was declared.
pub spec fn Reporter.hides_nothing(self) -> Bool { @has_failed() or found_only(@acceptable) }

// No step was refused, and no comparison found a loss of any field but these.
pub spec fn found_only(declared: [AcceptableLoss]) -> Bool {
  not Outcome.add_refusal called
    and (every update_losses returned losses { names_each(declared, losses) })
    and (every write_losses returned losses { names_each(declared, losses) })
    and every Defaults.take_lost returned faults {
      every fault in faults { names(declared, fault.loss.field) }
    }
}

spec fn names_each(declared: [AcceptableLoss], losses: [Loss]) -> Bool {
  every loss in losses { names(declared, loss.field) }
}

spec fn names(declared: [AcceptableLoss], field: Str) -> Bool {
  any rule in declared { rule.field == field }
}

pub fn Reporter.count_chain(edit self) { @outcome.chains += 1 }

// Reports a chain whose last step was refused.
pub fn Reporter.refuse(edit self, take chain: List<Step>, reason: Str) {
  claim @has_failed()

  @outcome.add_refusal(chain, reason)
}

// Reports what each version gets wrong in the record that was just stored. `witness` is the version
// that stored it, unless its reading a value back wouldn't show that the value was stored.
pub fn Reporter.compare_views<Stored: Owned>(
  edit self,
  transition: Transition<Stored>,
  edit account: Account,
  witness: Int?,
  intent: Intent,
) {
  proved require transition.is_storing() and @excuses(account)
  claim @hides_nothing()
  claim @excuses(account)
  claim every reader, view in transition.views {
    @answers_for_update(transition, intent, reader, view)
  }

  claim @keeps_misread(transition.author(), intent, old account, account)

  already_failed = copy account.failed
  for reader, view in transition.views {
    losses = intent.losses(reader, transition.versions[reader].fields, view)
    if losses.is_empty() { continue }
    @report_each(transition, edit account, witness, intent, reader, losses, already_failed)
  }
}

// Reports the losses that one reader sees.
fn Reporter.report_each<Stored: Owned>(
  edit self,
  transition: Transition<Stored>,
  edit account: Account,
  witness: Int?,
  intent: Intent,
  reader: Int,
  losses: [Loss],
  already_failed: [Text],
) {
  proved require transition.is_storing() and @excuses(account)
  proved require @has_failed() or already_failed.is_empty()
  claim @excuses(account) and (@has_failed() or names_each(@acceptable, losses))
  claim if intent is :change(change, _, _) {
    every loss in losses {
      loss.field == change.field or @answers_for(loss.field, transition.author())
    }
  }

  claim @keeps_misread(transition.author(), intent, old account, account)

  for loss in losses {
    lost_at = intent.step_to_blame(loss, transition, account, witness)
    if lost_at != transition.next_read() {
      account.write_off(loss)
      account.defaults.mark_set(loss.field)
    }

    if already_failed.has(loss.field) { continue }
    @report(transition, edit account, Fault { reader, loss, lost_at })
  }
}

// If the step was an update, its version answers for each other field that this reader saw change,
// except to its right value.
spec fn Reporter.answers_for_update<Stored: Owned>(
  self,
  transition: Transition<Stored>,
  intent: Intent,
  reader: Int,
  view: Fields,
) -> Bool {
  :change(change, before, misread) = intent else return true
  version = transition.versions.get(reader) else return false
  earlier = before.get(reader) else return false
  every field in version.fields {
    field == change.field
      or view.get(field) == earlier.get(field)
      or is_mended(field, view, misread)
      or @answers_for(field, transition.author())
  }
}

// An update only forgets the right value of another field if it answers for losing it.
spec fn Reporter.keeps_misread(self, by: Str, intent: Intent, was: Account, now: Account) -> Bool {
  :change(change, _, _) = intent else return true
  every right in was.misread {
    now.misread.has(right) or right.field == change.field or @answers_for(right.field, by)
  }
}

fn Intent.losses(self, reader: Int, known: [Text], view: Fields) -> List<Loss> {
  match self {
    :store(targets, _) => write_losses(known, targets, view)
    :change(change, before, misread) => update_losses(known, before[reader], change, view, misread)
  }
}

fn Intent.sets(self, field: Str, value: Str?) -> Bool {
  match self {
    :store(targets, _) => targets.any(target => target.field == field and target.value == value)
    :change(change, _, _) => change.field == field and change.value == value
  }
}

// The step at which a value changed, given that the next read gets it wrong.
fn Intent.step_to_blame<Stored: Owned>(
  self,
  loss: Loss,
  transition: Transition<Stored>,
  account: Account,
  witness: Int?,
) -> Size {
  if self is :store(_, intact) {
    if intact.has(loss.owed()) { return transition.next_read() }
    if lost_at_among(account.left_out, loss.field) is some(step) { return step }
  }

  // If the last step set the field, and its own version reads that value back, then the value got
  // into the record, and it's the other version's read that changes it.
  was_stored = witness is some(author)
    and transition.views.get(author) is some(view)
    and @sets(loss.field, view.get(loss.field))
  if was_stored { transition.next_read() } else { transition.step() }
}

// If all who still run misread a value, none of them sees an update destroy it. So the versions
// that have stopped, or are yet to start, are asked too.
pub fn Reporter.report_unreadable<Stored: Owned + Copy>(
  edit self,
  transition: Transition<Stored>,
  edit account: Account,
) {
  proved require transition.is_storing() and transition.has_true_views() and @excuses(account)
  proved require @has_failed() or transition.has_every_view()
  claim @hides_nothing()
  claim @excuses(account)
  claim every right in (old account).misread {
    if transition.is_gone(right) { @answers_for(right.field, transition.author()) }
  }

  destroyed = account.misread.filter(right => not transition.has_survived(right))
  prove every right in account.misread {
    if transition.is_gone(right) { destroyed.has(right) }
  }

  account.misread.retain(right => not destroyed.has(right))
  unreported = destroyed.filter(right => not account.failed.has(right.field))
  @report_destroyed(transition, edit account, unreported)
}

// Blames the step for losing these values.
pub fn Reporter.report_destroyed<Stored: Owned>(
  edit self,
  transition: Transition<Stored>,
  edit account: Account,
  destroyed: [Change],
) {
  proved require transition.is_storing() and transition.has_true_views() and @excuses(account)
  claim @hides_nothing()
  claim @excuses(account)
  claim every right in destroyed {
    every reader, version in transition.versions {
      if transition.views.has(reader) and version.fields.has(right.field) {
        shows(version, transition.after, right) or @answers_for(right.field, transition.author())
      }
    }
  }

  for reader, view in transition.views {
    invariant @excuses(account)
    invariant every done, seen in transition.views {
      _rest.has(done) or @answers_for_missing(transition, destroyed, done, seen)
    }

    losses = write_losses(transition.versions[reader].fields, destroyed, view)
    for at, loss in losses {
      invariant @excuses(account)
      invariant every done in losses[..at] { @answers_for(done.field, transition.author()) }

      account.write_off(loss)
      @report(transition, edit account, Fault { reader, loss, lost_at: transition.step() })
    }
  }
}

// The step's version answers for each of these values that this reader knows of, and doesn't see.
spec fn Reporter.answers_for_missing<Stored: Owned>(
  self,
  transition: Transition<Stored>,
  values: [Change],
  reader: Int,
  view: Fields,
) -> Bool {
  version = transition.versions.get(reader) else return false
  every right in values {
    not version.fields.has(right.field)
      or view.get(right.field) == right.value
      or @answers_for(right.field, transition.author())
  }
}

// Reports the lost values that were owed to just one version, if that has now met the record.
pub fn Reporter.report_due<Stored: Owned>(
  edit self,
  transition: Transition<Stored>,
  edit account: Account,
  already_failed: [Text],
) {
  proved require transition.is_storing() and @excuses(account)
  proved require @has_failed() or already_failed.is_empty()
  claim @hides_nothing()
  claim @excuses(account)
  claim if (old account).ledger is some(ledger) {
    every debt in ledger.spoiled {
      if debt.is_due(transition.views) {
        @covers(debt.owed.field)
          and if debt.lost_at == transition.step() {
            @answers_for(debt.owed.field, transition.author())
          }
      }
    }
  }

  claim every fill in (old account).fills.waiting {
    if fill.is_missed_in(transition.views) { @covers(fill.debt.owed.field) }
  }

  if edit account.ledger is some(ledger) {
    spoiled = ledger.take_spoiled(transition.views)
    @report_faults(transition, edit account, spoiled, already_failed)
  }

  // A default isn't a right value, so there's nothing to write off.
  for fault in account.defaults.take_lost(transition.views) {
    @report(transition, edit account, fault)
  }

  // A filled value counts for least, so even a loss that was only just reported hides an earlier
  // one.
  failed_by_now = copy account.failed
  unfilled = account.fills.take_lost(transition.views)
  @report_faults(transition, edit account, unfilled, failed_by_now)
  account.forget_settled(transition)
}

// Reports faults that were waiting for a reader. Of the fields in `already_failed`, it only reports
// what this step lost, since that's a finding of its own even after a misreading.
pub fn Reporter.report_faults<Stored: Owned>(
  edit self,
  transition: Transition<Stored>,
  edit account: Account,
  faults: [Fault],
  already_failed: [Text],
) {
  proved require transition.is_storing() and @excuses(account)
  proved require @has_failed() or already_failed.is_empty()
  claim @hides_nothing()
  claim @excuses(account)
  claim every fault in faults { @covers(fault.loss.field) }
  claim every fault in faults {
    if fault.lost_at == transition.step() { @answers_for(fault.loss.field, transition.author()) }
  }

  claim account.has_same_due(old account)

  for fault in faults {
    if fault.lost_at != transition.next_read() { account.write_off(fault.loss) }
    if already_failed.has(fault.loss.field) and fault.lost_at != transition.step() { continue }
    @report(transition, edit account, fault)
  }
}

// Lists a fault with its chain, and notes in the account that its field has failed or was misread.
fn Reporter.report<Stored: Owned>(
  edit self,
  transition: Transition<Stored>,
  edit account: Account,
  take fault: Fault,
) {
  if fault.lost_at == transition.next_read() { account.misread.push_unique(fault.loss.owed()) }
  chain = read_by(transition.steps, transition.versions[fault.reader].name)
  @list(Finding { chain, step: fault.lost_at, problem: :lost(fault.loss) }, edit account.failed)
}

// Lists a loss as accepted, or else as a finding, whose field is then added to `failed`.
fn Reporter.list(edit self, take finding: Finding, edit failed: List<Text>) {
  claim if is_accepted(finding, @acceptable) {
    lists(@outcome.accepted, finding) and failed == old failed
  } else {
    lists(@outcome.findings, finding)
  }

  if is_accepted(finding, @acceptable) { return keep_shortest(edit @outcome.accepted, finding) }

  if finding.field() is some(field) { failed.push_unique(field) }
  failed.sort()
  keep_shortest(edit @outcome.findings, finding)
}
