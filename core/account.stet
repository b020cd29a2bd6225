// All that one record owes to its readers, as a chain goes on.
//
// Most losses need no memory, since they show when a reader's views from before and after a step
// are compared. An Account has what that would miss, because the reader isn't running yet or can't
// be trusted. Each such value is a Debt. They're in separate lists because they differ in who is
// owed, in who is asked whether the value is still there, and in how long it's owed:
//
//   List            Owed to      Lost while                       Followed until
//   left_out        any reader   always, from its backfill on     one that knows the field comes
//   defaults.shown  one version  that version shows another       it's reported, or is updated
//   fills.waiting   one version  that version would show another  that version comes, or it's set
//   ledger.entries  any reader   no version in the plan reads it  the last rewrite is over
//   ledger.spoiled  one version  always, from its migration on    that version comes, or reads it
//
// `misread` isn't a list of debts, since a value is taken off it as soon as a step loses it. It has
// right values, as the ledger does, but neither can stand in for the other. The ledger has every
// field, which is costly, so it's only kept if there's a migration to judge. `misread` is always
// kept, and also says which fields the views can't be trusted for.
//
// Each kind of step is followed in the same order. The fills come first, since they need to know
// which fields were unset before the step. Then come the defaults, which decide what a backfill has
// stored and left out, and then the ledger, which takes note of that.

part backfill

import ./acceptance { AcceptableLoss, may_be_misread }
import ./debt { Debt, Fault }
import ./defaults { Defaults }
import ./fills { Fills }
import ./ledger { Ledger }
import ./survival { Change, Fields, Loss, set_all }
import ./transition { Transition }
import ./version { Migration, Views, reads_as, set_field }

pub data Account {
  // The fields that the chain has failed over, since only a value's first change is a finding. An
  // accepted loss isn't among them, so that it can't hide a later one. A backfill that stores a
  // misread value is still reported.
  failed: List<Text> = [],
  // The right value of each field that some version has misread. It's kept until an update sets the
  // field, or a step loses that value in storing.
  misread: List<Change> = [],
  // The values of the fields that a backfill's version didn't know.
  left_out: List<Debt> = [],
  defaults: Defaults,
  fills: Fills = Fills {},
  // Only a record that's written before a migration has one.
  ledger: Ledger? = none,
}

// No field is being passed over, and only those that may be misread have been.
pub spec fn Account.is_excused(self, declared: [AcceptableLoss]) -> Bool {
  @failed.is_empty() and every right in @misread { may_be_misread(declared, right.field) }
}

// The two have the same filled and spoiled values waiting for their readers.
pub spec fn Account.has_same_due(self, other: Account) -> Bool {
  identical(@fills, other.fills)
    and if other.ledger is some(theirs) {
      @ledger is some(own) and identical(own.spoiled, theirs.spoiled)
    }
}

// The steps that will be blamed for a loss, once a version comes that sees it.
pub fn Account.blamed_steps(self) -> List<Size> {
  var blamed = @left_out.filter_map(debt => debt.lost_at)
  blamed.append(@defaults.shown.filter_map(debt => debt.lost_at))
  blamed.append(@fills.waiting.filter_map(fill => fill.debt.lost_at))
  if @ledger is some(ledger) { blamed.append(ledger.blamed_steps()) }
  blamed
}

pub fn Account.is_empty_field_misread(self) -> Bool { @misread.any(right => right.value is none) }

// The fields that nobody has set, apart from these, and from those that the chain has failed over.
pub fn Account.unset_except(self, known: [Text]) -> List<Text> {
  @defaults.unset.filter(field => not known.has(field) and not @failed.has(field))
}

// `steady` has fields that nobody has set, and that the update had no reason to change.
pub fn Account.follow_update<Stored: Key + Owned + Copy>(
  edit self,
  transition: Transition<Stored>,
  change: Change,
  steady: [Text],
) {
  @misread.retain(right => right.field != change.field)
  @fills.follow_update(transition, steady, change)
  @defaults.forget(change.field)
  @defaults.review(transition)
  edit ledger = @ledger else return
  ledger.set(change)
  ledger.review(transition)
}

// Returns what the next readers get wrong, apart from what a migration took from them, which is
// left among the ledger's spoiled values.
pub fn Account.follow_migration<Stored: Key + Owned + Copy>(
  edit self,
  transition: Transition<Stored>,
  migration: Migration<Stored>,
) -> List<Fault> {
  proved require transition.has_true_views()
  claim identical(@failed, old @failed) and identical(@misread, old @misread)

  // The ledger goes on following each value, and notes any that the step took from a next reader.
  claim if @failed.is_empty() and (old self).ledger is some(first) {
    @ledger is some(ledger) and every entry in first.entries {
      any own in ledger.entries {
        own.debt.owed == entry.debt.owed and own.is_written_off() == entry.is_written_off()
      }
    }
  }

  claim @ledger is some(ledger) and every reader in 0..transition.versions.size {
    if transition.schedule.can_come_next(reader, transition.phase) {
      ledger.has_noted(transition, reader)
    }
  }

  claim @ledger is some(ledger) and every reader, view in transition.views {
    ledger.is_covered(transition.versions, reader, view, result)
  }

  @fills.follow_migration(transition, @unset_except([]), migration)
  @defaults.review(transition)
  edit ledger = @ledger else panic("the record was written before this migration")
  ledger.forget_losses(@failed)
  ledger.review(transition)
  ledger.note_spoiled(transition)
  ledger.other_faults(transition, @left_out)
}

// Stops holding later steps to a value that a reader has seen lost in storing.
pub fn Account.write_off(edit self, loss: Loss) {
  @misread.retain(right => right.field != loss.field or right.value != loss.expected)
  if edit @ledger is some(ledger) { ledger.write_off(loss) }
}

// Drops what the next readers have settled, so that more chains reach the same state.
pub fn Account.forget_settled<Stored: Owned>(edit self, transition: Transition<Stored>) {
  phase = transition.schedule.phases[transition.phase]
  @left_out.retain(debt => {
    not phase.turns.any(turn => transition.versions[turn.version].fields.has(debt.owed.field))
  })

  // With no rewrite ahead, every version has met the record.
  if phase.rewrite is none { @fills = Fills {} }
}
