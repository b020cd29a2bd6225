// Follows what's filled into a field that nobody has set, until each version that would read it has
// met the record. From then on, it's owed to that version as its default is.

import ./debt { Debt, Fault }
import ./survival { Change, Fields }
import ./transition { Transition }
import ./version { Migration, Views, view_of }

// A filled value that one version would read.
pub data Fill {
  debt: Debt,
  // What that version would have shown without it.
  unfilled: Text? = none,
  // False if this may be just a default, which shows now that the rest of the record can be read.
  is_sure: Bool = true,
}

// A step has changed the value, and its reader has now met the record without it.
pub spec fn Fill.is_missed_in(self, views: Views) -> Bool {
  @debt.lost_at is not none
    and @debt.reader is some(reader)
    and views.get(reader) is some(view)
    and view.get(@debt.owed.field) != @debt.owed.value
}

pub data Fills {
  waiting: List<Fill> = [],
  // Whether a migration has changed the record while a field of a later version had never been set.
  is_touched: Bool = false,
  // The migration that made the last step, if it would change the record by running again.
  unsettled_by: Text? = none,
}

// `steady` has fields that nobody has set, and that the update had no reason to change.
pub fn Fills.follow_update<Stored: Key + Owned + Copy>(
  edit self,
  transition: Transition<Stored>,
  steady: [Text],
  change: Change,
) {
  @unsettled_by = none
  @waiting.retain(fill => fill.debt.owed.field != change.field)
  if transition.after == transition.before { return }
  @review(transition, is_migration: false)
  if @is_touched and not steady.is_empty() { @look_ahead(transition, steady, is_restart: false) }
}

// Of the fields that nobody has set, the backfill's version doesn't know the `unknown` ones, and
// read nothing in the `blank` ones, which it may fill in. A filled value that's in `stored` is set
// from now on.
pub fn Fills.follow_backfill<Stored: Key + Owned + Copy>(
  edit self,
  transition: Transition<Stored>,
  unknown: [Text],
  blank: [Text],
  stored: Fields,
) {
  @unsettled_by = none
  @waiting.retain(fill => fill.debt.lost_at is not none or not fill.debt.is_shown_in(stored))
  if transition.after == transition.before { return }
  @note(transition, blank, may_replace: false)
  @review(transition, is_migration: false)
  if @is_touched { @look_ahead(transition, unknown, is_restart: false) }
}

pub fn Fills.follow_migration<Stored: Key + Owned + Copy>(
  edit self,
  transition: Transition<Stored>,
  unset: [Text],
  migration: Migration<Stored>,
) {
  is_restart = @unsettled_by.take() == migration.name
  if transition.after == transition.before { return }
  @note(transition, unset, may_replace: not is_restart)
  @review(transition, is_migration: true)
  if is_restart { @look_ahead(transition, unset, is_restart: true) }
  if transition.readers_of(unset).is_empty() { return }

  @is_touched = true
  again = migration.migrate(transition.after) catch _ { return }
  if again != transition.after { @unsettled_by = migration.name }
}

// Notes each value that a step gave to one of these fields, unless it only shows because an earlier
// one was erased. `may_replace` says that the earlier one is then no longer owed.
fn Fills.note<Stored: Owned>(
  edit self,
  transition: Transition<Stored>,
  fields: [Text],
  may_replace: Bool,
) {
  var noted = List<Fill>()
  for reader in transition.readers_of(fields) {
    version = transition.versions[reader]
    now = transition.view_after(reader) else continue
    was = view_of(version, transition.before)
    is_sure = was is some(view) and is_rest_alike(version.fields, fields, view, now)
    for field in fields.filter(field => version.fields.has(field)) {
      value = now.get(field) else continue
      var fill = Fill { debt: Debt { owed: Change { field, value }, reader }, is_sure }
      if was is some(view) { fill.unfilled = view.get(field) }
      if fill.unfilled == value { continue }
      if @waiting.find_where(own => own.is_like(fill)) is some(at) {
        if @waiting[at].unfilled == value or @waiting[at].debt == fill.debt { continue }
        fill.unfilled = @waiting[at].unfilled
        if may_replace { _ = @waiting.remove(at) }
      }

      noted.push(fill)
    }
  }

  // One version that saw the field being filled in speaks for the others.
  for fill in noted {
    is_sure = noted.any(own => own.is_sure and own.debt.owed.field == fill.debt.owed.field)
    @waiting.push_unique(Fill { ..fill, is_sure })
  }
}

// Whether two views agree on the known fields, apart from these. If not, a change in these may only
// follow from another field's having been put right.
fn is_rest_alike(known: [Text], fields: [Text], was: Fields, now: Fields) -> Bool {
  known.all(field => fields.has(field) or was.get(field) == now.get(field))
}

// Whether two debts differ in no more than their values.
fn Fill.is_like(self, other: Fill) -> Bool {
  @debt.reader == other.debt.reader
    and @debt.owed.field == other.debt.owed.field
    and @debt.lost_at == other.debt.lost_at
}

// Sees what a step did to each value. An update or a backfill may change what may be a default.
fn Fills.review<Stored: Owned + Copy>(
  edit self,
  transition: Transition<Stored>,
  is_migration: Bool,
) {
  for reader in Set.of(@waiting.filter_map(fill => fill.debt.reader)) {
    view = transition.view_after(reader) else {
      @review_refused(transition, reader)
      continue
    }

    for edit fill in @waiting { fill.debt.compare(reader, view, transition.step()) }
  }

  @waiting.retain(fill => fill.is_sure or is_migration or fill.debt.lost_at != transition.step())
}

// While a reader refuses the record, a step is judged by what it will read when it next runs.
// Otherwise the migration that makes the record readable again would get the blame.
fn Fills.review_refused<Stored: Owned + Copy>(
  edit self,
  transition: Transition<Stored>,
  reader: Int,
) {
  now = transition.foresee(reader, transition.after) else return
  was = transition.foresee(reader, transition.before)
  for edit fill in @waiting {
    was_there = if was is some(view) { fill.debt.is_shown_in(view) } else { true }
    if fill.debt.reader == reader and was_there and not fill.debt.is_shown_in(now) {
      fill.debt.mark(is_there: false, step: transition.step())
    }
  }
}

// A version may only be able to read a filled value after a further migration. So a step that has
// no reason to change these fields is also judged by what each version will find in them.
fn Fills.look_ahead<Stored: Owned + Copy>(
  edit self,
  transition: Transition<Stored>,
  fields: [Text],
  is_restart: Bool,
) {
  for reader in transition.readers_of(fields) {
    was = transition.foresee(reader, transition.before) else continue
    now = transition.foresee(reader, transition.after) else continue
    known = transition.versions[reader].fields
    may_follow = not is_restart and not is_rest_alike(known, fields, was, now)
    for field in known.filter(field => fields.has(field)) {
      value = was.get(field) else continue
      if now.get(field) == value or (may_follow and now.has(field)) { continue }
      fill = Fill {
        debt: Debt { owed: Change { field, value }, reader, lost_at: transition.step() },
      }

      if not @waiting.any(own => own.is_like(fill)) { @waiting.push(fill) }
    }
  }
}

// Stops following the values of the versions that have now met the record, and returns those that
// were lost.
pub fn Fills.take_lost(edit self, views: Views) -> List<Fault> {
  claim every fill in old @waiting {
    if fill.is_missed_in(views) { fill.debt.is_among(result) }
  }

  due = @waiting.filter_map(fill => fill.debt.fault_in(views))
  @waiting.retain(fill => not fill.debt.is_due(views))

  // A loss that was only foreseen may not have come about.
  due.filter(fault => fault.loss.found != fault.loss.expected)
}
