// Follows what's filled into a field that nobody has set, until each version that would read it has
// met the record. From then on, it's owed to that version as its default is.

import ./ledger { Fault }
import ./survival { Change, Fields }
import ./transition { Transition }
import ./version { Migration, Views, view_of }

// A value that the version at position `reader` would read.
pub data Fill {
  reader: Int,
  owed: Change,
  // What that version would have shown without it.
  unfilled: Text? = none,
  // False if this may be just a default, which shows now that the rest of the record can be read.
  is_sure: Bool = true,
  // The step since which that version would read something else.
  lost_at: Size? = none,
}

// A step has changed the value, and its reader has now met the record without it.
pub spec fn Fill.is_missed_in(self, views: Views) -> Bool {
  @lost_at is not none and views.get(@reader) is some(view) and view.get(@owed.field) != @owed.value
}

pub data Fills {
  waiting: List<Fill> = [],
  // Whether a migration has changed the record while a field of a later version had never been set.
  is_touched: Bool = false,
  // The migration that made the last step, if it would change the record by running again.
  unsettled_by: Text? = none,
}

// `steady` has fields that nobody has set, and that the update had no reason to change.
pub fn Fills.follow_update<Stored: Key + Owned + Copy>(
  edit self,
  transition: Transition<Stored>,
  steady: [Text],
  change: Change,
) {
  @unsettled_by = none
  @waiting.retain(fill => fill.owed.field != change.field)
  if transition.after == transition.before { return }
  @review(transition, is_migration: false)
  if @is_touched and not steady.is_empty() { @look_ahead(transition, steady, is_restart: false) }
}

// Of the fields that nobody has set, the backfill's version doesn't know the `unknown` ones, and
// read nothing in the `blank` ones, which it may fill in. A filled value that's in `stored` is set
// from now on.
pub fn Fills.follow_backfill<Stored: Key + Owned + Copy>(
  edit self,
  transition: Transition<Stored>,
  unknown: [Text],
  blank: [Text],
  stored: Fields,
) {
  @unsettled_by = none
  @waiting.retain(
    fill => fill.lost_at is not none or stored.get(fill.owed.field) != fill.owed.value
  )
  if transition.after == transition.before { return }
  @note(transition, blank, may_replace: false)
  @review(transition, is_migration: false)
  if @is_touched { @look_ahead(transition, unknown, is_restart: false) }
}

pub fn Fills.follow_migration<Stored: Key + Owned + Copy>(
  edit self,
  transition: Transition<Stored>,
  unset: [Text],
  migration: Migration<Stored>,
) {
  is_restart = @unsettled_by.take() == migration.name
  if transition.after == transition.before { return }
  @note(transition, unset, may_replace: not is_restart)
  @review(transition, is_migration: true)
  if is_restart { @look_ahead(transition, unset, is_restart: true) }
  if transition.readers_of(unset).is_empty() { return }

  @is_touched = true
  again = migration.migrate(transition.after) catch _ { return }
  if again != transition.after { @unsettled_by = migration.name }
}

// Notes each value that a step gave to one of these fields, unless it only shows because an earlier
// one was erased. `may_replace` says that the earlier one is then no longer owed.
fn Fills.note<Stored: Owned>(
  edit self,
  transition: Transition<Stored>,
  fields: [Text],
  may_replace: Bool,
) {
  var noted = List<Fill>()
  for reader in transition.readers_of(fields) {
    version = transition.versions[reader]
    now = transition.view_after(reader) else continue
    was = view_of(version, transition.before)
    is_sure = was is some(view) and is_rest_alike(version.fields, fields, view, now)
    for field in fields.filter(field => version.fields.has(field)) {
      value = now.get(field) else continue
      var fill = Fill { reader, owed: Change { field, value }, is_sure }
      if was is some(view) { fill.unfilled = view.get(field) }
      if fill.unfilled == value { continue }
      if @waiting.find_where(own => own.is_like(fill) and own.lost_at is none) is some(at) {
        if @waiting[at].unfilled == value or @waiting[at].owed == fill.owed { continue }
        fill.unfilled = @waiting[at].unfilled
        if may_replace { _ = @waiting.remove(at) }
      }

      noted.push(fill)
    }
  }

  // One version that saw the field being filled in speaks for the others.
  for fill in noted {
    is_sure = noted.any(own => own.is_sure and own.owed.field == fill.owed.field)
    @waiting.push_unique(Fill { ..fill, is_sure })
  }
}

// Whether two views agree on the known fields, apart from these. If not, a change in these may only
// follow from another field's having been put right.
fn is_rest_alike(known: [Text], fields: [Text], was: Fields, now: Fields) -> Bool {
  known.all(field => fields.has(field) or was.get(field) == now.get(field))
}

fn Fill.is_like(self, other: Fill) -> Bool {
  @reader == other.reader and @owed.field == other.owed.field
}

// Sees what a step did to each value. An update or a backfill may change what may be a default.
fn Fills.review<Stored: Owned + Copy>(
  edit self,
  transition: Transition<Stored>,
  is_migration: Bool,
) {
  for reader in Set.of(@waiting.map(fill => fill.reader)) {
    view = transition.view_after(reader) else {
      @review_refused(transition, reader)
      continue
    }

    for edit fill in @waiting {
      if fill.reader != reader { continue }
      is_intact = view.get(fill.owed.field) == fill.owed.value
      fill.lost_at = if is_intact { none } else { fill.lost_at else transition.step() }
    }
  }

  @waiting.retain(fill => fill.is_sure or is_migration or fill.lost_at != transition.step())
}

// While a reader refuses the record, a step is judged by what it will read when it next runs.
// Otherwise the migration that makes the record readable again would get the blame.
fn Fills.review_refused<Stored: Owned + Copy>(
  edit self,
  transition: Transition<Stored>,
  reader: Int,
) {
  now = transition.foresee(reader, transition.after) else return
  was = transition.foresee(reader, transition.before)
  for edit fill in @waiting {
    field = fill.owed.field
    was_intact = was is none or was?.get(field) == fill.owed.value
    is_changed = was_intact and now.get(field) != fill.owed.value
    if fill.reader == reader and is_changed { fill.lost_at = fill.lost_at else transition.step() }
  }
}

// A version may only be able to read a filled value after a further migration. So a step that has
// no reason to change these fields is also judged by what each version will find in them.
fn Fills.look_ahead<Stored: Owned + Copy>(
  edit self,
  transition: Transition<Stored>,
  fields: [Text],
  is_restart: Bool,
) {
  for reader in transition.readers_of(fields) {
    was = transition.foresee(reader, transition.before) else continue
    now = transition.foresee(reader, transition.after) else continue
    known = transition.versions[reader].fields
    may_follow = not is_restart and not is_rest_alike(known, fields, was, now)
    for field in known.filter(field => fields.has(field)) {
      value = was.get(field) else continue
      if now.get(field) == value or (may_follow and now.has(field)) { continue }
      fill = Fill { reader, owed: Change { field, value }, lost_at: transition.step() }
      if not @waiting.any(own => own.is_like(fill) and own.lost_at == fill.lost_at) {
        @waiting.push(fill)
      }
    }
  }
}

// Stops following the values of the versions that have now met the record, and returns those that
// were lost.
pub fn Fills.take_lost(edit self, views: Views) -> List<Fault> {
  claim every fill in old @waiting {
    if fill.is_missed_in(views) {
      any fault in result { fault.owed == fill.owed and fault.step == fill.lost_at }
    }
  }

  lost = @waiting.filter_map(fill => {
    view = try views.get(fill.reader)
    if view.get(fill.owed.field) == fill.owed.value { return none }
    Fault { reader: fill.reader, owed: fill.owed, step: try fill.lost_at }
  })

  @waiting.retain(fill => not views.has(fill.reader))
  lost
}
