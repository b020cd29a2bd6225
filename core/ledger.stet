// Remembers what each field of one record was last set to, so that a migration can be judged. The
// views from before its step won't do, since other versions may run after it.

import ./debt { Debt, Fault, lost_at_among, take_lost }
import ./survival { Change, Fields, Loss }
import ./transition { Transition }
import ./version { Version, Views, view_of }

// A field that has been set.
pub data Entry {
  // Its right value, which counts as lost while no version in the plan can read it.
  debt: Debt,
  // What readers found instead, each time that one saw the value lost in storing.
  remains: List<Text?> = [],
}

// Whether a reader has seen the value lost in storing, so that no later step is blamed for that.
pub fn Entry.is_written_off(self) -> Bool { not @remains.is_empty() }

pub type Ledger {
  // Most steps change one at most, so chains share the rest.
  pub readonly entries: List<Frozen<Entry>>,
  // The values that a migration took from a version which is yet to meet the record.
  pub readonly spoiled: List<Debt> = [],
}
  claim every debt in @spoiled { debt.lost_at is not none }

fn entry_for(owed: Change) -> Frozen<Entry> { Frozen.of(Entry { debt: Debt { owed } }) }

pub fn Ledger.of(written: [Change]) -> Ledger {
  Ledger { entries: written.map(right => entry_for(right)) }
}

pub fn Ledger.set(edit self, right: Change) {
  @spoiled.retain(debt => debt.owed.field != right.field)
  @put(right)
}

fn Ledger.put(edit self, right: Change) {
  at = @entries.find_where(entry => entry.debt.owed.field == right.field)
    else return @entries.push(entry_for(right))
  @entries[at] = entry_for(right)
}

// What a backfill stores is the right value of each field that had none, or had lost it, unless
// the chain has already failed over that field.
pub fn Ledger.backfill(edit self, stored: [Change], failed: [Text]) {
  for right in stored {
    if failed.has(right.field) { continue }
    if not @entries.any(
      entry => entry.debt.owed.field == right.field and not entry.is_written_off()
    ) {
      @put(right)
    }
  }
}

// Adds the values that a backfill at this step left out, and that no view from before it showed.
pub fn Ledger.add_left_out(self, edit left_out: List<Debt>, known: [Text], step: Size) {
  for entry in @entries {
    field = entry.debt.owed.field
    if entry.is_written_off() or known.has(field) or left_out.any(own => own.owed.field == field) {
      continue
    }

    left_out.push(Debt { ..entry.debt, lost_at: entry.debt.lost_at else step })
  }
}

// Notes a loss in storing. One that only changed a misreading to another leaves the value as it
// was.
pub fn Ledger.write_off(edit self, loss: Loss) {
  for edit entry in @entries {
    if entry.debt.owed.field == loss.field
        and (entry.is_written_off() or entry.debt.owed.value == loss.expected) {
      entry.edit_value(own => own.remains.push_unique(loss.found))
    }
  }
}

// Notes what an update left in a lost value's place for each reader that saw it change. One that
// was misreading may have been heard before the one that showed the loss.
pub fn Ledger.note_remains(edit self, before: Views, after: Views) {
  for edit entry in @entries {
    if not entry.is_written_off() { continue }
    for reader, view in after {
      found = view.get(entry.debt.owed.field)
      if found != before[reader].get(entry.debt.owed.field) {
        entry.edit_value(own => own.remains.push_unique(found))
      }
    }
  }
}

// The steps that will be blamed for a loss, once a version comes that sees it.
pub fn Ledger.blamed_steps(self) -> List<Size> {
  @entries.filter_map(entry => entry.debt.lost_at) + @spoiled.filter_map(debt => debt.lost_at)
}

// Stops following the lost values of the fields that the chain has failed over, since only a
// value's first change is a finding.
pub fn Ledger.forget_losses(edit self, failed: [Text]) {
  @entries.retain(entry => not (entry.is_written_off() and failed.has(entry.debt.owed.field)))
}

// Notes each value that a migration's step took from a version that runs in this phase or later.
pub fn Ledger.note_spoiled<Stored: Key + Owned>(edit self, transition: Transition<Stored>) {
  proved require transition.has_true_views()
  claim every reader in 0..transition.versions.size {
    if transition.schedule.can_come_next(reader, transition.phase) {
      @has_noted(transition, reader)
    }
  }

  if transition.after == transition.before { return }
  readers = transition.schedule.versions_from(transition.phase)
  for at, reader in readers {
    invariant every done in readers[..at] { @has_noted(transition, done) }

    @note_taken_from(reader, transition)
  }
}

fn Ledger.note_taken_from<Stored: Owned>(edit self, reader: Int, transition: Transition<Stored>) {
  proved require transition.has_true_views()
  claim @has_noted(transition, reader) and every debt in old @spoiled { @spoiled.has(debt) }

  taken = taken_from(reader, @entries, transition)
  @spoiled.append(taken.map(owed => Debt { owed, reader, lost_at: transition.step() }))
}

// Each right value that the step took from this version is among the spoiled ones.
pub spec fn Ledger.has_noted<Stored: Owned>(
  self,
  transition: Transition<Stored>,
  reader: Int,
) -> Bool {
  every entry in @entries {
    if transition.takes_from(reader, entry.debt.owed) {
      any debt in @spoiled {
        debt.owed == entry.debt.owed and debt.reader == reader and debt.lost_at == transition.step()
      }
    }
  }
}

// The values that this version was owed and read before the step, and doesn't now.
fn taken_from<Stored: Owned>(
  reader: Int,
  entries: [Frozen<Entry>],
  transition: Transition<Stored>,
) -> List<Change> {
  proved require transition.has_true_views()
  claim every entry in entries {
    if transition.takes_from(reader, entry.debt.owed) { result.has(entry.debt.owed) }
  }

  // Each of them really was taken.
  claim every owed in result { transition.takes_from(reader, owed) }

  version = transition.versions[reader]
  was = view_of(version, transition.before) else return []
  now = transition.view_after(reader)
  entries.filter_map(entry => {
    field = entry.debt.owed.field
    value = was.get(field)
    if not version.fields.has(field) or not entry.protects(value) { return none }
    if now is some(view) and entry.is_kept(value, view) { return none }
    Change { field, value }
  })
}

// What a loss left in the value's place has to survive in turn, unless it left nothing.
fn Entry.protects(self, value: Str?) -> Bool {
  value == @debt.owed.value or (value is not none and @remains.any(left => left == value))
}

// Whether a reader that was owed this value still has it, or else has the right one.
fn Entry.is_kept(self, owed: Str?, view: Fields) -> Bool {
  found = view.get(@debt.owed.field)
  found == owed or found == @debt.owed.value
}

// Sees which values a step has destroyed or mended, though no reader may be running to tell.
pub fn Ledger.review<Stored: Owned + Copy>(edit self, transition: Transition<Stored>) {
  claim @entries.size == (old @entries).size and every at, entry in old @entries {
    @entries[at].debt.owed == entry.debt.owed
      and @entries[at].is_written_off() == entry.is_written_off()
  }

  @spoiled.retain(debt => {
    reader = debt.reader else panic("each was taken from one version")
    view = transition.view_after(reader) else return true
    not @entries.any(entry => {
      entry.debt.owed.field == debt.owed.field and entry.is_kept(debt.owed.value, view)
    })
  })

  for edit entry in @entries {
    was_there = entry.debt.lost_at is none
    is_there = entry.is_there_after(transition)
    if is_there != was_there {
      entry.edit_value(own => own.debt.mark(is_there, transition.step()))
    }
  }
}

fn Entry.is_there_after<Stored: Owned + Copy>(self, transition: Transition<Stored>) -> Bool {
  // Asking the views first nearly always saves reading the record again.
  is_shown = transition.views.any((reader, view) => {
    @debt.is_shown_in(view) and transition.versions[reader].fields.has(@debt.owed.field)
  })

  if is_shown { return true }
  if @debt.lost_at is none { return transition.has_survived(@debt.owed) }
  transition.has_come_back(@debt.owed)
}

// Removes and returns what was taken from the versions that have now met the record.
pub fn Ledger.take_spoiled(edit self, views: Views) -> List<Fault> {
  take_lost(edit @spoiled, views)
}

// What the next readers get wrong in a record that was just migrated, apart from the spoiled
// values.
pub fn Ledger.other_faults<Stored: Owned>(
  self,
  transition: Transition<Stored>,
  left_out: [Debt],
) -> List<Fault> {
  claim every reader, view in transition.views {
    @is_covered(transition.versions, reader, view, result)
  }

  var faults = List<Fault>()
  for reader, view in transition.views {
    known = transition.versions[reader].fields
    faults.append(@faults_of(reader, known, view, left_out, transition.next_read()))
  }

  faults
}

// The same, for a reader that knows these fields. The read is to blame if no earlier step is.
fn Ledger.faults_of(
  self,
  reader: Int,
  known: [Text],
  view: Fields,
  left_out: [Debt],
  read_at: Size,
) -> List<Fault> {
  @entries.filter_map(entry => {
    owed = entry.debt.owed
    if not known.has(owed.field) or entry.debt.is_shown_in(view) { return none }
    is_spoiled = @spoiled.any(debt => debt.reader == reader and debt.owed == owed)
    if is_spoiled or entry.is_written_off() { return none }
    left_out_at = lost_at_among(left_out, owed.field)
    Fault.of(owed, reader, view, lost_at: left_out_at else entry.debt.lost_at else read_at)
  })
}

// Each value that this reader gets wrong is among the faults or the spoiled ones, unless it was
// already written off.
pub spec fn Ledger.is_covered<Stored: Owned>(
  self,
  versions: [Version<Stored>],
  reader: Int,
  view: Fields,
  faults: [Fault],
) -> Bool {
  version = versions.get(reader) else return false
  every entry in @entries {
    entry.is_written_off()
      or not version.fields.has(entry.debt.owed.field)
      or view.get(entry.debt.owed.field) == entry.debt.owed.value
      or (any fault in faults { fault.reader == reader and fault.is_of(entry.debt.owed) })
      or any debt in @spoiled { debt.reader == reader and debt.owed == entry.debt.owed }
  }
}
