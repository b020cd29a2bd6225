// Remembers what each field of one record was last set to, so that a migration can be judged. The
// views from before its step won't do, since other versions may run after it.

import ./survival { Change, Fields, Loss }
import ./transition { Transition }
import ./version { Version, Views, shows, view_of }

// A field that has been set.
pub data Entry {
  right: Change,
  // What readers found instead, each time that the value was lost in storing.
  remains: List<Text?> = [],
  // The step since which no version in the plan can read the value.
  gone_at: Size? = none,
}

pub fn Entry.is_lost(self) -> Bool { not @remains.is_empty() }

// A value that the version at position `reader` gets wrong, and the step that's to blame.
pub data Fault { reader: Int, owed: Change, step: Size }

// A value that a backfill left out, and the step that lost it. That's a loss once a version that
// knows it comes.
pub data Unseen { owed: Change, step: Size }

pub data Ledger {
  // Most steps change one at most, so chains share the rest.
  entries: List<Frozen<Entry>>,
  // The values that a migration took from a version which is yet to meet the record.
  spoiled: List<Fault> = [],
}

pub fn Ledger.of(written: [Change]) -> Ledger {
  Ledger { entries: written.map(right => Frozen.of(Entry { right })) }
}

pub fn Ledger.set(edit self, right: Change) {
  @spoiled.retain(fault => fault.owed.field != right.field)
  @put(right)
}

fn Ledger.put(edit self, right: Change) {
  at = @entries.find_where(entry => entry.right.field == right.field)
    else return @entries.push(Frozen.of(Entry { right }))
  @entries[at] = Frozen.of(Entry { right })
}

// What a backfill stores is the right value of each field that had none, or had lost it, unless
// the chain has already failed over that field.
pub fn Ledger.backfill(edit self, stored: [Change], failed: [Text]) {
  for right in stored {
    if failed.has(right.field) { continue }
    if not @entries.any(entry => entry.right.field == right.field and not entry.is_lost()) {
      @put(right)
    }
  }
}

// Adds the values that a backfill at this step left out, and that no view from before it showed.
pub fn Ledger.add_left_out(self, edit unseen: List<Unseen>, known: [Text], step: Size) {
  for entry in @entries {
    field = entry.right.field
    if entry.is_lost() or known.has(field) or unseen.any(own => own.owed.field == field) {
      continue
    }

    unseen.push(Unseen { owed: entry.right, step: entry.gone_at else step })
  }
}

// Notes a loss in storing. One that only changed a misreading to another leaves the value as it
// was.
pub fn Ledger.lose(edit self, loss: Loss) {
  for edit entry in @entries {
    if entry.right.field == loss.field and (entry.is_lost() or entry.right.value == loss.expected) {
      entry.edit_value(own => own.remains.push_unique(loss.found))
    }
  }
}

// Notes what an update left in a lost value's place for each reader that saw it change. One that
// was misreading may have been heard before the one that showed the loss.
pub fn Ledger.note_remains(edit self, before: Views, after: Views) {
  for edit entry in @entries {
    if not entry.is_lost() { continue }
    for reader, view in after {
      found = view.get(entry.right.field)
      if found != before[reader].get(entry.right.field) {
        entry.edit_value(own => own.remains.push_unique(found))
      }
    }
  }
}

// The steps that will be blamed for a loss, once a version comes that sees it.
pub fn Ledger.blamed_steps(self) -> List<Size> {
  @entries.filter_map(entry => entry.gone_at) + @spoiled.map(fault => fault.step)
}

// Stops following the lost values of the fields that the chain has failed over, since only a
// value's first change is a finding.
pub fn Ledger.forget_losses(edit self, failed: [Text]) {
  @entries.retain(entry => not (entry.is_lost() and failed.has(entry.right.field)))
}

// Notes each value that a migration's step took from a version that runs in this phase or later.
pub fn Ledger.note_spoiled<Stored: Key + Owned>(edit self, transition: Transition<Stored>) {
  proved require transition.has_true_views()
  claim every entry in @entries {
    if transition.is_taken(entry.right) {
      any fault in @spoiled {
        fault.owed == entry.right
          and fault.step == transition.step()
          and 0 <= fault.reader < transition.versions.size
          and transition.schedule.can_come_next(fault.reader, transition.phase)
      }
    }
  }

  if transition.after == transition.before { return }
  readers = transition.schedule.versions_from(transition.phase)
  prove every reader in 0..transition.versions.size {
    if transition.schedule.can_come_next(reader, transition.phase) { readers.has(reader) }
  }

  step = transition.step()
  faults = readers.flat_map(reader => {
    taken_from(reader, @entries, transition).map(owed => Fault { reader, owed, step })
  })

  @spoiled.append(faults)
}

// The values that this version was owed and read before the step, and doesn't now.
fn taken_from<Stored: Owned>(
  reader: Int,
  entries: [Frozen<Entry>],
  transition: Transition<Stored>,
) -> List<Change> {
  proved require transition.has_true_views()
  claim every entry in entries {
    if transition.takes_from(reader, entry.right) { result.has(entry.right) }
  }

  // Each of them really was taken.
  claim every owed in result { transition.takes_from(reader, owed) }

  version = transition.versions[reader]
  was = view_of(version, transition.before) else return []
  now = transition.view_after(reader)
  entries.filter_map(entry => {
    field = entry.right.field
    value = was.get(field)
    if not version.fields.has(field) or not entry.protects(value) { return none }
    if now is some(view) and entry.is_kept(value, view) { return none }
    Change { field, value }
  })
}

// What a loss left in the value's place has to survive in turn, unless it left nothing.
fn Entry.protects(self, value: Str?) -> Bool {
  value == @right.value or (value is not none and @remains.any(left => left == value))
}

// Whether a reader that was owed this value still has it, or else has the right one.
fn Entry.is_kept(self, owed: Str?, view: Fields) -> Bool {
  found = view.get(@right.field)
  found == owed or found == @right.value
}

// Sees which values a step has destroyed or mended, though no reader may be running to tell.
pub fn Ledger.review<Stored: Owned + Copy>(edit self, transition: Transition<Stored>) {
  claim @entries.size == (old @entries).size and every at, entry in old @entries {
    @entries[at].right == entry.right and @entries[at].is_lost() == entry.is_lost()
  }

  @spoiled.retain(fault => {
    view = transition.view_after(fault.reader) else return true
    not @entries.any(entry => {
      entry.right.field == fault.owed.field and entry.is_kept(fault.owed.value, view)
    })
  })

  for edit entry in @entries {
    field = entry.right.field

    // Asking the views first nearly always saves reading the record again.
    is_there = transition.views.any((reader, view) => {
      view.get(field) == entry.right.value and transition.versions[reader].fields.has(field)
    })
      or if entry.gone_at is none {
        transition.has_survived(entry.right)
      } else {
        transition.has_come_back(entry.right)
      }

    gone_at = if is_there { none } else { some(entry.gone_at else transition.step()) }
    if gone_at != entry.gone_at {
      entry.edit_value(own => { own.gone_at = gone_at })
    }
  }
}

// Removes and returns what was taken from the versions that have now met the record.
pub fn Ledger.take_spoiled(edit self, views: Views) -> List<Fault> {
  met = @spoiled.filter(fault => views.has(fault.reader))
  @spoiled.retain(fault => not views.has(fault.reader))
  met
}

// The same, and before them all else that those versions get wrong in a record that was just
// migrated.
pub fn Ledger.take_faults<Stored: Owned>(
  edit self,
  versions: [Version<Stored>],
  views: Views,
  unseen: [Unseen],
  read_at: Size,
) -> List<Fault> {
  claim every fault in old @spoiled {
    if views.has(fault.reader) { result.has(fault) }
  }

  claim every reader, view in views { (old self).is_covered(versions, reader, view, result) }

  var faults = List<Fault>()
  for reader, view in views {
    invariant every done, seen in views {
      _rest.has(done) or @is_covered(versions, done, seen, faults + @spoiled)
    }

    faults.append(@other_faults(reader, versions[reader].fields, view, unseen, read_at))
  }

  faults + @take_spoiled(views)
}

// The faults have each value that this reader gets wrong, unless it was already lost.
pub spec fn Ledger.is_covered<Stored: Owned>(
  self,
  versions: [Version<Stored>],
  reader: Int,
  view: Fields,
  faults: [Fault],
) -> Bool {
  version = versions.get(reader) else return false
  every entry in @entries {
    entry.is_lost()
      or not version.fields.has(entry.right.field)
      or view.get(entry.right.field) == entry.right.value
      or any fault in faults { fault.reader == reader and fault.owed == entry.right }
  }
}

// What a reader that knows these fields gets wrong, apart from what a migration took from it. The
// read is to blame if no earlier step is.
fn Ledger.other_faults(
  self,
  reader: Int,
  known: [Text],
  view: Fields,
  unseen: [Unseen],
  read_at: Size,
) -> List<Fault> {
  @entries.filter_map(entry => {
    owed = entry.right
    if not known.has(owed.field) or view.get(owed.field) == owed.value { return none }
    is_spoiled = @spoiled.any(fault => fault.reader == reader and fault.owed == owed)
    if is_spoiled or entry.is_lost() { return none }
    left_out_at = unseen.first_where(own => own.owed.field == owed.field)?.step
    Fault { reader, owed, step: left_out_at else entry.gone_at else read_at }
  })
}
