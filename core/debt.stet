// A value that a record owes to its readers, and the step that lost it.

import ./survival { Change, Fields, Loss }
import ./version { Views }

pub data Debt {
  owed: Change,
  // The position of the one version that it's owed to, or none if it's owed to all that know the
  // field.
  reader: Int? = none,
  // The step since which it can't be read. That step is blamed once a reader meets the record.
  lost_at: Size? = none,
}

// A loss that the version at position `reader` has just seen. It's never kept, but is reported at
// once. For a misreading, `lost_at` is the read that follows the chain's last step.
pub data Fault { reader: Int, loss: Loss, lost_at: Size }

pub fn Fault.of(owed: Change, reader: Int, view: Fields, lost_at: Size) -> Fault {
  loss = Loss { field: owed.field, expected: owed.value, found: view.get(owed.field) }
  Fault { reader, loss, lost_at }
}

pub spec fn Fault.is_of(self, owed: Change) -> Bool {
  @loss.field == owed.field and @loss.expected == owed.value
}

pub fn Debt.is_shown_in(self, view: Fields) -> Bool { view.get(@owed.field) == @owed.value }

// Notes whether the value is there after this step. The first step to lose it keeps the blame,
// unless it comes back.
pub fn Debt.mark(edit self, is_there: Bool, step: Size) {
  @lost_at = if is_there { none } else { @lost_at else step }
}

// Goes by what a version reads after this step, if the value is owed to that version.
pub fn Debt.compare(edit self, reader: Int, view: Fields, step: Size) {
  if @reader == reader { @mark(@is_shown_in(view), step) }
}

// Whether the version that it's owed to has now met the record.
pub fn Debt.is_due(self, views: Views) -> Bool { @reader is some(reader) and views.has(reader) }

// What to report, if it's due and a step has lost it.
pub fn Debt.fault_in(self, views: Views) -> Fault? {
  reader = try @reader
  Fault.of(@owed, reader, try views.get(reader), try @lost_at)
}

pub spec fn Debt.is_among(self, faults: [Fault]) -> Bool {
  any fault in faults {
    fault.is_of(@owed) and fault.reader == @reader and fault.lost_at == @lost_at
  }
}

// The step that lost this field's value, if it's among these debts.
pub fn lost_at_among(debts: [Debt], field: Str) -> Size? {
  debts.first_where(debt => debt.owed.field == field)?.lost_at
}

// Removes the debts that are due and lost, and returns a fault for each.
pub fn take_lost(edit debts: List<Debt>, views: Views) -> List<Fault> {
  claim every debt in old debts {
    if debt.is_due(views) and debt.lost_at is not none { debt.is_among(result) }
  }

  faults = debts.filter_map(debt => debt.fault_in(views))
  debts.retain(debt => debt.lost_at is none or not debt.is_due(views))
  faults
}
