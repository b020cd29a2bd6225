// A reader may show its own default for a field that was never set. That default then has to
// survive for that reader, though another may show a different one.

import ./debt { Debt }
import ./survival { Change, Fields }
import ./transition { Transition }

pub data Defaults {
  // The fields of one record that no step has set, cleared or changed.
  unset: List<Text>,
  // The defaults that versions have shown for them.
  shown: List<Debt> = [],
}

// Remembers the defaults in one version's view.
pub fn Defaults.note(edit self, reader: Int, view: Fields) {
  for field in @unset {
    value = view.get(field) else continue
    @shown.push_unique(Debt { owed: Change { field, value }, reader })
  }
}

// Once an update has targeted a field, no default is owed for it.
pub fn Defaults.forget(edit self, field: Str) {
  @unset.retain(other => other != field)
  @shown.retain(default => default.owed.field != field)
}

// Sees what a step did to each default. Its reader may not be running, but it may come back.
pub fn Defaults.review<Stored: Owned>(edit self, transition: Transition<Stored>) {
  for reader in Set.of(@shown.filter_map(default => default.reader)) {
    view = transition.view_after(reader) else continue
    for edit default in @shown { default.compare(reader, view, transition.step()) }
  }
}

// Whether a field was never set, and is still the same for each version that showed a default.
pub fn Defaults.is_untouched(self, field: Str) -> Bool {
  @unset.has(field)
    and @shown.all(default => default.owed.field != field or default.lost_at is none)
}
