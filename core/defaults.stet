// A reader may show its own default for a field that was never set. That default then has to
// survive for that reader, though another may show a different one.

import ./survival { Change, Fields }
import ./transition { Transition }

// A default that the version at position `reader` has shown. `lost_at` is the step since which that
// version would read something else.
pub data Default { reader: Int, owed: Change, lost_at: Size? = none }

// `unset` has the fields of one record that no step has set, cleared or changed.
pub data Defaults { unset: List<Text>, shown: List<Default> = [] }

// Remembers the defaults in one version's view.
pub fn Defaults.note(edit self, reader: Int, view: Fields) {
  for field in @unset {
    value = view.get(field) else continue
    @shown.push_unique(Default { reader, owed: Change { field, value } })
  }
}

// Once an update has targeted a field, no default is owed for it.
pub fn Defaults.forget(edit self, field: Str) {
  @unset.retain(other => other != field)
  @shown.retain(default => default.owed.field != field)
}

// Sees what a step did to each default. Its reader may not be running, but it may come back.
pub fn Defaults.review<Stored: Owned>(edit self, transition: Transition<Stored>) {
  for reader in Set.of(@shown.map(default => default.reader)) {
    if transition.view_after(reader) is some(view) { @compare(reader, view, transition.step()) }
  }
}

fn Defaults.compare(edit self, reader: Int, view: Fields, step: Size) {
  for edit default in @shown {
    if default.reader != reader { continue }
    is_intact = view.get(default.owed.field) == default.owed.value
    default.lost_at = if is_intact { none } else { default.lost_at else step }
  }
}

// Whether a field was never set, and is still the same for each version that showed a default.
pub fn Defaults.is_untouched(self, field: Str) -> Bool {
  @unset.has(field)
    and @shown.all(default => default.owed.field != field or default.lost_at is none)
}
