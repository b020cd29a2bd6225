// A reader may show its own default for a field that was never set. That default then has to
// survive for that reader, though another may show a different one.

import ./debt { Debt, Fault, take_lost }
import ./survival { Change, Fields }
import ./transition { Transition }
import ./version { Views }

pub type Defaults {
  // The fields of one record that no step has set, cleared or changed.
  pub readonly unset: List<Text>,
  // The defaults that versions have shown for them.
  pub readonly shown: List<Debt> = [],
}

pub fn Defaults.new(take unset: List<Text>) -> Defaults { Defaults { unset } }

// Remembers the defaults in one version's view.
pub fn Defaults.note(edit self, reader: Int, view: Fields) {
  for field in @unset {
    value = view.get(field) else continue
    @shown.push_unique(Debt { owed: Change { field, value }, reader })
  }
}

// A step has given this field a value, so what a version shows in it from now on isn't a default.
pub fn Defaults.mark_set(edit self, field: Str) { @unset.retain(other => other != field) }

// Once an update has targeted a field, no default is owed for it.
pub fn Defaults.forget(edit self, field: Str) {
  @mark_set(field)
  @shown.retain(default => default.owed.field != field)
}

// The unset fields that a version knows, and reads nothing in.
pub fn Defaults.blank_in(self, view: Fields, known: [Text]) -> List<Text> {
  @unset.filter(field => known.has(field) and not view.has(field))
}

// A backfill sets the fields that its version knows, apart from the blank ones.
pub fn Defaults.follow_backfill<Stored: Owned>(
  edit self,
  transition: Transition<Stored>,
  known: [Text],
  blank: [Text],
  before: Views,
) {
  // In a field that it drops, what looked like a default may have been in the record. So even a
  // version that stops here is asked whether it still shows it.
  @unset.retain(field => not known.has(field))
  for reader, view in before { @note(reader, view) }
  @unset.extend(blank)
  @review(transition)
}

// Sees what a step did to each default. Its reader may not be running, but it may come back.
pub fn Defaults.review<Stored: Owned>(edit self, transition: Transition<Stored>) {
  for reader in Set.of(@shown.filter_map(default => default.reader)) {
    view = transition.view_after(reader) else continue
    for edit default in @shown { default.compare(reader, view, transition.step()) }
  }
}

// Whether a field was never set, and is still the same for each version that showed a default.
pub fn Defaults.is_untouched(self, field: Str) -> Bool {
  @unset.has(field)
    and @shown.all(default => default.owed.field != field or default.lost_at is none)
}

// Stops following the defaults that these readers showed earlier and no longer do, and returns
// them.
pub fn Defaults.take_lost(edit self, views: Views) -> List<Fault> { take_lost(edit @shown, views) }
