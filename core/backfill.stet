// Works out what a backfill owes. It's a write of what its version read, but that version may have
// misread some fields, and may not know others.

part of account

// What a backfill is held to.
pub data Backfill {
  // The values that its readers should find.
  targets: List<Change>,
  // Of the values that its version misread, those that can still be read, and those that can't.
  intact: List<Change>,
  destroyed: List<Change>,
}

// `author` is the position of the backfill's version, and `before` has the views that it found.
pub fn Account.follow_backfill<Stored: Key + Owned + Copy>(
  edit self,
  transition: Transition<Stored>,
  author: Int,
  before: Views,
) -> Backfill {
  claim identical(@failed, old @failed) and every right in @misread { (old @misread).has(right) }
  claim every right in old @misread {
    if is_misread_in(before[author], transition.versions[author].fields, right) {
      result.destroyed.has(right) or transition.will_be_readable(right)
    }
  }

  claim every right in result.destroyed {
    transition.versions[author].fields.has(right.field)
      and transition.is_missed_by_all(right, transition.after, transition.phase)
  }

  known = transition.versions[author].fields
  own_view = before[author]
  blank = @defaults.blank_in(own_view, known)
  @fills.follow_backfill(transition, @unset_except(known), blank, own_view)
  @defaults.follow_backfill(transition, known, blank, before)

  right_views = @put_right(before)
  destroyed = @take_destroyed(transition, known, own_view)
  stored = set_all(@stored_fields(known, destroyed), right_views[author])
  @note_left_out(transition, known, right_views)
  if edit @ledger is some(ledger) {
    ledger.backfill(stored, @failed)
    ledger.review(transition)
  }

  Backfill {
    targets: stored + @left_out.map(debt => debt.owed),
    intact: @misread.filter(right => is_misread_in(own_view, known, right)),
    destroyed,
  }
}

fn is_misread_in(view: Fields, known: [Text], right: Change) -> Bool {
  known.has(right.field) and view.get(right.field) != right.value
}

// The views as they would be if nothing were misread.
fn Account.put_right(self, take views: Views) -> Views {
  for right in @misread {
    for _, edit view in views {
      view.edit_value(own => set_field(edit own, right.field, right.value))
    }
  }

  views
}

// What the backfill's version misread is lost here, unless a version from here on can still read
// it. Only the fields that it has stored unharmed stay in `misread`.
fn Account.take_destroyed<Stored: Owned + Copy>(
  edit self,
  transition: Transition<Stored>,
  known: [Text],
  own_view: Fields,
) -> List<Change> {
  destroyed = @misread.filter(right => {
    is_misread_in(own_view, known, right) and not transition.will_be_readable(right)
  })

  @misread.retain(right => known.has(right.field) and not names(destroyed, right.field))
  destroyed
}

// The known fields whose right values the backfill should have stored.
fn Account.stored_fields(self, known: [Text], destroyed: [Change]) -> List<Text> {
  known.filter(field => not @defaults.unset.has(field) and not names(destroyed, field))
}

fn names(changes: [Change], field: Str) -> Bool { changes.any(change => change.field == field) }

// Starts to follow the values of the fields that the backfill's version doesn't know.
fn Account.note_left_out<Stored: Owned>(
  edit self,
  transition: Transition<Stored>,
  known: [Text],
  right_views: Views,
) {
  for owed in seen_by_others(transition, known, right_views) {
    if @defaults.is_untouched(owed.field) { continue }
    @left_out.push(Debt { owed, lost_at: transition.step() })
  }

  if @ledger is some(ledger) {
    ledger.add_left_out(edit @left_out, known, transition.step())
  }
}

// What other versions saw of the fields that aren't known. Having no value counts too, since a
// later version may show its default in place of a field that was cleared.
fn seen_by_others<Stored: Owned>(
  transition: Transition<Stored>,
  known: [Text],
  views: Views,
) -> List<Change> {
  var seen = Map<Text, List<(Int, Change)>>()
  for reader, view in views {
    for field in transition.versions[reader].fields {
      if known.has(field) { continue }
      seen.get_or_insert(field, []).push((reader, Change { field, value: view.get(field) }))
    }
  }

  // Where they differ, a value that the backfill took away goes before one that may be a default,
  // and otherwise the oldest version's does.
  seen.map((_, sightings) => {
    if sightings.all(own => own.1 == sightings[0].1) { return sightings[0].1 }
    ranked = sightings.sorted_by(((reader, change)) => {
      (
        change.value is none,
        reads_as(transition.versions[reader], transition.after, change),
        reader,
      )
    })

    ranked[0].1
  })
}
