// Tells a value that's only misread from one that's gone, by asking the versions further on.

import ./schedule { Schedule }
import ./survival { Change, Fields }
import ./version { Version, migration_of, read_known, reads_as, shows, view_of }

// Whether a version that runs in this phase or later reads the right value from this record.
pub fn is_readable<Stored: Owned>(
  versions: [Version<Stored>],
  schedule: Schedule,
  right: Change,
  record: Stored,
  phase: Int,
) -> Bool {
  claim if result {
    any version in versions { shows(version, record, right) }
  } else {
    is_missed_by_all(versions, schedule, right, record, phase)
  }

  schedule.versions_from(phase).any(reader => reads_as(versions[reader], record, right))
}

// The same, but it may take the backfills and migrations ahead to bring the record into a form that
// can be read. Each migration is taken once, so that what a restart loses is blamed on the restart.
pub fn will_be_readable<Stored: Owned + Copy>(
  versions: [Version<Stored>],
  schedule: Schedule,
  right: Change,
  record: Stored,
  phase: Int,
) -> Bool {
  claim result or is_missed_by_all(versions, schedule, right, record, phase)
  claim if result and schedule.phases.get(phase) is some(own) and own.rewrite is none {
    any version in versions { shows(version, record, right) }
  }

  if is_readable(versions, schedule, right, record, phase) { return true }
  rewrite = schedule.phases[phase].rewrite else return false
  turn = rewrite.turn()
  version = versions[turn.version]
  if rewrite is :backfill(_) and not version.fields.has(right.field) { return false }
  rewritten = match rewrite {
    :backfill(_) => version.write(read_known(version, record)) catch _ { return false }
    :migration(_, _) => migration_of(version).migrate(record) catch _ { return false }
    :restart(_) => copy record
  }

  // allow(may-not-terminate): a rewrite always leads to a later phase.
  will_be_readable(versions, schedule, right, rewritten, turn.phase)
}

// Whether some version in the plan can still get the right value, once a step has made the second
// record from the first. One that has stopped may show no value just because it no longer finds the
// field, so its word doesn't count against a version that saw the step fill the field in.
pub fn has_survived<Stored: Owned + Copy>(
  versions: [Version<Stored>],
  schedule: Schedule,
  right: Change,
  before: Stored,
  after: Stored,
  phase: Int,
) -> Bool {
  claim result or is_missed_by_all(versions, schedule, right, after, phase)
  claim if is_gone(versions, schedule, right, before, after, phase) { not result }

  (is_readable(versions, schedule, right, after, 0)
      and not shows_stray_value(versions, schedule, right, before, after))
    or will_be_readable(versions, schedule, right, after, phase)
}

// Whether a version in the plan rightly shows no value in the first record, and shows one in the
// second.
fn shows_stray_value<Stored: Owned>(
  versions: [Version<Stored>],
  schedule: Schedule,
  right: Change,
  before: Stored,
  after: Stored,
) -> Bool {
  right.value is none and schedule.versions_from(0).any(reader => {
    reads_as(versions[reader], before, right)
      and view_of(versions[reader], after) is some(now)
      and now.has(right.field)
  })
}

// Whether a step brought back a value that was gone. A stopped version that showed no value all
// along doesn't say so.
pub fn has_come_back<Stored: Owned + Copy>(
  versions: [Version<Stored>],
  schedule: Schedule,
  right: Change,
  before: Stored,
  after: Stored,
  phase: Int,
) -> Bool {
  is_news = schedule.versions_from(0).any(reader => {
    reads_as(versions[reader], after, right) and not reads_as(versions[reader], before, right)
  })

  (is_news and not shows_stray_value(versions, schedule, right, before, after))
    or will_be_readable(versions, schedule, right, after, phase)
}

// What a version will read in this record when it next runs, after the migrations before that. The
// backfills are left out, since each answers for itself. It's none if the record is refused.
pub fn foresee<Stored: Owned + Copy>(
  versions: [Version<Stored>],
  schedule: Schedule,
  reader: Int,
  record: Stored,
  from: Int,
) -> Fields? {
  var migrated = copy record, phase = from
  while not schedule.phases[phase].turns.any(turn => turn.version == reader) {
    rewrite = try schedule.phases[phase].rewrite
    if rewrite is :migration(turn, _) {
      migrated = migration_of(versions[turn.version]).migrate(migrated) catch _ { return none }
    }

    phase = rewrite.turn().phase
  }

  view_of(versions[reader], migrated)
}

// Whether each version in the whole plan that knows this field reads it alike in both records, or
// refuses both.
pub fn is_same_to_all<Stored: Owned>(
  versions: [Version<Stored>],
  schedule: Schedule,
  field: Str,
  before: Stored,
  after: Stored,
) -> Bool {
  schedule.versions_from(0).all(reader => {
    version = versions[reader]
    if not version.fields.has(field) { return true }
    was = view_of(version, before)
    now = view_of(version, after)
    (was is none) == (now is none) and was?.get(field) == now?.get(field)
  })
}

// No version that could come next reads the right value.
pub spec fn is_missed_by_all<Stored: Owned>(
  versions: [Version<Stored>],
  schedule: Schedule,
  right: Change,
  record: Stored,
  phase: Int,
) -> Bool {
  every reader, version in versions {
    if schedule.can_come_next(reader, phase) { not shows(version, record, right) }
  }
}

// A version that could come next knows the field, and none from there on gets its right value. Nor
// does one that has stopped, unless it shows no value in a field that the step filled in.
pub spec fn is_gone<Stored: Owned + Copy>(
  versions: [Version<Stored>],
  schedule: Schedule,
  right: Change,
  before: Stored,
  after: Stored,
  phase: Int,
) -> Bool {
  (not is_readable(versions, schedule, right, after, 0)
      or shows_stray_value(versions, schedule, right, before, after))
    and not will_be_readable(versions, schedule, right, after, phase)
    and any reader, version in versions {
      schedule.can_come_next(reader, phase) and version.fields.has(right.field)
    }
}

// A version that could come next reads the right value from the first record, and not from the
// second.
pub spec fn is_taken<Stored: Owned>(
  versions: [Version<Stored>],
  schedule: Schedule,
  right: Change,
  before: Stored,
  after: Stored,
  phase: Int,
) -> Bool {
  any reader, version in versions {
    schedule.can_come_next(reader, phase)
      and shows(version, before, right)
      and not shows(version, after, right)
  }
}
