// One step of a chain, and what the versions in the plan make of it. A value that's only misread is
// told from one that's gone by asking the versions that have stopped, or are yet to start.

import ./chain { Step }
import ./schedule { Schedule }
import ./survival { Change, Fields }
import ./version {
  Version, Views, are_views_of, is_view_of, migration_of, read_known, reads_as, shows, view_of,
}

// A step has made the record `after` from the record `before`.
pub data Transition<Stored: Owned> {
  versions: [Version<Stored>],
  schedule: read Schedule,
  // The chain so far, which ends in this step.
  steps: [Step],
  before: read Stored,
  after: read Stored,
  // The phase that the record is now in, and what the versions that could come next read from it.
  phase: Int,
  views: read Views,
}

// The step's number, counting from 1.
pub fn Transition.step(self) -> Size { @steps.size }

// The number that a read would have if it came next.
pub fn Transition.next_read(self) -> Size { @steps.size + 1 }

// The name of the version or the migration that made the step.
pub spec fn Transition.author(self) -> Str { @steps.last()?.version else "" }

pub spec fn Transition.is_storing(self) -> Bool {
  @steps.last() is some(last) and last.action is not :read
}

// No version that could come next has refused the record.
pub spec fn Transition.has_every_view(self) -> Bool {
  every reader in 0..@versions.size {
    if @schedule.can_come_next(reader, @phase) { @views.has(reader) }
  }
}

pub spec fn Transition.has_true_views(self) -> Bool { are_views_of(@versions, @after, @views) }

// What a version reads after the step, whether or not it could come next.
pub fn Transition.view_after(self, reader: Int) -> Frozen<Fields>? {
  claim if @has_true_views() {
    if result is some(view) {
      is_view_of(@versions[reader], @after, view)
    } else {
      @versions[reader].read(@after) fails _
    }
  }

  if @views.get(reader) is some(view) { return view }
  Frozen.of(try view_of(@versions[reader], @after))
}

// Whether a version that runs in the phase `from` or later reads the right value from this record.
fn Transition.is_readable(self, right: Change, record: Stored, from: Int) -> Bool {
  claim if result {
    any version in @versions { shows(version, record, right) }
  } else {
    @is_missed_by_all(right, record, from)
  }

  @schedule.versions_from(from).any(reader => reads_as(@versions[reader], record, right))
}

// Whether a version from here on will read the right value. It may take the backfills and
// migrations ahead to bring the record into a form that can be read.
pub fn Transition.will_be_readable<Stored: Owned + Copy>(self, right: Change) -> Bool {
  @becomes_readable(right, @after, @phase)
}

// Each migration is taken once, so that what a restart loses is blamed on the restart.
fn Transition.becomes_readable<Stored: Owned + Copy>(
  self,
  right: Change,
  record: Stored,
  phase: Int,
) -> Bool {
  claim result or @is_missed_by_all(right, record, phase)
  claim if result and @schedule.phases.get(phase) is some(own) and own.rewrite is none {
    any version in @versions { shows(version, record, right) }
  }

  if @is_readable(right, record, phase) { return true }
  rewrite = @schedule.phases[phase].rewrite else return false
  turn = rewrite.turn()
  version = @versions[turn.version]
  if rewrite is :backfill(_) and not version.fields.has(right.field) { return false }
  rewritten = match rewrite {
    :backfill(_) => version.write(read_known(version, record)) catch _ { return false }
    :migration(_, _) => migration_of(version).migrate(record) catch _ { return false }
    :restart(_) => copy record
  }

  // allow(may-not-terminate): a rewrite always leads to a later phase.
  @becomes_readable(right, rewritten, turn.phase)
}

// Whether some version in the plan can still get the right value. One that has stopped may show no
// value just because it no longer finds the field, so its word doesn't count against a version that
// saw the step put a value there.
pub fn Transition.has_survived<Stored: Owned + Copy>(self, right: Change) -> Bool {
  claim result or @is_missed_by_all(right, @after, @phase)
  claim if @is_gone(right) { not result }

  (@is_readable(right, @after, from: 0) and not @shows_stray_value(right))
    or @will_be_readable(right)
}

// Whether a version in the plan rightly showed no value before the step, and shows one now.
fn Transition.shows_stray_value(self, right: Change) -> Bool {
  right.value is none and @schedule.versions_from(0).any(reader => {
    reads_as(@versions[reader], @before, right)
      and view_of(@versions[reader], @after) is some(now)
      and now.has(right.field)
  })
}

// Whether the step brought back a value that was gone. A stopped version that showed no value all
// along doesn't say so.
pub fn Transition.has_come_back<Stored: Owned + Copy>(self, right: Change) -> Bool {
  is_news = @schedule.versions_from(0).any(reader => {
    reads_as(@versions[reader], @after, right) and not reads_as(@versions[reader], @before, right)
  })

  (is_news and not @shows_stray_value(right)) or @will_be_readable(right)
}

// What a version will read in one of the step's two records when it next runs, after the migrations
// before that. The backfills are left out, since each answers for itself. It's none if the record
// is refused.
pub fn Transition.foresee<Stored: Owned + Copy>(self, reader: Int, record: Stored) -> Fields? {
  var migrated = copy record, phase = @phase
  while not @schedule.phases[phase].turns.any(turn => turn.version == reader) {
    rewrite = try @schedule.phases[phase].rewrite
    if rewrite is :migration(turn, _) {
      migrated = migration_of(@versions[turn.version]).migrate(migrated) catch _ { return none }
    }

    phase = rewrite.turn().phase
  }

  view_of(@versions[reader], migrated)
}

// Whether each version in the whole plan that knows this field reads it alike in both records, or
// refuses both.
pub fn Transition.is_same_to_all(self, field: Str) -> Bool {
  @schedule.versions_from(0).all(reader => {
    if not @versions[reader].fields.has(field) { return true }
    was = view_of(@versions[reader], @before)
    now = @view_after(reader)
    (was is none) == (now is none) and was?.get(field) == now?.get(field)
  })
}

// The versions that run from here on, and know one of these fields.
pub fn Transition.readers_of(self, fields: [Text]) -> List<Int> {
  @schedule.versions_from(@phase)
    .filter(reader => fields.any(field => @versions[reader].fields.has(field)))
}

// No version that could come next in this phase reads the right value.
pub spec fn Transition.is_missed_by_all(self, right: Change, record: Stored, phase: Int) -> Bool {
  every reader, version in @versions {
    if @schedule.can_come_next(reader, phase) { not shows(version, record, right) }
  }
}

// A version that could come next knows the field, and none from there on gets its right value. Nor
// does one that has stopped, unless it shows no value in a field where the step put one.
pub spec fn Transition.is_gone<Stored: Owned + Copy>(self, right: Change) -> Bool {
  (not @is_readable(right, @after, from: 0) or @shows_stray_value(right))
    and not @will_be_readable(right)
    and any reader, version in @versions {
      @schedule.can_come_next(reader, @phase) and version.fields.has(right.field)
    }
}

// The step took the right value from a version that could come next.
pub spec fn Transition.is_taken(self, right: Change) -> Bool {
  any reader in 0..@versions.size {
    @schedule.can_come_next(reader, @phase) and @takes_from(reader, right)
  }
}

// This version read the value before the step, and doesn't now.
pub spec fn Transition.takes_from(self, reader: Int, owed: Change) -> Bool {
  version = @versions.get(reader) else return false
  shows(version, @before, owed) and not shows(version, @after, owed)
}
