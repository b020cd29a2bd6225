// Passes records through every chain that a fleet could make, shortest first.
// core/judge.stet makes and judges each step.

import ./acceptance { is_accepted }
import ./chain { Outcome }
import ./judge { Judge }
import ./reporter { found_only }
import ./schedule { Schedule, Stage, Turn }
import ./suite { Suite, migration_names, sample_changes, version_names }
import ./trail { State, Trail }
import ./version { Views, are_views_of, possible_changes, writable_samples }

type Search<Stored: Key + Owned> {
  judge: Judge<Stored>,
  // The trails whose updates are yet to be tried.
  waiting: Deque<Trail<Stored>> = Deque(),
  seen: Set<State<Stored>> = Set(),
}
  // A field is only passed over, or misread undeclared, if the search has already failed.
  claim @judge.reporter.has_failed()
    or every trail in @waiting { trail.state.account.is_excused(@judge.suite.acceptable) }

  claim every trail in @waiting {
    are_views_of(@judge.suite.versions, trail.state.record, trail.views)
  }

  // A search that has failed never passes again.
  claim every method {
    @judge.reporter.has_failed() or not (old self).judge.reporter.has_failed()
  }
  claim every method {
    identical(@judge.suite, (old self).judge.suite)
      and identical(@judge.schedule, (old self).judge.schedule)
  }

// Runs the chains of a rollout, whose stages have been validated.
pub fn run_rollout<Stored: Key + Owned + Copy>(suite: Suite<Stored>, stages: [Stage]) -> Outcome {
  run_chains(suite, Schedule.of(stages, version_names(suite), migration_names(suite)))
}

pub fn run_chains<Stored: Key + Owned + Copy>(suite: Suite<Stored>, schedule: Schedule) -> Outcome {
  // Whatever is found reaches the outcome, and makes it fail unless it was declared.
  claim every finding in result.accepted { is_accepted(finding, suite.acceptable) }
  claim if result.passed() { found_only(suite.acceptable) }

  changes = sample_changes(suite)
  var search = Search { judge: Judge(suite, schedule) }
  for turn in schedule.writers {
    for sample in writable_samples(suite.versions[turn.version], suite.samples) {
      if search.judge.write(turn, sample) is some(trail) { search.follow(trail) }
    }
  }

  while search.waiting.pop_front() is some(trail) {
    invariant search.judge.reporter.hides_nothing() and identical(search.judge.suite, suite)

    for turn in editors(trail.state, schedule) {
      view = trail.views[turn.version]
      for change in possible_changes(suite.versions[turn.version], view, changes) {
        longer = search.judge.update(trail, turn, change) else continue
        search.follow(longer)
      }
    }
  }

  search.judge.reporter.outcome
}

// Who can update the record. Acting later only leaves fewer versions to see a loss, so each one's
// first turn will usually do. But a loss that was seen can excuse a migration, and a version that
// shows no value counts for less once it has stopped.
fn editors<Stored: Key + Owned>(state: State<Stored>, schedule: Schedule) -> List<Turn> {
  phase = schedule.phases[state.phase]
  may_differ = phase.rewrite is some(:migration(_, _)) or state.account.is_empty_field_misread()
  if may_differ { phase.turns_with_repeats } else { phase.turns }
}

// Takes a trail through each backfill and migration ahead of it, and queues it at each stop for
// more updates. Most trails have used up their updates, and this way those are never kept.
fn Search.follow<Stored: Key + Owned + Copy>(edit self, take first: Trail<Stored>) {
  proved require @judge.can_extend(first)
  claim @judge.reporter.hides_nothing()

  var trail = take first
  loop {
    invariant @judge.reporter.hides_nothing() and @judge.can_extend(trail)

    phase = @judge.schedule.phases[trail.state.phase]
    can_update = trail.updates < @judge.suite.max_updates
    if not can_update and phase.rewrite is none { return }

    // If some version couldn't read the record, there's nothing to compare its next view with.
    if trail.views.size < phase.turns.size { return }
    trail.state.name_suspects(trail.steps)
    if not @admit(trail) { return }

    // Until the next rewrite, comparing each reader's views shows any change to its defaults.
    if phase.rewrite is some(next) {
      trail.note_defaults(@judge.schedule.versions_from(next.turn().phase))
    }

    if can_update { @waiting.push_back(trail) }
    rewrite = phase.rewrite else return
    is_stored = match rewrite {
      :backfill(turn) => @judge.backfill(edit trail, turn)
      :migration(only, first_of_two) => {
        // A migration makes its own views, so these aren't worth copying.
        trail.views = Views()
        var once = copy trail

        // allow(may-not-terminate): a migration always leads to a later phase.
        if @judge.migrate(edit once, only) { @follow(once) }
        @judge.migrate(edit trail, first_of_two)
      }
      :restart(turn) => @judge.migrate(edit trail, turn)
    }

    if not is_stored { return }
  }
}

// Notes a trail's state, and says whether to take the trail further. The first trail to reach a
// state usually stands for them all. But a write goes through the rewrites ahead of it before the
// next one is tried, so a backfill may have been the first to leave a record like a new one. A new
// record whose empty field is misread is therefore always followed, since it shows that misreading
// being stored in fewer steps.
fn Search.admit<Stored: Key + Owned + Copy>(edit self, trail: Trail<Stored>) -> Bool {
  is_first = @seen.add(trail.state)
  is_first or (trail.steps.size == 1 and trail.state.account.is_empty_field_misread())
}
