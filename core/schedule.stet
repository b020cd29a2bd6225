// Works out which versions can get at a record, and in what order.

// One stage of a rollout. It gets every record that the stages before it have left.
pub type Stage =
  // These versions run side by side.
  | run(List<Text>)
  // This version runs alone, and rewrites every record before the next stage begins.
  | backfill(Text)
  // This migration runs beside these versions, if any. It may be restarted, and may miss a record
  // that's written meanwhile.
  | migrate(Text, List<Text>)

// A version's chance to act. `version` is its position in the suite.
pub data Turn { version: Int, phase: Int }

// A step that a record has to go through to get any further. The turn has the version that makes
// the backfill or brings the migration, and the phase that the record is in afterwards.
pub type Rewrite =
  | backfill(Turn)
  // The second turn is for a record that the migration will reach again.
  | migration(Turn, Turn)
  | restart(Turn)

pub fn Rewrite.turn(self) -> Turn {
  match self {
    :backfill(turn) | :migration(turn, _) | :restart(turn) => turn
  }
}

// What can happen next to a record that was last stored in this phase.
pub data Phase {
  // Who can read it, each in the earliest phase in which it can.
  turns: List<Turn>,
  // The same, and each that's still running has its turn again whenever a version has stopped.
  turns_with_repeats: List<Turn>,
  rewrite: Rewrite? = none,
}

pub data Schedule { writers: List<Turn>, phases: List<Phase> }

// A single phase, in which only some of the fleet write new records.
pub fn Schedule.together(writers: [Int], fleet: [Int]) -> Schedule {
  turns = Set.of(fleet).keys().map(version => Turn { version, phase: 0 })
  Schedule {
    writers: writers.map(version => Turn { version, phase: 0 }),
    phases: [Phase { turns, turns_with_repeats: turns }],
  }
}

// The versions that run in one phase, and what's done to every record as it ends.
data Fleet { running: List<Int>, rewrite: Rewrite? = none }

// `names` has the suite's versions, in order, and `migrations` has the migration of each.
pub fn Schedule.of(stages: [Stage], names: [Text], migrations: [Text?]) -> Schedule {
  require stages.all(stage => stage.running().all(name => names.has(name)))

  var fleets = List<Fleet>()
  for stage in stages {
    fleets.append(fleets_in(stage, fleets.size, names, migrations))
  }

  phases = List.filled_by(fleets.size, from => phase_at(from, fleets))

  var writers = List<Turn>()
  for phase, fleet in fleets {
    if fleet.rewrite is some(:restart(_)) { continue }
    for version in fleet.running {
      if is_fresh(version, phase, fleets) { writers.push(Turn { version, phase }) }
    }
  }

  Schedule { writers, phases }
}

// The versions that run in this phase or any later one.
pub fn Schedule.versions_from(self, first: Int) -> List<Int> {
  claim every version: Int {
    if @can_come_next(version, first) { result.has(version) }
  }

  var versions = Set<Int>()
  for phase in first..@phases.size {
    invariant phase == first or every turn in @phases[first].turns { versions.has(turn.version) }

    for turn in @phases[phase].turns { versions.add(turn.version) }
  }

  versions.keys()
}

// Whether a migration is still to come for a record that's in this phase.
pub fn Schedule.will_migrate(self, phase: Int) -> Bool {
  @phases[phase..].any(later => later.rewrite is some(:migration(_, _)))
}

// This version gets a turn at a record that was last stored in this phase.
pub spec fn Schedule.can_come_next(self, version: Int, phase: Int) -> Bool {
  @phases.get(phase) is some(own) and any turn in own.turns { turn.version == version }
}

pub fn Stage.running(self) -> List<Text> {
  match self {
    :run(names) | :migrate(_, names) => names
    :backfill(name) => [name]
  }
}

// A backfill is two phases, since its version goes on working before and after each rewrite. A
// migration is three: before it reaches a record, between its two visits, and once it's done with
// it. The records that it misses are those written in the third. `first` is the stage's first
// phase.
fn fleets_in(stage: Stage, first: Int, names: [Text], migrations: [Text?]) -> List<Fleet> {
  running = stage.running().map(name => position(name, names))
  match stage {
    :run(_) => [Fleet { running }]
    :backfill(name) => {
      done = Turn { version: position(name, names), phase: first + 1 }
      [Fleet { running, rewrite: :backfill(done) }, Fleet { running }]
    }
    :migrate(name, _) => {
      version = migrations.find_where(own => own == name) else panic("the caller checked the name")
      done = Turn { version, phase: first + 2 }
      [
        Fleet { running, rewrite: :migration(done, Turn { version, phase: first + 1 }) },
        Fleet { running, rewrite: :restart(done) },
        Fleet { running },
      ]
    }
  }
}

fn position(name: Str, names: [Text]) -> Int {
  names.find_where(known => known == name) else panic("the caller checked the name")
}

// Whether a version's new records could go anywhere that those of the phase before couldn't.
fn is_fresh(version: Int, phase: Int, fleets: [Fleet]) -> Bool {
  before = fleets.get(phase - 1) else return true
  before.rewrite is not none or not before.running.has(version)
}

// Until a backfill or a migration comes for it, a record can wait for any later version.
fn phase_at(from: Int, fleets: [Fleet]) -> Phase {
  var turns = List<Turn>(), turns_with_repeats = List<Turn>()
  var rewrite: Rewrite? = none
  for phase in from..fleets.size {
    running = fleets[phase].running
    has_one_stopped = phase > from and not fleets[phase - 1].running.all(own => running.has(own))
    for version in running {
      is_new = not turns.any(turn => turn.version == version)
      if is_new { turns.push(Turn { version, phase }) }
      if is_new or has_one_stopped { turns_with_repeats.push_unique(Turn { version, phase }) }
    }

    rewrite = fleets[phase].rewrite
    if rewrite is not none { break }
  }

  Phase { turns, turns_with_repeats, rewrite }
}

Stage is Shown {
  fn text(self) -> Text {
    match self {
      :run(names) => "run {names.join(" beside ")}"
      :backfill(name) => "backfill every record with {name}"
      :migrate(name, names) => {
        beside = if names.is_empty() { Text("no version") } else { names.join(" and ") }
        "migrate every record with {name}, beside {beside}"
      }
    }
  }
}
