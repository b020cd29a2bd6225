// Works out which versions can get at a record, and in what order.

// One stage of a rollout: these versions run side by side, on every record that's been left so far.
pub type Stage = run(List<Text>)

// A version's chance to act. `version` is its position in the suite, and `phase` is the earliest
// phase in which it can. Acting later would only leave fewer versions to come after it.
pub data Turn { version: Int, phase: Int }

// Who can next read or update a record that was last stored in this phase.
pub data Phase { turns: List<Turn> }

pub data Schedule { writers: List<Turn>, phases: List<Phase> }

// A single phase, in which only some of the fleet write new records.
pub fn Schedule.together(writers: [Int], fleet: [Int]) -> Schedule {
  turns = Set.of(fleet).keys().map(version => Turn { version, phase: 0 })
  Schedule {
    writers: writers.map(version => Turn { version, phase: 0 }),
    phases: [Phase { turns }],
  }
}

// `names` has the suite's versions, which have to include those that the stages name.
pub fn Schedule.of(stages: [Stage], names: [Text]) -> Schedule {
  fleets = stages.map(stage => stage.running().map(name => position(name, names)))
  phases = List.filled_by(fleets.size, from => Phase { turns: turns_from(from, fleets) })

  var writers = List<Turn>()
  for phase, fleet in fleets {
    for version in fleet {
      is_joining = phase == 0 or not fleets[phase - 1].has(version)
      if is_joining { writers.push(Turn { version, phase }) }
    }
  }

  Schedule { writers, phases }
}

pub fn Stage.running(self) -> List<Text> {
  match self {
    :run(names) => names
  }
}

fn position(name: Str, names: [Text]) -> Int {
  names.find_where(known => known == name) else panic("the stages were validated")
}

// Nothing rewrites a record unasked, so it can wait for a version of any later phase.
fn turns_from(from: Int, fleets: [List<Int>]) -> List<Turn> {
  var turns = List<Turn>()
  for phase in from..fleets.size {
    for version in fleets[phase] {
      if not turns.any(turn => turn.version == version) { turns.push(Turn { version, phase }) }
    }
  }

  turns
}
