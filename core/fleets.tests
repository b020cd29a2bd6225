// Drawn fleets and plans in which only the tier is treated in different ways. Few of their chains
// end early, so they reach what becomes of a default or a filled value over several stages.

import ./acceptance { AcceptableLoss }
import ./chain { verb }
import ./columns { Editing, Kept, keeping, kept }
import ./helpers { gold_and_free }
import ./schedule { Stage }
import ./scripts { Edit, bringing }
import ./search { run_rollout }
import ./suite { Suite }
import ./toys { Row }
import ./version { Version }

pub type Column = tier | level
pub type TierValue = free | paid
pub type Saving = in_place | writing_back | anew

// How a version that knows the tier keeps it.
pub data Knowing { column: Column = :tier, shows: TierValue? = none, stores: TierValue? = none }

pub data Member { knowing: Knowing? = none, saving: Saving = :in_place }
pub type Chore = idle | fill(Column, TierValue) | drop(Column) | move_to_level | add_ten(Column)

// The versions are v1, v2 and so on, and from v2 on they bring the migrations m2, m3 and so on.
pub fn fleet_of(
  members: [Member],
  chores: [Chore],
  take acceptable: List<AcceptableLoss>,
) -> Suite<Row> {
  var versions = List.filled_by(members.size, at => members[at].version("v{at + 1}"))
  for at, chore in chores {
    versions[at + 1] = bringing(versions[at + 1], "m{at + 2}", chore.script())
  }

  Suite { versions, samples: gold_and_free(), acceptable, max_updates: 1 }
}

fn Member.version(self, name: Str) -> Version<Row> {
  var fields: List<Kept> = [kept("name")]
  if @knowing is some(own) {
    shows = own.shows.map(tier => "{tier}")
    stores = own.stores.map(tier => "{tier}")
    fields.push(Kept { field: "tier", columns: ["{own.column}"], shows, stores })
  }

  editing: Editing = match @saving {
    :in_place => :in_place
    :writing_back => :writing_back
    :anew => :anew
  }

  keeping(name, fields, editing)
}

fn Chore.script(self) -> List<Edit> {
  match self {
    :idle => []
    :fill(column, tier) => [:fill("{column}", "{tier}")]
    :drop(column) => [:drop("{column}")]
    :move_to_level => [:move("tier", "level")]
    :add_ten(column) => [:add_ten("{column}")]
  }
}

type Pick = Int where 1 <= it <= 4
type Bringer = Int where 2 <= it <= 3
type Beside = List<Pick> where it.size <= 2
type Move = together(Pick, Pick) | backfill(Pick) | migrate(Bringer, Beside)
type Moves = List<Move> where 1 <= it.size <= 3

// A plan for four versions and two migrations.
pub data Plan { first: (Pick, Pick), moves: Moves, last: Pick }

pub fn Plan.stages(self) -> List<Stage> {
  var stages: List<Stage> = [:run(["v{@first.0}", "v{@first.1}"])]
  for move in @moves {
    stages.push(match move {
      :together(a, b) => :run(["v{a}", "v{b}"])
      :backfill(a) => :backfill("v{a}")
      :migrate(by, beside) => :migrate("m{by}", beside.map(pick => "v{pick}"))
    })
  }

  stages + [:run(["v{@last}"])]
}
