// Types that a test can take as parameters, to be run on many plans. They suit the fleets in
// fleets.tests, whose versions are v1, v2 and so on, and in which v2 and v3 may bring m2 and m3.

import ./schedule { Stage }

// The number of a version, which is what each `Pick` below stands for.
pub type OneOfThree = Int where 1 <= it <= 3
pub type OneOfFour = Int where 1 <= it <= 4

// The number of a version that brings a migration.
pub type Bringer = Int where 2 <= it <= 3

type Beside<Pick> = List<Pick> where it.size <= 2
type Move<Pick> = together(Pick, Pick) | backfill(Pick) | migrate(Bringer, Beside<Pick>)
type PlainMove = Move<OneOfThree> where it is not :migrate(_, _)
type MigratingMove = Move<OneOfThree> where it is :migrate(_, _)

fn stage_of<Pick: Shown>(move: Move<Pick>) -> Stage {
  match move {
    :together(a, b) => :run(["v{a}", "v{b}"])
    :backfill(a) => :backfill("v{a}")
    :migrate(by, beside) => :migrate("m{by}", beside.map(pick => "v{pick}"))
  }
}

// A plan for three versions, with no migrations. The second kind has at least two stages.
pub data PlainRollout { moves: List<PlainMove> } where 1 <= moves.size <= 4
pub type LongerRollout = PlainRollout where it.moves.size >= 2

pub fn PlainRollout.stages(self) -> List<Stage> { @moves.map(move => stage_of(move)) }

data Migrating { migration: MigratingMove, then: PlainMove? }
type Migratings = List<Migrating> where 1 <= it.size <= 2

// A plan for three versions, with one or two migrations.
pub data MigratingRollout { first: PlainMove, between: Migratings, last: PlainMove }

pub fn MigratingRollout.stages(self) -> List<Stage> {
  var stages: List<Stage> = [stage_of(@first)]
  for own in @between {
    stages.push(stage_of(own.migration))
    if own.then is some(move) { stages.push(stage_of(move)) }
  }

  stages + [stage_of(@last)]
}

type AnyMoves = List<Move<OneOfFour>> where 1 <= it.size <= 3

// A plan for four versions, which starts with a pair, and ends with one version alone.
pub data MixedRollout { first: (OneOfFour, OneOfFour), moves: AnyMoves, last: OneOfFour }

pub fn MixedRollout.stages(self) -> List<Stage> {
  var stages: List<Stage> = [:run(["v{@first.0}", "v{@first.1}"])]
  for move in @moves { stages.push(stage_of(move)) }
  stages + [:run(["v{@last}"])]
}
