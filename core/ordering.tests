// A plan's verdict doesn't depend on the order in which a stage's versions are named.

import mixedfleet { Fields, Stage, Suite, Version, check_rollout }
import ./fleets { Chore, ColumnDesign, Knowing, TierValue, column_fleet }
import ./helpers {
  declarations_needed, gold_and_free, headlines, may_lose, may_misread, named, person, shown,
}
import ./rollouts { MixedRollout }
import ./scripts { bringing }
import ./search { run_rollout }
import ./toys { Editing, Kept, Row, kept, sets_nothing, showing, toy }

test "one version's accepted loss doesn't hide another's across a backfill" {
  paying = [kept("name"), showing("tier", "paid")]
  suite = Suite {
    versions: [
      toy("v1", [kept("name")]),
      toy("v2", [kept("name"), showing("tier", "free")]),
      toy("v3", paying, :writing_back),
      toy("v4", paying, :writing_back),
    ],
    samples: gold_and_free(),
    acceptable: [may_lose("tier", "v3")],
  }

  pair: Stage = each(Stage.run(["v3", "v4"]), Stage.run(["v4", "v3"]))
  outcome = check_rollout(suite, [:run(["v1", "v2"]), pair, :backfill("v3"), :run(["v2"])])
  expect shown(outcome.findings) == [
    """
      v4 loses tier: expected "free", found "paid"
        1. v1 writes name = "Ann"
        2. v4 sets name to "Ann"  <- here
        3. v3 rewrites it in a backfill
        4. v2 reads it
      """,
  ]
}

fn read_nick_or_name(row: Row) -> Fields {
  var fields = toy("", [kept("name"), kept("nick")]).read(row)
  if not fields.has("nick") { fields["nick"] = fields["name"] }
  fields
}

test "one version's accepted loss doesn't hide another's of a default that follows the name" {
  suite = Suite {
    versions: [
      toy("v1", [kept("name")]),
      Version { ..toy("v2", [kept("name"), kept("nick")]), read: read_nick_or_name },
      toy("v3", [kept("name")]),
      toy("v4", [kept("name")]),
    ],
    samples: [person("Ann", "nick", "A"), person("Bo", "nick", "B")],
    acceptable: ["v1", "v2", "v3"].map(by => may_lose("nick", by)),
  }

  pair: Stage = each(Stage.run(["v3", "v4"]), Stage.run(["v4", "v3"]))
  outcome = check_rollout(suite, [:run(["v1", "v2"]), pair, :backfill("v3"), :run(["v2"])])
  expect shown(outcome.findings) == [
    """
      v4 loses nick: expected "Ann", found "Bo"
        1. v1 writes name = "Ann"
        2. v4 sets name to "Bo"  <- here
        3. v3 rewrites it in a backfill
        4. v2 reads it
      """,
  ]
}

test "one version's default doesn't hide the value that a backfill takes from another" {
  // v1 stores a tier without listing it, in a column that v2 doesn't read.
  stamper = toy("v1", [kept("name"), Kept { ..kept("tier"), stores: "gold" }])
  blind = toy("v2", [kept("name"), Kept { ..showing("tier", "free"), columns: ["level"] }])
  reader = toy("v3", [kept("name"), showing("tier", "free")])
  suite = Suite {
    versions: [
      Version { ..stamper, fields: ["name"] },
      Version { ..blind, can_set: sets_nothing },
      Version { ..reader, can_set: sets_nothing },
      toy("v4", [kept("name")]),
      Version { ..reader, name: "v5" },
    ],
    samples: gold_and_free(),
  }

  pair: Stage = each(Stage.run(["v2", "v3"]), Stage.run(["v3", "v2"]))
  outcome = run_rollout(suite, [:run(["v1"]), pair, :backfill("v4"), :run(["v5"])])
  expect headlines(outcome.findings) == [`v4 loses tier: expected "gold", found "free"`]
}

test "what an accepted loss left for a version that misread the value is owed in either order" {
  // v3's updates replace the tier with a level, which is all that v2 reads.
  level = Kept { ..kept("tier"), columns: ["level"], stores: "paid", never_sets: ["gold", "free"] }
  blind = toy("v2", [kept("name"), Kept { ..level, stores: none }])
  update = toy("", [kept("name"), level], :anew).update
  stamper = Version { ..toy("v3", [kept("name")]), update }
  suite = Suite {
    versions: [
      toy("v1", [kept("name"), kept("tier")]),
      Version { ..blind, read_only: ["tier"] },
      bringing(stamper, "tidy", [:drop("level")]),
    ],
    samples: gold_and_free() + [named("Cy")],
    acceptable: [may_misread("tier", "v2"), may_lose("tier", "v3")],
    max_updates: 1,
  }

  fleet: Stage = each(Stage.run(["v1", "v2", "v3"]), Stage.run(["v2", "v1", "v3"]))
  outcome = check_rollout(suite, [fleet, :migrate("tidy", []), :run(["v2"])])
  expect headlines(outcome.findings) == [`tidy loses tier: expected "paid", found nothing`]
}

fn expect_same_in_reverse(suite: Suite<Row>, stages: [Stage]) {
  reversed = stages.map(stage => match stage {
    :run(names) => Stage.run(names.reversed())
    :backfill(name) => Stage.backfill(name)
    :migrate(name, beside) => Stage.migrate(name, beside.reversed())
  })

  expect declarations_needed(suite, stages) == declarations_needed(suite, reversed)
}

test "a plan needs the same declarations, in whatever order its versions are named" (
  designs: [ColumnDesign; 4],
  chores: [Chore; 2],
  rollout: MixedRollout,
) {
  var suite = Suite { ..column_fleet(designs, chores, []), max_updates: 2 }
  if each(false, true) { suite.samples.push(named("Cy")) }
  expect_same_in_reverse(suite, rollout.stages())
}

fn any_design() -> ColumnDesign {
  knowing = Knowing { shows: each(none, some(TierValue.free), some(TierValue.paid)) }
  ColumnDesign { knowing: each(none, some(knowing)), editing: each(Editing.in_place, Editing.anew) }
}

test "a pair needs the same declarations in either order, while an earlier reader is away" {
  away = ColumnDesign { knowing: Knowing { shows: :free } }
  suite =
    column_fleet([ColumnDesign {}, away, any_design(), any_design()], [:fill(:tier, :paid)], [])
  rewrite: Stage = each(Stage.backfill("v1"), Stage.backfill("v3"), Stage.migrate("m2", []))
  expect_same_in_reverse(suite, [:run(["v1", "v2"]), :run(["v3", "v4"]), rewrite, :run(["v2"])])
}
