// A plan's verdict doesn't depend on the order in which a stage's versions are named.

import mixedfleet { Fields, Stage, Suite, Version, check_rollout }
import ./columns { Kept, gold_and_free, headlines, keeping, kept, may_lose, showing, shown }
import ./search { run_rollout }

test "one version's accepted loss doesn't hide another's across a backfill" {
  paying = [kept("name"), showing("tier", "paid")]
  suite = Suite {
    versions: [
      keeping("v1", [kept("name")]),
      keeping("v2", [kept("name"), showing("tier", "free")]),
      keeping("v3", paying, :writing_back),
      keeping("v4", paying, :writing_back),
    ],
    samples: gold_and_free(),
    acceptable: [may_lose("tier", "v3")],
  }

  pair: Stage = each(Stage.run(["v3", "v4"]), Stage.run(["v4", "v3"]))
  outcome = check_rollout(suite, [:run(["v1", "v2"]), pair, :backfill("v3"), :run(["v2"])])
  expect shown(outcome.findings) == [
    """
      v4 loses tier: expected "free", found "paid"
        1. v1 writes name = "Ann"
        2. v4 sets name to "Ann"  <- here
        3. v3 rewrites it in a backfill
        4. v2 reads it
      """,
  ]
}

fn sets_nothing(_record: Fields, _field: Str) -> Bool { false }

test "one version's default doesn't hide the value that a backfill takes from another" {
  // v1 stores a tier without listing it, in a column that v2 doesn't read.
  stamper = keeping("v1", [kept("name"), Kept { ..kept("tier"), stores: "gold" }])
  blind = keeping("v2", [kept("name"), Kept { ..showing("tier", "free"), columns: ["level"] }])
  reader = keeping("v3", [kept("name"), showing("tier", "free")])
  suite = Suite {
    versions: [
      Version { ..stamper, fields: ["name"] },
      Version { ..blind, can_set: sets_nothing },
      Version { ..reader, can_set: sets_nothing },
      keeping("v4", [kept("name")]),
      Version { ..reader, name: "v5" },
    ],
    samples: gold_and_free(),
  }

  pair: Stage = each(Stage.run(["v2", "v3"]), Stage.run(["v3", "v2"]))
  outcome = run_rollout(suite, [:run(["v1"]), pair, :backfill("v4"), :run(["v5"])])
  expect headlines(outcome.findings) == [`v4 loses tier: expected "gold", found "free"`]
}
