// A field that nobody has set stays that way through a backfill by a version that knows it.

import mixedfleet { Hop, Stage, Step, Suite, check, check_rollout }
import ./fleets { Chore, ColumnDesign, column_fleet }
import ./helpers { gold_and_free, headlines, named, shown }
import ./rollouts { MixedRollout }
import ./scripts { bringing }
import ./search { run_rollout }
import ./toys { Kept, Row, Toy, kept, name_in, sets_nothing, showing, toy }
import ./version { migration_of }

fn adding_tier(second: Kept, third: Kept) -> Suite<Row> {
  Suite {
    versions: [
      toy("v1", [kept("name")]),
      toy("v2", [kept("name"), second]),
      toy("v3", [kept("name"), third]),
    ],
    samples: gold_and_free(),
  }
}

fn storing_free() -> Kept { Kept { ..kept("tier"), stores: "free" } }

const backfilled: List<Stage> = [:run(["v1", "v2"]), :backfill("v2"), :run(["v2", "v3"])]

test "a backfill may fill in a field that was never set" {
  report = check(adding_tier(storing_free(), Kept { ..kept("tier"), is_required: true }))
  expect report.route
    == some([Hop { from: "v1", to: "v2" }, Hop { from: "v2", to: "v3", needs_backfill: true }])
}

test "after a backfill, a later version may show its default for a field that was never set" {
  expect check_rollout(adding_tier(kept("tier"), showing("tier", "free")), backfilled).passed()
}

test "a field that was left out or cleared still has to stay empty" {
  var suite = adding_tier(kept("tier"), Kept { ..showing("tier", "free"), never_sets: [none] })
  suite.samples[1] = named("Bo")
  expect headlines(check_rollout(suite, backfilled).findings)
    == [`v3 misreads tier: expected nothing, found "free"`]

  // v2's updates can clear the tier, and its backfill fills that in.
  suite.versions[1] = toy("v2", [kept("name"), storing_free()])
  expect shown(check_rollout(suite, backfilled[..2]).findings).has("""
    v2 loses tier: expected nothing, found "free"
      1. v1 writes name = "Ann"
      2. v2 clears tier
      3. v2 rewrites it in a backfill  <- here
      4. v2 reads it
    """)
}

fn renaming_with_tiers() -> Suite<Row> {
  title = name_in(["title"])
  last = Toy { fields: [title, kept("tier")], drops: ["name"] }.version("v3")
  Suite {
    versions: [
      toy("v1", [kept("name")]),
      toy("v2", [Kept { ..title, columns: ["name", "title"] }, kept("tier")]),
      bringing(last, "tiers", [:fill("tier", "free")]),
    ],
    samples: gold_and_free(),
  }
}

test "a migration may fill in a field after a backfill, unless a writer left it out" {
  var suite = renaming_with_tiers()
  expect "{check(suite)}".contains("""
    Upgrade route:
      1. run v1 beside v2
      2. backfill every record with v2
      3. migrate every record with tiers, beside v2
      4. run v2 beside v3
    """)

  suite.samples[1] = named("Bo")
  report = check(suite)
  expect report.route is none
  expect shown(report.findings).has("""
    tiers loses tier: expected nothing, found "free"
      1. v2 writes name = "Bo"
      2. tiers migrates it  <- here
      3. v2 reads it
    """)
}

test "a backfill that fills in a field has to keep a default that a later version has shown" {
  suite = adding_tier(storing_free(), showing("tier", "paid"))
  expect headlines(
    check_rollout(suite, [:run(["v1", "v3"]), :backfill("v2"), :run(["v3"])]).findings
  ) == [`v2 loses tier: expected "paid", found "free"`]
}

test "what a backfill fills in has to survive for a later version" {
  var suite = adding_tier(storing_free(), kept("tier"))
  suite.versions[2] = bringing(suite.versions[2], "idle", [])
  suite.versions[1].can_set = sets_nothing
  stages: List<Stage> = [
    :run(["v1"]),
    :backfill("v2"),
    :migrate("idle", []),
    :backfill("v1"),
    :run(["v3"]),
  ]
  expect headlines(run_rollout(suite, stages).findings)
    == [`v1 loses tier: expected "free", found nothing`]
}

// Whether a write or an update of this chain gave the tier a value, or a backfill read one.
fn sets_tier(suite: Suite<Row>, chain: [Step]) -> Bool {
  var row = Row()
  for step in chain {
    version = suite.versions.first_where(
      own => step.version == own.name or step.version == own.migration?.name
    ) else panic("no such version")
    match step.action {
      :write(fields) => if fields.has("tier") { return true } else { row = version.write(fields) }
      :update(change) => if change.field == "tier" {
        return true
      } else {
        row = version.update(row, change)
      }
      :backfill => if version.read(row).has("tier") {
        return true
      } else {
        row = version.write(version.read(row))
      }
      :migrate => row = migration_of(version).migrate(row)
      :read => {}
    }
  }

  false
}

// Only an update may be held to what its reader showed just before.
test "if nobody has set a field, no other step is blamed for its not being empty" (
  designs: [ColumnDesign; 4],
  chores: [Chore; 2],
  rollout: MixedRollout,
) {
  suite = column_fleet(designs, chores, [])
  for finding in run_rollout(suite, rollout.stages()).findings {
    if finding.culprit().action is :update(_) or sets_tier(suite, finding.chain) { continue }
    expect finding.problem is :lost(loss) and loss.expected is not none
  }
}
