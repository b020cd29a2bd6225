// When a version that has stopped can show that an empty field is only being misread.

import mixedfleet { Stage, Suite, Version, check, check_rollout }
import ./fleets { Chore, ColumnDesign, Knowing, TierValue, column_fleet }
import ./helpers { declarations_needed, headlines, may_misread, named, person, shown }
import ./rollouts { MixedRollout }
import ./scripts { bringing }
import ./toys { Editing, Kept, Row, kept, sets_nothing, toy }

// The phone's column goes from "phone" to "mobile". From v3 on, a missing one is "unlisted".
fn unlisting(last: Editing) -> Suite<Row> {
  phone = Kept { ..kept("phone"), old_columns: ["phone", "mobile"] }
  mobile = Kept { ..phone, columns: ["mobile"], shows: "unlisted", never_sets: [none] }
  Suite {
    versions: [
      toy("v1", [kept("name"), phone]),
      toy("v2", [kept("name"), Kept { ..phone, columns: ["phone", "mobile"] }]),
      toy("v3", [kept("name"), mobile]),
      toy("v4", [kept("name"), mobile], last),
    ],
    samples: [person("Ann", "phone", "555"), named("Bo")],
    acceptable: [may_misread("phone", "v3"), may_misread("phone", "v4")],
  }
}

const upgrade: List<Stage> = [
  :run(["v1", "v2"]),
  :backfill("v2"),
  :run(["v2", "v3"]),
  :run(["v3", "v4"]),
]

test "a version that finds no phone in any new record doesn't excuse storing a misread one" {
  expect check(unlisting(:anew)).route is none
  expect shown(check_rollout(unlisting(:anew), upgrade).findings).has("""
    v4 loses phone: expected nothing, found "unlisted"
      1. v2 writes name = "Bo"
      2. v4 sets name to "Ann"  <- here
      3. v3 reads it
    """)

  expect check_rollout(unlisting(:in_place), upgrade).passed()
}

test "a stopped version doesn't excuse a stored misreading by having run beside its version" {
  var suite = unlisting(:writing_back)
  suite.acceptable = [may_misread("phone")]
  stages: List<Stage> = [:run(["v2"]), :run(["v1", "v4"]), :run(["v4"])]
  expect headlines(check_rollout(suite, stages).findings)
    == [`v4 loses phone: expected nothing, found "unlisted"`]
}

test "a stopped version doesn't excuse a migration, even if its reader comes after another" {
  var suite = unlisting(:in_place)
  suite.versions[2] = bringing(suite.versions[2], "unlist", [:fill("mobile", "unlisted")])
  suite.versions[3] = bringing(suite.versions[3], "idle", [])
  var stages = upgrade[..2] + [:migrate("unlist", []), :run(["v3"])]
  if each(false, true) { stages.insert(3, :migrate("idle", [])) }
  expect headlines(check_rollout(suite, stages).findings)
    == [`unlist loses phone: expected nothing, found "unlisted"`]
}

// The bystander finds no tier in any record, and stops before the first is written.
fn expect_bystander_changes_nothing(take suite: Suite<Row>, stages: [Stage]) {
  bystander = toy("v0", [Kept { ..kept("tier"), columns: ["rank"] }])
  suite.versions.push(Version { ..bystander, can_set: sets_nothing })
  suite.samples.push(named("Cy"))
  expect declarations_needed(suite, [Stage.run(["v0"])] + stages)
    == declarations_needed(suite, stages)
}

test "a version that could never read the tier changes no verdict by having run earlier" (
  designs: [ColumnDesign; 4],
  chores: [Chore; 2],
  rollout: MixedRollout,
) {
  expect_bystander_changes_nothing(column_fleet(designs, chores, []), rollout.stages())
}

test "a version that could never read the tier excuses no step that may store a default" {
  knowing = Knowing {
    shows: each(none, some(TierValue.free)),
    stores: each(none, some(TierValue.paid)),
  }

  designs = [
    ColumnDesign { knowing: Knowing {} },
    ColumnDesign { knowing, editing: each(Editing.all) },
  ]
  chore: Chore = each(Chore.idle, Chore.fill(:tier, :free), Chore.fill(:tier, :paid))
  var stages: List<Stage> = [:run(["v1"]), :run(["v2"])]
  if each(false, true) { stages.insert(1, :migrate("m2", [])) }
  expect_bystander_changes_nothing(column_fleet(designs, [chore], []), stages)
}
