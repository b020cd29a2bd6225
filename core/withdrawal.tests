// Withdrawn versions, in the setup, the route and the report.

import mixedfleet { AcceptableLoss, Hop, Stage, Suite, check, check_rollout }
import ./helpers { gold_and_free, may_misread, shown }
import ./scripts { bringing }
import ./toys { Kept, Row, kept, narrow, renamed, suite_of, toy, wide, withdrawing }

// The name's column goes from "name" to "title". Either v2 or v3 can bridge the gap.
fn two_bridges(withdrawn: [Text]) -> Suite<Row> {
  suite = suite_of([
    renamed("v1", ["name"], :writing_back),
    renamed("v2", ["name", "title"]),
    renamed("v3", ["name", "title"]),
    renamed("v4", ["title"]),
  ])

  withdrawing(suite, withdrawn)
}

test "withdrawing the first or the last version is a mistake in the setup" {
  plan: List<Stage> = [:run(["v2", "v3"])]
  expect check(two_bridges(["v1"])) fails :first_version_withdrawn("v1")
  expect check(two_bridges(["v4"])) fails :last_version_withdrawn("v4")
  expect check_rollout(two_bridges(["v1"]), plan) fails :first_version_withdrawn("v1")
  expect check_rollout(two_bridges(["v4"]), plan) fails :last_version_withdrawn("v4")

  expect check(two_bridges(["v1", "v4"])) fails :first_version_withdrawn("v1")
  expect check(withdrawing(suite_of([wide("v1")]), ["v1"])) fails :first_version_withdrawn("v1")
}

test "the message for a withdrawn first or last version names it" {
  messages = ["v1", "v4"].map(name => "{check(two_bridges([name]))}" catch e { "{e}" })
  expect messages
    == ["the first version, v1, can't be withdrawn", "the last version, v4, can't be withdrawn"]
}

test "a plan of my own may name a withdrawn version" {
  suite = two_bridges(["v2"])
  backfilled: List<Stage> = [:run(["v1", "v2"]), :backfill("v2"), :run(["v2", "v4"])]
  expect check_rollout(suite, backfilled).passed()

  hasty: List<Stage> = [backfilled[0], backfilled[2]]
  expect check_rollout(suite, hasty).findings.map(finding => "{finding}") == [
    """
      v4 misreads name: expected "Ann", found nothing
        1. v1 writes name = "Ann"
        2. v4 reads it  <- here
      """,
  ]

  for plan in [backfilled, hasty] {
    expect check_rollout(suite, plan) == check_rollout(two_bridges([]), plan)
  }
}

test "the route takes the bridge that isn't withdrawn" {
  (withdrawn, bridge) = each(("v3", "v2"), ("v2", "v3"))
  expect "{check(two_bridges([withdrawn]))}".contains("""
    Upgrade route:
      1. run v1 beside {bridge}
      2. backfill every record with {bridge}
      3. run {bridge} beside v4

    Rolling back to v1 becomes unsafe once you run {bridge} beside v4.
    """)
}

test "with both bridges withdrawn there's no route, and the table is as before" {
  report = check(two_bridges(["v2", "v3"]))
  expect report.route is none
  point = report.rollback_point else panic("expected a point")
  expect point.to == "v1" and point.stage == :run(["v1", "v4"]) and point.stages_before == 0

  expect report.table == check(two_bridges([])).table
  for other in ["v1", "v3", "v4"] { expect report.table.is_safe_together("v2", other) }
}

test "a later version's migration runs beside the bridge that's left" {
  var suite = two_bridges(["v3"])
  suite.versions[3] = bringing(suite.versions[3], "titles", [:copy_over("name", "title")])
  expect "{check(suite)}".contains("""
    Upgrade route:
      1. run v1 beside v2
      2. migrate every record with titles, beside v2
      3. run v2 beside v4

    Rolling back to v1 becomes unsafe once you run v2 beside v4.
    """)
}

test "a withdrawn version's own migration still runs, on the route and in the plain upgrade" {
  var suite = two_bridges(["v3"])
  suite.versions[2] = bringing(suite.versions[2], "titles", [:move("name", "title")])
  expect "{check(suite)}".contains("""
    Upgrade route:
      1. run v1 beside v2
      2. migrate every record with titles, beside v2
      3. run v2 beside v4

    Rolling back to v1 becomes unsafe once you migrate every record with titles, beside v2.
    """)

  report = check(withdrawing(suite, ["v2", "v3"]))
  expect report.route is none and report.rollback_point?.stage == :migrate("titles", ["v1"])
}

test "a withdrawn version's loss is still in the report, as a fault or as accepted" {
  var suite = withdrawing(suite_of([wide("v1"), narrow("v2", :anew), wide("v3")]), ["v2"])
  loss = """
    v2 loses phone: expected "555", found nothing
      1. v1 writes name = "Ann", phone = "555"
      2. v2 sets name to "Ann"  <- here
      3. v1 reads it
    """

  report = check(suite)
  expect report.route == some([Hop { from: "v1", to: "v3" }]) and report.rollback_point is none
  expect report.findings.any(finding => "{finding}" == loss)

  suite.acceptable.push(AcceptableLoss { field: "phone", by: "v2" })
  expect check(suite).accepted.any(finding => "{finding}" == loss)
}

test "a field that only a withdrawn version knows may stay in the samples" {
  suite = suite_of([narrow("v1", :anew), wide("v2"), narrow("v3", :anew)])
  expect check(withdrawing(suite, ["v2"])).route == some([Hop { from: "v1", to: "v3" }])
}

test "the report lists the withdrawn versions just after the table, if there are any" {
  table = check(two_bridges([])).table
  expect "{check(two_bridges([]))}".starts_with("{table}\n\nUpgrade route:\n")
  expect "{check(two_bridges(["v3"]))}".starts_with("{table}\n\nWithdrawn: v3\n\nUpgrade route:\n")
  expect "{check(two_bridges(["v3", "v2"]))}".starts_with("""
    {table}

    Withdrawn: v2, v3

    No safe upgrade route was found.

    Rolling back to v1 becomes unsafe once you run v1 beside v4.
    """)
}

test "withdrawn versions are listed by age, and not by name" {
  suite = suite_of(["v8", "v9", "v10", "v11"].map(name => wide(name)))
  expect check(withdrawing(suite, ["v10", "v9"])).withdrawn == ["v9", "v10"]
}

// v2 is withdrawn, and its migration removes the phone.
fn wiping() -> Suite<Row> {
  var suite = suite_of(["v1", "v2", "v3"].map(name => toy(name, [kept("name"), kept("phone")])))
  suite.versions[1] = bringing(suite.versions[1], "wipe", [:drop("phone")])
  withdrawing(suite, ["v2"])
}

test "a withdrawn version's migration can leave no route, though every cell is ok" {
  report = check(wiping())
  expect "{report}".starts_with("""
    written by  with v1  with v2  with v3  safe together with
    v1          ok       ok       ok       v2, v3
    v2          ok       ok       ok       v1, v3
    v3          ok       ok       ok       v1, v2

    Withdrawn: v2

    No safe upgrade route was found.

    Rolling back to v1 becomes unsafe once you migrate every record with wipe, beside v1.
    """)

  expect shown(report.findings).has("""
    wipe loses phone: expected "555", found nothing
      1. v1 writes name = "Ann", phone = "555"
      2. wipe migrates it  <- here
      3. v3 reads it
    """)
}

test "declaring that a withdrawn version's migration may misread a field is a mistake" {
  suite = Suite { ..wiping(), acceptable: [may_misread("phone", "wipe")] }
  message = "{check(suite)}" catch e { "{e}" }
  expect message == "the migration wipe can lose a field, but can't misread one"
}

test "a value that only a withdrawn version would set counts as one of a field's two" {
  never_gold = [kept("name"), Kept { ..kept("tier"), never_sets: ["gold"] }]
  var suite = Suite {
    versions: [
      toy("v1", never_gold),
      toy("v2", [kept("name"), kept("tier")]),
      toy("v3", never_gold),
    ],
    samples: gold_and_free(),
  }

  expect check(withdrawing(suite, ["v2"])).route == some([Hop { from: "v1", to: "v3" }])

  _ = suite.versions.remove(1)
  message = "{check(suite)}" catch e { "{e}" }
  expect message == "the samples need more values of tier to show it being lost"
}
