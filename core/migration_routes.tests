// Migrations on the route, and in its rollbacks.

import mixedfleet { AcceptableLoss, Hop, Version, check }
import ./scripts { adding_tiers, bringing, renaming }
import ./toys { Row, narrow, strict, suite_of }

const by_way_of_v2: List<Hop> = [
  Hop { from: "v1", to: "v2" },
  Hop { from: "v2", to: "v3", migrations: ["titles"] },
]

test "a migration takes the place of a backfill" {
  report = check(renaming(:copy_over("name", "title")))
  expect report.route == some(by_way_of_v2)
  expect "{report}".contains("""
    Upgrade route:
      1. run v1 beside v2
      2. migrate every record with titles, beside v2
      3. run v2 beside v3

    Rolling back to v1 becomes unsafe once you run v2 beside v3.
    """)
}

test "a backfill comes before the migration that needs it" {
  expect "{check(renaming(:copy_if_missing("name", "title")))}".contains("""
    Upgrade route:
      1. run v1 beside v2
      2. backfill every record with v2
      3. migrate every record with titles, beside v2
      4. run v2 beside v3
    """)
}

test "a migration that moves the old column is the rollback point" {
  report = check(renaming(:move("name", "title")))
  expect report.route == some(by_way_of_v2)
  point = report.rollback_point else panic("expected a point")
  expect point.stage == :migrate("titles", ["v2"]) and point.stages_before == 1
  expect point.outcome.findings.map(finding => "{finding}") == [
    """
      titles loses name: expected "Ann", found nothing
        1. v1 writes name = "Ann"
        2. titles migrates it  <- here
        3. v1 reads it
      """,
  ]
}

const lost_in_restart = """
  titles loses name: expected "Ann", found nothing
    1. v1 writes name = "Ann"
    2. titles migrates it
    3. titles migrates it  <- here
    4. v2 reads it
  """

test "there's no route past a migration that a restart breaks, whatever the versions may do" {
  others = [
    AcceptableLoss { field: "name", by: "v3" },
    AcceptableLoss { field: "name", during: :reading },
  ]
  report = check(renaming(:move_or_clear("name", "title"), others.filter(_ => each(false, true))))
  expect report.route is none
  expect report.findings.any(finding => "{finding}" == lost_in_restart)

  // The plain upgrade includes its migrations.
  expect report.rollback_point?.stage == :migrate("titles", ["v2"])
}

test "accepting a migration's loss opens the route, and is listed" {
  declared = AcceptableLoss { field: "name", by: each(some("titles"), none) }
  report = check(renaming(:move_or_clear("name", "title"), [declared]))
  expect report.route == some(by_way_of_v2)
  expect report.accepted.any(finding => "{finding}" == lost_in_restart)
}

fn report_with_two(first: Version<Row>) -> Text {
  second = bringing(narrow("v2", :writing_back), "a", [])
  third = bringing(narrow("v3", :writing_back), "b", [:fill("unused", "1")])
  "{check(suite_of([first, second, third]))}"
}

test "a hop runs the migrations of the versions that it skips" {
  expect report_with_two(narrow("v1", :writing_back)).ends_with("""
    Upgrade route:
      1. migrate every record with a, beside v1
      2. migrate every record with b, beside v1
      3. run v1 beside v3

    Rolling back is safe at every stage.
    """)
}

test "a route takes another hop if the old version can't run beside a migration" {
  expect report_with_two(strict("v1")).contains("""
    Upgrade route:
      1. migrate every record with a, beside v1
      2. run v1 beside v2
      3. migrate every record with b, beside v2
      4. run v2 beside v3

    Rolling back to v1 becomes unsafe once you migrate every record with b, beside v2.
    """)
}

test "a migration fills in a new field before its version starts" {
  expect check(adding_tiers()).route == some([Hop { from: "v1", to: "v2", migrations: ["tiers"] }])
}

test "the table leaves migrations out" {
  var suite = renaming(:need("other"))
  table = check(suite).table
  suite.versions[2].migration = none
  expect table == check(suite).table
}
