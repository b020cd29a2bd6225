// Withdrawn versions, in the setup, the route and the report.

import mixedfleet { Stage, Suite, check, check_rollout }
import ./toys { Row, renamed, suite_of, wide, withdrawing }

// The name's column goes from "name" to "title". Either v2 or v3 can bridge the gap.
fn two_bridges(withdrawn: [Text]) -> Suite<Row> {
  suite = suite_of([
    renamed("v1", ["name"], :keep),
    renamed("v2", ["name", "title"]),
    renamed("v3", ["name", "title"]),
    renamed("v4", ["title"]),
  ])

  withdrawing(suite, withdrawn)
}

test "withdrawing the first or the last version is a mistake in the setup" {
  plan: List<Stage> = [:run(["v2", "v3"])]
  expect check(two_bridges(["v1"])) fails :first_version_withdrawn("v1")
  expect check(two_bridges(["v4"])) fails :last_version_withdrawn("v4")
  expect check_rollout(two_bridges(["v1"]), plan) fails :first_version_withdrawn("v1")
  expect check_rollout(two_bridges(["v4"]), plan) fails :last_version_withdrawn("v4")

  expect check(two_bridges(["v1", "v4"])) fails :first_version_withdrawn("v1")
  expect check(withdrawing(suite_of([wide("v1")]), ["v1"])) fails :first_version_withdrawn("v1")
}

test "the mistake's message names the version" {
  messages = ["v1", "v4"].map(name => "{check(two_bridges([name]))}" catch e { "{e}" })
  expect messages
    == ["the first version, v1, can't be withdrawn", "the last version, v4, can't be withdrawn"]
}

test "a plan of my own may name a withdrawn version" {
  suite = two_bridges(["v2"])
  backfilled: List<Stage> = [:run(["v1", "v2"]), :backfill("v2"), :run(["v2", "v4"])]
  expect check_rollout(suite, backfilled).passed()

  hasty: List<Stage> = [backfilled[0], backfilled[2]]
  expect check_rollout(suite, hasty).findings.map(finding => "{finding}") == [
    """
      v4 misreads name: expected "Ann", found nothing
        1. v1 writes name = "Ann"
        2. v4 reads it  <- here
      """,
  ]

  for plan in [backfilled, hasty] {
    expect check_rollout(suite, plan) == check_rollout(two_bridges([]), plan)
  }
}
