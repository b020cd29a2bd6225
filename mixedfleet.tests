import ./core/fleets { PhoneDesign, phone_fleet }
import ./core/toys { narrow, strict, suite_of, wide }

test "versions that all get along have nothing to report" {
  result = check(suite_of([narrow("v1", :writing_back), wide("v2")]))
  expect result.findings.is_empty() and result.accepted.is_empty()
  expect result.route == some([Hop { from: "v1", to: "v2" }]) and result.rollback_point is none
}

test "a fault that several cells show is reported once, by its shortest chain" {
  result = check(suite_of([narrow("v1", :anew), wide("v2")]))
  expect result.table.outcome("v1", "v2").findings.map(finding => finding.chain.size) == [4]
  expect result.findings.map(finding => finding.chain.size) == [3]
}

test "with no route, the rollback point is on the way through every version" {
  result = check(suite_of([narrow("v1", :anew), strict("v2"), wide("v3")]))
  expect result.route is none
  expect result.rollback_point?.stage == :run(["v2", "v3"])
}

test "an accepted loss opens the route, and is listed" {
  suite = suite_of([narrow("v1", :anew), wide("v2")])
  result = check(Suite { ..suite, acceptable: [AcceptableLoss { field: "phone", by: "v1" }] })
  expect result.table.is_safe_together("v1", "v2") and result.route is not none
  expect result.findings.is_empty() and result.rollback_point is none
  expect result.accepted.map(finding => finding.field()) == [some("phone")]
}

test "a single version has nowhere to go, and nothing to roll back" {
  result = check(suite_of([wide("v1")]))
  expect result.route is some(hops) and hops.is_empty()
  expect result.rollback_point is none
}

test "a mistake in the suite or the stages fails" {
  expect check(suite_of([])) fails :no_versions
  expect check_rollout(suite_of([wide("v1"), wide("v1")]), [:run(["v1"])]) fails :duplicate_version(
    "v1"
  )
  expect check_rollout(suite_of([wide("v1")]), [:backfill("v2")]) fails :unknown_version("v2")
}

test "a pair is safe just if running the two together passes" (designs: [PhoneDesign; 3]) {
  suite = phone_fleet(designs)
  result = check(suite)
  var is_all_safe = true
  for a in result.table.versions {
    for b in result.table.versions {
      expect result.table.is_safe_together(a, b) == check_rollout(suite, [:run([a, b])]).passed()
      is_all_safe = is_all_safe and result.table.is_safe_together(a, b)
    }
  }

  expect result.findings.is_empty() == is_all_safe
}
