import ./acceptance { AcceptableLoss }
import ./chain { Step }
import ./survival { Change, Fields }
import ./toys { kept, narrow, renamed, strict, suite_of, toy, wide }

test "a report shows refusals and accepted losses" {
  suite = suite_of([strict("v1"), narrow("v2", :anew), wide("v3")])
  report = report_on(Suite { ..suite, acceptable: [AcceptableLoss { field: "phone", by: "v2" }] })
  expect "{report}" == """
    written by  with v1  with v2   with v3   safe together with
    v1          ok       ok        REFUSED   v2
    v2          ok       ok        accepted  v1, v3
    v3          REFUSED  accepted  ok        v2

    Upgrade route:
      1. run v1 beside v2
      2. run v2 beside v3

    Rolling back to v1 becomes unsafe once you run v2 beside v3.

    v1 can't read the record: unknown column phone
      1. v3 writes name = "Ann", phone = "555"
      2. v1 reads it  <- here

    Accepted: v2 loses phone: expected "555", found nothing
      1. v3 writes name = "Ann", phone = "555"
      2. v2 sets name to "Ann"  <- here
      3. v3 reads it
    """
}

test "a report says when there's no route, and when rolling back is always safe" {
  expect "{report_on(suite_of([narrow("v1", :anew), wide("v2")]))}".contains(
    "No safe upgrade route"
  )
  expect "{report_on(suite_of([wide("v1"), wide("v2")]))}".ends_with("safe at every stage.")
  expect "{report_on(suite_of([wide("v1")]))}".ends_with("no other version to upgrade to.")
}

test "an outcome shows its verdict and its chains" {
  suite = suite_of([wide("v1"), narrow("v2", :writing_back)])

  // Two writes, and two updates of each. Those make no new record, so the chains stop there.
  expect "{run_rollout(suite, [:run(["v2"])])}" == "passed after 6 chains"

  lossy = "{run_rollout(suite, [:run(["v1"]), :backfill("v2"), :run(["v1"])])}"
  expect lossy.starts_with("failed after ")
  expect lossy.contains("\n  2. v2 rewrites it in a backfill  <- here\n")
}

test "an empty value, no value and a line break can be told apart" {
  shown = [none, some(""), some("a\nb")].map(value => {
    "{Step { version: "v1", action: :update(Change { field: "note", value }) }}"
  })

  expect shown == ["v1 clears note", `v1 sets note to ""`, `v1 sets note to "a\nb"`]
  expect "{Step { version: "v1", action: :write(Fields()) }}" == "v1 writes no fields"
}

test "an accepted loss that only a rollback would show is listed" {
  // v2 has retired the phone, and the route has it backfill. Only v1 would miss the phone.
  first = toy("v1", [kept("name"), kept("phone")], :anew)
  var suite =
    suite_of([first, renamed("v2", ["title", "name"], :writing_back), renamed("v3", ["title"])])
  expect report_on(suite).rollback_point?.stage == :backfill("v2")

  suite.acceptable.push(AcceptableLoss { field: "phone", by: "v2" })
  report = report_on(suite)
  expect report.rollback_point?.stage == :run(["v2", "v3"])
  expect report.accepted.map(finding => (finding.field(), finding.culprit()))
    == [(some("phone"), Step { version: "v2", action: :backfill })]
}
