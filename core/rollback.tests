import ./acceptance { AcceptableLoss }
import ./search { run_rollout }
import ./toys { Row, fleet_of, narrow, renamed, strict, suite_of, untiered, wide }
import ./version { Version }

fn point_in(take versions: List<Version<Row>>, stages: [Stage]) -> RollbackPoint? {
  suite = suite_of(versions)
  try_rollbacks("v1", stages, rollout => run_rollout(suite, rollout)).point
}

const two_hops: List<Stage> = [:run(["v1", "v2"]), :run(["v2", "v3"])]

test "there's no such point if the first version copes with every record" {
  expect point_in([narrow("v1", :writing_back), wide("v2"), wide("v3")], two_hops) is none
}

test "rollback is unsafe once a version stores what the first would drop, or can't read" {
  versions = [each(narrow("v1", :anew), strict("v1")), narrow("v2", :writing_back), wide("v3")]
  point = point_in(versions, two_hops) else panic("expected a point")
  expect point.stage == two_hops[1] and point.stages_before == 1
  expect point.outcome.findings.all(finding => finding.culprit().version == "v1")
}

test "a backfill that keeps both columns can be rolled back, and dropping the old one can't" {
  versions = [renamed("v1", ["name"]), renamed("v2", ["title", "name"]), renamed("v3", ["title"])]
  stages: List<Stage> = [two_hops[0], :backfill("v2"), two_hops[1]]
  expect point_in(versions, stages)?.stage == two_hops[1]
}

test "a backfill that drops a retired field is the point" {
  stages: List<Stage> = [two_hops[0], :backfill("v2"), two_hops[1]]
  point = point_in([wide("v1"), narrow("v2", :writing_back), narrow("v3", :writing_back)], stages)
  expect point?.stage == stages[1]
}

test "a backfill that stores what its version misread is the point" {
  suite = fleet_of(
    [untiered(), untiered().with_name_in(["title", "name"])],
    [AcceptableLoss { field: "name", during: :reading }],
  )

  stages: List<Stage> = [two_hops[0], :backfill("v2")]
  point = try_rollbacks("v1", stages, rollout => run_rollout(suite, rollout)).point
  expect point?.stage == stages[1]
}
