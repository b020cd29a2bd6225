// Migrations in plans of the user's own.

import mixedfleet { AcceptableLoss, Finding, Stage, check_rollout }
import ./scripts { Edit, bringing, renaming }
import ./toys { narrow, suite_of, with_phone }

fn shown(findings: [Finding]) -> List<Text> { findings.map(finding => "{finding}") }

// The first line of each finding, without repeats.
fn headlines(findings: [Finding]) -> List<Text> {
  Set.of(findings.map(finding => Text("{finding}".lines()[0]))).keys()
}

fn may_lose(field: Str, by: Str? = none) -> AcceptableLoss { AcceptableLoss { field, by } }
fn may_misread(field: Str) -> AcceptableLoss { AcceptableLoss { field, during: :reading } }

const gradual: List<Stage> = [:run(["v1", "v2"]), :migrate("titles", ["v2"]), :run(["v2", "v3"])]
const offline: List<Stage> = [:run(["v1"]), :migrate("titles", []), :run(["v3"])]

test "a migration's stage says who runs beside it" {
  expect "{gradual[1]}" == "migrate every record with titles, beside v2"
  expect "{offline[1]}" == "migrate every record with titles, beside no version"
  expect "{Stage.migrate("a", ["v1", "v2"])}" == "migrate every record with a, beside v1 and v2"
}

test "a plan's migration has to be known, and to have a version on each side" {
  suite = renaming(:need("title"))
  expect check_rollout(suite, offline[1..]) fails :nothing_to_migrate("titles")
  expect check_rollout(suite, offline[..2]) fails :migration_never_read("titles")
  expect check_rollout(suite, [:migrate("v3", ["v2"])]) fails :unknown_migration("v3")
  expect check_rollout(suite, [:migrate("titles", ["v4"])]) fails :unknown_version("v4")
  expect check_rollout(suite, [:run(["titles"])]) fails :unknown_version("titles")
  expect check_rollout(suite, [:migrate("titles", ["v2"])]).passed()
}

test "a plan runs just the migrations that it names" {
  expect check_rollout(renaming(:need("other")), [:run(["v2", "v3"])]).passed()
}

test "a migration's refusal fails the plan, whatever is declared" {
  declared = [may_lose("name"), may_lose("name", "titles"), may_misread("name")]
  outcome = check_rollout(renaming(:need("title"), declared[..each(0, 3)]), gradual)
  expect shown(outcome.findings) == [
    """
      titles can't migrate the record: no title
        1. v1 writes name = "Ann"
        2. titles migrates it  <- here
      """,
  ]
}

test "a migration has to keep a default, but only one that a version could have shown" {
  newer = bringing(with_phone("v2", :shows_unlisted), "phones", [:fill("phone", "000")])
  suite = suite_of([narrow("v1", :keep), newer])
  expect check_rollout(suite, [:migrate("phones", ["v1"]), :run(["v1", "v2"])]).passed()

  stages: List<Stage> = [:run(["v1", "v2"]), :migrate("phones", [each("v1", "v2")]), :run(["v2"])]
  expect headlines(check_rollout(suite, stages).findings)
    == [`phones loses phone: expected "unlisted", found "000"`]
}
