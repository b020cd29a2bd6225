// Migrations in plans of the user's own.

import mixedfleet { Fields, Finding, Refusal, Stage, check_rollout }
import ./helpers { headlines, may_lose, may_misread, shown }
import ./scripts { Edit, adding_tiers, bringing, renaming }
import ./toys {
  Row, fleet_of, kept, name_in, narrow, renamed, suite_of, tiered, toy, untiered, wide,
}

const gradual: List<Stage> = [:run(["v1", "v2"]), :migrate("titles", ["v2"]), :run(["v2", "v3"])]
const offline: List<Stage> = [:run(["v1"]), :migrate("titles", []), :run(["v3"])]

test "a migration's stage says who runs beside it" {
  expect "{gradual[1]}" == "migrate every record with titles, beside v2"
  expect "{offline[1]}" == "migrate every record with titles, beside no version"
  expect "{Stage.migrate("a", ["v1", "v2"])}" == "migrate every record with a, beside v1 and v2"
}

test "a plan's migration has to be known, and to have a version on each side" {
  suite = renaming(:need("title"))
  expect check_rollout(suite, offline[1..]) fails :nothing_to_migrate("titles")
  expect check_rollout(suite, offline[..2]) fails :migration_never_read("titles")
  expect check_rollout(suite, [:migrate("v3", ["v2"])]) fails :unknown_migration("v3")
  expect check_rollout(suite, [:migrate("titles", ["v4"])]) fails :unknown_version("v4")
  expect check_rollout(suite, [:run(["titles"])]) fails :unknown_version("titles")
  expect check_rollout(suite, [:migrate("titles", ["v2"])]).passed()
}

test "a plan runs just the migrations that it names" {
  expect check_rollout(renaming(:need("other")), [:run(["v2", "v3"])]).passed()
}

test "a migration's refusal fails the plan, whatever is declared" {
  declared = [may_lose("name"), may_lose("name", "titles"), may_misread("name")]
  var suite = renaming(:need("title"), declared[..each(0, 3)])
  script: List<Edit> = [:need("title"), :copy_over("name", "title")]
  suite.versions[2] = bringing(suite.versions[2], "titles", script)
  outcome = check_rollout(suite, gradual)
  expect shown(outcome.findings) == [
    """
      titles can't migrate the record: no title
        1. v1 writes name = "Ann"
        2. titles migrates it  <- here
      """,
  ]
}

test "a migration has to keep a default, but only one that a version could have shown" {
  newer = bringing(wide("v2", :shows_unlisted), "phones", [:fill("phone", "000")])
  suite = suite_of([narrow("v1", :writing_back), newer])
  expect check_rollout(suite, [:migrate("phones", ["v1"]), :run(["v1", "v2"])]).passed()

  stages: List<Stage> = [:run(["v1", "v2"]), :migrate("phones", [each("v1", "v2")]), :run(["v2"])]
  expect headlines(check_rollout(suite, stages).findings)
    == [`phones loses phone: expected "unlisted", found "000"`]
}

test "a migration that copies the old column over the new passes" {
  expect check_rollout(renaming(:copy_over("name", "title")), gradual).passed()
}

test "a stale copy that a migration leaves alone is blamed on the read" {
  findings = check_rollout(renaming(:copy_if_missing("name", "title")), gradual).findings
  expect shown(findings) == [
    """
      v3 misreads name: expected "Bo", found "Ann"
        1. v2 writes name = "Ann"
        2. v1 sets name to "Bo"
        3. titles migrates it
        4. v3 reads it  <- here
      """,
  ]
}

test "a restart that destroys a value is blamed, though a chain may have only one update" {
  var suite = renaming(:move_or_clear("name", "title"))
  suite.max_updates = each(1, 2)
  expect shown(check_rollout(suite, offline).findings) == [
    """
      titles loses name: expected "Ann", found nothing
        1. v1 writes name = "Ann"
        2. titles migrates it
        3. titles migrates it  <- here
        4. v3 reads it
      """,
  ]
}

test "a record may be updated between a migration and its restart" {
  stages: List<Stage> = [:run(["v2"]), :migrate("titles", ["v3"])]

  // A restart puts back the copy that the first run saved.
  script: List<Edit> = [:copy_over("saved", "title"), :copy_over("title", "saved")]
  newer = bringing(renamed("v3", ["title"], :writing_back), "titles", script)
  suite = suite_of([renamed("v2", ["title"]), newer])
  expect shown(check_rollout(suite, stages).findings) == [
    """
      titles loses name: expected "Bo", found "Ann"
        1. v2 writes name = "Ann"
        2. titles migrates it
        3. v3 sets name to "Bo"
        4. titles migrates it  <- here
        5. v3 reads it
      """,
  ]
}

fn read_if_titled(row: Row) -> Fields {
  if not row.any(cell => cell.0 == "title") { fail Refusal { reason: "no title" } }
  renamed("", ["title"]).read(row)
}

test "a version that starts later isn't held to the record as it was before" {
  var suite = renaming(:copy_over("name", "title"))
  if each(false, true) { suite.versions[2].read = read_if_titled }
  expect check_rollout(suite, offline).passed()
}

test "a migration may miss a record that's written meanwhile" {
  stages: List<Stage> = [:run(["v1"]), :migrate("titles", ["v1"]), :run(["v3"])]
  expect shown(check_rollout(renaming(:copy_over("name", "title")), stages).findings).has("""
    v3 misreads name: expected "Ann", found nothing
      1. v1 writes name = "Ann"
      2. v3 reads it  <- here
    """)
}

test "a migration may fill in a field that was never set, but not one that was left out" {
  expect check_rollout(adding_tiers(), [:migrate("tiers", ["v1"]), :run(["v1", "v2"])]).passed()
  outcome = check_rollout(adding_tiers(), [:run(["v1", "v2"]), :migrate("tiers", ["v2"])])
  expect shown(outcome.findings) == [
    """
      tiers loses tier: expected nothing, found "free"
        1. v2 writes name = "Bo"
        2. tiers migrates it  <- here
        3. v2 reads it
      """,
  ]
}

test "a value that no version can read any more is lost, though the next one never could" {
  outcome = check_rollout(renaming(:drop("name"), [may_misread("name")]), offline)
  expect headlines(outcome.findings) == [`titles loses name: expected "Ann", found nothing`]

  // Here v1 could still read it.
  idle = check_rollout(renaming(:drop("other"), [may_misread("name")]), offline)
  expect idle.passed()
  expect headlines(idle.accepted) == [`v3 misreads name: expected "Ann", found nothing`]
}

test "a migration may drop a field that only stopped versions know" {
  suite = suite_of([wide("v1"), bringing(narrow("v2", :writing_back), "tidy", [:drop("phone")])])
  stages: List<Stage> = [:run(["v1", "v2"]), :migrate("tidy", ["v2"]), :run(["v1"])]
  expect check_rollout(suite, stages[..2]).passed()
  expect headlines(check_rollout(suite, stages).findings)
    == [`tidy loses phone: expected "555", found nothing`]
}

test "a migration isn't blamed for putting a misreading right, but is for destroying the value" {
  stages: List<Stage> = [:run(["v1"]), :migrate("titles", ["v3"])]
  misreading = `v3 misreads name: expected "Ann", found nothing`
  mended = check_rollout(renaming(:move("name", "title"), [may_misread("name")]), stages)
  expect mended.passed() and headlines(mended.accepted) == [misreading]
  expect headlines(check_rollout(renaming(:drop("name")), stages).findings)
    == [misreading, `titles loses name: expected "Ann", found nothing`]
}

test "a migration isn't blamed for a value that an update had already lost" {
  script: List<Edit> = [each(Edit.drop("other"), Edit.fill("tier", "free"))]
  var suite = fleet_of([untiered(:anew), tiered()])
  suite.versions[1] = bringing(suite.versions[1], "tiers", script)
  is_accepted = each(true, false)
  if is_accepted { suite.acceptable.push(may_lose("tier", "v1")) }

  outcome = check_rollout(suite, [:run(["v1", "v2"]), :migrate("tiers", ["v2"])])
  expect outcome.passed() == is_accepted
  expect headlines(outcome.findings + outcome.accepted)
    == [`v1 loses tier: expected "gold", found nothing`]
}

test "an update is blamed for a value whose next reader only starts after a migration" {
  var suite = suite_of([wide("v1"), narrow("v2", :anew), bringing(wide("v3"), "idle", [])])
  suite.acceptable = [may_misread("phone"), may_lose("phone", "idle")]
  stages: List<Stage> = [:run(["v1"]), :run(["v2"]), :migrate("idle", []), :run(["v3"])]
  expect shown(check_rollout(suite, stages).findings) == [
    """
      v2 loses phone: expected "555", found nothing
        1. v1 writes name = "Ann", phone = "555"
        2. v2 sets name to "Ann"  <- here
        3. idle migrates it
        4. v3 reads it
      """,
  ]
}

// v1 stops, a and b run, and then v3 starts, which reads the name from this column.
fn after_two(a: Edit, b: Edit, column: Str) -> List<Finding> {
  second = bringing(narrow("v2", :writing_back), "a", [a])
  var suite =
    suite_of([narrow("v1", :writing_back), second, bringing(renamed("v3", [column]), "b", [b])])
  suite.acceptable.push(may_misread("name"))
  check_rollout(suite, [:run(["v1"]), :migrate("a", []), :migrate("b", []), :run(["v3"])]).findings
}

test "two migrations may move a value by way of a column that no version reads" {
  column = each("name", "title")
  expect after_two(:move("name", "spare"), :move("spare", column), column).is_empty()
}

test "of two migrations, the one that lost the value is blamed" {
  column = each("name", "title")
  expect shown(after_two(:drop("name"), :copy_over("name", "title"), column)) == [
    """
      a loses name: expected "Ann", found nothing
        1. v1 writes name = "Ann"
        2. a migrates it  <- here
        3. b migrates it
        4. v3 reads it
      """,
  ]
  expect headlines(after_two(:move("name", column), :drop(column), column))
    == [`b loses name: expected "Ann", found nothing`]
}

test "one migration's accepted loss doesn't excuse another's" {
  var suite = renaming(:drop("title"), [may_lose("name", "a")])
  suite.versions[1] = bringing(suite.versions[1], "a", [:move("name", "title")])
  stages: List<Stage> = [:migrate("a", ["v1", "v2"]), :migrate("titles", []), :run(["v2"])]
  expect headlines(check_rollout(suite, stages).findings)
    == [`titles loses name: expected "Ann", found nothing`]
}

test "a migration doesn't hide a backfill's loss, on either side of it" {
  var suite = suite_of([wide("v1"), narrow("v2", :writing_back), bringing(wide("v3"), "idle", [])])
  suite.acceptable = [may_misread("phone"), may_lose("phone", "idle")]
  var stages: List<Stage> = [:run(["v1"]), :backfill("v2"), :run(["v3"])]
  stages.insert(each(1, 2), :migrate("idle", []))
  expect headlines(check_rollout(suite, stages).findings)
    == [`v2 loses phone: expected "555", found nothing`]
}

test "a backfill doesn't hide a migration's loss, but may mend it" {
  mends = each(true, false)
  stages: List<Stage> = offline[..2] + [:backfill(if mends { "v2" } else { "v3" }), :run(["v1"])]
  outcome = check_rollout(renaming(:move("name", "title"), [may_misread("name")]), stages)
  expect headlines(outcome.findings).first()
    == if mends { none } else { some(`titles loses name: expected "Ann", found nothing`) }
}

test "a loss that only a stopped version would have seen excuses nothing after a migration" {
  // v2's updates drop the name's old column. That's accepted, but it's only a loss while v1 runs.
  fleet = [tiered(), tiered(:exact, :anew).with_name_in(["title"]), tiered()]

  var suite = fleet_of(fleet, [may_lose("name", "v2")])
  for edit version in suite.versions {
    version.write = toy("", [name_in(["title", "name"]), kept("tier")]).write
    version.read_only = ["name"]
  }

  suite.versions[2] = bringing(suite.versions[2], "idle", [])
  stages: List<Stage> = [:run(["v1", "v2"]), :run(["v2"]), :migrate("idle", []), :run(["v3"])]
  expect headlines(check_rollout(suite, stages).findings)
    == [`v3 misreads name: expected "Ann", found nothing`]
}

test "one version's accepted loss doesn't hide another's that leaves the same record" {
  droppers = [narrow("v2", :anew), narrow("v3", :anew)]
  var suite = suite_of([wide("v1"), droppers[0], droppers[1], bringing(wide("v4"), "idle", [])])
  (excused, other) = each(("v2", "v3"), ("v3", "v2"))
  suite.acceptable.push(may_lose("phone", excused))
  stages: List<Stage> = [:run(["v1"]), :run(["v2", "v3"]), :migrate("idle", []), :run(["v4"])]
  expect headlines(check_rollout(suite, stages).findings)
    == ["{other} loses phone: expected \"555\", found nothing"]
}

test "what a loss left in a value's place is only owed if that loss was accepted" {
  first = bringing(wide("v2", :shows_unlisted), "a", [:drop("phone")])
  var suite = suite_of([wide("v1"), first, bringing(wide("v3"), "b", [:fill("phone", "000")])])
  is_accepted = each(true, false)
  if is_accepted { suite.acceptable.push(may_lose("phone", "a")) }
  outcome = check_rollout(suite, [:migrate("a", ["v2"]), :migrate("b", ["v2"])])
  expect headlines(outcome.findings).has(`b loses phone: expected "unlisted", found "000"`)
    == is_accepted
}
