// What a migration fills in, for a version that's yet to start.

import mixedfleet { Change, Fields, Hop, Stage, Suite, Version, check, check_rollout }
import ./fleets { Chore, ColumnDesign, Knowing, TierValue, column_fleet }
import ./helpers {
  declarations_needed, gold_and_free, headlines, may_lose, may_misread, named, person, shown,
}
import ./rollouts { MixedRollout }
import ./scripts { Edit, bringing }
import ./toys { Editing, Kept, Row, kept, name_in, showing, toy }

// v2 brings the migration, but only v3 knows the tier.
fn early_tiers(first: Editing) -> Suite<Row> {
  Suite {
    versions: [
      toy("v1", [kept("name")], first),
      bringing(toy("v2", [kept("name")]), "tiers", [:fill("tier", "free")]),
      toy("v3", [kept("name"), kept("tier")]),
    ],
    samples: gold_and_free(),
  }
}

const backfilled: List<Stage> = [
  :migrate("tiers", ["v1"]),
  :run(["v1", "v2"]),
  :backfill("v2"),
  :run(["v2", "v3"]),
]

test "a backfill can't erase what a migration filled in" {
  suite = early_tiers(:anew)
  expect check(suite).route is none
  expect shown(check_rollout(suite, backfilled).findings).has("""
    v2 loses tier: expected "free", found nothing
      1. v1 writes name = "Ann"
      2. tiers migrates it
      3. v2 rewrites it in a backfill  <- here
      4. v3 reads it
    """)
}

test "each version that erases a filled value has to be declared" {
  var suite = early_tiers(:anew)
  (excused, other) = each(("v1", "v2"), ("v2", "v1"))
  suite.acceptable = [may_misread("tier"), may_lose("tier", excused)]
  expect headlines(check_rollout(suite, backfilled).findings)
    == ["{other} loses tier: expected \"free\", found nothing"]

  suite.acceptable = [may_lose("tier", "v1"), may_lose("tier", "v2")]
  expect check_rollout(suite, backfilled).passed()
}

test "a filled value may be erased if no later version knows it, or if it's their default" {
  var suite = early_tiers(:anew)
  expect check_rollout(suite, backfilled[..3]).passed()

  suite.versions[2] = toy("v3", [kept("name"), showing("tier", "free")])
  expect check_rollout(suite, backfilled).passed()
}

fn crediting(script: Edit) -> Suite<Row> {
  newer = bringing(toy("v2", [kept("name"), kept("credit")]), "credits", [script])
  Suite {
    versions: [toy("v1", [kept("name")]), newer],
    samples: [person("Ann", "credit", "1"), person("Bo", "credit", "2")],
  }
}

test "a restart can't pay a credit again" {
  report = check(crediting(:add_ten("credit")))
  expect report.route is none
  expect shown(report.findings).has("""
    credits loses credit: expected "10", found "20"
      1. v1 writes name = "Ann"
      2. credits migrates it
      3. credits migrates it  <- here
      4. v2 reads it
    """)
}

test "there's a route if a restart's second credit is accepted, or is never paid" {
  suite = each(
    Suite { ..crediting(:add_ten("credit")), acceptable: [may_lose("credit", "credits")] },
    crediting(:fill("credit", "10")),
  )

  expect check(suite).route == some([Hop { from: "v1", to: "v2", migrations: ["credits"] }])
}

test "a restart can't wipe what the first run moved to a new field" {
  script: List<Edit> = [:move_or_clear("note", "comment"), :fill("comment", "")]
  suite = Suite {
    versions: [
      toy("v1", [kept("name"), kept("note")]),
      bringing(toy("v2", [kept("name"), kept("comment")]), "comments", script),
    ],
    samples: [
      Map.of_pairs([("name", "Ann"), ("note", "a"), ("comment", "c")]),
      Map.of_pairs([("name", "Bo"), ("note", "b"), ("comment", "d")]),
    ],
  }

  stages: List<Stage> = [:run(["v1"]), :migrate("comments", []), :run(["v2"])]
  expect shown(check_rollout(suite, stages).findings) == [
    """
      comments loses comment: expected "a", found ""
        1. v1 writes name = "Ann", note = "a"
        2. comments migrates it
        3. comments migrates it  <- here
        4. v2 reads it
      """,
  ]
}

test "a restart may fill a field in afresh after an update" {
  report = check(crediting(:copy_over("name", "credit")))
  expect report.route is not none and report.findings.is_empty()
}

// After the credits, another migration runs, and then v3, which keeps the credit in this way.
fn after_credits(credits: Edit, next: Edit, credit: Kept) -> List<Text> {
  var suite = crediting(credits)
  suite.versions.push(bringing(toy("v3", [kept("name"), credit]), "next", [next]))
  stages: List<Stage> = [:migrate("credits", ["v1"]), :migrate("next", []), :run(["v3"])]
  headlines(check_rollout(suite, stages).findings)
}

test "a restart is blamed even if the credit can only be read after another migration" {
  balance = Kept { ..kept("credit"), columns: ["balance"] }
  expect after_credits(:add_ten("credit"), :move("credit", "balance"), balance)
    == [`credits loses credit: expected "10", found "20"`]
}

test "another migration may replace a filled value, but can't erase it" {
  credit = each(kept("credit"), showing("credit", "0"))
  expect after_credits(:fill("credit", "10"), :copy_over("name", "credit"), credit).is_empty()

  found = if credit.shows is none { "nothing" } else { `"0"` }
  expect after_credits(:fill("credit", "10"), :drop("credit"), credit)
    == ["next loses credit: expected \"10\", found {found}"]
}

// v3 refuses a record that has no title, which v2 writes, and which v3's migration copies.
fn needing_titles(first: Editing, tier: Kept) -> Suite<Row> {
  var suite = early_tiers(first)
  both = toy("v2", [name_in(["name", "title"])])
  title = Kept { ..kept("name"), columns: ["title"], old_columns: ["name"], is_required: true }
  suite.versions[1] = Version { ..both, migration: suite.versions[1].migration }
  suite.versions[2] = bringing(toy("v3", [title, tier]), "titles", [:copy_over("name", "title")])
  suite
}

test "a filled value can't be erased while its reader still refuses the record" {
  tier = each(kept("tier"), showing("tier", "paid"))
  found = if tier.shows is none { "nothing" } else { `"paid"` }
  expect headlines(check_rollout(needing_titles(:in_place, tier), backfilled).findings)
    == ["v2 loses tier: expected \"free\", found {found}"]

  stages: List<Stage> = [:migrate("tiers", ["v1"]), :migrate("titles", []), :run(["v3"])]
  expect check_rollout(needing_titles(:in_place, tier), stages).passed()
  expect headlines(check_rollout(needing_titles(:anew, tier), stages).findings)
    == ["v1 loses tier: expected \"free\", found {found}"]
}

test "a default that shows once a migration has made the record readable isn't a filled value" {
  var suite = needing_titles(:in_place, showing("tier", "paid"))
  both = name_in(["name", "title"])
  suite.versions[1] = toy("v2", [both, showing("tier", "free")])
  stages: List<Stage> = [:run(["v1"]), :migrate("titles", []), :backfill("v2"), :run(["v3"])]
  expect check_rollout(suite, stages).passed()
}

fn read_tier_or_title(row: Row) -> Fields {
  var fields = toy("", [name_in(["title"]), kept("tier")]).read(row)
  if not fields.has("tier") and fields.get("name") is some(name) { fields["tier"] = name }
  fields
}

test "a default that comes from a field which a migration put right isn't a filled value" {
  var suite = needing_titles(:in_place, kept("tier"))
  both = name_in(["name", "title"])
  suite.versions[1] = toy("v2", [both, Kept { ..kept("tier"), stores: "free" }])
  suite.versions[2].read = read_tier_or_title
  stages: List<Stage> = [:run(["v1"]), :migrate("titles", []), :backfill("v2"), :run(["v3"])]
  expect shown(check_rollout(suite, stages).findings).is_empty()
}

test "a backfill can't store its misreading of a filled value, even if the reader needs one" {
  var suite = early_tiers(:in_place)
  misreader = toy("v2", [kept("name"), Kept { ..kept("tier"), never_sets: ["free"] }])
  suite.versions[1] = Version {
    ..misreader,
    read: read_free_as_gold,
    migration: suite.versions[1].migration,
  }

  suite.versions[2] =
    toy("v3", [kept("name"), Kept { ..kept("tier"), is_required: each(false, true) }])
  stages: List<Stage> = [:run(["v1"]), :migrate("tiers", []), :backfill("v2"), :run(["v3"])]
  expect headlines(check_rollout(suite, stages).findings)
    == [`v2 loses tier: expected "free", found "gold"`]
}

fn read_free_as_gold(row: Row) -> Fields {
  var fields = toy("", [kept("name"), kept("tier")]).read(row)
  if fields.get("tier") == "free" { fields["tier"] = "gold" }
  fields
}

// A record whose tier nobody has set. `filled` is what a rewrite last stored for the plan's last
// version to read, and `culprit` is the step that has since taken that from it.
data Watched { row: Row, filled: Text? = none, culprit: Text? = none, can_update: Bool = true }

// A plan, and the losses that the search says it has.
data Watch { suite: Suite<Row>, stages: List<Stage>, needed: List<Text> }

fn Watch.tier_in(self, row: Row) -> Text? { @running(@stages.size - 1)[0].read(row).get("tier") }

fn Watch.running(self, stage: Int) -> List<Version<Row>> {
  @suite.versions.filter(version => @stages[stage].running().has(version.name))
}

fn holds(row: Row, value: Str?) -> Bool { row.any(cell => cell.1 == value) }

fn Watch.after(self, record: Watched, take row: Row, step: Str) -> Watched {
  is_gone = record.filled is not none and @tier_in(row) != record.filled
  culprit = if is_gone { record.culprit else step } else { none }
  Watched { ..record, row, culprit }
}

// Starts to watch any new value that a step stored for the last version.
fn Watch.with_fill(self, before: Watched, take after: Watched) -> Watched {
  tier = @tier_in(after.row)
  is_new = tier != @tier_in(before.row) and holds(after.row, tier) and before.culprit is none
  if is_new { Watched { ..after, filled: tier, culprit: none } } else { after }
}

// This knows nothing of how the search follows a filled value. It only has the last version read
// the row.
fn Watch.expect_blame(self, record: Watched, stage: Int, is_rewritten: Bool = false) {
  if stage == @stages.size {
    if record.culprit is some(step) { expect @needed.has(step) }
    return
  }

  for version in @running(stage).filter(_ => record.can_update) {
    row = version.update(record.row, Change { field: "name", value: "Bo" })
    updated = Watched { ..@after(record, row, "{version.name} update"), can_update: false }
    @expect_blame(updated, stage, is_rewritten)
  }

  if is_rewritten or @stages[stage] is :run(_) { return @expect_blame(record, stage + 1) }
  :migrate(name, _) = @stages[stage] else {
    version = @running(stage)[0]
    row = version.write(version.read(record.row))
    var rewritten = @after(record, row, "{version.name} backfill")
    read = version.read(record.row).get("tier")
    if read is none { rewritten = @with_fill(record, rewritten) }

    // What it read is set from now on, and a version that doesn't find that is only misreading.
    is_kept = rewritten.culprit is none or (record.culprit is none and read == record.filled)
    if read is not none and is_kept { return }
    return @expect_blame(rewritten, stage, true)
  }

  script = @suite.versions.filter_map(own => own.migration).filter(own => own.name == name)[0]
  row = script.migrate(record.row)
  once = @with_fill(record, @after(record, row, "{name} migrate"))
  @expect_blame(once, stage, true)
  @expect_blame(@after(once, script.migrate(row), "{name} migrate"), stage, true)
}

fn expect_fills_kept(suite: Suite<Row>, stages: [Stage]) {
  watch = Watch { suite, stages, needed: declarations_needed(suite, stages) }
  for writer in watch.running(0).filter(version => not version.fields.has("tier")) {
    watch.expect_blame(Watched { row: writer.write(named("Ann")) }, 0)
  }
}

test "any step that takes a filled value from a later version is blamed" (
  designs: [ColumnDesign; 4],
  chores: [Chore; 2],
  rollout: MixedRollout,
) {
  expect_fills_kept(column_fleet(designs, chores, []), rollout.stages())
}

test "a step that takes a filled value is blamed, for each two migrations and a stage near them" {
  knowing = Knowing { shows: each(none, some(TierValue.paid)) }
  designs = [
    ColumnDesign {},
    ColumnDesign { editing: each(Editing.in_place, Editing.anew) },
    ColumnDesign { knowing },
  ]
  chores = [
    each(Chore.fill(:tier, :free), Chore.add_ten(:tier)),
    each(Chore.idle, Chore.fill(:tier, :paid), Chore.drop(:tier), Chore.add_ten(:tier)),
  ]

  var stages: List<Stage> = [:migrate("m2", ["v1"]), :migrate("m3", ["v1"]), :run(["v3"])]
  stages.insert(each(1, 2), each(Stage.run(["v2"]), Stage.backfill("v2")))
  expect_fills_kept(column_fleet(designs, chores, []), stages)
}
