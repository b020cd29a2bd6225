// What becomes of a value when a version misreads it, and then stores what it read.

import mixedfleet {
  AcceptableLoss, Change, Fields, Hop, Stage, Suite, Version, check, check_rollout,
}
import ./fleets { Odds, TierDesign, TierReading, odd_tier_fleet, tier_fleet }
import ./helpers { headlines, may_lose, may_misread, named, shown }
import ./toys {
  Editing, GoldReading, Kept, Row, Toy, blank_cell, fleet_of, kept, name_in, refuse_write, showing,
  tiered, untiered, with_clearing,
}

// The name's column goes from "name" to "title". v2 writes both, and prefers to read the new one.
fn renaming(usual: Toy = untiered()) -> List<Toy> {
  [usual, usual.with_name_in(["title", "name"]), usual.with_name_in(["title"])]
}

const destroyed_edit = """
  v2 loses name: expected "Bo", found "Ann"
    1. v2 writes name = "Ann"
    2. v1 sets name to "Bo"
    3. v2 rewrites it in a backfill  <- here
    4. v2 reads it
  """

test "there's no route through a backfill that destroys an edit" {
  report = check(fleet_of(renaming(), [may_misread("name", "v2")]))
  expect report.route is none
  expect report.table.is_safe_together("v1", "v2") and report.table.is_safe_together("v2", "v3")
  expect shown(report.findings).has(destroyed_edit)
}

test "a backfill's loss that's accepted in storing opens the route, and is listed" {
  by: Str? = each(some("v2"), none)
  report = check(fleet_of(renaming(), [may_misread("name", "v2"), may_lose("name", by)]))
  expect report.route
    == some([Hop { from: "v1", to: "v2" }, Hop { from: "v2", to: "v3", needs_backfill: true }])
  expect headlines(report.accepted).has(`v2 misreads name: expected "Bo", found "Ann"`)
  expect shown(report.accepted).has(destroyed_edit)
}

const ends_in_backfill: List<Stage> = [:run(["v1", "v2"]), :backfill("v2")]

test "a plan that ends with the backfill fails, whatever another version may lose" {
  var suite = fleet_of(renaming()[..2], [may_misread("name", "v2")])
  if each(false, true) { suite.acceptable.push(may_lose("name", "v1")) }
  expect shown(check_rollout(suite, ends_in_backfill).findings) == [destroyed_edit]
}

test "a misreading that wasn't accepted doesn't hide the backfill's loss" {
  expect headlines(check_rollout(fleet_of(renaming()[..2]), ends_in_backfill).findings)
    == [`v2 misreads name: expected "Bo", found "Ann"`, `v2 loses name: expected "Bo", found "Ann"`]
}

fn tiers(readings: [GoldReading], take acceptable: List<AcceptableLoss>) -> Suite<Row> {
  fleet_of(readings.map(gold => tiered(gold)), acceptable)
}

fn backfilled_by(version: Str) -> List<Stage> {
  [:run(["v1", "v2"]), :backfill(version), :run(["v2"])]
}

test "a backfill loses a case that its version doesn't understand" {
  by: Str? = each(some("v1"), none)
  suite = tiers([:gold_as_free, :exact], [may_misread("tier", by)])
  findings = check_rollout(suite, backfilled_by("v1")).findings
  expect headlines(findings) == [`v1 loses tier: expected "gold", found "free"`]
  expect shown(findings).has("""
    v1 loses tier: expected "gold", found "free"
      1. v2 writes name = "Ann", tier = "gold"
      2. v1 rewrites it in a backfill  <- here
      3. v2 reads it
    """)
}

test "a backfill by the version that reads the value rightly passes" {
  suite = tiers([:gold_as_free, :exact], [may_misread("tier", "v1")])
  outcome = check_rollout(suite, backfilled_by("v2"))
  expect outcome.passed()
  expect headlines(outcome.accepted) == [`v1 misreads tier: expected "gold", found "free"`]
}

test "a backfill of a misread value passes only if a later version still reads it rightly" {
  suite = tiers([:gold_as_other, :exact], [may_misread("tier", "v1")])
  outcome = check_rollout(suite, backfilled_by("v1"))
  expect outcome.passed()
  expect headlines(outcome.accepted) == [`v1 misreads tier: expected "gold", found "other"`]

  expect headlines(check_rollout(suite, backfilled_by("v1")[..2]).findings)
    == [`v1 loses tier: expected "gold", found "other"`]
}

test "of two backfills that misread a value, only one that destroys it is blamed" {
  stages: List<Stage> = [:run(["v3"]), :backfill("v1"), :backfill("v2"), :run(["v3"])]
  harmless = tiers([:gold_as_other, :gold_as_other, :exact], [may_misread("tier")])
  expect check_rollout(harmless, stages).passed()

  second = tiers([:gold_as_other, :gold_as_free, :exact], [may_misread("tier")])
  expect headlines(check_rollout(second, stages).findings)
    == [`v2 loses tier: expected "gold", found "free"`]

  first = tiers([:gold_as_free, :gold_as_free, :exact], [may_misread("tier")])
  expect headlines(check_rollout(first, stages).findings)
    == [`v1 loses tier: expected "gold", found "free"`]
}

// v2 and v3 misread "gold" but pass it on. v4 reads it, once the name's old column has gone.
fn relay() -> Suite<Row> {
  var suite = fleet_of(
    [
      tiered(:exact, :anew),
      tiered(:gold_as_other).with_name_in(["title", "name"]),
      tiered(:gold_as_other).with_name_in(["title"]),
    ],
    [may_misread("tier")],
  )

  suite.versions.push(
    Toy { fields: [name_in(["title"]), kept("tier")], is_strict: true }.version("v4")
  )
  suite
}

test "a backfill isn't blamed if the right value is read only after another backfill" {
  stages: List<Stage> = [:run(["v1", "v2"]), :backfill("v2"), :backfill("v3"), :run(["v4"])]
  expect check_rollout(relay(), stages).passed()
  expect not check_rollout(relay(), stages[..3]).passed()
}

test "a route is found even if the version that clears its backfill starts a hop later" {
  report = check(relay())
  expect report.route == some([
    Hop { from: "v1", to: "v2" },
    Hop { from: "v2", to: "v3", needs_backfill: true },
    Hop { from: "v3", to: "v4", needs_backfill: true },
  ])
  expect report.accepted.all(finding => finding.culprit().action is :read)
}

test "a backfill isn't blamed for a value that an update had already lost" {
  is_accepted = each(true, false)
  var suite = fleet_of([untiered(:anew), tiered()])
  if is_accepted { suite.acceptable.push(may_lose("tier", "v1")) }
  outcome = check_rollout(suite, ends_in_backfill)
  expect outcome.passed() == is_accepted
  expect headlines(outcome.findings + outcome.accepted)
    == [`v1 loses tier: expected "gold", found nothing`]
}

fn is_gold(record: Fields, _field: Str) -> Bool { record.get("tier") == "gold" }
fn has_no_tier(record: Fields, _field: Str) -> Bool { not record.has("tier") }

test "a backfill that leaves a field out owes the right value, and not a misread one" {
  suite = fleet_of([tiered(:gold_as_free), tiered(), untiered()], [may_misread("tier")])
  gold_only = Version { ..suite.versions[1], can_set: is_gold }
  reader = Version { ..suite.versions[0], can_set: has_no_tier, read_only: ["name", "tier"] }
  stages: List<Stage> = [:run(["v1", "v2"]), :backfill("v3"), :run(["v2"])]
  outcome = check_rollout(
    Suite {
      ..suite,
      versions: [reader, gold_only, suite.versions[2]],
      samples: [suite.samples[0], named("Bo")],
    },
    stages,
  )
  expect headlines(outcome.findings) == [`v3 loses tier: expected "gold", found nothing`]
}

test "an update can't store what it misread, even once no version that runs could tell" {
  stages: List<Stage> = [:run(["v1"]), each(Stage.run(["v2"]), Stage.backfill("v2"))]
  fleet = [tiered(), tiered(:gold_as_free, :writing_back)]
  loss = """
    v2 loses tier: expected "gold", found "free"
      1. v1 writes name = "Ann", tier = "gold"
      2. v2 sets name to "Ann"  <- here
      3. v2 reads it
    """

  expect shown(check_rollout(fleet_of(fleet, [may_misread("tier")]), stages).findings).has(loss)
  outcome = check_rollout(fleet_of(fleet, [may_misread("tier"), may_lose("tier")]), stages)
  expect outcome.passed() and shown(outcome.accepted).has(loss)
}

test "a route may end in versions that misread a value, but not in one whose updates destroy it" {
  editing = each(Editing.in_place, Editing.writing_back)
  fleet = [tiered(), tiered(:gold_as_free), tiered(:gold_as_free, editing)]
  report = check(fleet_of(fleet, [may_misread("tier")]))
  expect report.table.is_safe_together("v1", "v2") and report.table.is_safe_together("v2", "v3")
  expect (report.route is none) == (editing == :writing_back)
}

// This knows nothing of how blame is assigned. It only looks at what's left in the row.
test "whatever may be misread, no step of a plan that passes wipes out a stored value" {
  editing = each(Editing.all)
  designs = [TierReading.exact, each(TierReading.all), each(TierReading.all)].map(
    tier => TierDesign { tier, editing }
  )

  suite = tier_fleet(designs, [may_misread("tier")])
  stages: List<Stage> = [
    :run(["v1"]),
    each(Stage.run(["v2"]), Stage.backfill("v2")),
    each(Stage.run(["v3"]), Stage.backfill("v3")),
  ]

  // If the last version doesn't know the tier, the field has been retired, and may be dropped.
  if designs[2].tier == :unknown or not check_rollout(suite, stages).passed() { return }

  var row = suite.versions[0].write(suite.samples[0])
  for at in 1..stages.size {
    version = suite.versions[at]
    if stages[at] is :backfill(_) { row = version.write(version.read(row)) }
    row = version.update(row, Change { field: "name", value: "Bo" })
    expect row.has(("tier", "gold"))
  }
}

// v1 misreads "gold", v2 shows it for a missing tier, and v3 doesn't know the tier.
fn gold_by_default(take acceptable: List<AcceptableLoss>) -> Suite<Row> {
  golden = Toy { fields: [kept("name"), Kept { ..showing("tier", "gold"), blanks: :stored }] }
  with_clearing(fleet_of([tiered(:gold_as_free), golden, untiered()], acceptable))
}

test "an accepted misreading doesn't excuse a backfill whose loss another version's default hides" {
  suite = gold_by_default([may_misread("tier")])

  outcome = check_rollout(suite, [:run(["v2", "v1"]), :backfill("v3"), :run(["v1", "v2"])])
  expect headlines(outcome.findings).has(`v3 loses tier: expected "gold", found nothing`)
  expect not headlines(outcome.accepted).has(`v1 misreads tier: expected "gold", found nothing`)
}

test "a backfill isn't cleared by a version that a refused backfill keeps the record from" {
  var suite = tiers([:gold_as_free, :exact, :exact], [may_misread("tier")])
  suite.versions[2].write = refuse_write
  outcome = check_rollout(suite, [:run(["v2"]), :backfill("v1"), :backfill("v3")])
  expect headlines(outcome.findings).has(`v1 loses tier: expected "gold", found "free"`)
}

test "a backfill isn't cleared by a default that shows once the field has been dropped" {
  suite = gold_by_default([may_misread("tier"), may_lose("tier", "v3")])

  outcome = check_rollout(suite, [:run(["v2"]), :backfill("v1"), :backfill("v3"), :run(["v2"])])
  expect headlines(outcome.findings) == [`v1 loses tier: expected "gold", found "free"`]
}

test "an update that's skipped because its version misread the old value is a loss in storing" {
  skipping = Toy { ..tiered(:gold_as_free), skips_unchanged: true }
  suite = fleet_of([skipping, tiered()], [may_misread("tier", each(none, some("v1")))])
  report = check(with_clearing(suite))
  expect not report.table.is_safe_together("v1", "v2") and report.route is none
  expect shown(report.findings) == [
    """
      v1 loses tier: expected "free", found "gold"
        1. v2 writes name = "Ann", tier = "gold"
        2. v1 sets tier to "free"  <- here
        3. v2 reads it
      """,
  ]
}

// This too only looks at what's left in the row.
test "whatever may be misread, each update of a pair that's safe together reaches the row" {
  editor = TierDesign {
    tier: each(:exact, :gold_as_free, :gold_as_other),
    editing: each(Editing.all),
  }

  odds: Odds = [
    (2, each(:stores_blank, :defaults_to_free, :defaults_to_gold)),
    (2, each(:stores_blank, :ignores_clearing, :skips_unchanged)),
  ]

  suite = odd_tier_fleet([TierDesign { tier: :exact }, editor], odds, [may_misread("tier")])
  if not check(suite).table.is_safe_together("v1", "v2") { return }

  for written in suite.samples {
    for edited in suite.samples.filter(sample => suite.versions[1].can_set(sample, "tier")) {
      change = Change { field: "tier", value: edited.get("tier") }
      row = suite.versions[1].update(suite.versions[0].write(written), change)
      expect row.first_where(cell => cell.0 == "tier" and cell.1 != blank_cell)?.1 == change.value
    }
  }
}

test "an update that lets a version read the right value again loses nothing" {
  // v3 finds no name in v1's records, until an update by v2 has filled in the new column.
  suite = fleet_of(renaming(tiered(:exact, :writing_back)), [may_misread("name", "v3")])
  outcome = check_rollout(suite, [:run(["v1"]), :run(["v2", "v3"])])
  expect headlines(outcome.findings) == []
  expect headlines(outcome.accepted) == [`v3 misreads name: expected "Ann", found nothing`]
}
