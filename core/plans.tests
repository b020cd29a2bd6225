// Checks a whole report against the slow models. The stages of each route and rollback are spelled
// out here, and not taken from the code that plans them.

import ./acceptance { AcceptableLoss }
import ./blame_model { has_only_declared_losses }
import ./declarations { Excused, Field, Withheld, all_but, migrations_may_lose }
import ./fleets {
  NameColumns, Odds, PhoneDesign, Quirks, TierDesign, odd_tier_fleet, phone_fleet, tier_fleet,
}
import ./model { model_passes }
import ./report { Report, report_on }
import ./rollouts { OneOfThree }
import ./route { Hop }
import ./schedule { Stage }
import ./scripts { NameEdit, Script, with_scripts }
import ./suite { Suite }
import ./survival { Change }
import ./toys { Editing, Row, withdrawing }

// A rollout so far, and the versions that are running as it ends.
data Progress { stages: List<Stage>, running: List<Text> }

// The upgrade that a report is about, as far as each of its stages in turn.
fn progress_of(report: Report, suite: Suite<Row>) -> List<Progress> {
  names = suite.versions.filter(version => not version.is_withdrawn).map(version => version.name)
  in_turn = List.filled_by(names.size - 1, at => Hop { from: names[at], to: names[at + 1] })
  var stages = List<Stage>(), progress = List<Progress>()
  for hop in report.route else in_turn {
    if hop.needs_backfill {
      stages.push(:backfill(hop.from))
      progress.push(Progress { stages, running: [hop.from] })
    }

    var is_in_hop = false
    for version in suite.versions {
      if is_in_hop and version.migration is some(migration) {
        stages.push(:migrate(migration.name, [hop.from]))
        progress.push(Progress { stages, running: [hop.from] })
      }

      is_in_hop = (is_in_hop or version.name == hop.from) and version.name != hop.to
    }

    stages.push(:run([hop.from, hop.to]))
    progress.push(Progress { stages, running: [hop.from, hop.to] })
  }

  progress
}

fn expect_right_report(suite: Suite<Row>, passes: fn([Stage]) -> Bool) {
  report = report_on(suite)
  names = suite.versions.map(version => version.name)
  for at, newer in names {
    for older in names[..at] {
      expect report.table.is_safe_together(older, newer) == passes([:run([older, newer])])
    }
  }

  progress = progress_of(report, suite)
  if report.route is not none { expect passes(progress[progress.size - 1].stages) }
  for version in suite.versions.filter(version => version.is_withdrawn) {
    expect not progress.any(now => now.running.has(version.name))
  }

  unsafe_at = progress.find_where(now => not passes(now.stages + [:run([names[0]] + now.running)]))
  expect report.rollback_point?.stages_before == unsafe_at
  if report.rollback_point is some(point) {
    expect point.to == names[0] and progress[point.stages_before].stages.last() == point.stage
  }

  // The report says why there's no route, or no way back.
  if report.route is none or unsafe_at is not none { expect not report.findings.is_empty() }
}

test "the table, the route and the rollback point are the first model's" (
  designs: [PhoneDesign; 4],
  quirks: [Quirks; 4],
) {
  suite = if each(false, true) { phone_fleet(designs, quirks) } else { phone_fleet(designs) }
  expect_right_report(suite, stages => model_passes(suite, stages))
}

// Few drawn fleets have a route that needs a backfill, and many of these do.
test "the report is the first model's for each fleet that renames a column over three versions" {
  designs = NameColumns.all.map(name_columns => {
    usual = PhoneDesign { name_columns, has_phone: each(false, true) }
    each(usual, PhoneDesign { ..usual, editing: :anew }, PhoneDesign { ..usual, is_strict: true })
  })

  suite = phone_fleet(designs)
  expect_right_report(suite, stages => model_passes(suite, stages))
}

test "with some losses accepted, the report is the second model's" (
  designs: [TierDesign; 3],
  odds: Odds,
  withheld: Withheld,
) {
  suite = Suite { ..odd_tier_fleet(designs, odds, all_but(withheld)), max_updates: 1 }
  expect_right_report(suite, stages => has_only_declared_losses(suite, stages))
}

test "the report is the second model's for fleets with migrations" (
  designs: [TierDesign; 3],
  scripts: [Script; 2],
  withheld: Withheld,
  excused: Excused,
) {
  plain = odd_tier_fleet(designs, [], all_but(withheld) + migrations_may_lose(excused))
  suite = Suite { ..with_scripts(plain, scripts, "tier"), max_updates: 1 }
  expect_right_report(suite, stages => has_only_declared_losses(suite, stages))
}

test "the report is the first model's for each two migrations of a renamed column" {
  editing = each(Editing.writing_back, Editing.anew)
  designs = NameColumns.all.map(name_columns => PhoneDesign { name_columns, editing })
  scripts = [Script { name: each(NameEdit.all) }, Script { name: each(NameEdit.all) }]
  suite = with_scripts(phone_fleet(designs), scripts, "phone")
  expect_right_report(suite, stages => model_passes(suite, stages))
}

test "the report is the second model's with versions withdrawn, whose migrations still run" (
  designs: [TierDesign; 4],
  scripts: [Script; 2],
  is_withdrawn: [Bool; 2],
  excused: Excused,
) {
  plain = odd_tier_fleet(designs, [], all_but([]) + migrations_may_lose(excused))
  var suite = Suite { ..with_scripts(plain, scripts, "tier"), max_updates: 1 }
  for at, mark in is_withdrawn { suite.versions[at + 1].is_withdrawn = mark }
  expect_right_report(suite, stages => has_only_declared_losses(suite, stages))
}

// The withdrawn versions bring no migrations here.
fn expect_as_if_absent(unmarked: Suite<Row>, withdrawn: [Text]) {
  report = report_on(withdrawing(unmarked, withdrawn))
  versions = unmarked.versions.filter(version => not withdrawn.has(version.name))
  without = report_on(Suite { ..unmarked, versions })
  expect report.route == without.route and report.rollback_point == without.rollback_point
  expect report.table == report_on(unmarked).table

  // Only the table's chains run a withdrawn version.
  in_table = report.table.findings() + report.table.accepted()
  for finding in report.findings + report.accepted {
    expect in_table.has(finding) or not finding.chain.any(step => withdrawn.has(step.version))
  }
}

test "the route and the rollback point are those of the suite without its withdrawn versions" (
  designs: [PhoneDesign; 5],
  withdrawn: [OneOfThree; 2],
) {
  expect_as_if_absent(phone_fleet(designs), withdrawn.map(pick => "v{pick + 1}"))
}

test "a withdrawn version is as good as absent, with misreadings and migrations around it" (
  designs: [TierDesign; 4],
  scripts: [Script; 3],
) {
  declared = Field.all.map(field => AcceptableLoss { field: "{field}", during: :reading })
  var suite = with_scripts(tier_fleet(designs, declared), scripts, "tier")
  suite.max_updates = 1
  suite.versions[2].migration = none
  expect_as_if_absent(suite, ["v3"])
}

// A record, and the value that one of its fields was last given. `visits` counts the times that
// this stage has rewritten it, and `is_new` says that it was written during this stage.
data Watched { row: Row, given: Change?, stage: Int, visits: Int, is_new: Bool, updates_left: Int }

// This knows nothing of how blame is assigned. It follows every chain, and expects that the field's
// value is still in the row, or that some version can get it out.
fn expect_kept(suite: Suite<Row>, stages: [Stage], field: Str, record: Watched) {
  knowers = suite.versions.filter(version => version.fields.has(field))
  remaining = stages[record.stage..].flat_map(stage => stage.running())
  is_retired = not knowers.any(version => remaining.has(version.name))
  if is_retired { return }

  if record.given is some(given) {
    expect record.row.any(cell => cell.1 == given.value)
      or knowers.any(own => (own.read(record.row).get(field) == given.value) catch _ { false })
  }

  stage = stages[record.stage]
  running = suite.versions.filter(version => stage.running().has(version.name))
  for version in running {
    for target in version.fields {
      if record.updates_left == 0 or version.read_only.has(target) { continue }
      for sample in suite.samples.filter(sample => version.can_set(sample, target)) {
        change = Change { field: target, value: sample.get(target) }
        var next = Watched { ..record, updates_left: record.updates_left - 1 }
        next.row = version.update(record.row, change)
        if target == field { next.given = change }
        expect_kept(suite, stages, field, next)
      }
    }
  }

  (fewest, most) = match stage {
    :run(_) => (0, 0)
    :backfill(_) => (1, 1)
    :migrate(_, _) => (if record.is_new { 0 } else { 1 }, 2)
  }

  if record.visits < most {
    row = if stage is :migrate(name, _) {
      migrations = suite.versions.filter_map(version => version.migration)
      migrations.filter(own => own.name == name)[0].migrate(record.row)
    } else {
      running[0].write(running[0].read(record.row))
    }

    expect_kept(suite, stages, field, Watched { ..record, row, visits: record.visits + 1 })
  }

  if record.visits >= fewest {
    next = Watched { ..record, stage: record.stage + 1, visits: 0, is_new: false }
    expect_kept(suite, stages, field, next)
  }
}

fn expect_route_keeps(take suite: Suite<Row>, field: Field, other: Field) {
  var acceptable = Field.all.map(own => AcceptableLoss { field: "{own}", during: :reading })
  acceptable.push(AcceptableLoss { field: "{other}" })
  suite.acceptable = acceptable
  report = report_on(suite)
  if report.route is none { return }

  progress = progress_of(report, suite)
  for stage, now in progress {
    for version in suite.versions.filter(version => now.running.has(version.name)) {
      for sample in suite.samples {
        if not version.fields.all(own => version.can_set(sample, own)) { continue }
        written = Change { field: "{field}", value: sample.get("{field}") }
        given = if version.fields.has(written.field) { some(written) } else { none }
        record = Watched {
          row: version.write(sample),
          given,
          stage,
          visits: 0,
          is_new: true,
          updates_left: 2,
        }

        expect_kept(suite, progress[progress.size - 1].stages, written.field, record)
      }
    }
  }
}

test "no route destroys a value, whatever may be misread and whichever other field may be lost" (
  designs: [TierDesign; 3],
  odds: Odds,
) {
  (field, other) = each((Field.name, Field.tier), (Field.tier, Field.name))
  expect_route_keeps(odd_tier_fleet(designs, odds, []), field, other)
}

test "no route with migrations destroys a value, whatever may be misread" (
  designs: [TierDesign; 3],
  scripts: [Script; 2],
  odds: Odds,
) {
  (field, other) = each((Field.name, Field.tier), (Field.tier, Field.name))
  suite = with_scripts(odd_tier_fleet(designs, odds, []), scripts, "tier")
  expect_route_keeps(suite, field, other)
}
