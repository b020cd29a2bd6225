// Checks a whole report against the slow models. The stages of each route and rollback are spelled
// out here, and not taken from the code that plans them.

import ./acceptance { AcceptableLoss }
import ./blame_model { Field, Odds, Withheld, all_but, has_only_declared_losses, odds_of }
import ./model { model_passes }
import ./oddities { odd_suite }
import ./report { Report, report_on }
import ./route { Hop }
import ./schedule { Stage }
import ./suite { Suite }
import ./survival { Change }
import ./toys { Design, Habits, NameColumns, Quirks, Row, Strangers, suite_from }

// A rollout so far, and the versions that are running as it ends.
data Progress { stages: List<Stage>, running: List<Text> }

// The upgrade that a report is about, as far as each of its stages in turn.
fn progress_of(report: Report) -> List<Progress> {
  names = report.table.versions
  in_turn = List.filled_by(names.size - 1, at => Hop { from: names[at], to: names[at + 1] })
  var stages = List<Stage>(), progress = List<Progress>()
  for hop in report.route else in_turn {
    if hop.needs_backfill {
      stages.push(:backfill(hop.from))
      progress.push(Progress { stages, running: [hop.from] })
    }

    stages.push(:run([hop.from, hop.to]))
    progress.push(Progress { stages, running: [hop.from, hop.to] })
  }

  progress
}

fn expect_right_report(suite: Suite<Row>, passes: fn([Stage]) -> Bool) {
  report = report_on(suite)
  names = suite.versions.map(version => version.name)
  for at, newer in names {
    for older in names[..at] {
      expect report.table.is_safe_together(older, newer) == passes([:run([older, newer])])
    }
  }

  progress = progress_of(report)
  if report.route is not none { expect passes(progress[progress.size - 1].stages) }

  unsafe_at = progress.find_where(now => not passes(now.stages + [:run([names[0]] + now.running)]))
  expect report.rollback_point?.stages_before == unsafe_at
  if report.rollback_point is some(point) {
    expect point.to == names[0] and progress[point.stages_before].stages.last() == point.stage
  }

  // The report says why there's no route, or no way back.
  if report.route is none or unsafe_at is not none { expect not report.findings.is_empty() }
}

test "the table, the route and the rollback point are the first model's" (
  designs: [Design; 4],
  quirks: [Quirks; 4],
) {
  suite = if each(false, true) { suite_from(designs, quirks) } else { suite_from(designs) }
  expect_right_report(suite, stages => model_passes(suite, stages))
}

// Few drawn fleets have a route that needs a backfill, and many of these do.
test "so they are for each fleet that renames a column over three versions" {
  designs = NameColumns.all.map(name_columns => {
    Design { name_columns, has_phone: each(false, true), strangers: each(Strangers.all) }
  })

  suite = suite_from(designs)
  expect_right_report(suite, stages => model_passes(suite, stages))
}

test "with some losses accepted, they're the second model's" (
  habits: [Habits; 3],
  odds: Odds,
  withheld: Withheld,
) {
  suite = Suite { ..odd_suite(habits, odds_of(odds), all_but(withheld)), max_updates: 1 }
  expect_right_report(suite, stages => has_only_declared_losses(suite, stages))
}

// A record, and the value that one of its fields was last given.
data Watched { row: Row, given: Change?, stage: Int, is_rewritten: Bool, updates_left: Int }

// This knows nothing of how blame is assigned. It follows every chain, and expects that the field's
// value is still in the row, or that some version can get it out.
fn expect_kept(suite: Suite<Row>, stages: [Stage], field: Str, record: Watched) {
  knowers = suite.versions.filter(version => version.fields.has(field))
  remaining = stages[record.stage..].flat_map(stage => stage.running())
  is_retired = not knowers.any(version => remaining.has(version.name))
  if is_retired { return }

  if record.given is some(given) {
    expect record.row.any(cell => cell.1 == given.value)
      or knowers.any(own => (own.read(record.row).get(field) == given.value) catch _ { false })
  }

  stage = stages[record.stage]
  running = suite.versions.filter(version => stage.running().has(version.name))
  for version in running {
    for target in version.fields {
      if record.updates_left == 0 or version.read_only.has(target) { continue }
      for sample in suite.samples.filter(sample => version.can_set(sample, target)) {
        change = Change { field: target, value: sample.get(target) }
        var next = Watched { ..record, updates_left: record.updates_left - 1 }
        next.row = version.update(record.row, change)
        if target == field { next.given = change }
        expect_kept(suite, stages, field, next)
      }
    }
  }

  next = if stage is :backfill(_) and not record.is_rewritten {
    Watched { ..record, row: running[0].write(running[0].read(record.row)), is_rewritten: true }
  } else {
    Watched { ..record, stage: record.stage + 1, is_rewritten: false }
  }

  expect_kept(suite, stages, field, next)
}

test "no route destroys a value, whatever may be misread and whichever other field may be lost" (
  habits: [Habits; 3],
  odds: Odds,
) {
  (field, other) = each((Field.name, Field.tier), (Field.tier, Field.name))
  var acceptable = Field.all.map(own => AcceptableLoss { field: "{own}", during: :reading })
  acceptable.push(AcceptableLoss { field: "{other}" })
  suite = odd_suite(habits, odds_of(odds), acceptable)
  report = report_on(suite)
  if report.route is none { return }

  progress = progress_of(report)
  for stage, now in progress {
    for version in suite.versions.filter(version => now.running.has(version.name)) {
      for sample in suite.samples {
        if not version.fields.all(own => version.can_set(sample, own)) { continue }
        written = Change { field: "{field}", value: sample.get("{field}") }
        given = if version.fields.has(written.field) { some(written) } else { none }
        record = Watched {
          row: version.write(sample),
          given,
          stage,
          is_rewritten: false,
          updates_left: 2,
        }

        expect_kept(suite, progress[progress.size - 1].stages, written.field, record)
      }
    }
  }
}
