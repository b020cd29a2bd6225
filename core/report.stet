// Puts the table, the route and the rollback point together.

import ./chain { Finding, keep_shortest, lists }
import ./compatibility { Table }
import ./rollback { RollbackPoint, rolled_back, try_rollbacks }
import ./route { Hop, leads_safely_to, migrates_in_turn, plan_route, stages_of, through_each }
import ./search { run_rollout }
import ./suite { Suite, migration_names, withdrawn_names }

pub data Report {
  table: Table,
  // A short chain for each fault that was seen anywhere, shortest first. A fault between two
  // versions that the route never mixes is here too.
  findings: List<Finding>,
  // The same for the losses that were declared acceptable, in the table, on the route and in the
  // rollbacks that are safe.
  accepted: List<Finding>,
  // From the first version to the last, or none if no safe way was found.
  route: List<Hop>?,
  // Where going back to the first version becomes unsafe, or none if it never does. It's on the
  // route, or if there's none, on the way through every version that isn't withdrawn.
  rollback_point: RollbackPoint?,
  // The versions that were kept off the route, oldest first.
  withdrawn: List<Text> = [],
}

// The suite has to have been validated.
pub fn report_on<Stored: Key + Owned + Copy>(suite: Suite<Stored>) -> Report {
  claim result.table.versions == suite.versions.map(version => version.name)
  claim identical(result.table, Table.of(suite))

  // Each fault in a cell of the table is among the report's findings.
  claim every finding in result.table.findings() { lists(result.findings, finding) }

  // The route and the rollbacks were tried on the user's own suite.
  claim if result.route is some(hops) {
    leads_safely_to(suite.versions.size - 1, hops, result.table)
      and (hops.is_empty() or run_rollout(suite, stages_of(hops)).passed())
  }

  spec plain = through_each(result.table.versions, migration_names(suite), withdrawn_names(suite))

  // If the plain upgrade is safe, there's a route, and it has no backfill.
  claim if not plain.is_empty()
      and (every hop in plain { result.table.is_safe_together(hop.from, hop.to) })
      and run_rollout(suite, stages_of(plain)).passed() {
    result.route is some(hops) and every hop in hops { not hop.needs_backfill }
  }

  // The upgrade runs every migration, even those of the withdrawn versions.
  claim migrates_in_turn(
    suite.versions.size - 1,
    result.route else plain,
    result.table.versions,
    migration_names(suite),
  )

  spec stages = stages_of(result.route else plain)
  spec safe = if result.rollback_point is some(point) { point.stages_before } else { stages.size }

  // No stage of the upgrade runs a withdrawn version, whether it's the route or the plain one.
  claim every version in suite.versions {
    every stage in stages {
      not (version.is_withdrawn and stage.running().has(version.name))
    }
  }

  claim every at in 0..safe {
    run_rollout(suite, rolled_back(stages, at, result.table.versions[0])).passed()
  }

  // Each loss that a safe rollback has is listed.
  claim every at in 0..safe {
    every loss in run_rollout(suite, rolled_back(stages, at, result.table.versions[0])).accepted {
      lists(result.accepted, loss)
    }
  }

  claim if result.rollback_point is some(point) {
    point.to == result.table.versions[0]
      and stages.get(safe) == point.stage
      and not run_rollout(suite, rolled_back(stages, safe, result.table.versions[0])).passed()
  }

  table = Table.of(suite)
  migrations = migration_names(suite)
  withdrawn = withdrawn_names(suite)
  plan =
    plan_route(table, migrations, withdrawn, stages => run_rollout(suite, stages), suite.acceptable)
  upgrade = stages_of(plan.route else through_each(table.versions, migrations, withdrawn))
  rollbacks = try_rollbacks(table.versions[0], upgrade, stages => run_rollout(suite, stages))

  var findings = copy plan.findings, accepted = copy plan.accepted
  if rollbacks.point is some(point) { findings.extend(point.outcome.findings) }
  findings.extend(table.findings())
  accepted.extend(table.accepted())
  accepted.extend(rollbacks.accepted)
  listed = shortest_of(accepted)
  prove every loss: Finding {
    if lists(rollbacks.accepted, loss) { lists(listed, loss) }
  }

  Report {
    table,
    findings: shortest_of(findings),
    accepted: listed,
    route: plan.route,
    rollback_point: rollbacks.point,
    withdrawn,
  }
}

fn shortest_of(findings: [Finding]) -> List<Finding> {
  claim every finding in findings { lists(result, finding) }

  var shortest = List<Finding>()
  for finding in findings { keep_shortest(edit shortest, finding) }
  shortest.sort_by(finding => finding.chain.size)
  shortest
}

Report is Shown {
  fn text(self) -> Text {
    var parts: List<Text> = ["{@table}"]
    if not @withdrawn.is_empty() { parts.push("Withdrawn: {@withdrawn.join(", ")}") }
    parts.push(@route_text())
    if @table.versions.size > 1 { parts.push(@rollback_text()) }
    for finding in @findings { parts.push("{finding}") }
    for finding in @accepted { parts.push("Accepted: {finding}") }
    parts.join("\n\n")
  }
}

fn Report.route_text(self) -> Text {
  hops = @route else return "No safe upgrade route was found."
  if hops.is_empty() { return "There's no other version to upgrade to." }

  var text = "Upgrade route:"
  for at, stage in stages_of(hops) { text.add("\n  {at + 1}. {stage}") }
  text
}

fn Report.rollback_text(self) -> Text {
  point = @rollback_point else return "Rolling back is safe at every stage."
  "Rolling back to {point.to} becomes unsafe once you {point.stage}."
}
