// Finds the point in an upgrade after which going back is unsafe.

import ./chain { Finding, Outcome, lists }
import ./schedule { Stage }

// Once `stage` has begun, it isn't safe to bring back the version `to`. `outcome` has the chains
// that show it. `stages_before` counts the stages from which it was still safe.
pub data RollbackPoint { to: Text, stage: Stage, stages_before: Size, outcome: Outcome }

// The first stage from which a rollback fails, and the accepted losses of the rollbacks before it.
pub data Rollbacks { point: RollbackPoint?, accepted: List<Finding> }

// Tries a rollback from each of an upgrade's stages, until one fails. `to` is the version that the
// upgrade starts from.
pub fn try_rollbacks(to: Str, stages: [Stage], try_rollout: fn([Stage]) -> Outcome) -> Rollbacks {
  require stages.is_empty() or stages[0].running().has(to)

  spec safe = if result.point is some(point) { point.stages_before } else { stages.size }

  claim every at in 0..safe { try_rollout(rolled_back(stages, at, to)).passed() }
  claim if result.point is some(point) {
    point.to == to
      and safe < stages.size
      and point.stage == stages[safe]
      and not try_rollout(rolled_back(stages, safe, to)).passed()
  }

  claim every at in 0..safe {
    every loss in try_rollout(rolled_back(stages, at, to)).accepted { lists(result.accepted, loss) }
  }

  var accepted = List<Finding>()
  for at, stage in stages {
    outcome = try_rollout(rolled_back(stages, at, to))
    if not outcome.passed() {
      return Rollbacks { point: RollbackPoint { to, stage, stages_before: at, outcome }, accepted }
    }

    accepted.extend(outcome.accepted)
  }

  Rollbacks { point: none, accepted }
}

// The upgrade as far as the stage `at`, and then its undoing. That's gradual too, so the old
// version runs beside the ones that it's replacing.
pub fn rolled_back(stages: [Stage], at: Int, to: Str) -> List<Stage> {
  claim result.size == at + 2 and result[..=at] == stages[..=at]
  claim result[at + 1] is :run(fleet)
    and every name: Text { fleet.has(name) == (name == to or runs(stages[at], name)) }

  var fleet = stages[at].running()
  fleet.push_unique(to)
  var rollout = copy stages[..=at]
  rollout.push(:run(fleet))
  rollout
}

spec fn runs(stage: Stage, version: Str) -> Bool {
  match stage {
    :run(names) | :migrate(_, names) => names.has(version)
    :backfill(name) => name == version
  }
}
