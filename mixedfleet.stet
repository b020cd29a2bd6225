// Tests successive versions of a program against each other's stored data. It finds the fields that
// are lost while old and new code run side by side, a safe way to upgrade, and the point after
// which a rollback is unsafe.
//
// Describe each version in a Version, put them in a Suite with some samples, and call `check`.

pub module

import ./core/acceptance
import ./core/chain
import ./core/compatibility
import ./core/report
import ./core/rollback
import ./core/route
import ./core/schedule
import ./core/search
import ./core/suite as setup
import ./core/survival
import ./core/version

pub type UpdateCount = setup.UpdateCount

// What you supply.
pub type Suite<Stored: Owned> = setup.Suite<Stored>
pub type Version<Stored: Owned> = version.Version<Stored>
pub type Migration<Stored: Owned> = version.Migration<Stored>
pub type Fields = survival.Fields
pub type Change = survival.Change
pub type Refusal = version.Refusal
pub type AcceptableLoss = acceptance.AcceptableLoss
pub type Access = acceptance.Access
pub type Stage = schedule.Stage

// What you get back.
pub type Report = report.Report
pub type Table = compatibility.Table
pub type Outcome = chain.Outcome
pub type Finding = chain.Finding
pub type Step = chain.Step
pub type Action = chain.Action
pub type Problem = chain.Problem
pub type Loss = survival.Loss
pub type Hop = route.Hop
pub type RollbackPoint = rollback.RollbackPoint
pub type SetupError = setup.SetupError

// Tests every pair of versions, and plans an upgrade from the first to the last. It only fails for
// a mistake in the suite. What's wrong with the versions is in the report.
pub fn check<Stored: Key + Owned + Copy>(suite: Suite<Stored>) -> Report fails SetupError {
  claim succeeds == (setup.validate(suite) succeeds)
  claim if succeeds { identical(result, report.report_on(suite)) }

  setup.validate(suite)
  report.report_on(suite)
}

// Tests a rollout of your own, such as one that has three versions running at once, or that stops
// the old version before it starts the new. It runs just the migrations that it names.
pub fn check_rollout<Stored: Key + Owned + Copy>(suite: Suite<Stored>, stages: [Stage]) -> Outcome
    fails SetupError {
  claim succeeds
    == (setup.validate(suite) succeeds
      and setup.validate_stages(
        stages,
        setup.version_names(suite),
        setup.migration_names(suite),
      ) succeeds)
  claim if succeeds { identical(result, search.run_rollout(suite, stages)) }
  claim if succeeds {
    every finding in result.accepted { acceptance.is_accepted(finding, suite.acceptable) }
  }

  setup.validate(suite)
  setup.validate_stages(stages, setup.version_names(suite), setup.migration_names(suite))
  search.run_rollout(suite, stages)
}
