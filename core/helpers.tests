// Samples, declarations and ways to look at findings, for any test.

import ./acceptance { AcceptableLoss }
import ./chain { Finding, verb }
import ./schedule { Stage }
import ./search { run_rollout }
import ./suite { Suite }
import ./survival { Fields }
import ./toys { Row }

pub fn ann() -> Fields { Map.of_pairs([("name", "Ann"), ("phone", "555")]) }
pub fn named(name: Str) -> Fields { Map.of_pairs([("name", Text(name))]) }

// A sample with a name and one more field.
pub fn person(name: Str, field: Str, value: Str) -> Fields {
  Map.of_pairs([("name", Text(name)), (field, value)])
}

pub fn gold_and_free() -> List<Fields> {
  [person("Ann", "tier", "gold"), person("Bo", "tier", "free")]
}

pub fn may_lose(field: Str, by: Str? = none) -> AcceptableLoss { AcceptableLoss { field, by } }

pub fn may_misread(field: Str, by: Str? = none) -> AcceptableLoss {
  AcceptableLoss { field, by, during: :reading }
}

pub fn shown(findings: [Finding]) -> List<Text> { findings.map(finding => "{finding}") }

// The first line of each finding, without repeats.
pub fn headlines(findings: [Finding]) -> List<Text> {
  Set.of(findings.map(finding => Text("{finding}".lines()[0]))).keys()
}

// Each loss of the tier that has to be declared for a plan to pass, as in "v2 update".
pub fn declarations_needed(take suite: Suite<Row>, stages: [Stage]) -> List<Text> {
  suite.acceptable = [may_lose("tier"), may_misread("tier")]
  culprits = run_rollout(suite, stages).accepted.map(finding => finding.culprit())
  Set.of(culprits.map(step => "{step.version} {verb(step.action)}")).keys().sorted()
}
