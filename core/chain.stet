// A chain is one record's history: a write, some updates, backfills or migrations, and a read.

import json
import ./survival { Change, Fields, Loss }

// In a backfill, a version reads the record, and writes what it read as a new one.
pub type Action = write(Fields) | update(Change) | backfill | migrate | read

// At a migration's step, `version` has the migration's name.
pub data Step { version: Text, action: Action }

// The chain in which this version reads the record that these steps have stored.
pub fn read_by(steps: [Step], reader: Str) -> List<Step> {
  steps + [Step { version: reader, action: :read }]
}

pub type Problem = lost(Loss) | refused(Text)

// A chain that went wrong. `step` counts from 1, and is the first step at which the value changed,
// or the one that was refused.
pub data Finding { chain: List<Step>, step: Size, problem: Problem } where 1 <= step <= chain.size

// The step that `step` names.
pub fn Finding.culprit(self) -> Step { @chain[@step - 1] }

// The field that was lost, or none if a step was refused.
pub fn Finding.field(self) -> Text? {
  match @problem {
    :lost(loss) => loss.field
    :refused(_) => none
  }
}

// One fault shows in many chains, which differ only in their values and in how they begin.
fn is_same_fault(a: Finding, b: Finding) -> Bool {
  a.field() == b.field()
    and a.chain[a.step - 1].version == b.chain[b.step - 1].version
    and verb(a.chain[a.step - 1].action) == verb(b.chain[b.step - 1].action)
    and last_two_versions(a.chain) == last_two_versions(b.chain)
}

fn last_two_versions(chain: [Step]) -> List<Text> { chain.last_items(2).map(step => step.version) }

pub table verb(action: Action) -> Str {
  :write(_)  => "write"
  :update(_) => "update"
  :backfill  => "backfill"
  :migrate   => "migrate"
  :read      => "read"
}

// One of the findings blames the same version for the same field, at the same kind of step.
pub spec fn lists(findings: [Finding], finding: Finding) -> Bool {
  any known in findings {
    known.field() == finding.field()
      and known.chain[known.step - 1].version == finding.chain[finding.step - 1].version
      and verb(known.chain[known.step - 1].action) == verb(finding.chain[finding.step - 1].action)
  }
}

// Adds a finding, unless a chain that's no longer already shows the same fault.
pub fn keep_shortest(edit findings: List<Finding>, take finding: Finding) {
  // Merging never drops a fault, and never makes one up.
  claim lists(findings, finding)
  claim every earlier in old findings { lists(findings, earlier) }
  claim every kept in findings {
    identical(kept, finding) or any earlier in old findings { identical(kept, earlier) }
  }

  at = findings.find_where(known => is_same_fault(known, finding))
    else return findings.push(finding)
  if finding.chain.size < findings[at].chain.size { findings[at] = finding }
}

// What came of a set of chains: how many were run, and a short one for each fault. The losses
// that were declared acceptable are in `accepted`, and not in `findings`.
pub data Outcome { chains: Size = 0, findings: List<Finding> = [], accepted: List<Finding> = [] }

pub fn Outcome.passed(self) -> Bool { @chains > 0 and @findings.is_empty() }

// Counts a chain whose last step was refused, and reports it.
internal fn Outcome.add_refusal(edit self, take chain: List<Step>, reason: Str) {
  require not chain.is_empty()
  claim not @findings.is_empty() and identical(@accepted, old @accepted)

  @chains += 1
  step = chain.size
  keep_shortest(edit @findings, Finding { chain, step, problem: :refused(reason) })
}

Step is Shown {
  fn text(self) -> Text {
    match @action {
      :write(fields) => {
        pairs = fields.map((field, value) => "{field} = {quoted(value)}")
        "{@version} writes {if pairs.is_empty() { Text("no fields") } else { pairs.join(", ") }}"
      }
      :update(change) => if change.value is none {
        "{@version} clears {change.field}"
      } else {
        "{@version} sets {change.field} to {quoted(change.value)}"
      }
      :backfill => "{@version} rewrites it in a backfill"
      :migrate => "{@version} migrates it"
      :read => "{@version} reads it"
    }
  }
}

// A line that says what went wrong, and then one for each step.
Finding is Shown {
  fn text(self) -> Text {
    var lines: List<Text> = [@headline()]
    for at, step in @chain {
      lines.push("  {at + 1}. {step}{if at + 1 == @step { "  <- here" } else { "" }}")
    }

    lines.join("\n")
  }
}

fn Finding.headline(self) -> Text {
  culprit = @culprit()
  match @problem {
    :lost(loss) => {
      harm = if culprit.action is :read { "misreads" } else { "loses" }
      "{culprit.version} {harm} {loss.field}: expected {quoted(loss.expected)}, found {quoted(loss.found)}"
    }
    :refused(reason) => "{culprit.version} can't {verb(culprit.action)} the record: {reason}"
  }
}

fn quoted(value: Str?) -> Text {
  if value is some(text) { json.quote(text) } else { "nothing" }
}

Outcome is Shown {
  fn text(self) -> Text {
    verdict = if @passed() { "passed" } else { "failed" }
    var parts: List<Text> = ["{verdict} after {@chains.with_noun("chain", "chains")}"]
    for finding in @findings { parts.push("{finding}") }
    for finding in @accepted { parts.push("Accepted: {finding}") }
    parts.join("\n\n")
  }
}
