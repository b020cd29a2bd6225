// The losses that the user has declared acceptable.

import ./chain { Finding }

// Showing a wrong value does less harm than storing one, so accepting one doesn't accept the other.
pub type Access = storing | reading

// Lets a field be lost at a step of the version or migration `by`, or of any if that's none.
pub data AcceptableLoss { field: Text, by: Text? = none, during: Access = :storing }

pub fn is_accepted(finding: Finding, declared: [AcceptableLoss]) -> Bool {
  spec step = finding.chain[finding.step - 1]

  claim result
    == (finding.problem is :lost(loss) and any rule in declared {
      rule.field == loss.field
        and (rule.by is none or rule.by == step.version)
        and (rule.during == :reading) == (step.action is :read)
    })

  // Whatever is declared, a record that can't be read or stored is never let through.
  claim if finding.problem is :refused(_) { not result }

  :lost(loss) = finding.problem else return false
  culprit = finding.culprit()
  access: Access = if culprit.action is :read { :reading } else { :storing }
  declared.any(rule => {
    rule.field == loss.field
      and rule.during == access
      and (rule.by else culprit.version) == culprit.version
  })
}

// A declaration lets this version lose this field in this way.
pub spec fn allows(declared: [AcceptableLoss], field: Str, by: Str, during: Access) -> Bool {
  any rule in declared {
    rule.field == field and (rule.by is none or rule.by == by) and rule.during == during
  }
}

pub spec fn may_be_misread(declared: [AcceptableLoss], field: Str) -> Bool {
  any rule in declared { rule.field == field and rule.during == :reading }
}
