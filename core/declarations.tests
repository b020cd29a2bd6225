// Sets of acceptable losses for the fleets in fleets.tests that have a tier.

import ./acceptance { AcceptableLoss, Access }
import ./rollouts { Bringer, OneOfThree }

pub type Field = name | tier

pub fn anyone_may(during: Access) -> List<AcceptableLoss> {
  ["name", "tier"].map(field => AcceptableLoss { field, during })
}

// Each of the twelve declarations that name a version is made, but for these few.
pub type Withheld = List<(Field, OneOfThree, Access)> where it.size <= 4

pub fn all_but(withheld: Withheld) -> List<AcceptableLoss> {
  var declared = List<AcceptableLoss>()
  for field in Field.all {
    for by in 1..=3 {
      for during in Access.all {
        if withheld.has((field, by, during)) { continue }
        declared.push(AcceptableLoss { field: "{field}", by: "v{by}", during })
      }
    }
  }

  declared
}

pub type Excused = List<(Field, Bringer)> where it.size <= 4

pub fn migrations_may_lose(excused: Excused) -> List<AcceptableLoss> {
  excused.map(((field, by)) => AcceptableLoss { field: "{field}", by: "m{by}" })
}
