// Small migrations for the tests, and the fleets that bring them.

import ./acceptance { AcceptableLoss }
import ./helpers { named }
import ./suite { Suite }
import ./toys { Row, fleet_of, renamed, suite_of, tiered, untiered }
import ./version { Migration, Refusal, Version }

// One line of a script. Those with two columns go from the first to the second.
pub type Edit =
  | copy_over(Text, Text)
  | copy_if_missing(Text, Text)
  | move(Text, Text)
  // This clears the second column if the row lacks the first, so it doesn't survive a restart.
  | move_or_clear(Text, Text)
  // A column, and the value to store if the row lacks it.
  | fill(Text, Text)
  // This adds 10 to a number, which starts from 0, so a restart adds it again.
  | add_ten(Text)
  | drop(Text)
  | need(Text)

pub fn bringing(version: Version<Row>, name: Str, script: [Edit]) -> Version<Row> {
  Version { ..version, migration: Migration { name, migrate: run_script(_, script) } }
}

fn run_script(row: Row, script: [Edit]) -> Row {
  var cells = Map.of_pairs(row)
  for line in script {
    match line {
      :copy_over(from, to) => if cells.get(from) is some(value) { cells[to] = value }
      :copy_if_missing(from, to) => if cells.get(from) is some(value) and not cells.has(to) {
        cells[to] = value
      }
      :move(from, to) => if cells.swap_remove(from) is some(value) { cells[to] = value }
      :move_or_clear(from, to) => {
        _ = cells.swap_remove(to)
        if cells.swap_remove(from) is some(value) { cells[to] = value }
      }
      :fill(column, value) => if not cells.has(column) { cells[column] = value }
      :add_ten(column) => cells[column] = "{(cells.get(column)?.to_int() else 0) + 10}"
      :drop(column) => _ = cells.swap_remove(column)
      :need(column) => if not cells.has(column) { fail Refusal { reason: "no {column}" } }
    }
  }

  cells.map((column, value) => (column, value)).sorted()
}

// The name's column goes from "name" to "title". v2 writes both, and prefers to read the old one.
pub fn renaming(titles: Edit, take acceptable: List<AcceptableLoss> = []) -> Suite<Row> {
  suite = suite_of([
    renamed("v1", ["name"], :writing_back),
    renamed("v2", ["name", "title"]),
    bringing(renamed("v3", ["title"]), "titles", [titles]),
  ])

  Suite { ..suite, acceptable }
}

// v2 adds a tier, which its migration fills in. Ann's is "gold", and Bo has none.
pub fn adding_tiers() -> Suite<Row> {
  var suite = fleet_of([untiered(), tiered()])
  suite.versions[1] = bringing(suite.versions[1], "tiers", [:fill("tier", "free")])
  suite.samples[1] = named("Bo")
  suite
}

// What generated tests make a migration from. It's at most one line about the name, and one about
// the other field, which is the phone or the tier.
pub data Script { name: NameEdit = :nothing, other: OtherEdit = :nothing }

pub type NameEdit =
  | nothing
  | copy_over
  | copy_if_missing
  | copy_back
  | move
  | move_or_clear
  | hide
  | reveal_again
  | need_title

pub type OtherEdit = nothing | fill_free | fill_gold | drop | hide | reveal_again | undo_on_restart

// Each version but the first brings a migration, which is named m2 for v2.
pub fn with_scripts(take suite: Suite<Row>, scripts: [Script], other: Str) -> Suite<Row> {
  for at, script in scripts {
    version = suite.versions[at + 1]
    lines = script.name.lines() + script.other.lines(other)
    suite.versions[at + 1] = bringing(version, version.name.replace("v", "m"), lines)
  }

  suite
}

fn NameEdit.lines(self) -> List<Edit> {
  match self {
    :nothing => []
    :copy_over => [:copy_over("name", "title")]
    :copy_if_missing => [:copy_if_missing("name", "title")]
    :copy_back => [:copy_if_missing("title", "name")]
    :move => [:move("name", "title")]
    :move_or_clear => [:move_or_clear("name", "title")]
    :hide => [:move("name", "spare name")]
    :reveal_again => [:move("spare name", "name")]
    :need_title => [:need("title")]
  }
}

fn OtherEdit.lines(self, column: Str) -> List<Edit> {
  match self {
    :nothing => []
    :fill_free => [:fill(column, "free")]
    :fill_gold => [:fill(column, "gold")]
    :drop => [:drop(column)]
    :hide => [:move(column, "spare")]
    :reveal_again => [:move("spare", column)]
    :undo_on_restart => [:copy_over("spare", column), :copy_over(column, "spare")]
  }
}
