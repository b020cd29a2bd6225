// Small migrations for the tests, and the fleets that bring them.

import ./acceptance { AcceptableLoss }
import ./suite { Suite }
import ./toys { Habits, Row, named, renamed, suite_of, suite_with }
import ./version { Migration, Refusal, Version }

// One line of a script. Those with two columns go from the first to the second.
pub type Edit =
  | copy_over(Text, Text)
  | copy_if_missing(Text, Text)
  | move(Text, Text)
  // This clears the second column if the row lacks the first, so it doesn't survive a restart.
  | move_or_clear(Text, Text)
  // A column, and the value to store if the row lacks it.
  | fill(Text, Text)
  | drop(Text)
  | need(Text)

pub fn bringing(version: Version<Row>, name: Str, script: [Edit]) -> Version<Row> {
  Version { ..version, migration: Migration { name, migrate: run_script(_, script) } }
}

fn run_script(row: Row, script: [Edit]) -> Row {
  var cells = Map.of_pairs(row)
  for line in script {
    match line {
      :copy_over(from, to) => if cells.get(from) is some(value) { cells[to] = value }
      :copy_if_missing(from, to) => if cells.get(from) is some(value) and not cells.has(to) {
        cells[to] = value
      }
      :move(from, to) => if cells.swap_remove(from) is some(value) { cells[to] = value }
      :move_or_clear(from, to) => {
        _ = cells.swap_remove(to)
        if cells.swap_remove(from) is some(value) { cells[to] = value }
      }
      :fill(column, value) => if not cells.has(column) { cells[column] = value }
      :drop(column) => _ = cells.swap_remove(column)
      :need(column) => if not cells.has(column) { fail Refusal { reason: "no {column}" } }
    }
  }

  cells.map((column, value) => (column, value)).sorted()
}

// The name's column goes from "name" to "title". v2 writes both, and prefers to read the old one.
pub fn renaming(titles: Edit, take acceptable: List<AcceptableLoss> = []) -> Suite<Row> {
  suite = suite_of([
    renamed("v1", ["name"], :keep),
    renamed("v2", ["name", "title"]),
    bringing(renamed("v3", ["title"]), "titles", [titles]),
  ])

  Suite { ..suite, acceptable }
}

// v2 adds a tier, which its migration fills in. Ann's is "gold", and Bo has none.
pub fn adding_tiers() -> Suite<Row> {
  var suite = suite_with([Habits {}, Habits { tier: :exact }], [])
  suite.versions[1] = bringing(suite.versions[1], "tiers", [:fill("tier", "free")])
  suite.samples[1] = named("Bo")
  suite
}
