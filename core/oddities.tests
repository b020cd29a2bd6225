// More ways for the toy versions to differ. A test draws only a few for each fleet, since most of
// them end a chain early.

import ./acceptance { AcceptableLoss }
import ./suite { Suite }
import ./survival { Change, Fields }
import ./toys { Habits, ReadOnly, Row, suite_with, with_habits }
import ./version { Refusal, Version }

pub type Oddity =
  | read_only(ReadOnly)
  // It stores a blank column for a tier that has no value. Those with a default do too.
  | stores_blank
  // What it takes the tier to be if the row has no such column.
  | defaults_to_free
  | defaults_to_gold
  // It can't read a row that has this column, unless it would write that column itself.
  | refuses_title
  | refuses_tier
  // It never leaves the tier out, and refuses to store a record that has none.
  | needs_tier
  | ignores_clearing
  | writes_no_tier
  // It saves nothing if it already reads the value that an update sets.
  | skips_unchanged

// `version` counts from 0.
pub data Odd { version: Int, oddity: Oddity }

data Toy { habits: Habits, oddities: List<Oddity> }

// Like `suite_with`, but with a third sample that's empty, so that updates clear each field too.
pub fn odd_suite(
  habits: [Habits],
  odds: [Odd],
  take acceptable: List<AcceptableLoss>,
) -> Suite<Row> {
  var suite = suite_with(habits, acceptable)
  suite.samples.push(Fields())
  for at, edit version in suite.versions {
    oddities = odds.filter(odd => odd.version == at).map(odd => odd.oddity)
    toy = Toy { habits: habits[at], oddities }
    version.write = write(_, toy)
    version.read = read(_, toy)
    version.update = update(_, _, toy)
    version.can_set = can_set(_, _, toy)
    for oddity in oddities {
      if oddity is :read_only(which) { version.read_only = which.among(version.fields) }
    }
  }

  suite
}

fn Toy.usual(self) -> Version<Row> { with_habits("", @habits) }

// An oddity about the tier only affects a version that knows the tier.
fn Toy.has(self, oddity: Oddity) -> Bool { @habits.tier != :unknown and @oddities.has(oddity) }

fn Toy.default(self) -> Text? {
  if @has(:defaults_to_free) { "free" } else if @has(:defaults_to_gold) { "gold" } else { none }
}

fn has_column(row: Row, column: Str) -> Bool { row.any(cell => cell.0 == column) }

// The row, with this in its tier column if it had none.
fn filled(row: Row, tier: Str?) -> Row {
  if has_column(row, "tier") { return row }
  value = tier else return row
  (row + [(Text("tier"), Text(value))]).sorted()
}

fn Toy.stored(self, row: Row) -> Row {
  if @has(:needs_tier) and not row.any(cell => cell.0 == "tier" and cell.1 != "") {
    fail Refusal { reason: "no tier" }
  }

  if @has(:stores_blank) or @default() is not none { filled(row, "") } else { row }
}

fn write(fields: Fields, toy: Toy) -> Row {
  row = toy.stored(toy.usual().write(fields))
  row.filter(cell => cell.0 != "tier" or not toy.has(:writes_no_tier))
}

fn read(row: Row, toy: Toy) -> Fields {
  refuses_title = toy.oddities.has(:refuses_title) and toy.habits.name_columns == :old
  refuses_tier = toy.oddities.has(:refuses_tier) and toy.habits.tier == :unknown
  if refuses_title and has_column(row, "title") { fail Refusal { reason: "unknown column title" } }
  if refuses_tier and has_column(row, "tier") { fail Refusal { reason: "unknown column tier" } }
  toy.usual().read(filled(row, toy.default()))
}

fn update(row: Row, change: Change, toy: Toy) -> Row {
  if change.value is none and toy.oddities.has(:ignores_clearing) { return row }
  if toy.oddities.has(:skips_unchanged) and read(row, toy).get(change.field) == change.value {
    return row
  }

  if toy.habits.updates == :in_place and change.field != "tier" and not toy.has(:needs_tier) {
    return toy.usual().update(row, change)
  }

  toy.stored(toy.usual().update(filled(row, toy.default()), change))
}

fn can_set(record: Fields, field: Str, toy: Toy) -> Bool {
  is_missing = field == "tier" and toy.has(:needs_tier) and not record.has(field)
  toy.usual().can_set(record, field) and not is_missing
}
