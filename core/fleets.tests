// Types that a test can take as parameters, to be run on many fleets of the versions in toys.tests.
//
// A fleet that differed in every way at once would nearly always fail at its first step. So there
// are three families, which each vary a few things:
//   - `phone_fleet` renames a column, adds a phone, and drops or refuses unknown columns. It suits a
//     test in which nothing is declared acceptable.
//   - `tier_fleet` renames a column, and misreads a tier. It suits a test of accepted losses.
//     `odd_tier_fleet` adds defaults, refusals and faulty updates.
//   - `column_fleet` only varies where the tier is kept, and what takes its place. Few of its chains
//     end early, so they reach what becomes of a default or a filled value over several stages.
// In each, the versions are named v1, v2 and so on.

import ./acceptance { AcceptableLoss }
import ./helpers { gold_and_free }
import ./rollouts { OneOfThree }
import ./scripts { Edit, bringing }
import ./suite { Suite }
import ./toys {
  Absence, Editing, GoldReading, Kept, Row, Toy, fleet_of, kept, name_in, phone, tier_read,
  with_clearing,
}

pub type NameColumns = old | both | new

fn NameColumns.kept(self) -> Kept {
  name_in(match self {
    :old => ["name"]
    :both => ["title", "name"]
    :new => ["title"]
  })
}

// The other field is the phone or the tier.
pub type ReadOnly = nothing | the_name | the_other | everything

pub fn ReadOnly.among(self, fields: [Text]) -> List<Text> {
  fields.filter(field => match self {
    :nothing => false
    :the_name => field == "name"
    :the_other => field != "name"
    :everything => true
  })
}

// Each stores all that it read, and keeps, drops or refuses the columns that it doesn't know.
pub data PhoneDesign {
  name_columns: NameColumns = :old,
  has_phone: Bool = false,
  editing: Editing = :writing_back,
  is_strict: Bool = false,
} where editing == :writing_back or (editing == :anew and not is_strict)

// These are drawn apart from a PhoneDesign, since few fleets pass if every version has some.
pub data Quirks { phone: Absence = :left_out, read_only: ReadOnly = :nothing }

pub fn phone_fleet(designs: [PhoneDesign], quirks: [Quirks] = []) -> Suite<Row> {
  var suite =
    fleet_of(List.filled_by(designs.size, at => designs[at].toy(quirks.get(at) else Quirks {})))
  for at, own in quirks {
    suite.versions[at].read_only = own.read_only.among(suite.versions[at].fields)
  }

  suite
}

fn PhoneDesign.toy(self, quirks: Quirks) -> Toy {
  var fields: List<Kept> = [@name_columns.kept()]
  if @has_phone { fields.push(phone(quirks.phone)) }
  Toy { fields, editing: @editing, is_strict: @is_strict }
}

// Whether a version knows the tier, and how it reads it.
pub table TierReading | gold: GoldReading? {
  unknown             | none
  exact               | :exact
  gold_as_free        | :gold_as_free
  gold_as_other       | :gold_as_other
}

pub data TierDesign {
  name_columns: NameColumns = :old,
  tier: TierReading = :unknown,
  editing: Editing = :in_place,
}

pub fn tier_fleet(designs: [TierDesign], take acceptable: List<AcceptableLoss>) -> Suite<Row> {
  fleet_of(designs.map(design => design.toy()), acceptable)
}

fn TierDesign.toy(self) -> Toy {
  var fields: List<Kept> = [@name_columns.kept()]
  if @tier.gold is some(gold) { fields.push(tier_read(gold)) }
  Toy { fields, editing: @editing }
}

// A test draws only a few of these for each fleet, since most of them end a chain early.
pub type Oddity =
  | read_only(ReadOnly)
  // It stores a blank column for a tier that has no value. Those with a default do too.
  | stores_blank
  // What it takes the tier to be if the row has no such column. Of the two, "free" wins.
  | defaults_to_free
  | defaults_to_gold
  | refuses_title
  | refuses_tier
  // It never leaves the tier out, and refuses to store a record that has none.
  | needs_tier
  | ignores_clearing
  | writes_no_tier
  | skips_unchanged

// Each oddity comes with the number of its version.
pub type Odds = List<(OneOfThree, Oddity)> where it.size <= 4

// Its updates clear each field too.
pub fn odd_tier_fleet(
  designs: [TierDesign],
  odds: Odds,
  take acceptable: List<AcceptableLoss>,
) -> Suite<Row> {
  var toys = designs.map(design => design.toy())
  for (number, oddity) in odds { oddity.change(edit toys[number - 1]) }
  var suite = with_clearing(fleet_of(toys, acceptable))
  for (number, oddity) in odds {
    edit version = suite.versions[number - 1]
    if oddity is :read_only(which) { version.read_only = which.among(version.fields) }
  }

  suite
}

fn Oddity.change(self, edit toy: Toy) {
  match self {
    :refuses_title => toy.refuses.push("title")
    :refuses_tier => toy.refuses.push("tier")
    :ignores_clearing => toy.ignores_clearing = true
    :skips_unchanged => toy.skips_unchanged = true
    else => if edit toy.fields.first_where(own => own.field == "tier") is some(tier) {
      @change_tier(edit tier)
    }
  }
}

fn Oddity.change_tier(self, edit tier: Kept) {
  match self {
    :stores_blank => tier.blanks = :stored
    :defaults_to_free => tier = Kept { ..tier, blanks: :stored, shows: "free" }
    :defaults_to_gold => tier = Kept { ..tier, blanks: :stored, shows: tier.shows else "gold" }
    :needs_tier => tier = Kept { ..tier, is_needed: true, never_sets: tier.never_sets + [none] }
    :writes_no_tier => tier.is_unwritten = true
    else => {}
  }
}

pub type Column = tier | level
pub type TierValue = free | paid

// How a version that knows the tier keeps it.
pub data Knowing { column: Column = :tier, shows: TierValue? = none, stores: TierValue? = none }

pub data ColumnDesign { knowing: Knowing? = none, editing: Editing = :in_place }
pub type Chore = idle | fill(Column, TierValue) | drop(Column) | move_to_level | add_ten(Column)

// From v2 on, the versions bring the migrations m2, m3 and so on.
pub fn column_fleet(
  designs: [ColumnDesign],
  chores: [Chore],
  take acceptable: List<AcceptableLoss>,
) -> Suite<Row> {
  var suite = fleet_of(designs.map(design => design.toy()), acceptable)
  for at, chore in chores {
    suite.versions[at + 1] = bringing(suite.versions[at + 1], "m{at + 2}", chore.script())
  }

  Suite { ..suite, samples: gold_and_free(), max_updates: 1 }
}

fn ColumnDesign.toy(self) -> Toy {
  var fields: List<Kept> = [kept("name")]
  if @knowing is some(own) {
    shows = own.shows.map(tier => "{tier}")
    stores = own.stores.map(tier => "{tier}")
    fields.push(Kept { field: "tier", columns: ["{own.column}"], shows, stores })
  }

  Toy { fields, editing: @editing }
}

fn Chore.script(self) -> List<Edit> {
  match self {
    :idle => []
    :fill(column, tier) => [:fill("{column}", "{tier}")]
    :drop(column) => [:drop("{column}")]
    :move_to_level => [:move("tier", "level")]
    :add_ten(column) => [:add_ten("{column}")]
  }
}
