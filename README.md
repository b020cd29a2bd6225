# mixedfleet

During a gradual upgrade, old and new code read and rewrite the same records. This Stet package
passes sample records through chains of your versions, such as written by new, edited by old and
read by new again. It returns a compatibility table, short chains that lose data, an upgrade route,
and the point after which a rollback is unsafe.

Add it with `stet add PATH/TO/THIS/FOLDER me/mixedfleet`. It uses no files, network or clock.

## An example

```stet
import json { Json }
import me/mixedfleet { Change, Fields, Refusal, Suite, Version }

data OldContact is Json { name: Text }

fn write_old(fields: Fields) -> Text { json.encode(OldContact { name: fields["name"] }) }

fn read_old(stored: Text) -> Fields {
  contact = json.decode<OldContact>(stored) catch e { fail Refusal.of(e) }
  Map.of_pairs([("name", contact.name)])
}

fn update_old(stored: Text, change: Change) -> Text {
  var contact = json.decode<OldContact>(stored) catch e { fail Refusal.of(e) }
  contact.name = change.value else fail Refusal { reason: "a contact needs a name" }
  json.encode(contact)
}

fn write_new(fields: Fields) -> Text { json.encode(fields) }

fn read_new(stored: Text) -> Fields {
  json.decode<Fields>(stored) catch e { fail Refusal.of(e) }
}

fn update_new(stored: Text, change: Change) -> Text {
  var fields = read_new(stored)
  _ = fields.swap_remove(change.field)
  if change.value is some(value) { fields[change.field] = value }
  write_new(fields)
}

test "the old version drops the new version's phone" {
  v1 = Version {
    name: "v1",
    fields: ["name"],
    write: write_old,
    read: read_old,
    update: update_old,
  }

  v2 = Version {
    name: "v2",
    fields: ["name", "phone"],
    write: write_new,
    read: read_new,
    update: update_new,
  }

  report = mixedfleet.check(Suite {
    versions: [v1, v2],
    samples: [Map.of_pairs([("name", "Ann"), ("phone", "555")]), Map.of_pairs([("name", "Bo")])],
  })

  expect not report.table.is_safe_together("v1", "v2")
  expect report.route is none
  expect "{report.findings[0]}" == """
    v1 loses phone: expected "555", found nothing
      1. v2 writes name = "Ann", phone = "555"
      2. v1 sets name to "Ann"  <- here
      3. v2 reads it
    """
}
```

Once your versions get along, expect `report.findings.is_empty()`, or that there's a route. `"{report}"`
prints the whole report. `stet run demo/main.stet` prints one for a renamed field, which begins:

```
written by  with v1  with v2  with v3  safe together with
v1          ok       ok       REFUSED  v2
v2          ok       ok       ok       v1, v3
v3          REFUSED  ok       ok       v2

Upgrade route:
  1. run v1 beside v2
  2. backfill every record with v2
  3. run v2 beside v3

Rolling back to v1 becomes unsafe once you run v2 beside v3.
```

## A migration

Any version but the first may bring a script that edits stored records directly. This goes on from
the example above:

```stet
fn fill_tiers(stored: Text) -> Text {
  var fields = read_new(stored)
  if not fields.has("tier") { fields["tier"] = "free" }
  write_new(fields)
}

test "the script has to run before anyone can leave the tier out" {
  v1 = Version {
    name: "v1",
    fields: ["name"],
    write: write_new,
    read: read_new,
    update: update_new,
  }

  tiers = mixedfleet.Migration { name: "tiers", migrate: fill_tiers }
  v2 = Version { ..v1, name: "v2", fields: ["name", "tier"], migration: tiers }
  suite = Suite {
    versions: [v1, v2],
    samples: [Map.of_pairs([("name", "Ann"), ("tier", "gold")]), Map.of_pairs([("name", "Bo")])],
  }

  expect "{mixedfleet.check(suite)}".contains("""
    Upgrade route:
      1. migrate every record with tiers, beside v1
      2. run v1 beside v2
    """)

  too_late = mixedfleet.check_rollout(suite, [:run(["v1", "v2"]), :migrate("tiers", ["v2"])])
  expect "{too_late.findings[0]}" == """
    tiers loses tier: expected nothing, found "free"
      1. v2 writes name = "Bo"
      2. tiers migrates it  <- here
      3. v2 reads it
    """
}
```

A migration runs beside versions that go on working. It's tried once and twice on each record, with
updates before, between and after, and it may miss a record that's written meanwhile. It loses a value
if a version that runs during or after it read that value rightly before its step and doesn't
afterwards, or if it leaves no version in the plan able to read it. Any other wrong reading is blamed on
the read.

What it fills into a field that nobody has set has to survive for each later version that would read it.
An update, a backfill or a migration that erases it is blamed, and so is a migration that changes it by
running twice in a row. To see what such a version would read, a later migration may be tried on a record
that a backfill before it hasn't rewritten. NOTES.md has the finer points.

## A withdrawn release

To keep a version off your route, give it `is_withdrawn: true`. Any but the first and the last may be
withdrawn.

```stet
test "the route goes around a withdrawn version" {
  v1 = Version {
    name: "v1",
    fields: ["name"],
    write: write_new,
    read: read_new,
    update: update_new,
  }

  v2 = Version { ..v1, name: "v2", is_withdrawn: true }
  v3 = Version { ..v1, name: "v3" }
  report = mixedfleet.check(Suite {
    versions: [v1, v2, v3],
    samples: [Map.of_pairs([("name", "Ann")]), Map.of_pairs([("name", "Bo")])],
  })

  expect report.table.is_safe_together("v1", "v2")
  expect "{report}".contains("""
    Withdrawn: v2

    Upgrade route:
      1. run v1 beside v3
    """)
}
```

The route and the rollback point are worked out without the withdrawn versions, so there may be no route
left. They stay in the table, their cells' faults and accepted losses stay in the report, and a plan of
your own may still name them.

**A withdrawn version's migration still runs,** as that of any skipped version does, since later versions
may rely on it. If your site shouldn't run it, take it off that version.

## What you supply

All versions share one view of a record, `Fields`, which maps each field's name to its value as
text. Give a field the same name and the same units in every version, however each stores it. The
stored record can be of any type that can be a Map's key, such as a Text, bytes or a list of columns.

| In a `Version` | |
|-|-|
| `name`, `fields` | What it's called, and the fields that it knows. |
| `write`, `read`, `update` | Named functions, which may fail with a `Refusal`. Have `update` do what your real code does, since that's where fields get lost. A panic in one isn't caught. |
| `read_only` | Optional: the fields that it never updates. |
| `can_set(record, field)` | Optional: false if it would never set the field as `record` has it, as for a case that's newer than it is, or a required field that's missing. |
| `migration` | Optional: a `Migration`, with a `name` of its own and a named function `migrate` from a stored record to a stored record. It may fail with a `Refusal`, which is always a finding. |
| `is_withdrawn` | Optional: true to keep it off the route. Withdrawing the first or the last version is a `SetupError`. |

| In a `Suite` | |
|-|-|
| `versions` | Oldest first. |
| `samples` | Records to write. Updates set each field to each of its values here, and clear it if a sample leaves it out. Each field needs two values, even if it's read-only, and being left out counts as one. A value only counts if a version that knows the field can write it, or set it in a record that was just written. Each version also needs a sample that lets it store something other than its default in each field, unless its `can_set` rules out all such values that you gave. With `max_updates: 1`, that has to be in a record that it writes. |
| `acceptable` | Optional: losses to let through, such as `AcceptableLoss { field: "phone", by: "v1" }`. `by` may name a migration, which naming its version doesn't excuse. Without `by`, any version or migration may lose the field. With `during: :reading`, it may be misread, but not stored wrongly. |
| `max_updates` | The most updates in a chain, 2 by default. Each one more multiplies the time by up to the number of possible updates. |

## What you get

`check(suite)` returns a `Report`, or fails with a `SetupError` if the suite has a mistake.

| In a `Report` | |
|-|-|
| `table` | `outcome(a, b)` covers the records that a wrote, in a fleet of a and b. `is_safe_together(a, b)` needs both directions. A cell prints as `ok`, `accepted`, `LOSS` or `REFUSED`. It leaves migrations out. |
| `findings` | A short `chain` for each fault, with the `step` at which the value first changed or that was refused, counting from 1. At a migration's step, `version` has the migration's name. |
| `accepted` | The same for the losses that you declared, in the table, on the route and in the rollbacks that are safe. |
| `route` | The hops from the first version to the last, or none. If a hop `needs_backfill`, its `from` version has to read and rewrite every record first. Then its `migrations` run in order beside `from`, one for each version that it skips or reaches and that has one. |
| `rollback_point` | The first stage of the upgrade from which going back to the first version is unsafe, or none. Going back doesn't undo a migration. With no route, it's for the plain upgrade, through every version that isn't withdrawn. |
| `withdrawn` | The names of the withdrawn versions, oldest first. They're printed just after the table, if there are any. |

`check_rollout(suite, stages)` tests a plan of your own, such as
`[:run(["v1", "v2"]), :backfill("v2"), :run(["v2", "v3", "v4"])]`. It runs just the migrations that it
names, as in `:migrate("tiers", ["v1", "v2"])`, or `:migrate("tiers", [])` with every version stopped.

A backfill that rewrites a field which its version misread loses that field in storing, even if the
plan ends there. The finding names the backfill, and expects the value that should have been read.
Accepting the misreading doesn't let it through. The backfill isn't blamed if a version that runs at
any later stage still reads the right value from the rewritten record, or if an earlier step had
already lost that value in storing. An update loses a misread value too, if afterwards no version in
the plan can read it, counting those that have stopped. But a stopped version that shows no value doesn't
excuse a step after which another version, which rightly showed none, shows one.

A pass covers the chains that your samples and `max_updates` give, with one step at a time on each
record. Two updates that race aren't tried. Eight versions, with 20 fields of JSON and three samples,
take about 7 seconds in an optimized build. At that size it took up to 50 seconds when the table
allowed many routes and none of them passed. Use a few samples, since with two updates, twice as many
take eight times as long if their values all differ. Two versions with 14 fields and 20 samples took
a minute. With one migration in place of their backfill, the eight versions took no longer. With seven
migrations they took 3 minutes and 2.4 GB, since updates are tried on each side of every run, or
2 seconds with `max_updates: 1`.

## What's proved, and what's tested

The numbers are those of the rules in NOTES.md. The proofs hold whatever your versions' functions
return, and cover the calls that don't panic. They were made with Int and Text as the stored type.

The proofs about losses say how a step is judged once it's tried. What leads up to that is only tested,
for every rule:
- that every chain is run, and that a cell of the table runs its own pair's chains
- which versions are a record's *next readers*, those that could meet it after a step
- that each field's *right value*, the one that it was last given, is remembered
- that a good suite is let through, and that harmless versions pass

| Rule | Proved | Only tested |
|-|-|-|
| 1. You're told of a change | An update fails if a next reader sees it change a field that it didn't target. The exceptions are a loss in storing that you accepted, and putting an accepted misreading right. Each fault in the table is in the report, with its field, version and kind of step. | Which values a write or a backfill has to keep, and that a default survives a backfill. That the faults from trying routes and rollbacks are in the report. |
| 2. Only a declared loss gets through | In a cell or a plan that passes, each loss that was seen is of a field that you declared. A loss counts as accepted just if a declaration matches its field, and the version and kind of step that are blamed. A refused write, read, update or migration always fails. | Which step is blamed, except as under rules 1, 8 and 11. That the order of a stage's versions doesn't matter. |
| 3. Safe means both directions | Two versions are safe together just if both of their cells ran some chains and have no findings. | |
| 4. The first step is named | | That each chain really loses its value, with the step and the values that it names. |
| 5. The route | It goes from your first version to your last, with no gaps, and each hop is safe together in the table. Its stages are just its hops, with their backfills and migrations, in order. The *plain upgrade* goes through every version that isn't withdrawn, with no backfill. If that passes and its hops are safe together, you get a route with no backfill. | That the plain upgrade takes the versions oldest first. That you get the cheapest route, for generated fleets of four versions. Not every route is tried, so any but the plain upgrade can be missed. |
| 6. The rollback point | A rollback passed at every stage before the point, and failed there. A rollback is tried as the upgrade so far, and then the first version beside all that were running. The accepted losses of those that passed are in the report. | |
| 7. Something was tested | Both calls check the suite first. They refuse one with no versions, a version with no fields, or a field with too few usable sample values. A field needs two, even if it's read-only. | Which values are usable, as ones that a version can write or set. That each version stores some value of each of its fields, while there's still an update to lose it with. The other checks on a suite and its stages. |
| 8. Misreading excuses no storing | Accepting a misreading never excuses an update that fails under rule 1. Nor does it excuse a backfill that rewrites what it misread, or an update that destroys a misread value of a field that a next reader knows, unless the value is found to be still readable. | Finding whether it's still readable: which versions are asked, when a stopped one's "no value" counts, and what later backfills and migrations do to it. A step that stores its own target wrongly. |
| 9. No route destroys a value | The route passed as one plan, so all that's proved under rules 1, 2, 8 and 11 holds on it. A filled value that's found to be lost fails the plan when its reader comes, unless you declared some loss of that field. | The rest of those rules. Finding what was filled in, and the step that lost it. Two more tests follow each chain of a route or a plan, and look only at whether the values are still there. |
| 10. Migrations in order | Of the migrations that were collected from your versions, the route and the plain upgrade run each once, oldest first, beside its hop's old version. No version starts before its own and all earlier ones have run. | Collecting them, so that none is left out, not even a withdrawn version's. |
| 11. Once, twice or missed | A migration fails if it takes a right value from a next reader, unless you accepted that loss in storing. If a next reader gets the value wrong afterwards for any reason, the plan fails, unless the value was already lost or you declared some loss of that field. | That each record is tried once, twice and missed. The blame for a value that no version can read, or whose reader only starts after a further backfill or migration. That a default survives. |
| 12. No withdrawn version runs | No stage of the route runs a withdrawn version, and nor does one of the plain upgrade when there's no route. A suite whose first or last version is withdrawn is refused. | That the route and the rollback point are those of the suite without those versions, apart from their migrations. That the mark changes neither the table nor the answer for a plan of your own. |
| 13. A new field may be filled in | | That no backfill, migration or default is blamed for it, even after a backfill. |

**A pass can hide a loss in three known ways.**
- A default can't always be told from a value, and if the samples hold only defaults, dropping the field
  goes unseen. That happens when it comes from another field, as with an owner that defaults to the
  author. It also happens when no version's records lack the field, and the default is the only value
  that a version gets to store. So give each field a value that no version would fill in, in a sample
  that each version can write.
- Under rules 8 and 9, a value counts as still readable if some version in the plan shows it, even by
  chance. So if you accept a misreading, a step may get away with erasing a value that matches some
  version's default, or that's still in a column which only a stopped version reads. It may also store a
  default in a field that should be empty, if a version that's running or yet to start doesn't find the
  field's column, and so shows "no value". A stopped one hides that only if no other version goes from
  showing none to showing a value, as when the others refuse the record.
- Under rule 9, a filled value is only seen through the versions that run later. If they all refuse the
  record until the very step that erases the value, that goes unnoticed. If they can only read it after
  a further migration, a restart is still checked, but an update or a backfill may get away with it,
  above all if its own version knows the field.

Besides examples, the tests compare rollouts, tables, routes and rollback points with two slow
models, on generated fleets of three or four versions. Both draw defaults, read-only fields, cleared
fields and refusals, on chains of up to two updates. The first has no accepted losses, and replays
each finding. The second has misread values and a mix of declarations, and compares each finding's
chain, step and values. It compares whole reports with only one update. Both run plans with
migration stages, the first with up to two, and the second with up to three, or one if there are two
updates. The printed text is tested by examples.

Asking the table about a version that it doesn't have is checked at run time, and panics.
