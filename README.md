# mixedfleet

During a gradual upgrade, old and new code read and rewrite the same records. If the old code drops a
field that it doesn't know, or the new code misreads an old record, data is lost without any error.

This Stet package finds such losses in a test, before you upgrade. You give it each version's write,
read and update functions, and a few sample records. It passes the samples through *chains* of your
versions, such as written by new, edited by old and read by new again. Then it tells you:

- which versions are safe to run together
- a short chain for each loss, with the step that caused it
- a safe route from your first version to your last, if it finds one
- the point on that route after which it's unsafe to roll back

It uses no files, network or clock.

## Try it

Make a project, or go to the top of your own, and add this package to it:

```sh
stet new upgrade package empty
cd upgrade
stet add PATH/TO/THIS/FOLDER me/mixedfleet
mkdir -p tests
```

Save this as `tests/upgrade.tests`. The new version adds a phone number, which the old version's
updates drop.

```stet
import json { Json }
import me/mixedfleet { Change, Fields, Refusal, Suite, Version }

data OldContact is Json { name: Text }

fn write_old(fields: Fields) -> Text { json.encode(OldContact { name: fields["name"] }) }

fn read_old(stored: Text) -> Fields {
  contact = json.decode<OldContact>(stored) catch e { fail Refusal.of(e) }
  Map.of_pairs([("name", contact.name)])
}

fn update_old(stored: Text, change: Change) -> Text {
  var contact = json.decode<OldContact>(stored) catch e { fail Refusal.of(e) }
  contact.name = change.value else fail Refusal { reason: "a contact needs a name" }
  json.encode(contact)
}

fn write_new(fields: Fields) -> Text { json.encode(fields) }

fn read_new(stored: Text) -> Fields {
  json.decode<Fields>(stored) catch e { fail Refusal.of(e) }
}

fn update_new(stored: Text, change: Change) -> Text {
  var fields = read_new(stored)
  _ = fields.swap_remove(change.field)
  if change.value is some(value) { fields[change.field] = value }
  write_new(fields)
}

test "the old version drops the new version's phone" {
  v1 = Version {
    name: "v1",
    fields: ["name"],
    write: write_old,
    read: read_old,
    update: update_old,
  }

  v2 = Version {
    name: "v2",
    fields: ["name", "phone"],
    write: write_new,
    read: read_new,
    update: update_new,
  }

  report = mixedfleet.check(Suite {
    versions: [v1, v2],
    samples: [Map.of_pairs([("name", "Ann"), ("phone", "555")]), Map.of_pairs([("name", "Bo")])],
  })

  expect not report.table.is_safe_together("v1", "v2")
  expect report.route is none
  expect "{report.findings[0]}" == """
    v1 loses phone: expected "555", found nothing
      1. v2 writes name = "Ann", phone = "555"
      2. v1 sets name to "Ann"  <- here
      3. v2 reads it
    """
}
```

Run it with this command:

```sh
stet test tests/upgrade.tests
```

The test passes, because it expects that loss. For your own versions, expect
`report.findings.is_empty()`, or that there's a route.

`"{report}"` gives the whole report as text. To see one for a renamed field, run
`stet run demo/main.stet` in this package's folder. It begins:

```
written by  with v1  with v2  with v3  safe together with
v1          ok       ok       REFUSED  v2
v2          ok       ok       ok       v1, v3
v3          REFUSED  ok       ok       v2

Upgrade route:
  1. run v1 beside v2
  2. backfill every record with v2
  3. run v2 beside v3

Rolling back to v1 becomes unsafe once you run v2 beside v3.
```

In a *backfill*, one version reads every record and writes it again. The *plain upgrade* is the route
that goes through each version in turn, with every migration and no backfill, and skips only the
withdrawn versions.

## What you supply

All versions share one view of a record, `Fields`, which maps each field's name to its value as
text. Give a field the same name and the same units in every version, however each stores it. The
stored record can be of any type that can be a Map's key, such as a Text, bytes or a list of columns.

| In a `Version` | |
|-|-|
| `name`, `fields` | What it's called, and the fields that it knows. |
| `write`, `read`, `update` | Named functions, which may fail with a `Refusal`. Have `update` do what your real code does, since that's where fields get lost. A panic in one isn't caught. |
| `read_only` | Optional: the fields that it never updates. |
| `can_set(record, field)` | Optional: false if it would never set the field as `record` has it, as for a case that's newer than it is, or a required field that's missing. |
| `migration` | Optional: a `Migration`, with a `name` of its own and a named function `migrate` from a stored record to a stored record. It may fail with a `Refusal`, which is always a finding. |
| `is_withdrawn` | Optional: true to keep it off the route. Withdrawing the first or the last version is a `SetupError`. |

| In a `Suite` | |
|-|-|
| `versions` | Oldest first. |
| `samples` | Records to write. Updates set each field to each of its values here, and clear it if a sample leaves it out. |
| `acceptable` | Optional: losses to let through, such as `AcceptableLoss { field: "phone", by: "v1" }`. `by` may name a migration, which naming its version doesn't excuse. Without `by`, any version or migration may lose the field. With `during: :reading`, it may be misread, but not stored wrongly. |
| `max_updates` | The most updates in a chain, 2 by default. Each one more multiplies the time by up to the number of possible updates. |

The samples have to be able to show a loss, or the suite is refused. Each field needs two values, even
if it's read-only, and being left out counts as one. A value only counts if a version that knows the
field can write it, or set it in a record that was just written. Each version also needs a sample that
lets it store something other than its default in each field, unless its `can_set` rules out all such
values that you gave. With `max_updates: 1`, that has to be in a record that it writes.

## What you get

`check(suite)` returns a `Report`, or fails with a `SetupError` if the suite has a mistake.

| In a `Report` | |
|-|-|
| `table` | `outcome(a, b)` covers the records that a wrote, in a fleet of a and b. `is_safe_together(a, b)` needs both directions. A cell prints as `ok`, `accepted`, `LOSS` or `REFUSED`. It leaves migrations out. |
| `findings` | A short `chain` for each fault, with the `step` at which the value first changed or that was refused, counting from 1. At a migration's step, `version` has the migration's name. |
| `accepted` | The same for the losses that you declared, in the table, on the route and in the rollbacks that are safe. |
| `route` | The hops from the first version to the last, or none. If a hop `needs_backfill`, its `from` version has to read and rewrite every record first. Then its `migrations` run in order beside `from`, one for each version that it skips or reaches and that has one. |
| `rollback_point` | The first stage of the upgrade from which going back to the first version is unsafe, or none. Going back doesn't undo a migration. With no route, it's for the plain upgrade. |
| `withdrawn` | The names of the withdrawn versions, oldest first. They're printed just after the table, if there are any. |

## A plan of your own

`check_rollout(suite, stages)` tests the stages that you give it, such as
`[:run(["v1", "v2"]), :backfill("v2"), :run(["v2", "v3", "v4"])]`. Its answer has `passed()`, `findings`
and `accepted`. It runs just the migrations that you name, as in `:migrate("tiers", ["v1", "v2"])`, or
`:migrate("tiers", [])` with every version stopped.

## A migration

Any version but the first may bring a script that edits stored records directly. To try one, add this
to the end of `tests/upgrade.tests`, and run the same command:

```stet
fn fill_tiers(stored: Text) -> Text {
  var fields = read_new(stored)
  if not fields.has("tier") { fields["tier"] = "free" }
  write_new(fields)
}

test "the script has to run before anyone can leave the tier out" {
  v1 = Version {
    name: "v1",
    fields: ["name"],
    write: write_new,
    read: read_new,
    update: update_new,
  }

  tiers = mixedfleet.Migration { name: "tiers", migrate: fill_tiers }
  v2 = Version { ..v1, name: "v2", fields: ["name", "tier"], migration: tiers }
  suite = Suite {
    versions: [v1, v2],
    samples: [Map.of_pairs([("name", "Ann"), ("tier", "gold")]), Map.of_pairs([("name", "Bo")])],
  }

  expect "{mixedfleet.check(suite)}".contains("""
    Upgrade route:
      1. migrate every record with tiers, beside v1
      2. run v1 beside v2
    """)

  too_late = mixedfleet.check_rollout(suite, [:run(["v1", "v2"]), :migrate("tiers", ["v2"])])
  expect "{too_late.findings[0]}" == """
    tiers loses tier: expected nothing, found "free"
      1. v2 writes name = "Bo"
      2. tiers migrates it  <- here
      3. v2 reads it
    """
}
```

A migration runs beside versions that go on working, and it may be restarted. So it's tried once and
twice on each record, with updates before, between and after, and it may miss a record that's written
meanwhile. It has to keep the values that were in the record, and what it fills in has to survive for
each later version that would read it.

To see what such a version would read, a migration may be tried on a record that a backfill before it
hasn't rewritten. It may refuse that record, but it mustn't panic.

## A withdrawn release

To keep a version off your route, give it `is_withdrawn: true`. This test goes in the same file:

```stet
test "the route goes around a withdrawn version" {
  v1 = Version {
    name: "v1",
    fields: ["name"],
    write: write_new,
    read: read_new,
    update: update_new,
  }

  v2 = Version { ..v1, name: "v2", is_withdrawn: true }
  v3 = Version { ..v1, name: "v3" }
  report = mixedfleet.check(Suite {
    versions: [v1, v2, v3],
    samples: [Map.of_pairs([("name", "Ann")]), Map.of_pairs([("name", "Bo")])],
  })

  expect report.table.is_safe_together("v1", "v2")
  expect "{report}".contains("""
    Withdrawn: v2

    Upgrade route:
      1. run v1 beside v3
    """)
}
```

The route and the rollback point are worked out without the withdrawn versions, so there may be no route
left. They stay in the table, their cells' faults and accepted losses stay in the report, and a plan of
your own may still name them. They also count when the samples and the declarations are checked.

**A withdrawn version's migration still runs,** as that of any skipped version does, since later versions
may rely on it. If your site shouldn't run it, take it off that version.

## What's proved, and what's only tested

The proofs say how a step is judged once it's tried, and how the answers are put together. That every
chain is tried is only tested. The proofs hold whatever your functions return, and cover the calls that
don't panic. They were made with Int and Text as the stored type.

Below, a record's *next readers* are the versions that could meet it before any further backfill or
migration.

### Proved

- **An update can't change another field unnoticed.** It fails if a next reader sees it change a field
  that it didn't target, unless you accepted that loss in storing, or it puts an accepted misreading right.
- **Only a declared loss gets through.** In a cell or a plan that passes, each loss that was seen is of a
  field that you declared. A loss counts as accepted just if a declaration matches its field, and the
  version and kind of step that are blamed. A refused write, read, update or migration in a chain always
  fails.
- **Accepting a misreading doesn't let it be stored.** A backfill that rewrites what it misread fails,
  and so does an update that destroys a misread value in another field which a next reader knows. They
  pass only if you accepted the loss in storing, or the value is found to be still readable.
- **A migration can't take a value from a next reader** unless you accepted that loss in storing. If a
  next reader gets a value wrong after a migration for any reason, the plan fails, unless the value was
  already lost or you declared some loss of that field.
- **A filled-in value that's found to be lost fails the plan** when its reader comes, unless you declared
  some loss of that field.
- **Two versions are safe together** just if chains were run in both directions and had no findings. Each
  fault in the table is also in the report, with its field, version and kind of step.
- **The route passed as one plan.** It goes from your first version to your last with no gaps, and each
  hop is safe together in the table. Its stages are just its hops, with their backfills and migrations.
  If the plain upgrade passes and its hops are safe together, you get a route with no backfill.
- **Migrations run in order.** The route and the plain upgrade run each migration that was collected from
  your versions once, oldest first, beside its hop's old version. No version starts before its own
  migration and all earlier ones have run.
- **No withdrawn version runs** on the route, or in the plain upgrade when there's no route.
- **A rollback passed at every stage before the rollback point,** and failed at that point. It's tried as
  the upgrade so far, and then the first version beside all that were running. The accepted losses of the
  rollbacks that passed are in the report.
- **A suite that could show nothing is refused.** Both calls refuse one that has no versions, a version
  with no fields, or a field with fewer than two usable values. They also refuse one whose first or last
  version is withdrawn.

### Only tested

- Every chain is run, with the right next readers, and each cell runs its own pair's chains. Each record
  is migrated once, migrated twice and missed.
- Each field's right value is remembered, and a write or a backfill is held to the right fields. A step
  that stores its own target wrongly is caught.
- Defaults and filled-in values are found and followed, and no step is blamed for filling in a new field.
- A value that's only misread is told from one that's gone.
- Each chain really loses its value, at the step and with the values that it names. Apart from the cases
  above, that includes which step is blamed. The order of a stage's versions doesn't matter.
- The route is the cheapest, for generated fleets of four versions, and leaves every value in the record.
  The plain upgrade takes the versions oldest first, and no version's migration is left out.
- Withdrawing a version gives the route and the rollback point of the suite without it, apart from its
  migration. It changes neither the table nor the answer for a plan of your own.
- Sample values are rightly counted as usable, and the other mistakes in a suite or a plan are refused.
  A good suite is let through, and harmless versions pass.
- Reports are printed as shown here.

Besides examples, the tests compare plans, tables, routes and rollback points with two slow models, on
generated fleets of three or four versions. Both draw defaults, read-only fields, cleared fields,
refusals and migrations, on chains of up to two updates. The first has no accepted losses, and replays
each finding. The second has misread values and a mix of declarations, and compares each finding's chain,
step and values. It uses only one update for a whole report, or for a plan with several migrations.

Asking the table about a version that it doesn't have is checked on every call, and panics.

## Known limits and times

### A pass can hide a loss

- A pass covers the chains that your samples and `max_updates` give, with one step at a time on each
  record. Two updates that race aren't tried.
- A default can't always be told from a value, and if the samples hold only defaults, dropping the field
  goes unseen. That happens when it comes from another field, as with an owner that defaults to the
  author. It also happens when no version's records lack the field, and the default is the only value
  that a version gets to store. So give each field a value that no version would fill in, in a sample
  that each version can write.
- A value counts as still readable if some version in the plan shows it, even by chance. So if you accept
  a misreading, a step may get away with erasing a value that matches some version's default, or that's
  still in a column which only a stopped version reads. It may also store a default in a field that
  should be empty, if a version that's running or yet to start doesn't find the field's column, and so
  shows "no value". A stopped one hides that only if no other version goes from showing none to showing a
  value, as when the others refuse the record.
- A filled-in value is only seen through the versions that run later. If they all refuse the record until
  the very step that erases the value, that goes unnoticed. If they can only read it after a further
  migration, a restart is still checked, but an update or a backfill may get away with it, above all if
  its own version knows the field.

### An answer can be wrong

- If a step changes a default while that default's reader would refuse the record, the later step that
  makes the record readable again is blamed. Declaring the later step's loss then lets the plan pass. This
  falls short of two rules in NOTES.md: that a loss gets through only if it's declared for what caused it
  (rule 2), and that it names the first step at which the value changed (rule 4).
- A backfill that leaves out an empty field can be blamed in the same way, if a later migration fills that
  field while its reader would refuse the record.
- A version that lists a field twice gets a made-up loss, if there's a migration.
- Not every route is tried. So any but the plain upgrade can be missed, and the route that you get may have
  more backfills or hops than the best.

### Times

These are for JSON records in an optimized build, and a slower machine may take twice as long. Use few
samples, since with two updates, twice as many take eight times as long if their values all differ.

- Eight versions with 20 fields and three samples take about 7 seconds, and no longer with one migration
  in place of their backfill. They took up to 50 seconds when the table allowed many routes and none of
  them passed.
- With seven migrations they took 3 minutes and 2.4 GB, since updates are tried on each side of every run,
  or 2 seconds with `max_updates: 1`.
- Two versions with 14 fields and 20 samples took a minute.
- A bad last migration makes a suite far slower. Eight versions of up to ten fields, with seven
  migrations, took 142 seconds against 2.
- Migrations that each drop a column and count revisions take exponential time and memory. A plan through
  twelve versions took 35 seconds, against 1 without the counter.

## Working on this package

NOTES.md has the rules that must always hold, and the fine points of which step is blamed. To check a
change, run `stet prove --thorough`, and then `stet test --thorough --scripts`.

In core/, search.stet walks the chains, judge.stet makes and judges each step, account.stet remembers what
a record owes to its readers, and reporter.stet lists the losses. To add a test, make its versions with
toys.tests, its migrations with scripts.tests, and its samples and declarations with helpers.tests. To run
it on many fleets and plans, give it parameters from fleets.tests, rollouts.tests and declarations.tests.
