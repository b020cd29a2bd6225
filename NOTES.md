# Notes

## Rules that must always hold
README.md's known limits say where the program falls short of these.

1. If an update changes a field that it didn't target, I'm told.
2. A loss is let through only if I declared it for the version or migration that caused it, in whatever
   order I name a stage's versions. Accepting that a field may be misread never lets any step store it
   wrongly.
3. Two versions are marked safe together only if the chains in both directions passed.
4. Each loss names the first step at which the value changed, in a chain that really loses it.
5. The upgrade route goes from my first version to my last, only ever mixes versions that passed, and
   never runs a withdrawn version.
6. I'm never told that I can roll back from a stage where a tested chain would lose data.
7. Nothing passes because nothing was tested.
8. No tested chain on my route destroys a value that a later version would read, even one that a
   migration filled in, unless I accepted that loss in storing.
9. A route runs each migration in exactly one stage, in order, and never starts a version before its
   own migration and all earlier ones have finished.
10. A plan passes only if no tested chain has an undeclared loss, whether a migration reached the record
    once, reached it twice, or missed it because it was written meanwhile.
11. A backfill or a migration may fill in a field that was never set, and that no version has shown a
    value for.

## Other rules
### What has to survive
- A field with no value is left out of the common view. One that a sample leaves out has to read back as
  absent in every version that knows it, if its writer knows it too.
- If the writer doesn't know a field, a reader may show a default, which then has to survive every update,
  backfill and migration for that reader. Another reader may show a different one.
- Once every version that knows a field has stopped, any step may drop it with no declaration. Only the
  table or the rollback point can show that.
- A field that's derived from another, or stamped by each update, changes untargeted. That's a loss
  until it's declared acceptable.

### When a value is still readable
A value is still readable if some version in the plan shows it, even as its default. That version may read
the record as it is, or as the migrations and backfills ahead will leave it, so long as those backfills'
versions know the field. In the trial of a rollback, the first version is one of those that run later.

A version that has stopped counts for an update or a migration, but not for a backfill. And its showing no
value doesn't count, then or later, if the step made another version that rightly showed none show one.

A step that leaves a value unreadable loses it in storing, even if all who run were misreading it. That
includes moving it, or making its last good reader refuse the record.

### Which step is blamed
- If a step sets a field and its own version reads that value back, another version that sees
  something else is blamed at its read. Any other change is blamed on the step that stored it.
- The exception is an update that should have changed a misread value, and after which every version
  in the rollout reads the field as before. It loses the new value in storing. That's only reported
  where a version that reads the old value still runs, as it may in a rollback.
- No step is blamed for putting a misreading right, or for a value that was already lost in storing.
- An accepted loss doesn't excuse a later change to the same field. One that wasn't accepted may hide
  a later change to that field in the same chain, until it's mended or accepted. But a backfill that
  stores what it misread is a finding of its own, even if the plan ends there. That finding expects the
  value that should have been read.
- A version that starts after a migration isn't held to the record as it was before. What it would have
  lost at an earlier step is only reported if it's still wrong when that version meets the record. That
  includes an update's destroying a value which no running version knows.
- A chain ends at a record that some version in the fleet can't read, so mending that may show more.
- Findings are merged if they have the same field, the same blamed version and kind of step, and the
  same versions in their last two steps. The shortest that was found is kept.

### Backfills
- A backfill drops the fields that its version doesn't know. That's a loss only if a version that knows
  them runs later. Each such version has to see the value, so one whose default happens to match doesn't
  clear the backfill for the others. A field that was cleared or left out is lost if one shows a default.
- If versions show different values for a dropped field that has no right value, the one that's expected
  is one that the backfill took away, and otherwise the oldest version's.
- A backfill sets a field that was never set only if it reads a value in it, such as its default or a
  filled value. If its write fills the field in, that's a filled value, like a migration's.

### Migrations
- A migration's own steps don't count as updates.
- It loses a value in storing if a version that runs during or after it read that value rightly before
  its step and doesn't afterwards, or if it leaves the value unreadable. Any other wrong reading is blamed
  on the read. So two scripts can move a column in two steps while nothing runs, and if the value never
  comes back, the first of them is blamed.
- It may restore a value that was lost, or fill in a field that the loss left empty. But it's blamed if it
  takes from a version the right value, where that version still read it, or a value that the loss left
  in its place.
- Declaring that a migration may misread is a mistake in the setup, and so is giving it a version's name.
- A plan of my own may name migrations in any order, and more than once. Each needs a version that runs
  before or during it, and one that runs during or after it.
- A printed stage may end "beside v1 and v2", or "beside no version".

### Filled values
- A filled value is owed to each later version that would read it, and others may show something else.
  The update, backfill or migration that erases or changes it is blamed.
- The exception is that a migration may replace it with another value, until that version has shown it.
  It may not do so by running twice in a row, with no update between.
- A filled value is known by a version's reading that changes at the migration's step. If each version
  that sees it had refused the record, or sees another field change too, it may be just a default. Then
  only the next rule holds an update or a backfill to it.
- A version may only be able to read it after further migrations. So three kinds of step are also judged
  by what it will then read in a field that was never set: a restart, a backfill, and a chain's first
  update, if that's to the value that its field already had. The last two only count in a record that a
  migration has changed, and for the fields that their own version doesn't know.

### Samples
- A version's default is what it shows in all the records of the versions that don't know the field. If
  it can read no such record, its default is taken to be no value.
- Each version only has to store one other value of each field. So a pair, or a plan of my own, can pass
  without the field's remaining values, and without any if `can_set` says that none of its versions would
  store one in their own records.

### Routes and rollbacks
- A route may skip versions, and never goes back to an older one. It has the fewest backfills, and
  then the fewest hops, of those that were tried.
- Of the routes that reach a version with the same latest backfill, only the best that passes is taken
  further, and before it the best that would pass if a later version showed its losses to be only
  misreadings. If that gives no route, or one with a backfill, the plain upgrade is tried too.
- A rollback is held to the same rules as an upgrade. So one that drops a newer version's field is unsafe
  unless that loss was accepted, and so is one from a stage that itself loses data. A migration's stage
  can be the rollback point.
- If both the first and the last version are withdrawn, the setup's message names the first.
