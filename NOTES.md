# Notes

## Rules that must always hold
1. If an update changes a field that it didn't target, I'm told.
2. A loss is let through only if I declared it for the version or migration that caused it, in whatever
   order I name a stage's versions.
3. Two versions are marked safe together only if the chains in both directions passed.
4. Each loss names the first step at which the value changed, in a chain that really loses it.
5. The upgrade route goes from my first version to my last, and only ever mixes versions that passed.
6. I'm never told that I can roll back from a stage where a tested chain would lose data.
7. Nothing passes because nothing was tested.
8. Accepting that a field may be misread never lets any step store it wrongly.
9. No tested chain on my route destroys a value that a later version would read, even one that a
   migration filled in, unless I accepted that loss in storing.
10. A route runs each migration in exactly one stage, in order, and never starts a version before its
    own migration and all earlier ones have finished.
11. A plan passes only if no tested chain has an undeclared loss, whether a migration reached the record
    once, reached it twice, or missed it because it was written meanwhile.
12. No stage of a route ever runs a withdrawn version.
13. A backfill or a migration may fill in a field that was never set, and that no version has shown a
    value for.

## Other rules
### Values and blame
- The common view is a map from a field's name to its value as text. A field with no value is left out.
- A field that a sample leaves out has to read back as absent in every version that knows it, if its
  writer knows it too. If the writer doesn't, a reader may show a default, which then has to survive
  every update, backfill and migration for that reader. Another reader may show a different one.
- Once every version that knows a field has stopped, any step may drop it with no declaration. Only the
  table or the rollback point can show that.
- A version whose default matches an erased value counts as still reading it.
- If a step sets a field and its own version reads that value back, another version that sees
  something else is blamed at its read. Any other change is blamed on the step that stored it.
- The exception is an update that should have changed a misread value, and after which every version
  in the rollout reads the field as before. It loses the new value in storing. That's only reported
  where a version that reads the old value still runs, as it may in a rollback.
- An update loses a value that every running version misreads once no version in the rollout, even one
  that has stopped, reads the right value. That includes moving it, or making its last good reader
  refuse the record.
- A stopped version that shows no value doesn't excuse an update or a migration after which another
  version in the rollout, which rightly showed none, shows one. Nor does it clear that step later on.
- An update loses nothing by making a version that misread a field read its right value.
- A field that's derived from another, or stamped by each update, changes untargeted. That's a loss
  until it's declared acceptable.
- An accepted loss doesn't excuse a later change to the same field. One that wasn't accepted may hide
  a later change to that field in the same chain, until it's mended or accepted.
- A chain ends at a record that some version in the fleet can't read, so mending that may show more.
- Findings are merged if they have the same field, the same blamed version and kind of step, and the
  same versions in their last two steps. The shortest that was found is kept.
- Rule 7 has each version store one value of each field that isn't its default, by a write, or by an
  update of a record that any version has just written. With one update to a chain, only a write counts.
  So a pair, or a plan of my own, can pass without the field's other values, and without any if `can_set`
  says that none of its versions would store one in their own records.
- A version's default is what it shows in all the records of the versions that don't know the field. If
  it can read no such record, its default is taken to be no value.

### Backfills
- A backfill is `write` of what `read` returned, so it drops the fields that its version doesn't
  know. That's a loss only if a version that knows them runs later. Each such version has to see the
  value, so one whose default happens to match doesn't clear the backfill for the others.
- If versions show different values for a dropped field that has no right value, the one that's expected
  is one that the backfill took away, and otherwise the oldest version's.
- A backfill that stores what it misread is a finding of its own, even if the misreading is one too.
- Any version that runs later in the plan can clear a backfill that rewrote what it misread. It may read
  the record as that backfill left it, or as the later migrations and backfills do, so long as those
  backfills' versions know the field. In the trial of a rollback, that includes the first version.
- A backfill that drops a field which was cleared or left out loses it, if a later version then shows a
  default for it.
- A backfill sets a field that was never set only if it reads a value in it, such as its default. If its
  write fills the field in, that value has to survive as one from a migration does.

### Migrations
- Any version but the first may bring one migration. Its name can't be a version's or another migration's.
- It reaches a record that was written before its stage once or twice, and may also miss one that's
  written during it. Updates come before, between and after, and its own steps don't count as updates.
- It loses a value in storing if a version that runs during or after it read that value rightly before
  its step and doesn't afterwards, or if it leaves no version in the plan able to read the value, counting
  those that have stopped. Any other wrong reading is blamed on the read.
- It may leave a value that only a later migration makes readable again, if no version that runs between
  them read it rightly before. So two scripts can move a column in two steps while nothing runs. If the
  value never comes back, the first of them is blamed.
- It isn't blamed for putting a misreading right, or for a value already lost in storing. It may restore
  such a value, or fill in a field that the loss left empty. But it's blamed if it takes from a version
  the right value, where that version still read it, or a value that the loss left in its place.
- A value that it fills in has to survive for each later version that would read it, and others may show
  something else. The update, backfill or migration that erases or changes it is blamed.
- The exception is that a migration may replace it with another value, until that version has shown it.
  It may not do so by running twice in a row, with no update between.
- A backfill that reads the filled value and stores it has set the field.
- A filled value is known by a version's reading that changes at the migration's step. If each version
  that sees it had refused the record, or sees another field change too, it may be just a default. Then
  only the next rule holds an update or a backfill to it.
- A version may only be able to read it after further migrations. So three kinds of step are also judged
  by what it will then read in a field that was never set: a restart, a backfill, and a chain's first
  update, if that's to the value that its field already had. The last two only count in a record that a
  migration has changed, and for the fields that their own version doesn't know.
- A version that starts later isn't held to the record as it was before the migration. What it would
  have lost at an earlier step is only reported if it's still wrong when that version meets the record.
- An update that destroys a value which no running version knows is blamed for it, if a version that
  knows the field starts after a migration.
- A migration's refusal always fails the plan.
- A declared loss in storing covers a migration if it names that migration, or nobody. Declaring that a
  migration may misread is a mistake in the setup.
- A plan of my own runs just the migrations that it names, in any order and as often as it names them.
  Each needs a version that runs before or during it, and one that runs during or after it.
- Its stage prints as "migrate every record with titles, beside v2", or ends "beside v1 and v2" or
  "beside no version".

### Routes and rollbacks
- A route is tested as a whole, and not just hop by hop, since a record may outlive several versions.
- A hop runs any backfill, then the migration of each version that it skips or reaches, oldest first and
  beside its old version, and then starts its new version.
- A route may skip versions, and never goes back to an older one. It has the fewest backfills, and
  then the fewest hops, of those that were tried.
- Not every route is tried. Of those that reach a version with the same latest backfill, only the best
  that passes is taken further, and before it the best that would pass if a later version showed its
  losses to be only misreadings. If that gives no route, or one with a backfill, the plain upgrade is tried
  too. So a route can be missed, or be dearer than the best.
- The plain upgrade goes through every version that isn't withdrawn, with every migration and no backfill.
- A rollback is held to the same rules as an upgrade: the first version rejoins the fleet, on every record
  that the upgrade has left so far. So one that drops a newer version's field is unsafe unless that loss
  was accepted. It doesn't undo a migration, whose stage can be the rollback point.
- With no route, the rollback point is for the plain upgrade. A stage that itself loses data counts as
  unsafe to roll back from.

### Withdrawn versions
- Any version may be withdrawn but the first and the last. Withdrawing one of those is a mistake in the
  setup, for a plan of my own too, and the message names it, or the first if it's both.
- The route, the plain upgrade and the rollback point are worked out as if the withdrawn versions weren't
  in the suite, except that their migrations still run, since later versions may rely on them. Such a
  migration can be the rollback point, or leave no route.
- The table has every version, and the report has the faults and accepted losses of all its cells.
- A plan of my own may name a withdrawn version, and the mark doesn't change its answer.
- The setup is checked with every version in it. So a sample or a declaration may name a field that only
  a withdrawn version knows, and such a version counts toward rule 7 as one that the route skips does.
- The printed report lists them just after the table, oldest first, as in "Withdrawn: v2, v3". With none,
  that paragraph is left out.
