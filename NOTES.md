# Notes

## Open questions
- **Does dropping a retired field need a declaration?** Here it doesn't. Once every version that knows
  a field has stopped, an update or a backfill on the route may drop it, and only the table or the
  rollback point can show that. Rule 9, read strictly, would withhold the route.
- **Does a matching default show that a value survived?** Here it does. If a backfill or an update
  erases a "gold" that was misread, and another version's default is "gold", that version counts as
  still reading it. Ruling that out would blame versions that leave their default out on purpose.
- **Is a skipped update a loss if every running version shows the new value anyway?** Here it isn't,
  though the record keeps the old value, which they misread as the new one. It's only reported where a
  version that reads the old value still runs, as it may in a rollback.
- **What is the common view?** The spec doesn't say. Here it's a map from a field's name to its value
  as text, and a field with no value is left out.
- **Is a route safe if each of its hops is?** Here it isn't enough. A record that v1 wrote may still
  be there when v3 starts, so a route is also tested as a whole, and may include a backfill.
- **Does every route have to be tried?** Here it doesn't, since they triple with each version. Of
  those that reach a version with the same latest backfill, only the best that passes is taken
  further, and before it the best that would pass if a later version showed its losses to be only
  misreadings. If that gives no route, or one with a backfill, the plain upgrade through every version
  is tried too. So another route can be missed, though none is given that didn't pass.
- **What does a safe rollback mean?** Here it's held to the same rules as an upgrade: the first
  version rejoins the fleet, on every record that the upgrade has left so far. So a rollback that
  runs, but drops a newer version's field, is unsafe unless that loss was accepted.
- **Which versions can clear a backfill that rewrote what it misread?** Here, any that runs later in
  the plan. It may read the record as that backfill left it, or as the later backfills do, so long as
  their versions know the field. In the trial of a rollback, that includes the first version.
- **When has an update destroyed a value that every running version misreads?** None of them sees it
  change, but rules 8 and 9 cover updates too. Here it's lost in storing once no version in the
  rollout, even one that has stopped, reads the right value. So an update that only moves such a
  value, or makes its last good reader refuse the record, counts as losing it.
- **How much does rule 7 ask of each version?** Here it has to store one value of each field that
  isn't its default, by a write, or by an update of a record that any version has just written. So a
  pair, or a plan of your own, can pass without the field's other values, and without any if `can_set`
  says that none of its versions would store one in their own records.
- **Is it a loss when a backfill drops a field that had no value?** Here it is, if a later version
  then shows a default for it. It's blamed on the backfill, which made a cleared field look as if it
  had never been set.

## Rules that must always hold
1. If an update changes a field that it didn't target, I'm told.
2. A loss is let through only if I declared that loss acceptable.
3. Two versions are marked safe together only if the chains in both directions passed.
4. Each loss names the first step at which the value changed, in a chain that really loses it.
5. The upgrade route goes from my first version to my last, and only ever mixes versions that passed.
6. I'm never told that I can roll back from a stage where a tested chain would lose data.
7. Nothing passes because nothing was tested.
8. Accepting that a field may be misread never lets any step store it wrongly.
9. I'm never given a route on which a tested chain destroys a value, unless I accepted that loss in
   storing.

## Other rules
- A field that a sample leaves out has to read back as absent in every version that knows it, if its
  writer knows it too. If the writer doesn't, a reader may show a default, which then has to survive
  every update and backfill for that reader. Another reader may show a different one. If a reader
  showed nothing, a backfill may fill the field in.
- If a step sets a field and its own version reads that value back, another version that sees
  something else is blamed at its read. Any other change is blamed on the step that stored it.
- The exception is an update that should have changed a misread value, and after which every version
  in the rollout reads the field as before. It loses the new value in storing.
- An update loses nothing by making a version that misread a field read its right value.
- A field that's derived from another, or stamped by each update, changes untargeted. That's a loss
  until it's declared acceptable.
- An accepted loss doesn't excuse a later change to the same field. One that wasn't accepted may hide
  a later change to that field in the same chain, until it's mended or accepted.
- A chain ends at a record that some version in the fleet can't read, so mending that may show more.
- Findings are merged if they have the same field, the same blamed version and kind of step, and the
  same versions in their last two steps. The shortest that was found is kept.
- A backfill is `write` of what `read` returned, so it drops the fields that its version doesn't
  know. That's a loss only if a version that knows them runs later. Each such version has to see the
  value, so one whose default happens to match doesn't clear the backfill for the others.
- A backfill that stores what it misread is a finding of its own, even if the misreading is one too.
- A route may skip versions, and never goes back to an older one. It has the fewest backfills, and
  then the fewest hops, of those that were tried.
- With no route, the rollback point is for upgrading through every version in turn. A stage that
  itself loses data counts as unsafe to roll back from.
