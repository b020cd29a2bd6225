# Reviews

## 2027-01-08, at b65417b

### What was tried
- 12,000 generated fleets of two to five versions, with six plans each, against an oracle written for
  this review. They had renamed columns, defaults, misreadings, refusals, migrations, declarations and up
  to three updates. Each loss was replayed, and each plan was run again with one more declaration, and
  with its versions in the other order. Nothing panicked, and no plan passed with a loss that the oracle
  could see. It reads "still readable" as NOTES.md does, so it couldn't see bug 1.
- 10,700 whole reports, against every possible route, and against the same suite with its withdrawn
  versions unmarked and removed. The two differed only as under questions 1 and 2.
- By hand: defaults, odd and empty names, a huge `max_updates`, and times with one thing changed.

Below, records are JSON objects, and an update touches only its own field unless it says otherwise.
Times are for `stet build`.

### Bugs

**1. A route stores an accepted misreading for good, because an old version can't see the column.**
- Input: four versions know name and phone. v1 keeps the phone in the column `phone`. v2 writes `phone`
  and `mobile`, and reads `phone`, or else `mobile`. v3 and v4 use only `mobile`, show "unlisted" if it's
  missing, and have a `can_set` that never leaves a field out. An update of the phone first removes both
  columns. v4's updates write back all that it read. The samples are Ann with "555", and Bo with no phone.
  v3 and v4 may misread phone (`during: :reading`), and nothing else is accepted.
- Right answer: no route, by rules 8 and 9. Once v4 sets Bo's name, the record has `"mobile":"unlisted"`,
  which even v2 reads as his phone. For the suite of just v2, v3 and v4, the program says so: no route, and
  `v4 loses phone: expected nothing, found "unlisted"`.
- It gave the route: run v1 beside v2; backfill with v2; run v2 beside v3; run v3 beside v4. That also
  passes as a plan. NOTES.md lets a stopped version vouch for a value, but v1 reads no phone in any
  record that v4 wrote, not even Ann's.

**2. A version that drops a field passes, if the samples hold only the field's default.**
- Input: v1 and v2 know name and a read-only currency, and both show "USD" if it's missing. v2's updates
  drop the currency. The samples are Ann and Bo, both with "USD".
- Right answer: a SetupError that asks for more values of currency. NOTES.md says that rule 7 "has each
  version store one value of each field that isn't its default". The program does give that error if a v0
  that doesn't know currency is put in front.
- It printed `ok` in every cell, the route "run v1 beside v2", and "Rolling back is safe at every stage."
  One more sample, with "EUR", shows the loss.
- The same happens if the default comes from another field. v2 adds a read-only owner, which defaults to
  the read-only author, and v1's updates drop it. Each of two samples has its author as its owner. With one
  author in both it's a SetupError, but with two authors everything passes.

**3. One bad migration turns 15 seconds into 14 minutes.**
- Input: eight versions, where vK knows 12 + K fields, and three samples that differ in every field. v2 to
  v7 each bring a migration that fills in their new field if it's missing. v8's sets the first field to
  "x". `check`, with the default `max_updates`.
- Right answer: no route, in seconds. The migration loses the field on a record that was just written,
  whichever route leads to it. If it fills in its new field like the others, `check` takes 15 s.
- It gave that answer after 871 s, with 1.8 GB. With 2 + K fields it's 91 s, against 0.6 s. README.md's
  worst time for this size is 3 minutes.

**4. Migrations that drop old columns and count revisions take exponential time and memory.**
- Input: N versions. vK knows name, and oldJ for K < J < N. From v3 on, vK brings a migration that removes
  old(K-1), which no running version knows, and adds 1 to a column `rev` that no version knows. There are
  two samples that differ in every field. `check_rollout` of the plain upgrade, with `max_updates: 1`.
- Right answer: it passes, in seconds. For N = 14 that takes 0.7 s without the counter, and 1.7 s with the
  counter if no column is removed. The counter has only some 25 values.
- It passed after 24 s and 1.6 GB for N = 12, and 158 s and 10 GB for N = 14. With the default
  `max_updates`, N = 10 takes 48 s and 2.7 GB, against 2 s.

### For the owner to decide
These are gaps that README.md or NOTES.md names.
1. **Should a withdrawn version's migration run?** This is the open question in NOTES.md. v1, v2 and v3
   are alike, and v2 is withdrawn and brings a migration that wipes the phone. There's no route, and the
   rollback point is that migration. Without v2 in the suite, the route is "run v1 beside v3", which is
   what the ticket's "as if" asks for. And a migration that passes is put on the route, though it's code
   from a release that may have been withdrawn for a security hole.
2. **Should a withdrawn version count toward rule 7?** Only the withdrawn v2 can set tier to "gold", the
   other sample has "free", and v3 ignores updates of tier. The route is "run v1 beside v3", on which no
   update ever changed the tier. Without v2 in the suite it's a SetupError. v3's fault does show in its
   cells with v2.
3. **Is a dearer route acceptable?** Three of the 10,700 reports had one: two with a hop too many, and one
   with a backfill too many. All three had accepted misreadings. None said "no route" where there was one.

## 2027-01-08, at b172380

The code hasn't changed since the review above, so its bugs stand. They weren't tried again.

### What was tried
- 10,980 generated plans over four versions with positional rows, defaults that come from another field,
  revision stamps, and a `can_set` that looks at other fields. No verdict changed with the samples, the
  fields or a stage's versions reversed, and no failure went away with a third update. Nothing panicked.
  A migration that does nothing changed 40 verdicts, all over defaults, in ways that NOTES.md allows
  (see question 3). Bug 2 was built by hand, and these plans didn't hit it.
- By hand: writes that fill in a field, `max_updates: 1`, a field that's listed twice, plans in which a
  version comes back, records of bytes, and values with commas, quotes and line breaks.
- Times without migrations, for `stet build` and two samples. Up to 31 versions of 5 fields took at most
  7 s, with a route or without. Two versions took 2 s with 50 fields and 13 s with 100, and were stopped
  after 100 s with 200.

Below, records are JSON objects, and an update touches only its own field unless it says otherwise.

### Bugs

**1. With `max_updates: 1`, a version that drops a field is marked safe, and put on the route.**
- Input: v1 knows name and tier, and its updates drop any other column. v2 and v3 know phone too. The
  `can_set` of v1 and v2 rules out the tier "gold". The samples are Ann with "gold" and "555", and Bo with
  "free" and no phone. `max_updates` is 1, which README.md offers as the way to make migrations fast.
- Right answer: a SetupError that asks for a sample with a phone that v2 can write, or else the loss. No
  chain of v1 and v2 has anyone update a record that has a phone, so by rule 7 they can't pass.
- It printed `ok` in both of their cells, and the route: run v1 beside v2; run v2 beside v3. Rolling back
  was safe from the first stage. With `max_updates: 2`, both cells are `LOSS` and there's no route.

**2. One version's accepted loss hides another's, depending on the order of the names in a stage.**
- Input: v1, v3 and v4 know only name. v2 knows nick too, and shows the name if there's no nick. The
  samples are Ann with "A", and Bo with "B". v1, v2 and v3 may lose nick in storing, and v4 may not. The
  plan is `[:run(["v1", "v2"]), :run(["v3", "v4"]), :backfill("v3"), :run(["v2"])]`.
- Right answer: it fails, by rules 1 and 2. `v4 loses nick: expected "Ann", found "Bo"`, at step 2 of:
  v1 writes Ann, v4 sets name to "Bo", v3 rewrites it in a backfill, v2 reads it.
- It passed, and mentioned v4 nowhere. With `:run(["v4", "v3"])`, it fails with just that finding.

**3. Filling in a new field is called a loss, at or after a backfill by a version that knows the field.**
- Input: v1 knows only name. v2 knows tier too, reads none in v1's records, and its `write` stores "free"
  if it's given none. v3 refuses a record with no tier. The samples are Ann with "gold", and Bo with "free".
- Right answer: run v1 beside v2; backfill with v2; run v2 beside v3. Nobody ever set or cleared that
  tier, and NOTES.md says "If a reader showed nothing, a backfill or a migration may fill the field in."
- It gave no route, and `v2 loses tier: expected nothing, found "free"`, at step 2 of: v1 writes Ann,
  v2 rewrites it in a backfill, v2 reads it.
- A migration is blamed likewise. With the same samples, v1 keeps the name in `name`. v2 writes `name` and
  `title`, and knows tier, with no default. v3 uses only `title`, its updates drop `name`, and it brings
  README.md's migration "tiers". The route should be: run v1 beside v2; backfill with v2; migrate with
  tiers beside v2; run v2 beside v3. It gave no route, and `tiers loses tier: expected nothing, found
  "free"` on a record that v1 wrote. As a plan with the migration before the backfill, it passes.

**4. A field that's listed twice makes up a loss, if there's a migration.**
- Input: v1 has `fields: ["name", "name"]`, as joining two lists might give. v2 knows name and tier, and
  brings a migration that returns the record as it is. The samples are as in bug 3.
- Right answer: the route that it gives with name listed once, or a SetupError. Rule 4 asks for a chain
  that really loses the value.
- Every cell was `ok`, but there was no route, and `v1 loses name: expected "Ann", found "Bo"`, at step 2
  of: v1 writes Ann, v1 sets name to "Bo", the migration runs, v1 reads it.

### For the owner to decide
These are gaps that README.md or NOTES.md names.
1. **Should a restart be allowed to change what a migration filled in?** It may, until a version has shown
   the value, and on a route the version that adds the field only starts afterwards. v2 adds credit, and
   brings a migration that adds 10 to it, starting from 0. A restart leaves 20, yet there's a route and no
   finding. Worse, v1 knows note, v2 knows comment, and the migration moves note to comment, or stores ""
   if there's no note. A restart wipes every comment, and "run v1; migrate beside no version; run v2" passes.
2. **Is "no route" acceptable where there is one?** The review above met none, but one bad release among
   the usual steps of a rename gives it. v1 uses `name`, and its updates drop other columns. v2 writes
   `name` and `title`, and reads `name`. v3 writes both, reads `title` first, and brings a migration that
   copies `name` to `title`. v4 misspells `title`, and v5 uses only `title`. All but v1 know tier, and refuse
   to write a record without one. v1 may lose tier, and the samples are as in bug 3. There's no route, though
   this passes as a plan: run v1 beside v2; migrate beside v2; run v2 beside v3; run v3 beside v5.
   Withdrawing v4 gives that route. Without tier, there's a route, but with a needless backfill.
3. **Should a migration that does nothing make a backfill unnecessary?** v1 knows only name, and its
   updates drop tier. v2 shows "free" for a missing tier, and never sets "gold". v3 has no default, and may
   misread tier. With bug 3's samples, the route has a backfill by v2, without which v1 is blamed for
   erasing Bo's "free". If v3 brings a migration that does nothing, the backfill goes, and the erasure is
   listed as v3's accepted misreading, since v2's default counts as still reading the value.
