# Reviews

## 2027-01-08, at b65417b

### What was tried
- 12,000 generated fleets of two to five versions, with six plans each, against an oracle written for
  this review. They had renamed columns, defaults, misreadings, refusals, migrations, declarations and up
  to three updates. Each loss was replayed, and each plan was run again with one more declaration, and
  with its versions in the other order. Nothing panicked, and no plan passed with a loss that the oracle
  could see. It reads "still readable" as NOTES.md does, so it couldn't see bug 1.
- 10,700 whole reports, against every possible route, and against the same suite with its withdrawn
  versions unmarked and removed. The two differed only as under questions 1 and 2.
- By hand: defaults, odd and empty names, a huge `max_updates`, and times with one thing changed.

Below, records are JSON objects, and an update touches only its own field unless it says otherwise.
Times are for `stet build`.

### Bugs

**1. A route stores an accepted misreading for good, because an old version can't see the column.**
- Input: four versions know name and phone. v1 keeps the phone in the column `phone`. v2 writes `phone`
  and `mobile`, and reads `phone`, or else `mobile`. v3 and v4 use only `mobile`, show "unlisted" if it's
  missing, and have a `can_set` that never leaves a field out. An update of the phone first removes both
  columns. v4's updates write back all that it read. The samples are Ann with "555", and Bo with no phone.
  v3 and v4 may misread phone (`during: :reading`), and nothing else is accepted.
- Right answer: no route, by rules 8 and 9. Once v4 sets Bo's name, the record has `"mobile":"unlisted"`,
  which even v2 reads as his phone. For the suite of just v2, v3 and v4, the program says so: no route, and
  `v4 loses phone: expected nothing, found "unlisted"`.
- It gave the route: run v1 beside v2; backfill with v2; run v2 beside v3; run v3 beside v4. That also
  passes as a plan. NOTES.md lets a stopped version vouch for a value, but v1 reads no phone in any
  record that v4 wrote, not even Ann's.

**2. A version that drops a field passes, if the samples hold only the field's default.**
- Input: v1 and v2 know name and a read-only currency, and both show "USD" if it's missing. v2's updates
  drop the currency. The samples are Ann and Bo, both with "USD".
- Right answer: a SetupError that asks for more values of currency. NOTES.md says that rule 7 "has each
  version store one value of each field that isn't its default". The program does give that error if a v0
  that doesn't know currency is put in front.
- It printed `ok` in every cell, the route "run v1 beside v2", and "Rolling back is safe at every stage."
  One more sample, with "EUR", shows the loss.
- The same happens if the default comes from another field. v2 adds a read-only owner, which defaults to
  the read-only author, and v1's updates drop it. Each of two samples has its author as its owner. With one
  author in both it's a SetupError, but with two authors everything passes.

**3. One bad migration turns 15 seconds into 14 minutes.**
- Input: eight versions, where vK knows 12 + K fields, and three samples that differ in every field. v2 to
  v7 each bring a migration that fills in their new field if it's missing. v8's sets the first field to
  "x". `check`, with the default `max_updates`.
- Right answer: no route, in seconds. The migration loses the field on a record that was just written,
  whichever route leads to it. If it fills in its new field like the others, `check` takes 15 s.
- It gave that answer after 871 s, with 1.8 GB. With 2 + K fields it's 91 s, against 0.6 s. README.md's
  worst time for this size is 3 minutes.

**4. Migrations that drop old columns and count revisions take exponential time and memory.**
- Input: N versions. vK knows name, and oldJ for K < J < N. From v3 on, vK brings a migration that removes
  old(K-1), which no running version knows, and adds 1 to a column `rev` that no version knows. There are
  two samples that differ in every field. `check_rollout` of the plain upgrade, with `max_updates: 1`.
- Right answer: it passes, in seconds. For N = 14 that takes 0.7 s without the counter, and 1.7 s with the
  counter if no column is removed. The counter has only some 25 values.
- It passed after 24 s and 1.6 GB for N = 12, and 158 s and 10 GB for N = 14. With the default
  `max_updates`, N = 10 takes 48 s and 2.7 GB, against 2 s.

### For the owner to decide
These are gaps that README.md or NOTES.md names.
1. **Should a withdrawn version's migration run?** This is the open question in NOTES.md. v1, v2 and v3
   are alike, and v2 is withdrawn and brings a migration that wipes the phone. There's no route, and the
   rollback point is that migration. Without v2 in the suite, the route is "run v1 beside v3", which is
   what the ticket's "as if" asks for. And a migration that passes is put on the route, though it's code
   from a release that may have been withdrawn for a security hole.
2. **Should a withdrawn version count toward rule 7?** Only the withdrawn v2 can set tier to "gold", the
   other sample has "free", and v3 ignores updates of tier. The route is "run v1 beside v3", on which no
   update ever changed the tier. Without v2 in the suite it's a SetupError. v3's fault does show in its
   cells with v2.
3. **Is a dearer route acceptable?** Three of the 10,700 reports had one: two with a hop too many, and one
   with a backfill too many. All three had accepted misreadings. None said "no route" where there was one.
