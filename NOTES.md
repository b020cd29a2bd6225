# Notes

## Open questions
- **What is the common view?** The spec doesn't say. Here it's a map from a field's name to its value
  as text, and a field with no value is left out.
- **Is a route safe if each of its hops is?** Here it isn't enough. A record that v1 wrote may still
  be there when v3 starts, so a route is also tested as a whole, and may include a backfill.
- **What does a safe rollback mean?** Here it's held to the same rules as an upgrade: the first
  version rejoins the fleet, on every record that the upgrade has left so far. So a rollback that
  runs, but drops a newer version's field, is unsafe unless that loss was accepted.

## Rules that must always hold
1. If an update changes a field that it didn't target, I'm told.
2. A loss is let through only if I declared that loss acceptable.
3. Two versions are marked safe together only if the chains in both directions passed.
4. Each loss names the first step at which the value changed, in a chain that really loses it.
5. The upgrade route goes from my first version to my last, and only ever mixes versions that passed.
6. I'm never told that I can roll back from a stage where a tested chain would lose data.
7. Nothing passes because nothing was tested.
