// Finds a way from the first version to the last.

import ./acceptance { AcceptableLoss, is_accepted }
import ./chain { Finding, Outcome, keep_shortest }
import ./compatibility { Table }
import ./schedule { Stage }

// `to` is rolled out beside `from`, which then stops. If the hop needs a backfill, `from` has to
// rewrite every record first. Then each of its migrations runs beside `from`, before `to` starts.
pub data Hop { from: Text, to: Text, needs_backfill: Bool = false, migrations: List<Text> = [] }

// `findings` says what was wrong with the routes that were tried and rejected. `accepted` has the
// acceptable losses on the one that was chosen.
pub data Plan { route: List<Hop>?, findings: List<Finding>, accepted: List<Finding> = [] }

// The start of a route. `at` and `backfilled_at` are positions among the versions: where it has got
// to, and who made its latest backfill.
data Candidate { hops: List<Hop>, at: Int, backfilled_at: Int? }

// The plain upgrade, which skips only the withdrawn versions and has no backfills.
pub fn through_each(versions: [Text], migrations: [Text?], withdrawn: [Text]) -> List<Hop> {
  require not versions.is_empty() and migrations.size == versions.size
  require not withdrawn.has(versions[0]) and not withdrawn.has(versions[versions.size - 1])
  claim leads_to(versions.size - 1, result, versions) and avoids(withdrawn, result)
  claim migrates_in_turn(versions.size - 1, result, versions, migrations)
  claim every hop in result { not hop.needs_backfill }
  claim every name in versions[1..] {
    withdrawn.has(name) or any hop in result { hop.to == name }
  }

  var hops = List<Hop>(), from = 0
  for to in 1..versions.size {
    invariant from < to and (from == to - 1 or withdrawn.has(versions[to - 1]))
    invariant leads_to(from, hops, versions) and avoids(withdrawn, hops)

    // A withdrawn version's migration waits for the hop that skips it.
    invariant migrates_in_turn(from, hops, versions, migrations)

    if withdrawn.has(versions[to]) { continue }
    proof one_more_hop(
      from,
      to,
      hops,
      hop_between(from, to, versions, migrations),
      versions,
      migrations,
    )
    hops.push(hop_between(from, to, versions, migrations))
    from = to
  }

  hops
}

// A hop runs the migration of each version that it skips or reaches. That goes for a withdrawn one
// too, since later versions may rely on it.
fn hop_between(from: Int, to: Int, versions: [Text], migrations: [Text?]) -> Hop {
  Hop {
    from: versions[from],
    to: versions[to],
    migrations: migrations[from + 1..=to].filter_map(name => name),
  }
}

pub fn stages_of(hops: [Hop]) -> List<Stage> {
  // Each hop runs its two versions, just after any backfill and its migrations, and nothing else
  // runs.
  claim result.size == stage_count(hops)
  claim every at, hop in hops { ends_hop(result, stage_count(hops[..=at]) - 1, hop) }

  // So no stage mixes versions that no hop does.
  claim every stage in result {
    any hop in hops {
      match stage {
        :run(names) => every name in names { name == hop.from or name == hop.to }
        :backfill(name) => hop.needs_backfill and name == hop.from
        :migrate(name, beside) => hop.migrations.has(name) and beside == [hop.from]
      }
    }
  }

  var stages = List<Stage>()
  for hop in hops {
    if hop.needs_backfill { stages.push(:backfill(hop.from)) }
    for name in hop.migrations { stages.push(:migrate(name, [hop.from])) }
    stages.push(:run([hop.from, hop.to]))
  }

  stages
}

spec fn stage_count(hops: [Hop]) -> Int {
  hops.size + hops.count(hop => hop.needs_backfill) + hops.sum(hop => hop.migrations.size)
}

spec fn ends_hop(stages: [Stage], at: Int, hop: Hop) -> Bool {
  first = at - hop.migrations.size
  stages.get(at) is some(:run([from, to]))
    and from == hop.from
    and to == hop.to
    and (every i, own in hop.migrations {
      stages.get(first + i) is some(:migrate(name, [beside])) and name == own and beside == hop.from
    })
    and if hop.needs_backfill {
      stages.get(first - 1) is some(:backfill(name)) and name == hop.from
    }
}

// Prefers fewer backfills, and then fewer hops. The table only rules hops out: each route also has
// to pass `try_rollout` as a whole, since a record can be older than both versions of a hop.
// `migrations` has the name of each version's migration, and `withdrawn` names the versions to
// avoid.
pub fn plan_route(
  table: Table,
  migrations: [Text?],
  withdrawn: [Text],
  try_rollout: fn([Stage]) -> Outcome,
  acceptable: [AcceptableLoss] = [],
) -> Plan {
  require not table.versions.is_empty() and migrations.size == table.versions.size
  require not withdrawn.has(table.versions[0])
  require not withdrawn.has(table.versions[table.versions.size - 1])
  claim if result.route is some(hops) {
    leads_safely_to(table.versions.size - 1, hops, table)
      and (hops.is_empty() or try_rollout(stages_of(hops)).passed())
  }

  claim if result.route is some(hops) {
    migrates_in_turn(table.versions.size - 1, hops, table.versions, migrations)
  }

  claim if result.route is some(hops) { avoids(withdrawn, hops) }

  spec plain = through_each(table.versions, migrations, withdrawn)

  // It neither gives up nor asks for a backfill if the plain upgrade is safe.
  claim if not plain.is_empty()
      and not (result.route is some(hops) and every hop in hops { not hop.needs_backfill }) {
    (any hop in plain { not table.is_safe_together(hop.from, hop.to) })
      or not try_rollout(stages_of(plain)).passed()
  }

  // A single version has no hops to try, but it has to be safe with itself.
  claim if result.route is not none and table.versions.size == 1 {
    table.is_safe_together(table.versions[0], table.versions[0])
  }

  var plan = search_routes(table, migrations, withdrawn, try_rollout, acceptable)
  if plan.route is some(hops) and not hops.any(hop => hop.needs_backfill) { return plan }

  // The search may have dropped the plain upgrade for a shortcut that failed further on.
  hops = through_each(table.versions, migrations, withdrawn)
  if hops.is_empty() or not hops.all(hop => table.is_safe_together(hop.from, hop.to)) {
    return plan
  }

  outcome = try_rollout(stages_of(hops))
  if outcome.passed() {
    return Plan { ..plan, route: hops, accepted: outcome.accepted }
  }

  for finding in outcome.findings { keep_shortest(edit plan.findings, finding) }
  plan
}

// The routes triple with each version, so of those that reach a version with the same latest
// backfill, only the best that passes is taken further, and before it the best that may yet pass.
fn search_routes(
  table: Table,
  migrations: [Text?],
  withdrawn: [Text],
  try_rollout: fn([Stage]) -> Outcome,
  acceptable: [AcceptableLoss],
) -> Plan {
  proved require migrations.size == table.versions.size
  claim if result.route is some(hops) {
    leads_safely_to(table.versions.size - 1, hops, table)
      and migrates_in_turn(table.versions.size - 1, hops, table.versions, migrations)
      and avoids(withdrawn, hops)
      and (hops.is_empty() or try_rollout(stages_of(hops)).passed())
  }

  claim if result.route is not none and table.versions is [only] {
    table.is_safe_together(only, only)
  }

  last = table.versions.size - 1
  can_finish = versions_that_can_finish(table, withdrawn)
  var findings = List<Finding>(), settled = Set<(Int, Int?)>(), waiting = List<Candidate>()
  var doubted = Set<(Int, Int?)>()
  if can_finish[0] {
    waiting.push(Candidate { hops: [], at: 0, backfilled_at: none })
  }

  while waiting.find_min_by(cost) is some(best) {
    invariant waiting.is_empty() or can_finish[0]
    invariant every route in waiting { leads_safely_to(route.at, route.hops, table) }
    invariant every route in waiting { can_finish[route.at] and avoids(withdrawn, route.hops) }
    invariant every route in waiting {
      migrates_in_turn(route.at, route.hops, table.versions, migrations)
    }

    candidate = waiting.swap_remove(best)
    place = (candidate.at, candidate.backfilled_at)
    if settled.has(place) { continue }
    var accepted = List<Finding>()
    if not candidate.hops.is_empty() {
      outcome = try_rollout(stages_of(candidate.hops))
      if candidate.at < last and may_yet_pass(outcome, acceptable) {
        if not doubted.has(place) {
          waiting.append(continuations(candidate, table, migrations, can_finish))
        }

        doubted.add(place)
        continue
      }

      for finding in outcome.findings { keep_shortest(edit findings, finding) }
      if not outcome.passed() { continue }
      accepted = outcome.accepted
    }

    if candidate.at == last { return Plan { route: candidate.hops, findings, accepted } }
    settled.add(place)
    waiting.append(continuations(candidate, table, migrations, can_finish))
  }

  Plan { route: none, findings }
}

// Whether the start of a route failed, but would pass if its losses were only misreadings. That's
// what they become if a version further on turns out to read the right values.
fn may_yet_pass(outcome: Outcome, acceptable: [AcceptableLoss]) -> Bool {
  as_misreadings = outcome.findings.map(finding => Finding { ..finding, step: finding.chain.size })
  not as_misreadings.is_empty() and as_misreadings.all(finding => is_accepted(finding, acceptable))
}

// The hops lead to this version, and each mixes two versions that are safe together.
pub spec fn leads_safely_to(at: Int, hops: [Hop], table: Table) -> Bool {
  leads_to(at, hops, table.versions)
    and every hop in hops { table.is_safe_together(hop.from, hop.to) }
}

// The hops start at the first version and end at this one. Each starts where the one before ended.
spec fn leads_to(at: Int, hops: [Hop], versions: [Text]) -> Bool {
  0 <= at < versions.size
    and (if hops.is_empty() {
      at == 0
    } else {
      hops[0].from == versions[0] and hops[hops.size - 1].to == versions[at]
    })
    and (every i in 1..hops.size { hops[i].from == hops[i - 1].to })
    and every hop in hops { versions.has(hop.from) and versions.has(hop.to) }
}

spec fn avoids(withdrawn: [Text], hops: [Hop]) -> Bool {
  every hop in hops { not withdrawn.has(hop.from) and not withdrawn.has(hop.to) }
}

// The hops run the migration of each version up to this one, once and oldest first, and no others.
// When a hop's new version starts, just its own and the earlier ones have been run.
pub spec fn migrates_in_turn(at: Int, hops: [Hop], versions: [Text], migrations: [Text?]) -> Bool {
  has_migrated_to(at, hops, migrations) and every i, hop in hops {
    any to, name in versions {
      name == hop.to and has_migrated_to(to, hops[..=i], migrations)
    }
  }
}

spec fn has_migrated_to(at: Int, hops: [Hop], migrations: [Text?]) -> Bool {
  0 <= at < migrations.size
    and hops.flat_map(hop => hop.migrations) == migrations[1..at + 1].filter_map(name => name)
}

proof fn one_more_hop(
  from: Int,
  to: Int,
  hops: [Hop],
  hop: Hop,
  versions: [Text],
  migrations: [Text?],
) {
  require migrates_in_turn(from, hops, versions, migrations)
  require from < to, to < versions.size, to < migrations.size
  require hop.to == versions[to]
  require hop.migrations == migrations[from + 1..to + 1].filter_map(name => name)
  claim migrates_in_turn(to, hops + [hop], versions, migrations)
}

// Of two that cost the same, the one that has got further may end the search sooner.
fn cost(candidate: Candidate) -> (Int, Int, Int) {
  (candidate.hops.count(hop => hop.needs_backfill), candidate.hops.size, -candidate.at)
}

fn continuations(
  start: Candidate,
  table: Table,
  migrations: [Text?],
  can_finish: [Bool],
) -> List<Candidate> {
  proved require leads_safely_to(start.at, start.hops, table)
  proved require migrates_in_turn(start.at, start.hops, table.versions, migrations)
  claim every route in result { leads_safely_to(route.at, route.hops, table) }
  claim every route in result {
    migrates_in_turn(route.at, route.hops, table.versions, migrations)
  }

  claim every route in result {
    can_finish.get(route.at) == true and every hop in route.hops {
      start.hops.has(hop)
        or (hop.from == table.versions[start.at] and hop.to == table.versions[route.at])
    }
  }

  from = table.versions[start.at]
  var longer = List<Candidate>()
  for at in start.at + 1..table.versions.size {
    to = table.versions[at]
    if not can_finish[at] or not table.is_safe_together(from, to) { continue }
    hop = hop_between(start.at, at, table.versions, migrations)
    proof one_more_hop(start.at, at, start.hops, hop, table.versions, migrations)
    proof one_more_hop(
      start.at,
      at,
      start.hops,
      Hop { ..hop, needs_backfill: true },
      table.versions,
      migrations,
    )
    longer.push(Candidate { ..start, hops: start.hops + [hop], at })
    hops = start.hops + [Hop { ..hop, needs_backfill: true }]
    longer.push(Candidate { hops, at, backfilled_at: start.at })
  }

  longer
}

// For each version, whether the table has any way on from it to the last that runs no withdrawn
// version. Without this, a last version that suits no other would have the search try all the
// routes among the rest.
fn versions_that_can_finish(table: Table, withdrawn: [Text]) -> List<Bool> {
  claim if table.versions is [only] {
    result[0] == (table.is_safe_together(only, only) and not withdrawn.has(only))
  }

  claim every at, name in table.versions { not (result[at] and withdrawn.has(name)) }

  names = table.versions
  var can_finish = List.filled(names.size, false)
  for from in reverse 0..names.size {
    if withdrawn.has(names[from]) { continue }
    if from == names.size - 1 {
      can_finish[from] = table.is_safe_together(names[from], names[from])
    }

    for to in from + 1..names.size {
      if can_finish[to] and table.is_safe_together(names[from], names[to]) {
        can_finish[from] = true
      }
    }
  }

  can_finish
}
