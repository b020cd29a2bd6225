import ./acceptance { AcceptableLoss }
import ./fleets { PhoneDesign, TierDesign, phone_fleet, tier_fleet }
import ./search { run_rollout }
import ./suite { Suite, migration_names, withdrawn_names }
import ./survival { Fields }
import ./toys {
  Row, kept, name_in, narrow, renamed, suite_of, toy, wide, withdrawing, write_nothing,
  write_with_phone,
}
import ./version { Version }

fn plan_for(suite: Suite<Row>) -> Plan {
  plan_route(
    Table.of(suite),
    migration_names(suite),
    withdrawn_names(suite),
    stages => run_rollout(suite, stages),
    suite.acceptable,
  )
}

fn route_for(take versions: List<Version<Row>>) -> List<Hop>? { plan_for(suite_of(versions)).route }

test "versions that aren't needed are skipped" {
  expect route_for([narrow("v1", :writing_back), narrow("v2", :anew), wide("v3")])
    == some([Hop { from: "v1", to: "v3" }])
}

test "a route goes by way of a version that bridges the gap" {
  expect route_for([narrow("v1", :anew), narrow("v2", :writing_back), wide("v3")])
    == some([Hop { from: "v1", to: "v2" }, Hop { from: "v2", to: "v3" }])
}

test "a route has a backfill where old records would be misread, and says why" {
  versions = [renamed("v1", ["name"]), renamed("v2", ["title", "name"]), renamed("v3", ["title"])]
  plan = plan_for(suite_of(versions))
  expect plan.route
    == some([Hop { from: "v1", to: "v2" }, Hop { from: "v2", to: "v3", needs_backfill: true }])
  expect plan.findings.map(finding => finding.chain.map(step => step.version)) == [["v1", "v3"]]
}

test "there's no route across a pair that loses data" {
  expect route_for([narrow("v1", :anew), wide("v2")]) is none
}

test "a single version needs no hops, but still has to pass" {
  expect route_for([wide("v1")]) is some(hops) and hops.is_empty()
  expect route_for([Version { ..wide("v1"), write: write_nothing }]) is none
}

test "safe pairs aren't a route if the rollout as a whole fails" {
  suite = suite_of(List.filled_by(8, i => narrow("v{i}", :writing_back)))
  var trials = 0
  plan = plan_route(Table.of(suite), migration_names(suite), [], stages => {
    trials += 1
    reaches_last = stages.any(stage => stage.running().has("v7"))
    Outcome { chains: if reaches_last { 0 } else { 1 } }
  })

  // There are 1,458 routes, counting those with backfills.
  expect plan.route is none and trials < 200
}

// Every route from v1 to the version with this number, with and without each backfill.
fn all_routes(at: Int) -> List<List<Hop>> {
  if at == 1 { return [[]] }
  var routes = List<List<Hop>>()
  for from in 1..at {
    for start in all_routes(from) {
      for needs_backfill in [false, true] {
        routes.push(start + [Hop { from: "v{from}", to: "v{at}", needs_backfill }])
      }
    }
  }

  routes
}

fn price(hops: [Hop]) -> (Int, Int) { (hops.count(hop => hop.needs_backfill), hops.size) }

test "the route is as good as the best of all that pass" (designs: [PhoneDesign; 4]) {
  suite = phone_fleet(designs)
  passing = all_routes(4).filter(hops => run_rollout(suite, stages_of(hops)).passed())
  route = plan_for(suite).route
  expect route.map(hops => price(hops)) == passing.map(hops => price(hops)).min()
  if route is some(hops) { expect passing.has(hops) }
}

test "with misreadings accepted, a route passes as a plan, and one is found if any does" (
  designs: [TierDesign; 4],
) {
  var suite =
    tier_fleet(designs, ["name", "tier"].map(field => AcceptableLoss { field, during: :reading }))
  suite.max_updates = 1

  passing = all_routes(4).filter(hops => run_rollout(suite, stages_of(hops)).passed())
  route = plan_for(suite).route
  expect (route is none) == passing.is_empty()
  if route is some(hops) { expect passing.has(hops) }
}

fn has_phone(record: Fields, _field: Str) -> Bool { record.has("phone") }

test "the route through every version is found, though a shortcut to one of them passed" {
  // Beside v3, v1 leaves a stale title, which v4 would read. v2 doesn't, but would drop v4's tier.
  // A backfill by v3 would mend the title, and lose the phone.
  title = name_in(["title", "name"])
  var suite = suite_of([
    wide("v1"),
    toy("v2", [kept("name"), kept("phone")], :anew),
    renamed("v3", ["name", "title"], :writing_back),
    toy("v4", [title, kept("phone"), kept("tier")], :writing_back),
  ])

  suite.samples[0]["tier"] = "gold"

  // If v2 can't backfill either, there's no other route.
  if each(true, false) {
    suite.versions[1].write = write_with_phone
    suite.versions[1].can_set = has_phone
  }

  in_turn: List<Hop> = [
    Hop { from: "v1", to: "v2" },
    Hop { from: "v2", to: "v3" },
    Hop { from: "v3", to: "v4" },
  ]
  expect run_rollout(suite, stages_of(in_turn)).passed()
  expect plan_for(suite).route == some(in_turn)

  // It's still found if it has to skip a withdrawn version, and never goes through one.
  suite.versions.insert(1, wide("recalled"))
  expect plan_for(withdrawing(suite, ["recalled"])).route == some(in_turn)
  expect plan_for(withdrawing(suite, ["v2"])).route is none
}
