import random
import ./plain { draw_world, hosts, pools, services, subsets, Term, World }
import ./sketches { sketch }

test "groups that share a machine can't be counted" {
  expect check_counts(estate.compile(sketch("2 of pools", "", ["ab", "c", "bd"]))) fails Problem {
    field: "components.app",
    message: "'2 of pools' would count b twice, as p0 and as p2: continue the route to the machines that should be counted",
  }
}

test "a machine can't be counted both by itself and as a group" {
  expect check_counts(estate.compile(sketch("2 of hosts + pools", "a", ["a"]))) fails Problem { .. }
}

test "groups can be counted if they share nothing" {
  check_counts(estate.compile(sketch("2 of hosts + pools", "a", ["bc", "d"])))
}

test "groups may share a machine if they aren't what's counted" {
  health = each("any of pools", "1 of pools", "all of pools", "2 of pools.hosts")
  check_counts(estate.compile(sketch(health, "", ["ab", "a"])))
}

test "groups that share a machine can't have their capacity added up" {
  var definitions = sketch("1000 tps of pools", "", ["ab", "bc"])
  definitions.types["pool"].measures.push("tps")
  for pool in ["p0", "p1"] { definitions.components[pool].measures["tps"] = 500 }

  expect check_counts(estate.compile(definitions)) fails Problem { field: "components.app", .. }
}

test "the check gives up once it has taken 5,000,000 steps" {
  whole = estate.compile(sketch("2 of pools", "", ["ab", "cd"]))
  wired = whole.part("app").conditions[0]
  var work = 5_000_000 - 4
  check_count(whole, "app", wired, edit work)
  work = 5_000_000 - 3
  expect check_count(whole, "app", wired, edit work) fails Problem {
    message: "the model counts too many large groups: count machines",
    ..,
  }
}

// The conditions that add their members up, and so take them to be separate.
fn World.sums(self) -> List<(Name, Term)> {
  (pools + services).flat_map(name => {
    @terms(name)
      .filter(term => term.wanted is not :all_of_them | :any_of_them | :at_least(1))
      .map(term => (name, term))
  })
}

fn World.counts_twice(self, name: Name, term: Term) -> Bool {
  members = @members(name, term)
  @machines.any(host => members.count(member => @beneath(member).has(host)) > 1)
}

// Returns the conditions that count a machine twice, and those that add up groups and don't.
fn check_random_model(seed: u64) -> (List<Term>, List<Term>) {
  var rng = random.new(seed)
  world = draw_world(edit rng, hosts, [:up], share_linked: [0.2, 0.4, 0.67][rng.below(3)])
  twice = world.sums().filter(((name, term)) => world.counts_twice(name, term))
  check_counts(estate.compile(world.as_model())) catch Problem(problem) {
    expect twice.any(((name, term)) => {
      problem.field == "components.{name}" and problem.message.starts_with("'{term.written()}'")
    })

    return (twice.map(it => it.1), [])
  }

  expect twice.is_empty()

  // The harm: one machine's failure costs a sum two of its members.
  for (name, term) in world.sums() {
    members = world.members(name, term)
    for failed in subsets(hosts) {
      working = members.filter(member => world.is_up(member, failed))
      expect hosts.all(host => working.count(it => not world.is_up(it, failed + [host])) <= 1)
    }
  }

  of_groups = world.sums().filter(((name, term)) => {
    members = world.members(name, term)
    members.size > 1 and members.any(member => not hosts.has(member))
  })

  ([], of_groups.map(it => it.1))
}

test "a model is refused exactly when it would count a machine twice" (seed: u64) {
  _ = check_random_model(seed)
}

test "the random models are refused for counts and for capacities, and accepted with both" {
  set_time_limit(120s)
  results = List.filled_by(500, seed => check_random_model(u64(seed)))
  for is_capacity in [true, false] {
    expect results.count(((twice, _)) => are_all(twice, is_capacity)) >= 20
    expect results.count(((_, separate)) => are_all(separate, is_capacity)) >= 20
  }
}

fn are_all(terms: [Term], is_capacity: Bool) -> Bool {
  not terms.is_empty() and terms.all(term => (term.wanted is :capacity(_, _)) == is_capacity)
}
