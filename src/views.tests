// Compares what operators are shown with a plain version, on small random estates. The plain
// version follows the spec's words: it walks the links, and tries every way that the unknowns could
// turn out. It uses no circuit, and none of the code that it checks. Causes are also checked on
// estates that are too large for that.
import random { Rng }
import ./blame { expect_right_causes }
import ./estate
import ./model { Component, ComponentType, Model }
import ./sketches { hosts_up_to }

const hosts: List<Name> = ["a", "b", "c", "d", "e"]
const pools: List<Name> = ["p", "q", "r"]
const services: List<Name> = ["x", "y"]

type Wanted = all_of_them | at_least(Int) | tps(Int)
data Term { wanted: Wanted, routes: List<Text> }

// A formula is met if every term of one of its lists is.
type Rule = List<List<Term>>

data World {
  machines: List<Name>,
  pool_rule: Rule,
  service_rule: Rule,
  links: Map<(Text, Text), List<Name>>,  // by component and relation
  tps: Map<Text, Int>,
  statuses: Map<Text, Status>,
}

fn draw_some(edit rng: Rng, names: [Name]) -> List<Name> {
  var some_names = List<Name>()
  for name in names {
    if rng.below(3) > 0 { some_names.push(name) }
  }

  some_names
}

fn draw_term(edit rng: Rng) -> Term {
  all_routes: List<Text> = ["hosts", "pools.hosts", "pools.pools.hosts", "pools"]
  var routes = List<Text>()
  for _ in 0..=rng.below(2) { routes.push(all_routes[rng.below(4)]) }

  wanted: Wanted = match rng.below(4) {
    0 => :all_of_them
    1 => :at_least(1)
    2 => :at_least(2 + rng.below(2))
    else => :tps(1 + rng.below(6))
  }

  Term { wanted, routes }
}

fn draw_rule(edit rng: Rng) -> Rule {
  List.filled_by(1 + rng.below(2), _ => List.filled_by(1 + rng.below(2), _ => draw_term(edit rng)))
}

fn draw_world(edit rng: Rng, machines: [Name], statuses_to_draw: [Status]) -> World {
  var links = Map<(Text, Text), List<Name>>()
  var tps = Map<Text, Int>()
  var statuses = Map<Text, Status>()
  for i, name in pools + services {
    links[(name, "hosts")] = draw_some(edit rng, machines)
    links[(name, "pools")] = draw_some(edit rng, pools.first_items(i))
  }

  for name in machines + pools { tps[name] = rng.below(4) }
  for name in machines {
    statuses[name] = statuses_to_draw[rng.below(statuses_to_draw.size)]
  }

  World {
    machines,
    pool_rule: draw_rule(edit rng),
    service_rule: draw_rule(edit rng),
    links,
    tps,
    statuses,
  }
}

fn Term.written(self) -> Text {
  amount = match @wanted {
    :all_of_them => "all"
    :at_least(n) => "{n}"
    :tps(n) => "{n} tps"
  }

  "{amount} of {@routes.join(" + ")}"
}

fn computed_type(kind: Kind, rule: Rule) -> ComponentType {
  ComponentType {
    kind,
    relations: Map.of_pairs([("hosts", "host"), ("pools", "pool")]),
    measures: if kind is :group { ["tps"] } else { [] },
    health: rule.map(terms => terms.map(term => term.written()).join(" and ")).join(" or "),
  }
}

fn World.as_model(self) -> Model {
  var types = Map<Name, ComponentType>(), components = Map<Name, Component>()
  types["host"] = ComponentType { kind: :machine, measures: ["tps"] }
  types["pool"] = computed_type(:group, @pool_rule)
  types["app"] = computed_type(:service, @service_rule)
  for name in services { components[name] = Component { type_name: "app" } }
  for name in pools { components[name] = Component { type_name: "pool" } }
  for name in @machines { components[name] = Component { type_name: "host" } }
  for (name, relation), targets in @links { components[name].links[relation] = targets }
  for name, amount in @tps { components[name].measures["tps"] = amount }

  Model { types, components }
}

// What a route leads to, without passing through anything that `is_usable` refuses.
fn World.ends(self, origin: Name, route: Str, is_usable: fn(Name) -> Bool) -> List<Name> {
  var here: List<Name> = [origin]
  for relation in route.split('.') {
    here = here.flat_map(name => copy @links[(name, relation)]).filter(name => is_usable(name))
  }

  here
}

fn World.is_up(self, name: Name, failed: [Name]) -> Bool {
  if failed.has(name) { return false }
  if @machines.has(name) { return true }
  rule = if pools.has(name) { @pool_rule } else { @service_rule }
  rule.any(terms => terms.all(term => @is_met(name, term, failed)))
}

fn World.is_met(self, name: Name, term: Term, failed: [Name]) -> Bool {
  reached = Set.of(term.routes.flat_map(route => @ends(name, route, _ => true)))
  working = Set.of(term.routes.flat_map(route => @ends(name, route, it => @is_up(it, failed))))
  match term.wanted {
    :all_of_them => working == reached and reached.size > 0
    :at_least(n) => working.size >= n
    :tps(n) => working.keys().sum(member => @tps[member]) >= n
  }
}

fn subsets(names: [Name]) -> List<List<Name>> {
  [first, ..] = names else return [[]]
  subsets(names[1..]).flat_map(rest => [rest, [first] + rest])
}

fn World.hosts_that_are(self, status: Status) -> List<Name> {
  @machines.filter(name => @statuses[name] == status)
}

fn World.health(self, name: Name, also_down: [Name] = []) -> Health {
  down = @hosts_that_are(:down) + copy also_down
  outcomes = subsets(@hosts_that_are(:unknown)).map(unlucky => @is_up(name, down + unlucky))
  if not outcomes.has(false) { :healthy } else if outcomes.has(true) { :unknown } else { :down }
}

fn World.suspects(self, name: Name) -> List<Name> {
  down = @hosts_that_are(:down)
  if @is_up(name, down) { @machines.filter(host => @statuses[host] is not :up) } else { down }
}

// The failures that are responsible, in order of name.
fn World.causes(self, name: Name) -> List<Name> {
  suspects = @suspects(name)
  if @is_up(name, suspects) { return [] }
  suspects.filter(suspect => {
    subsets(suspects).any(others => @is_up(name, others) and not @is_up(name, others + [suspect]))
  })
}

fn World.takes_down(self, host: Name, name: Name) -> Bool {
  @health(name) is not :down and @health(name, [host]) is :down
}

fn World.may_take_down(self, host: Name, name: Name) -> Bool {
  @health(name) is :healthy and @health(name, [host]) is :unknown
}

fn World.observe(self, definitions: Model) -> Situation {
  situation.observe(estate.compile(definitions), name => @statuses[name])
}

fn expect_components(world: World, now: Situation) {
  for name in pools + services {
    shown = component(now, name)
    expect shown == component(world.observe(world.as_model().beneath(name)), name)
    expect shown.health == world.health(name)
    expect shown.single_points_of_failure == hosts.filter(host => world.takes_down(host, name))
    expect shown.possible_single_points == hosts.filter(host => world.may_take_down(host, name))

    // The causes bring the outage about by themselves, and mending them ends it.
    blamed = shown.causes.map(cause => cause.machine)
    expect blamed.sorted() == world.causes(name)
    if shown.health is :down and world.is_up(name, []) {
      expect not world.is_up(name, blamed)
      expect world.is_up(name, world.hosts_that_are(:down).filter(host => not blamed.has(host)))
    }
  }
}

fn expect_services(world: World, now: Situation) {
  for shown in overview(now).services {
    expect shown.health == world.health(shown.name)
    expect shown.causes.map(cause => cause.machine).sorted() == world.causes(shown.name)
  }

  listed = single_points(now, "", 100).single_points
  for host in hosts {
    row = listed.first_where(point => point.machine == host)
    expect (row?.takes_down else []) == services.filter(name => world.takes_down(host, name))
    expect (row?.may_take_down else []) == services.filter(name => world.may_take_down(host, name))
    expect machine(now, host, none).matters == services.any(name => world.causes(name).has(host))
  }
}

fn expect_maintenance(world: World, now: Situation) {
  for name in hosts + pools + services {
    shown = maintenance(now, name)
    for service in services {
      // A service that isn't listed mustn't be affected.
      effect = shown.services.first_where(it => it.name == service)
      expect (effect?.health_during else world.health(service)) == world.health(service, [name])
      if shown.is_safe and world.health(service) is :healthy {
        expect world.health(service, [name]) is :healthy
      }
    }
  }
}

// Every view has to give the same causes, in the right order, whatever order the model is in.
fn expect_causes(world: World, now: Situation, edit rng: Rng) {
  var definitions = world.as_model(), entries = definitions.components.entry_list()
  rng.shuffle(edit entries)
  definitions.components = Map.of(entries, entry => (entry.key, entry.value))

  for summary in overview(now).services {
    name = summary.name
    shown = component(world.observe(definitions.beneath(name)), name)
    blamed = shown.causes.map(cause => cause.machine)
    expect_right_causes(
      blamed,
      world.suspects(name),
      failed => not world.is_up(name, failed),
      edit rng,
    )

    expect summary.causes == shown.causes.first_items(20) and summary.cause_count == blamed.size
    expect shown.other_failures.all(other => not blamed.has(other.machine))
    for host in world.machines {
      dependent = machine(now, host, none).services.first_where(it => it.name == name)
      expect (dependent?.is_cause else false) == blamed.has(host)
    }
  }
}

// Returns the first service's health.
fn compare(seed: u64) -> Health {
  var rng = random.new(seed)
  world = draw_world(edit rng, hosts, [:up, :up, :down, :unknown])
  now = world.observe(world.as_model())
  expect_components(world, now)
  expect_services(world, now)
  expect_maintenance(world, now)
  expect_causes(world, now, edit rng)
  now.health_of("x")
}

test "every view agrees with the plain version" (seed: u64) {
  set_time_limit(120s)
  _ = compare(seed)
}

test "the random estates have every kind of health" {
  set_time_limit(120s)
  seen = List.filled_by(300, seed => compare(u64(seed)))
  expect Health.all.all(health => seen.count(it => it == health) >= 30)
}

test "every view gives the right causes of a large incident" (seed: u64) {
  set_time_limit(120s)
  var rng = random.new(seed)
  world = draw_world(edit rng, hosts_up_to(30), List.filled(12, Status.down) + [:unknown, :up])
  expect_causes(world, world.observe(world.as_model()), edit rng)
}
