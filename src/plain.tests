// Random estates, and a plain version of what's true of them. It follows the spec's words: it walks
// the links, and tries every way that the unknowns could turn out. It uses no circuit, and none of
// the code that it checks.
import random { Rng }
import ./health { Health }
import ./model { Component, ComponentType, Kind, Model }
import ./names { Name }
import ./reports { Status }

pub const hosts: List<Name> = ["a", "b", "c", "d", "e"]
pub const pools: List<Name> = ["p", "q", "r"]
pub const services: List<Name> = ["x", "y"]

pub type Wanted = all_of_them | at_least(Int) | tps(Int)
pub data Term { wanted: Wanted, routes: List<Text> }

// A formula is met if every term of one of its lists is.
pub type Rule = List<List<Term>>

pub data World {
  machines: List<Name>,
  pool_rule: Rule,
  service_rule: Rule,
  links: Map<(Text, Text), List<Name>>,  // by component and relation
  tps: Map<Text, Int>,
  statuses: Map<Text, Status>,
}

fn draw_some(edit rng: Rng, names: [Name]) -> List<Name> {
  var some_names = List<Name>()
  for name in names {
    if rng.below(3) > 0 { some_names.push(name) }
  }

  some_names
}

fn draw_term(edit rng: Rng) -> Term {
  all_routes: List<Text> = ["hosts", "pools.hosts", "pools.pools.hosts", "pools"]
  var routes = List<Text>()
  for _ in 0..=rng.below(2) { routes.push(all_routes[rng.below(4)]) }

  wanted: Wanted = match rng.below(4) {
    0 => :all_of_them
    1 => :at_least(1)
    2 => :at_least(2 + rng.below(2))
    else => :tps(1 + rng.below(6))
  }

  Term { wanted, routes }
}

fn draw_rule(edit rng: Rng) -> Rule {
  List.filled_by(1 + rng.below(2), _ => List.filled_by(1 + rng.below(2), _ => draw_term(edit rng)))
}

pub fn draw_world(edit rng: Rng, machines: [Name], statuses_to_draw: [Status]) -> World {
  var links = Map<(Text, Text), List<Name>>()
  var tps = Map<Text, Int>()
  var statuses = Map<Text, Status>()
  for i, name in pools + services {
    links[(name, "hosts")] = draw_some(edit rng, machines)
    links[(name, "pools")] = draw_some(edit rng, pools.first_items(i))
  }

  for name in machines + pools { tps[name] = rng.below(4) }
  for name in machines {
    statuses[name] = statuses_to_draw[rng.below(statuses_to_draw.size)]
  }

  World {
    machines,
    pool_rule: draw_rule(edit rng),
    service_rule: draw_rule(edit rng),
    links,
    tps,
    statuses,
  }
}

fn Term.written(self) -> Text {
  amount = match @wanted {
    :all_of_them => "all"
    :at_least(n) => "{n}"
    :tps(n) => "{n} tps"
  }

  "{amount} of {@routes.join(" + ")}"
}

fn computed_type(kind: Kind, rule: Rule) -> ComponentType {
  ComponentType {
    kind,
    relations: Map.of_pairs([("hosts", "host"), ("pools", "pool")]),
    measures: if kind is :group { ["tps"] } else { [] },
    health: rule.map(terms => terms.map(term => term.written()).join(" and ")).join(" or "),
  }
}

pub fn World.as_model(self) -> Model {
  var types = Map<Name, ComponentType>(), components = Map<Name, Component>()
  types["host"] = ComponentType { kind: :machine, measures: ["tps"] }
  types["pool"] = computed_type(:group, @pool_rule)
  types["app"] = computed_type(:service, @service_rule)
  for name in services { components[name] = Component { type_name: "app" } }
  for name in pools { components[name] = Component { type_name: "pool" } }
  for name in @machines { components[name] = Component { type_name: "host" } }
  for (name, relation), targets in @links { components[name].links[relation] = targets }
  for name, amount in @tps { components[name].measures["tps"] = amount }

  Model { types, components }
}

// What a route leads to, without passing through anything that `is_usable` refuses.
fn World.ends(self, origin: Name, route: Str, is_usable: fn(Name) -> Bool) -> List<Name> {
  var here: List<Name> = [origin]
  for relation in route.split('.') {
    here = here.flat_map(name => copy @links[(name, relation)]).filter(name => is_usable(name))
  }

  here
}

pub fn World.is_up(self, name: Name, failed: [Name]) -> Bool {
  if failed.has(name) { return false }
  if @machines.has(name) { return true }
  rule = if pools.has(name) { @pool_rule } else { @service_rule }
  rule.any(terms => terms.all(term => @is_met(name, term, failed)))
}

fn World.is_met(self, name: Name, term: Term, failed: [Name]) -> Bool {
  reached = Set.of(term.routes.flat_map(route => @ends(name, route, _ => true)))
  working = Set.of(term.routes.flat_map(route => @ends(name, route, it => @is_up(it, failed))))
  match term.wanted {
    :all_of_them => working == reached and reached.size > 0
    :at_least(n) => working.size >= n
    :tps(n) => working.keys().sum(member => @tps[member]) >= n
  }
}

fn subsets(names: [Name]) -> List<List<Name>> {
  [first, ..] = names else return [[]]
  subsets(names[1..]).flat_map(rest => [rest, [first] + rest])
}

pub fn World.hosts_that_are(self, status: Status) -> List<Name> {
  @machines.filter(name => @statuses[name] == status)
}

pub fn World.health(self, name: Name, also_down: [Name] = []) -> Health {
  down = @hosts_that_are(:down) + copy also_down
  outcomes = subsets(@hosts_that_are(:unknown)).map(unlucky => @is_up(name, down + unlucky))
  if not outcomes.has(false) { :healthy } else if outcomes.has(true) { :unknown } else { :down }
}

pub fn World.suspects(self, name: Name) -> List<Name> {
  down = @hosts_that_are(:down)
  if @is_up(name, down) { @machines.filter(host => @statuses[host] is not :up) } else { down }
}

// The failures that are responsible, in order of name.
pub fn World.causes(self, name: Name) -> List<Name> {
  suspects = @suspects(name)
  if @is_up(name, suspects) { return [] }
  suspects.filter(suspect => {
    subsets(suspects).any(others => @is_up(name, others) and not @is_up(name, others + [suspect]))
  })
}

pub fn World.takes_down(self, host: Name, name: Name) -> Bool {
  @health(name) is not :down and @health(name, [host]) is :down
}

pub fn World.may_take_down(self, host: Name, name: Name) -> Bool {
  @health(name) is :healthy and @health(name, [host]) is :unknown
}
