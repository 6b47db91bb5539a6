// Random estates, and a plain version of what's true of them. It follows the spec's words: it walks
// the links, and tries every way that the unknowns could turn out. It uses no circuit, and none of
// the code that it checks.
import random { Rng }
import ./health { Health }
import ./model { Component, ComponentType, Kind, Model }
import ./names { Name, Word }
import ./reports { Status }

pub const hosts: List<Name> = ["a", "b", "c", "d", "e"]
pub const pools: List<Name> = ["p", "q", "r"]

// x may need y, so the order of their names isn't the order in which they can be worked out.
pub const services: List<Name> = ["x", "y"]

const measures: List<Word> = ["tps", "gb"]

const pool_routes: List<Text> = ["hosts", "pools.hosts", "pools.pools.hosts", "pools"]
const portal_routes: List<Text> = pool_routes + ["apps", "apps", "apps.hosts", "apps.pools.hosts"]

pub type Wanted = all_of_them | any_of_them | at_least(Int) | capacity(Int, Word)
pub data Term { wanted: Wanted, routes: List<Text> }
pub type Rule = term(Term) | both(Rule, Rule) | either(Rule, Rule)

pub data World {
  machines: List<Name>,
  rules: Map<Name, Rule>,                // by type
  links: Map<(Text, Text), List<Name>>,  // by component and relation
  amounts: Map<(Text, Word), Int>,       // by component and measure
  statuses: Map<Text, Status>,
  in_maintenance: Name? = none,
}

// Now and then a name is there twice.
fn draw_some(edit rng: Rng, names: [Name], share: F64 = 0.67) -> List<Name> {
  var some_names = List<Name>()
  for name in names {
    if rng.chance(share) { some_names.push(name) }
  }

  if rng.below(4) == 0 and rng.choice(some_names) is some(again) { some_names.push(again) }
  some_names
}

fn draw_term(edit rng: Rng, all_routes: [Text]) -> Term {
  var routes = List<Text>()
  for _ in 0..=rng.below(2) { routes.push(all_routes[rng.below(all_routes.size)]) }

  wanted: Wanted = match rng.below(4) {
    0 => :all_of_them
    1 => if rng.chance(0.5) { :any_of_them } else { :at_least(1) }
    2 => :at_least(2 + rng.below(2))
    else => :capacity(1 + rng.below(6), measures[rng.below(2)])
  }

  Term { wanted, routes }
}

fn draw_rule(edit rng: Rng, routes: [Text], depth: Int = 3) -> Rule {
  if depth == 0 or rng.below(5) >= depth + 1 { return :term(draw_term(edit rng, routes)) }
  left = draw_rule(edit rng, routes, depth - 1)
  right = draw_rule(edit rng, routes, depth - 1)
  if rng.chance(0.5) { :both(left, right) } else { :either(left, right) }
}

// `share_linked` is about how many of the machines each group and service links to.
pub fn draw_world(
  edit rng: Rng,
  machines: [Name],
  statuses_to_draw: [Status],
  share_linked: F64 = 0.67,
) -> World {
  var links = Map<(Text, Text), List<Name>>()
  var amounts = Map<(Text, Word), Int>()
  var statuses = Map<Text, Status>()
  for i, name in pools + services {
    links[(name, "hosts")] = draw_some(edit rng, machines, share_linked)
    links[(name, "pools")] = draw_some(edit rng, pools.first_items(i))
  }

  links[("x", "apps")] = draw_some(edit rng, ["y"])
  for name in machines + pools + services {
    for measure in measures { amounts[(name, measure)] = rng.below(4) }
  }

  for name in machines {
    statuses[name] = statuses_to_draw[rng.below(statuses_to_draw.size)]
  }

  var rules = Map<Name, Rule>()
  rules["pool"] = draw_rule(edit rng, pool_routes)
  rules["app"] = draw_rule(edit rng, pool_routes)
  rules["portal"] = draw_rule(edit rng, portal_routes)
  World { machines, rules, links, amounts, statuses }
}

pub fn Term.written(self) -> Text {
  amount = match @wanted {
    :all_of_them => "all"
    :any_of_them => "any"
    :at_least(n) => "{n}"
    :capacity(n, measure) => "{n} {measure}"
  }

  "{amount} of {@routes.join(" + ")}"
}

// On the left there are only the parentheses that are needed, and on the right there are more.
pub fn Rule.written(self) -> Text {
  match self {
    :term(term) => term.written()
    :both(left, right) => {
      "{left.enclosed_if(left is :either(_, _))} and {right.enclosed_if(right is not :term(_))}"
    }
    :either(left, right) => "{left.written()} or {right.enclosed_if(right is :either(_, _))}"
  }
}

fn Rule.enclosed_if(self, is_enclosed: Bool) -> Text {
  if is_enclosed { "({@written()})" } else { @written() }
}

fn computed_type(kind: Kind, rule: Rule) -> ComponentType {
  ComponentType {
    kind,
    relations: Map.of_pairs([("hosts", "host"), ("pools", "pool"), ("apps", "app")]),
    measures: copy measures,
    health: rule.written(),
  }
}

fn type_of(name: Str) -> Name {
  match name {
    "x" => "portal"
    "y" => "app"
    "p" | "q" | "r" => "pool"
    else => "host"
  }
}

pub fn World.as_model(self) -> Model {
  var types = Map<Name, ComponentType>(), components = Map<Name, Component>()
  types["host"] = ComponentType { kind: :machine, measures: copy measures }
  for name, rule in @rules {
    types[name] = computed_type(if name == "pool" { :group } else { :service }, rule)
  }

  for name in services + pools + @machines {
    components[name] = Component { type_name: type_of(name) }
  }

  for (name, relation), targets in @links { components[name].links[relation] = targets }
  for (name, measure), amount in @amounts { components[name].measures[measure] = amount }

  Model { types, components }
}

fn World.rule_of(self, name: Name) -> read Rule { @rules[type_of(name)] }

// A component's conditions, from left to right.
pub fn World.terms(self, name: Name) -> List<Term> {
  if @machines.has(name) { [] } else { @rule_of(name).terms() }
}

fn Rule.terms(self) -> List<Term> {
  match self {
    :term(term) => [term]
    :both(left, right) | :either(left, right) => left.terms() + right.terms()
  }
}

pub fn World.without(self, name: Name) -> World {
  var during = World { ..self, in_maintenance: name }
  if @machines.has(name) { during.statuses[name] = :down }
  during
}

fn World.linked(self, name: Name, relation: Str) -> List<Name> {
  copy @links.get((name, relation)) else []
}

// What a route leads to, without passing through anything that `is_usable` refuses.
fn World.ends(self, origin: Name, route: Str, is_usable: fn(Name) -> Bool) -> List<Name> {
  var here: List<Name> = [origin]
  for relation in route.split('.') {
    here = here.flat_map(name => @linked(name, relation)).filter(name => is_usable(name))
  }

  here
}

pub fn World.is_up(self, name: Name, failed: [Name]) -> Bool {
  if failed.has(name) or @in_maintenance == name { return false }
  if @machines.has(name) { return true }
  @holds(name, @rule_of(name), failed)
}

fn World.holds(self, name: Name, rule: Rule, failed: [Name]) -> Bool {
  match rule {
    :term(term) => @amount(name, term, failed) >= @needed(name, term)
    :both(left, right) => @holds(name, left, failed) and @holds(name, right, failed)
    :either(left, right) => @holds(name, left, failed) or @holds(name, right, failed)
  }
}

// Everything that a term's routes lead to, each once.
pub fn World.members(self, name: Name, term: Term) -> List<Name> {
  Set.of(term.routes.flat_map(route => @ends(name, route, _ => true))).keys()
}

fn World.weight(self, member: Name, term: Term) -> Int {
  if term.wanted is :capacity(_, measure) { @amounts[(member, measure)] } else { 1 }
}

fn World.amount(self, name: Name, term: Term, failed: [Name]) -> Int {
  working = Set.of(term.routes.flat_map(route => @ends(name, route, it => @is_up(it, failed))))
  working.keys().sum(member => @weight(member, term))
}

pub fn World.needed(self, name: Name, term: Term) -> Int {
  match term.wanted {
    :all_of_them => max(@members(name, term).size, 1)
    :any_of_them => 1
    :at_least(n) | :capacity(n, _) => n
  }
}

pub fn subsets(names: [Name]) -> List<List<Name>> {
  [first, ..] = names else return [[]]
  subsets(names[1..]).flat_map(rest => [rest, [first] + rest])
}

pub fn World.hosts_that_are(self, status: Status) -> List<Name> {
  @machines.filter(name => @statuses[name] == status)
}

// The machines that have failed, for each way that the unknowns could turn out.
fn World.outcomes(self) -> List<List<Name>> {
  down = @hosts_that_are(:down)
  subsets(@hosts_that_are(:unknown)).map(unlucky => down + unlucky)
}

pub fn World.health(self, name: Name, also_down: [Name] = []) -> Health {
  outcomes = @outcomes().map(failed => @is_up(name, failed + copy also_down))
  if not outcomes.has(false) { :healthy } else if outcomes.has(true) { :unknown } else { :down }
}

// The least that a condition could turn out to have, and the most.
pub fn World.amount_range(self, name: Name, term: Term) -> (Int, Int) {
  amounts = @outcomes().map(failed => @amount(name, term, failed)).sorted()
  (amounts[0], amounts[amounts.size - 1])
}

// Every way along a route, as the components that it comes to.
fn World.ways(self, origin: Name, route: Str) -> List<List<Name>> {
  (relation, rest) = route.cut('.')
  @linked(origin, relation).flat_map(next => {
    further = rest else return [[next]]
    @ways(next, further).map(way => [next] + way)
  })
}

// A component and all that it depends on. A member with no capacity adds nothing, and nor does a
// longer way to one that's linked directly.
pub fn World.beneath(self, name: Name) -> Set<Name> {
  var used = Set<Name>()
  for term in @terms(name) {
    ways = term.routes.flat_map(route => @ways(name, route))
    for way in ways {
      member = way[way.size - 1]
      if @weight(member, term) > 0 and (way.size == 1 or not ways.has([member])) {
        used.extend(way)
      }
    }
  }

  Set.of([name] + used.keys().flat_map(it => @beneath(it).keys()))
}

pub fn World.suspects(self, name: Name) -> List<Name> {
  down = @hosts_that_are(:down)
  if @is_up(name, down) { @machines.filter(host => @statuses[host] is not :up) } else { down }
}

// The failures that are responsible, in order of name.
pub fn World.causes(self, name: Name) -> List<Name> {
  suspects = @suspects(name)
  if @is_up(name, suspects) { return [] }
  suspects.filter(suspect => {
    subsets(suspects).any(others => @is_up(name, others) and not @is_up(name, others + [suspect]))
  })
}

pub fn World.takes_down(self, host: Name, name: Name) -> Bool {
  @health(name) is not :down and @health(name, [host]) is :down
}

pub fn World.may_take_down(self, host: Name, name: Name) -> Bool {
  @health(name) is :healthy and @health(name, [host]) is :unknown
}
