// What architects define, and the checks that it has to pass as a whole.
import graph
import json { Json }
import ./formula { Amount, Condition, Formula, Route }
import ./names { Name, Word }

// A machine's health is reported. A group's is computed, and so is a service's, which is a group
// that the business cares about.
pub type Kind = machine | group | service
pub Kind is Json

pub type FormulaText = Text where it.size <= 2_000
pub type Relations = Map<Word, Name> where it.size <= 32, "can have at most 32 relations"
pub type Measures = List<Word> where it.size <= 16, "can have at most 16 measures"

// `relations` has the type that each relation leads to.
pub data ComponentType {
  kind: Kind,
  relations: Relations = Map(),
  measures: Measures = [],
  health: FormulaText? = none,
}

pub ComponentType is Json

pub data Component {
  type_name: Name,
  links: Map<Word, List<Name>> = Map(),
  measures: Map<Word, Amount> = Map(),
}

pub Component is Json { type_name as "type" }

pub data Model { types: Map<Name, ComponentType>, components: Map<Name, Component> }
pub Model is Json

// Whether this has all of `whole`'s types and some of its components, unchanged. If it's valid too,
// it has all that those components link to.
pub spec fn Model.is_part_of(self, whole: Model) -> Bool {
  identical(@types, whole.types) and every name, component in @components {
    identical(whole.components.get(name), some(component))
  }
}

// The part of the model that one component's health depends on. It has no components if there's
// none of that name.
pub fn Model.beneath(take self, top: Name) -> Model {
  claim result.is_part_of(old self), result.components.has(top) == (old @components).has(top)

  needed = graph.reachable([top], name => {
    component = @components.get(name) else return []
    component.links.values().flat_map(targets => targets)
  })

  @components.retain((name, _) => needed.has(name))
  self
}

// Why a model is refused. `field` is the definition at fault, such as "components.db-1".
pub data Problem { field: Text, message: Text }

const max_types = 1_000
const max_components = 20_000
const max_services = 2_000
const max_links = 200_000

// A model in which every name and every route leads somewhere, and nothing depends on itself.
pub type ValidModel {
  pub readonly types: Map<Name, ComponentType>,
  pub readonly components: Map<Name, Component>,
  pub readonly formulas: Map<Name, Formula>,  // by type, for all but the machines
  pub readonly order: List<Name>,             // Each component comes after those that it links to.
}
  claim every name, definition in @types { is_formula_of(definition, @formulas.get(name)) }
  claim every _, component in @components { links_within(component, @components) }

pub spec fn links_within(component: Component, components: Map<Name, Component>) -> Bool {
  opaque
  every _, targets in component.links {
    every target in targets { components.has(target) }
  }
}

// A machine has no formula, and anything else has the one that its architect wrote.
pub spec fn is_formula_of(definition: ComponentType, health: Formula?) -> Bool {
  opaque
  if definition.kind is :machine { return health is none }
  definition.health is some(text)
    and formula.parse(text) returns parsed
    and identical(health, some(parsed))
}

pub spec fn ValidModel.is_from(self, model: Model) -> Bool {
  identical(@types, model.types) and identical(@components, model.components)
}

pub spec fn ValidModel.has_kind(self, name: Name, kind: Kind) -> Bool {
  @components.get(name) is some(component) and @types.get(component.type_name)?.kind == kind
}

pub fn ValidModel.component(self, name: Str) -> read Component {
  @components.get(name) else panic("a valid model's links lead to its components")
}

pub fn ValidModel.kind_of(self, name: Str) -> Kind {
  @types.get(@component(name).type_name)?.kind else panic("a valid model has each component's type")
}

pub fn validate(take model: Model) -> ValidModel fails Problem {
  claim if succeeds { result.is_from(old model) }

  check_size(model)
  for name, definition in model.types { check_relations(model, name, definition) }

  formulas = formulas_of(model)
  for name, component in model.components { check_component(model, name, component) }

  order = dependency_order(model)
  ValidModel { types: take model.types, components: take model.components, formulas, order }
}

fn type_problem(name: Str, message: Str) -> Problem { Problem { field: "types.{name}", message } }

pub fn component_problem(name: Str, message: Str) -> Problem {
  Problem { field: "components.{name}", message }
}

fn check_size(model: Model) {
  services = model.components.count((_, it) => model.types.get(it.type_name)?.kind == :service)
  var links = 0
  for _, component in model.components {
    for _, targets in component.links { links += targets.size }
  }

  check_count("types", model.types.size, max_types)
  check_count("components", model.components.size, max_components)
  check_count("services", services, max_services)
  check_count("links", links, max_links)
}

fn check_count(things: Str, count: Int, limit: Int) {
  if count > limit {
    fail Problem { field: "", message: "a model can have at most {limit.with_commas()} {things}" }
  }
}

fn check_relations(model: Model, name: Str, definition: ComponentType) {
  if definition.kind is :machine and not definition.relations.is_empty() {
    fail type_problem(name, "a machine has no relations: put it in a group with what it needs")
  }

  for relation, target in definition.relations {
    if not model.types.has(target) {
      fail type_problem(name, "{relation} leads to {target}, which isn't a type")
    }
  }
}

fn formulas_of(model: Model) -> Map<Name, Formula> {
  claim if succeeds {
    every name, definition in model.types { is_formula_of(definition, result.get(name)) }
  }

  var formulas = Map<Name, Formula>()
  for name, definition in model.types {
    invariant every other, its in model.types {
      if _rest.has(other) {
        not formulas.has(other)
      } else {
        is_formula_of(its, formulas.get(other))
      }
    }

    if formula_of(model, name, definition) is some(health) { formulas[name] = health }
  }

  formulas
}

fn formula_of(model: Model, name: Str, definition: ComponentType) -> Formula? {
  claim if succeeds { is_formula_of(definition, result) }

  if definition.kind is :machine {
    if definition.health is none { return none }
    fail type_problem(name, "a machine's health is reported, so it has no formula")
  }

  text = definition.health else fail type_problem(name, "it needs a health formula")
  health = formula.parse(text) catch e { fail type_problem(name, "its formula is wrong: {e}") }
  for condition in health.conditions() {
    for route in condition.routes { check_route(model, name, condition, route) }
  }

  health
}

fn check_route(model: Model, name: Str, condition: Condition, route: Route) {
  var at: Str = name
  for relation in route {
    at = checked_type(model, at).relations.get(relation)
      else fail type_problem(name, "in '{condition.text}', {at} has no relation {relation}")
  }

  if condition.need is :capacity(_, measure) and not checked_type(model, at).measures.has(measure) {
    fail type_problem(name, "in '{condition.text}', {at} has no measure {measure}")
  }
}

fn checked_type(model: Model, name: Str) -> read ComponentType {
  model.types.get(name) else panic("relations are checked before formulas")
}

fn check_component(model: Model, name: Str, component: Component) {
  claim if succeeds { links_within(component, model.components) }

  definition = model.types.get(component.type_name)
    else fail component_problem(name, "{component.type_name} isn't a type")

  // A measure that's left out isn't taken as 0, since that would hide the mistake.
  if Set.of(component.measures.keys()) != Set.of(definition.measures) {
    fail component_problem(name, "its measures have to be [{definition.measures.join(", ")}]")
  }

  for relation, targets in component.links {
    wanted = definition.relations.get(relation)
      else fail component_problem(name, "{component.type_name} has no relation {relation}")
    for target in targets {
      found = model.components.get(target)
        else fail component_problem(name, "it links to {target}, which isn't a component")
      if found.type_name != wanted {
        fail component_problem(name, "{relation} leads to the type {wanted}, which {target} isn't")
      }
    }
  }
}

fn dependency_order(model: Model) -> List<Name> {
  var edges = List<(Name, Name)>()
  for name, component in model.components {
    for _, targets in component.links {
      for target in targets { edges.push((name, target)) }
    }
  }

  match graph.dependency_order(model.components.keys(), edges) {
    :sorted(order) => order
    :cycle(cycle) => fail component_problem(cycle[0], "it depends on itself: {cycle.join(", ")}")
  }
}
