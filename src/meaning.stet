// What a model says, in its own terms and with no circuit. Only claims use this. Throughout, `down`
// lists the components that don't work.
import ./formula { Condition, Formula, Need, Route }
import ./model { ValidModel }
import ./names { Name, Word }

pub spec fn is_linked(valid: ValidModel, source: Name, relation: Word, target: Name) -> Bool {
  valid.components.get(source) is some(component)
    and component.links.get(relation) is some(targets)
    and targets.has(target)
}

// Whether a route leads from `origin` to `end`, by a way on which everything after `origin` works.
pub spec fn leads(valid: ValidModel, origin: Name, route: [Word], end: Name, down: [Name]) -> Bool {
  relation = route.last() else return end == origin
  not down.has(end) and any before: Name {
    leads(valid, origin, route[..route.size - 1], before, down)
      and is_linked(valid, before, relation, end)
  }
}

pub spec fn is_reached(
  valid: ValidModel,
  origin: Name,
  routes: [Route],
  end: Name,
  down: [Name],
) -> Bool {
  any route in routes { leads(valid, origin, route, end, down) }
}

pub spec fn worth(valid: ValidModel, need: Need, member: Name) -> Int {
  :capacity(_, measure) = need else return 1
  component = valid.components.get(member) else return 0
  component.measures.get(measure) else 0
}

// How much a condition has. This goes through the model's components and not along the routes, so
// each counts once however many routes reach it.
pub spec fn amount(valid: ValidModel, origin: Name, condition: Condition, down: [Name]) -> Int {
  valid.components.keys().sum(name => share(valid, origin, condition, name, down))
}

pub spec fn share(
  valid: ValidModel,
  origin: Name,
  condition: Condition,
  name: Name,
  down: [Name],
) -> Int {
  if is_reached(valid, origin, condition.routes, name, down) {
    worth(valid, condition.need, name)
  } else {
    0
  }
}

pub spec fn needed(valid: ValidModel, origin: Name, condition: Condition) -> Int {
  match condition.need {
    :everything => max(amount(valid, origin, condition, []), 1)
    :count(wanted) | :capacity(wanted, _) => wanted
  }
}

pub spec fn is_met(valid: ValidModel, origin: Name, health: Formula, down: [Name]) -> Bool {
  match health {
    :all_of(parts) => every part in parts { is_met(valid, origin, part, down) }
    :any_of(parts) => any part in parts { is_met(valid, origin, part, down) }
    :condition(it) => amount(valid, origin, it, down) >= needed(valid, origin, it)
  }
}

// Whether a component has what it needs to work. A machine has no formula, and needs nothing.
pub spec fn is_supported(valid: ValidModel, name: Name, down: [Name]) -> Bool {
  component = valid.components.get(name) else return false
  health = valid.formulas.get(component.type_name) else return true
  is_met(valid, name, health, down)
}

pub spec fn mentions(health: Formula, condition: Condition) -> Bool {
  match health {
    :all_of(parts) | :any_of(parts) => any part in parts { mentions(part, condition) }
    :condition(it) => it == condition
  }
}

pub spec fn has_condition(valid: ValidModel, name: Name, condition: Condition) -> Bool {
  valid.components.get(name) is some(component)
    and valid.formulas.get(component.type_name) is some(health)
    and mentions(health, condition)
}
