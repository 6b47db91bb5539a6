// A model, compiled to a circuit.
import ./circuit { Circuit, Gate, Input }
import ./formula { Amount, Condition, Formula, Route }
import ./model { Kind, Model, Problem, ValidModel }
import ./names { Name }

// Where a component is in the circuit. No other component has that gate.
pub data Part { kind: Kind, gate: Size, conditions: List<WiredCondition> }

// `members` is what the condition's routes reach, each of them once.
pub data WiredCondition { condition: Condition, gate: Size, members: List<Name> }

pub type Estate {
  pub readonly circuit: Circuit = Circuit(),
  pub readonly parts: Map<Name, Part> = Map(),
  pub readonly machines: Map<Size, Name> = Map(),  // by gate
  pub readonly services: Map<Size, Name> = Map(),  // by gate
  steps: Int = 0,
}

// Routes multiply, so a model with few links can still have a huge circuit. A step is a relation
// that a component's formula names, or a link that it follows.
const max_steps = 500_000

// The first gate, which always works. Every route starts from it.
const start: Size = 0

// Machines' gates are in order of name. So what's chosen or listed by gate is the same for any
// order of the definitions, and for any part of the model.
pub fn compile(take definitions: Model) -> Estate fails Problem {
  valid = model.validate(definitions)
  var estate = Estate {}
  _ = estate.add_leaf()
  machines = valid.order.filter(name => valid.kind_of(name) is :machine)
  for name in machines.sorted() { estate.add_component(valid, name) }
  for name in valid.order {
    if valid.kind_of(name) is not :machine { estate.add_component(valid, name) }
  }

  estate
}

pub fn Estate.part(self, name: Str) -> read Part {
  @parts.get(name) else panic("a component is compiled before any that links to it")
}

fn Estate.add_component(edit self, valid: ValidModel, name: Name) {
  var conditions = List<WiredCondition>()
  gate = match valid.formulas.get(valid.component(name).type_name) {
    some(health) => @add_formula(valid, name, health, edit conditions)
    none => @add_leaf()
  }

  kind = valid.kind_of(name)
  if kind is :machine { @machines[gate] = name }
  if kind is :service { @services[gate] = name }
  @parts[name] = Part { kind, gate, conditions }
}

fn Estate.add_formula(
  edit self,
  valid: ValidModel,
  name: Name,
  health: Formula,
  edit conditions: List<WiredCondition>,
) -> Size {
  match health {
    :all_of(parts) | :any_of(parts) => {
      var gates = List<Size>()
      for part in parts { gates.push(@add_formula(valid, name, part, edit conditions)) }
      @add_count(if health is :all_of(_) { gates.size } else { 1 }, gates)
    }
    :condition(condition) => {
      members = @reach(valid, name, condition.routes)
      gate = @circuit.add(gate_for(valid, condition, members))
      conditions.push(WiredCondition { condition, gate, members: members.keys() })
      gate
    }
  }
}

// There's one input for each member, however many routes lead to it.
fn gate_for(valid: ValidModel, condition: Condition, members: Map<Name, Size>) -> Gate {
  needed: Amount = match condition.need {
    // "All of" nothing isn't met, or a service that nothing monitors would be called healthy.
    :everything => max(members.size, 1)
    :count(amount) | :capacity(amount, _) => amount
  }

  var inputs = List<Input>()
  for member, gate in members {
    weight: Amount = match condition.need {
      :everything | :count(_) => 1
      :capacity(_, measure) => valid.component(member).measures.get(measure)
        else panic("a valid model's components have the measures that are asked of them")
    }

    if weight > 0 { inputs.push(Input { gate, weight }) }
  }

  Gate { needed, inputs }
}

// For each component that a step leads to, the gates of the ways to get there.
type Ways = Map<Name, List<Size>>

// Returns what the routes lead to from `origin`. Each has a gate that works if it does, and so does
// everything on at least one of the ways there.
fn Estate.reach(edit self, valid: ValidModel, origin: Name, routes: [Route]) -> Map<Name, Size> {
  var ends = Ways()
  for route in routes {
    @spend(route.size)
    var here = Map.of_pairs([(origin, start)])
    for relation in route[..route.size - 1] {
      var ways = Ways()
      @follow(valid, here, relation, edit ways)
      here = @arrive(ways)
    }

    @follow(valid, here, route[route.size - 1], edit ends)
  }

  @arrive(ends)
}

fn Estate.follow(
  edit self,
  valid: ValidModel,
  here: Map<Name, Size>,
  relation: Str,
  edit ways: Ways,
) {
  for name, gate in here {
    targets = valid.component(name).links.get(relation) else continue
    @spend(targets.size)
    for target in targets { ways.get_or_insert(target, []).push(gate) }
  }
}

fn Estate.arrive(edit self, ways: Ways) -> Map<Name, Size> {
  var reached = Map<Name, Size>()
  for name, gates in ways {
    own = @part(name).gate
    reached[name] = if gates.has(start) {
      own
    } else {
      any_way = if gates is [only] { only } else { @add_count(1, gates) }
      @add_count(2, [own, any_way])
    }
  }

  reached
}

fn Estate.add_leaf(edit self) -> Size { @add_count(0, []) }

fn Estate.add_count(edit self, needed: Amount, gates: [Size]) -> Size {
  @circuit.add(Gate { needed, inputs: gates.map(gate => Input { gate, weight: 1 }) })
}

fn Estate.spend(edit self, steps: Int) {
  @steps += steps
  if @steps > max_steps {
    message = "a model's formulas can take at most {max_steps.with_commas()} steps along routes"
    fail Problem { field: "", message }
  }
}
