// Compiles a model to its circuit. The claims here are steps toward those on Estate, and their
// terms are in proofs/builder.stet.
part of estate

type Builder { circuit: Circuit = Circuit(), parts: Map<Name, Part> = Map(), steps: Int = 0 }
  claim every _, part in @parts { part.gate < @circuit.gates.size }

// Routes multiply, so a model with few links can still have a huge circuit. A step is a relation
// that a component's formula names, or a link that it follows.
const max_steps = 500_000

// The first gate, which always works. Every route starts from it.
const start: Size = 0

// Machines' gates are in order of name. So what's chosen or listed by gate is the same for any
// order of the definitions, and for any part of the model.
pub fn compile(take definitions: Model) -> Estate fails Problem {
  claim if succeeds { result.model.is_from(old definitions) }

  wire(model.validate(definitions))
}

fn wire(valid: ValidModel) -> Estate fails Problem {
  claim if succeeds { identical(result.model, valid) }

  var builder = Builder {}
  _ = builder.add_leaf()
  machines = valid.order.filter(name => valid.kind_of(name) is :machine)
  for name in machines.sorted() {
    invariant builder.is_sound(valid)

    builder.add_component(valid, name)
  }

  for name in valid.order {
    if valid.kind_of(name) is not :machine { builder.add_component(valid, name) }
  }

  Estate {
    model: proof_only(valid),
    machines: by_gate(builder.parts, :machine),
    services: by_gate(builder.parts, :service),
    circuit: take builder.circuit,
    parts: take builder.parts,
  }
}

fn by_gate(parts: Map<Name, Part>, kind: Kind) -> Map<Size, Name> {
  proved require every name, part in parts {
    every other, its in parts { other == name or its.gate != part.gate }
  }

  claim are_by_gate(parts, kind, result)

  var names = Map<Size, Name>()
  for name, part in parts {
    if part.kind == kind { names[part.gate] = name }
  }

  names
}

fn Builder.add_component(edit self, valid: ValidModel, name: Name) {
  require not @parts.has(name)
  proved require @is_sound(valid)
  claim if succeeds { @is_sound(valid) }

  var conditions = List<WiredCondition>()
  gate = match valid.formulas.get(valid.component(name).type_name) {
    some(health) => @add_formula(valid, name, health, edit conditions)
    none => @add_leaf()
  }

  spec before = @parts
  @parts[name] = Part { kind: valid.kind_of(name), gate, conditions }
  proof one_more_part(valid, old @circuit.gates, @circuit.gates, before, @parts, name)
}

// Returns the last gate that it adds, whose inputs weigh enough exactly when the formula is met.
fn Builder.add_formula(
  edit self,
  valid: ValidModel,
  name: Name,
  health: Formula,
  edit conditions: List<WiredCondition>,
) -> Size {
  proved require are_components(valid, @parts)
  claim @extends(old self)
  claim if succeeds {
    result >= old @circuit.gates.size and @circuit.gates.size == result + 1
  }

  claim if succeeds {
    every scene: Scene {
      if fits(@circuit.gates, @parts, scene, result) {
        passes(@circuit.gates[result], scene.working) == is_met(valid, name, health, scene.down)
      }
    }
  }

  claim (old conditions).is_prefix_of(conditions)
  claim if succeeds { are_wired(valid, name, health, conditions) }

  match health {
    :all_of(parts) | :any_of(parts) => {
      var gates = List<Size>()
      for done, part in parts {
        invariant @extends(old self), gates.size == done
        invariant every i in 0..done { are_wired(valid, name, parts[i], conditions) }
        invariant every scene: Scene {
          if @fits(scene) {
            every i in 0..done {
              scene.is_on(gates[i]) == is_met(valid, name, parts[i], scene.down)
            }
          }
        }

        gate = @add_formula(valid, name, part, edit conditions)
        gates.push(gate)
      }

      proof counts_decide(valid, name, parts, gates)
      @add_count(if health is :all_of(_) { gates.size } else { 1 }, gates)
    }
    :condition(condition) => @add_condition(valid, name, condition, edit conditions)
  }
}

fn Builder.add_condition(
  edit self,
  valid: ValidModel,
  name: Name,
  condition: Condition,
  edit conditions: List<WiredCondition>,
) -> Size {
  proved require are_components(valid, @parts)
  claim @extends(old self)
  claim if succeeds {
    result >= old @circuit.gates.size and @circuit.gates.size == result + 1
  }

  claim if succeeds {
    @circuit.gates[result].needed == meaning.needed(valid, name, condition)
  }

  claim if succeeds {
    every scene: Scene {
      if fits(@circuit.gates, @parts, scene, result) {
        weight_of(@circuit.gates[result].inputs, scene.working)
          == amount(valid, name, condition, scene.down)
      }
    }
  }

  claim (old conditions).is_prefix_of(conditions)
  claim if succeeds {
    any wired in conditions { wired.is_for(valid, name, condition) }
  }

  members = @reach(valid, name, condition.routes)
  proof members_add_up(valid, name, condition, members)
  gate = @circuit.add(gate_for(valid, condition.need, members))
  conditions.push(WiredCondition { condition, gate, members: members.keys() })
  gate
}

// There's one input for each member, however many routes lead to it.
fn gate_for(valid: ValidModel, need: Need, members: Map<Name, Size>) -> Gate {
  claim result.needed == match need {
    :everything => max(members.size, 1)
    :count(wanted) | :capacity(wanted, _) => wanted
  }

  claim every scene: Scene {
    weight_of(result.inputs, scene.working) == scene.total(valid, need, members)
  }

  needed: Amount = match need {
    // "All of" nothing isn't met, or a service that nothing monitors would be called healthy.
    :everything => max(members.size, 1)
    :count(wanted) | :capacity(wanted, _) => wanted
  }

  var inputs = List<Input>()
  for member, gate in members {
    weight: Amount = match need {
      :everything | :count(_) => 1
      :capacity(_, measure) => valid.component(member).measures.get(measure)
        else panic("a valid model's components have the measures that are asked of them")
    }

    if weight > 0 { inputs.push(Input { gate, weight }) }
  }

  Gate { needed, inputs }
}

// For each component that a step leads to, the gates of the ways to get there.
type Ways = Map<Name, List<Size>>

// Returns what the routes lead to from `origin`. Each has a gate that works if it does, and so does
// everything on at least one of the ways there.
fn Builder.reach(edit self, valid: ValidModel, origin: Name, routes: [Route]) -> Map<Name, Size> {
  claim @extends(old self)
  claim if succeeds {
    every end: Name {
      result.has(end) == is_reached(valid, origin, routes, end, [])
    }
  }

  claim if succeeds {
    every end, _ in result { @parts.has(end) }
  }

  claim if succeeds {
    every scene: Scene {
      if @fits(scene) {
        every end: Name {
          scene.has_reached(result, end) == is_reached(valid, origin, routes, end, scene.down)
        }
      }
    }
  }

  var ends = Ways()
  for done, route in routes {
    invariant every end: Name {
      ends.has(end) == is_reached(valid, origin, routes[..done], end, [])
    }

    invariant every scene: Scene {
      if @fits(scene) {
        every end: Name {
          scene.can_arrive(ends, end) == is_reached(valid, origin, routes[..done], end, scene.down)
        }
      }
    }

    @spend(route.size)
    here = @walk(valid, origin, route[..route.size - 1])
    spec before = ends
    @follow(valid, here, route[route.size - 1], edit ends)
    proof one_step(valid, origin, route, here, before, ends)
  }

  @arrive(ends)
}

// The same for one route, which may be empty.
fn Builder.walk(edit self, valid: ValidModel, origin: Name, route: [Word]) -> Map<Name, Size> {
  claim @extends(old self)
  claim if succeeds { are_ends(valid, origin, route, result) }
  claim if succeeds {
    every scene: Scene {
      if @fits(scene) { scene.tracks(valid, origin, route, result) }
    }
  }

  var here = Map.of_pairs([(origin, start)])
  for done, relation in route {
    invariant every scene: Scene {
      if @fits(scene) { scene.tracks(valid, origin, route[..done], here) }
    }

    var ways = Ways()
    spec before = ways
    @follow(valid, here, relation, edit ways)
    proof one_step(valid, origin, route[..done + 1], here, before, ways)
    here = @arrive(ways)
  }

  here
}

fn Builder.follow(
  edit self,
  valid: ValidModel,
  here: Map<Name, Size>,
  relation: Word,
  edit ways: Ways,
) {
  claim identical(self, Builder { ..old self, steps: @steps })
  claim if succeeds { has_followed(valid, here, relation, old ways, ways) }

  for name, gate in here {
    invariant every end: Name {
      ways.has(end)
        == ((old ways).has(end) or any source, _ in here {
          not _rest.has(source) and is_linked(valid, source, relation, end)
        })
    }

    invariant every end: Name {
      every way: Size {
        has_way(ways, end, way)
          == (has_way(old ways, end, way) or any source, at in here {
            not _rest.has(source) and at == way and is_linked(valid, source, relation, end)
          })
      }
    }

    targets = valid.component(name).links.get(relation) else continue
    @spend(targets.size)
    add_ways(edit ways, targets, gate)
  }
}

fn add_ways(edit ways: Ways, targets: [Name], through: Size) {
  claim every end: Name { ways.has(end) == ((old ways).has(end) or targets.has(end)) }
  claim every end: Name {
    every gate: Size {
      has_way(ways, end, gate)
        == (has_way(old ways, end, gate) or (gate == through and targets.has(end)))
    }
  }

  for target in targets { ways.get_or_insert(target, []).push(through) }
}

fn Builder.arrive(edit self, ways: Ways) -> Map<Name, Size> {
  claim @extends(old self)
  claim every end: Name { result.has(end) == ways.has(end) }
  claim every end, _ in ways { @parts.has(end) }
  claim every scene: Scene {
    if @fits(scene) {
      every end: Name {
        scene.has_reached(result, end) == scene.can_arrive(ways, end)
      }
    }
  }

  var reached = Map<Name, Size>()
  for name, gates in ways {
    invariant every end: Name { reached.has(end) == (ways.has(end) and not _rest.has(end)) }
    invariant every scene: Scene {
      if @fits(scene) {
        every end, gate in reached { scene.is_on(gate) == scene.can_arrive(ways, end) }
      }
    }

    reached[name] = @add_arrival(name, gates)
  }

  reached
}

// Returns a gate that works if the component does, and so does one of the ways to it.
fn Builder.add_arrival(edit self, name: Name, ways: [Size]) -> Size {
  claim @extends(old self), @parts.has(name)
  claim every scene: Scene {
    if @fits(scene) {
      scene.is_on(result) == (not scene.down.has(name) and any way in ways { scene.is_on(way) })
    }
  }

  own = @parts.get(name)?.gate else panic("a component is compiled before any that links to it")
  if ways.has(start) { return own }
  any_way = if ways is [only] { only } else { @add_count(1, ways) }
  @add_count(2, [own, any_way])
}

fn Builder.add_leaf(edit self) -> Size { @add_count(0, []) }

fn Builder.add_count(edit self, needed: Amount, gates: [Size]) -> Size {
  claim @extends(old self), result == (old @circuit.gates.size), @circuit.gates.size == result + 1
  claim every scene: Scene {
    passes(@circuit.gates[result], scene.working)
      == (gates.count(gate => scene.is_on(gate)) >= needed)
  }

  claim every scene: Scene {
    if @fits(scene) {
      scene.is_on(result) == (gates.count(gate => scene.is_on(gate)) >= needed)
    }
  }

  @circuit.add(Gate { needed, inputs: gates.map(gate => Input { gate, weight: 1 }) })
}

fn Builder.spend(edit self, steps: Int) {
  @steps += steps
  if @steps > max_steps {
    message = "a model's formulas can take at most {max_steps.with_commas()} steps along routes"
    fail Problem { field: "", message }
  }
}
