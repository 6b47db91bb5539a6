part of estate

// Whether each gate works, and which components don't.
spec data Scene { working: List<Bool>, down: List<Name> }

spec fn Scene.is_on(self, gate: Int) -> Bool { @working.get(gate) == true }

spec fn passes(gate: Gate, working: [Bool]) -> Bool {
  weight_of(gate.inputs, working) >= gate.needed
}

spec fn is_owned(parts: Map<Name, Part>, gate: Int) -> Bool {
  any _, part in parts { part.gate == gate }
}

// Among the first `count` gates, a component's works if the component does, and any other works if
// its inputs weigh enough.
spec fn fits(gates: [Gate], parts: Map<Name, Part>, scene: Scene, count: Int) -> Bool {
  opaque
  scene.is_on(start)
    and (every at, gate in gates {
      if at < count and not is_owned(parts, at) { scene.is_on(at) == passes(gate, scene.working) }
    })
    and every name, part in parts {
      if part.gate < count { scene.is_on(part.gate) != scene.down.has(name) }
    }
}

spec fn Builder.fits(self, scene: Scene) -> Bool {
  fits(@circuit.gates, @parts, scene, @circuit.gates.size)
}

// Nothing has changed, except that there may be more gates.
spec fn Builder.extends(self, before: Builder) -> Bool {
  before.circuit.gates.is_prefix_of(@circuit.gates) and identical(@parts, before.parts)
}

proof fn fits_fewer(fewer: [Gate], more: [Gate], parts: Map<Name, Part>, scene: Scene, count: Int) {
  about fewer.is_prefix_of(more), fits(more, parts, scene, count)
  claim if fewer.is_prefix_of(more) and fewer.size <= count and fits(more, parts, scene, count) {
    fits(fewer, parts, scene, fewer.size)
  }
}

spec fn has_way(ways: Ways, end: Name, gate: Size) -> Bool {
  ways.get(end) is some(gates) and gates.has(gate)
}

spec fn Scene.can_arrive(self, ways: Ways, end: Name) -> Bool {
  not @down.has(end) and any gate: Size { has_way(ways, end, gate) and @is_on(gate) }
}

spec fn Scene.has_reached(self, reached: Map<Name, Size>, end: Name) -> Bool {
  reached.get(end) is some(gate) and @is_on(gate)
}

spec fn are_ends(valid: ValidModel, origin: Name, route: [Word], here: Map<Name, Size>) -> Bool {
  every end: Name { here.has(end) == leads(valid, origin, route, end, []) }
}

spec fn Scene.tracks(
  self,
  valid: ValidModel,
  origin: Name,
  route: [Word],
  here: Map<Name, Size>,
) -> Bool {
  every end: Name {
    @has_reached(here, end) == leads(valid, origin, route, end, @down)
  }
}

// Whether `after` is `before`, and a way for each link from what's `here`.
spec fn has_followed(
  valid: ValidModel,
  here: Map<Name, Size>,
  relation: Word,
  before: Ways,
  after: Ways,
) -> Bool {
  every end: Name {
    after.has(end)
        == (before.has(end) or any name, _ in here { is_linked(valid, name, relation, end) })
      and every gate: Size {
        has_way(after, end, gate)
          == (has_way(before, end, gate)
            or any name, at in here { at == gate and is_linked(valid, name, relation, end) })
      }
  }
}

// Following a route's last relation, from the ends of the rest of it, adds the ways to its ends.
proof fn one_step(
  valid: ValidModel,
  origin: Name,
  route: [Word],
  here: Map<Name, Size>,
  before: Ways,
  after: Ways,
) {
  require route.size > 0, has_followed(valid, here, route[route.size - 1], before, after)
  require are_ends(valid, origin, route[..route.size - 1], here)
  claim every end: Name {
    after.has(end) == (before.has(end) or leads(valid, origin, route, end, []))
  }

  claim every scene: Scene {
    if scene.tracks(valid, origin, route[..route.size - 1], here) {
      every end: Name {
        scene.can_arrive(after, end)
          == (scene.can_arrive(before, end) or leads(valid, origin, route, end, scene.down))
      }
    }
  } by {
    prove every end: Name {
      if scene.tracks(valid, origin, route[..route.size - 1], here) {
        scene.can_arrive(after, end)
          == (scene.can_arrive(before, end) or leads(valid, origin, route, end, scene.down))
      }
    } by {
      opens_way(valid, here, route[route.size - 1], before, after, scene, end)
    }
  }
}

proof fn opens_way(
  valid: ValidModel,
  here: Map<Name, Size>,
  relation: Word,
  before: Ways,
  after: Ways,
  scene: Scene,
  end: Name,
) {
  require has_followed(valid, here, relation, before, after)
  claim scene.can_arrive(after, end)
    == (scene.can_arrive(before, end)
      or (not scene.down.has(end) and any source: Name {
        scene.has_reached(here, source) and is_linked(valid, source, relation, end)
      }))
}

spec fn are_components(valid: ValidModel, parts: Map<Name, Part>) -> Bool {
  every name, part in parts {
    valid.has_kind(name, part.kind) and has_conditions(valid, name, part.conditions)
  }
}

spec fn are_wired(
  valid: ValidModel,
  name: Name,
  health: Formula,
  conditions: [WiredCondition],
) -> Bool {
  every condition: Condition {
    if meaning.mentions(health, condition) {
      any wired in conditions { wired.is_for(valid, name, condition) }
    }
  }
}

spec fn Scene.total(self, valid: ValidModel, need: Need, members: Map<Name, Size>) -> Int {
  members.entry_list().sum(it => if @is_on(it.value) { worth(valid, need, it.key) } else { 0 })
}

proof fn counts_decide(valid: ValidModel, name: Name, parts: List<Formula>, gates: [Size]) {
  require gates.size == parts.size
  claim every scene: Scene {
    if every i in 0..gates.size {
      scene.is_on(gates[i]) == is_met(valid, name, parts[i], scene.down)
    } {
      (gates.count(gate => scene.is_on(gate)) >= gates.size)
          == is_met(valid, name, :all_of(parts), scene.down)
        and (gates.count(gate => scene.is_on(gate)) >= 1)
          == is_met(valid, name, :any_of(parts), scene.down)
    }
  }
}

// Adding up the members is the same as adding up the components that are members.
proof fn members_add_up(
  valid: ValidModel,
  origin: Name,
  condition: Condition,
  members: Map<Name, Size>,
) {
  require every name, _ in members { valid.components.has(name) }
  require every end: Name {
    members.has(end) == is_reached(valid, origin, condition.routes, end, [])
  }

  claim if condition.need is :everything {
    members.size == amount(valid, origin, condition, [])
  } by {
    sum_of_members(valid, members, _ => 1, name => share(valid, origin, condition, name, []))
  }

  claim every scene: Scene {
    if every end: Name {
      scene.has_reached(members, end)
        == is_reached(valid, origin, condition.routes, end, scene.down)
    } {
      scene.total(valid, condition.need, members) == amount(valid, origin, condition, scene.down)
    }
  } by {
    sum_of_members(
      valid,
      members,
      it => if scene.is_on(it.value) { worth(valid, condition.need, it.key) } else { 0 },
      name => share(valid, origin, condition, name, scene.down),
    )
  }
}

proof fn sum_of_members(
  valid: ValidModel,
  members: Map<Name, Size>,
  of_entry: fn(MapEntry<Name, Size>) -> Int,
  of_name: fn(Name) -> Int,
) {
  require every name, _ in members { valid.components.has(name) }
  require every entry in members.entry_list() { of_entry(entry) == of_name(entry.key) }
  require every name, _ in valid.components { members.has(name) or of_name(name) == 0 }
  claim members.entry_list().sum(of_entry) == valid.components.keys().sum(of_name)

  prove members.entry_list().sum(of_entry) == members.keys().sum(of_name)

  sum_of_subset(valid.components.keys(), members.keys(), of_name)
  sum_same(
    valid.components.keys(),
    name => if members.keys().has(name) { of_name(name) } else { 0 },
    of_name,
  )
}

proof fn sum_of_subset(names: [Name], subset: [Name], value: fn(Name) -> Int) {
  require names.all_distinct(name => name), subset.all_distinct(name => name)
  require every name in subset { names.has(name) }
  claim subset.sum(value) == names.sum(name => if subset.has(name) { value(name) } else { 0 })

  if subset.last() is some(last) and names.find(last) is some(at) {
    rest = subset[..subset.size - 1]
    sum_of_subset(names, rest, value)
    sum_differs_at(
      names,
      at,
      name => if subset.has(name) { value(name) } else { 0 },
      name => if rest.has(name) { value(name) } else { 0 },
    )
  }
}

// Whether a component's gate has enough weight exactly when its formula is met.
spec fn stands_for(
  valid: ValidModel,
  gates: [Gate],
  parts: Map<Name, Part>,
  name: Name,
  at: Int,
) -> Bool {
  0 <= at < gates.size and every scene: Scene {
    if fits(gates, parts, scene, at) {
      passes(gates[at], scene.working) == is_supported(valid, name, scene.down)
    }
  }
}

spec fn is_faithful(valid: ValidModel, gates: [Gate], parts: Map<Name, Part>) -> Bool {
  opaque
  gates.get(start)?.needed == 0
    and every name, part in parts { stands_for(valid, gates, parts, name, part.gate) }
}

spec fn Builder.is_sound(self, valid: ValidModel) -> Bool {
  are_components(valid, @parts)
    and are_apart(@circuit.gates, @parts)
    and is_faithful(valid, @circuit.gates, @parts)
}

// A new component's gate comes last, so the others still stand for theirs.
proof fn one_more_part(
  valid: ValidModel,
  fewer: [Gate],
  gates: [Gate],
  before: Map<Name, Part>,
  parts: Map<Name, Part>,
  name: Name,
) {
  require fewer.is_prefix_of(gates), fewer.size < gates.size
  require are_apart(fewer, before), is_faithful(valid, fewer, before)
  require not before.has(name), parts.get(name)?.gate == gates.size - 1
  require every other: Name {
    other == name or parts.get(other)?.gate == before.get(other)?.gate
  }

  require stands_for(valid, gates, before, name, gates.size - 1)
  claim are_apart(gates, parts), is_faithful(valid, gates, parts)

  prove every scene: Scene {
    every count in 0..gates.size {
      if fits(gates, parts, scene, count) {
        fits(gates, before, scene, count) and fits(fewer, before, scene, count)
      }
    }
  }
}
