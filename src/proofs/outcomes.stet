// The outcomes of the circuit are the same as those of the model.
part of estate

// What's certain of a component's gate is just what's certain of it by the model's formulas.
pub proof fn circuit_decides(whole: Estate, statuses: [Status], name: Name) {
  require whole.has_statuses(statuses), whole.parts.has(name)
  claim whole.surely_works(statuses, name)
    == health.surely_works(whole.circuit.gates, statuses, whole.parts[name].gate)
  claim whole.surely_fails(statuses, name)
    == health.surely_fails(whole.circuit.gates, statuses, whole.parts[name].gate)

  spec gates = whole.circuit.gates
  spec gate = whole.parts[name].gate
  prove every off: List<Bool> {
    if is_possible(statuses, off) {
      (if whole.surely_works(statuses, name) { works(gates, off, gate) })
        and (if whole.surely_fails(statuses, name) { not works(gates, off, gate) })
    }
  } by {
    circuit_outcome_could_be(whole, statuses, off)
  }

  prove every down: List<Name> {
    if whole.could_be(statuses, down) {
      (if health.surely_works(gates, statuses, gate) { not down.has(name) })
        and (if health.surely_fails(gates, statuses, gate) { down.has(name) })
    }
  } by {
    circuit_has_outcome(whole, statuses, down)
  }
}

pub proof fn independent_if_apart(whole: Estate, apart: [Bool], name: Name, stopped: Name) {
  require whole.parts.has(name), whole.parts.has(stopped)
  require circuit.is_closed(whole.circuit.gates, apart)

  spec gate = whole.parts[name].gate
  spec stopped_gate = whole.parts[stopped].gate
  claim if apart[gate] and not apart[stopped_gate] { whole.is_independent(name, stopped) }

  prove every statuses: List<Status> {
    if apart[gate] and not apart[stopped_gate] and whole.has_statuses(statuses) {
      whole.is_unaffected(statuses, name, stopped)
    }
  } by {
    health.stays_apart(whole.circuit.gates, statuses, apart, stopped_gate, gate)
    circuit_decides(whole, statuses, name)
    circuit_decides(whole, statuses.with_item_at(stopped_gate, :down), name)
  }
}

pub proof fn only_dependencies_matter(whole: Estate, one: [Status], other: [Status], name: Name) {
  require whole.has_statuses(one), whole.has_statuses(other), whole.parts.has(name)
  require every it, part in whole.parts {
    if whole.depends_on(name, it) { one[part.gate] == other[part.gate] }
  }

  claim whole.surely_fails(one, name) == whole.surely_fails(other, name)

  spec gates = whole.circuit.gates
  spec gate = whole.parts[name].gate
  spec apart = range_list(0, gates.size).map(top => agree_beneath(gates, one, other, top))
  prove circuit.is_closed(gates, apart) and apart[gate]
  circuit_decides(whole, one, name)
  circuit_decides(whole, other, name)
  health.extremes_decide(gates, one, one.map(it => it is :down), one.map(it => it is not :up), gate)
  health.extremes_decide(
    gates,
    other,
    other.map(it => it is :down),
    other.map(it => it is not :up),
    gate,
  )
  circuit.others_never_matter(
    gates,
    apart,
    one.map(it => it is :down),
    other.map(it => it is :down),
    gates.size,
  )
}

spec fn agree_beneath(gates: [Gate], one: [Status], other: [Status], top: Int) -> Bool {
  every at in 0..gates.size {
    if circuit.rests_on(gates, top, at) { one.get(at) == other.get(at) }
  }
}

// Taking more components down never makes another one healthier.
pub proof fn more_down_never_helps(whole: Estate, statuses: [Status], worse: [Status], name: Name) {
  require whole.has_statuses(statuses), whole.has_statuses(worse), whole.parts.has(name)
  require every at in 0..statuses.size { worse[at] == statuses[at] or worse[at] is :down }
  claim if whole.surely_works(worse, name) { whole.surely_works(statuses, name) }
  claim if whole.surely_fails(statuses, name) { whole.surely_fails(worse, name) }

  circuit_decides(whole, statuses, name)
  circuit_decides(whole, worse, name)
  health.more_down_never_helps(whole.circuit.gates, statuses, worse, whole.parts[name].gate)
}

spec fn not_working(whole: Estate, off: [Bool]) -> [Name] {
  whole.parts.keys()
    .filter(name => not works(whole.circuit.gates, off, whole.parts.get(name)?.gate else 0))
}

proof fn circuit_outcome_could_be(whole: Estate, statuses: [Status], off: [Bool]) {
  require whole.has_statuses(statuses), is_possible(statuses, off)
  claim any down: List<Name> {
    whole.could_be(statuses, down) and every name, part in whole.parts {
      down.has(name) != works(whole.circuit.gates, off, part.gate)
    }
  }

  spec gates = whole.circuit.gates
  spec down = not_working(whole, off)
  spec scene = Scene { working: outcome(gates, off, gates.size), down }
  circuit.outcome_is_settled(gates, off, gates.size)
  prove every name, part in whole.parts { down.has(name) != scene.is_on(part.gate) }
  prove every count in 0..gates.size { fits(gates, whole.parts, scene, count) }
  prove every name, part in whole.parts {
    passes(gates[part.gate], scene.working) == is_supported(whole.model, name, down)
  }
}

// Whether `off` has the gates of the components that are in `down` and aren't known to be up.
spec fn switches_off(whole: Estate, statuses: [Status], down: [Name], off: [Bool]) -> Bool {
  is_possible(statuses, off) and every name, part in whole.parts {
    if statuses.get(part.gate) == :unknown { off.get(part.gate) == down.has(name) }
  }
}

proof fn circuit_has_outcome(whole: Estate, statuses: [Status], down: [Name]) {
  require whole.has_statuses(statuses), whole.could_be(statuses, down)
  claim any off: List<Bool> {
    is_possible(statuses, off) and every name, part in whole.parts {
      down.has(name) != works(whole.circuit.gates, off, part.gate)
    }
  }

  spec off = range_list(0, statuses.size).map(at => {
    statuses.get(at) != :up and any name, part in whole.parts { part.gate == at and down.has(name) }
  })

  gate_by_gate(whole, statuses, down, off, statuses.size)
}

proof fn gate_by_gate(whole: Estate, statuses: [Status], down: [Name], off: [Bool], count: Int) {
  require whole.has_statuses(statuses), whole.could_be(statuses, down)
  require switches_off(whole, statuses, down, off), 0 <= count <= statuses.size
  claim every name, part in whole.parts {
    if part.gate < count { down.has(name) != works(whole.circuit.gates, off, part.gate) }
  }

  if count > 0 {
    gate_by_gate(whole, statuses, down, off, count - 1)
    spec gates = whole.circuit.gates
    spec scene = Scene { working: outcome(gates, off, gates.size), down }
    circuit.outcome_is_settled(gates, off, gates.size)
    prove fits(gates, whole.parts, scene, count - 1)
  }
}
