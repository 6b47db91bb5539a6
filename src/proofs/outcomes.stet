// The outcomes of the circuit are the same as those of the model.
part of estate

spec fn not_working(whole: Estate, off: [Bool]) -> [Name] {
  whole.parts.keys()
    .filter(name => not works(whole.circuit.gates, off, whole.parts.get(name)?.gate else 0))
}

proof fn circuit_outcome_could_be(whole: Estate, statuses: [Status], off: [Bool]) {
  require whole.has_statuses(statuses), is_possible(statuses, off)
  claim any down: List<Name> {
    whole.could_be(statuses, down) and every name, part in whole.parts {
      down.has(name) != works(whole.circuit.gates, off, part.gate)
    }
  }

  spec gates = whole.circuit.gates
  spec down = not_working(whole, off)
  spec scene = Scene { working: outcome(gates, off, gates.size), down }
  circuit.outcome_is_settled(gates, off, gates.size)
  prove every name, part in whole.parts { down.has(name) != scene.is_on(part.gate) }
  prove every count in 0..gates.size { fits(gates, whole.parts, scene, count) }
  prove every name, part in whole.parts {
    passes(gates[part.gate], scene.working) == is_supported(whole.model, name, down)
  }
}

// Whether `off` has the gates of the components that are in `down` and aren't known to be up.
spec fn switches_off(whole: Estate, statuses: [Status], down: [Name], off: [Bool]) -> Bool {
  is_possible(statuses, off) and every name, part in whole.parts {
    if statuses.get(part.gate) == :unknown { off.get(part.gate) == down.has(name) }
  }
}

proof fn circuit_has_outcome(whole: Estate, statuses: [Status], down: [Name]) {
  require whole.has_statuses(statuses), whole.could_be(statuses, down)
  claim any off: List<Bool> {
    is_possible(statuses, off) and every name, part in whole.parts {
      down.has(name) != works(whole.circuit.gates, off, part.gate)
    }
  }

  spec off = range_list(0, statuses.size).map(at => {
    statuses.get(at) != :up and any name, part in whole.parts { part.gate == at and down.has(name) }
  })

  gate_by_gate(whole, statuses, down, off, statuses.size)
}

proof fn gate_by_gate(whole: Estate, statuses: [Status], down: [Name], off: [Bool], count: Int) {
  require whole.has_statuses(statuses), whole.could_be(statuses, down)
  require switches_off(whole, statuses, down, off), 0 <= count <= statuses.size
  claim every name, part in whole.parts {
    if part.gate < count { down.has(name) != works(whole.circuit.gates, off, part.gate) }
  }

  if count > 0 {
    gate_by_gate(whole, statuses, down, off, count - 1)
    spec gates = whole.circuit.gates
    spec scene = Scene { working: outcome(gates, off, gates.size), down }
    circuit.outcome_is_settled(gates, off, gates.size)
    prove fits(gates, whole.parts, scene, count - 1)
  }
}
