// Which failures are responsible for a gate that doesn't work.
//
// A failure is responsible if it can tip the balance: the gate would survive some set of the other
// failures, but not that set and this one together. Deciding that is NP-hard, so it's only done
// exactly for a small incident. In any incident, the causes begin with responsible failures that
// explain it, but in a large one the rest may include too many.
import ./circuit { Circuit, Gate, Input }
import ./incident { explain }
import ./outage { Outage }

// The most gates and inputs to evaluate, over all the sets of failures that are tried.
const max_work = 1 << 18

// `top` is a gate of the outage. Returns gates of the whole circuit that are switched off: first
// those that explain the failure, and then the others.
pub fn of_failure(failures: Outage, top: Size) -> List<Size> {
  failed = failures.circuit.beneath(top).sorted()
  var found = explain(failures.circuit, failed) else return []
  if not found.others.is_empty() and exactly_responsible(failures.circuit, failed) is some(exact) {
    found.others.retain(gate => exact.has(gate))
  }

  (found.first + found.others).map(gate => failures.origins[gate])
}

// Returns none if the incident is too large.
fn exactly_responsible(wiring: Circuit, failed: [Size]) -> List<Size>? {
  suspects = failed.filter(gate => wiring.gates[gate].needed == 0)
  if suspects.size > 18 { return none }
  size = failed.sum(gate => 1 + wiring.gates[gate].inputs.size)
  if size << suspects.size > max_work { return none }

  (incident, positions) = extract(wiring, failed)
  switches = suspects.map(gate => positions[gate])
  survives = List.filled_by(1 << suspects.size, set => survives_set(incident, switches, set))
  var responsible = List<Size>()
  for bit, suspect in suspects {
    if can_tip(survives, 1 << bit) { responsible.push(suspect) }
  }

  responsible
}

// Returns a circuit of just these gates, and where each is in it.
fn extract(wiring: Circuit, failed: [Size]) -> (Circuit, Map<Size, Size>) {
  var incident = Circuit(), positions = Map<Size, Size>()
  for at in failed {
    gate = wiring.gates[at]
    inputs = gate.inputs.map(input => Input { gate: positions[input.gate], weight: input.weight })
    positions[at] = incident.add(Gate { needed: gate.needed, inputs })
  }

  (incident, positions)
}

// `set` has a bit for each of the switches.
fn survives_set(incident: Circuit, switches: [Size], set: Int) -> Bool {
  var off = List.filled(incident.gates.size, false)
  for bit, gate in switches { off[gate] = (set >> bit) & 1 == 1 }

  incident.evaluate(off)[off.size - 1]
}

fn can_tip(survives: [Bool], failure: Int) -> Bool {
  for set, is_survived in survives {
    if is_survived and not survives[set | failure] { return true }
  }

  false
}
