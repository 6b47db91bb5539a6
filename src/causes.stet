// Which failures are responsible for a gate that doesn't work.
//
// A failure is responsible if it can tip the balance: the gate would survive some set of the other
// failures, but not that set and this one together. Deciding that is NP-hard, so it's only done
// exactly for a small incident. In any incident, the causes begin with responsible failures that
// explain it, but in a large one the rest may include too many.
import ./circuit { Circuit, Gate, Input }
import ./incident { explain }

// The most gates and inputs to evaluate, over all the sets of failures that are tried.
const max_work = 1 << 18

// Returns gates that are switched off: first those that explain the failure, and then the others.
// `working` is the circuit's evaluation with `off`.
pub fn of_failure(wiring: Circuit, off: [Bool], working: [Bool], top: Size) -> List<Size> {
  if working[top] { return [] }
  failed = wiring.beneath(top, gate => not working[gate]).sorted()
  found = explain(wiring, off, working, failed) else return []
  if found.others.is_empty() { return found.first }

  match exactly_responsible(wiring, off, working, failed) {
    some(responsible) => found.first + found.others.filter(gate => responsible.has(gate))
    none => found.first + found.others
  }
}

// Returns none if the incident is too large.
fn exactly_responsible(
  wiring: Circuit,
  off: [Bool],
  working: [Bool],
  failed: [Size],
) -> List<Size>? {
  suspects = failed.filter(gate => off[gate])
  if suspects.size > 18 { return none }
  size = failed.sum(gate => 1 + wiring.gates[gate].inputs.count(input => not working[input.gate]))
  if size << suspects.size > max_work { return none }

  (incident, positions) = extract(wiring, working, failed)
  switches = suspects.map(gate => positions[gate])
  survives = List.filled_by(1 << suspects.size, set => survives_set(incident, switches, set))
  var responsible = List<Size>()
  for bit, suspect in suspects {
    if can_tip(survives, 1 << bit) { responsible.push(suspect) }
  }

  responsible
}

// Returns a circuit of just the failed gates, and where each is in it. The others work with any set
// of the failures, so what they give is taken off what's needed.
fn extract(wiring: Circuit, working: [Bool], failed: [Size]) -> (Circuit, Map<Size, Size>) {
  var incident = Circuit(), positions = Map<Size, Size>()
  for at in failed {
    gate = wiring.gates[at]
    inputs = gate.inputs
      .filter(input => not working[input.gate])
      .map(input => Input { gate: positions[input.gate], weight: input.weight })

    // A group that's down for maintenance may have more than it needs.
    needed = max(gate.needed - gate.support(working), 0)
    positions[at] = incident.add(Gate { needed, inputs })
  }

  (incident, positions)
}

// `set` has a bit for each of the switches.
fn survives_set(incident: Circuit, switches: [Size], set: Int) -> Bool {
  var off = List.filled(incident.gates.size, false)
  for bit, gate in switches { off[gate] = (set >> bit) & 1 == 1 }

  incident.evaluate(off)[off.size - 1]
}

fn can_tip(survives: [Bool], failure: Int) -> Bool {
  for set, is_survived in survives {
    if is_survived and not survives[set | failure] { return true }
  }

  false
}
