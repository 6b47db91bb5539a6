// The failed part of a circuit, in which gates that fail for the same reasons are one gate.
//
// A dead switch can take down thousands of groups, and thousands of services above them. Here they
// come to a few gates, so the outage is explained once. What's beneath a gate here doesn't depend
// on the rest of the circuit, so a part of the model gives the same causes as the whole.
import ./circuit { Circuit, Gate, Input }

// In `circuit`, a gate that needs nothing is one that was switched off, and those keep their order.
// Any other needs what its working inputs don't give it, since they work with any set of the
// failures.
pub type Outage {
  pub readonly circuit: Circuit,
  pub readonly positions: List<Size?>,    // for each gate of the whole circuit, unless it works
  pub readonly origins: Map<Size, Size>,  // where each failure is in the whole circuit
}

// `working` is the circuit's evaluation with `off`.
pub fn Outage.new(wiring: Circuit, off: [Bool], working: [Bool]) -> Outage {
  var failed = Circuit(), positions = List<Size?>.filled(wiring.gates.size, none)
  var origins = Map<Size, Size>(), known = Map<Gate, Size>()
  for at, gate in wiring.gates {
    if working[at] { continue }

    // A group that's down for maintenance is a failure too, whatever its inputs do.
    if off[at] {
      failure = failed.add(Gate { needed: 0, inputs: [] })
      origins[failure] = at
      positions[at] = failure
      continue
    }

    rest = failed_part(gate, working, positions)
    positions[at] = if rest.inputs is [only] and only.weight == rest.needed {
      only.gate
    } else {
      known.get_or_insert_by(rest, () => failed.add(rest))
    }
  }

  Outage { circuit: failed, positions, origins }
}

// What a gate still needs of its failed inputs. They're in order, each is there once, and none
// weighs more than is needed, so that gates which differ only in such ways are equal.
fn failed_part(gate: Gate, working: [Bool], positions: [Size?]) -> Gate {
  needed = gate.needed - gate.support(working)
  var weights = Map<Size, Int>()
  for input in gate.inputs {
    if positions[input.gate] is some(at) { weights.get_or_insert(at, 0) += input.weight }
  }

  inputs = weights.map((at, weight) => Input { gate: at, weight: min(weight, needed) })
  Gate { needed, inputs: inputs.sorted_by(input => input.gate) }
}
