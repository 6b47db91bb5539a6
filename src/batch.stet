// Goes through a circuit once for 64 cases. 500 windows make 1,000 moments to look at, and a pass
// for each would keep other writers waiting for too long.
import ./circuit { Circuit, Gate }

pub const max_cases = 64

// A set of cases, with a bit for each.
pub type Cases = u64

pub const no_case: Cases = 0
pub const every_case: Cases = ~no_case

pub fn has(cases: Cases, case: Int) -> Bool { 0 <= case < max_cases and (cases >> case) & 1 == 1 }

pub fn only(case: Int) -> Cases { u64(1) << case }

// Adds some cases to each of `gates`. `marks` has an item for every gate.
pub fn mark(edit marks: List<Cases>, gates: [Size], cases: Cases) {
  for gate in gates { marks[gate] |= cases }
}

// Returns the cases in which each gate works, given those in which it's switched off.
pub fn evaluate(wiring: Circuit, off: [Cases]) -> List<Cases> {
  var working = List<Cases>()
  for at, gate in wiring.gates { working.push(supported(gate, working) & ~off[at]) }

  working
}

// The cases in which a gate's working inputs weigh enough.
fn supported(gate: Gate, working: [Cases]) -> Cases {
  (surely, possibly) = bounds(gate, working)
  if surely == possibly { return surely }

  var found = surely
  for case in 0..max_cases {
    if has(surely, case) or not has(possibly, case) { continue }
    weight = gate.inputs.sum(input => if has(working[input.gate], case) { input.weight } else { 0 })
    if weight >= gate.needed { found |= only(case) }
  }

  found
}

// Cases in which they surely do, and all in which they may. That settles most gates, including any
// that needs one of its inputs or all of them.
fn bounds(gate: Gate, working: [Cases]) -> (Cases, Cases) {
  always =
    gate.inputs.sum(input => if working[input.gate] == every_case { input.weight } else { 0 })
  if always >= gate.needed { return (every_case, every_case) }
  ever = gate.inputs.sum(input => if working[input.gate] != no_case { input.weight } else { 0 })
  if ever < gate.needed { return (no_case, no_case) }

  var one_is_enough = no_case, all_work = every_case, vital_work = every_case
  for input in gate.inputs {
    cases = working[input.gate]
    if cases == no_case { continue }
    all_work &= cases
    if input.weight >= gate.needed { one_is_enough |= cases }
    if ever - input.weight < gate.needed { vital_work &= cases }
  }

  (one_is_enough | all_work, vital_work)
}

// Returns the cases in which each gate is marked, or rests on one that is.
pub fn above(wiring: Circuit, marks: [Cases]) -> List<Cases> {
  var found = List<Cases>()
  for at, gate in wiring.gates {
    var cases = marks[at]
    for input in gate.inputs { cases |= found[input.gate] }
    found.push(cases)
  }

  found
}
