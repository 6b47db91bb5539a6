// Goes through a circuit once for 64 cases. 500 windows make 1,000 moments to look at, and a pass
// for each would keep other writers waiting for too long.
import ./circuit { outcome, rests_on, weight_of, Circuit, Gate, Input }

pub const max_cases = 64

// A set of cases, with a bit for each.
pub type Cases = u64

pub const no_case: Cases = 0
pub const every_case: Cases = ~no_case

pub fn has(cases: Cases, case: Int) -> Bool { 0 <= case < max_cases and (cases >> case) & 1 == 1 }

pub fn only(case: Int) -> Cases {
  require 0 <= case < max_cases
  claim every other in 0..64 { has(result, other) == (other == case) }

  u64(1) << case
}

// One case's answer for each gate.
pub spec fn in_case(by_gate: [Cases], case: Int) -> [Bool] {
  by_gate.map(cases => has(cases, case))
}

// Adds some cases to each of `gates`. `marks` has an item for every gate.
pub fn mark(edit marks: List<Cases>, gates: [Size], cases: Cases) {
  claim marks.size == (old marks).size
  claim every at in 0..marks.size {
    every case in 0..64 {
      has(marks[at], case) == (has((old marks)[at], case) or (gates.has(at) and has(cases, case)))
    }
  }

  for gate in gates { marks[gate] |= cases }
}

// Returns the cases in which each gate works, given those in which it's switched off.
pub fn evaluate(wiring: Circuit, off: [Cases]) -> List<Cases> {
  claim result.size == wiring.gates.size
  claim every case in 0..64 {
    in_case(result, case) == outcome(wiring.gates, in_case(off, case), wiring.gates.size)
  }

  var working = List<Cases>()
  for at, gate in wiring.gates { working.push(supported(gate, working) & ~off[at]) }

  working
}

spec fn is_supported(gate: Gate, working: [Cases], case: Int) -> Bool {
  weight_of(gate.inputs, in_case(working, case)) >= gate.needed
}

// The cases in which a gate's working inputs weigh enough.
fn supported(gate: Gate, working: [Cases]) -> Cases {
  claim every case in 0..64 { has(result, case) == is_supported(gate, working, case) }

  (surely, possibly) = bounds(gate, working)
  if surely == possibly { return surely }

  var found = surely
  for case in 0..max_cases {
    invariant every other in 0..64 {
      has(found, other)
        == if other < case { is_supported(gate, working, other) } else { has(surely, other) }
    }

    if has(surely, case) or not has(possibly, case) { continue }
    weight = gate.inputs.sum(input => if has(working[input.gate], case) { input.weight } else { 0 })
    if weight >= gate.needed { found |= only(case) }
  }

  found
}

spec fn most_weight(inputs: [Input], working: [Cases]) -> Int {
  inputs.sum(input => if working.get(input.gate) != no_case { input.weight } else { 0 })
}

// Cases in which they surely do, and all in which they may. That settles most gates, including any
// that needs one of its inputs or all of them.
fn bounds(gate: Gate, working: [Cases]) -> (Cases, Cases) {
  claim every case in 0..64 {
    (if has(result.0, case) { is_supported(gate, working, case) })
      and (if is_supported(gate, working, case) { has(result.1, case) })
  }

  always =
    gate.inputs.sum(input => if working[input.gate] == every_case { input.weight } else { 0 })
  if always >= gate.needed { return (every_case, every_case) }
  ever = gate.inputs.sum(input => if working[input.gate] != no_case { input.weight } else { 0 })
  if ever < gate.needed { return (no_case, no_case) }

  var one_is_enough = no_case, all_work = every_case, vital_work = every_case
  for done, input in gate.inputs {
    invariant every case in 0..64 {
      weight = weight_of(gate.inputs[..done], in_case(working, case))
      missing = most_weight(gate.inputs[..done], working) - weight
      weight >= 0
        and missing >= 0
        and (if has(one_is_enough, case) { weight >= gate.needed })
        and (if has(all_work, case) { missing == 0 })
        and (if not has(vital_work, case) { ever - missing < gate.needed })
    }

    cases = working[input.gate]
    if cases == no_case { continue }
    all_work &= cases
    if input.weight >= gate.needed { one_is_enough |= cases }
    if ever - input.weight < gate.needed { vital_work &= cases }
  }

  (one_is_enough | all_work, vital_work)
}

pub spec fn rests_on_marked(gates: [Gate], marks: [Cases], top: Int, case: Int) -> Bool {
  any bottom, cases in marks { has(cases, case) and rests_on(gates, top, bottom) }
}

// Returns the cases in which each gate is marked, or rests on one that is.
pub fn above(wiring: Circuit, marks: [Cases]) -> List<Cases> {
  require marks.size == wiring.gates.size
  claim result.size == wiring.gates.size
  claim every top in 0..result.size {
    every case in 0..64 {
      has(result[top], case) == rests_on_marked(wiring.gates, marks, top, case)
    }
  }

  var found = List<Cases>()
  for at, gate in wiring.gates { found.push(marks[at] | of_any_input(gate, found)) }

  found
}

fn of_any_input(gate: Gate, by_gate: [Cases]) -> Cases {
  claim every case in 0..64 {
    has(result, case) == any input in gate.inputs { has(by_gate[input.gate], case) }
  }

  var cases = no_case
  for input in gate.inputs { cases |= by_gate[input.gate] }

  cases
}
