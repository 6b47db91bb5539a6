// The form that every health formula is compiled to. A gate works if it isn't switched off, and its
// working inputs weigh at least what it needs. A machine is a gate that needs nothing, and is
// switched off when it fails. It's one gate however many others use it.
import ./formula { Amount }

pub data Input { gate: Size, weight: Amount }
pub data Gate { needed: Amount, inputs: List<Input> }

pub type Circuit { pub readonly gates: List<Gate> = [] }
  claim is_ordered(@gates)

pub spec fn is_ordered(gates: [Gate]) -> Bool {
  every at in 0..gates.size {
    every input in gates[at].inputs { input.gate < at }
  }
}

// What it means for a gate to work. The claims about health go by the model's own formulas, and
// `estate.circuit_decides` shows that the gates agree with those.
pub spec fn works(gates: [Gate], off: [Bool], at: Int) -> Bool {
  outcome(gates, off, gates.size).get(at) == true
}

// Whether each of the first `count` gates works.
pub spec fn outcome(gates: [Gate], off: [Bool], count: Int) -> [Bool] {
  claim if 0 <= count <= gates.size { result.size == count }

  last = gates.get(count - 1) else return []
  earlier = outcome(gates, off, count - 1)
  earlier + [off.get(count - 1) != true and weight_of(last.inputs, earlier) >= last.needed]
}

pub spec fn weight_of(inputs: [Input], working: [Bool]) -> Int {
  inputs.sum(input => if working.get(input.gate) == true { input.weight } else { 0 })
}

pub fn Circuit.new() -> Circuit { Circuit {} }

// Adds a gate, and returns its position.
pub fn Circuit.add(edit self, take gate: Gate) -> Size {
  require gate.inputs.all(input => input.gate < @gates.size)

  @gates.push(gate)
  @gates.size - 1
}

pub fn Gate.support(self, working: [Bool]) -> Int {
  claim result == weight_of(@inputs, working)

  @inputs.sum(input => if working[input.gate] { input.weight } else { 0 })
}

// Returns whether each gate works.
pub fn Circuit.evaluate(self, off: [Bool]) -> List<Bool> {
  require off.size == @gates.size
  claim result == outcome(@gates, off, @gates.size)

  var working = List<Bool>()
  for at, gate in @gates {
    working.push(not off[at] and gate.support(working) >= gate.needed)
  }

  working
}

// Returns `top` and the gates that it rests on, each once.
pub fn Circuit.beneath(self, top: Size) -> List<Size> {
  claim result.has(top)
  claim every at in result { at < @gates.size and has_inputs(@gates[at], result) }

  var found: List<Size> = [top], seen = Set<Size>(), next = 0
  while found.get(next) is some(at) {
    invariant 0 <= next <= found.size, found.has(top), every gate in seen { found.has(gate) }

    // The gates before `next` have been visited, so their inputs have been found.
    invariant every i in 0..next {
      found[i] < @gates.size and has_inputs(@gates[found[i]], found)
    }

    next += 1
    for done, input in @gates[at].inputs {
      invariant every earlier in @gates[at].inputs[..done] { found.has(earlier.gate) }

      if seen.add(input.gate) { found.push(input.gate) }
    }
  }

  found
}

pub spec fn has_inputs(gate: Gate, found: [Size]) -> Bool {
  every input in gate.inputs { found.has(input.gate) }
}

// Whether `top` is `bottom`, or a chain of inputs leads from it to there.
pub spec fn rests_on(gates: [Gate], top: Int, bottom: Int) -> Bool {
  decreases max(top, 0)

  gate = gates.get(top) else return false
  top == bottom
    or any input in gate.inputs { input.gate < top and rests_on(gates, input.gate, bottom) }
}

// Returns whether each gate is `bottom` or rests on it.
pub fn Circuit.above(self, bottom: Size) -> List<Bool> {
  claim result.size == @gates.size
  claim every at, gate in @gates {
    result[at] == (at == bottom or any input in gate.inputs { result[input.gate] })
  }

  claim every at in 0..@gates.size { result[at] == rests_on(@gates, at, bottom) }

  var is_above = List<Bool>()
  for at, gate in @gates {
    is_above.push(at == bottom or gate.inputs.any(input => is_above[input.gate]))
  }

  is_above
}

// Switching more gates off never makes one work.
pub proof fn failures_never_help(gates: [Gate], fewer: [Bool], more: [Bool], count: Int) {
  require fewer.size == more.size,
    every i in 0..fewer.size {
      if fewer[i] { more[i] }
    }

  require 0 <= count <= gates.size
  claim every at in 0..count {
    if outcome(gates, more, count)[at] { outcome(gates, fewer, count)[at] }
  }

  if count > 0 { failures_never_help(gates, fewer, more, count - 1) }
}

// A gate's inputs come before it, so the gates after it don't change its weight.
pub proof fn outcome_is_settled(gates: [Gate], off: [Bool], count: Int) {
  require is_ordered(gates), off.size == gates.size, 0 <= count <= gates.size
  claim every i in 0..count {
    outcome(gates, off, count)[i]
      == (not off[i] and weight_of(gates[i].inputs, outcome(gates, off, count)) >= gates[i].needed)
  }

  if count > 0 { outcome_is_settled(gates, off, count - 1) }
}

// Whether the gates that are `apart` have no inputs but each other.
pub spec fn is_closed(gates: [Gate], apart: [Bool]) -> Bool {
  apart.size == gates.size and every at, gate in gates {
    if apart[at] {
      every input in gate.inputs { apart.get(input.gate) == true }
    }
  }
}

// Such gates don't depend on which of the others are off.
pub proof fn others_never_matter(
  gates: [Gate],
  apart: [Bool],
  one: [Bool],
  other: [Bool],
  count: Int,
) {
  require is_closed(gates, apart), 0 <= count <= gates.size
  require every at in 0..gates.size {
    if apart[at] { one.get(at) == other.get(at) }
  }

  claim every at in 0..count {
    if apart[at] {
      outcome(gates, one, count)[at] == outcome(gates, other, count)[at]
    }
  }

  if count > 0 { others_never_matter(gates, apart, one, other, count - 1) }
}
