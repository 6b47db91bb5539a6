part of cascade

// The weight that a list of inputs, or of users, gives to one gate.
spec fn weight_on(inputs: [Input], gate: Int) -> Int {
  inputs.sum(input => if input.gate == gate { input.weight } else { 0 })
}

spec fn loss(lost: Map<Size, Int>, gate: Size) -> Int { lost.get(gate) else 0 }

// Whether `users` has the inputs of the first `count` gates, turned around.
spec fn are_users(gates: [Gate], users: [List<Input>], count: Int) -> Bool {
  users.size == gates.size and every used in 0..gates.size {
    every user in 0..gates.size {
      weight_on(users[used], user)
        == if user < count { weight_on(gates[user].inputs, used) } else { 0 }
    }
  }
}

spec fn is_added(before: [List<Input>], after: [List<Input>], user: Int, inputs: [Input]) -> Bool {
  after.size == before.size and every used in 0..after.size {
    every other in 0..after.size {
      weight_on(after[used], other)
        == weight_on(before[used], other) + if other == user { weight_on(inputs, used) } else { 0 }
    }
  }
}

spec fn is_within(fewer: [Bool], more: [Bool]) -> Bool {
  fewer.size <= more.size and every i in 0..fewer.size {
    if fewer[i] { more[i] }
  }
}

proof fn less_weighs_less(gates: [Gate], fewer: [Bool], more: [Bool]) {
  require is_within(fewer, more)
  claim every i in 0..gates.size {
    weight_of(gates[i].inputs, fewer) <= weight_of(gates[i].inputs, more)
  }
}

proof fn losing_one(gates: [Gate], working: [Bool], at: Int) {
  require 0 <= at < working.size, working[at]
  claim every i in 0..gates.size {
    weight_of(gates[i].inputs, working.with_item_at(at, false))
      == weight_of(gates[i].inputs, working) - weight_on(gates[i].inputs, at)
  }
}

// If each of some gates is on and has enough weight from the others, they all work.
proof fn supported_gates_work(gates: [Gate], off: [Bool], standing: [Bool], count: Int) {
  require is_ordered(gates), off.size == gates.size, standing.size == gates.size
  require 0 <= count <= gates.size
  require every i in 0..gates.size {
    if standing[i] {
      not off[i] and weight_of(gates[i].inputs, standing) >= gates[i].needed
    }
  }

  claim every i in 0..count {
    if standing[i] { outcome(gates, off, count)[i] }
  }

  if count > 0 { supported_gates_work(gates, off, standing, count - 1) }
}
