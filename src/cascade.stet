// What else fails if one more gate does. Evaluating the whole circuit again for each machine would
// take time for every pair of them, so this follows a failure upward only as far as it spreads.
import ./circuit { is_ordered, outcome, weight_of, works, Circuit, Gate, Input }

part proofs/cascade

pub type Cascade {
  pub readonly gates: [Gate],
  pub readonly off: List<Bool>,
  working: List<Bool>,
  spare: List<Int>,          // how much weight each gate could lose
  users: List<List<Input>>,  // for each gate, those that have it as an input
}
  claim is_ordered(@gates), @off.size == @gates.size, @spare.size == @gates.size
  claim @working == outcome(@gates, @off, @gates.size)
  claim every at in 0..@gates.size {
    @spare[at] == weight_of(@gates[at].inputs, @working) - @gates[at].needed
  }
  claim are_users(@gates, @users, @gates.size)

pub fn Cascade.new(wiring: Circuit, take off: List<Bool>) -> Cascade {
  require off.size == wiring.gates.size
  claim result.gates == wiring.gates, result.off == off

  working = wiring.evaluate(off)
  spare = wiring.gates.map(gate => gate.support(working) - gate.needed)
  Cascade { gates: wiring.gates, off, working, spare, users: users_of(wiring) }
}

fn users_of(wiring: Circuit) -> List<List<Input>> {
  claim are_users(wiring.gates, result, wiring.gates.size)

  var users = List.filled(wiring.gates.size, List<Input>())
  for user, gate in wiring.gates { add_user(edit users, user, gate.inputs) }

  users
}

fn add_user(edit users: List<List<Input>>, user: Size, inputs: [Input]) {
  claim is_added(old users, users, user, inputs)

  for at, input in inputs {
    invariant is_added(old users, users, user, inputs[..at])

    users[input.gate].push(Input { gate: user, weight: input.weight })
  }
}

// Returns the gates that work now, and wouldn't if `first` were switched off.
pub fn Cascade.falls_with(self, first: Size) -> Set<Size> {
  require first < @gates.size
  claim every at in 0..@gates.size {
    result.has(at)
      == (works(@gates, @off, at) and not works(@gates, @off.with_item_at(first, true), at))
  }

  // `after` is the true answer, and `standing` is which gates work and haven't fallen yet.
  spec new_off = @off.with_item_at(first, true)
  spec after = outcome(@gates, new_off, @gates.size)
  spec var standing = @working[..]
  proof circuit.failures_never_help(@gates, @off, new_off, @gates.size)
  proof circuit.outcome_is_settled(@gates, @off, @gates.size)
  proof circuit.outcome_is_settled(@gates, new_off, @gates.size)

  var fallen = Set<Size>(), lost = Map<Size, Int>(), pending: List<Size> = [first]
  while not pending.is_empty() {
    invariant every i in 0..@gates.size {
      standing[i] == (@working[i] and not fallen.has(i)) and (if fallen.has(i) { @working[i] })
    }

    invariant every i in 0..@gates.size {
      loss(lost, i) == weight_of(@gates[i].inputs, @working) - weight_of(@gates[i].inputs, standing)
    }

    // Nothing falls that shouldn't, and whatever should fall next is pending.
    invariant is_within(after, standing)
    invariant every gate in pending { gate < @gates.size and not after[gate] }
    invariant every i in 0..@gates.size {
      if standing[i] and (i == first or loss(lost, i) > @spare[i]) { pending.has(i) }
    }

    at = pending.pop() else panic("it isn't empty")
    if not @working[at] or not fallen.add(at) { continue }
    proof losing_one(@gates, standing, at)
    spec standing = standing.with_item_at(at, false)
    proof less_weighs_less(@gates, after, standing)

    add_losses(edit lost, @users[at])
    push_overloaded(edit pending, @users[at], lost, @spare)
  }

  proof supported_gates_work(@gates, new_off, standing, @gates.size)
  fallen
}

fn add_losses(edit lost: Map<Size, Int>, users: [Input]) {
  claim every i: Size { loss(lost, i) == loss(old lost, i) + weight_on(users, i) }

  for at, user in users {
    invariant every i: Size {
      loss(lost, i) == loss(old lost, i) + weight_on(users[..at], i)
    }

    lost.get_or_insert(user.gate, 0) += user.weight
  }
}

fn push_overloaded(edit pending: List<Size>, users: [Input], lost: Map<Size, Int>, spare: [Int]) {
  claim every gate in old pending { pending.has(gate) }
  claim every gate in pending {
    (old pending).has(gate) or (gate < spare.size and loss(lost, gate) > spare[gate])
  }

  claim every i in 0..spare.size {
    if weight_on(users, i) != 0 and loss(lost, i) > spare[i] { pending.has(i) }
  }

  for user in users {
    if lost[user.gate] > spare[user.gate] { pending.push(user.gate) }
  }
}
