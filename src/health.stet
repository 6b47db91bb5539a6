// Health, when some machines' states aren't known.
import json { Json }
import ./circuit { works, Circuit, Gate }
import ./reports { Status }

// These are in the order that an operator should see them.
pub type Health = down | unknown | healthy
pub Health is Json

// Whether `off` is one of the ways that the unknowns could turn out.
pub spec fn is_possible(statuses: [Status], off: [Bool]) -> Bool {
  off.size == statuses.size and every at in 0..off.size {
    (if statuses[at] is :up { not off[at] }) and (if statuses[at] is :down { off[at] })
  }
}

pub spec fn surely_works(gates: [Gate], statuses: [Status], at: Int) -> Bool {
  every off: List<Bool> {
    if is_possible(statuses, off) { works(gates, off, at) }
  }
}

pub spec fn surely_fails(gates: [Gate], statuses: [Status], at: Int) -> Bool {
  every off: List<Bool> {
    if is_possible(statuses, off) { not works(gates, off, at) }
  }
}

// Which gates are off if every unknown machine is up.
pub fn best_case(statuses: [Status]) -> List<Bool> { statuses.map(status => status is :down) }

// Which gates are off if every unknown machine is down.
pub fn worst_case(statuses: [Status]) -> List<Bool> { statuses.map(status => status is not :up) }

// Returns each gate's health. A gate that isn't a machine has the status `up`, unless it's been
// taken down for maintenance.
pub fn assess(wiring: Circuit, statuses: [Status]) -> List<Health> {
  require statuses.size == wiring.gates.size
  claim result.size == statuses.size
  claim every at in 0..result.size {
    (result[at] is :healthy) == surely_works(wiring.gates, statuses, at)
      and (result[at] is :down) == surely_fails(wiring.gates, statuses, at)
  }

  at_worst = wiring.evaluate(worst_case(statuses))
  at_best = wiring.evaluate(best_case(statuses))
  prove every at in 0..statuses.size {
    at_worst[at] == surely_works(wiring.gates, statuses, at)
      and at_best[at] != surely_fails(wiring.gates, statuses, at)
      and (if at_worst[at] { at_best[at] })
  } by {
    extremes_decide(wiring.gates, statuses, best_case(statuses), worst_case(statuses), at)
  }

  List.filled_by(statuses.size, at => {
    if at_worst[at] { Health.healthy } else if at_best[at] { :unknown } else { :down }
  })
}

// The two extreme cases stand for all the others.
pub proof fn extremes_decide(
  gates: [Gate],
  statuses: [Status],
  best: List<Bool>,
  worst: List<Bool>,
  at: Int,
) {
  require best.size == statuses.size, every i in 0..best.size { best[i] == (statuses[i] is :down) }
  require worst.size == statuses.size,
    every i in 0..worst.size { worst[i] == (statuses[i] is not :up) }
  claim surely_works(gates, statuses, at) == works(gates, worst, at)
  claim surely_fails(gates, statuses, at) != works(gates, best, at)
  claim if works(gates, worst, at) { works(gates, best, at) }

  // Both extremes can really happen, and every other outcome lies between them.
  prove is_possible(statuses, best) and is_possible(statuses, worst)
  prove every off: List<Bool> {
    if is_possible(statuses, off) {
      (if works(gates, worst, at) { works(gates, off, at) })
        and (if works(gates, off, at) { works(gates, best, at) })
    }
  } by {
    if is_possible(statuses, off) {
      circuit.failures_never_help(gates, off, worst, gates.size)
      circuit.failures_never_help(gates, best, off, gates.size)
    }
  }
}

// Taking a gate down doesn't change the health of those that don't rest on it.
pub proof fn stays_apart(gates: [Gate], statuses: [Status], apart: [Bool], stopped: Int, at: Int) {
  require statuses.size == gates.size, circuit.is_closed(gates, apart)
  require apart.get(stopped) == false, apart.get(at) == true

  spec after = statuses.with_item_at(stopped, :down)
  claim surely_works(gates, after, at) == surely_works(gates, statuses, at)
  claim surely_fails(gates, after, at) == surely_fails(gates, statuses, at)

  extremes_decide(gates, statuses, best_case(statuses), worst_case(statuses), at)
  extremes_decide(gates, after, best_case(after), worst_case(after), at)
  circuit.others_never_matter(gates, apart, best_case(statuses), best_case(after), gates.size)
  circuit.others_never_matter(gates, apart, worst_case(statuses), worst_case(after), gates.size)
}

pub proof fn more_down_never_helps(gates: [Gate], statuses: [Status], worse: [Status], at: Int) {
  require worse.size == statuses.size
  require every i in 0..statuses.size { worse[i] == statuses[i] or worse[i] is :down }
  claim if surely_works(gates, worse, at) { surely_works(gates, statuses, at) }
  claim if surely_fails(gates, statuses, at) { surely_fails(gates, worse, at) }

  spec best = statuses.map(it => it is :down)
  spec worst = statuses.map(it => it is not :up)
  spec new_best = worse.map(it => it is :down)
  spec new_worst = worse.map(it => it is not :up)
  extremes_decide(gates, statuses, best, worst, at)
  extremes_decide(gates, worse, new_best, new_worst, at)
  circuit.failures_never_help(gates, best, new_best, gates.size)
  circuit.failures_never_help(gates, worst, new_worst, gates.size)
}
