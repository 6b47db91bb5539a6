// Refuses redundancy that isn't real. A count of machines has each machine once, however it's
// reached, but two groups on one machine would count that machine twice.
import ./estate { Estate, WiredCondition }
import ./formula { Condition }
import ./meaning { has_condition, is_reached }
import ./model { Problem }
import ./names { Name }

// Writers wait while this check runs, so it looks at no more inputs than this.
const max_work = 5_000_000

// Whether no count or capacity has two members that depend on one machine. "All of" and "any of"
// don't add anything up, and two machines have nothing in common.
pub spec fn counts_once(whole: Estate) -> Bool {
  opaque
  every name, _ in whole.parts {
    every condition: Condition {
      if has_condition(whole.model, name, condition)
          and condition.need is not :everything | :count(1) {
        every one: Name {
          every other: Name {
            if is_reached(whole.model, name, condition.routes, one, [])
                and is_reached(whole.model, name, condition.routes, other, []) {
              one == other or are_separate(whole, one, other)
            }
          }
        }
      }
    }
  }
}

spec fn are_separate(whole: Estate, one: Name, other: Name) -> Bool {
  opaque
  (whole.parts.get(one)?.kind == :machine and whole.parts.get(other)?.kind == :machine)
    or every machine, part in whole.parts {
      if part.kind is :machine {
        whole.is_independent(one, machine) or whole.is_independent(other, machine)
      }
    }
}

spec fn are_all_separate(whole: Estate, members: [Name]) -> Bool {
  every one in members {
    every other in members { one == other or are_separate(whole, one, other) }
  }
}

spec fn is_checked(whole: Estate, wired: WiredCondition) -> Bool {
  wired.condition.need is :everything | :count(1) or are_all_separate(whole, wired.members)
}

pub fn check_counts(whole: Estate) fails Problem {
  claim if succeeds { counts_once(whole) }

  var checked = Set<List<Name>>(), work = 0
  for name, part in whole.parts {
    invariant every members in checked { are_all_separate(whole, members) }
    invariant every other, its in whole.parts {
      _rest.has(other) or every wired in its.conditions { is_checked(whole, wired) }
    }

    for done, wired in part.conditions {
      invariant every members in checked { are_all_separate(whole, members) }
      invariant every earlier in part.conditions[..done] { is_checked(whole, earlier) }

      if wired.condition.need is :everything | :count(1) { continue }
      if wired.members.all(member => whole.part(member).kind is :machine) { continue }
      if checked.add(wired.members) { check_count(whole, name, wired, edit work) }
    }
  }
}

fn check_count(whole: Estate, name: Name, wired: WiredCondition, edit work: Int) {
  claim if succeeds { are_all_separate(whole, wired.members) }

  var counted_by = Map<Size, Str>()
  for done, member in wired.members {
    invariant every earlier in wired.members[..done] {
      every gate, machine in whole.machines {
        counted_by.get(gate) == earlier[..] or whole.is_independent(earlier, machine)
      }
    }

    gates = whole.gates_beneath(member)
    spec before = counted_by
    for seen, gate in gates {
      invariant every at, other in before { counted_by.get(at) == other }
      invariant every at in gates[..seen] {
        if whole.machines.has(at) { counted_by.get(at) == member[..] }
      }

      work += whole.circuit.gates[gate].inputs.size
      machine = whole.machines.get(gate) else continue
      if counted_by.get(gate) is some(other) {
        fail model.component_problem(
          name,
          "'{wired.condition.text}' would count {machine} twice, as {other} and as {member}: "
            + "continue the route to the machines that should be counted",
        )
      }

      counted_by[gate] = member
    }

    if work > max_work {
      fail model.component_problem(name, "the model counts too many large groups: count machines")
    }
  }
}
