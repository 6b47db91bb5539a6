// Refuses redundancy that isn't real. A count of machines has each machine once, however it's
// reached, but two groups on one machine would count that machine twice.
import ./estate { Estate, WiredCondition }
import ./model { Problem }
import ./names { Name }

// Writers wait while this check runs, so it looks at no more inputs than this.
const max_work = 5_000_000

pub fn check_counts(whole: Estate) fails Problem {
  var checked = Set<List<Name>>(), work = 0
  for name, part in whole.parts {
    for wired in part.conditions {
      if wired.condition.need is :everything | :count(1) { continue }
      if wired.members.all(member => whole.part(member).kind is :machine) { continue }
      if checked.add(wired.members) { check_count(whole, name, wired, edit work) }
    }
  }
}

fn check_count(whole: Estate, name: Name, wired: WiredCondition, edit work: Int) {
  var counted_by = Map<Size, Str>()
  for member in wired.members {
    for gate in whole.circuit.beneath(whole.part(member).gate, _ => true) {
      work += whole.circuit.gates[gate].inputs.size
      machine = whole.machines.get(gate) else continue
      if counted_by.get(gate) is some(other) {
        fail model.component_problem(
          name,
          "'{wired.condition.text}' would count {machine} twice, as {other} and as {member}: "
            + "continue the route to the machines that should be counted",
        )
      }

      counted_by[gate] = member
    }

    if work > max_work {
      fail model.component_problem(name, "the model counts too many large groups: count machines")
    }
  }
}
