// The health of every component at one moment.
import ./estate { Estate }
import ./health { Health }
import ./model { Kind }
import ./names { Name }
import ./reports { Status }

// Both lists have an item for each gate.
pub type Situation {
  pub readonly estate: Estate,
  pub readonly statuses: List<Status>,
  pub readonly health: List<Health>,
}

pub fn observe(take whole: Estate, status_of: fn(Str) -> Status) -> Situation {
  var statuses = List.filled(whole.circuit.gates.size, Status.up)
  for gate, name in whole.machines { statuses[gate] = status_of(name) }

  assessed = health.assess(whole.circuit, statuses)
  Situation { estate: whole, statuses, health: assessed }
}

pub fn Situation.health_of(self, name: Str) -> Health { @health[@estate.part(name).gate] }

// The components of one kind, in order of name.
pub fn Situation.names_of(self, kind: Kind) -> List<Name> {
  @estate.parts
    .filter_map((name, part) => if part.kind == kind { copy name } else { none })
    .sorted()
}
