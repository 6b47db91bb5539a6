// The health of every component at one moment.
import ./causes
import ./circuit { Circuit }
import ./estate { Estate }
import ./health { Health }
import ./model { Kind }
import ./names { Name }
import ./reports { Status }
import ./risks { Risks }

// One way for the unknowns to turn out.
data Case { off: List<Bool>, working: List<Bool> }

fn Case.new(wiring: Circuit, take off: List<Bool>) -> Case {
  Case { working: wiring.evaluate(off), off }
}

// The lists have an item for each gate.
pub type Situation {
  pub readonly estate: Estate,
  pub readonly statuses: List<Status>,
  pub readonly health: List<Health>,
  best: Case,
  worst: Case,
}

pub fn observe(take whole: Estate, status_of: fn(Str) -> Status) -> Situation {
  var statuses = List.filled(whole.circuit.gates.size, Status.up)
  for gate, name in whole.machines { statuses[gate] = status_of(name) }

  Situation(whole, statuses)
}

fn Situation.new(take whole: Estate, take statuses: List<Status>) -> Situation {
  assessed = health.assess(whole.circuit, statuses)
  best = Case(whole.circuit, health.best_case(statuses))
  worst = Case(whole.circuit, health.worst_case(statuses))
  Situation { estate: whole, statuses, health: assessed, best, worst }
}

// How things would be with a component down for maintenance. A group's members stay as they are,
// and still count by any route that doesn't go through it.
pub fn Situation.without(self, name: Str) -> Situation {
  var statuses = copy @statuses
  statuses[@estate.part(name).gate] = :down
  Situation(@estate, statuses)
}

pub fn Situation.health_of(self, name: Str) -> Health { @health[@estate.part(name).gate] }

// The components of one kind, in order of name.
pub fn Situation.names_of(self, kind: Kind) -> List<Name> {
  @estate.parts
    .filter_map((name, part) => if part.kind == kind { copy name } else { none })
    .sorted()
}

pub fn Situation.status_of(self, machine: Str) -> Status { @statuses[@estate.part(machine).gate] }

// The machines that keep a component from being healthy. An outage is explained by those that are
// known to be down, and doubt by those and the unknown ones together. Those that explain it are
// first.
pub fn Situation.causes(self, name: Str) -> List<Name> {
  top = @estate.part(name).gate
  case = if @health[top] is :down { @best } else { @worst }
  @machines_among(causes.of_failure(@estate.circuit, case.off, case.working, top))
}

// The machines that a component's formula depends on, directly or not, in order of name.
pub fn Situation.machines_beneath(self, name: Str) -> List<Name> {
  @machines_among(@estate.circuit.beneath(@estate.part(name).gate, _ => true).sorted())
}

// The services whose formulas depend on a component, including itself if it's one.
pub fn Situation.services_above(self, name: Str) -> List<Name> {
  is_above = @estate.circuit.above(@estate.part(name).gate)
  @names_of(:service).filter(service => is_above[@estate.part(service).gate])
}

fn Situation.machines_among(self, gates: [Size]) -> List<Name> {
  gates.filter_map(gate => copy @estate.machines.get(gate))
}

// The weight of a gate's inputs that surely work, and of those that may.
pub fn Situation.support(self, at: Size) -> (Int, Int) {
  gate = @estate.circuit.gates[at]
  (gate.support(@worst.working), gate.support(@best.working))
}

pub fn Situation.risks(self) -> Risks { Risks(@estate.circuit, @statuses) }

// What one more machine's failure would do, to the gates in `outages` for certain, and to those in
// `doubts` depending on the unknowns.
pub data Impact { outages: Set<Size>, doubts: Set<Size> }

pub fn Situation.impact(self, chances: Risks, machine: Str) -> Impact {
  gate = @estate.part(machine).gate
  outages = chances.outages(gate)
  Impact { doubts: chances.no_longer_healthy(gate).difference(outages), outages }
}
