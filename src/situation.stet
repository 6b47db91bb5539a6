// The health of every component at one moment.
import ./causes
import ./circuit { Circuit }
import ./estate { Estate }
import ./health { surely_fails, surely_works, Health }
import ./model { Kind }
import ./names { Name }
import ./outage { Outage }
import ./reports { Status }
import ./risks { Risks }

// One way for the unknowns to turn out.
data Case { off: List<Bool>, working: List<Bool> }

fn Case.new(wiring: Circuit, take off: List<Bool>) -> Case {
  Case { working: wiring.evaluate(off), off }
}

// The lists have an item for each gate.
pub type Situation {
  pub readonly estate: Estate,
  pub readonly statuses: List<Status>,
  pub readonly health: List<Health>,
  best: Case,
  worst: Case,
}
  claim @estate.has_statuses(@statuses), @health.size == @statuses.size
  claim every name, part in @estate.parts {
    @estate.has_health(@statuses, name, @health[part.gate])
  }

pub spec fn Situation.is_service(self, name: Name) -> Bool {
  @estate.parts.get(name)?.kind == :service
}

pub spec fn Situation.is_machine(self, name: Name) -> Bool {
  @estate.parts.get(name)?.kind == :machine
}

pub spec fn Situation.has_status(self, name: Name, status: Status) -> Bool {
  @estate.parts.get(name) is some(part) and @statuses.get(part.gate) == status
}

// Whether a component has this health, by the model's formulas.
pub spec fn Situation.has_health(self, name: Name, shown: Health) -> Bool {
  @estate.parts.has(name) and @estate.has_health(@statuses, name, shown)
}

pub fn observe(take whole: Estate, status_of: fn(Str) -> Status) -> Situation {
  claim identical(result.estate, old whole)
  claim every name, part in result.estate.parts {
    result.statuses[part.gate] == if part.kind is :machine { status_of(name) } else { :up }
  }

  var statuses = List.filled(whole.circuit.gates.size, Status.up)
  for gate, name in whole.machines {
    invariant statuses.size == whole.circuit.gates.size
    invariant every at in 0..statuses.size {
      statuses[at]
        == if whole.machines.get(at) is some(machine) and not _rest.has(at) {
          status_of(machine)
        } else {
          :up
        }
    }

    statuses[gate] = status_of(name)
  }

  Situation(whole, statuses)
}

fn Situation.new(take whole: Estate, take statuses: List<Status>) -> Situation {
  proved require whole.has_statuses(statuses)
  claim identical(result.estate, old whole), result.statuses == old statuses

  assessed = health.assess(whole.circuit, statuses)
  prove every name, part in whole.parts {
    whole.has_health(statuses, name, assessed[part.gate])
  } by {
    estate.circuit_decides(whole, statuses, name)
  }

  best = Case(whole.circuit, health.best_case(statuses))
  worst = Case(whole.circuit, health.worst_case(statuses))
  Situation { estate: whole, statuses, health: assessed, best, worst }
}

pub spec fn Situation.statuses_without(self, name: Name) -> [Status] {
  part = @estate.parts.get(name) else return @statuses
  @statuses.with_item_at(part.gate, :down)
}

// How things would be with some components down for maintenance. A group's members stay as they
// are, and still count by any route that doesn't go through it.
pub fn Situation.without(self, names: [Name]) -> Situation {
  claim identical(result.estate, @estate), result.statuses == @estate.with_out(@statuses, names)

  var statuses = copy @statuses
  for gate in @estate.gates_of(names) { statuses[gate] = :down }

  Situation(@estate, statuses)
}

pub fn Situation.health_of(self, name: Name) -> Health {
  claim @has_health(name, result)

  @health[@estate.part(name).gate]
}

// The components of one kind, in order of name.
pub fn Situation.names_of(self, kind: Kind) -> List<Name> {
  claim every name: Name { result.has(name) == (@estate.parts.get(name)?.kind == kind) }
  claim result.is_sorted()

  @estate.parts
    .filter_map((name, part) => if part.kind == kind { copy name } else { none })
    .sorted()
}

pub fn Situation.status_of(self, machine: Str) -> Status { @statuses[@estate.part(machine).gate] }

// The machines that keep a component from being healthy. An outage is explained by those that are
// known to be down, and doubt by those and the unknown ones together. Those that explain it are
// first.
pub fn Situation.causes(self, name: Name) -> List<Name> {
  copy @summarize_causes([name], machines => copy machines)[name]
}

// Returns a summary of each component's causes, which are only worked out once for all those that
// fail in the same way. The whole lists could take gigabytes.
pub fn Situation.summarize_causes<R: Copy + Owned>(
  self,
  names: [Name],
  summarize: fn([Name]) -> R,
) -> Map<Name, R> {
  certain = Outage(@estate.circuit, @best.off, @best.working)
  possible = Outage(@estate.circuit, @worst.off, @worst.working)
  var summaries = Map<Name, R>(), known = Map<(Bool, Size?), R>()
  for name in names {
    gate = @estate.part(name).gate
    is_down = @health[gate] is :down
    failures = if is_down { certain } else { possible }
    top = failures.positions[gate]
    summaries[name] = known.get_or_insert_by((is_down, top), () => {
      summarize(@machines_among(causes.of_failure(failures, top else return summarize([]))))
    })
  }

  summaries
}

// The machines that a component's formula depends on, directly or not, in order of name.
pub fn Situation.machines_beneath(self, name: Name) -> List<Name> {
  claim every machine in result { @is_machine(machine) }
  claim every machine, part in @estate.parts {
    if part.kind is :machine {
      result.has(machine) or @estate.is_unaffected(@statuses, name, machine)
    }
  }

  @machines_among(@estate.gates_beneath(name).sorted())
}

// The services whose formulas depend on a component, including itself if it's one.
pub fn Situation.services_above(self, name: Name) -> List<Name> {
  claim every service, part in @estate.parts {
    if part.kind is :service { result.has(service) or @estate.is_independent(service, name) }
  }

  claim every service: Name {
    result.has(service) == (@is_service(service) and @estate.depends_on(service, name))
  }

  is_above = @estate.circuit.above(@estate.part(name).gate)
  prove every service, part in @estate.parts {
    is_above[part.gate] or @estate.is_independent(service, name)
  } by {
    estate.independent_if_apart(@estate, is_above.map(it => not it), service, name)
  }

  @names_of(:service).filter(service => is_above[@estate.part(service).gate])
}

fn Situation.machines_among(self, gates: [Size]) -> List<Name> {
  claim every name: Name {
    result.has(name) == (@is_machine(name) and gates.has(@estate.parts[name].gate))
  }

  gates.filter_map(gate => copy @estate.machines.get(gate))
}

// The weight of a gate's inputs that surely work, and of those that may.
pub fn Situation.support(self, at: Size) -> (Int, Int) {
  gate = @estate.circuit.gates[at]
  (gate.support(@worst.working), gate.support(@best.working))
}

// Whether a component isn't known to be down, and would be if this machine alone failed.
pub spec fn Situation.takes_down(self, machine: Name, name: Name) -> Bool {
  not @estate.surely_fails(@statuses, name)
    and @estate.surely_fails(@statuses_without(machine), name)
}

// Whether a component is healthy, and would depend on the unknowns if this machine alone failed.
pub spec fn Situation.may_take_down(self, machine: Name, name: Name) -> Bool {
  @estate.surely_works(@statuses, name)
    and @estate.has_health(@statuses_without(machine), name, :unknown)
}

pub spec fn Situation.has_risks(self, chances: Risks) -> Bool {
  chances.best.gates == @estate.circuit.gates and chances.statuses == @statuses
}

pub fn Situation.risks(self) -> Risks {
  claim @has_risks(result)

  Risks(@estate.circuit, @statuses)
}

// What one more machine's failure would do, to the gates in `outages` for certain, and to those in
// `doubts` depending on the unknowns.
pub data Impact { outages: Set<Size>, doubts: Set<Size> }

pub fn Situation.impact(self, chances: Risks, machine: Name) -> Impact {
  proved require @has_risks(chances)
  claim every name, part in @estate.parts {
    result.outages.has(part.gate) == @takes_down(machine, name)
      and result.doubts.has(part.gate) == @may_take_down(machine, name)
  } by {
    estate.circuit_decides(@estate, @statuses, name)
    estate.circuit_decides(@estate, @statuses_without(machine), name)
  }

  gate = @estate.part(machine).gate
  outages = chances.outages(gate)
  Impact { doubts: chances.no_longer_healthy(gate).difference(outages), outages }
}
