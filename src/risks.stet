// What one more failure would do, when some machines' states aren't known.
import ./cascade { Cascade }
import ./circuit { Circuit }
import ./health { surely_fails, surely_works }
import ./reports { Status }

pub type Risks { pub readonly statuses: [Status], pub readonly best: Cascade, worst: Cascade }
  claim @best.gates == @worst.gates
  claim @best.off == @statuses.map(status => status is :down)
  claim @worst.off == @statuses.map(status => status is not :up)

pub fn Risks.new(wiring: Circuit, statuses: [Status]) -> Risks {
  claim result.best.gates == wiring.gates, result.statuses == statuses

  Risks {
    statuses,
    best: Cascade(wiring, health.best_case(statuses)),
    worst: Cascade(wiring, health.worst_case(statuses)),
  }
}

// Returns the gates that aren't known to be down, and would be if this machine alone failed,
// however the unknowns turned out.
pub fn Risks.outages(self, machine: Size) -> Set<Size> {
  require machine < @statuses.size
  claim every at in 0..@statuses.size {
    result.has(at)
      == (not surely_fails(@best.gates, @statuses, at)
        and surely_fails(@best.gates, @statuses.with_item_at(machine, :down), at))
  }

  proof extremes_still_decide(self, machine)
  @best.falls_with(machine)
}

// Returns the gates that are healthy, and couldn't be called so if this machine alone failed.
pub fn Risks.no_longer_healthy(self, machine: Size) -> Set<Size> {
  require machine < @statuses.size
  claim every at in 0..@statuses.size {
    result.has(at)
      == (surely_works(@best.gates, @statuses, at)
        and not surely_works(@best.gates, @statuses.with_item_at(machine, :down), at))
  }

  proof extremes_still_decide(self, machine)
  @worst.falls_with(machine)
}

proof fn extremes_still_decide(risks: Risks, machine: Size) {
  require machine < risks.statuses.size

  spec gates = risks.best.gates
  spec after = risks.statuses.with_item_at(machine, :down)
  spec best = risks.best.off.with_item_at(machine, true)
  spec worst = risks.worst.off.with_item_at(machine, true)
  claim every at in 0..gates.size {
    surely_fails(gates, risks.statuses, at) != circuit.works(gates, risks.best.off, at)
      and surely_works(gates, risks.statuses, at) == circuit.works(gates, risks.worst.off, at)
      and surely_fails(gates, after, at) != circuit.works(gates, best, at)
      and surely_works(gates, after, at) == circuit.works(gates, worst, at)
  } by {
    health.extremes_decide(gates, risks.statuses, risks.best.off, risks.worst.off, at)
    health.extremes_decide(gates, after, best, worst, at)
  }
}
