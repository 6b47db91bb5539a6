// What operators are shown.
import error
import json { Json }
import ./estate { Part, WiredCondition }
import ./health { Health }
import ./model { Kind }
import ./names { Name }
import ./reports { Status }
import ./situation { Situation }

pub data Failure { machine: Name, state: Status }

fn failures(now: Situation, machines: [Name]) -> List<Failure> {
  machines.map(machine => Failure { machine, state: now.status_of(machine) })
}

// In a large incident the overview has to stay short enough to read.
const max_causes_in_overview = 20

pub data ServiceSummary { name: Name, health: Health, causes: List<Failure>, cause_count: Int }
pub data Overview is Json { services: List<ServiceSummary> }

// Every service, with those that are down first, and then those in doubt.
pub fn overview(now: Situation) -> Overview {
  services = now.names_of(:service).map(name => {
    causes = now.causes(name)
    ServiceSummary {
      name,
      health: now.health_of(name),
      causes: failures(now, causes.first_items(max_causes_in_overview)),
      cause_count: causes.size,
    }
  })

  Overview { services: services.sorted_by(service => Int(service.health)) }
}

// `working` and `unknown` are in the same unit as `needed`, and `unknown` is how much more may
// work.
pub data ConditionView { condition: Text, needed: Int, working: Int, unknown: Int }

pub data ComponentView is Json {
  name: Name,
  kind: Kind,
  health: Health,
  conditions: List<ConditionView>,
  causes: List<Failure>,
  other_failures: List<Failure>,
}

pub fn component(now: Situation, name: Name) -> ComponentView {
  part = find(now, name)
  causes = now.causes(name)
  blamed = Set.of(causes)
  others =
    now.machines_beneath(name).filter(it => now.status_of(it) is not :up and not blamed.has(it))
  ComponentView {
    name,
    kind: part.kind,
    health: now.health_of(name),
    conditions: part.conditions.map(wired => condition(now, wired)),
    causes: failures(now, causes),
    other_failures: failures(now, others),
  }
}

fn find(now: Situation, name: Name) -> read Part {
  now.estate.parts.get(name) else fail error.not_found()
}

fn condition(now: Situation, wired: WiredCondition) -> ConditionView {
  (surely, possibly) = now.support(wired.gate)
  ConditionView {
    condition: wired.condition.text,
    needed: now.estate.circuit.gates[wired.gate].needed,
    working: surely,
    unknown: possibly - surely,
  }
}
