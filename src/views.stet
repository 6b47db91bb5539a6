// What operators are shown.
import error
import json { Json }
import ./estate { Part, WiredCondition }
import ./health { Health }
import ./model { Kind }
import ./names { Name }
import ./reports { Report, Status }
import ./risks { Risks }
import ./situation { Situation }
import ./windows { OpenWindows }

// `in_maintenance` says that an open window names the machine itself.
pub data Failure { machine: Name, state: Status, in_maintenance: Bool }

fn failures(situation: Situation, open: OpenWindows, machines: [Name]) -> List<Failure> {
  // A window only marks a failure, and never hides one or changes its state.
  claim result.size == machines.size
  claim every i, shown in result {
    shown.machine == machines[i]
      and situation.has_status(shown.machine, shown.state)
      and shown.in_maintenance == open.components.has(shown.machine)
  }

  machines.map(machine => Failure {
    machine,
    state: situation.status_of(machine),
    in_maintenance: open.components.has(machine),
  })
}

// In a large incident the overview has to stay short enough to read.
const max_causes_in_overview = 20

pub data ServiceSummary { name: Name, health: Health, causes: List<Failure>, cause_count: Int }
pub data Overview is Json { services: List<ServiceSummary> }

// Whether it lists every service and nothing else, each with its health.
pub spec fn Overview.is_true_of(self, situation: Situation) -> Bool {
  (every shown in @services {
    situation.is_service(shown.name) and situation.has_health(shown.name, shown.health)
  })
    and every name, _ in situation.estate.parts {
      if situation.is_service(name) {
        any shown in @services { shown.name == name }
      }
    }
}

// Every service, with those that are down first, and then those in doubt.
pub fn overview(situation: Situation, open: OpenWindows) -> Overview {
  claim result.is_true_of(situation)

  names = situation.names_of(:service)
  summaries = situation.summarize_causes(names, causes => {
    (failures(situation, open, causes.first_items(max_causes_in_overview)), causes.size)
  })

  services = names.map(name => {
    (causes, cause_count) = summaries[name]
    ServiceSummary { name, health: situation.health_of(name), causes, cause_count }
  })

  Overview { services: services.sorted_by(service => Int(service.health)) }
}

// `working` and `unknown` are in the same unit as `needed`, and `unknown` is how much more may
// work.
pub data ConditionView { condition: Text, needed: Int, working: Int, unknown: Int }

pub data ComponentView is Json {
  name: Name,
  kind: Kind,
  health: Health,
  conditions: List<ConditionView>,
  causes: List<Failure>,
  other_failures: List<Failure>,
  single_points_of_failure: List<Name>,
  possible_single_points: List<Name>,
}

// Whether it has the component's health and exactly its single points.
pub spec fn ComponentView.is_true_of(self, situation: Situation) -> Bool {
  situation.has_health(@name, @health) and every machine: Name {
    @single_points_of_failure.has(machine)
        == (situation.is_machine(machine) and situation.takes_down(machine, @name))
      and @possible_single_points.has(machine)
        == (situation.is_machine(machine) and situation.may_take_down(machine, @name))
  }
}

pub fn component(situation: Situation, open: OpenWindows, name: Name) -> ComponentView {
  claim if succeeds { result.name == name and result.is_true_of(situation) }

  part = find(situation, name)
  causes = situation.causes(name)
  blamed = Set.of(causes)
  machines = situation.machines_beneath(name)
  others = machines.filter(it => situation.status_of(it) is not :up and not blamed.has(it))

  chances = situation.risks()
  var certain = List<Name>(), possible = List<Name>()
  for done, machine in machines {
    invariant every it: Name {
      certain.has(it) == (machines[..done].has(it) and situation.takes_down(it, name))
        and possible.has(it) == (machines[..done].has(it) and situation.may_take_down(it, name))
    }

    impact = situation.impact(chances, machine)
    if impact.outages.has(part.gate) { certain.push(machine) }
    if impact.doubts.has(part.gate) { possible.push(machine) }
  }

  ComponentView {
    name,
    kind: part.kind,
    health: situation.health_of(name),
    conditions: part.conditions.map(wired => condition(situation, wired)),
    causes: failures(situation, open, causes),
    other_failures: failures(situation, open, others),
    single_points_of_failure: certain,
    possible_single_points: possible,
  }
}

fn find(situation: Situation, name: Name) -> read Part {
  situation.estate.parts.get(name) else fail error.not_found()
}

fn condition(situation: Situation, wired: WiredCondition) -> ConditionView {
  (surely, possibly) = situation.support(wired.gate)
  ConditionView {
    condition: wired.condition.text,
    needed: situation.estate.circuit.gates[wired.gate].needed,
    working: surely,
    unknown: possibly - surely,
  }
}

pub data SinglePoint {
  machine: Name,
  state: Status,
  takes_down: List<Name>,
  may_take_down: List<Name>,
}

spec fn SinglePoint.is_true_of(self, situation: Situation) -> Bool {
  opaque
  situation.is_machine(@machine) and situation.has_status(@machine, @state) and every name: Name {
    @takes_down.has(name) == (situation.is_service(name) and situation.takes_down(@machine, name))
      and @may_take_down.has(name)
        == (situation.is_service(name) and situation.may_take_down(@machine, name))
  }
}

spec fn is_single_point(situation: Situation, machine: Name) -> Bool {
  opaque
  situation.is_machine(machine) and any name: Name {
    situation.is_service(name)
      and (situation.takes_down(machine, name) or situation.may_take_down(machine, name))
  }
}

// `next` is what to pass as `after` for the next page, if there may be one. A service that's down
// has no single points, so without `already_down` its outage would look like an all-clear.
pub data SinglePoints { single_points: List<SinglePoint>, next: Name?, already_down: List<Name> }
pub SinglePoints is Json { writes_null = true }

// Whether each row is right, and no single point is left out between `after` and the next page,
// which starts further on. Every page names exactly the services that are down, in order.
pub spec fn SinglePoints.is_true_of(self, situation: Situation, after: Str) -> Bool {
  (every row in @single_points {
    row.is_true_of(situation) and is_single_point(situation, row.machine)
  })
    and (if @next is some(cursor) { cursor > after })
    and @already_down.is_sorted()
    and (every name: Name {
      @already_down.has(name) == (situation.is_service(name) and situation.has_health(name, :down))
    })
    and every machine: Name {
      is_on_later_page = @next is some(last) and last < machine
      if is_single_point(situation, machine) and machine > after and not is_on_later_page {
        any row in @single_points { row.machine == machine }
      }
    }
}

// The machines whose failure would take a service down, or may, in order of name.
pub fn single_points(situation: Situation, after: Str, limit: Int) -> SinglePoints {
  claim result.is_true_of(situation, after)

  already_down = situation.names_of(:service).filter(name => situation.health_of(name) is :down)
  chances = situation.risks()
  machines = situation.names_of(:machine)
  var found = List<SinglePoint>()
  for done, machine in machines {
    invariant every row in found {
      row.is_true_of(situation) and is_single_point(situation, row.machine)
    }

    invariant every earlier in machines[..done] {
      if is_single_point(situation, earlier) and earlier > after {
        any row in found { row.machine == earlier }
      }
    }

    if machine <= after { continue }
    found.push(single_point(situation, chances, machine) else continue)
    if found.size == limit {
      return SinglePoints { single_points: found, next: machine, already_down }
    }
  }

  SinglePoints { single_points: found, next: none, already_down }
}

fn single_point(situation: Situation, chances: Risks, machine: Name) -> SinglePoint? {
  proved require situation.has_risks(chances), situation.is_machine(machine)
  claim (result is not none) == is_single_point(situation, machine)
  claim if result is some(row) { row.machine == machine and row.is_true_of(situation) }

  impact = situation.impact(chances, machine)
  takes_down = services_among(situation, impact.outages)
  may_take_down = services_among(situation, impact.doubts)
  if takes_down.is_empty() and may_take_down.is_empty() { return none }
  SinglePoint { machine, state: situation.status_of(machine), takes_down, may_take_down }
}

fn services_among(situation: Situation, gates: Set<Size>) -> List<Name> {
  claim every name: Name {
    result.has(name)
      == (situation.is_service(name) and gates.has(situation.estate.parts[name].gate))
  }

  gates.keys().filter_map(gate => copy situation.estate.services.get(gate)).sorted()
}

pub data Effect { name: Name, health_now: Health, health_during: Health }

// It's safe if every service that depends on the component would be healthy without it, and
// without the components of `windows`, which are those that are open.
pub data Maintenance is Json {
  component: Name,
  is_safe: Bool,
  services: List<Effect>,
  windows: List<Name>,
}

pub spec fn Maintenance.is_true_of(self, situation: Situation, open: OpenWindows) -> Bool {
  during = situation.estate.with_out(situation.statuses, open.components.keys() + [@component])
  (every shown in @services {
    situation.has_health(shown.name, shown.health_now)
      and situation.estate.has_health(during, shown.name, shown.health_during)
  })
    and @windows == open.names
    and @is_safe == (every shown in @services { shown.health_during is :healthy })
    and every name, part in situation.estate.parts {
      if part.kind is :service {
        situation.estate.is_unaffected(situation.statuses, name, @component)
          or any shown in @services { shown.name == name }
      }
    }
}

pub fn maintenance(situation: Situation, open: OpenWindows, name: Name) -> Maintenance {
  claim if succeeds {
    result.component == name and result.is_true_of(situation, open)
  }

  // What's called safe never costs a service its health, even one that isn't listed.
  claim if succeeds and result.is_safe {
    every service, part in situation.estate.parts {
      if part.kind is :service and situation.estate.surely_works(situation.statuses, service) {
        situation.estate.surely_works(situation.statuses_without(name), service)
      }
    }
  }

  // Nor does it cost one the health that the open windows would leave it.
  spec planned = situation.estate.with_out(situation.statuses, open.components.keys())
  spec both = situation.estate.with_out(situation.statuses, open.components.keys() + [name])
  claim if succeeds and result.is_safe {
    every service, part in situation.estate.parts {
      if part.kind is :service and situation.estate.surely_works(planned, service) {
        situation.estate.surely_works(both, service)
      }
    }
  }

  // No service looks healthier than it would with no windows.
  claim if succeeds {
    every shown in result.services {
      alone = situation.statuses_without(name)
      (if shown.health_during is :healthy { situation.estate.surely_works(alone, shown.name) })
        and (if situation.estate.surely_fails(alone, shown.name) { shown.health_during is :down })
    }
  }

  _ = find(situation, name)
  during = situation.without(open.components.keys() + [name])
  proof one_more_out(situation, open.components.keys(), name)
  services = situation.services_above(name).map(service => {
    Effect {
      name: service,
      health_now: situation.health_of(service),
      health_during: during.health_of(service),
    }
  })

  Maintenance {
    component: name,
    is_safe: services.all(service => service.health_during is :healthy),
    services: services.sorted_by(service => Int(service.health_during)),
    windows: open.names,
  }
}

proof fn one_more_out(situation: Situation, out: [Name], name: Name) {
  require situation.estate.parts.has(name)

  spec whole = situation.estate
  spec alone = situation.statuses_without(name)
  spec planned = whole.with_out(situation.statuses, out)
  spec both = whole.with_out(situation.statuses, out + [name])
  claim every other, _ in whole.parts {
    if whole.is_independent(other, name) {
      whole.surely_works(both, other) == whole.surely_works(planned, other)
    }
  }

  claim every other, _ in whole.parts {
    (if whole.surely_works(both, other) { whole.surely_works(alone, other) })
      and (if whole.surely_fails(alone, other) { whole.surely_fails(both, other) })
  } by {
    estate.more_down_never_helps(whole, alone, both, other)
  }

  prove both == planned.with_item_at(whole.parts[name].gate, :down)
  prove whole.has_statuses(planned) and whole.has_statuses(both)
}

// Fails with 404 if there's no such component.
pub fn without(situation: Situation, name: Name) -> Situation {
  claim if succeeds {
    identical(result.estate, situation.estate)
      and result.statuses == situation.statuses_without(name)
  }

  _ = find(situation, name)
  situation.without([name])
}

pub data Dependent { name: Name, health: Health, is_cause: Bool }

// `matters` says that the machine is why some service isn't healthy.
pub data MachineView {
  name: Name,
  state: Status,
  in_maintenance: Bool,
  last_report: Report?,
  matters: Bool,
  services: List<Dependent>,
}

pub MachineView is Json { writes_null = true }

pub spec fn MachineView.is_true_of(self, situation: Situation, open: OpenWindows) -> Bool {
  situation.has_status(@name, @state)
    and @in_maintenance == open.components.has(@name)
    and every shown in @services { situation.has_health(shown.name, shown.health) }
}

pub fn machine(
  situation: Situation,
  open: OpenWindows,
  name: Name,
  last_report: Report?,
) -> MachineView {
  claim if succeeds { result.name == name and result.is_true_of(situation, open) }

  if find(situation, name).kind is not :machine { fail error.not_found() }
  state = situation.status_of(name)
  above = situation.services_above(name)
  is_blamed = if state is :up {
    Map<Name, Bool>()
  } else {
    situation.summarize_causes(above, causes => causes.has(name))
  }

  services = above.map(service => {
    is_cause = state is not :up and is_blamed[service]
    Dependent { name: service, health: situation.health_of(service), is_cause }
  })

  MachineView {
    name,
    state,
    in_maintenance: open.components.has(name),
    last_report,
    matters: services.any(service => service.is_cause),
    services: services.sorted_by(service => Int(service.health)),
  }
}
