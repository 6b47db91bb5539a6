// What the windows would do to the services, at every moment to come.
//
// Things only change when a window starts or ends, so the circuit is evaluated for just those
// moments, and once for all the windows.
import ./batch { every_case, max_cases, no_case, Cases }
import ./estate { Estate }
import ./names { Name }
import ./reports { Status }
import ./situation { Situation }
import ./windows { Schedule, Window }

// `services` is those that would work with everything up, in order of name. The other lists have an
// item for each of those. Its losses are the moments at which it wouldn't be healthy and isn't
// excused, in order.
pub type Forecast {
  schedule: Schedule,
  services: List<Name>,
  is_dependent: Map<Name, List<Bool>>,  // by window
  losses_if_all_up: List<List<Moment>>,
  losses_as_reported: List<List<Moment>>,
}

// It covers the moments from `from` on.
pub fn Forecast.new(now: Situation, take schedule: Schedule, from: Moment) -> Forecast {
  plans = schedule.values().map(window => Plan(now.estate, window))
  moments = turning_points(schedule, from)
  all_up = List.filled(now.statuses.size, Status.up)
  services = viable_services(now)
  gates = now.estate.gates_of(services)
  Forecast {
    is_dependent: dependents(now.estate, schedule, gates),
    losses_if_all_up: losses(now.estate, all_up, plans, moments, gates),
    losses_as_reported: losses(now.estate, now.statuses, plans, moments, gates),
    schedule,
    services,
  }
}

// The services that would work with everything up, in order of name.
fn viable_services(now: Situation) -> List<Name> {
  working = now.estate.circuit.evaluate(List.filled(now.statuses.size, false))
  now.names_of(:service).filter(name => working[now.estate.part(name).gate])
}

// `from`, and each later moment at which a window starts or ends, in order.
fn turning_points(schedule: Schedule, from: Moment) -> List<Moment> {
  var moments: List<Moment> = [from]
  for _, window in schedule {
    if window.starts_at > from { moments.push(window.starts_at) }
    if window.ends_at > from { moments.push(window.ends_at) }
  }

  moments.sort()
  moments.dedup()
  moments
}

// For each window, whether each of `gates` rests on one of its components.
fn dependents(whole: Estate, schedule: Schedule, gates: [Size]) -> Map<Name, List<Bool>> {
  names = schedule.keys()
  var found = Map<Name, List<Bool>>()
  for first in 0..names.size by max_cases {
    some_names = names[first..].first_items(max_cases)
    var marks = List.filled(whole.circuit.gates.size, no_case)
    for case, name in some_names {
      batch.mark(edit marks, whole.gates_of(schedule[name].components), batch.only(case))
    }

    above = batch.above(whole.circuit, marks)
    for case, name in some_names {
      found[name] = gates.map(gate => batch.has(above[gate], case))
    }
  }

  found
}

// A window with the gates of its names, so that they aren't looked up again for each batch.
data Plan { window: Frozen<Window>, out: List<Size>, excused: List<Size> }

fn Plan.new(whole: Estate, window: Frozen<Window>) -> Plan {
  Plan {
    window,
    out: whole.gates_of(window.components),
    excused: whole.gates_of(window.accepts_outage),
  }
}

// For each of `gates`, the moments at which it wouldn't be healthy and isn't excused.
fn losses(
  whole: Estate,
  statuses: [Status],
  plans: [Plan],
  moments: [Moment],
  gates: [Size],
) -> List<List<Moment>> {
  var is_lost = List<List<Bool>>()
  while is_lost.size < moments.size {
    is_lost.append(
      lost_at(whole, statuses, plans, moments[is_lost.size..].first_items(max_cases), gates)
    )
  }

  List.filled_by(gates.size, position => moments_lost(moments, is_lost, position))
}

fn moments_lost(moments: [Moment], is_lost: [List<Bool>], position: Size) -> List<Moment> {
  var found = List<Moment>()
  for at, moment in moments {
    if is_lost[at][position] { found.push(moment) }
  }

  found
}

// For each of a batch of moments, whether each of `gates` wouldn't be healthy and isn't excused.
fn lost_at(
  whole: Estate,
  statuses: [Status],
  plans: [Plan],
  moments: [Moment],
  gates: [Size],
) -> List<List<Bool>> {
  var off = statuses.map(status => if status is :up { no_case } else { every_case })
  var excused = List.filled(statuses.size, no_case)
  for plan in plans {
    open = when_open(plan.window.value, moments)
    batch.mark(edit off, plan.out, open)
    batch.mark(edit excused, plan.excused, open)
  }

  working = batch.evaluate(whole.circuit, off)
  List.filled_by(moments.size, case => {
    gates.map(gate => not batch.has(working[gate], case) and not batch.has(excused[gate], case))
  })
}

fn when_open(window: Window, moments: [Moment]) -> Cases {
  var open = no_case
  for case, moment in moments {
    if window.is_open(moment) { open |= batch.only(case) }
  }

  open
}

fn first_within(moments: [Moment], window: Window) -> Moment? {
  first = try moments.get(moments.partition_point(moment => moment < window.starts_at))
  if first < window.ends_at { first } else { none }
}

// For each service, its first loss during a window, if it has one and depends on that window.
fn Forecast.first_losses(self, found: [List<Moment>], name: Name) -> List<Moment?> {
  (window, is_dependent) = (@schedule[name], @is_dependent[name])
  List.filled_by(found.size, i => if is_dependent[i] {
    first_within(found[i], window.value)
  } else {
    none
  })
}

fn Forecast.services_where(self, is_wanted: [Bool]) -> List<Name> {
  var found = List<Name>()
  for i, service in @services {
    if is_wanted[i] { found.push(service) }
  }

  found
}

// Both are in order of name.
pub data Outlook { conflicts: List<Name>, at_risk: List<Name> }

pub fn Forecast.outlook(self, name: Name) -> Outlook {
  Outlook {
    conflicts: @services_where(@first_losses(@losses_if_all_up, name).map(it => it is not none)),
    at_risk: @services_where(@first_losses(@losses_as_reported, name).map(it => it is not none)),
  }
}

// `services` is a window's conflicts at that moment, and `windows` is the others then open that
// name a component on which one of those depends. Both are in order of name.
pub data Conflict { at: Moment, services: List<Name>, windows: List<Name> }

pub fn Forecast.first_conflict(self, name: Name) -> Conflict? {
  firsts = @first_losses(@losses_if_all_up, name)
  at = try firsts.filter_map(it => it).min()
  is_lost = firsts.map(it => it == at)
  involved = @schedule.keys().filter(other => {
    other != name and @schedule[other].is_open(at) and overlap(is_lost, @is_dependent[other])
  })

  Conflict { at, services: @services_where(is_lost), windows: involved.sorted() }
}

fn overlap(one: [Bool], other: [Bool]) -> Bool {
  for i, is_in in one {
    if is_in and other[i] { return true }
  }

  false
}
