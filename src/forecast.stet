// What the windows would do to the services, at every moment to come.
//
// Nothing changes but when a window starts or ends, so the circuit is evaluated for just those
// moments, and once for all the windows.
import ./circuit
import ./estate { Estate }
import ./health
import ./names { Name }
import ./situation { Situation }
import ./windows { Schedule, Window }

// For each service, the moments at which it wouldn't work and isn't excused, in order.
type Losses = Map<Name, List<Moment>>

// The losses are only of services that would work with everything up.
pub type Forecast { now: read Situation, if_all_up: Losses, as_reported: Losses }

// It covers the moments from `from` on, until just before `until` if that's given.
pub fn Forecast.new(
  now: Situation,
  schedule: Schedule,
  from: Moment,
  until: Moment? = none,
) -> Forecast {
  plans = schedule.values().map(window => Plan(now.estate, window))
  var moments = turning_points(schedule, from)
  if until is some(end) { moments.retain(moment => moment < end) }

  nothing_off = List.filled(now.statuses.size, false)
  working = now.estate.circuit.evaluate(nothing_off)
  services = now.names_of(:service).filter(name => working[now.estate.part(name).gate])
  Forecast {
    now,
    if_all_up: losses(now.estate, nothing_off, plans, moments, services),
    as_reported: losses(now.estate, health.worst_case(now.statuses), plans, moments, services),
  }
}

// `from`, and each later moment at which a window starts or ends, in order.
fn turning_points(schedule: Schedule, from: Moment) -> List<Moment> {
  var moments: List<Moment> = [from]
  for _, window in schedule {
    if window.starts_at > from { moments.push(window.starts_at) }
    if window.ends_at > from { moments.push(window.ends_at) }
  }

  moments.sort()
  moments.dedup()
  moments
}

// A window with the gates of its names, so that they aren't looked up again for each moment.
data Plan { window: Frozen<Window>, out: List<Size>, excused: List<Size> }

fn Plan.new(whole: Estate, window: Frozen<Window>) -> Plan {
  Plan {
    window,
    out: whole.gates_of(window.components),
    excused: whole.gates_of(window.accepts_outage),
  }
}

// `failed` has the gates that are off whatever the windows do.
fn losses(
  whole: Estate,
  failed: [Bool],
  plans: [Plan],
  moments: [Moment],
  services: [Name],
) -> Losses {
  gates = whole.gates_of(services)
  is_lost = moments.map(moment => lost_at(whole, failed, plans, moment, gates))
  var found = Losses()
  for position, service in services {
    var times = List<Moment>()
    for at, moment in moments {
      if is_lost[at][position] { times.push(moment) }
    }

    found[service] = times
  }

  found
}

// Returns whether each of `gates` wouldn't work at a moment, and isn't excused.
fn lost_at(
  whole: Estate,
  failed: [Bool],
  plans: [Plan],
  moment: Moment,
  gates: [Size],
) -> List<Bool> {
  var off = copy failed, excused = List.filled(failed.size, false)
  for plan in plans {
    if not plan.window.is_open(moment) { continue }
    circuit.mark(edit off, plan.out)
    circuit.mark(edit excused, plan.excused)
  }

  working = whole.circuit.evaluate(off)
  gates.map(gate => not working[gate] and not excused[gate])
}

fn first_loss(found: Losses, service: Name, window: Window) -> Moment? {
  times = try found.get(service)
  first = try times.get(times.partition_point(time => time < window.starts_at))
  if first < window.ends_at { first } else { none }
}

// Both are in order of name.
pub data Outlook { conflicts: List<Name>, at_risk: List<Name> }

// `window` is one of the schedule's.
pub fn Forecast.outlook(self, window: Window) -> Outlook {
  dependents = @now.services_above(window.components)
  Outlook {
    conflicts: dependents.filter(service => first_loss(@if_all_up, service, window) is not none),
    at_risk: dependents.filter(service => first_loss(@as_reported, service, window) is not none),
  }
}

// `services` is a window's conflicts at that moment, and `windows` is the others then open that
// name a component on which one of those depends. Both are in order of name.
pub data Conflict { at: Moment, services: List<Name>, windows: List<Name> }

// `others` is the rest of the schedule.
pub fn Forecast.first_conflict(self, window: Window, others: Schedule) -> Conflict? {
  dependents = @now.services_above(window.components)
  at = try dependents.filter_map(service => first_loss(@if_all_up, service, window)).min()
  services = dependents.filter(service => first_loss(@if_all_up, service, window) == at)
  lost = Set.of(services)
  involved = others.keys().filter(name => {
    other = others[name]
    other.is_open(at) and @now.services_above(other.components).any(service => lost.has(service))
  })

  Conflict { at, services, windows: involved.sorted() }
}
