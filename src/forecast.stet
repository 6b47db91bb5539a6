// What the windows would do to the services, at every moment to come.
//
// Things only change when a window starts or ends, so the circuit is evaluated for just those
// moments, and once for all the windows.
import ./case_sets { every_case, max_cases, no_case, Cases }
import ./circuit
import ./conflicts {
  all_up, depends_on_window, during, is_conflict, is_considered, is_excused, is_lost, is_outage,
  is_viable, out_at, is_added_outage, is_extended,
}
import ./estate { Estate }
import ./health
import ./names { Name }
import ./reports { Status }
import ./situation { Situation }
import ./windows { is_open_at, is_out, Schedule, Window }

part proofs/forecast

// `services` is those that would work with everything up, in order of name. The other lists have an
// item for each of those. Its losses are the moments at which it wouldn't be healthy and isn't
// excused, in order.
pub type Forecast {
  pub readonly situation: read Situation,
  pub readonly from: ProofOnly<Moment>,
  pub readonly schedule: Schedule,
  services: List<Name>,
  is_dependent: Map<Name, List<Bool>>,  // by window
  losses_if_all_up: List<List<Moment>>,
  losses_as_reported: List<List<Moment>>,
}
  claim @services.is_sorted(),
    every name: Name { @services.has(name) == is_viable(@situation.estate, name) }
  claim every name, found in @is_dependent {
    are_dependents(@situation.estate, @schedule, name, @services, found)
  }
  claim are_each_ones_losses(
    @situation.estate,
    all_up(@situation.estate),
    @schedule,
    @from,
    @services,
    @losses_if_all_up,
  )
  claim are_each_ones_losses(
    @situation.estate, @situation.statuses, @schedule, @from, @services, @losses_as_reported,
  )

// It covers the moments from `from` on.
pub fn Forecast.new(situation: Situation, take schedule: Schedule, from: Moment) -> Forecast {
  claim identical(result.situation, situation),
    identical(result.schedule, old schedule),
    result.from == from

  plans = plans_of(situation.estate, schedule)
  services = viable_services(situation)
  nothing_wrong = situation.estate.circuit.gates.map(_ => Status.up)
  Forecast {
    situation,
    from: proof_only(from),
    is_dependent: dependents(situation.estate, schedule, services),
    losses_if_all_up: losses(situation.estate, nothing_wrong, schedule, plans, from, services),
    losses_as_reported: losses(
      situation.estate, situation.statuses, schedule, plans, from, services,
    ),
    schedule,
    services,
  }
}

// The services that would work with everything up, in order of name.
fn viable_services(situation: Situation) -> List<Name> {
  claim result.is_sorted(),
    every name: Name { result.has(name) == is_viable(situation.estate, name) }

  nothing_off = List.filled(situation.statuses.size, false)
  working = situation.estate.circuit.evaluate(nothing_off)
  prove every name, part in situation.estate.parts {
    working[part.gate] == situation.estate.surely_works(all_up(situation.estate), name)
  } by {
    estate.circuit_decides(situation.estate, all_up(situation.estate), name)
    health.extremes_decide(
      situation.estate.circuit.gates,
      all_up(situation.estate),
      nothing_off,
      nothing_off,
      part.gate,
    )
  }

  situation.names_of(:service).filter(name => working[situation.estate.part(name).gate])
}

// `from`, and each later moment at which a window starts or ends, in order.
fn turning_points(schedule: Schedule, from: Moment) -> List<Moment> {
  claim are_turning_points(schedule, from, result)

  var moments: List<Moment> = [from]
  for _, window in schedule {
    if window.starts_at > from { moments.push(window.starts_at) }
    if window.ends_at > from { moments.push(window.ends_at) }
  }

  moments.sort()
  moments.dedup()
  moments
}

// For each window, whether each service depends on one of its components.
fn dependents(whole: Estate, schedule: Schedule, services: [Name]) -> Map<Name, List<Bool>> {
  claim every name, found in result { are_dependents(whole, schedule, name, services, found) }

  names = schedule.keys()
  var found = Map<Name, List<Bool>>()
  for some_names in names.chunks(max_cases) {
    rows = dependents_of(whole, schedule, some_names, services)
    for case, name in some_names { found[name] = rows[case] }
  }

  found
}

// The same, for up to 64 windows in one pass.
fn dependents_of(
  whole: Estate,
  schedule: Schedule,
  names: [Name],
  services: [Name],
) -> List<List<Bool>> {
  require names.size <= max_cases
  claim result.size == names.size
  claim every case, name in names {
    are_dependents(whole, schedule, name, services, result[case])
  }

  above = case_sets.above(whole.circuit, named_by(whole, schedule, names))
  gates = whole.gates_of(services)
  List.filled_by(names.size, case => gates.map(gate => case_sets.has(above[gate], case)))
}

// For each gate, which of up to 64 windows name its component.
fn named_by(whole: Estate, schedule: Schedule, names: [Name]) -> List<Cases> {
  require names.size <= max_cases
  claim result.size == whole.circuit.gates.size
  claim every gate, cases in result {
    every case, name in names {
      case_sets.has(cases, case)
        == (schedule.get(name) is some(it) and whole.has_gate(it.components, gate))
    }
  }

  var marks = List.filled(whole.circuit.gates.size, no_case)
  for done, name in names {
    invariant every gate, cases in marks {
      every case, other in names {
        case_sets.has(cases, case)
          == (case < done
            and schedule.get(other) is some(it)
            and whole.has_gate(it.components, gate))
      }
    }

    case_sets.mark(edit marks, whole.gates_of(schedule[name].components), case_sets.only(done))
  }

  marks
}

// A window with the gates of its names, so that they aren't looked up again for each pass.
data Plan { window: Frozen<Window>, out: List<Size>, excused: List<Size> }

fn Plan.new(whole: Estate, window: Frozen<Window>) -> Plan {
  Plan {
    window,
    out: whole.gates_of(window.components),
    excused: whole.gates_of(window.accepts_outage),
  }
}

fn plans_of(whole: Estate, schedule: Schedule) -> List<Plan> {
  claim are_plans(whole, schedule, result)

  schedule.values().map(window => Plan(whole, window))
}

// For each service, the turning points at which it wouldn't be healthy and isn't excused.
fn losses(
  whole: Estate,
  statuses: [Status],
  schedule: Schedule,
  plans: [Plan],
  from: Moment,
  services: [Name],
) -> List<List<Moment>> {
  proved require whole.has_statuses(statuses), are_plans(whole, schedule, plans)
  claim are_each_ones_losses(whole, statuses, schedule, from, services, result)

  moments = turning_points(schedule, from)
  found = lost_among(whole, statuses, plans, moments, whole.gates_of(services))
  prove every i, service in services {
    are_losses(whole, statuses, schedule, from, service, found[i])
  } by {
    turning_points_decide(whole, statuses, schedule, plans, from, moments, service, found[i])
  }

  found
}

fn lost_among(
  whole: Estate,
  statuses: [Status],
  plans: [Plan],
  moments: [Moment],
  gates: [Size],
) -> List<List<Moment>> {
  proved require moments.is_sorted()
  claim result.size == gates.size
  claim every i, gate in gates {
    are_lost_among(whole, statuses, plans, moments, gate, result[i])
  }

  rows = lost_by_moment(whole, statuses, plans, moments, gates)
  List.filled_by(gates.size, i => pick(moments, rows.map(row => row[i])))
}

// For each moment, whether each of `gates` wouldn't be healthy and isn't excused.
fn lost_by_moment(
  whole: Estate,
  statuses: [Status],
  plans: [Plan],
  moments: [Moment],
  gates: [Size],
) -> List<List<Bool>> {
  claim result.size == moments.size
  claim every at, row in result { is_row(whole, statuses, plans, moments[at], gates, row) }

  var rows = List<List<Bool>>()
  while rows.size < moments.size {
    next = moments[rows.size..].first_items(max_cases)
    rows.append(lost_at(whole, statuses, plans, next, gates))
  }

  rows
}

// The items that are wanted.
fn pick<T: Copy + Ordered>(items: [T], is_wanted: [Bool]) -> List<T> {
  require is_wanted.size == items.size
  claim every item: T {
    result.has(item) == any i in 0..items.size { is_wanted[i] and items[i] == item }
  }

  claim if items.is_sorted() { result.is_sorted() }

  var found = List<T>()
  for done, item in items {
    if is_wanted[done] { found.push(item) }
  }

  found
}

// For each of up to 64 moments, whether each of `gates` wouldn't be healthy and isn't excused.
fn lost_at(
  whole: Estate,
  statuses: [Status],
  plans: [Plan],
  moments: [Moment],
  gates: [Size],
) -> List<List<Bool>> {
  require moments.size <= max_cases
  claim result.size == moments.size
  claim every at, row in result { is_row(whole, statuses, plans, moments[at], gates, row) }

  var off = statuses.map(status => if status is :up { no_case } else { every_case })
  var excused = List.filled(statuses.size, no_case)
  for done, plan in plans {
    invariant every gate in 0..statuses.size {
      every case, moment in moments {
        case_sets.has(off[gate], case)
            == (statuses[gate] is not :up or takes_out(plans[..done], moment, gate))
          and case_sets.has(excused[gate], case) == excuses(plans[..done], moment, gate)
      }
    }

    open = when_open(plan.window.value, moments)
    case_sets.mark(edit off, plan.out, open)
    case_sets.mark(edit excused, plan.excused, open)
  }

  prove every case, moment in moments {
    case_sets.in_case(off, case) == off_at(statuses, plans, moment)
  }

  working = case_sets.evaluate(whole.circuit, off)
  List.filled_by(moments.size, case => {
    gates.map(
      gate => not case_sets.has(working[gate], case) and not case_sets.has(excused[gate], case)
    )
  })
}

fn when_open(window: Window, moments: [Moment]) -> Cases {
  require moments.size <= max_cases
  claim every case, moment in moments { case_sets.has(result, case) == window.is_open(moment) }

  var open = no_case
  for case, moment in moments {
    if window.is_open(moment) { open |= case_sets.only(case) }
  }

  open
}

fn first_within(moments: [Moment], window: Window) -> Moment? {
  proved require moments.is_sorted()
  claim if result is some(at) { moments.has(at) and window.is_open(at) }
  claim every moment in moments {
    if window.is_open(moment) { result is some(at) and at <= moment }
  }

  first = try moments.get(moments.partition_point(moment => moment < window.starts_at))
  if first < window.ends_at { first } else { none }
}

// For each service, its first loss during a window, if it has one and depends on that window.
fn Forecast.first_losses(
  self,
  found: [List<Moment>],
  statuses: ProofOnly<List<Status>>,
  name: Name,
) -> List<Moment?> {
  proved require are_each_ones_losses(
    @situation.estate, statuses, @schedule, @from, @services, found,
  )
  claim result.size == @services.size
  claim every i, service in @services { @is_first_loss(statuses, name, service, result[i]) }

  (window, is_dependent) = (@schedule[name], @is_dependent[name])
  List.filled_by(found.size, i => if is_dependent[i] {
    first_within(found[i], window.value)
  } else {
    none
  })
}

// Both are in order of name.
pub data Outlook { conflicts: List<Name>, at_risk: List<Name> }

pub spec fn Outlook.is_true_of(
  self,
  situation: Situation,
  schedule: Schedule,
  from: Moment,
  name: Name,
) -> Bool {
  opaque
  every service: Name {
    @conflicts.has(service) == (any moment: Moment {
      is_conflict(situation.estate, schedule, from, name, moment, service)
    })
      and @at_risk.has(service) == any moment: Moment {
        is_considered(situation.estate, schedule, from, name, moment, service)
          and is_lost(situation.estate, situation.statuses, schedule, moment, service)
      }
  }
}

pub fn Forecast.outlook(self, name: Name) -> Outlook {
  claim result.is_true_of(@situation, @schedule, @from, name)

  proof losses_are_conflicts(self, name)
  Outlook {
    conflicts: @ever_lost(@losses_if_all_up, proof_only(all_up(@situation.estate)), name),
    at_risk: @ever_lost(@losses_as_reported, proof_only(@situation.statuses), name),
  }
}

fn Forecast.ever_lost(
  self,
  found: [List<Moment>],
  statuses: ProofOnly<List<Status>>,
  name: Name,
) -> List<Name> {
  proved require are_each_ones_losses(
    @situation.estate, statuses, @schedule, @from, @services, found,
  )
  claim every service: Name {
    result.has(service) == any moment: Moment { @has_loss(statuses, name, moment, service) }
  }

  pick(@services, @first_losses(found, statuses, name).map(first => first is not none))
}

// `services` is a window's conflicts at that moment. Both lists are in order of name.
pub data Conflict { at: Moment, services: List<Name>, windows: List<Name> }

// Whether `windows` is exactly the others then open that name a component on which one of
// `services` depends.
pub spec fn Conflict.has_windows(self, whole: Estate, schedule: Schedule, name: Name) -> Bool {
  every other: Name {
    @windows.has(other)
      == (other != name
        and is_open_at(schedule, @at, other)
        and any service in @services { depends_on_window(whole, schedule, other, service) })
  }
}

pub fn Forecast.first_conflict(self, name: Name) -> Conflict? {
  claim every moment: Moment, service: Name {
    if is_conflict(@situation.estate, @schedule, @from, name, moment, service) {
      result is some(first) and first.at <= moment
    }
  }

  claim if result is some(first) {
    not first.services.is_empty() and every service: Name {
      first.services.has(service)
        == is_conflict(@situation.estate, @schedule, @from, name, first.at, service)
    }
  }

  claim if result is some(first) { first.has_windows(@situation.estate, @schedule, name) }

  proof losses_are_conflicts(self, name)
  firsts = @first_losses(@losses_if_all_up, proof_only(all_up(@situation.estate)), name)
  at = try firsts.filter_map(it => it).min()
  @conflict_at(at, name, firsts.map(it => it == at))
}

// Whether it has the earliest moment at which a change to a window adds an outage, exactly the
// outages that it adds then, and the other windows that are involved.
pub spec fn Conflict.is_first_added(
  self,
  whole: Estate,
  before: Schedule,
  after: Schedule,
  name: Name,
) -> Bool {
  opaque
  not @services.is_empty()
    and (every moment: Moment, service: Name {
      if is_added_outage(whole, before, after, moment, service) { @at <= moment }
    })
    and (every service: Name {
      @services.has(service) == is_added_outage(whole, before, after, @at, service)
    })
    and @has_windows(whole, after, name)
}

// The first outage that the window of that name adds by ending later than it does in `before`. The
// result leaves out any conflict that would be there anyway.
//
// The forecast's losses can't say which those are. They're only for the new schedule, and only at
// its turning points, which needn't include the old end. So this evaluates both schedules at the
// same moments, over just the time that's added.
pub fn Forecast.first_added_outage(self, before: Schedule, name: Name) -> Conflict? {
  proved require is_extended(before, @schedule, name)
  claim if result is some(first) {
    first.is_first_added(@situation.estate, before, @schedule, name)
  }

  claim if result is none {
    every moment: Moment, service: Name {
      not is_added_outage(@situation.estate, before, @schedule, moment, service)
    }
  }

  whole = @situation.estate
  (old_end, new_end) = (before[name].ends_at, @schedule[name].ends_at)
  moments = turning_points(before, old_end).filter(moment => moment < new_end)
  prove moments.is_sorted()

  // Any outage that's added has begun by one of these moments, so no others need looking at.
  prove every moment: Moment, service: Name {
    if is_added_outage(whole, before, @schedule, moment, service) {
      @services.has(service) and any at in moments {
        at <= moment and is_added_outage(whole, before, @schedule, at, service)
      }
    }
  } by {
    conflicts.only_added_time_matters(whole, before, @schedule, name, moment, service)
    added_at_turning_point(whole, before, @schedule, name, moments, moment, service)
  }

  was_down = outages_at(whole, before, moments, @services)
  is_down = outages_at(whole, @schedule, moments, @services)
  for row, at in moments {
    invariant every done in 0..row {
      every service in @services {
        not is_added_outage(whole, before, @schedule, moments[done], service)
      }
    }

    is_added = List.filled_by(@services.size, i => is_down[row][i] and not was_down[row][i])
    if not is_added.has(true) { continue }
    conflict = @conflict_at(at, name, is_added)
    prove every service: Name {
      conflict.services.has(service) == is_added_outage(whole, before, @schedule, at, service)
    }

    prove every earlier in moments {
      every service in @services {
        at <= earlier or not is_added_outage(whole, before, @schedule, earlier, service)
      }
    }

    return conflict
  }

  none
}

// For each moment, whether each service would be down and not excused, with every other machine up.
fn outages_at(
  whole: Estate,
  schedule: Schedule,
  moments: [Moment],
  services: [Name],
) -> List<List<Bool>> {
  claim result.size == moments.size
  claim every at, row in result {
    row.size == services.size and every i, service in services {
      row[i] == is_outage(whole, schedule, moments[at], service)
    }
  }

  nothing_wrong = whole.circuit.gates.map(_ => Status.up)
  plans = plans_of(whole, schedule)
  prove every moment: Moment, service: Name {
    if whole.parts.has(service) {
      loses(whole, nothing_wrong, plans, moment, whole.parts[service].gate)
        == is_outage(whole, schedule, moment, service)
    }
  } by {
    plans_decide(whole, nothing_wrong, schedule, plans, moment, service)
    nothing_is_in_doubt(whole, schedule, moment, service)
  }

  lost_by_moment(whole, nothing_wrong, plans, moments, whole.gates_of(services))
}

// Describes the loss of some services at a moment, to whoever is booking the window of that name.
fn Forecast.conflict_at(self, at: Moment, name: Name, is_among: [Bool]) -> Conflict {
  require is_among.size == @services.size
  claim result.at == at, result.has_windows(@situation.estate, @schedule, name)
  claim result.services.is_empty() == not is_among.has(true)
  claim every service: Name {
    result.services.has(service)
      == any i in 0..is_among.size { is_among[i] and @services[i] == service }
  }

  services = pick(@services, is_among)
  proof picked_dependents(self, is_among, services)
  others = @windows_beneath(is_among, at).filter(other => other != name)
  Conflict { at, services, windows: others }
}

// The windows that are open at a moment and that any of some services depends on, in order of name.
fn Forecast.windows_beneath(self, is_among: [Bool], at: Moment) -> List<Name> {
  require is_among.size == @services.size
  claim every name: Name {
    result.has(name) == (is_open_at(@schedule, at, name) and @has_dependent(name, is_among))
  }

  @schedule.keys()
    .filter(name => @schedule[name].is_open(at) and @is_needed(name, is_among))
    .sorted()
}

fn Forecast.is_needed(self, name: Name, is_among: [Bool]) -> Bool {
  claim result == @has_dependent(name, is_among)

  pick(@is_dependent[name], is_among).has(true)
}
