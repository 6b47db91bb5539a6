// The steps from gates and turning points to names and every moment.
part of forecast

spec fn Plan.is_for(self, whole: Estate, window: Window) -> Bool {
  @window.starts_at == window.starts_at and @window.ends_at == window.ends_at and every gate: Size {
    @out.has(gate) == whole.has_gate(window.components, gate)
      and @excused.has(gate) == whole.has_gate(window.accepts_outage, gate)
  }
}

spec fn are_plans(whole: Estate, schedule: Schedule, plans: [Plan]) -> Bool {
  opaque
  (every plan in plans {
    any _, window in schedule { plan.is_for(whole, window.value) }
  })
    and every _, window in schedule {
      any plan in plans { plan.is_for(whole, window.value) }
    }
}

spec fn takes_out(plans: [Plan], moment: Moment, gate: Int) -> Bool {
  any plan in plans {
    plan.window.is_open(moment) and any it in plan.out { it == gate }
  }
}

spec fn excuses(plans: [Plan], moment: Moment, gate: Int) -> Bool {
  any plan in plans {
    plan.window.is_open(moment) and any it in plan.excused { it == gate }
  }
}

spec fn off_at(statuses: [Status], plans: [Plan], moment: Moment) -> [Bool] {
  range_list(0, statuses.size)
    .map(gate => statuses.get(gate) != :up or takes_out(plans, moment, gate))
}

spec fn loses(whole: Estate, statuses: [Status], plans: [Plan], moment: Moment, gate: Int) -> Bool {
  opaque
  not circuit.works(whole.circuit.gates, off_at(statuses, plans, moment), gate)
    and not excuses(plans, moment, gate)
}

spec fn is_row(
  whole: Estate,
  statuses: [Status],
  plans: [Plan],
  moment: Moment,
  gates: [Size],
  row: [Bool],
) -> Bool {
  opaque
  row.size == gates.size
    and every i, gate in gates { row[i] == loses(whole, statuses, plans, moment, gate) }
}

proof fn plans_take_out(
  whole: Estate,
  schedule: Schedule,
  plans: [Plan],
  moment: Moment,
  gate: Size,
) {
  require are_plans(whole, schedule, plans)
  claim takes_out(plans, moment, gate) == whole.has_gate(out_at(whole, schedule, moment), gate)

  spec is_named = any _, window in schedule {
    window.is_open(moment) and whole.has_gate(window.components, gate)
  }

  prove takes_out(plans, moment, gate) == is_named
  prove is_named
    == any name, part in whole.parts { part.gate == gate and is_out(schedule, moment, name) }
}

proof fn plans_decide(
  whole: Estate,
  statuses: [Status],
  schedule: Schedule,
  plans: [Plan],
  moment: Moment,
  service: Name,
) {
  require whole.has_statuses(statuses), are_plans(whole, schedule, plans), whole.parts.has(service)

  spec gate = whole.parts[service].gate
  claim is_lost(whole, statuses, schedule, moment, service)
    == loses(whole, statuses, plans, moment, gate)

  spec off = off_at(statuses, plans, moment)
  spec after = during(whole, statuses, schedule, moment)
  prove excuses(plans, moment, gate) == is_excused(schedule, moment, service)
  prove every at in 0..off.size {
    takes_out(plans, moment, at) == whole.has_gate(out_at(whole, schedule, moment), at)
  } by {
    plans_take_out(whole, schedule, plans, moment, at)
  }

  estate.circuit_decides(whole, after, service)
  health.extremes_decide(whole.circuit.gates, after, after.map(it => it is :down), off, gate)
}

spec fn have_same_windows(schedule: Schedule, one: Moment, other: Moment) -> Bool {
  every _, window in schedule { window.is_open(one) == window.is_open(other) }
}

spec fn are_turning_points(schedule: Schedule, from: Moment, moments: [Moment]) -> Bool {
  moments.is_sorted()
    and moments.has(from)
    and (every moment in moments { moment >= from })
    and every _, window in schedule {
      (window.starts_at <= from or moments.has(window.starts_at))
        and (window.ends_at <= from or moments.has(window.ends_at))
    }
}

// Whether `found` has only moments at which a service is lost, in order, and one that stands for
// any other: it's no later, and has the same windows open.
spec fn are_losses(
  whole: Estate,
  statuses: [Status],
  schedule: Schedule,
  from: Moment,
  service: Name,
  found: [Moment],
) -> Bool {
  opaque
  found.is_sorted()
    and (every moment in found {
      moment >= from and is_lost(whole, statuses, schedule, moment, service)
    })
    and every moment: Moment {
      if moment >= from and is_lost(whole, statuses, schedule, moment, service) {
        any earlier in found {
          earlier <= moment and have_same_windows(schedule, earlier, moment)
        }
      }
    }
}

// The latest turning point stands for each moment until the next.
proof fn latest_stands_for(schedule: Schedule, from: Moment, moments: [Moment], moment: Moment) {
  require are_turning_points(schedule, from, moments), moment >= from
  claim any earlier in moments {
    earlier <= moment and have_same_windows(schedule, earlier, moment)
  }

  spec latest = moments.filter(it => it <= moment).max() else from
  prove have_same_windows(schedule, latest, moment)
}

proof fn same_windows_same_loss(
  whole: Estate,
  statuses: [Status],
  schedule: Schedule,
  one: Moment,
  other: Moment,
  service: Name,
) {
  require have_same_windows(schedule, one, other)
  claim is_lost(whole, statuses, schedule, one, service)
    == is_lost(whole, statuses, schedule, other, service)

  prove every name: Name { is_out(schedule, one, name) == is_out(schedule, other, name) }
  prove out_at(whole, schedule, one) == out_at(whole, schedule, other)
}

spec fn are_lost_among(
  whole: Estate,
  statuses: [Status],
  plans: [Plan],
  moments: [Moment],
  gate: Int,
  found: [Moment],
) -> Bool {
  opaque
  found.is_sorted() and every moment: Moment {
    found.has(moment) == (moments.has(moment) and loses(whole, statuses, plans, moment, gate))
  }
}

proof fn turning_points_decide(
  whole: Estate,
  statuses: [Status],
  schedule: Schedule,
  plans: [Plan],
  from: Moment,
  moments: [Moment],
  service: Name,
  found: [Moment],
) {
  require whole.has_statuses(statuses), are_plans(whole, schedule, plans), whole.parts.has(service)
  require are_turning_points(schedule, from, moments)
  require are_lost_among(whole, statuses, plans, moments, whole.parts[service].gate, found)
  claim are_losses(whole, statuses, schedule, from, service, found)

  prove every moment: Moment {
    found.has(moment)
      == (moments.has(moment) and is_lost(whole, statuses, schedule, moment, service))
  } by {
    plans_decide(whole, statuses, schedule, plans, moment, service)
  }

  prove every moment: Moment {
    if moment >= from and is_lost(whole, statuses, schedule, moment, service) {
      any earlier in found {
        earlier <= moment and have_same_windows(schedule, earlier, moment)
      }
    }
  } by {
    latest_stands_for(schedule, from, moments, moment)
    prove every earlier in moments {
      if have_same_windows(schedule, earlier, moment) { found.has(earlier) }
    } by {
      same_windows_same_loss(whole, statuses, schedule, earlier, moment, service)
    }
  }
}

// With no machine unknown, a service that isn't healthy is down.
proof fn nothing_is_in_doubt(whole: Estate, schedule: Schedule, moment: Moment, service: Name) {
  require whole.parts.has(service)
  claim is_lost(whole, all_up(whole), schedule, moment, service)
    == is_outage(whole, schedule, moment, service)

  spec after = during(whole, all_up(whole), schedule, moment)
  spec off = after.map(it => it is :down)
  estate.circuit_decides(whole, after, service)
  health.extremes_decide(whole.circuit.gates, after, off, off, whole.parts[service].gate)
}

// Whether `first` is the earliest moment of a window at which a service is considered and lost.
spec fn Forecast.is_first_loss(
  self,
  statuses: [Status],
  name: Name,
  service: Name,
  first: Moment?,
) -> Bool {
  opaque
  (if first is some(at) { @has_loss(statuses, name, at, service) }) and every moment: Moment {
    if @has_loss(statuses, name, moment, service) { first is some(at) and at <= moment }
  }
}

spec fn Forecast.has_loss(
  self,
  statuses: [Status],
  name: Name,
  moment: Moment,
  service: Name,
) -> Bool {
  is_considered(@situation.estate, @schedule, @from, name, moment, service)
    and is_lost(@situation.estate, statuses, @schedule, moment, service)
}

spec fn are_each_ones_losses(
  whole: Estate,
  statuses: [Status],
  schedule: Schedule,
  from: Moment,
  services: [Name],
  found: [List<Moment>],
) -> Bool {
  found.size == services.size and every i, service in services {
    are_losses(whole, statuses, schedule, from, service, found[i])
  }
}

spec fn are_dependents(
  whole: Estate,
  schedule: Schedule,
  name: Name,
  services: [Name],
  found: [Bool],
) -> Bool {
  found.size == services.size and every i, service in services {
    found[i] == depends_on_window(whole, schedule, name, service)
  }
}

proof fn losses_are_conflicts(ahead: Forecast, name: Name) {
  spec whole = ahead.situation.estate
  claim every moment: Moment, service: Name {
    ahead.has_loss(all_up(whole), name, moment, service)
      == is_conflict(whole, ahead.schedule, ahead.from, name, moment, service)
  } by {
    if whole.parts.has(service) { nothing_is_in_doubt(whole, ahead.schedule, moment, service) }
  }
}

spec fn Forecast.has_dependent(self, name: Name, is_among: [Bool]) -> Bool {
  opaque
  any i, service in @services {
    is_among.get(i) == true and depends_on_window(@situation.estate, @schedule, name, service)
  }
}

proof fn picked_dependents(ahead: Forecast, is_among: [Bool], picked: [Name]) {
  require is_among.size == ahead.services.size
  require every name: Name {
    picked.has(name) == any i in 0..is_among.size { is_among[i] and ahead.services[i] == name }
  }

  claim every name: Name {
    ahead.has_dependent(name, is_among) == any service in picked {
      depends_on_window(ahead.situation.estate, ahead.schedule, name, service)
    }
  }
}

// In the time that a later end adds, both schedules change only where the earlier one does.
proof fn added_at_turning_point(
  whole: Estate,
  before: Schedule,
  after: Schedule,
  name: Name,
  moments: [Moment],
  moment: Moment,
  service: Name,
) {
  require is_extended(before, after, name), is_added_outage(whole, before, after, moment, service)
  require before[name].ends_at <= moment < after[name].ends_at
  require every _, window in before {
    (if before[name].ends_at <= window.starts_at <= moment { moments.has(window.starts_at) })
      and if before[name].ends_at <= window.ends_at <= moment { moments.has(window.ends_at) }
  }

  claim any at in moments {
    at <= moment and is_added_outage(whole, before, after, at, service)
  }

  spec latest = moments.filter(it => it <= moment).max() else moment
  prove moments.has(latest) and before[name].ends_at <= latest <= moment
  same_windows_same_loss(whole, all_up(whole), before, latest, moment, service)
  same_windows_same_loss(whole, all_up(whole), after, latest, moment, service)
  nothing_is_in_doubt(whole, before, latest, service)
  nothing_is_in_doubt(whole, before, moment, service)
  nothing_is_in_doubt(whole, after, latest, service)
  nothing_is_in_doubt(whole, after, moment, service)
}
