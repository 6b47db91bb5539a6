// What conflicts and risks are, by the model's own formulas and at every moment. Only claims use
// this.
import ./estate { Estate }
import ./health
import ./names { Name }
import ./reports { Status }
import ./windows { is_open_at, is_out, Schedule, Window }

part proofs/conflicts

pub spec fn all_up(whole: Estate) -> [Status] { whole.circuit.gates.map(_ => Status.up) }

pub spec fn out_at(whole: Estate, schedule: Schedule, moment: Moment) -> [Name] {
  whole.parts.keys().filter(name => is_out(schedule, moment, name))
}

pub spec fn during(
  whole: Estate,
  statuses: [Status],
  schedule: Schedule,
  moment: Moment,
) -> [Status] {
  whole.with_out(statuses, out_at(whole, schedule, moment))
}

pub spec fn is_excused(schedule: Schedule, moment: Moment, service: Name) -> Bool {
  any name, window in schedule {
    is_open_at(schedule, moment, name) and window.accepts_outage.has(service)
  }
}

// Whether a service would be down and not excused, with every other machine up.
pub spec fn is_outage(whole: Estate, schedule: Schedule, moment: Moment, service: Name) -> Bool {
  opaque
  whole.surely_fails(during(whole, all_up(whole), schedule, moment), service)
    and not is_excused(schedule, moment, service)
}

// Whether it would be down or unknown and not excused, with every other machine as in `statuses`.
pub spec fn is_lost(
  whole: Estate,
  statuses: [Status],
  schedule: Schedule,
  moment: Moment,
  service: Name,
) -> Bool {
  opaque
  not whole.surely_works(during(whole, statuses, schedule, moment), service)
    and not is_excused(schedule, moment, service)
}

// Whether it's a service that would work with everything up.
pub spec fn is_viable(whole: Estate, service: Name) -> Bool {
  whole.parts.get(service)?.kind == :service and whole.surely_works(all_up(whole), service)
}

pub spec fn depends_on_window(
  whole: Estate,
  schedule: Schedule,
  name: Name,
  service: Name,
) -> Bool {
  opaque
  schedule.get(name) is some(window)
    and any it in window.components { whole.depends_on(service, it) }
}

// Whether a service, at a moment, is one that's looked at for the window of that name.
pub spec fn is_considered(
  whole: Estate,
  schedule: Schedule,
  from: Moment,
  name: Name,
  moment: Moment,
  service: Name,
) -> Bool {
  moment >= from
    and is_open_at(schedule, moment, name)
    and is_viable(whole, service)
    and depends_on_window(whole, schedule, name, service)
}

pub spec fn is_conflict(
  whole: Estate,
  schedule: Schedule,
  from: Moment,
  name: Name,
  moment: Moment,
  service: Name,
) -> Bool {
  is_considered(whole, schedule, from, name, moment, service)
    and is_outage(whole, schedule, moment, service)
}

// Whether `after` is `before` and one more window.
pub spec fn is_added(before: Schedule, after: Schedule, name: Name) -> Bool {
  not before.has(name) and after.has(name) and every other: Name {
    other == name or identical(after.get(other), before.get(other))
  }
}

// Whether each outage that no open window accepts was already there, whatever the service depends
// on.
pub spec fn adds_no_outage(whole: Estate, before: Schedule, after: Schedule, from: Moment) -> Bool {
  opaque
  every moment: Moment, service: Name {
    if moment >= from
        and whole.parts.get(service)?.kind == :service
        and is_outage(whole, after, moment, service) {
      is_outage(whole, before, moment, service)
    }
  }
}

// Whether `after` is `before` with this end for one window.
pub spec fn has_new_end(before: Schedule, after: Schedule, name: Name, ends_at: Moment) -> Bool {
  before.get(name) is some(booked)
    and after.get(name)?.value == Window { ..booked.value, ends_at }
    and every other: Name {
      other == name or identical(after.get(other), before.get(other))
    }
}

pub spec fn is_extended(before: Schedule, after: Schedule, name: Name) -> Bool {
  after.get(name) is some(window)
    and has_new_end(before, after, name, window.ends_at)
    and before[name].ends_at < window.ends_at
}

pub spec fn is_added_outage(
  whole: Estate,
  before: Schedule,
  after: Schedule,
  moment: Moment,
  service: Name,
) -> Bool {
  whole.parts.get(service)?.kind == :service
    and is_outage(whole, after, moment, service)
    and not is_outage(whole, before, moment, service)
}
