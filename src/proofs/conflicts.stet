// A window only looks at some services, and this shows that it can't harm the others.
part of conflicts

pub proof fn no_conflict_no_new_outage(
  whole: Estate,
  before: Schedule,
  after: Schedule,
  from: Moment,
  name: Name,
) {
  require is_added(before, after, name)
  require every moment: Moment, service: Name {
    not is_conflict(whole, after, from, name, moment, service)
  }

  claim adds_no_outage(whole, before, after, from)

  prove every moment: Moment, service: Name {
    if moment >= from
        and whole.parts.get(service)?.kind == :service
        and is_outage(whole, after, moment, service) {
      is_outage(whole, before, moment, service)
    }
  } by {
    others_were_down_already(whole, before, after, name, moment, service)
  }
}

proof fn others_were_down_already(
  whole: Estate,
  before: Schedule,
  after: Schedule,
  name: Name,
  moment: Moment,
  service: Name,
) {
  require is_added(before, after, name), whole.parts.get(service)?.kind == :service
  require not is_considered(whole, after, moment, name, moment, service)
  require is_outage(whole, after, moment, service)
  claim is_outage(whole, before, moment, service)

  spec earlier = during(whole, all_up(whole), before, moment)
  spec later = during(whole, all_up(whole), after, moment)
  prove whole.has_statuses(earlier) and whole.has_statuses(later)
  prove not is_excused(before, moment, service)
  if is_viable(whole, service) {
    prove every other, part in whole.parts {
      if whole.depends_on(service, other) { earlier[part.gate] == later[part.gate] }
    } by {
      prove is_out(before, moment, other) == is_out(after, moment, other)
    }

    estate.only_dependencies_matter(whole, earlier, later, service)
  } else {
    // It's down even with everything up.
    estate.circuit_decides(whole, all_up(whole), service)
    estate.more_down_never_helps(whole, all_up(whole), earlier, service)
  }
}

// A later end takes no excuse away, so it can't harm a service that's down with everything up.
pub proof fn only_added_time_matters(
  whole: Estate,
  before: Schedule,
  after: Schedule,
  name: Name,
  moment: Moment,
  service: Name,
) {
  require is_extended(before, after, name), is_added_outage(whole, before, after, moment, service)
  claim before[name].ends_at <= moment < after[name].ends_at, is_viable(whole, service)

  prove not is_excused(before, moment, service)

  if not (before[name].ends_at <= moment < after[name].ends_at) {
    same_components_out(whole, before, after, moment)
  }

  estate.circuit_decides(whole, all_up(whole), service)
  estate.more_down_never_helps(
    whole,
    all_up(whole),
    during(whole, all_up(whole), before, moment),
    service,
  )
}

proof fn same_components_out(whole: Estate, one: Schedule, other: Schedule, moment: Moment) {
  require every name: Name { is_out(one, moment, name) == is_out(other, moment, name) }
  claim during(whole, all_up(whole), one, moment) == during(whole, all_up(whole), other, moment)
}
