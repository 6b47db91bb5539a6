// The saved windows, and the changes that book one, give it another end or cancel it.
part of state

// Whether `schedule` has just the windows that haven't ended.
pub spec fn State.has_schedule(self, now: Moment, schedule: Schedule) -> Bool {
  every name: Name {
    identical(
      schedule.get(name),
      if @windows.row(name) is some(it) and now < it.ends_at { some(it) } else { none },
    )
  }
}

pub fn State.schedule(self, now: Moment) -> Schedule {
  claim @has_schedule(now, result)

  var schedule = Map.of_pairs(@windows.all().to_list())
  schedule.retain((_, window) => not window.has_ended(now))
  schedule
}

pub spec fn State.has_open(self, now: Moment, open: OpenWindows) -> Bool {
  opaque
  any schedule: Schedule {
    @has_schedule(now, schedule) and every name: Name {
      open.names.has(name) == windows.is_open_at(schedule, now, name)
        and open.components.has(name) == windows.is_out(schedule, now, name)
    }
  }
}

pub fn State.open_windows(self, now: Moment) -> OpenWindows {
  claim @has_open(now, result)

  windows.open_at(@schedule(now), now)
}

pub const max_windows = 500

// Why a window can't be booked, or given another end.
pub type Refusal =
  | invalid(field: Text, message: Text)
  | name_taken
  | too_many_windows
  | conflict(Conflict)

// Whether just this window has been added since `earlier`, has this outlook, and adds no outage.
pub spec fn State.has_booked(
  self,
  earlier: State,
  name: Name,
  window: Window,
  situation: Situation,
  now: Moment,
  outlook: Outlook,
) -> Bool {
  opaque
  any before: Schedule, after: Schedule {
    earlier.has_schedule(now, before)
      and @has_schedule(now, after)
      and is_added(before, after, name)
      and after.get(name)?.value == window
      and outlook.is_true_of(situation, after, now, name)
      and adds_no_outage(situation.estate, before, after, now)
  }
}

pub fn State.book(
  edit self,
  name: Name,
  window: Window,
  situation: Situation,
  now: Moment,
) -> Outlook fails Refusal {
  proved require @has_model(Model {
    types: situation.estate.model.types,
    components: situation.estate.model.components,
  })

  claim if succeeds { @has_booked(old self, name, window, situation, now, result) }
  claim if fails { identical(self, old self) }

  @check_window(window, now)
  var schedule = @schedule(now)
  spec others = schedule
  if schedule.has(name) { fail Refusal.name_taken }
  if schedule.size >= max_windows { fail Refusal.too_many_windows }

  row = Frozen.of(window)
  schedule[name] = row
  ahead = Forecast(situation, schedule, now)
  if ahead.first_conflict(name) is some(conflict) { fail Refusal.conflict(conflict) }
  proof conflicts.no_conflict_no_new_outage(situation.estate, others, ahead.schedule, now, name)

  @remove_ended_windows(now)
  @windows.insert(name, row)
  ahead.outlook(name)
}

// Whether just this window's end has changed since `earlier`, it has this outlook, and a later end
// has added no outage.
pub spec fn State.has_changed_end(
  self,
  earlier: State,
  name: Name,
  window: Window,
  situation: Situation,
  now: Moment,
  outlook: Outlook,
) -> Bool {
  opaque
  any before: Schedule, after: Schedule {
    earlier.has_schedule(now, before)
      and @has_schedule(now, after)
      and has_new_end(before, after, name, window.ends_at)
      and after.get(name)?.value == window
      and outlook.is_true_of(situation, after, now, name)
      and (window.ends_at <= before[name].ends_at
        or adds_no_outage(situation.estate, before, after, now))
  }
}

// Returns the changed window and its outlook, or none if there's no such window.
pub fn State.change_end(
  edit self,
  name: Name,
  ends_at: Moment,
  situation: Situation,
  now: Moment,
) -> (Window, Outlook)? fails Refusal {
  proved require @has_model(Model {
    types: situation.estate.model.types,
    components: situation.estate.model.components,
  })

  claim if succeeds and result is some((window, outlook)) {
    window.ends_at == ends_at and @has_changed_end(old self, name, window, situation, now, outlook)
  }

  claim if fails or result is none { identical(self, old self) }
  claim if (old @windows).row(name)?.ends_at == ends_at { identical(self, old self) }
  claim if fails Refusal.conflict(first) {
    any before: Schedule, after: Schedule {
      @has_schedule(now, before)
        and has_new_end(before, after, name, ends_at)
        and is_extended(before, after, name)
        and first.is_first_added(situation.estate, before, after, name)
    }
  }

  before = @schedule(now)
  booked = try before.get(name)
  window = Window { ..booked.value, ends_at }
  check_end(window, now)

  row = Frozen.of(window)
  var schedule = copy before
  schedule[name] = row
  ahead = Forecast(situation, schedule, now)

  // A later end books more time, so it mustn't add an outage. An earlier one is like a
  // cancellation.
  if ends_at > booked.ends_at and ahead.first_added_outage(before, name) is some(it) {
    fail Refusal.conflict(it)
  }

  if ends_at != booked.ends_at { @windows.put(name, row) }
  prove has_new_end(before, ahead.schedule, name, ends_at)
  prove ends_at <= booked.ends_at or adds_no_outage(situation.estate, before, ahead.schedule, now)
  (window, ahead.outlook(name))
}

fn State.check_window(self, window: Window, now: Moment) {
  if @unknown_component(window) is some(name) {
    fail Refusal.invalid("components", "{name} isn't a component")
  }

  if @unknown_service(window) is some(name) {
    fail Refusal.invalid("accepts_outage", "{name} isn't a service")
  }

  check_end(window, now)
}

fn State.unknown_component(self, window: Window) -> Name? {
  copy window.components.first_where(name => not @components.has(name))
}

fn State.unknown_service(self, window: Window) -> Name? {
  copy window.accepts_outage.first_where(name => @kind_of(name) != :service)
}

fn State.kind_of(self, name: Name) -> Kind? {
  type_name = try @components.read(name, it => copy it.type_name)
  @types.read(type_name, it => it.kind)
}

fn check_end(window: Window, now: Moment) {
  if window.ends_at <= max(window.starts_at, now) {
    fail Refusal.invalid("ends_at", "it must be after both the start and now")
  }
}

// Returns false if there's no such window.
pub fn State.cancel(edit self, name: Name, now: Moment) -> Bool {
  if not @schedule(now).has(name) { return false }
  @windows.remove(name)
  true
}

// A change that counts on their having ended calls this, or setting the clock back would bring them
// back.
fn State.remove_ended_windows(edit self, now: Moment) {
  claim every name: Name {
    identical(
      @windows.row(name),
      if (old @windows).row(name) is some(it) and now < it.ends_at { some(it) } else { none },
    )
  }

  for (name, window) in @windows.all().to_list() {
    if window.has_ended(now) { @windows.remove(name) }
  }
}
