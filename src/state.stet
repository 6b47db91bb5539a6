// The stored data, and the rules that it follows. Rows are kept in memory, and each change is
// synced to a log on disk before its response is sent.
import json { Json }
import server/saved_state { Tx }
import server/store
import ./access { Role }
import ./clocks { Time }
import ./conflicts { adds_no_outage, has_new_end, is_added, is_extended }
import ./estate
import ./forecast { Conflict, Forecast, Outlook }
import ./model { Component, ComponentType, Kind, Model }
import ./names { Name }
import ./redundancy
import ./reports { NewReport, Reason, Report }
import ./situation { Situation }
import ./windows { OpenWindows, Schedule, Window }

part state/reporting

// The model's tables are private, so that `edit_model` is the only way to change them. `reports`
// has each machine's latest report, which stays after it has expired. `deadlines` has when each
// expires by the steady clock, whose readings mean nothing after a restart. `windows` is private
// too, so that `book` is the only way to add one. It may still have some that have ended.
pub type State {
  types: store.Table<Name, ComponentType> = store.Table(),
  components: store.Table<Name, Component> = store.Table(),
  pub reports: store.Table<Text, Report> = store.Table(),
  pub deadlines: store.Table<Text, MonotonicTime, store.Unsaved> = store.Table(),
  windows: store.Table<Name, Frozen<Window>> = store.Table(),
}

pub State is store.Tables

pub const database = saved_state.Database<State>.new()

pub spec fn State.has_model(self, definitions: Model) -> Bool {
  every name: Name {
    identical(definitions.types.get(name), @types.row(name))
      and identical(definitions.components.get(name), @components.row(name))
  }
}

pub fn State.model(self) -> Model {
  claim @has_model(result)

  Model {
    types: Map.of_pairs(@types.all().to_list()),
    components: Map.of_pairs(@components.all().to_list()),
  }
}

pub fn State.is_machine(self, name: Str) -> Bool {
  claim result
    == (Name.of(name) is some(key)
      and @components.row(key) is some(it)
      and @types.row(it.type_name)?.kind == :machine)

  component = @components.get(Name.of(name) else return false) else return false
  @types.get(component.type_name)?.kind == :machine
}

fn State.kind_of(self, name: Name) -> Kind? {
  type_name = try @components.read(name, it => copy it.type_name)
  @types.read(type_name, it => it.kind)
}

// Each entry replaces the whole definition of that name, or removes it if it's none.
pub data ModelEdit is Json {
  types: Map<Name, ComponentType?> = Map(),
  components: Map<Name, Component?> = Map(),
}

// Fails with a model.Problem if the result isn't a model that can be evaluated, or lacks what a
// window names. The State is then half edited, so the change has to be given up.
pub fn State.edit_model(edit self, changes: ModelEdit, now: Moment) {
  claim if succeeds {
    any estate.compile(definitions) returned whole {
      @has_model(definitions) and redundancy.counts_once(whole)
    }
  }

  for name, definition in changes.types {
    if definition is some(new) { @types.put(name, new) } else { @types.remove(name) }
  }

  for name, component in changes.components {
    if component is some(new) { @components.put(name, new) } else { @components.remove(name) }
  }

  @check_windows_fit(now)
  @remove_ended_windows(now)
  redundancy.check_counts(estate.compile(@model()))

  // A new machine mustn't inherit the report of an old one that had its name.
  for name in @reports.all().keys() {
    if @is_machine(name) { continue }
    @reports.remove(name)
    @deadlines.remove(name)
  }
}

fn State.check_windows_fit(self, now: Moment) {
  for name, window in @schedule(now) {
    if @unknown_component(window.value) is some(it) {
      fail model.component_problem(it, "the window {name} names it, so it can't be removed")
    }

    if @unknown_service(window.value) is some(it) {
      fail model.component_problem(
        it,
        "the window {name} accepts its outage, so it must be a service",
      )
    }
  }
}

fn State.unknown_component(self, window: Window) -> Name? {
  copy window.components.first_where(name => not @components.has(name))
}

fn State.unknown_service(self, window: Window) -> Name? {
  copy window.accepts_outage.first_where(name => @kind_of(name) != :service)
}

// Whether `schedule` has just the windows that haven't ended.
pub spec fn State.has_schedule(self, now: Moment, schedule: Schedule) -> Bool {
  every name: Name {
    identical(
      schedule.get(name),
      if @windows.row(name) is some(it) and now < it.ends_at { some(it) } else { none },
    )
  }
}

pub fn State.schedule(self, now: Moment) -> Schedule {
  claim @has_schedule(now, result)

  var schedule = Map.of_pairs(@windows.all().to_list())
  schedule.retain((_, window) => not window.has_ended(now))
  schedule
}

pub spec fn State.has_open(self, now: Moment, open: OpenWindows) -> Bool {
  opaque
  any schedule: Schedule {
    @has_schedule(now, schedule) and every name: Name {
      open.names.has(name) == windows.is_open_at(schedule, now, name)
        and open.components.has(name) == windows.is_out(schedule, now, name)
    }
  }
}

pub fn State.open_windows(self, now: Moment) -> OpenWindows {
  claim @has_open(now, result)

  windows.open_at(@schedule(now), now)
}

pub const max_windows = 500

// Why a window can't be booked, or given another end.
pub type Refusal =
  | invalid(field: Text, message: Text)
  | name_taken
  | too_many_windows
  | conflict(Conflict)

// Whether just this window has been added since `earlier`, has this outlook, and adds no outage.
pub spec fn State.has_booked(
  self,
  earlier: State,
  name: Name,
  window: Window,
  situation: Situation,
  now: Moment,
  outlook: Outlook,
) -> Bool {
  opaque
  any before: Schedule, after: Schedule {
    earlier.has_schedule(now, before)
      and @has_schedule(now, after)
      and is_added(before, after, name)
      and after.get(name)?.value == window
      and outlook.is_true_of(situation, after, now, name)
      and adds_no_outage(situation.estate, before, after, now)
  }
}

pub fn State.book(
  edit self,
  name: Name,
  window: Window,
  situation: Situation,
  now: Moment,
) -> Outlook fails Refusal {
  proved require @has_model(Model {
    types: situation.estate.model.types,
    components: situation.estate.model.components,
  })

  claim if succeeds { @has_booked(old self, name, window, situation, now, result) }
  claim if fails { identical(self, old self) }

  @check_window(window, now)
  var schedule = @schedule(now)
  spec others = schedule
  if schedule.has(name) { fail Refusal.name_taken }
  if schedule.size >= max_windows { fail Refusal.too_many_windows }

  row = Frozen.of(window)
  schedule[name] = row
  ahead = Forecast(situation, schedule, now)
  if ahead.first_conflict(name) is some(conflict) { fail Refusal.conflict(conflict) }
  proof conflicts.no_conflict_no_new_outage(situation.estate, others, ahead.schedule, now, name)

  @remove_ended_windows(now)
  @windows.insert(name, row)
  ahead.outlook(name)
}

// Whether just this window's end has changed since `earlier`, it has this outlook, and a later end
// has added no outage.
pub spec fn State.has_changed_end(
  self,
  earlier: State,
  name: Name,
  window: Window,
  situation: Situation,
  now: Moment,
  outlook: Outlook,
) -> Bool {
  opaque
  any before: Schedule, after: Schedule {
    earlier.has_schedule(now, before)
      and @has_schedule(now, after)
      and has_new_end(before, after, name, window.ends_at)
      and after.get(name)?.value == window
      and outlook.is_true_of(situation, after, now, name)
      and (window.ends_at <= before[name].ends_at
        or adds_no_outage(situation.estate, before, after, now))
  }
}

// Returns the changed window and its outlook, or none if there's no such window.
pub fn State.change_end(
  edit self,
  name: Name,
  ends_at: Moment,
  situation: Situation,
  now: Moment,
) -> (Window, Outlook)? fails Refusal {
  proved require @has_model(Model {
    types: situation.estate.model.types,
    components: situation.estate.model.components,
  })

  claim if succeeds and result is some((window, outlook)) {
    window.ends_at == ends_at and @has_changed_end(old self, name, window, situation, now, outlook)
  }

  claim if fails or result is none { identical(self, old self) }
  claim if (old @windows).row(name)?.ends_at == ends_at { identical(self, old self) }
  claim if fails Refusal.conflict(first) {
    any before: Schedule, after: Schedule {
      @has_schedule(now, before)
        and has_new_end(before, after, name, ends_at)
        and is_extended(before, after, name)
        and first.is_first_added(situation.estate, before, after, name)
    }
  }

  before = @schedule(now)
  booked = try before.get(name)
  window = Window { ..booked.value, ends_at }
  check_end(window, now)

  row = Frozen.of(window)
  var schedule = copy before
  schedule[name] = row
  ahead = Forecast(situation, schedule, now)

  // A later end books more time, so it mustn't add an outage. An earlier one is like a
  // cancellation.
  if ends_at > booked.ends_at
      and ahead.first_added_outage(situation.estate, before, name) is some(it) {
    fail Refusal.conflict(it)
  }

  if ends_at != booked.ends_at { @windows.put(name, row) }
  prove has_new_end(before, ahead.schedule, name, ends_at)
  prove ends_at <= booked.ends_at or adds_no_outage(situation.estate, before, ahead.schedule, now)
  (window, ahead.outlook(name))
}

fn State.check_window(self, window: Window, now: Moment) {
  if @unknown_component(window) is some(name) {
    fail Refusal.invalid("components", "{name} isn't a component")
  }

  if @unknown_service(window) is some(name) {
    fail Refusal.invalid("accepts_outage", "{name} isn't a service")
  }

  check_end(window, now)
}

fn check_end(window: Window, now: Moment) {
  if window.ends_at <= max(window.starts_at, now) {
    fail Refusal.invalid("ends_at", "it must be after both the start and now")
  }
}

// Returns false if there's no such window.
pub fn State.cancel(edit self, name: Name, now: Moment) -> Bool {
  if not @schedule(now).has(name) { return false }
  @windows.remove(name)
  true
}

// A change that counts on their having ended calls this, or setting the clock back would bring them
// back.
fn State.remove_ended_windows(edit self, now: Moment) {
  claim every name: Name {
    identical(
      @windows.row(name),
      if (old @windows).row(name) is some(it) and now < it.ends_at { some(it) } else { none },
    )
  }

  for (name, window) in @windows.all().to_list() {
    if window.has_ended(now) { @windows.remove(name) }
  }
}

pub State is saved_state.Stored {
  // This runs after every change, whichever route made it. If a rule is broken, nothing is saved.
  fn rules(before: State, after: State, edit tx: Tx) {
    // A new table won't compile until it's listed.
    State { types, components, reports, deadlines, windows } = after

    is_architect = tx.role == Role.architect.number
    by_architect = types.all_changes(before.types, (_, _, _) => is_architect)
      and components.all_changes(before.components, (_, _, _) => is_architect)
    tx.guard_rule("only an architect changes the model", by_architect)

    by_monitor = reports.all_changes(before.reports, (name, _, new) => {
      if new is none { not after.is_machine(name) } else { tx.role == Role.monitor.number }
    })

    tx.guard_rule("only a monitor changes a machine's report", by_monitor)

    renewed_by_monitor = deadlines.all_changes(before.deadlines, (_, saved, new) => {
      saved is none or new is none or tx.role == Role.monitor.number
    })

    tx.guard_rule("only a monitor moves a report's deadline", renewed_by_monitor)

    by_operator = windows.all_changes(before.windows, (_, saved, new) => {
      tx.role == Role.operator.number
        or (new is none and saved is some(it) and it.ends_at <= tx.now)
    })

    tx.guard_rule("only an operator books or cancels a window", by_operator)

    of_machines =
      reports.all_changes(before.reports, (name, _, new) => new is none or after.is_machine(name))
    kept_of_machines = tx.keeps_rule("only a machine is reported on", of_machines)
    proved require kept_of_machines

    expire = reports.all_changes(before.reports, (_, _, new) => {
      report = new else return true
      report.received_at <= tx.now and report.expires_at <= report.received_at + 7 * 24h
    })

    kept_expire = tx.keeps_rule("a report expires within a week of its arrival", expire)
    proved require kept_expire

    // The saved time never goes back, so no run of reports can make room for a late one. It's only
    // given up if our clock has been set back to before the report was observed and arrived.
    in_order = reports.all_changes(before.reports, (_, saved, new) => {
      (some(earlier), some(later)) = (saved, new) else return true
      later.observed_at >= earlier.observed_at
        or min(earlier.observed_at, earlier.received_at) > later.received_at
    })

    kept_in_order = tx.keeps_rule("a machine's time of observation never goes back", in_order)
    proved require kept_in_order
  }
}
