// The stored data, and the rules that it follows. Rows are kept in memory, and each change is
// synced to a log on disk before its response is sent. The changes are in state/.
import json { Json }
import server/saved_state { Tx }
import server/store
import ./access { Role }
import ./clocks { Time }
import ./conflicts { adds_no_outage, has_new_end, is_added, is_extended }
import ./estate
import ./forecast { Conflict, Forecast, Outlook }
import ./model { Component, ComponentType, Kind, Model }
import ./names { Name }
import ./redundancy
import ./reports { NewReport, Reason, Report }
import ./situation { Situation }
import ./windows { OpenWindows, Schedule, Window }

part state/booking, state/editing, state/reporting

// The model's tables are private, so that `edit_model` is the only way to change them. `reports`
// has each machine's latest report, which stays after it has expired. `deadlines` has when each
// expires by the steady clock, whose readings mean nothing after a restart. `windows` is private
// too, so that `book` is the only way to add one. It may still have some that have ended.
pub type State {
  types: store.Table<Name, ComponentType> = store.Table(),
  components: store.Table<Name, Component> = store.Table(),
  pub reports: store.Table<Text, Report> = store.Table(),
  pub deadlines: store.Table<Text, MonotonicTime, store.Unsaved> = store.Table(),
  windows: store.Table<Name, Frozen<Window>> = store.Table(),
}

pub State is store.Tables

pub const database = saved_state.Database<State>.new()

pub spec fn State.has_model(self, definitions: Model) -> Bool {
  every name: Name {
    identical(definitions.types.get(name), @types.row(name))
      and identical(definitions.components.get(name), @components.row(name))
  }
}

pub fn State.model(self) -> Model {
  claim @has_model(result)

  Model {
    types: Map.of_pairs(@types.all().to_list()),
    components: Map.of_pairs(@components.all().to_list()),
  }
}

pub fn State.is_machine(self, name: Str) -> Bool {
  claim result
    == (Name.of(name) is some(key)
      and @components.row(key) is some(it)
      and @types.row(it.type_name)?.kind == :machine)

  component = @components.get(Name.of(name) else return false) else return false
  @types.get(component.type_name)?.kind == :machine
}

pub State is saved_state.Stored {
  // This runs after every change, whichever route made it. If a rule is broken, nothing is saved.
  fn rules(before: State, after: State, edit tx: Tx) {
    // A new table won't compile until it's listed.
    State { types, components, reports, deadlines, windows } = after

    is_architect = tx.role == Role.architect.number
    by_architect = types.all_changes(before.types, (_, _, _) => is_architect)
      and components.all_changes(before.components, (_, _, _) => is_architect)
    tx.guard_rule("only an architect changes the model", by_architect)

    by_monitor = reports.all_changes(before.reports, (name, _, new) => {
      if new is none { not after.is_machine(name) } else { tx.role == Role.monitor.number }
    })

    tx.guard_rule("only a monitor changes a machine's report", by_monitor)

    renewed_by_monitor = deadlines.all_changes(before.deadlines, (_, saved, new) => {
      saved is none or new is none or tx.role == Role.monitor.number
    })

    tx.guard_rule("only a monitor moves a report's deadline", renewed_by_monitor)

    by_operator = windows.all_changes(before.windows, (_, saved, new) => {
      tx.role == Role.operator.number
        or (new is none and saved is some(it) and it.ends_at <= tx.now)
    })

    tx.guard_rule("only an operator books or cancels a window", by_operator)

    of_machines =
      reports.all_changes(before.reports, (name, _, new) => new is none or after.is_machine(name))
    kept_of_machines = tx.keeps_rule("only a machine is reported on", of_machines)
    proved require kept_of_machines

    expire = reports.all_changes(before.reports, (_, _, new) => {
      report = new else return true
      report.received_at <= tx.now and report.expires_at <= report.received_at + 7 * 24h
    })

    kept_expire = tx.keeps_rule("a report expires within a week of its arrival", expire)
    proved require kept_expire

    // The saved time never goes back, so no run of reports can make room for a late one. It's only
    // given up if our clock has been set back to before the report was observed and arrived.
    in_order = reports.all_changes(before.reports, (_, saved, new) => {
      (some(earlier), some(later)) = (saved, new) else return true
      later.observed_at >= earlier.observed_at
        or min(earlier.observed_at, earlier.received_at) > later.received_at
    })

    kept_in_order = tx.keeps_rule("a machine's time of observation never goes back", in_order)
    proved require kept_in_order
  }
}
