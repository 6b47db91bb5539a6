// The stored data, and the rules that it follows. Rows are kept in memory, and each change is
// synced to a log on disk before its response is sent.
import server/saved_state { Tx }
import server/store
import ./access { Role }
import ./reports { Report }

// `reports` has each machine's latest report, which stays after it has expired.
pub type State { pub reports: store.Table<Text, Report> = store.Table() }
pub State is store.Tables

pub const database = saved_state.Database<State>.new()

pub State is saved_state.Stored {
  // This runs after every change, whichever route made it. If a rule is broken, nothing is saved.
  fn rules(before: State, after: State, edit tx: Tx) {
    State { reports } = after  // A new table won't compile until it's listed here.

    by_monitor = reports.all_changes(before.reports, (_, _, new) => {
      new is none or tx.role == Role.monitor.number
    })

    tx.guard_rule("only a monitor reports", by_monitor)
  }
}
