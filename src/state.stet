// The stored data, and the rules that it follows.
import error
import server/saved_state { Tx }
import server/store
import ./airport { Airport }

// The role of those who set the tables and manage accounts. Agents have role 0.
pub const supervisor = 1

const tables_key = "current"

pub type State { tables: store.Table<Text, Airport> = store.Table() }
pub State is store.Tables

pub const database = saved_state.Database<State>.new()

pub fn State.airport(self) -> Airport {
  @tables.get(tables_key)
    else fail error.conflict("The airport's tables haven't been supplied.", code: "no_tables")
}

pub fn State.set_airport(edit self, take tables: Airport) {
  tables.validate()
  @tables.put(tables_key, tables)
}

pub State is saved_state.Stored {
  keeps_members = true

  // This runs after every change, whichever route or job made it. If a rule is broken, nothing is
  // saved.
  fn rules(before: State, after: State, edit tx: Tx) {
    // A new table won't compile until it's listed here.
    State { tables } = after

    by_supervisor = tables.all_changes(before.tables, (_, _, _) => tx.role >= supervisor)
    tx.guard_rule("only a supervisor changes the tables", by_supervisor)
  }
}
