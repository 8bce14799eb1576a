// The stored data, and the rules that every change to it has to pass.
import server/saved_state { Tx }
import server/store
import ./access
import ./cargo { Name, Priority }

pub type State {
  pub priorities: store.Table<Text, Priority> = store.Table(),  // by kind of cargo
}

pub State is store.Tables

pub const database = saved_state.Database<State>.new()

pub State is saved_state.Stored {
  keeps_members = true

  // This runs after every change, whichever route made it. If a rule is broken, nothing is saved.
  fn rules(before: State, after: State, edit tx: Tx) {
    // A new table won't compile until it's listed here.
    State { priorities } = after

    by_coordinator = access.is_coordinator(tx.role)
    tx.guard_rule(
      "only the coordinator sets priorities",
      priorities.all_changes(before.priorities, (_, _, _) => by_coordinator),
    )
  }
}
