// The stored data, and the rules that every change to it has to pass.
import time { Date }
import server/saved_state { Tx }
import server/store
import ./access
import ./airstrip { Day }
import ./cargo { Name, Priority }

pub type State {
  pub priorities: store.Table<Text, Priority> = store.Table(),  // by kind of cargo
  pub days: store.Table<Date, Day> = store.Table(),
}

pub State is store.Tables

pub const database = saved_state.Database<State>.new()

fn State.overlaps_another_day(self, date: Date) -> Bool {
  day = @days.get(date) else return false
  for other in @days.all() {
    if other.key() != date and other.value().daylight.overlaps(day.daylight) { return true }
  }

  false
}

pub State is saved_state.Stored {
  keeps_members = true

  // This runs after every change, whichever route made it. If a rule is broken, nothing is saved.
  fn rules(before: State, after: State, edit tx: Tx) {
    // A new table won't compile until it's listed here.
    State { priorities, days } = after

    by_coordinator = access.is_coordinator(tx.role)
    tx.guard_rule(
      "only the coordinator sets priorities",
      priorities.all_changes(before.priorities, (_, _, _) => by_coordinator),
    )

    tx.guard_rule(
      "only the coordinator sets days",
      days.all_changes(before.days, (_, _, _) => by_coordinator),
    )

    // Each day is planned by itself, which is only safe if no two share a time.
    tx.guard_rule(
      "days don't overlap",
      days.all_changes(before.days, (date, _, _) => not after.overlaps_another_day(date)),
      message: "Those hours overlap another day's.",
    )
  }
}
