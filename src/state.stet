// The stored data, and the rules that every change to it follows.
import server/saved_state { Tx }
import server/store

// The role of whoever runs the server, in the library's sense. Everyone else has 0.
pub const operator_role = 1

pub type Name = Text where 1 <= it.char_count() <= 200

pub data Series { name: Name }

pub type State { pub series: store.Table<Text, Series> = store.Table() }
pub State is store.Tables

pub const database = saved_state.Database<State>.new()

pub State is saved_state.Stored {
  // This runs after every change, whichever route made it. If a rule is broken, nothing is saved.
  fn rules(before: State, after: State, edit tx: Tx) {
    State { series } = after  // A new table won't compile until it's listed here.

    by_operator = series.all_changes(before.series, (_, _, _) => tx.role == operator_role)
    tx.guard_rule("only an operator creates a series", by_operator)
  }
}
