// The stored data, and the rules that it follows. Rows are kept in memory, and each change is
// synced to a log on disk before its response is sent.
import codec
import server/saved_state { Tx }
import server/store
import ./threads { Thread }

pub type State { pub threads: store.Table<Text, Thread> = store.Table() }
pub State is store.Tables

pub const database = saved_state.Database<State>.new()

// Use this in place of `tx.new_id()`, whose ids begin with a counter that hidden changes move.
pub fn new_id() -> Text { codec.hex(Random.bytes(16)) }

pub State is saved_state.Stored {
  keeps_members = true

  // This runs after every change, whichever route made it. If a rule is broken, nothing is saved.
  fn rules(before: State, after: State, edit tx: Tx) {
    // A new table won't compile until it's listed here.
    State { threads } = after

    tx.guard_rule(
      "a thread is never removed",
      threads.all_changes(before.threads, (_, _, now) => now is not none),
    )
  }
}
