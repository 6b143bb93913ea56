// The stored data, and the rules that it follows. Rows are kept in memory, and each change is
// synced to a log on disk before its response is sent.
import server/saved_state { Tx }
import server/store
import ./round { Round }

// The role that server/members gives the administrator.
pub const admin_role = 1

pub type State { pub rounds: store.Table<Text, Round> = store.Table() }
pub State is store.Tables

pub const database = saved_state.Database<State>.new()

pub State is saved_state.Stored {
  keeps_members = true

  // This runs after every change, whichever route made it. If a rule is broken, nothing is saved.
  fn rules(before: State, after: State, edit tx: Tx) {
    // A new table won't compile until it's listed here.
    State { rounds } = after

    only_admin = tx.role >= admin_role or rounds.all_changes(before.rounds, (_, _, _) => false)
    tx.guard_rule("only the administrator sets up a round", only_admin)
  }
}
