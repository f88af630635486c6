// The stored data, and the rules that every change to it has to pass.
import server/saved_state { Tx }
import server/store
import ./branches { Branch }

pub const admin_role = 1

pub type State { pub branches: store.Table<Text, Branch> = store.Table() }
pub State is store.Tables

pub const database = saved_state.Database<State>.new()

pub State is saved_state.Stored {
  keeps_members = true

  fn rules(before: State, after: State, edit tx: Tx) {
    // A new table won't compile until it's listed here.
    State { branches } = after

    is_admin = tx.role >= admin_role
    tx.guard_rule(
      "only an admin opens or renames a branch",
      branches.all_changes(before.branches, (_, _, _) => is_admin),
    )

    tx.guard_rule("branch quota", branches.size() <= 100, message: "There can be 100 branches.")
  }
}
