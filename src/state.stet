// The stored data, and the rules that every change to it has to pass.
import server/saved_state { Tx }
import server/store
import ./geo { Point }
import ./names { Label }

pub const staff_role = 1

pub data Town { name: Label, center: Point }

pub type State { pub towns: store.Table<Text, Town> = store.Table() }
pub State is store.Tables

pub const database = saved_state.Database<State>.new()

pub State is saved_state.Stored {
  keeps_members = true

  fn rules(before: State, after: State, edit tx: Tx) {
    // A new table won't compile until it's listed here.
    State { towns } = after

    is_staff = tx.role >= staff_role
    tx.guard_rule(
      "only staff change the towns",
      towns.all_changes(before.towns, (_, _, _) => is_staff),
    )
  }
}
