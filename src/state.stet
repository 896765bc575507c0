// The stored data, and the rules that every change to it has to pass.
import server/saved_state { Tx }
import server/store
import ./geo { Point }
import ./matching { Formulas }
import ./names { Label }

pub const staff_role = 1

pub data Town { name: Label, center: Point }

pub type State {
  pub towns: store.Table<Text, Town> = store.Table(),
  pub formulas: Formulas? = none,
}

pub State is store.Tables

pub const database = saved_state.Database<State>.new()

pub State is saved_state.Stored {
  keeps_members = true

  fn rules(before: State, after: State, edit tx: Tx) {
    // A new table won't compile until it's listed here.
    State { towns, formulas } = after

    is_same_setup =
      formulas == before.formulas and towns.all_changes(before.towns, (_, _, _) => false)
    tx.guard_rule("only staff change the setup", tx.role >= staff_role or is_same_setup)
  }
}
