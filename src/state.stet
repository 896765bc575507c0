// The stored data, and the rules that every change to it has to pass.
import server/saved_state { Tx }
import server/store
import ./geo { Point }
import ./matching { Formulas, Source }
import ./names { Label }

pub const staff_role = 1

pub data Town { name: Label, center: Point }

pub type Standing = listed | merged(into: Text) | withdrawn

pub data Quake {
  source: Source,
  standing: Standing = :listed,
  revision: Int = 1,            // Goes up whenever the source or the standing changes.
  duplicates: List<Text> = [],  // Those merged into this one, directly or not.
}

pub data QuakeIndexes { listed: store.Index<Moment> }

pub QuakeIndexes is store.Indexes<Text, Quake> {
  fn add_keys(edit self, _id: Text, quake: Quake) {
    if quake.standing is :listed { @listed.add(quake.source.began_at) }
  }
}

pub type State {
  pub towns: store.Table<Text, Town> = store.Table(),
  pub formulas: Formulas? = none,
  pub quakes: store.Table<Text, Quake, store.InMemory, QuakeIndexes> = store.Table(),
}

pub State is store.Tables

pub const database = saved_state.Database<State>.new()

pub State is saved_state.Stored {
  keeps_members = true

  fn rules(before: State, after: State, edit tx: Tx) {
    // A new table won't compile until it's listed here.
    State { towns, formulas, quakes } = after

    is_same_list = formulas == before.formulas
      and towns.all_changes(before.towns, (_, _, _) => false)
      and quakes.all_changes(before.quakes, (_, _, _) => false)

    tx.guard_rule("only staff change what's official", tx.role >= staff_role or is_same_list)

    revised_in_order = quakes.all_changes(before.quakes, (_, was, now) => is_revision(was, now))
    tx.guard_rule(
      "an earthquake changes only by a revision, and only while listed",
      revised_in_order,
    )
  }
}

fn is_revision(before: Quake?, after: Quake?) -> Bool {
  now = after else return false
  was = before else return now.standing is :listed
  is_same = now.source == was.source and now.standing == was.standing
  was.standing is :listed
    and if is_same { now.revision == was.revision } else { now.revision > was.revision }
}
