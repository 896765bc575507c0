// Unconfirmed threads, which the API and the code also call tremors.
part of state

pub type TremorStatus = unconfirmed | confirmed | retracted

// A town's thread about shaking that no listed earthquake explained. Its key is its own id.
// `opened_by` and `told_by` are the numbers of its first and latest notices.
pub data Tremor {
  town: Text,
  covers: Period,
  status: TremorStatus = :unconfirmed,
  opened_by: Int,
  told: TremorPicture,
  told_by: Int,
  told_at: Moment,
}

pub data TremorIndexes {
  by_start: store.Index<(Text, Moment)>,  // the town, and `covers.0`
  unconfirmed: store.Index<Int>,          // by `opened_by`
}

pub TremorIndexes is store.Indexes<Text, Tremor> {
  fn add_keys(edit self, _id: Text, tremor: Tremor) {
    @by_start.add((tremor.town, tremor.covers.0))
    if tremor.status is :unconfirmed { @unconfirmed.add(tremor.opened_by) }
  }
}

// How many of a resident's reports a tremor covers, by their strength if they're unexplained, and
// otherwise by the earthquake that they're linked to. No count is 0, and no tally is empty.
pub data Tally { unexplained: Map<Int, Int> = Map(), assigned: Map<Text, Int> = Map() }

pub type TallyKey = (Text, Text)  // the tremor, and the resident

pub fn Tally.strongest(self) -> Int? { @unexplained.keys().max() }

pub data TallyIndexes {
  by_level: store.Index<(Text, Int)>,  // the tremor, and the strongest
  assigned: store.Index<Text>,         // the tremor, if any report is assigned
}

pub TallyIndexes is store.Indexes<TallyKey, Tally> {
  fn add_keys(edit self, key: TallyKey, tally: Tally) {
    if tally.strongest() is some(strength) { @by_level.add((key.0, strength)) }
    if not tally.assigned.is_empty() { @assigned.add(key.0) }
  }
}

// A tremor's tallies have changed since it was last looked at. Its key is the tremor's id.
pub data TremorRecheck { due: Moment }

pub data TremorRecheckIndexes { due: store.Due }

pub TremorRecheckIndexes is store.Indexes<Text, TremorRecheck> {
  fn add_keys(edit self, _id: Text, recheck: TremorRecheck) { @due.add(recheck.due) }
}

pub fn State.tremor(self, id: Str) -> Tremor {
  @tremors.get(id) else panic("tremors are never removed")
}

fn guard_tremors(before: State, after: State, edit tx: Tx) {
  goes_on = after.tremors.all_changes(before.tremors, (_, was, now) => {
    earlier = was else return true
    now is some(later) and later.goes_on_from(earlier)
  })

  kept_goes_on = tx.keeps_rule("an unconfirmed thread stays as it opened, and ends once", goes_on)
  proved require kept_goes_on

  is_announced = after.tremors.all_changes(before.tremors, (id, _, now) => {
    now is some(tremor)
      and not before.notices.has(tremor.told_by)
      and after.notices.get(tremor.told_by)?.tremor() == some(id)
  })

  kept_is_announced =
    tx.keeps_rule("an unconfirmed thread changes only with a notice", is_announced)
  proved require kept_is_announced
}

// A thread keeps its town, its time and what it covers for good, and an ending is final.
pub fn Tremor.goes_on_from(self, was: Tremor) -> Bool {
  was.status is :unconfirmed
    and @town == was.town
    and @covers == was.covers
    and @opened_by == was.opened_by
    and @told.felt_at == was.told.felt_at
}
