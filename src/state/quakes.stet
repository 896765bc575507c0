// The official list of earthquakes.
part of state

pub type Standing = listed | merged(into: Text) | withdrawn

pub data Quake {
  source: Source,
  standing: Standing = :listed,
  revision: Int = 1,                    // Goes up whenever the source or the standing changes.
  duplicates: List<Text> = [],          // Those merged into this one, directly or not.
  changed_at: Moment = Moment.epoch(),  // when it was listed or last revised
}

pub data QuakeIndexes { listed: store.Index<Moment>, unmerged: store.Index<Moment> }

pub QuakeIndexes is store.Indexes<Text, Quake> {
  fn add_keys(edit self, _id: Text, quake: Quake) {
    if quake.standing is :listed { @listed.add(quake.source.began_at) }
    if quake.standing is not :merged(_) { @unmerged.add(quake.source.began_at) }
  }
}

pub fn State.quake(self, id: Str) -> Quake {
  @quakes.get(id) else panic("quakes are never removed")
}

pub fn State.had_begun_by(self, id: Str, time: Moment) -> Bool {
  @quakes.get(id) is some(quake) and quake.source.began_at <= time
}

fn guard_quakes(before: State, after: State, edit tx: Tx) {
  are_revisions = after.quakes.all_changes(before.quakes, (_, was, now) => is_revision(was, now))
  kept_are_revisions =
    tx.keeps_rule("an earthquake changes only by a revision, and only while listed", are_revisions)
  proved require kept_are_revisions

  are_announced = after.quakes.all_changes(before.quakes, (id, _, now) => {
    now?.standing == some(:listed) or after.has_just_announced(id)
  })

  kept_are_announced =
    tx.keeps_rule("a withdrawal or a merge is saved with its notice", are_announced)
  proved require kept_are_announced

  are_duplicates_kept = after.quakes.all_changes(before.quakes, (id, was, now) => {
    quake = now else return false
    (if was is some(earlier) { quake.has_duplicates_of(earlier) } else { true })
      and if quake.standing is :merged(into) {
        after.quakes.get(into) is some(kept)
          and kept.standing is :listed
          and kept.duplicates.has(id)
          and kept.has_duplicates_of(quake)
      } else {
        true
      }
  })

  kept_are_duplicates_kept = tx.keeps_rule(
    "an earthquake keeps its duplicates, and a merge passes them on",
    are_duplicates_kept,
  )
  proved require kept_are_duplicates_kept
}

fn is_revision(before: Quake?, after: Quake?) -> Bool {
  now = after else return false
  was = before else return now.standing is :listed
  is_same = now.source == was.source and now.standing == was.standing
  was.standing is :listed
    and if is_same { now.revision == was.revision } else { now.revision > was.revision }
}

fn Quake.has_duplicates_of(self, other: Quake) -> Bool {
  own = Set.of(@duplicates)
  other.duplicates.all(name => own.has(name))
}

// Whether the latest notice says that the earthquake has been merged or withdrawn, as it has.
pub fn State.has_just_announced(self, id: Str) -> Bool {
  notice = @notices.get(@latest_notice()) else return false
  notice.subject == id and match (@quakes.get(id)?.standing, notice.news) {
    (some(:withdrawn), :withdrawn) => true
    (some(:merged(into)), :merged(announced)) => into == announced
    else => false
  }
}
