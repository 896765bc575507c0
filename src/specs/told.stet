// Who has been told of an earthquake, and so which notices are theirs. Only proofs use this.
import ../state { Follow, FollowKey, State }

// An opening or a correction is for those who were following its town. A merge or a withdrawal is
// for those who had been told of its earthquake.
pub spec fn is_for(state: State, resident: Text, number: Int) -> Bool {
  closes_for(state, resident, number) or any key: FollowKey {
    spell(state, resident, key) is some(follow) and is_during(state, follow, number)
  }
}

pub spec fn is_during(state: State, follow: Follow, number: Int) -> Bool {
  state.notices.row(number)?.news is some(:opened(town, _) | :corrected(town, _, _))
    and follow.town == town
    and follow.after < number <= (follow.through else state.latest_notice())
}

pub spec fn closes_for(state: State, resident: Text, number: Int) -> Bool {
  notice = state.notices.row(number) else return false
  notice.news is :merged(_) | :withdrawn and was_told(state, resident, notice.quake, number)
}

// The resident was told of the earthquake, or of a duplicate of it, before the notice `number`.
pub spec fn was_told(state: State, resident: Text, id: Text, number: Int) -> Bool {
  quake = state.quakes.row(id) else return false
  has_heard(state, resident, id, number)
    or any name in quake.duplicates { has_heard(state, resident, name, number) }
}

// A report of theirs has been assigned to it, or they followed a town that had a thread about it.
pub spec fn has_heard(state: State, resident: Text, id: Text, number: Int) -> Bool {
  state.witnesses.row((resident, id)) is not none or any key: FollowKey {
    spell(state, resident, key) is some(follow) and could_read(state, follow, id, number)
  }
}

pub spec fn could_read(state: State, follow: Follow, id: Text, number: Int) -> Bool {
  thread = state.threads.row((id, follow.town)) else return false
  follow.after < number and thread.opened_by <= (follow.through else number)
}

pub spec fn spell(state: State, resident: Text, key: FollowKey) -> Follow? {
  if key.0 == resident { state.follows.row(key) } else { none }
}
