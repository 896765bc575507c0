// Works out which notices are for a resident.
//
// Nothing is copied to each follower. So a withdrawal reaches everyone in the change that makes it,
// and a town of any size costs one row for each notice.
import ./state { Follow, State }

// Returns the numbers of the resident's first `limit` notices after the one numbered `after`.
pub fn numbers_for(state: State, resident: Str, after: Int, limit: Size) -> List<Int> {
  follows = state.follows.all().under(resident).values()
  var numbers = List<Int>()
  for follow in follows {
    local = state.notices.all_with_key(it => it.by_town, follow.town)
    during =
      local.after(max(after, follow.after)).through(follow.through else state.latest_notice())
    numbers.append(during.limit(limit).keys())
  }

  var closings = 0
  for row in state.notices.all_by(it => it.closings).after(after) {
    if closings == limit { break }
    if was_told(state, resident, follows, row.value().quake, row.key()) {
      numbers.push(row.key())
      closings += 1
    }
  }

  numbers.sort()
  numbers.truncate(limit)
  numbers
}

// Whether the resident was told of an earthquake, or of a duplicate of it, before the notice that
// closed it. They were if a report of theirs was ever linked to it, or they could read its thread.
fn was_told(state: State, resident: Str, follows: [Follow], id: Str, closed_by: Int) -> Bool {
  names = state.quake(id).duplicates + [id]
  names.any(name => {
    state.witnesses.has((resident, name)) or follows.any(follow => {
      state.threads.get((name, follow.town)) is some(thread)
        and follow.after < closed_by
        and thread.opened_by <= (follow.through else closed_by)
    })
  })
}
