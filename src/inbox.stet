// Works out which notices are for a resident.
//
// Nothing is copied to each follower. So a withdrawal reaches everyone in the change that makes it,
// and a town of any size costs one row for each notice.
import ./specs/told { is_for }
import ./state { Follow, FollowKey, State }

// Returns the numbers of the resident's first `limit` notices after the one numbered `after`.
pub fn numbers_for(state: State, resident: Str, after: Int, limit: Size) -> List<Int> {
  claim every number in result { number > after and is_for(state, resident, number) }
  claim result.is_sorted() and result.size <= limit

  // None is left out, unless the page is full of earlier ones.
  claim every number: Int {
    if number > after and is_for(state, resident, number) { reaches(result, limit, number) }
  }

  follows = follows_of(state, resident)
  var numbers = closings_for(state, resident, follows, after, limit)
  for done, follow in follows {
    invariant every number in numbers { number > after and is_for(state, resident, number) }

    invariant every number: Int {
      every i in 0..done {
        if number > after and told.is_during(state, follows[i], number) {
          reaches(numbers, limit, number)
        }
      }
    }

    numbers.append(news_during(state, follow, after, limit))
  }

  first_of(numbers, limit)
}

fn first_of(take numbers: List<Int>, limit: Size) -> List<Int> {
  claim result.is_sorted() and result.size <= limit
  claim every number in result { (old numbers).has(number) }
  claim every number: Int {
    if reaches(old numbers, limit, number) { reaches(result, limit, number) }
  }

  numbers.sort()
  numbers.truncate(limit)
  numbers
}

// The list has that number, or else a whole page of earlier ones.
spec fn reaches(numbers: [Int], limit: Int, number: Int) -> Bool {
  numbers.has(number) or numbers.count(other => other < number) >= limit
}

fn follows_of(state: State, resident: Str) -> List<Follow> {
  claim are_follows_of(state, resident, result)

  state.follows.all().under(resident).values()
}

spec fn are_follows_of(state: State, resident: Text, follows: [Follow]) -> Bool {
  (every follow in follows {
    any key: FollowKey { told.spell(state, resident, key) == some(follow) }
  })
    and every key: FollowKey {
      if told.spell(state, resident, key) is some(follow) { follows.has(follow) }
    }
}

// The first openings and corrections that one spell of following covers.
fn news_during(state: State, follow: Follow, after: Int, limit: Size) -> List<Int> {
  claim every number in result { number > after and told.is_during(state, follow, number) }
  claim every number: Int {
    if number > after and told.is_during(state, follow, number) { reaches(result, limit, number) }
  }

  (start, end) = (max(after, follow.after), follow.through else state.latest_notice())
  official = news_in(state, follow.town, is_early: false, start, end, limit)
  early_end = follow.early_word_through(state.latest_notice()) else return official
  official + news_in(state, follow.town, is_early: true, start, early_end, limit)
}

// The first of a town's openings and corrections, of unconfirmed threads or else of earthquakes'.
fn news_in(
  state: State,
  town: Str,
  is_early: Bool,
  after: Int,
  through: Int,
  limit: Size,
) -> List<Int> {
  claim every number in result {
    after < number <= through and told.is_news_in(state, town, is_early, number)
  }

  claim every number: Int {
    if after < number <= through and told.is_news_in(state, town, is_early, number) {
      reaches(result, limit, number)
    }
  }

  local = state.notices.all_with_key(it => it.by_town, (town, is_early))
  during = local.after(after).through(through)
  spec rows = during.plan.rows
  numbers = during.limit(limit).keys()
  prove every number: Int {
    if rows.has(number) {
      state.notices.rows_with(it => it.by_town, (town, is_early)).has(number)
    }
  }

  prove every number: Int {
    if rows.has(number) { after < number <= through }
  }

  prove every number: Int {
    if rows.has(number) { told.is_news_in(state, town, is_early, number) }
  }

  prove every number: Int {
    if after < number <= through and told.is_news_in(state, town, is_early, number) {
      rows.has(number)
    }
  }

  prove every number: Int {
    if rows.has(number) and not numbers.has(number) { numbers.size == limit }
  }

  prove every number: Int {
    if rows.has(number) and not numbers.has(number) {
      every other in numbers { other < number }
    }
  }

  numbers
}

// The first merges, withdrawals and endings of unconfirmed threads that are for the resident.
fn closings_for(
  state: State,
  resident: Str,
  follows: [Follow],
  after: Int,
  limit: Size,
) -> List<Int> {
  proved require are_follows_of(state, resident, follows)
  claim every number in result { number > after and told.closes_for(state, resident, number) }
  claim every number: Int {
    if number > after and told.closes_for(state, resident, number) {
      reaches(result, limit, number)
    }
  }

  closings = closings_after(state, towns_of(follows), after)
  var numbers = List<Int>()
  for done, number in closings {
    invariant every found in numbers {
      every i in done..closings.size { found <= closings[i] }
    }

    invariant every i in 0..done {
      if told.closes_for(state, resident, closings[i]) { numbers.has(closings[i]) }
    }

    if numbers.size == limit { break }
    notice = state.notices.get(number) else panic("the notice was just found")
    is_theirs = if notice.news is :confirmed(town, _) | :retracted(town) {
      follows.any(follow => follow.town == town and followed_unconfirmed(state, follow, number))
    } else {
      was_told(state, resident, follows, notice.subject, number)
    }

    if is_theirs { numbers.push(number) }
  }

  numbers
}

fn towns_of(follows: [Follow]) -> List<Text> {
  claim every follow in follows { result.has(follow.town) }

  Set.of(follows.map(it => it.town)).keys()
}

// Every merge and withdrawal, and the endings in just these towns.
fn closings_after(state: State, towns: [Text], after: Int) -> List<Int> {
  claim every number: Int {
    result.has(number) == (number > after and told.may_close(state, towns, number))
  }

  claim every j in 0..result.size {
    every i in 0..j { result[i] <= result[j] }
  }

  var numbers = state.notices.all_by(it => it.closings).after(after).keys()
  for done, town in towns {
    invariant every number: Int {
      numbers.has(number) == (number > after and told.may_close(state, towns[..done], number))
    }

    numbers.append(endings_after(state, town, after))
  }

  numbers.sort()
  numbers
}

fn endings_after(state: State, town: Str, after: Int) -> List<Int> {
  claim every number: Int {
    result.has(number) == (number > after and told.ends_in(state, town, number))
  }

  state.notices.all_with_key(it => it.endings, town).after(after).keys()
}

// Whether a spell had early word on while the thread that this notice ended was unconfirmed.
fn followed_unconfirmed(state: State, follow: Follow, ended_by: Int) -> Bool {
  claim result == told.ends_for(state, follow, ended_by)

  notice = state.notices.get(ended_by) else panic("the notice was just found")
  notice.news is :confirmed(town, _) | :retracted(town)
    and town == follow.town
    and follow.after < ended_by
    and follow.early_word_through(state.latest_notice()) is some(last)
    and state.tremor(notice.subject).opened_by <= last
}

// Whether the resident was told of an earthquake, or of a duplicate of it, before the notice that
// closed it. They were if a report of theirs was ever linked to it, they could read its thread, or
// they were told that a thread was confirmed as it.
fn was_told(state: State, resident: Str, follows: [Follow], id: Str, closed_by: Int) -> Bool {
  proved require are_follows_of(state, resident, follows)
  claim result == told.was_told(state, resident, id, closed_by)

  names = state.quake(id).duplicates + [id]
  names.any(name => {
    state.witnesses.has((resident, name)) or follows.any(follow => {
      could_read = state.threads.get((name, follow.town)) is some(thread)
        and follow.after < closed_by
        and thread.opened_by <= (follow.through else state.latest_notice())
      could_read or got_confirmation(state, follow, name)
    })
  })
}

fn got_confirmation(state: State, follow: Follow, quake: Str) -> Bool {
  claim result == told.got_confirmation(state, follow, quake)

  confirmations = state.notices.all_with_key(it => it.confirmations, (quake, follow.town)).keys()
  confirmations.any(number => followed_unconfirmed(state, follow, number))
}
