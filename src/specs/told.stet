// Who has been told of an earthquake, and so which notices are theirs. Only proofs use this.
import ../state { Follow, FollowKey, Notice, Quake, ReportKey, State, ThreadKey, Tremor }

// An opening or a correction is for those who were following its town. A merge or a withdrawal is
// for those who had been told of its earthquake. An unconfirmed thread's ending is for those who
// followed its town meanwhile. For an unconfirmed thread, only following with early word on counts.
pub spec fn is_for(state: State, resident: Text, number: Int) -> Bool {
  closes_for(state, resident, number) or any key: FollowKey {
    spell(state, resident, key) is some(follow) and is_during(state, follow, number)
  }
}

pub spec fn is_during(state: State, follow: Follow, number: Int) -> Bool {
  (is_news_in(state, follow.town, false, number)
      and follow.after < number <= (follow.through else state.latest_notice()))
    or (is_news_in(state, follow.town, true, number)
      and follow.after < number
      and had_early_word_since(state, follow, number))
}

// The notice opens or corrects a thread in the town, which is unconfirmed just if `is_early`.
pub spec fn is_news_in(state: State, town: Text, is_early: Bool, number: Int) -> Bool {
  match state.notices.row(number)?.news {
    some(:opened(place, _) | :corrected(place, _, _)) => place == town and not is_early
    some(:unconfirmed(place, _, _)) => place == town and is_early
    else => false
  }
}

// The spell had early word on when that notice was issued, or at some time since.
spec fn had_early_word_since(state: State, follow: Follow, number: Int) -> Bool {
  match follow.early_word {
    :on => number <= (follow.through else state.latest_notice())
    :off_after(last) => number <= last
    :off => false
  }
}

pub spec fn closes_for(state: State, resident: Text, number: Int) -> Bool {
  notice = state.notices.row(number) else return false
  if notice.news is :merged(_) | :withdrawn {
    return was_told(state, resident, notice.subject, number)
  }

  any key: FollowKey {
    spell(state, resident, key) is some(follow) and ends_for(state, follow, number)
  }
}

// The notice ends a thread, which was unconfirmed at some time while that spell had early word on.
pub spec fn ends_for(state: State, follow: Follow, number: Int) -> Bool {
  notice = state.notices.row(number) else return false
  tremor = state.tremors.row(notice.subject) else return false
  notice.news is :confirmed(town, _) | :retracted(town)
    and follow.town == town
    and follow.after < number
    and had_early_word_since(state, follow, tremor.opened_by)
}

// The notice is a merge, a withdrawal, or an ending in one of these towns.
pub spec fn may_close(state: State, towns: [Text], number: Int) -> Bool {
  state.notices.row(number)?.news is some(:merged(_) | :withdrawn)
    or any town in towns { ends_in(state, town, number) }
}

pub spec fn ends_in(state: State, town: Text, number: Int) -> Bool {
  state.notices.row(number)?.news is some(:confirmed(place, _) | :retracted(place))
    and place == town
}

// The resident was told of the earthquake, or of a duplicate of it, before the notice `number`.
pub spec fn was_told(state: State, resident: Text, id: Text, number: Int) -> Bool {
  quake = state.quakes.row(id) else return false
  has_heard(state, resident, id, number)
    or any name in quake.duplicates { has_heard(state, resident, name, number) }
}

// A report of theirs has been assigned to it, they followed a town that had a thread about it, or
// they got a notice that confirmed a thread as it.
pub spec fn has_heard(state: State, resident: Text, id: Text, number: Int) -> Bool {
  state.witnesses.row((resident, id)) is not none or any key: FollowKey {
    spell(state, resident, key) is some(follow)
      and (could_read(state, follow, id, number) or got_confirmation(state, follow, id))
  }
}

pub spec fn got_confirmation(state: State, follow: Follow, id: Text) -> Bool {
  any number: Int {
    state.notices.row(number)?.news == some(:confirmed(follow.town, id))
      and ends_for(state, follow, number)
  }
}

pub spec fn could_read(state: State, follow: Follow, id: Text, number: Int) -> Bool {
  thread = state.threads.row((id, follow.town)) else return false
  follow.after < number and thread.opened_by <= (follow.through else state.latest_notice())
}

// The spell of following that has this key, if it's the resident's.
pub spec fn spell(state: State, resident: Text, key: FollowKey) -> Follow? {
  if key.0 == resident { state.follows.row(key) } else { none }
}

// The resident has been told of the earthquake by now.
pub spec fn knows_of(state: State, resident: Text, id: Text) -> Bool {
  was_told(state, resident, id, state.latest_notice() + 1)
}

pub spec fn knows_of_threads(state: State, resident: Text, town: Text) -> Bool {
  every id: Text {
    if state.threads.row((id, town)) is not none and state.quakes.row(id) is not none {
      knows_of(state, resident, id)
    }
  }
}

// The thread is unconfirmed, and the resident has followed its town with early word on at some time
// since it opened.
pub spec fn awaits_ending(state: State, resident: Text, id: Text) -> Bool {
  tremor = state.tremors.row(id) else return false
  latest = state.latest_notice()
  tremor.status is :unconfirmed and any key: FollowKey {
    spell(state, resident, key) is some(follow)
      and follow.town == tremor.town
      and follow.after <= latest
      and had_early_word_since(state, follow, tremor.opened_by)
  }
}

// What every change has to do for a resident who hasn't left: take no notice from them, forget
// nothing that they were told, and give them the notice if it merges, withdraws, confirms or
// retracts any of that.
pub spec fn keeps_told(before: State, after: State, resident: Text) -> Bool {
  (every number: Int {
    if is_for(before, resident, number) { is_for(after, resident, number) }
  })
    and (every id: Text {
      if knows_of(before, resident, id) {
        knows_of(after, resident, id) and hears_if_closed(before, after, resident, id)
      }
    })
    and every id: Text {
      if awaits_ending(before, resident, id) {
        awaits_ending(after, resident, id)
          or (after.tremors.row(id) is some(tremor)
            and announces_ending(before, after, id, tremor)
            and is_for(after, resident, tremor.told_by))
      }
    }
}

// A new notice says that the thread has ended, as it has.
spec fn announces_ending(before: State, after: State, id: Text, tremor: Tremor) -> Bool {
  notice = after.notices.row(tremor.told_by) else return false
  before.latest_notice() < tremor.told_by and notice.subject == id and match notice.news {
    :confirmed(town, _) => town == tremor.town and tremor.status is :confirmed
    :retracted(town) => town == tremor.town and tremor.status is :retracted
    else => false
  }
}

spec fn hears_if_closed(before: State, after: State, resident: Text, id: Text) -> Bool {
  standing = after.quakes.row(id)?.standing else return false
  if before.quakes.row(id)?.standing == some(standing) { return true }
  notice = after.notices.row(after.latest_notice()) else return false
  notice.subject == id and is_for(after, resident, after.latest_notice()) and match standing {
    :listed => false
    :merged(into) => notice.news == :merged(into) and knows_of(after, resident, into)
    :withdrawn => notice.news is :withdrawn
  }
}

// The rows that say who was told agree with each other.
pub spec fn is_in_order(state: State) -> Bool {
  latest = state.latest_notice()
  (every key: FollowKey {
    if state.follows.row(key) is some(follow) { follow.town == key.1 and follow.after <= latest }
  })
    and (every key: ThreadKey {
      if state.threads.row(key) is some(thread) { thread.opened_by <= latest }
    })
    and (every id: Text {
      if state.tremors.row(id) is some(tremor) { tremor.opened_by <= latest }
    })
    and (every number: Int {
      if state.notices.row(number) is some(notice) {
        number <= latest
          and (if quake_of(notice) is some(id) { state.quakes.row(id) is not none })
          and agrees_with_tremor(state, number, notice)
          and if notice.thread() is some(key) {
            state.threads.row(key) is some(thread) and thread.opened_by <= number
          }
      }
    })
    and every key: ReportKey {
      if state.reports.row(key)?.link is some(link) {
        state.witnesses.row((key.0, link.quake)) is not none
      }
    }
}

// A thread's ending is its last notice, so it has only one.
spec fn agrees_with_tremor(state: State, number: Int, notice: Notice) -> Bool {
  if notice.tremor() is none { return true }
  tremor = state.tremors.row(notice.subject) else return false
  tremor.opened_by <= number
    and notice.news is :unconfirmed(town, _, _) | :confirmed(town, _) | :retracted(town)
    and town == tremor.town
    and (notice.news is :unconfirmed(_, _, _)
      or (tremor.status is not :unconfirmed and tremor.told_by == number))
}

// The earthquake that a notice names.
pub spec fn quake_of(notice: Notice) -> Text? {
  match notice.news {
    :opened(_, _) | :corrected(_, _, _) | :merged(_) | :withdrawn => notice.subject
    :confirmed(_, quake) => quake
    :unconfirmed(_, _, _) | :retracted(_) => none
  }
}

pub proof fn new_state_is_in_order() { claim is_in_order(State {}) }

// Whoever has had a notice of an earthquake counts as told of it.
pub proof fn a_notice_tells_of_its_earthquake(state: State, resident: Text, number: Int) {
  require is_in_order(state), is_for(state, resident, number)
  claim state.notices.row(number) is some(notice)
    and if quake_of(notice) is some(id) { knows_of(state, resident, id) }
}

// Whoever has had word of unconfirmed shaking is owed its ending, until it comes.
pub proof fn a_notice_is_owed_its_ending(state: State, resident: Text, number: Int) {
  require is_in_order(state), is_for(state, resident, number)
  claim if state.notices.row(number) is some(notice) and notice.news is :unconfirmed(_, _, _) {
    state.tremors.row(notice.subject) is some(tremor)
      and (tremor.status is not :unconfirmed or awaits_ending(state, resident, notice.subject))
  }
}

// Whatever a follower has chosen, and even if this change alters that, they get each opening and
// correction of their town's earthquakes that it brings.
pub proof fn a_follower_gets_official_news(
  before: State,
  after: State,
  resident: Text,
  key: FollowKey,
  number: Int,
) {
  require is_in_order(before), only_adds(before, after, resident)
  claim if spell(before, resident, key) is some(follow)
      and follow.through is none
      and before.latest_notice() < number <= after.latest_notice()
      and after.notices.row(number)?.news is some(:opened(town, _) | :corrected(town, _, _))
      and town == follow.town {
    is_for(after, resident, number)
  }
}

// Someone gets no notice of an unconfirmed thread, not even its ending, if they've had early word
// off for its town since before it opened.
pub proof fn off_means_no_early_word(state: State, resident: Text, id: Text, number: Int) {
  require is_in_order(state)
  claim if state.notices.row(number)?.tremor() == some(id)
      and state.tremors.row(id) is some(tremor)
      and is_for(state, resident, number) {
    any key: FollowKey {
      spell(state, resident, key) is some(follow)
        and follow.town == tremor.town
        and had_early_word_since(state, follow, tremor.opened_by)
    }
  }
}

// Only follows have changed. Each spell goes on from what it was, or begins now.
spec fn follows_from_now(before: State, after: State, resident: Text) -> Bool {
  identical(after, State { ..before, follows: after.follows }) and every key: FollowKey {
    match (spell(before, resident, key), spell(after, resident, key)) {
      (some(was), some(now)) => now.goes_on_from(was, after.latest_notice())
      (none, some(now)) => now.after == after.latest_notice()
      (was, none) => was is none
    }
  }
}

pub proof fn following_from_now_keeps_inbox(before: State, after: State, resident: Text) {
  require is_in_order(before), follows_from_now(before, after, resident)
  claim every number: Int {
    is_for(after, resident, number) == is_for(before, resident, number)
  }

  prove every id: Text {
    every number: Int {
      if number <= before.latest_notice() {
        has_heard(after, resident, id, number) == has_heard(before, resident, id, number)
      }
    }
  }
}

pub proof fn a_thread_ends_once(state: State, one: Int, other: Int) {
  require is_in_order(state)
  claim if state.notices.row(one) is some(first)
      and state.notices.row(other) is some(second)
      and first.subject == second.subject
      and first.news is :confirmed(_, _) | :retracted(_)
      and second.news is :confirmed(_, _) | :retracted(_) {
    one == other
  }
}

// What `State.rules` asks of the rows that say what a resident was told.
pub spec fn only_adds(before: State, after: State, resident: Text) -> Bool {
  before.latest_notice() <= after.latest_notice()
    and (every number: Int {
      if before.notices.row(number) is some(notice) { after.notices.row(number) == some(notice) }
    })
    and (every key: ThreadKey {
      if before.threads.row(key) is some(thread) {
        after.threads.row(key)?.opened_by == some(thread.opened_by)
      }
    })
    and (every id: Text {
      if before.tremors.row(id) is some(was) {
        after.tremors.row(id) is some(now)
          and (now == was
            or (now.goes_on_from(was)
              and (now.status is :unconfirmed or announces_ending(before, after, id, now))))
      }
    })
    and (every id: Text {
      if before.witnesses.row((resident, id)) is not none {
        after.witnesses.row((resident, id)) is not none
      }
    })
    and (every key: FollowKey {
      if spell(before, resident, key) is some(was) {
        after.follows.row(key) is some(now) and now.goes_on_from(was, after.latest_notice())
      }
    })
    and every id: Text {
      if before.quakes.row(id) is some(was) { is_passed_on(before, after, id, was) }
    }
}

spec fn is_passed_on(before: State, after: State, id: Text, was: Quake) -> Bool {
  now = after.quakes.row(id) else return false
  if not every name in was.duplicates { now.duplicates.has(name) } { return false }
  if now.standing == was.standing { return true }
  before.latest_notice() < after.latest_notice()
    and after.has_just_announced(id)
    and if now.standing is :merged(into) {
      after.quakes.row(into) is some(kept)
        and kept.duplicates.has(id)
        and every name in now.duplicates { kept.duplicates.has(name) }
    }
}

// All that several retractions do: each ends an unconfirmed thread, with a notice of its own.
pub spec fn only_retracts(before: State, after: State) -> Bool {
  before.latest_notice() <= after.latest_notice()
    and (every id: Text {
      identical(after.tremors.row(id), before.tremors.row(id)) or is_retracted(before, after, id)
    })
    and every number: Int {
      identical(after.notices.row(number), before.notices.row(number))
        or (after.notices.row(number) is some(notice)
          and is_retracted(before, after, notice.subject)
          and after.tremors.row(notice.subject)?.told_by == some(number))
    }
}

spec fn is_retracted(before: State, after: State, id: Text) -> Bool {
  was = before.tremors.row(id) else return false
  now = after.tremors.row(id) else return false
  now.status is :retracted
    and now.goes_on_from(was)
    and before.notices.row(now.told_by) is none
    and announces_ending(before, after, id, now)
}

pub proof fn adding_keeps_told(before: State, after: State, resident: Text) {
  require only_adds(before, after, resident)
  claim keeps_told(before, after, resident)

  prove every key: FollowKey {
    if spell(before, resident, key) is some(was) {
      spell(after, resident, key) is some(now)
        and now.town == was.town
        and now.after == was.after
        and (was.through else before.latest_notice()) <= (now.through else after.latest_notice())
        and every number: Int {
          if had_early_word_since(before, was, number) { had_early_word_since(after, now, number) }
        }
    }
  }

  prove every id: Text {
    every number: Int {
      every later: Int {
        if number <= later and has_heard(before, resident, id, number) {
          has_heard(after, resident, id, later)
        }
      }
    }
  }

  prove every id: Text {
    every number: Int {
      every later: Int {
        if number <= later and was_told(before, resident, id, number) {
          was_told(after, resident, id, later)
        }
      }
    }
  }

  prove every number: Int {
    if is_for(before, resident, number) { is_for(after, resident, number) }
  }
}
