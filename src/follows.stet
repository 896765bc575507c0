// Following a town, with early word of its unconfirmed threads or without. Each spell of following
// is kept after it ends, since it says which notices were for that resident, and so what they have
// to be told later.
import error
import json { Json }
import server/http { Request, Response, SignedIn }
import server/rules
import server/verbs { Verbs }
import ./names { TownId }
import ./room
import ./specs/told
import ./state { database, EarlyWord, Follow, FollowKey, State }

pub fn add_routes(edit router: http.Router<Text>) {
  router.read("GET /follows", list)
  router.write("PUT /follows/:town", put)
  router.write("DELETE /follows/:town", remove)
}

data Followed is Json { towns: List<Text>, early_word_off: List<Text> }

fn list(caller: SignedIn<Text>, request: Request) -> Followed {
  database.read(request, state => followed_by(state, caller.id))
}

fn followed_by(state: State, resident: Str) -> Followed {
  claim every town: Text {
    result.towns.has(town) == any key: FollowKey {
      told.spell(state, resident, key) is some(spell)
        and spell.town == town
        and spell.through is none
    }
  }

  claim every town: Text {
    result.early_word_off.has(town) == any key: FollowKey {
      told.spell(state, resident, key) is some(spell)
        and spell.town == town
        and spell.through is none
        and spell.early_word is not :on
    }
  }

  follows = state.follows.all().under(resident).values()
  prove every follow in follows {
    any key: FollowKey { told.spell(state, resident, key) == some(follow) }
  }

  current = follows.filter(it => it.through is none)
  off = current.filter(it => it.early_word is not :on)
  prove every follow in off {
    follows.has(follow) and follow.through is none and follow.early_word is not :on
  }

  Followed { towns: current.map(it => it.town), early_word_off: off.map(it => it.town) }
}

data Choice { early_word: Bool? = none }
Choice is Json { null_is_none = false }

fn put(
  caller: SignedIn<Text>,
  request: Request,
  town: TownId,
  body: http.Body,
  choice: http.Later<Choice>,
) -> Response {
  early_word = if body.bytes.is_empty() { none } else { choice.read().early_word }
  is_full = room.is_full_for_followers()
  database.write(request, without_key(caller), (state, tx) => {
    _ = error.found(state.towns.get(town))
    if is_full and may_add_spell(state, tx.user_id, town, early_word) { fail room.refusal() }
    follow(edit state, tx.user_id, town, early_word)
    http.empty(204)
  })
}

fn remove(caller: SignedIn<Text>, request: Request, town: TownId) -> Response {
  database.write(request, without_key(caller), (state, tx) => {
    _ = error.found(state.towns.get(town))
    unfollow(edit state, tx.user_id, town)
    http.empty(204)
  })
}

// These requests succeed even if they change nothing, so their idempotency keys alone could fill
// the memory. They're safe to repeat without one.
fn without_key(caller: SignedIn<Text>) -> rules.Actor<Text> {
  rules.caller(caller).ignore_idempotency_key()
}

// Turning early word off never does.
fn may_add_spell(state: State, resident: Str, town: Str, early_word: Bool?) -> Bool {
  not is_following(state, resident, town)
    or (early_word == some(true) and not has_early_word(state, resident, town))
}

// Without `early_word`, a follow that's under way keeps its setting, and a new one has it on.
pub fn follow(edit state: State, resident: Str, town: Str, early_word: Bool? = none) {
  // No notice that has been issued already is gained or lost.
  claim if told.is_in_order(old state) {
    every number: Int {
      told.is_for(state, resident, number) == told.is_for(old state, resident, number)
    }
  } by {
    told.following_from_now_keeps_inbox(old state, state, resident)
  }

  if is_following(state, resident, town) {
    if early_word is none or early_word == some(has_early_word(state, resident, town)) { return }
    unfollow(edit state, resident, town)
  }

  (now, is_on) = (state.latest_notice(), early_word else true)
  if last_spell(state, resident, town) is some((key, last))
      and resumed(last, now, is_on) is some(spell) {
    state.follows.put(key, spell)
  } else {
    setting: EarlyWord = if is_on { :on } else { :off }
    state.follows.insert((resident, town, now), Follow { town, after: now, early_word: setting })
  }
}

// A spell goes on if there's been no notice since it ended. If it's to have early word, there has
// to have been none while that was off either.
fn resumed(last: Follow, now: Int, is_on: Bool) -> Follow? {
  if last.through != some(now) { return none }
  early_word: EarlyWord = match (last.early_word, is_on) {
    (:on, false) => :off_after(now)
    (:on, true) | (_, false) => last.early_word
    (:off_after(number), true) if number == now => :on
    (:off, true) if last.after == now => :on
    else => return none
  }

  Follow { ..last, through: none, early_word }
}

pub fn unfollow(edit state: State, resident: Str, town: Str) {
  (key, last) = last_spell(state, resident, town) else return
  if last.through is not none { return }
  state.follows.put(key, Follow { ..last, through: state.latest_notice() })
}

pub fn is_following(state: State, resident: Str, town: Str) -> Bool {
  claim result == any key: FollowKey {
    is_last(state, resident, town, key) and state.follows.row(key)?.through is none
  }

  last_spell(state, resident, town) is some((_, last)) and last.through is none
}

pub fn has_early_word(state: State, resident: Str, town: Str) -> Bool {
  last_spell(state, resident, town) is some((_, last))
    and last.through is none
    and last.early_word is :on
}

fn last_spell(state: State, resident: Str, town: Str) -> (FollowKey, Follow)? {
  state.follows.all().under((resident, town)).reversed().limit(1).to_list().first()
}

spec fn is_last(state: State, resident: Text, town: Text, key: FollowKey) -> Bool {
  key.0 == resident
    and key.1 == town
    and state.follows.row(key) is not none
    and every other: FollowKey {
      if other.0 == resident and other.1 == town and state.follows.row(other) is not none {
        other.2 <= key.2
      }
    }
}
