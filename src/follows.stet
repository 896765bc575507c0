// Following a town. Each spell of following is kept after it ends, since it says which notices were
// for that resident, and so what they have to be told later.
import error
import json { Json }
import server/http { Request, Response, SignedIn }
import server/rules
import server/verbs { Verbs }
import ./names { TownId }
import ./room
import ./specs/told
import ./state { database, Follow, FollowKey, State }

pub fn add_routes(edit router: http.Router<Text>) {
  router.read("GET /follows", list)
  router.write("PUT /follows/:town", put)
  router.write("DELETE /follows/:town", remove)
}

data Followed is Json { towns: List<Text> }

fn list(caller: SignedIn<Text>, request: Request) -> Followed {
  database.read(request, state => followed_by(state, caller.id))
}

fn followed_by(state: State, resident: Str) -> Followed {
  claim every town: Text {
    result.towns.has(town) == any key: FollowKey {
      told.spell(state, resident, key) is some(spell)
        and spell.town == town
        and spell.through is none
    }
  }

  follows = state.follows.all().under(resident).values()
  Followed { towns: follows.filter(it => it.through is none).map(it => it.town) }
}

fn put(caller: SignedIn<Text>, request: Request, town: TownId) -> Response {
  is_full = room.is_full_for_followers()
  database.write(request, author(caller, is_full), (state, tx) => {
    _ = error.found(state.towns.get(town))
    if is_full and not is_following(state, tx.user_id, town) { fail room.refusal() }
    follow(edit state, tx.user_id, town)
    http.empty(204)
  })
}

fn remove(caller: SignedIn<Text>, request: Request, town: TownId) -> Response {
  database.write(request, author(caller, room.is_full_for_followers()), (state, tx) => {
    _ = error.found(state.towns.get(town))
    unfollow(edit state, tx.user_id, town)
    http.empty(204)
  })
}

// These requests succeed even if they change nothing, so their idempotency keys alone could fill
// the memory. They're safe to repeat without one.
fn author(caller: SignedIn<Text>, is_full: Bool) -> rules.Actor<Text> {
  if is_full { rules.caller(caller).ignore_idempotency_key() } else { rules.caller(caller) }
}

pub fn follow(edit state: State, resident: Str, town: Str) {
  if is_following(state, resident, town) { return }

  // If there's been no notice since the last spell ended, that one goes on.
  now = state.latest_notice()
  if last_spell(state, resident, town) is some((key, last)) and last.through == some(now) {
    state.follows.put(key, Follow { ..last, through: none })
  } else {
    state.follows.insert((resident, town, now), Follow { town, after: now })
  }
}

pub fn unfollow(edit state: State, resident: Str, town: Str) {
  (key, last) = last_spell(state, resident, town) else return
  if last.through is not none { return }
  state.follows.put(key, Follow { ..last, through: state.latest_notice() })
}

pub fn is_following(state: State, resident: Str, town: Str) -> Bool {
  claim result == any key: FollowKey {
    is_last(state, resident, town, key) and state.follows.row(key)?.through is none
  }

  last_spell(state, resident, town) is some((_, last)) and last.through is none
}

fn last_spell(state: State, resident: Str, town: Str) -> (FollowKey, Follow)? {
  state.follows.all().under((resident, town)).reversed().limit(1).to_list().first()
}

spec fn is_last(state: State, resident: Text, town: Text, key: FollowKey) -> Bool {
  key.0 == resident
    and key.1 == town
    and state.follows.row(key) is not none
    and every other: FollowKey {
      if other.0 == resident and other.1 == town and state.follows.row(other) is not none {
        other.2 <= key.2
      }
    }
}
