// Signing up, logging in, leaving, and appointing staff.
import error
import server/account
import server/http { Anyone, NoLimit, Request, Response, SignedIn, Staff }
import server/members
import server/rules
import server/saved_state { Tx }
import server/verbs { Verbs }
import ./assignment
import ./room
import ./specs/counts { counts_each_once }
import ./specs/fits { are_all_matched_or_waiting }
import ./specs/promises
import ./specs/told
import ./state { database, FollowKey, is_forgetting, ReportKey, staff_role, State }

// The admin outranks staff, and so can dismiss them.
pub const admin_role = staff_role + 1

pub fn add_routes(edit router: http.Router<Text>) {
  router.write("POST /logout", log_out)
  router.write("PUT /staff/:name", appoint)
  router.write("DELETE /staff/:name", dismiss)

  // These hash a password, so they get a longer time limit.
  router.with(members.slow, group => {
    group.write("POST /join", join)
    group.write("POST /login", log_in)
    group.write("DELETE /me", leave)
  })

  members.on_removed(edit router, database, forget_resident)
}

// server/members limits these two itself. Give any other route that lets anyone write a rate limit
// (`stet doc http.Limit`).
fn join(_: Anyone<NoLimit>, request: Request) -> Response {
  if room.is_full_for_followers() { fail room.refusal() }
  members.sign_up_by_name(request, database)
}

fn log_in(_: Anyone<NoLimit>, request: Request) -> Response {
  members.log_in_by_name(request, database)
}

fn log_out(caller: SignedIn<Text>, request: Request) -> Response {
  members.log_out(request, caller, database)
}

// Ten minutes after logging in, a member has to send their password to do this.
fn leave(caller: SignedIn<Text>, request: Request) -> Response {
  password = account.password_if_sent(request)
  members.confirm_caller(request, caller, password, database, grace: 600s)
  database.write(request, rules.caller(caller).ignore_idempotency_key(), (_, tx) => {
    if tx.role >= admin_role and not has_other_admin(tx) {
      fail error.conflict("the last admin can't leave", "last_admin")
    }

    members.remove_account(edit tx, tx.user_id, members.as_self(), database)
    http.empty(204)
  })
}

// This goes a page at a time, since a copy of every member could be too large for a request.
fn has_other_admin(tx: Tx) -> Bool {
  var cursor = ""
  loop {
    page = tx.members.list(cursor, limit: 1_000)
    if page.items.any(it => it.role >= admin_role and it.id != tx.user_id) { return true }
    cursor = page.next else return false
  }
}

// Deletes all that's kept about someone who has left. The library calls it as that member.
pub fn forget_resident(edit state: State, edit tx: Tx, _member_id: Str) {
  require is_forgetting(tx, tx.user_id)
  claim every key: ReportKey {
    if key.0 == tx.user_id { state.reports.row(key) is none }
  }

  claim if told.is_in_order(old state) { told.is_in_order(state) }
  claim if are_all_matched_or_waiting(old state) { are_all_matched_or_waiting(state) }
  claim if counts_each_once(old state) { counts_each_once(state) }
  claim keeps_others_reports(old state, state, tx.user_id)
  claim adds_no_link(old state, state)
  claim only_forgets(old state, state, tx.user_id)

  _ = state.witnesses.remove_range(:under(tx.user_id))
  _ = state.follows.remove_range(:under(tx.user_id))
  _ = state.postings.remove_range(:under(tx.user_id))
  _ = state.removals.remove_range(:under(tx.user_id))
  keys = state.reports.keys_in(:under(tx.user_id))
  for done, key in keys {
    invariant if are_all_matched_or_waiting(old state) { are_all_matched_or_waiting(state) }
    invariant if counts_each_once(old state) { counts_each_once(state) }
    invariant keeps_others_reports(old state, state, tx.user_id)
    invariant every other: ReportKey {
      if state.reports.row(other) is not none and other.0 == tx.user_id { keys[done..].has(other) }
    }

    invariant adds_no_link(old state, state)
    invariant only_forgets(old state, state, tx.user_id)

    assignment.remove_report(edit state, key)
  }
}

spec fn keeps_others_reports(before: State, after: State, resident: Text) -> Bool {
  every key: ReportKey {
    (was, now) = (before.reports.row(key), after.reports.row(key))
    key.0 == resident or (was?.town == now?.town and was?.shaking == now?.shaking)
  }
}

spec fn adds_no_link(before: State, after: State) -> Bool {
  every key: ReportKey {
    if after.reports.row(key) is some(left) {
      before.reports.row(key) is some(was) and was.link == left.link
    }
  }
}

// What everyone else was told, or is owed, stays.
spec fn only_forgets(before: State, after: State, resident: Text) -> Bool {
  promises.are_kept(before, after)
    and (every key: FollowKey {
      key.0 == resident or identical(after.follows.row(key), before.follows.row(key))
    })
    and every key: (Text, Text) {
      if key.0 != resident and before.witnesses.row(key) is not none {
        after.witnesses.row(key) is not none
      }
    }
}

fn appoint(caller: Staff<Text>, request: Request, name: Str) -> Response {
  set_role(caller, request, name, staff_role)
}

fn dismiss(caller: Staff<Text>, request: Request, name: Str) -> Response {
  set_role(caller, request, name, 0)
}

// A lookup by name doesn't find an email address, since we can't tell who owns one.
fn unknown_member() -> error.Error {
  error.not_found(
    "nobody was found. An id can be used instead of a name, and an email address needs one"
  )
}

fn set_role(caller: Staff<Text>, request: Request, name: Str, role: Int) -> Response {
  if caller.role < admin_role {
    fail error.forbidden("only an admin appoints or dismisses staff")
  }

  database.write(request, caller, (_, tx) => {
    // The id comes first, since anyone may take another's id as their name.
    member = (tx.members.get(name) else tx.members.by_name(name)) else fail unknown_member()
    members.set_role(edit tx, member.id, role, members.as_staff(caller), database)
    http.empty(204)
  })
}
