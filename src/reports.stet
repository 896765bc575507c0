// The routes for a resident's own reports. Every key starts with the caller's id, so nobody can
// reach anyone else's.
import error
import json { Json }
import settings
import server/http { Request, Response, SignedIn }
import server/verbs { Verbs }
import ./allowance { Allowance }
import ./assignment
import ./unconfirmed
import ./matching { Shaking, Strength }
import ./names { TownId }
import ./paging { Listing, Paging }
import ./room
import ./specs/told { is_in_order, knows_of }
import ./state { database, Report, State }
import ./times

pub fn add_routes(edit router: http.Router<Text>) {
  router.read("GET /reports", list)
  router.read("GET /reports/:id", show)
  router.write("POST /reports", post)
  router.write("DELETE /reports/:id", remove)
}

// A `pending` report has been freed by a change to the list, and is about to be matched again.
pub type Status = counted | repeat | unexplained | pending

pub data ReportView {
  id: Text,
  town: Text,
  felt_at: Moment,
  posted_at: Moment,
  strength: Strength,
  status: Status,
  quake: Text?,
}

pub ReportView is Json { writes_null = true }

fn view_of(state: State, id: Str, report: Report) -> ReportView {
  claim if state.has_sound_link(report) and result.quake is some(shown) {
    state.quakes.row(shown) is some(row)
      and row.standing is :listed
      and row.source.began_at <= result.posted_at
  }

  Shaking { felt_at, posted_at, strength } = report.shaking
  quake = state.current_link(report)?.quake
  status: Status = match (report.link, quake) {
    (none, _) => :unexplained
    (_, none) => :pending
    else => if report.is_counted { :counted } else { :repeat }
  }

  ReportView { id, town: report.town, felt_at, posted_at, strength, status, quake }
}

fn list(caller: SignedIn<Text>, request: Request, paging: Paging) -> Listing<ReportView> {
  database.read(request, state => page_of(state, caller.id, paging))
}

fn page_of(state: State, resident: Str, paging: Paging) -> Listing<ReportView> {
  claim every item in result.items {
    state.reports.row((resident, item.id)) is some(report)
      and item == view_of(state, item.id, report)
  }

  own = state.reports.all().under(resident).reversed()
  Listing(own.page(paging.cursor, paging.limit, ((_, id), report) => view_of(state, id, report)))
}

fn show(caller: SignedIn<Text>, id: Str) -> ReportView { find(database.state(), caller.id, id) }

pub fn find(state: State, resident: Str, id: Str) -> ReportView {
  claim if succeeds and is_in_order(state) and result.quake is some(shown) {
    knows_of(state, resident, shown)
  }

  view_of(state, id, error.found(state.reports.get((resident, id))))
}

// Without `felt_at`, it was felt just now.
data ReportForm is Json { town: TownId, strength: Strength, felt_at: Moment? }

fn post(caller: SignedIn<Text>, request: Request, form: ReportForm) -> Response {
  allowed = settings.Given<Allowance>.get()
  is_full = room.is_full_for_reports()
  database.write(request, caller, (state, tx) => {
    _ = error.check_field("town", state.towns.get(form.town), "isn't a known town")
    shaking = Shaking {
      felt_at: form.felt_at else tx.now,
      posted_at: tx.now,
      strength: form.strength,
    }

    times.check_has_passed("felt_at", shaking.felt_at, tx.now)
    if is_full { fail room.refusal() }

    id = tx.new_id()
    allowed.spend(edit state, (tx.user_id, id), tx.now)
    assignment.add_report(edit state, (tx.user_id, id), form.town, shaking)
    unconfirmed.open_if_due(edit state, (tx.user_id, id), tx.now, () => tx.new_id())
    http.json_of(201, view_of(state, id, state.report((tx.user_id, id))))
  })
}

fn remove(caller: SignedIn<Text>, request: Request, id: Str) -> Response {
  database.write(request, caller, (state, tx) => {
    if not state.reports.has((tx.user_id, id)) { fail error.not_found() }
    allowance.count_removal(edit state, (tx.user_id, id), tx.now)
    assignment.remove_report(edit state, (tx.user_id, id))
    http.empty(204)
  })
}
