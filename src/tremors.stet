// The routes by which staff review unconfirmed threads.
import server/http { Request, Response, Staff }
import server/verbs { Verbs }
import ./unconfirmed
import ./paging { Listing, Paging }
import ./state { database, State }
import ./threads { ThreadView }

pub fn add_routes(edit router: http.Router<Text>) {
  router.read("GET /tremors", list)
  router.write("POST /tremors/:id/retract", retract)
}

fn view_of(state: State, id: Str) -> ThreadView {
  ThreadView { ..threads.tremor_view_of(state, id), town: state.tremor(id).town }
}

fn list(_: Staff<Text>, request: Request, paging: Paging) -> Listing<ThreadView> {
  database.read(request, state => {
    latest_first = state.tremors.all_by(it => it.unconfirmed).reversed()
    Listing(latest_first.page(paging.cursor, paging.limit, (id, _) => view_of(state, id)))
  })
}

// Like a withdrawal, this may use the store's last reserve.
fn retract(staff: Staff<Text>, request: Request, id: Str) -> Response {
  database.write(request, staff, (state, tx) => {
    tx.allow_when_full()
    unconfirmed.retract(edit state, id, tx.now)
    http.json_of(200, view_of(state, id))
  })
}
