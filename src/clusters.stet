// The routes by which staff review unexplained clusters. They list an earthquake that explains one,
// or dismiss it. Clusters aren't stored, but worked out from the reports that are unexplained now.
import codec
import error
import json { Json }
import sha256
import server/http { Request, Response, Staff }
import server/verbs { Verbs }
import ./clustering { Sighting }
import ./early_word
import ./names { Label }
import ./paging { Listing, Paging }
import ./state { database, Dismissal, State }

pub fn add_routes(edit router: http.Router<Text>) {
  router.read("GET /clusters", list_open)
  router.read("GET /clusters/dismissed", list_dismissed)
  router.write("PUT /clusters/:id/dismissal", dismiss)
  router.write("DELETE /clusters/:id/dismissal", reopen)
}

data TownView is Json { town: Text, residents: Int, strongest: Int }

data ClusterView is Json {
  id: Text,
  first_felt_at: Moment,
  last_felt_at: Moment,
  reports: Int,
  residents: Int,
  towns: List<TownView>,
  dismissed_as: Text?,
}

// The id is a hash of the cluster's reports. So a dismissal covers just what staff saw, and a
// cluster that grows comes back for review.
fn view_of(state: State, cluster: [Sighting]) -> ClusterView {
  id = codec.hex(sha256.sha256(cluster.map(it => it.id).join(" "))[..16])
  ClusterView {
    id,
    first_felt_at: cluster[0].shaking.felt_at,
    last_felt_at: cluster[cluster.size - 1].shaking.felt_at,
    reports: cluster.size,
    residents: clustering.residents_in(cluster),
    towns: cluster.group_by(it => it.town).map((town, local) => TownView {
      town,
      residents: clustering.residents_in(local),
      strongest: local.map(it => it.shaking.strength).max() else panic("a group isn't empty"),
    }),
    dismissed_as: state.dismissals.get(id)?.reason,
  }
}

// Returns the latest unexplained reports from before that time, back to a lull that no cluster can
// span, in the order that they were felt.
fn burst_before(state: State, before: Moment?) -> List<Sighting> {
  unexplained = state.reports.all_by(it => it.unexplained)
  earlier = if before is some(time) { unexplained.before(time) } else { unexplained }
  var burst = List<Sighting>()
  for row in earlier.reversed() {
    ((resident, id), report) = (row.key(), row.value())
    if burst.last() is some(next)
        and next.shaking.felt_at - report.shaking.felt_at > clustering.max_gap {
      break
    }

    burst.push(Sighting { id, resident, town: report.town, shaking: report.shaking })
  }

  burst.reverse()
  burst
}

// Returns the latest clusters that are wanted. A page ends with a burst, so it can be over `limit`.
fn page_of(
  state: State,
  paging: Paging,
  is_wanted: fn(ClusterView) -> Bool,
  _max_read: Int = 1_000_000,
) -> Listing<ClusterView> {
  var items = List<ClusterView>(), before = Moment.from_sort_key(paging.cursor)
  while items.size < paging.limit {
    burst = burst_before(state, before)
    before = (burst.first() else return Listing { items, next: none }).shaking.felt_at
    for cluster in reverse clustering.clusters_in(burst, town => state.town(town).center) {
      view = view_of(state, cluster)
      if is_wanted(view) { items.push(view) }
    }
  }

  Listing { items, next: before?.sort_key() }
}

fn list_open(_: Staff<Text>, request: Request, paging: Paging) -> Listing<ClusterView> {
  database.read(request, state => page_of(state, paging, it => it.dismissed_as is none))
}

fn list_dismissed(_: Staff<Text>, request: Request, paging: Paging) -> Listing<ClusterView> {
  database.read(request, state => page_of(state, paging, it => it.dismissed_as is not none))
}

fn find(state: State, id: Str, max_read: Int = 1_000_000) -> ClusterView? {
  page_of(state, Paging { limit: 1 }, it => it.id == id, max_read).items.first()
}

data DismissalForm is Json { reason: Label }

fn dismiss(staff: Staff<Text>, request: Request, id: Str, form: DismissalForm) -> Response {
  // This search is too long for a change. If the cluster grows meanwhile, its new id isn't
  // dismissed.
  cluster = database.read(request, state => find(state, id))
    else fail error.not_found("there's no such cluster, or it has changed")

  towns = cluster.towns.map(it => it.town)
  felt = (cluster.first_felt_at, cluster.last_felt_at)
  database.write(request, staff, (state, tx) => {
    state.dismissals.put(id, Dismissal { reason: form.reason })
    early_word.retract_all(edit state, towns, felt, tx.now)
    http.empty(204)
  })
}

fn reopen(staff: Staff<Text>, request: Request, id: Str) -> Response {
  database.write(request, staff, (state, _) => {
    _ = error.found(state.dismissals.get(id))
    state.dismissals.remove(id)
    http.empty(204)
  })
}
