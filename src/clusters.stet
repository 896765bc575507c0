// The routes by which staff review unexplained clusters. They list an earthquake that explains one,
// or dismiss it. Clusters aren't stored, but worked out from the reports that are unexplained now.
import codec
import error
import json { Json }
import sha256
import server/http { Request, Response, Staff }
import server/verbs { Verbs }
import ./bursts { Burst, Reading }
import ./clustering { Sighting }
import ./unconfirmed
import ./names { Label }
import ./paging { Paging }
import ./state { database, Dismissal, State }

// The most reports that are read of one burst, and the memory that a request may need for them.
const usual_read = 1_000_000
const reading_memory = 1 << 30

pub fn add_routes(edit router: http.Router<Text>) {
  router.with(http.Options { memory: reading_memory }, group => {
    group.read("GET /clusters", list_open)
    group.read("GET /clusters/dismissed", list_dismissed)
    group.write("PUT /clusters/:id/dismissal", dismiss)
  })

  router.write("DELETE /clusters/:id/dismissal", reopen)
}

data TownView is Json { town: Text, residents: Int, strongest: Int }

data ClusterView is Json {
  id: Text,
  first_felt_at: Moment,
  last_felt_at: Moment,
  reports: Int,
  residents: Int,
  towns: List<TownView>,
  dismissed_as: Text?,
}

// The id is a hash of the cluster's reports. So a dismissal covers just what staff saw, and a
// cluster that grows comes back for review.
fn id_of(sightings: [Sighting], cluster: [Size]) -> Text {
  var hash = sha256.Sha256()
  for done, i in cluster {
    if done > 0 { hash.add(" ") }
    hash.add(sightings[i].id)
  }

  codec.hex(hash.digest()[..16])
}

fn view_of(state: State, sightings: [Sighting], cluster: [Size]) -> ClusterView {
  id = id_of(sightings, cluster)
  ClusterView {
    id,
    first_felt_at: sightings[cluster[0]].shaking.felt_at,
    last_felt_at: sightings[cluster[cluster.size - 1]].shaking.felt_at,
    reports: cluster.size,
    residents: clustering.residents_in(sightings, cluster),
    towns: cluster.group_by(i => sightings[i].town).map((town, local) => TownView {
      town,
      residents: clustering.residents_in(sightings, local),
      strongest: local.map(i => sightings[i].shaking.strength).max()
        else panic("a group isn't empty"),
    }),
    dismissed_as: state.dismissals.get(id)?.reason,
  }
}

// Returns a burst's clusters, latest first, and how many of its reports that accounts for.
fn clusters_in(state: State, burst: Burst, max_read: Int) -> (List<ClusterView>, Int) {
  if burst.reports < clustering.min_residents { return ([], burst.reports) }
  Reading { sightings, unread_towns } = burst.read(state, max_read)
  clusters = clustering.clusters_in(sightings, town => state.town(town).center, unread_towns)
  (clusters.reversed().map(cluster => view_of(state, sightings, cluster)), sightings.size)
}

// A burst that's too large for all of its clusters to be shown.
data BurstView is Json { first_felt_at: Moment, last_felt_at: Moment, reports: Int }

// `next` is null on the last page, and `too_large` is left out if there's no such burst.
data ClusterPage is Json {
  items: List<ClusterView> = [],
  next: Text?? = none,
  too_large: List<BurstView>? = none,
}

// Returns the latest clusters that are wanted. A page ends with a burst, so it can be over `limit`.
// It also ends once it has read over `max_read` reports, if there are more.
fn page_of(
  state: State,
  paging: Paging,
  is_wanted: fn(ClusterView) -> Bool,
  max_read: Int = usual_read,
) -> ClusterPage {
  var items = List<ClusterView>(), too_large = List<BurstView>(), total_read = 0
  var before = Moment.from_sort_key(paging.cursor)
  while items.size < paging.limit {
    latest = bursts.latest_before(state, before)
    if latest is not none and total_read > max_read { break }
    before = latest?.felt.0
    burst = latest else break
    (clusters, newly_read) = clusters_in(state, burst, max_read)
    items.append(clusters.filter(it => is_wanted(it)))
    total_read += newly_read
    if newly_read < burst.reports {
      (first_felt_at, last_felt_at) = burst.felt
      too_large.push(BurstView { first_felt_at, last_felt_at, reports: burst.reports })
    }
  }

  ClusterPage {
    items,
    next: some(before?.sort_key()),
    too_large: if too_large.is_empty() { none } else { too_large },
  }
}

fn list_open(_: Staff<Text>, request: Request, paging: Paging) -> ClusterPage {
  database.read(request, state => page_of(state, paging, it => it.dismissed_as is none))
}

fn list_dismissed(_: Staff<Text>, request: Request, paging: Paging) -> ClusterPage {
  database.read(request, state => page_of(state, paging, it => it.dismissed_as is not none))
}

// Large bursts are searched last, and smallest first, so that they hold up no smaller one's.
fn find(state: State, id: Str, max_read: Int = usual_read) -> ClusterView? {
  var large = List<Burst>(), before: Moment? = none
  while bursts.latest_before(state, before) is some(burst) {
    before = burst.felt.0
    if burst.reports > max_read / 100 {
      large.push(burst)
    } else if find_in(state, burst, id, max_read) is some(cluster) {
      return cluster
    }
  }

  for burst in large.sorted_by(it => it.reports) {
    if find_in(state, burst, id, max_read) is some(cluster) { return cluster }
  }

  none
}

fn find_in(state: State, burst: Burst, id: Str, max_read: Int) -> ClusterView? {
  clusters_in(state, burst, max_read).0.first_where(it => it.id == id)
}

data DismissalForm is Json { reason: Label }

fn dismiss(staff: Staff<Text>, request: Request, id: Str, form: DismissalForm) -> Response {
  // This search is too long for a change. If the cluster grows meanwhile, its new id isn't
  // dismissed.
  cluster = database.read(request, state => find(state, id))
    else fail error.not_found("there's no such cluster, or it has changed")

  towns = cluster.towns.map(it => it.town)
  felt = (cluster.first_felt_at, cluster.last_felt_at)
  database.write(request, staff, (state, tx) => {
    state.dismissals.put(id, Dismissal { reason: form.reason })
    unconfirmed.retract_all(edit state, towns, felt, tx.now)
    http.empty(204)
  })
}

fn reopen(staff: Staff<Text>, request: Request, id: Str) -> Response {
  database.write(request, staff, (state, _) => {
    _ = error.found(state.dismissals.get(id))
    state.dismissals.remove(id)
    http.empty(204)
  })
}
