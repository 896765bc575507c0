// The routes by which staff review unexplained clusters. They list an earthquake that explains one,
// or dismiss it. Clusters aren't stored, but worked out from the reports that are unexplained now.
import codec
import error
import json { Json }
import sha256
import server/http { Request, Response, Staff }
import server/verbs { Verbs }
import ./bursts { Burst, Findings }
import ./clustering { Sighting }
import ./unconfirmed
import ./names { Label }
import ./paging { Paging }
import ./state { database, Dismissal, State }

// How much a request reads, in reports. Tests pass smaller limits.
data Limits {
  burst: Int = 1_000_000,  // The most that are read of one burst.
  page: Int = 1_000_000,   // A page takes no more bursts once it has gone through more than this.
  quick: Int = 10_000,     // A burst of up to this many is searched in too little time to notice.
}

// What a request may need to read a burst that's at the limit.
const reading_memory = 1 << 30

pub fn add_routes(edit router: http.Router<Text>) {
  router.with(http.Options { memory: reading_memory }, group => {
    group.read("GET /clusters", list_open)
    group.read("GET /clusters/dismissed", list_dismissed)
    group.write("PUT /clusters/:id/dismissal", dismiss)
  })

  router.write("DELETE /clusters/:id/dismissal", reopen)
}

data TownView is Json { town: Text, residents: Int, strongest: Int }

data ClusterView is Json {
  id: Text,
  first_felt_at: Moment,
  last_felt_at: Moment,
  reports: Int,
  residents: Int,
  towns: List<TownView>,
  dismissed_as: Text?,
}

// The id is a hash of the cluster's reports. So a dismissal covers just what staff saw, and a
// cluster that grows comes back for review.
fn id_of(sightings: [Sighting], cluster: [Size]) -> Text {
  var hash = sha256.Sha256()
  for done, i in cluster {
    if done > 0 { hash.add(" ") }
    hash.add(sightings[i].id)
  }

  codec.hex(hash.digest()[..16])
}

fn residents_in(sightings: [Sighting], positions: [Size]) -> Int {
  var residents = Set<Text>()
  for i in positions { residents.add(sightings[i].resident) }
  residents.size
}

fn view_of(state: State, sightings: [Sighting], cluster: [Size]) -> ClusterView {
  id = id_of(sightings, cluster)
  ClusterView {
    id,
    first_felt_at: sightings[cluster[0]].shaking.felt_at,
    last_felt_at: sightings[cluster[cluster.size - 1]].shaking.felt_at,
    reports: cluster.size,
    residents: residents_in(sightings, cluster),
    towns: cluster.group_by(i => sightings[i].town).map((town, local) => TownView {
      town,
      residents: residents_in(sightings, local),
      strongest: local.map(i => sightings[i].shaking.strength).max()
        else panic("a group isn't empty"),
    }),
    dismissed_as: state.dismissals.get(id)?.reason,
  }
}

// The clusters that were found, latest first.
fn views_of(state: State, found: Findings) -> List<ClusterView> {
  found.clusters.reversed().map(cluster => view_of(state, found.sightings, cluster))
}

// A burst that's too large for all of its clusters to be shown.
data BurstView is Json { first_felt_at: Moment, last_felt_at: Moment, reports: Int }

// `next` is null on the last page, and `too_large` is left out if there's no such burst.
data ClusterPage is Json {
  items: List<ClusterView> = [],
  next: Text?? = none,
  too_large: List<BurstView>? = none,
}

// Returns the latest clusters that are wanted. A page ends with a burst, so it can be over `limit`.
// Its cursor is when that burst began.
fn page_of(
  state: State,
  paging: Paging,
  is_wanted: fn(ClusterView) -> Bool,
  limits: Limits = Limits {},
) -> ClusterPage {
  var draft = Draft {}, before = Moment.from_sort_key(paging.cursor)
  while draft.items.size < paging.limit {
    burst = bursts.latest_before(state, before) else return draft.finish(next: none)
    if draft.gone_through > limits.page { break }
    draft.add(state, burst, limits, is_wanted)
    before = burst.felt.0
  }

  draft.finish(next: before)
}

// A page so far. It has `gone_through` all of its bursts' reports but those that were left out.
data Draft { items: List<ClusterView> = [], too_large: List<BurstView> = [], gone_through: Int = 0 }

fn Draft.add(
  edit self,
  state: State,
  burst: Burst,
  limits: Limits,
  is_wanted: fn(ClusterView) -> Bool,
) {
  found = burst.findings(state, limits.burst)
  @items.append(views_of(state, found).filter(it => is_wanted(it)))
  @gone_through += burst.reports - found.left_out
  if found.left_out > 0 {
    (first_felt_at, last_felt_at) = burst.felt
    @too_large.push(BurstView { first_felt_at, last_felt_at, reports: burst.reports })
  }
}

fn Draft.finish(take self, next: Moment?) -> ClusterPage {
  ClusterPage {
    items: @items,
    next: some(next?.sort_key()),
    too_large: if @too_large.is_empty() { none } else { @too_large },
  }
}

fn list_open(_: Staff<Text>, request: Request, paging: Paging) -> ClusterPage {
  database.read(request, state => page_of(state, paging, it => it.dismissed_as is none))
}

fn list_dismissed(_: Staff<Text>, request: Request, paging: Paging) -> ClusterPage {
  database.read(request, state => page_of(state, paging, it => it.dismissed_as is not none))
}

// Quick bursts are searched as they come, latest first. The others wait until the end, and go
// smallest first, so that a large burst never holds up the dismissal of a smaller one's cluster.
fn find(state: State, id: Str, limits: Limits = Limits {}) -> ClusterView? {
  var large = List<Burst>(), before: Moment? = none
  while bursts.latest_before(state, before) is some(burst) {
    before = burst.felt.0
    if burst.reports > limits.quick {
      large.push(burst)
    } else if find_in(state, burst, id, limits) is some(cluster) {
      return cluster
    }
  }

  for burst in large.sorted_by(it => it.reports) {
    if find_in(state, burst, id, limits) is some(cluster) { return cluster }
  }

  none
}

fn find_in(state: State, burst: Burst, id: Str, limits: Limits) -> ClusterView? {
  views_of(state, burst.findings(state, limits.burst)).first_where(it => it.id == id)
}

data DismissalForm is Json { reason: Label }

fn dismiss(staff: Staff<Text>, request: Request, id: Str, form: DismissalForm) -> Response {
  // This search is too long for a change. If the cluster grows meanwhile, its new id isn't
  // dismissed.
  cluster = database.read(request, state => find(state, id))
    else fail error.not_found("there's no such cluster, or it has changed")

  towns = cluster.towns.map(it => it.town)
  felt = (cluster.first_felt_at, cluster.last_felt_at)
  database.write(request, staff, (state, tx) => {
    state.dismissals.put(id, Dismissal { reason: form.reason })
    unconfirmed.retract_all(edit state, towns, felt, tx.now)
    http.empty(204)
  })
}

fn reopen(staff: Staff<Text>, request: Request, id: Str) -> Response {
  database.write(request, staff, (state, _) => {
    _ = error.found(state.dismissals.get(id))
    state.dismissals.remove(id)
    http.empty(204)
  })
}
