// Finds the unexplained reports between one lull and the next, and their clusters. No cluster can
// span a lull.
//
// A burst may have more reports than a request can hold. Then its busiest towns are left unread.
// What they reported could belong to any cluster with a town near them, so we don't know what such
// a cluster has, and leave it out. Every other cluster is just as it would be if all were read.
import ./clustering { max_gap, max_km, min_residents, Sighting }
import ./geo { Vicinity }
import ./state { Period, Report, ReportKey, slot_of, State }

pub data Burst { felt: Period, reports: Size }

// This hops back through the burst, so as not to read it.
pub fn latest_before(state: State, before: Moment?) -> Burst? {
  unexplained = state.reports.all_by(it => it.unexplained)
  earlier = if before is some(time) { unexplained.before(time) } else { unexplained }
  last = (try earlier.reversed().limit(1).values().first()).shaking.felt_at
  var first = last
  loop {
    close_by = state.reports.all_by(it => it.unexplained).from(first - max_gap).before(first)
    first = (close_by.limit(1).values().first() else break).shaking.felt_at
  }

  reports = state.reports.all_by(it => it.unexplained).from(first).through(last).count()
  Burst { felt: (first, last), reports }
}

// `sightings` are in the order that they were felt, and then of their ids. Each cluster is some of
// their positions. `left_out` is how many reports the burst was too large to have read.
pub data Findings {
  sightings: List<Sighting> = [],
  clusters: List<List<Size>> = [],
  left_out: Int = 0,
}

// Finds the burst's clusters, by reading at most `max_read` of its reports.
pub fn Burst.findings(self, state: State, max_read: Int) -> Findings {
  if @reports < min_residents { return Findings {} }
  if @reports > max_read { return @partial_findings(state, max_read) }

  var sightings = List<Sighting>()
  sightings.reserve(@reports)
  for row in state.reports.all_by(it => it.unexplained).from(@felt.0).through(@felt.1) {
    sightings.push(sighting_of(row.key(), row.value()))
  }

  clusters = clustering.clusters_in(sightings, town => state.town(town).center)
  Findings { sightings, clusters }
}

fn Burst.partial_findings(self, state: State, max_read: Int) -> Findings {
  (quiet, busy) = @split_towns(state, max_read)
  sightings = @sightings_in(state, quiet)
  near_busy = Vicinity(busy.map(town => state.town(town).center), max_km)
  in_doubt = Set.of(quiet.filter(town => near_busy.has(state.town(town).center)))

  var clusters = clustering.clusters_in(sightings, town => state.town(town).center)
  clusters.retain(cluster => not cluster.any(i => in_doubt.has(sightings[i].town)))
  left_out = @reports - sightings.size
  Findings { sightings, clusters, left_out }
}

// Splits the burst's towns into the quietest, which have at most `max_read` reports between them,
// and the rest.
fn Burst.split_towns(self, state: State, max_read: Int) -> (List<Text>, List<Text>) {
  (first, last) = @slots()
  sizes = state.towns.all().keys().map(town => {
    local = state.reports.all_by(it => it.unexplained_by_town).from((town, first))
    (local.through((town, last)).count(), copy town)
  })

  var quiet = List<Text>(), busy = List<Text>(), total = 0
  for (size, town) in sizes.filter(it => it.0 > 0).sorted() {
    total += size
    if total <= max_read { quiet.push(town) } else { busy.push(town) }
  }

  (quiet, busy)
}

fn Burst.sightings_in(self, state: State, towns: [Text]) -> List<Sighting> {
  (first, last) = @slots()
  var sightings = List<Sighting>()
  for town in towns {
    local = state.reports.all_by(it => it.unexplained_by_town).from((town, first))
    for row in local.through((town, last)) { sightings.push(sighting_of(row.key(), row.value())) }
  }

  sightings.sort_by(it => (it.shaking.felt_at, it.id[..]))
  sightings
}

// Its first and last slots. A lull is longer than a slot, so no other burst has reports in these.
fn Burst.slots(self) -> (Int, Int) { (slot_of(@felt.0), slot_of(@felt.1)) }

fn sighting_of(take key: ReportKey, take report: Report) -> Sighting {
  Sighting { id: take key.1, resident: take key.0, town: take report.town, shaking: report.shaking }
}
