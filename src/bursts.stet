// Finds the unexplained reports between one lull and the next. No cluster can span a lull.
import ./clustering { max_gap, Sighting }
import ./state { Period, Report, ReportKey, slot_of, State }

pub data Burst { felt: Period, reports: Size }

// This hops back through the burst, so as not to read it.
pub fn latest_before(state: State, before: Moment?) -> Burst? {
  unexplained = state.reports.all_by(it => it.unexplained)
  earlier = if before is some(time) { unexplained.before(time) } else { unexplained }
  last = (try earlier.reversed().limit(1).values().first()).shaking.felt_at
  var first = last
  loop {
    close_by = state.reports.all_by(it => it.unexplained).from(first - max_gap).before(first)
    first = (close_by.limit(1).values().first() else break).shaking.felt_at
  }

  reports = state.reports.all_by(it => it.unexplained).from(first).through(last).count()
  Burst { felt: (first, last), reports }
}

// `sightings` are in the order that they were felt, and then of their ids.
pub data Reading { sightings: List<Sighting> = [], unread_towns: List<Text> = [] }

// Reads a burst. If it has over `limit` reports, its busiest towns are left unread.
pub fn Burst.read(self, state: State, limit: Int) -> Reading {
  if @reports > limit { return @read_quietest(state, limit) }

  var sightings = List<Sighting>()
  sightings.reserve(@reports)
  for row in state.reports.all_by(it => it.unexplained).from(@felt.0).through(@felt.1) {
    sightings.push(sighting_of(row.key(), row.value()))
  }

  Reading { sightings }
}

fn Burst.read_quietest(self, state: State, limit: Int) -> Reading {
  // A lull is longer than a slot, so no other burst has reports in these.
  (first, last) = (slot_of(@felt.0), slot_of(@felt.1))
  sizes = state.towns.all().keys().map(town => {
    local = state.reports.all_by(it => it.unexplained_by_town).from((town, first))
    (local.through((town, last)).count(), copy town)
  })

  var reading = Reading {}
  for (size, town) in sizes.sorted() {
    if reading.sightings.size + size > limit {
      reading.unread_towns.push(town)
      continue
    }

    local = state.reports.all_by(it => it.unexplained_by_town).from((town, first))
    for row in local.through((town, last)) {
      reading.sightings.push(sighting_of(row.key(), row.value()))
    }
  }

  reading.sightings.sort_by(it => (it.shaking.felt_at, it.id[..]))
  reading
}

fn sighting_of(take key: ReportKey, take report: Report) -> Sighting {
  Sighting { id: take key.1, resident: take key.0, town: take report.town, shaking: report.shaking }
}
