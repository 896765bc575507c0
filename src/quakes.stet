// The routes for the official list of earthquakes. Staff keep it, and anyone can read it.
import error
import json { Json }
import server/http { Anyone, Request, Response, Staff }
import server/verbs { Verbs }
import ./catalog
import ./geo { Latitude, Longitude, Point }
import ./matching { Depth, Magnitude, Source }
import ./names { QuakeId }
import ./paging { Listing, Paging }
import ./room
import ./state { database, Quake, State }
import ./times

pub fn add_routes(edit router: http.Router<Text>) {
  router.read("GET /quakes", list)
  router.read("GET /quakes/:quake", show)
  router.write("PUT /quakes/:quake", put)
  router.write("POST /quakes/:quake/merge", merge)
  router.write("POST /quakes/:quake/withdraw", withdraw)
}

pub type Status = listed | merged | withdrawn

pub data QuakeView {
  id: Text,
  status: Status,
  merged_into: Text?,
  revision: Int,
  began_at: Moment,
  latitude: F64,
  longitude: F64,
  depth_km: F64,
  magnitude: Magnitude,
}

pub QuakeView is Json

pub fn QuakeView.new(id: Str, quake: Quake) -> QuakeView {
  Source { began_at, epicenter, depth_km, magnitude } = quake.source
  QuakeView {
    id,
    status: match quake.standing {
      :listed => :listed
      :merged(_) => :merged
      :withdrawn => :withdrawn
    },
    merged_into: if quake.standing is :merged(into) { into } else { none },
    revision: quake.revision,
    began_at,
    latitude: epicenter.latitude,
    longitude: epicenter.longitude,
    depth_km,
    magnitude,
  }
}

fn view_of(state: State, id: Str) -> QuakeView { QuakeView(id, error.found(state.quakes.get(id))) }

fn list(_: Anyone, request: Request, paging: Paging) -> Listing<QuakeView> {
  database.read(request, state => {
    latest_first = state.quakes.all_by(it => it.listed).reversed()
    Listing(latest_first.page(paging.cursor, paging.limit, (id, quake) => QuakeView(id, quake)))
  })
}

fn show(_: Anyone, quake: QuakeId) -> QuakeView { view_of(database.state(), quake) }

data QuakeForm is Json {
  began_at: Moment,
  latitude: Latitude,
  longitude: Longitude,
  depth_km: Depth,
  magnitude: Magnitude,
}

fn put(staff: Staff<Text>, request: Request, quake: QuakeId, form: QuakeForm) -> Response {
  QuakeForm { began_at, latitude, longitude, depth_km, magnitude } = form
  source = Source { began_at, epicenter: Point { latitude, longitude }, depth_km, magnitude }
  (batch, is_full) = (room.first_batch(), room.is_full_for_listings())
  database.write(request, staff, (state, tx) => {
    times.check_has_passed("began_at", began_at, tx.now)
    was = state.quakes.get(quake)?.source
    catalog.list(edit state, quake, source, tx.now, batch)
    if is_full and was != some(source) { fail room.refusal() }

    http.json_of(if was is none { 201 } else { 200 }, view_of(state, quake))
  })
}

data MergeForm is Json { into: QuakeId }

fn merge(staff: Staff<Text>, request: Request, quake: QuakeId, form: MergeForm) -> Response {
  batch = room.first_batch()
  database.write(request, staff, (state, tx) => {
    catalog.merge(edit state, quake, form.into, tx.now, batch)
    http.json_of(200, view_of(state, quake))
  })
}

// Jobs and listings stop short of the store's last reserve, which leaves it for this.
fn withdraw(staff: Staff<Text>, request: Request, quake: QuakeId) -> Response {
  batch = room.first_batch()
  database.write(request, staff, (state, tx) => {
    tx.allow_when_full()
    catalog.withdraw(edit state, quake, tx.now, batch)
    http.json_of(200, view_of(state, quake))
  })
}
