// The towns that people report from and follow. Staff keep the list, and anyone can read it.
import json { Json }
import server/http { Anyone, Request, Response, Staff }
import server/verbs { Verbs }
import ./assignment { only_relinks }
import ./geo { Latitude, Longitude, Point }
import ./names { Label, TownId }
import ./paging { Listing, Paging }
import ./specs/counts { counts_each_once }
import ./specs/fits { are_all_matched_or_waiting }
import ./state { database, State, Town }
import ./sweeps { usual_batch }

pub fn add_routes(edit router: http.Router<Text>) {
  router.read("GET /towns", list)
  router.write("PUT /towns/:town", put)
}

data TownView is Json { id: Text, name: Text, latitude: F64, longitude: F64 }

fn view_of(id: Str, town: Town) -> TownView {
  TownView { id, name: town.name, latitude: town.center.latitude, longitude: town.center.longitude }
}

fn list(_: Anyone, request: Request, paging: Paging) -> Listing<TownView> {
  database.read(request, state => {
    Listing(state.towns.all().page(paging.cursor, paging.limit, (id, town) => view_of(id, town)))
  })
}

data TownForm is Json { name: Label, latitude: Latitude, longitude: Longitude }

fn put(staff: Staff<Text>, request: Request, town: TownId, form: TownForm) -> Response {
  center = Point { latitude: form.latitude, longitude: form.longitude }
  wanted = Town { name: form.name, center }
  database.write(request, staff, (state, tx) => {
    is_new = not state.towns.has(town)
    save(edit state, town, wanted, tx.now)
    http.json_of(if is_new { 201 } else { 200 }, view_of(town, wanted))
  })
}

// Adds a town, or corrects it. If it has moved, old reports are matched again.
pub fn save(edit state: State, id: Str, town: Town, now: Moment, batch: Int = usual_batch) {
  claim only_relinks(old state, state)
  claim if counts_each_once(old state) { counts_each_once(state) }
  claim if are_all_matched_or_waiting(old state) { are_all_matched_or_waiting(state) }

  was = state.towns.get(id) else return state.towns.insert(id, town)

  // A proof needs the very same floats, and 0 is equal to -0.
  if was.center == town.center {
    return state.towns.put(id, Town { ..town, center: was.center })
  }

  state.towns.put(id, town)
  sweeps.everything(edit state, now, batch)
}
