// The towns that people report from and follow. Staff keep the list, and anyone can read it.
import json { Json }
import server/http { Anyone, Request, Response, Staff }
import server/verbs { Verbs }
import ./geo { Latitude, Longitude, Point }
import ./names { Label, TownId }
import ./paging { Listing, Paging }
import ./state { database, Town }
import ./sweeps

pub fn add_routes(edit router: http.Router<Text>) {
  router.read("GET /towns", list)
  router.write("PUT /towns/:town", put)
}

data TownView is Json { id: Text, name: Text, latitude: F64, longitude: F64 }

fn view_of(id: Str, town: Town) -> TownView {
  TownView { id, name: town.name, latitude: town.center.latitude, longitude: town.center.longitude }
}

fn list(_: Anyone, request: Request, paging: Paging) -> Listing<TownView> {
  database.read(request, state => {
    Listing(state.towns.all().page(paging.cursor, paging.limit, (id, town) => view_of(id, town)))
  })
}

data TownForm is Json { name: Label, latitude: Latitude, longitude: Longitude }

fn put(staff: Staff<Text>, request: Request, town: TownId, form: TownForm) -> Response {
  center = Point { latitude: form.latitude, longitude: form.longitude }
  wanted = Town { name: form.name, center }
  database.write(request, staff, (state, tx) => {
    earlier = state.towns.get(town)
    state.towns.put(town, wanted)
    if earlier is some(was) and was.center != center { sweeps.everything(edit state, tx.now) }
    http.json_of(if earlier is none { 201 } else { 200 }, view_of(town, wanted))
  })
}
