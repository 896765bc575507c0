// Steps that the scenes share. A scene runs the real server on a simulated network, disk and clock.
import json
import server/scenarios { Reply, TestClient, anonymous, as_user }
import ./main
import ./matching { Formulas }

pub fn with_server(scene: fn()) {
  scenarios.run(main.main, settings: ["ADMIN_NAME=chief", "ADMIN_PASSWORD=chief password"], scene)
}

pub fn sign_up(name: Str) -> TestClient {
  as_user(name).with_login(anonymous().post("/join", "name={name}&password={name}+password", :form))
}

pub fn log_in(name: Str) -> TestClient {
  as_user(name)
    .with_login(anonymous().post("/login", "name={name}&password={name}+password", :form))
}

// The scenes' places are all on the prime meridian, where a degree is 111 km.
pub fn put_town(staff: TestClient, id: Str, latitude: F64) -> Reply {
  town = json.object().put("name", id).put("latitude", latitude).put("longitude", 0)
  staff.put("/towns/{id}", town.finish())
}

pub fn put_formulas(staff: TestClient, formulas: Formulas) -> Reply {
  staff.put("/formulas", json.encode(formulas))
}
