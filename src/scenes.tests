// Steps that the scenes share. A scene runs the real server on a simulated network, disk and clock.
import json
import server/scenarios { Reply, TestClient, anonymous, as_user }
import ./main
import ./matching { Formulas, Magnitude, Strength }
import ./samples { plain_formulas, towns }

pub fn with_server(scene: fn()) { with_settings([], scene) }

pub fn with_settings(more: [Str], scene: fn()) {
  admin: List<Str> = ["ADMIN_NAME=chief", "ADMIN_PASSWORD=chief password"]
  scenarios.run(main.main, settings: admin + more, scene)
}

pub fn sign_up(name: Str, visitor: TestClient = anonymous()) -> TestClient {
  sign_in(visitor, "/join", name).0
}

pub fn log_in(name: Str, visitor: TestClient = anonymous()) -> TestClient {
  sign_in(visitor, "/login", name).0
}

// Has the visitor send a name to either route. Returns a client who is signed in, and their id.
// Everyone's password is their name and then " password".
pub fn sign_in(visitor: TestClient, path: Str, name: Str) -> (TestClient, Text) {
  encoded = name.percent_encode()
  reply = visitor.post(path, "name={encoded}&password={encoded}+password", :form)
  (as_user(name).with_login(reply), reply.text_at("id"))
}

// The scenes' places are all on the prime meridian, where a degree is 111 km.
pub fn put_town(staff: TestClient, id: Str, latitude: F64) -> Reply {
  town = json.object().put("name", id).put("latitude", latitude).put("longitude", 0)
  staff.put("/towns/{id}", town.finish())
}

pub fn put_formulas(staff: TestClient, formulas: Formulas) -> Reply {
  staff.put("/formulas", json.encode(formulas))
}

// Supplies the plain formulas and the sample towns, and returns the admin.
pub fn open_for_reports() -> TestClient {
  chief = log_in("chief")
  _ = put_formulas(chief, plain_formulas())
  for (town, latitude) in towns { _ = put_town(chief, town, latitude) }

  chief
}

// Lists an earthquake, which is under Norcia, or the valley's "a", unless it's given a latitude.
pub fn put_quake(
  staff: TestClient,
  id: Str,
  began_at: Moment,
  magnitude: Magnitude,
  latitude: F64 = 0.0,
) -> Reply {
  quake = json.object().put("began_at", began_at).put("magnitude", magnitude)
  staff.put(
    "/quakes/{id}",
    quake.put("latitude", latitude).put("longitude", 0).put("depth_km", 9).finish(),
  )
}

pub fn merge_quake(staff: TestClient, id: Str, into: Str) -> Reply {
  staff.post("/quakes/{id}/merge", json.object().put("into", into).finish())
}

pub fn withdraw_quake(staff: TestClient, id: Str) -> Reply {
  staff.post("/quakes/{id}/withdraw", "")
}

pub fn post_report(resident: TestClient, town: Str, felt_at: Moment, strength: Strength) -> Reply {
  form = json.object().put("town", town).put("felt_at", felt_at).put("strength", strength)
  resident.post("/reports", form.finish())
}

// Posts a report, and returns its id.
pub fn report(resident: TestClient, town: Str, felt_at: Moment, strength: Strength) -> Text {
  post_report(resident, town, felt_at, strength).text_at("id")
}

// A report's status, and then its earthquake if it has one.
pub fn fate_of(resident: TestClient, id: Str) -> Text {
  reply = resident.get("/reports/{id}")
  status = reply.text_at("status")
  if reply.json_at("quake") == "null" { status } else { "{status} {reply.text_at("quake")}" }
}

// Signs someone up, who follows a town.
pub fn follower(name: Str, town: Str) -> TestClient {
  resident = sign_up(name)
  expect resident.put("/follows/{town}", "").status() == 204
  resident
}

pub fn set_early_word(resident: TestClient, town: Str, is_on: Bool) -> Reply {
  resident.put("/follows/{town}", json.object().put("early_word", is_on).finish())
}

// Each of a resident's notices, as its kind and its earthquake, or else its town.
pub fn notices_of(resident: TestClient) -> List<Text> {
  reply = resident.get("/notices?limit=200")
  List.filled_by(reply.int_at("items.size"), i => {
    kind = reply.text_at("items.{i}.kind")
    if kind is "unconfirmed" | "retracted" { return "{kind} in {reply.text_at("items.{i}.town")}" }
    "{kind} {reply.text_at("items.{i}.quake")}"
  })
}
