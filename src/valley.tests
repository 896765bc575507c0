// The setting of the scenes about unconfirmed threads. It has README.md's formulas, the neighbors
// "a" and "b", and a town that's "far" away.
import server/scenarios { Reply, TestClient }
import ./matching { Formulas, Strength }
import ./scenes {
  follower, log_in, put_formulas, put_quake, put_town, report, sign_up, with_server,
}

// Fan follows "a" and "far". `t` is a whole second, 10 minutes ago.
pub data Valley {
  chief: TestClient,
  fan: TestClient,
  ann: TestClient,
  bob: TestClient,
  cy: TestClient,
  dee: TestClient,
  t: Moment,
}

pub fn with_valley(scene: fn(Valley)) {
  with_server(() => {
    chief = log_in("chief")
    _ = put_formulas(chief, Formulas {
      travel_seconds: "sqrt(distance^2 + depth^2) / 3.5",
      expected_strength: "1.5 + 1.5 * magnitude - 3 * log10(sqrt(distance^2 + depth^2) + 10)",
      mismatch: "abs(lag) / 120 + abs(felt - expected) / 4",
      window_seconds: 600,
    })

    for (town, latitude) in [("a", 0.0), ("b", 0.1)] { _ = put_town(chief, town, latitude) }
    _ = chief.put("/towns/far", `{"name":"Far","latitude":40,"longitude":40}`)
    fan = follower("fan", "a")
    _ = fan.put("/follows/far", "")
    (ann, bob, cy, dee) = (sign_up("ann"), sign_up("bob"), sign_up("cy"), sign_up("dee"))
    t = Moment.from_seconds(Clock.now().seconds()) - 10m
    scene(Valley { chief, fan, ann, bob, cy, dee, t })
  })
}

// Lists "q", which began under "a" at `t`.
pub fn Valley.list_q(self) { expect put_quake(@chief, "q", @t, 4).status() == 201 }

// Each thread in a list, as its earthquake or its status, its residents and their average.
pub fn threads_in(list: Reply) -> List<Text> {
  List.filled_by(list.int_at("items.size"), i => {
    is_tremor = list.json_at("items.{i}").contains(`"tremor"`)
    about = list.text_at(if is_tremor { "items.{i}.tremor.status" } else { "items.{i}.quake.id" })
    "{about} {list.int_at("items.{i}.residents")} {list.json_at("items.{i}.average_strength")}"
  })
}

pub fn threads_of_a(reader: TestClient) -> List<Text> { threads_in(reader.get("/towns/a/threads")) }

// Ann, Bob and Cy open a thread in "a", and Dee reports from "b". Returns the thread's id.
pub fn Valley.open_thread(self) -> Text {
  report_all([@ann], @t, 3)
  report_all([@ann], @t + 5s, 5)
  report_all([@bob], @t + 10s)
  report_all([@dee], @t + 10s, town: "b")
  report_all([@cy], @t + 20s)
  @fan.get("/notices").text_at("items.0.tremor")
}

pub fn Valley.retract(self, id: Str) -> Reply { @chief.post("/tremors/{id}/retract", "") }

// Fan stops following "a", and Gus, who is returned, starts.
pub fn Valley.swap_followers(self) -> TestClient {
  _ = @fan.delete("/follows/a")
  follower("gus", "a")
}

pub fn report_all(
  residents: [TestClient],
  felt_at: Moment,
  strength: Strength = 4,
  town: Str = "a",
) {
  for resident in residents { _ = report(resident, town, felt_at, strength) }
}
