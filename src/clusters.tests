import codec
import json
import sha256
import tasks
import server/scenarios { TestClient }
import ./matching { Shaking }
import ./samples { empty_state, second }
import ./state { Report }
import ./scenes {
  fate_of, open_for_reports, put_quake, report, sign_up, with_server, withdraw_quake,
}
import ./valley { report_all, Valley, with_valley }

fn three_residents() -> List<TestClient> { ["ann", "bo", "cy"].map(name => sign_up(name)) }

test "a cluster is kept until an earthquake explains it, and comes back if that's withdrawn"
    with scenarios {
  with_server(() => {
    (chief, residents, time) = (open_for_reports(), three_residents(), Clock.now() - 1m)
    for resident in residents { _ = report(resident, "norcia", time, 4) }
    _ = report(residents[0], "visso", time + 5s, 5)
    _ = report(residents[0], "milan", time, 2)

    open = chief.get("/clusters")
    expect open.int_at("items.size") == 1
    expect open.int_at("items.0.reports") == 4 and open.int_at("items.0.residents") == 3
    expect open.json_at("items.0.towns.1") == `{"town":"visso","residents":1,"strongest":5}`

    _ = put_quake(chief, "a", time, 4)
    expect chief.get("/clusters").int_at("items.size") == 0
    _ = withdraw_quake(chief, "a")
    expect chief.get("/clusters").body == open.body
  })
}

test "a dismissal covers only what staff saw, and doesn't stop a match" with scenarios {
  with_server(() => {
    (chief, residents, time) = (open_for_reports(), three_residents(), Clock.now() - 1m)
    ids = residents.map(resident => report(resident, "norcia", time, 4))
    path = "/clusters/{chief.get("/clusters").text_at("items.0.id")}/dismissal"
    blast = `{"reason":"quarry blast"}`
    expect chief.put(path, blast).status() == 204
    expect chief.get("/clusters").int_at("items.size") == 0
    expect chief.get("/clusters/dismissed").text_at("items.0.dismissed_as") == "quarry blast"

    expect chief.delete(path).status() == 204
    expect chief.get("/clusters").int_at("items.size") == 1
    expect chief.put(path, blast).status() == 204

    if each(true, false) {
      _ = report(sign_up("di"), "visso", time, 4)
      expect chief.get("/clusters").int_at("items.0.residents") == 4
      expect chief.put(path, blast).status() == 404
    } else {
      _ = put_quake(chief, "a", time, 4)
      expect fate_of(residents[0], ids[0]) == "counted a"
    }
  })
}

test "clusters are paged, latest first, and a page never splits one" with scenarios {
  with_server(() => {
    (chief, residents, now) = (open_for_reports(), three_residents(), Clock.now())
    for i, resident in residents {
      _ = report(resident, "norcia", now - 1h + 2m * i, 4)
      _ = report(resident, "milan", now - 2h, 4)
    }

    first = chief.get("/clusters?limit=1")
    expect first.int_at("items.size") == 1 and first.text_at("items.0.towns.0.town") == "norcia"
    rest = chief.get("/clusters?cursor={first.text_at("next")}")
    expect rest.int_at("items.size") == 1 and rest.text_at("items.0.towns.0.town") == "milan"
    expect rest.json_at("next") == "null"
  })
}

test "each of staff's lists takes a bad cursor as none, and a limit of 1 to 200" with scenarios {
  with_valley(valley => {
    Valley { chief, ann, bob, cy, t, .. } = valley
    report_all([ann, bob, cy], t)
    for (path, items) in [("/towns", 3), ("/clusters", 1), ("/tremors", 1)] {
      expect chief.get(path).int_at("items.size") == items
      expect chief.get("{path}?cursor=zzz").body == chief.get(path).body
      expect [0, 200, 201].map(limit => chief.get("{path}?limit={limit}").status())
        == [400, 200, 400]
    }
  })
}

test "a cluster that was never dismissed can't be reopened" with scenarios {
  with_valley(valley => {
    Valley { chief, ann, bob, cy, t, .. } = valley
    report_all([ann, bob, cy], t)
    id = chief.get("/clusters").text_at("items.0.id")
    expect chief.delete("/clusters/{id}/dismissal").status() == 404
  })
}

// Norcia and Visso are neighbors, and Milan is far from both.
type Place = norcia | visso | milan
type Minute = Int where 0 <= it <= 12
type Resident = Int where 0 <= it <= 3
data Felt { resident: Resident, place: Place, at: Minute }
type AllFelt = List<Felt> where it.size <= 20

// These stand in for the server's limits, and the larger crowd is far over both.
const small_read = 40
const small_memory = 200_000

fn add(edit state: State, felt: Felt) {
  shaking = Shaking { felt_at: second(60 * felt.at), posted_at: second(999), strength: 4 }
  key = ("{felt.resident}", state.reports.size().zero_pad(32))
  state.reports.insert(key, Report { town: felt.place.name, shaking })
}

// The server's limits, scaled down.
fn limits_of(max_read: Int) -> Limits {
  Limits { burst: max_read, page: max_read, quick: max_read / 100 }
}

// Reads every page, and checks that each cluster can be found again for a dismissal.
fn review(state: State, max_read: Int) -> List<ClusterView> {
  var found = List<ClusterView>(), cursor = ""
  loop {
    page = page_of(state, Paging { cursor, limit: 2 }, _ => true, limits_of(max_read))
    for item in page.items {
      expect find(state, item.id, limits_of(max_read)) == some(item)
    }

    found.extend(page.items)
    cursor = (page.next else none) else return found
  }
}

test "however large a burst is, the other clusters can be reviewed in the same memory" (
  others: AllFelt,
  crowd: Felt,
) {
  set_time_limit(120s)
  var state = empty_state()
  for felt in others { add(edit state, felt) }
  size = each(20, 3_000)
  for i in 0..size { add(edit state, Felt { ..crowd, resident: i % 4 }) }
  all = review(state, max_read: 1_000_000)
  limits = tasks.Limits { memory: small_memory }
  shown = tasks.isolated(limits, () => review(state, small_read))

  // Whatever is shown is whole. Only what's near the crowd, with no lull between, may be missing.
  expect shown == all.filter(it => shown.has(it))
  times = others.map(it => it.at) + [crowd.at]
  for cluster in all.filter(it => not shown.has(it)) {
    minute = (cluster.first_felt_at - second(0)).seconds() / 60
    between = times.filter(it => min(minute, crowd.at) <= it < max(minute, crowd.at))
    expect size > small_read and between.all(it => times.has(it + 1) or times.has(it + 2))
    expect cluster.towns.any(it => (it.town == "milan") == (crowd.place is :milan))
  }
}

test "a page names a burst that's too large, and has what's far from its busiest towns" {
  var state = empty_state()
  for resident in 0..3 {
    add(edit state, Felt { resident, place: :norcia, at: 0 })
    for place in Place.all { add(edit state, Felt { resident, place, at: 9 }) }
  }

  whole = page_of(state, Paging {}, _ => true, limits_of(9))
  expect whole.items.map(it => it.reports) == [3, 6, 3]
  expect not json.encode(whole).contains("too_large")

  add(edit state, Felt { resident: 0, place: :norcia, at: 10 })
  page = page_of(state, Paging {}, _ => true, limits_of(9))
  expect page.items == [whole.items[0], whole.items[2]]
  burst = BurstView { first_felt_at: second(540), last_felt_at: second(600), reports: 10 }
  expect page.too_large == some([burst])
}

test "a page ends early once it has read too much" {
  var state = empty_state()
  for at in [0, 3, 6] {
    for resident in 0..3 { add(edit state, Felt { resident, place: :norcia, at }) }
  }

  page = page_of(state, Paging {}, _ => true, limits_of(5))
  expect page.items.size == 2 and review(state, max_read: 5).size == 3
  expect page_of(state, Paging {}, _ => true, limits_of(8)).next == some(none)
}

test "a page's budget counts bursts too small for a cluster, but not reports that are left out" {
  var state = empty_state()
  for resident in 0..3 { add(edit state, Felt { resident, place: :norcia, at: 0 }) }
  for _ in 0..9 { add(edit state, Felt { resident: 0, place: :norcia, at: 3 }) }
  for resident in 0..2 { add(edit state, Felt { resident, place: :norcia, at: 6 }) }

  whole = page_of(state, Paging {}, _ => true, Limits { burst: 8, page: 2 })
  expect whole.items.size == 1 and whole.too_large?.size == some(1) and whole.next == some(none)
  short = page_of(state, Paging {}, _ => true, Limits { burst: 8, page: 1 })
  expect short == ClusterPage { next: some(second(360).sort_key()) }
}

// Dismissals are saved under these ids.
test "a cluster's id is a hash of its reports' ids, by when they were felt" {
  var state = empty_state()
  for resident, at in [1, 1, 0] { add(edit state, Felt { resident, place: :norcia, at }) }
  ids = [2, 0, 1].map(it => it.zero_pad(32)).join(" ")
  expect review(state, max_read: 3).map(it => it.id) == [codec.hex(sha256.sha256(ids)[..16])]
}
