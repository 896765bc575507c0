import server/scenarios { TestClient }
import ./scenes {
  fate_of, open_for_reports, put_quake, report, sign_up, with_server, withdraw_quake,
}

fn three_residents() -> List<TestClient> { ["ann", "bo", "cy"].map(name => sign_up(name)) }

test "a cluster is kept until an earthquake explains it, and comes back if that's withdrawn"
    with scenarios {
  with_server(() => {
    (chief, residents, time) = (open_for_reports(), three_residents(), Clock.now() - 1m)
    for resident in residents { _ = report(resident, "norcia", time, 4) }
    _ = report(residents[0], "visso", time + 5s, 5)
    _ = report(residents[0], "milan", time, 2)

    open = chief.get("/clusters")
    expect open.int_at("items.size") == 1
    expect open.int_at("items.0.reports") == 4 and open.int_at("items.0.residents") == 3
    expect open.json_at("items.0.towns.1") == `{"town":"visso","residents":1,"strongest":5}`

    _ = put_quake(chief, "a", time, 4)
    expect chief.get("/clusters").int_at("items.size") == 0
    _ = withdraw_quake(chief, "a")
    expect chief.get("/clusters").body == open.body
  })
}

test "a dismissal covers only what staff saw, and doesn't stop a match" with scenarios {
  with_server(() => {
    (chief, residents, time) = (open_for_reports(), three_residents(), Clock.now() - 1m)
    ids = residents.map(resident => report(resident, "norcia", time, 4))
    path = "/clusters/{chief.get("/clusters").text_at("items.0.id")}/dismissal"
    blast = `{"reason":"quarry blast"}`
    expect chief.put(path, blast).status() == 204
    expect chief.get("/clusters").int_at("items.size") == 0
    expect chief.get("/clusters/dismissed").text_at("items.0.dismissed_as") == "quarry blast"

    expect chief.delete(path).status() == 204
    expect chief.get("/clusters").int_at("items.size") == 1
    expect chief.put(path, blast).status() == 204

    if each(true, false) {
      _ = report(sign_up("di"), "visso", time, 4)
      expect chief.get("/clusters").int_at("items.0.residents") == 4
      expect chief.put(path, blast).status() == 404
    } else {
      _ = put_quake(chief, "a", time, 4)
      expect fate_of(residents[0], ids[0]) == "counted a"
    }
  })
}

test "clusters are paged, latest first, and a page never splits one" with scenarios {
  with_server(() => {
    (chief, residents, now) = (open_for_reports(), three_residents(), Clock.now())
    for i, resident in residents {
      _ = report(resident, "norcia", now - 1h + 2m * i, 4)
      _ = report(resident, "milan", now - 2h, 4)
    }

    first = chief.get("/clusters?limit=1")
    expect first.int_at("items.size") == 1 and first.text_at("items.0.towns.0.town") == "norcia"
    rest = chief.get("/clusters?cursor={first.text_at("next")}")
    expect rest.int_at("items.size") == 1 and rest.text_at("items.0.towns.0.town") == "milan"
    expect rest.json_at("next") == "null"
  })
}
