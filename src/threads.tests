import server/scenarios { TestClient, wait }
import ./scenes { follower, merge_quake, open_for_reports, put_quake, report, sign_up }
import ./scenes { notices_of, with_server, withdraw_quake }

test "only a town's followers read its threads" with scenarios {
  with_server(() => {
    (_, ann) = (open_for_reports(), sign_up("ann"))
    expect ann.put("/follows/atlantis", "").status() == 404
    for town in ["norcia", "visso", "norcia"] {
      expect ann.put("/follows/{town}", "").status() == 204
    }

    for _ in 0..2 { expect ann.delete("/follows/visso").status() == 204 }

    expect ann.get("/follows").json_at("towns") == `["norcia"]`
    expect ann.get("/towns/norcia/threads").int_at("items.size") == 0
    expect ann.get("/towns/norcia/threads/a").status() == 404
    expect ann.get("/towns/visso/threads").text_at("error") == "not_following"
    expect ann.get("/towns/visso/threads/a").text_at("error") == "not_following"
  })
}

test "a thread sums up its own town's residents, each once" with scenarios {
  with_server(() => {
    (chief, now) = (open_for_reports(), Clock.now())
    (ann, bo, cy) = (follower("ann", "visso"), sign_up("bo"), sign_up("cy"))
    _ = put_quake(chief, "a", now, 4)
    wait(5s)
    for (resident, strength) in [(ann, 4), (ann, 5), (bo, 3)] {
      _ = report(resident, "visso", now, strength)
    }

    _ = report(cy, "norcia", now, 4)
    wait(1s)

    thread = ann.get("/towns/visso/threads/a")
    expect thread.int_at("residents") == 2 and thread.json_at("average_strength") == "3.5"
    expect thread.json_at("strengths")
      == `[{"strength":3,"residents":1},{"strength":4,"residents":1}]`
    expect thread.int_at("distance_km") == 11 and thread.json_at("is_updating") == "false"
  })
}

test "two threads become one when their earthquakes are merged, which a withdrawal empties"
    with scenarios {
  with_server(() => {
    (chief, now) = (open_for_reports(), Clock.now())
    (ann, bo) = (follower("ann", "norcia"), sign_up("bo"))
    for (id, resident, time) in [("a", ann, now - 40s), ("b", bo, now - 10s)] {
      _ = put_quake(chief, id, time, 4)
      _ = report(resident, "norcia", time, 4)
      wait(1s)
    }

    both = ann.get("/towns/norcia/threads")
    expect both.text_at("items.0.quake.id") == "b" and both.text_at("items.1.quake.id") == "a"
    first = ann.get("/towns/norcia/threads?limit=1")
    rest = ann.get("/towns/norcia/threads?limit=1&cursor={first.text_at("next")}")
    expect first.json_at("items.0") == both.json_at("items.0")
    expect rest.json_at("items.0") == both.json_at("items.1") and rest.json_at("next") == "null"

    _ = merge_quake(chief, "b", into: "a")
    merged = ann.get("/towns/norcia/threads")
    expect merged.int_at("items.size") == 1 and merged.int_at("items.0.residents") == 2
    expect ann.get("/towns/norcia/threads/b").text_at("quake.merged_into") == "a"

    _ = withdraw_quake(chief, "a")
    left = ann.get("/towns/norcia/threads")
    expect left.text_at("items.0.quake.status") == "withdrawn"
      and left.int_at("items.0.residents") == 0
  })
}

// Ann has felt "dup" in Norcia, and its thread has opened. "kept" is at this latitude. Fan follows
// Norcia and Milan.
fn with_duplicate(latitude: F64, scene: fn(TestClient, TestClient, TestClient, Moment)) {
  with_server(() => {
    (chief, ann, fan) = (open_for_reports(), sign_up("ann"), follower("fan", "norcia"))
    time = Clock.now() - 1h
    _ = fan.put("/follows/milan", "")
    _ = put_quake(chief, "dup", time, 4)
    _ = put_quake(chief, "kept", time, 4, latitude)
    _ = report(ann, "norcia", time, 4)
    wait(1s)
    expect merge_quake(chief, "dup", into: "kept").status() == 200
    wait(1s)
    scene(chief, ann, fan, time)
  })
}

test "a merge opens a thread about what's kept, though no local report fits it" with scenarios {
  with_duplicate(3.0, (chief, ann, fan, time) => {
    expect ann.get("/reports").text_at("items.0.status") == "unexplained"
    expect notices_of(fan) == ["opened dup", "merged dup", "opened kept"]
    opening = fan.get("/notices")
    expect opening.int_at("items.2.picture.residents") == 0
    expect opening.json_at("items.2.picture.average_strength") == "null"
    listed = fan.get("/towns/norcia/threads")
    expect listed.int_at("items.size") == 1 and listed.text_at("items.0.quake.id") == "kept"
    expect fan.get("/towns/milan/threads").int_at("items.size") == 0

    _ = put_quake(chief, "kept", time, 4)
    expect ann.get("/reports").text_at("items.0.status") == "counted"
    wait(28s)
    expect notices_of(fan).size == 3
    wait(1m)
    correction = fan.get("/notices")
    expect correction.int_at("items.3.was.residents") == 0
    expect correction.int_at("items.3.picture.residents") == 1
    expect correction.json_at("items.3.picture.average_strength") == "4.0"

    _ = withdraw_quake(chief, "kept")
    expect notices_of(fan)[3..] == ["corrected kept", "withdrawn kept"]
    expect notices_of(ann) == ["merged dup", "withdrawn kept"]
    left = fan.get("/towns/norcia/threads")
    expect left.int_at("items.size") == 1 and left.text_at("items.0.quake.status") == "withdrawn"
  })
}

test "a merge opens one thread, with its resident, if a local report fits what's kept"
    with scenarios {
  with_duplicate(0.1, (_, _, fan, _) => {
    wait(1h)
    expect notices_of(fan) == ["opened dup", "merged dup", "opened kept"]
    expect fan.get("/notices").int_at("items.2.picture.residents") == 1
  })
}
