import server/scenarios { wait }
import ./scenes { follower, merge_quake, open_for_reports, put_quake, report, sign_up }
import ./scenes { with_server, withdraw_quake }

test "only a town's followers read its threads" with scenarios {
  with_server(() => {
    (_, ann) = (open_for_reports(), sign_up("ann"))
    expect ann.put("/follows/atlantis", "").status() == 404
    for town in ["norcia", "visso", "norcia"] {
      expect ann.put("/follows/{town}", "").status() == 204
    }

    for _ in 0..2 { expect ann.delete("/follows/visso").status() == 204 }

    expect ann.get("/follows").json_at("towns") == `["norcia"]`
    expect ann.get("/towns/norcia/threads").int_at("items.size") == 0
    expect ann.get("/towns/norcia/threads/a").status() == 404
    expect ann.get("/towns/visso/threads").text_at("error") == "not_following"
    expect ann.get("/towns/visso/threads/a").text_at("error") == "not_following"
  })
}

test "a thread sums up its own town's residents, each once" with scenarios {
  with_server(() => {
    (chief, now) = (open_for_reports(), Clock.now())
    (ann, bo, cy) = (follower("ann", "visso"), sign_up("bo"), sign_up("cy"))
    _ = put_quake(chief, "a", now, 4)
    wait(5s)
    for (resident, strength) in [(ann, 4), (ann, 5), (bo, 3)] {
      _ = report(resident, "visso", now, strength)
    }

    _ = report(cy, "norcia", now, 4)
    wait(1s)

    thread = ann.get("/towns/visso/threads/a")
    expect thread.int_at("residents") == 2 and thread.json_at("average_strength") == "3.5"
    expect thread.json_at("strengths")
      == `[{"strength":3,"residents":1},{"strength":4,"residents":1}]`
    expect thread.int_at("distance_km") == 11 and thread.json_at("is_updating") == "false"
  })
}

test "two threads become one when their earthquakes are merged, which a withdrawal empties"
    with scenarios {
  with_server(() => {
    (chief, now) = (open_for_reports(), Clock.now())
    (ann, bo) = (follower("ann", "norcia"), sign_up("bo"))
    for (id, resident, time) in [("a", ann, now - 40s), ("b", bo, now - 10s)] {
      _ = put_quake(chief, id, time, 4)
      _ = report(resident, "norcia", time, 4)
      wait(1s)
    }

    both = ann.get("/towns/norcia/threads")
    expect both.text_at("items.0.quake.id") == "b" and both.text_at("items.1.quake.id") == "a"

    _ = merge_quake(chief, "b", into: "a")
    merged = ann.get("/towns/norcia/threads")
    expect merged.int_at("items.size") == 1 and merged.int_at("items.0.residents") == 2
    expect ann.get("/towns/norcia/threads/b").text_at("quake.merged_into") == "a"

    _ = withdraw_quake(chief, "a")
    left = ann.get("/towns/norcia/threads")
    expect left.text_at("items.0.quake.status") == "withdrawn"
      and left.int_at("items.0.residents") == 0
  })
}
