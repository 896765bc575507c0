import server/scenarios { anonymous }
import ./scenes { log_in, merge_quake, open_for_reports, put_quake, with_server, withdraw_quake }

test "an earthquake is listed once there are formulas, and then revised" with scenarios {
  with_server(() => {
    now = Clock.now()
    expect put_quake(log_in("chief"), "a", now, 4).text_at("error") == "no_formulas"

    chief = open_for_reports()
    expect put_quake(chief, "a", now + 2m, 4).text_at("field") == "began_at"
    expect put_quake(chief, "a", now, 4).status() == 201
    expect put_quake(chief, "a", now, 4).int_at("revision") == 1
    expect put_quake(chief, "a", now, 4.5).int_at("revision") == 2
    expect put_quake(chief, "b", now - 1h, 3).status() == 201

    listed = anonymous().get("/quakes")
    expect listed.json_at("items.0.magnitude") == "4.50" and listed.text_at("items.1.id") == "b"
  })
}

test "a merge or a withdrawal can be repeated, and is final" with scenarios {
  with_server(() => {
    (chief, now) = (open_for_reports(), Clock.now())
    for id in ["a", "b", "c"] { _ = put_quake(chief, id, now, 4) }
    expect merge_quake(chief, "a", into: "a").status() == 400
    expect merge_quake(chief, "a", into: "z").status() == 404
    expect withdraw_quake(chief, "z").status() == 404
    for _ in 0..2 {
      expect merge_quake(chief, "a", into: "b").text_at("merged_into") == "b"
      expect withdraw_quake(chief, "c").text_at("status") == "withdrawn"
    }

    for id in ["a", "c"] {
      expect put_quake(chief, id, now, 5).status() == 409
      expect merge_quake(chief, "b", into: id).status() == 409
    }

    expect withdraw_quake(chief, "a").status() == 409
    expect merge_quake(chief, "c", into: "b").status() == 409
    expect anonymous().get("/quakes").int_at("items.size") == 1
    expect anonymous().get("/quakes/a").text_at("status") == "merged"
  })
}
