import server/scenarios { TestClient, wait }
import ./scenes { follower, merge_quake, notices_of, open_for_reports, put_quake, report }
import ./scenes { sign_up, with_server, withdraw_quake }

// Lists an earthquake, which one resident has felt in these towns, and lets its threads open.
fn shake(chief: TestClient, id: Str, towns: [Str]) {
  began_at = Clock.now() - 5s
  _ = put_quake(chief, id, began_at, 4)
  for town in towns { _ = report(sign_up("{id}-{town}"), town, began_at, 4) }
  wait(1h)
}

test "a follower gets their own town's notices, while they follow it" with scenarios {
  with_server(() => {
    (chief, ann) = (open_for_reports(), follower("ann", "norcia"))
    shake(chief, "a", ["norcia", "visso"])
    _ = ann.delete("/follows/norcia")
    shake(chief, "b", ["norcia"])
    _ = ann.put("/follows/norcia", "")
    shake(chief, "c", ["norcia"])
    _ = put_quake(chief, "c", Clock.now() - 1h - 10s, 4.6)
    wait(1s)
    expect notices_of(ann) == ["opened a", "opened c", "corrected c"]

    first = ann.get("/notices?limit=2")
    rest = ann.get("/notices?limit=1&after={first.int_at("items.1.number")}")
    expect first.json_at("has_more") == "true" and rest.json_at("has_more") == "false"
    expect rest.json_at("items.0.was.magnitude") == "4.00"
    expect rest.json_at("items.0.picture.magnitude") == "4.60"
    expect rest.text_at("items.0.town") == "norcia"
  })
}

test "a withdrawal reaches everyone who was told, once, and nobody else" with scenarios {
  with_server(() => {
    chief = open_for_reports()
    (of_both, leaver) = (follower("of-both", "norcia"), follower("leaver", "norcia"))
    (far_off, left_early) = (follower("far-off", "milan"), follower("left-early", "norcia"))
    _ = of_both.put("/follows/visso", "")
    _ = left_early.delete("/follows/norcia")

    reporter = sign_up("reporter")
    taken_back = report(reporter, "norcia", Clock.now(), 4)
    shake(chief, "a", ["norcia", "visso"])
    _ = reporter.delete("/reports/{taken_back}")
    _ = leaver.delete("/follows/norcia")
    browser = follower("browser", "visso")
    _ = browser.delete("/follows/visso")

    for _ in 0..2 { _ = withdraw_quake(chief, "a") }
    newcomer = follower("newcomer", "norcia")
    wait(1h)
    expect notices_of(of_both) == ["opened a", "opened a", "withdrawn a"]
    expect notices_of(leaver) == ["opened a", "withdrawn a"]
    for resident in [reporter, browser] { expect notices_of(resident) == ["withdrawn a"] }
    for resident in [far_off, left_early, newcomer] { expect notices_of(resident) == [] }
  })
}

test "whoever was told of a duplicate hears what becomes of it, through every merge"
    with scenarios {
  with_server(() => {
    (chief, ann) = (open_for_reports(), follower("ann", "norcia"))
    shake(chief, "a", ["norcia"])
    _ = ann.delete("/follows/norcia")
    for id in ["b", "c"] { shake(chief, id, []) }
    _ = merge_quake(chief, "a", into: "b")
    _ = merge_quake(chief, "b", into: "c")
    _ = withdraw_quake(chief, "c")
    expect notices_of(ann) == ["opened a", "merged a", "merged b", "withdrawn c"]
    expect ann.get("/notices").text_at("items.1.merged_into") == "b"
  })
}
