// Each of these plays a scene twice, with and without a secret of Ann's. Outsiders then try every
// route, and have to get the same bytes both times.
import server/scenarios { anonymous, TestClient, wait }
import server/two_worlds
import ./scenes { follower, merge_quake, open_for_reports, post_report, put_quake, report }
import ./scenes { set_early_word, sign_up, with_server, withdraw_quake }

with scenarios

const pages: List<Text> = [
  "/reports?limit=1", "/notices?limit=1", "/notices?after=1", "/towns/norcia/threads?limit=1",
]

// Lists "a" and "b", which Bo has felt, and lets their threads open. Returns when "a" began.
fn shake_twice(chief: TestClient, bo: TestClient) -> Moment {
  time = Clock.now() - 5m
  for (id, began_at) in [("a", time), ("b", time + 4m)] {
    _ = put_quake(chief, id, began_at, 4)
    _ = report(bo, "norcia", began_at, 4)
  }

  wait(1m)
  time
}

// Staff are meant to see a cluster, which the reports that a withdrawal frees may form.
fn outsiders(chief: TestClient, bo: TestClient, closes: Bool) -> List<TestClient> {
  if closes { [bo, anonymous()] } else { [bo, anonymous(), chief] }
}

// Brings an opening and a correction, and if it `closes`, a merge and a withdrawal.
fn carry_on(chief: TestClient, bo: TestClient, time: Moment, closes: Bool) {
  _ = report(bo, "visso", time, 5)
  _ = put_quake(chief, "a", time, 4.6)
  wait(1m)
  if not closes { return }
  _ = merge_quake(chief, "b", into: "a")
  _ = withdraw_quake(chief, "a")
  wait(1m)
}

test "nobody can tell that Ann has a report that doesn't count" {
  set_time_limit(5m)
  (town, closes) = (each("milan", "visso"), each(false, true))  // unexplained, or a repeat
  two_worlds.run(with_server, worlds => {
    (chief, ann, bo) = (open_for_reports(), sign_up("ann"), follower("bo", "norcia"))
    time = shake_twice(chief, bo)
    _ = report(ann, "norcia", time, 4)
    _ = worlds.secretly(
      owner: ann,
      outsiders: outsiders(chief, bo, closes),
      () => post_report(ann, town, time + 20s, 4),
    )
    carry_on(chief, bo, time, closes)
    worlds.also_get(pages)
  })
}

test "a summary doesn't give away whose report it counts, or just when they felt it" {
  set_time_limit(5m)
  closes = each(false, true)
  two_worlds.run(with_server, worlds => {
    (chief, ann, bo, cy) =
      (open_for_reports(), sign_up("ann"), follower("bo", "norcia"), sign_up("cy"))
    time = shake_twice(chief, bo)
    _ = worlds.secretly_either(
      owner: ann,
      outsiders: outsiders(chief, bo, closes),
      () => post_report(ann, "norcia", time, 6),
      () => post_report(cy, "norcia", time + 3s, 6),
    )
    carry_on(chief, bo, time, closes)
    worlds.also_get(pages)
  })
}

test "nobody can tell what Ann follows, or once followed" {
  set_time_limit(5m)
  (town, stops) = (each("norcia", "visso"), each(false, true))
  two_worlds.run(with_server, worlds => {
    (chief, ann, bo, cy) =
      (open_for_reports(), sign_up("ann"), follower("bo", "norcia"), sign_up("cy"))
    time = shake_twice(chief, bo)
    _ = report(cy, "visso", time + 4m, 4)
    wait(1m)
    _ = worlds.secretly(owner: ann, outsiders: [bo, sign_up("di"), chief, anonymous()], () => {
      reply = ann.put("/follows/{town}", "")
      if stops { ann.delete("/follows/{town}") } else { reply }
    })

    carry_on(chief, bo, time, closes: true)
    worlds.also_get(pages)
  })
}

test "an unconfirmed thread doesn't give away whose report opened it" {
  set_time_limit(5m)
  two_worlds.run(with_server, worlds => {
    (chief, ann, bo, cy) =
      (open_for_reports(), sign_up("ann"), follower("bo", "norcia"), sign_up("cy"))
    time = Clock.now() - 5m
    for resident in [bo, sign_up("di")] { _ = report(resident, "norcia", time, 4) }

    _ = worlds.secretly_either(
      owner: ann,
      outsiders: [bo, anonymous(), chief],
      () => post_report(ann, "norcia", time, 6),
      () => post_report(cy, "norcia", time, 6),
    )
    expect chief.get("/tremors").int_at("items.size") == 1
    worlds.also_get(pages)
  })
}

test "Ann's early word setting changes nothing that anyone else sees" {
  set_time_limit(5m)
  two_worlds.run(with_server, worlds => {
    (chief, ann, bo) = (open_for_reports(), follower("ann", "norcia"), follower("bo", "norcia"))
    (cy, di, time) = (sign_up("cy"), sign_up("di"), Clock.now() - 5m)
    _ = set_early_word(cy, "norcia", false)
    _ = worlds.secretly(
      owner: ann,
      outsiders: [bo, cy, chief, anonymous()],
      () => set_early_word(ann, "norcia", false),
    )

    for felt_at in [time, time - 20m] {
      for resident in [bo, cy, di] { _ = report(resident, "norcia", felt_at, 4) }
    }

    _ = put_quake(chief, "a", time, 4)
    wait(1m)
    expect chief.get("/tremors").int_at("items.size") == 1
    worlds.also_get(pages)
  })
}
