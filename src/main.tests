// Tests of the whole server, which find each route by themselves.
import tasks
import server/access_test { Customer }
import server/request_search
import server/scenarios { wait }
import ./scenes { follower, log_in, merge_quake, open_for_reports, put_quake, report }
import ./scenes { fate_of, notices_of, post_report, sign_up, with_server, withdraw_quake }

// A customer here is one resident.
fn set_up_customer(name: Str) -> Customer {
  (chief, resident, now) = (open_for_reports(), follower(name, "norcia"), Clock.now())
  (main_shock, twin, phantom) = ("a{now.ms()}", "b{now.ms()}", "c{now.ms()}")
  for id in [main_shock, twin, phantom, "d", "e"] { _ = put_quake(chief, id, now, 4) }
  for town in ["norcia", "visso", "milan"] { _ = report(resident, town, now, 4) }
  _ = merge_quake(chief, twin, into: main_shock)
  _ = withdraw_quake(chief, phantom)
  for witness in [resident, sign_up("{name}-2"), sign_up("{name}-3")] {
    for felt_at in [now - 50m, now - 30m] { _ = report(witness, "milan", felt_at, 3) }
  }

  dismissal = "/clusters/{chief.get("/clusters").text_at("items.0.id")}/dismissal"
  _ = chief.put(dismissal, `{"reason":"thunder"}`)
  _ = chief.delete(dismissal)
  spare = log_in(name)
  Customer {
    people: [resident],
    staff: [chief],
    staff_only: [
      "PUT /towns/:town", "/staff/*", "PUT /formulas", "PUT POST /quakes/*", "/clusters/*",
      "/tremors/*",
    ],
    leavers: [(spare, spare.new_request("POST", "/logout", ""))],
  }
}

test "each route keeps residents apart, and out of what's for staff" with scenarios {
  set_time_limit(5m)
  access_test.run(with_server, set_up_customer, [
    :shared("GET /towns"),
    :shared("GET /formulas"),
    :shared("GET /quakes/*"),
    :shared("GET /towns/:town/threads/*"),  // All of a town's followers see the same threads.
    :shared_reply("GET /notices"),          // And they get the same notices.
  ])
}

// This sends thousands of generated requests, and fails if one breaks a rule in `State.rules`,
// causes a panic or gets a 500.
test "no sequence of requests breaks a rule" (seed: request_search.Seed) with scenarios {
  request_search.run(with_server, seed, set_up_customer)
}

// This runs many times, each with a different crash, power loss or disk fault.
test "whatever fails, retries lose no report, and repeat no report or notice" with scenarios {
  set_time_limit(120s)
  with_server(() => {
    (chief, ann, time) = (open_for_reports(), follower("ann", "norcia"), Clock.now() - 5s)
    retrying = ann.with_header("idempotency-key", "felt it")
    first_try = simulate(() => {
      reply = post_report(retrying, "norcia", time, 4)
      _ = put_quake(chief, "a", time, 4)
      wait(1s)
      reply
    })

    id = report(retrying, "norcia", time, 4)
    if first_try.end is :status(201) { expect first_try.text_at("id") == id }
    _ = put_quake(chief, "a", time, 4)
    wait(2m)
    expect ann.get("/reports").int_at("items.size") == 1 and fate_of(ann, id) == "counted a"
    expect notices_of(ann) == ["opened a"]
  })
}

test "whatever fails, a withdrawal frees its reports and tells of it, or does neither"
    with scenarios {
  set_time_limit(120s)
  with_server(() => {
    (chief, ann, time) = (open_for_reports(), sign_up("ann"), Clock.now() - 5s)
    _ = put_quake(chief, "a", time, 4)
    id = report(ann, "norcia", time, 4)
    reply = simulate(() => withdraw_quake(chief, "a"))

    if ann.get("/quakes/a").text_at("status") == "withdrawn" {
      expect fate_of(ann, id) == "unexplained" and notices_of(ann) == ["withdrawn a"]
    } else {
      expect reply.end is not :status(200)
      expect fate_of(ann, id) == "counted a" and notices_of(ann) == []
    }
  })
}

test "residents who report during a withdrawal are freed, and told if they were counted"
    with scenarios {
  with_server(() => {
    (chief, time) = (open_for_reports(), Clock.now() - 5s)
    residents = [sign_up("ann"), sign_up("bo")]
    _ = put_quake(chief, "a", time, 4)
    replies = simulate(only: [], () => tasks.map_index(3, i => {
      if i < 2 { post_report(residents[i], "norcia", time, 4) } else { withdraw_quake(chief, "a") }
    }))

    for i, resident in residents {
      expect fate_of(resident, replies[i].text_at("id")) == "unexplained"
      was_counted = replies[i].text_at("status") == "counted"
      expect notices_of(resident).join(", ") == if was_counted { "withdrawn a" } else { "" }
    }
  })
}
