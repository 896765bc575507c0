// Tests of the whole server, which find each route by themselves.
import server/access_test { Customer }
import server/request_search
import server/scenarios
import ./scenes { follower, log_in, merge_quake, open_for_reports, put_quake, report }
import ./scenes { with_server, withdraw_quake }

// A customer here is one resident.
fn set_up_customer(name: Str) -> Customer {
  (chief, resident, now) = (open_for_reports(), follower(name, "norcia"), Clock.now())
  (main_shock, twin, phantom) = ("a{now.ms()}", "b{now.ms()}", "c{now.ms()}")
  for id in [main_shock, twin, phantom] { _ = put_quake(chief, id, now, 4) }
  for town in ["norcia", "visso", "milan"] { _ = report(resident, town, now, 4) }
  _ = merge_quake(chief, twin, into: main_shock)
  _ = withdraw_quake(chief, phantom)
  spare = log_in(name)
  Customer {
    people: [resident],
    staff: [chief],
    staff_only: [
      "PUT /towns/:town", "/staff/*", "PUT /formulas", "PUT POST /quakes/*", "/clusters/*",
    ],
    leavers: [(spare, spare.new_request("POST", "/logout", ""))],
  }
}

test "each route keeps residents apart, and out of what's for staff" with scenarios {
  set_time_limit(5m)
  access_test.run(with_server, set_up_customer, [
    :shared("GET /towns"),
    :shared("GET /formulas"),
    :shared("GET /quakes/*"),
    :shared("GET /towns/:town/threads/*"),  // All of a town's followers see the same threads.
    :shared_reply("GET /notices"),          // And they get the same notices.
  ])
}

// This sends thousands of generated requests, and fails if one breaks a rule in state.stet, causes
// a panic or gets a 500.
test "no sequence of requests breaks a rule" (seed: request_search.Seed) with scenarios {
  request_search.run(with_server, seed, set_up_customer)
}
