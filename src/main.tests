// Tests of the whole server, which find each route by themselves.
import server/access_test { Customer }
import server/request_search
import server/scenarios
import ./samples { plain_formulas }
import ./scenes { log_in, put_formulas, put_town, sign_up, with_server }

// A customer here is one resident.
fn set_up_customer(name: Str) -> Customer {
  (resident, chief) = (sign_up(name), log_in("chief"))
  _ = put_town(chief, "norcia", 0.0)
  _ = put_formulas(chief, plain_formulas())
  Customer {
    people: [resident],
    staff: [chief],
    staff_only: ["PUT /towns/:town", "/staff/*", "PUT /formulas"],
  }
}

test "each route keeps residents apart, and out of what's for staff" with scenarios {
  set_time_limit(5m)
  access_test.run(with_server, set_up_customer, [:shared("GET /towns"), :shared("GET /formulas")])
}

// This sends thousands of generated requests, and fails if one breaks a rule in state.stet, causes
// a panic or gets a 500.
test "no sequence of requests breaks a rule" (seed: request_search.Seed) with scenarios {
  request_search.run(with_server, seed, set_up_customer)
}
