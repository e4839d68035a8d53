// Tests of the whole server. They find each route by themselves.
import json
import server/access_test { Customer }
import server/request_search
import server/scenarios
import ./scenes { logged_in, opened_account, signed_up, with_server }

with scenarios

fn set_up_family(name: Str) -> Customer {
  passwords =
    json.object().put("old_password", "{name} password").put("new_password", "{name} password")
  _ = signed_up(name).put("/me/password", passwords.finish())
  (owner, spare) = (logged_in(name), logged_in(name))
  _ = opened_account(owner, "2016-06-15")
  Customer {
    people: [owner],
    staff: [logged_in("operator")],
    staff_only: ["PUT /bands", "PUT /topics/*", "PUT /titles/*"],
    leavers: [(spare, spare.new_request("POST", "/logout", ""))],
  }
}

// This fails if one family can see or change another's data.
test "each route keeps families apart" {
  set_time_limit(5m)
  access_test.run(with_server, set_up_family)
}

// This sends thousands of generated requests, and fails if one breaks a rule in state.stet, causes
// a panic or gets a 500.
test "no sequence of requests breaks a rule" (seed: request_search.Seed) {
  request_search.run(with_server, seed, set_up_family)
}
