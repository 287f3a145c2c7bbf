// Tests of the whole server. Each module in routes/ has the scenes for its own routes.
import server/access_test { Customer }
import server/request_search
import server/scenarios { day, wait }
import ./fixtures { row_of }
import ./scenes {
  ask, enroll, give_feedback, log_in, open_trial, send_sample, set_release, sign_up, with_server,
}

fn set_up_customer(name: Str) -> Customer {
  (owner, spare, team) = (sign_up(name), log_in(name), log_in("team"))

  // Trials are public, so this one mustn't have the owner's name in it.
  feature = "feature-{team.get("/trials").int_at("items.size")}"
  _ = open_trial(team, feature)
  _ = team.patch("/trials/{feature}", `{"last_release":126}`)
  set_release(team, 120)
  _ = team.put("/suffixes/{feature}.example", "")
  id = enroll(owner, "domain", "{name}.example", feature).text_at("id")
  _ = ask(id, "{name}.example", 120)
  _ = give_feedback(owner, id, "{name} likes it")
  _ = send_sample(team, "2027-02-28", [row_of("{name}.example", 9000)], feature)
  Customer {
    people: [owner],
    leavers: [(spare, spare.new_request("POST", "/logout", ""))],
    staff: [team],
    staff_only: [
      "PUT /release",
      "/suffixes/:suffix",
      "POST /trials",
      "PATCH /trials/:feature",
      "GET /trials/:feature/enrollments",
      "GET /trials/:feature/feedback",
      "/trials/:feature/usage/*",
      "GET /trials/:feature/throttle",
      "GET /trials/:feature/throttle/sites",
      "POST /enrollments/:id/revoke",
      "DELETE /accounts/:id",
    ],
  }
}

test "each route keeps site owners apart" with scenarios {
  set_time_limit(5m)

  // Tokens, suffixes and trials are public, and anyone may enroll in any trial.
  access_test.run(with_server, set_up_customer, [
    :shared("GET /check/:id"),
    :shared("GET /suffixes"),
    :shared("GET /trials"),
    :shared("GET /trials/:feature"),
    :shared_input("POST /trials/:feature/enrollments", "feature"),
  ])
}

// This sends thousands of generated requests, and fails if one breaks a rule in state.stet, causes
// a panic or gets a 500.
test "no sequence of requests breaks a rule" (seed: request_search.Seed) with scenarios {
  request_search.run(with_server, seed, set_up_customer)
}

test "an old session needs the password to delete the account" with scenarios {
  with_server(() => {
    ann = sign_up("ann")
    wait(day)
    expect ann.delete("/me").status() == 403
    expect ann.call("DELETE", "/me", `{"password":"ann password"}`).status() == 204
  })
}
