import server/scenarios { anonymous, kill, start }
import ../scenes { log_in, open_trial, refusal, sign_up, with_enrollment, with_server }

test "the team opens one trial for a feature, and it outlasts a crash" with scenarios {
  with_server(() => {
    team = log_in("team")
    expect open_trial(anonymous(), "portals").status() == 401
    expect open_trial(sign_up("ann"), "portals").status() == 403
    expect open_trial(team, "Not a name").status() == 400
    expect open_trial(team, "portals").status() == 201

    kill()
    start([])
    expect refusal(open_trial(team, "portals")) == "409 trial_exists"
  })
}

test "a trial can't end before it starts" with scenarios {
  with_server(() => {
    body = `{"feature":"portals","first_release":120,"last_release":119,"ceiling_ppm":5000}`
    expect log_in("team").post("/trials", body).text_at("field") == "last_release"
  })
}

test "anyone can page through the trials" with scenarios {
  with_server(() => {
    team = log_in("team")
    for feature in ["c", "a", "b"] { _ = open_trial(team, feature) }
    first = anonymous().get("/trials?limit=2")
    expect first.text_at("items.0.feature") == "a" and first.int_at("items.size") == 2
    second = anonymous().get("/trials?from={first.text_at("next")}")
    expect second.text_at("items.0.feature") == "c" and second.json_at("next") == "null"
    expect anonymous().get("/trials/d").status() == 404
  })
}

test "a change to a trial keeps what it doesn't name" with scenarios {
  with_server(() => {
    team = log_in("team")
    _ = open_trial(team, "portals")
    expect team.patch("/trials/portals", `{"last_release":119}`).status() == 400
    expect team.patch("/trials/portals", `{"last_release":125}`).status() == 200
    trial = anonymous().get("/trials/portals")
    expect trial.int_at("last_release") == 125 and trial.int_at("ceiling_ppm") == 5000
  })
}

test "the team says which release is current" with scenarios {
  with_server(() => {
    expect sign_up("ann").put("/release", `{"release":122}`).status() == 403
    expect log_in("team").put("/release", `{"release":121}`).status() == 200
    expect anonymous().get("/release").int_at("release") == 121
  })
}

test "a trial's window is 1 to 7 days, and 1 by default" with scenarios {
  with_server(() => {
    team = log_in("team")
    expect open_trial(team, "portals").int_at("window_days") == 1
    expect team.patch("/trials/portals", `{"window_days":7}`).int_at("window_days") == 7

    new = `{"feature":"popups","first_release":120,"last_release":130,"ceiling_ppm":5000,`
    for days in ["0", "8", "-1", "1.5", "null"] {
      changes = `{"ceiling_ppm":1,"window_days":` + days + `}`
      expect refusal(team.patch("/trials/portals", changes)) == "400 bad_request"
      expect refusal(team.post("/trials", new + `"window_days":` + days + `}`)) == "400 bad_request"
    }

    kept = team.patch("/trials/portals", `{"description":"Seamless pages."}`)
    expect kept.int_at("window_days") == 7 and kept.int_at("ceiling_ppm") == 5000
    expect team.post("/trials", new + `"window_days":3}`).status() == 201
    expect anonymous().get("/trials/popups").int_at("window_days") == 3
  })
}

test "only the team is told that an unknown trial has no lists" with scenarios {
  with_enrollment((team, ann, _) => {
    for list in ["enrollments", "feedback", "usage", "throttle"] {
      expect team.get("/trials/q/{list}").status() == 404
      expect ann.get("/trials/q/{list}").status() == 403
    }
  })
}
