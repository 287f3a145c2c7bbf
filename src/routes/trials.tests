import server/scenarios { anonymous, kill, start }
import ../scenes { log_in, open_trial, refusal, sign_up, with_server }

test "the team opens one trial for a feature, and it outlasts a crash" with scenarios {
  with_server(() => {
    team = log_in("team")
    expect open_trial(anonymous(), "portals").status() == 401
    expect open_trial(sign_up("ann"), "portals").status() == 403
    expect open_trial(team, "Not a name").status() == 400
    expect open_trial(team, "portals").status() == 201

    kill()
    start([])
    expect refusal(open_trial(team, "portals")) == "409 trial_exists"
  })
}

test "a trial can't end before it starts" with scenarios {
  with_server(() => {
    body = `{"feature":"portals","first_release":120,"last_release":119,"ceiling_ppm":5000}`
    expect log_in("team").post("/trials", body).text_at("field") == "last_release"
  })
}
