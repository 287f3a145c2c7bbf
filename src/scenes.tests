// Helpers for the tests that run the real server on a simulated network, disk and clock.
import json
import server/scenarios { Reply, TestClient, anonymous, as_user }
import ./main
import ./sample { Row, Sample }

pub fn with_server(scene: fn()) { with_program(main.main, [], scene) }

// The same for a program that wraps the server's `main`, and has settings of its own.
pub fn with_program(program: concurrent fn() -> u8, settings: [Str], scene: fn()) {
  team: List<Str> = ["ADMIN_NAME=team", "ADMIN_PASSWORD=team password"]
  scenarios.run(program, settings: team + settings, scene)
}

pub fn sign_up(name: Str) -> TestClient {
  as_user(name).with_login(anonymous().post("/join", "name={name}&password={name}+password", :form))
}

pub fn log_in(name: Str) -> TestClient {
  as_user(name)
    .with_login(anonymous().post("/login", "name={name}&password={name}+password", :form))
}

// A reply's status and error code, as in "409 trial_exists".
pub fn refusal(reply: Reply) -> Text { "{reply.status()} {reply.text_at("error")}" }

// Opens a trial for releases 120 to 130, with terms of 4 releases and a ceiling of 0.5%.
pub fn open_trial(team: TestClient, feature: Str) -> Reply {
  body = json.object().put("feature", feature).put("first_release", 120).put("last_release", 130)
  team.post("/trials", body.put("ceiling_ppm", 5000).finish())
}

// Runs a scene in release 120, with the trial "portals" open. It's given the team and a site owner.
pub fn with_trial(scene: fn(TestClient, TestClient)) {
  with_server(() => {
    team = log_in("team")
    expect open_trial(team, "portals").status() == 201
    set_release(team, 120)
    scene(team, sign_up("ann"))
  })
}

// The same with a window of 7. It's also given the id of the owner's enrollment of the domain
// a.com.
pub fn with_enrollment(scene: fn(TestClient, TestClient, Str)) {
  with_trial((team, ann) => {
    set_window(team, 7)
    scene(team, ann, enroll(ann, "domain", "a.com").text_at("id"))
  })
}

pub fn set_release(team: TestClient, release: Int) {
  expect team.put("/release", json.object().put("release", release).finish()).status() == 200
}

pub fn enroll(
  owner: TestClient,
  kind: Str,
  host: Str,
  feature: Str = "portals",
  first_release: Int? = none,
  last_release: Int? = none,
) -> Reply {
  var body = json.object().put("kind", kind).put("host", host)
  if first_release is some(first) { body = body.put("first_release", first) }
  if last_release is some(last) { body = body.put("last_release", last) }
  owner.post("/trials/{feature}/enrollments", body.finish())
}

// The first and last release of the enrollment in a reply.
pub fn span_in(reply: Reply) -> (Int, Int) {
  (reply.int_at("first_release"), reply.int_at("last_release"))
}

// Asks as a browser would, and returns the reason that it's given.
pub fn ask(id: Str, page: Str, release: Int, bucket: Int = 0) -> Text {
  anonymous().get("/check/{id}?page={page}&release={release}&bucket={bucket}").text_at("reason")
}

pub fn give_feedback(owner: TestClient, id: Str, text: Str = "It works.") -> Reply {
  owner.put("/enrollments/{id}/feedback", json.object().put("text", text).finish())
}

// In a sample of a million page loads, a load is one millionth. A scene starts on 2027-03-01.
pub fn send_sample(
  team: TestClient,
  day: Str,
  rows: [Row],
  feature: Str = "portals",
  page_loads: Int = 1_000_000,
) -> Reply {
  team.put("/trials/{feature}/usage/{day}", json.encode(Sample { page_loads, rows }))
}

pub fn set_window(team: TestClient, days: Int) {
  expect team.patch("/trials/portals", json.object().put("window_days", days).finish()).status()
    == 200
}

// One field of each enrollment, oldest first.
pub fn column(team: TestClient, field: Str, feature: Str = "portals") -> List<Int> {
  reply = team.get("/trials/{feature}/enrollments")
  List.filled_by(reply.int_at("items.size"), i => reply.int_at("items.{i}.{field}"))
}
