// Helpers that read a trial's sizes, rates and throttle, and that sample a.com and b.com over
// several days.
import server/scenarios { Reply, TestClient }
import ./fixtures { row_of }
import ./sample { million }
import ./scenes { ask, column, enroll, send_sample, set_window, with_trial }

// Runs a scene with a window of 7, and the domains a.com and b.com enrolled.
pub fn with_week(scene: fn(TestClient, TestClient)) {
  with_trial((team, ann) => {
    set_window(team, 7)
    for name in ["a.com", "b.com"] { _ = enroll(ann, "domain", name) }
    scene(team, ann)
  })
}

// Day 1 is 2027-02-01.
pub fn send(team: TestClient, day: Int, a: Int, b: Int, page_loads: Int = million) -> Reply {
  rows = [row_of("a.com", a), row_of("b.com", b)]
  send_sample(team, "2027-02-{day.zero_pad(2)}", rows, page_loads: page_loads)
}

pub fn delete_day(client: TestClient, day: Int) -> Reply {
  client.delete("/trials/portals/usage/2027-02-{day.zero_pad(2)}")
}

pub fn sizes(team: TestClient, feature: Str = "portals") -> List<Int> {
  column(team, "sampled_loads", feature)
}

pub fn rates(team: TestClient, feature: Str = "portals") -> List<Int> {
  column(team, "rate_ppm", feature)
}

pub fn throttle(team: TestClient) -> Reply { team.get("/trials/portals/throttle") }

fn by_day(shown: Reply, list: Str, field: Str) -> List<(Int, Int)> {
  List.filled_by(shown.int_at("{list}.size"), i => {
    day = shown.text_at("{list}.{i}.day").trim_prefix("2027-02-").to_int()
      else panic("not February")
    (day, shown.int_at("{list}.{i}.{field}"))
  })
}

// The number and the expected share of each day that the throttle shows.
pub fn shares(team: TestClient) -> List<(Int, Int)> {
  by_day(throttle(team), "days", "expected_share_ppm")
}

// The number and the measured share of each day in the usage list.
pub fn measured(team: TestClient, feature: Str = "portals") -> List<(Int, Int)> {
  by_day(team.get("/trials/{feature}/usage"), "items", "share_ppm")
}

// Each throttled site's name, size, peak day and rate.
pub fn listed(team: TestClient) -> List<Text> {
  shown = team.get("/trials/portals/throttle/sites")
  fields = ["site", "sampled_loads", "peak_day", "rate_ppm"]
  List.filled_by(
    shown.int_at("items.size"),
    i => fields.map(it => shown.text_at("items.{i}.{it}")).join(" "),
  )
}

// What follows from 8,000 and 1,000 on day 1, and 2,000 and 500 on day 2.
pub fn expect_busy_day_counts(team: TestClient) {
  expect sizes(team) == [8000, 1000] and rates(team) == [375_000, million]
  id = team.get("/trials/portals/enrollments").text_at("items.0.id")
  expect ask(id, "a.com", 120, 374_999) == "granted"
  expect ask(id, "a.com", 120, 375_000) == "throttled"

  shown = throttle(team)
  expect shown.text_at("day") == "2027-02-02"
  expect shown.int_at("full_use_up_to") == 3000 and shown.int_at("expected_share_ppm") == 4000
  expect shares(team) == [(2, 1250), (1, 4000)]
  expect listed(team) == ["a.com 8000 2027-02-01 375000"]
}

// What follows from 8,000 and 1,000 on day 1, and an empty sample of one page load on day 2.
pub fn expect_tiny_day_is_harmless(team: TestClient) {
  expect sizes(team) == [8000, 1000] and rates(team) == [375_000, million]
  expect throttle(team).int_at("full_use_up_to") == 3000
  expect shares(team) == [(2, 0), (1, 4000)]
  expect listed(team) == ["a.com 8000 2027-02-01 375000"]
}
