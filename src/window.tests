import tasks
import server/scenarios { kill, Reply, start, TestClient }
import ./fixtures { row_of, sample_on }
import ./sample { million }
import ./scenes { ask, column, enroll, send_sample, set_window, sign_up, with_trial }

// The kept samples' day numbers and loads, oldest first.
fn days_kept(state: State, feature: Str) -> List<(Int, Int)> {
  kept = state.earlier_samples.all().under(feature).values()
    + state.samples.get_all([feature]).map(it => it.1)
  kept.map(one => (Int(one.day.day_number()), one.sample.rows.sum(row => row.asked())))
}

type FewDays = Int where -3 <= it <= 16

test "just the last sample for each day of the latest week is kept" (sent: List<(FewDays, u8)>) {
  var state = State {}, last_sent = Map<Int, Int>()
  keep_sample(edit state, "popups", sample_on(-4, []))
  keep_sample(edit state, "popups", sample_on(-5, []))
  for (day, loads) in sent {
    keep_sample(edit state, "portals", sample_on(day, [row_of("a.com", loads)]))
    last_sent[day] = loads
  }

  latest = last_sent.keys().max() else 0
  expect days_kept(state, "portals")
    == last_sent.map((day, loads) => (day, loads)).filter(((day, _)) => latest - day < 7).sorted()
  expect days_kept(state, "popups") == [(-5, 0), (-4, 0)]
}

// Runs a scene with a window of 7, and the domains a.com and b.com enrolled.
fn with_week(scene: fn(TestClient, TestClient)) {
  with_trial((team, ann) => {
    set_window(team, 7)
    for name in ["a.com", "b.com"] { _ = enroll(ann, "domain", name) }
    scene(team, ann)
  })
}

// Day 1 is 2027-02-01.
fn send(team: TestClient, day: Int, a: Int, b: Int, page_loads: Int = million) -> Reply {
  rows = [row_of("a.com", a), row_of("b.com", b)]
  send_sample(team, "2027-02-{day.zero_pad(2)}", rows, page_loads: page_loads)
}

fn sizes(team: TestClient) -> List<Int> { column(team, "sampled_loads") }
fn rates(team: TestClient) -> List<Int> { column(team, "rate_ppm") }
fn throttle(team: TestClient) -> Reply { team.get("/trials/portals/throttle") }

// The number and the expected share of each day that the throttle shows.
fn shares(team: TestClient) -> List<(Int, Int)> {
  shown = throttle(team)
  List.filled_by(shown.int_at("days.size"), i => {
    day = shown.text_at("days.{i}.day").trim_prefix("2027-02-").to_int() else panic("not February")
    (day, shown.int_at("days.{i}.expected_share_ppm"))
  })
}

// Each throttled site's name, size, peak day and rate.
fn listed(team: TestClient) -> List<Text> {
  shown = team.get("/trials/portals/throttle/sites")
  fields = ["site", "sampled_loads", "peak_day", "rate_ppm"]
  List.filled_by(
    shown.int_at("items.size"),
    i => fields.map(it => shown.text_at("items.{i}.{it}")).join(" "),
  )
}

// What follows from 8,000 and 1,000 on day 1, and 2,000 and 500 on day 2.
fn expect_busy_day_counts(team: TestClient) {
  expect sizes(team) == [8000, 1000] and rates(team) == [375_000, million]
  id = team.get("/trials/portals/enrollments").text_at("items.0.id")
  expect ask(id, "a.com", 120, 374_999) == "granted"
  expect ask(id, "a.com", 120, 375_000) == "throttled"

  shown = throttle(team)
  expect shown.text_at("day") == "2027-02-02"
  expect shown.int_at("full_use_up_to") == 3000 and shown.int_at("expected_share_ppm") == 4000
  expect shares(team) == [(2, 1250), (1, 4000)]
  expect listed(team) == ["a.com 8000 2027-02-01 375000"]
}

test "a busy day holds the throttle until it leaves the window" with scenarios {
  with_week((team, _) => {
    _ = send(team, 1, 8000, 1000)
    _ = send(team, 2, 2000, 500)
    expect_busy_day_counts(team)

    _ = send(team, 7, 2000, 500)
    expect rates(team) == [375_000, million]
    _ = send(team, 8, 2000, 500)
    expect rates(team) == [million, million]
    expect shares(team) == [(8, 2500), (7, 2500), (2, 2500)] and listed(team).is_empty()

    before = throttle(team).body
    expect send(team, 1, 9000, 1000).int_at("share_ppm") == 10_000
    expect throttle(team).body == before and rates(team) == [million, million]
  })
}

test "a wider window counts the samples that were sent while it was narrower" with scenarios {
  with_week((team, _) => {
    set_window(team, 1)
    _ = send(team, 2, 2000, 500)
    _ = send(team, 1, 8000, 1000)
    expect rates(team) == [million, million] and shares(team) == [(2, 2500)]

    kill()
    start([])
    set_window(team, 7)
    expect_busy_day_counts(team)
    _ = send(team, 1, 5000, 1000)
    expect sizes(team) == [5000, 1000] and rates(team) == [600_000, million]

    set_window(team, 1)
    expect sizes(team) == [2000, 500] and rates(team) == [million, million]
  })
}

test "different days' peaks aren't added together" with scenarios {
  with_week((team, _) => {
    _ = send(team, 1, 3500, 400)
    _ = send(team, 2, 400, 3500)
    expect sizes(team) == [3500, 3500] and rates(team) == [million, million]
    expect throttle(team).int_at("expected_share_ppm") == 3900

    _ = send(team, 3, 3500, 3500)
    expect rates(team) == [571_428, 571_428]
    expect shares(team) == [(3, 4000), (2, 2229), (1, 2229)]

    first = team.get("/trials/portals/throttle/sites?limit=1")
    second = team.get("/trials/portals/throttle/sites?limit=1&from={first.text_at("next")}")
    expect first.json_at("items")
      == `[{"site":"a.com","sampled_loads":3500,"peak_day":"2027-02-03","rate_ppm":571428}]`
    expect second.body
      == `{"items":` + first.json_at("items").replace("a.com", "b.com") + `,"next":null}`
  })
}

test "counts are scaled to the latest day's sample, however large" with scenarios {
  with_week((team, _) => {
    _ = send(team, 1, 20_000, 3000, 3_000_000)
    _ = send(team, 2, 5000, 500)
    expect sizes(team) == [6667, 1000] and rates(team) == [450_000, million]

    _ = send(team, 1, 2_000_000_000, 300_000_000, 300_000_000_000)
    _ = send(team, 2, 5_000_000_000, 500_000_000, 1_000_000_000_000)
    expect sizes(team) == [6_666_666_667, 1_000_000_000] and rates(team) == [450_000, million]
  })
}

test "enrollments and suffixes go by a site that's only in an earlier day's sample" with scenarios {
  with_week((team, ann) => {
    _ = send_sample(team, "2027-02-01", [row_of("u.pages.io", 6000), row_of("v.pages.io", 1000)])
    _ = send_sample(team, "2027-02-02", [])
    anns = enroll(ann, "host", "u.pages.io")
    expect anns.int_at("rate_ppm") == 666_666
    _ = enroll(sign_up("bob"), "host", "v.pages.io")
    expect rates(team)[2..] == [571_428, 571_428]
    expect listed(team) == ["pages.io 7000 2027-02-01 571428"]

    _ = team.put("/suffixes/pages.io", "")
    expect rates(team)[2..] == [500_000, million]
    _ = ann.post("/enrollments/{anns.text_at("id")}/withdraw", "")
    expect throttle(team).json_at("full_use_up_to") == "null" and listed(team).is_empty()
  })
}

test "whatever fails or races, two days' samples and a wider window end alike" with scenarios {
  with_week((team, _) => {
    set_window(team, 1)
    (busy, quiet, widened) = simulate(
      () => tasks.all(
        () => send(team, 1, 8000, 1000),
        () => send(team, 2, 2000, 500),
        () => team.patch("/trials/portals", `{"window_days":7}`),
      )
    )

    if busy.end is not :status(200) { _ = send(team, 1, 8000, 1000) }
    if quiet.end is not :status(200) { _ = send(team, 2, 2000, 500) }
    if widened.end is not :status(200) { set_window(team, 7) }
    expect_busy_day_counts(team)
  })
}
