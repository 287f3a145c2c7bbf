// A full trial is sent a week of the largest samples, with the memory that README.md asks for, and
// the team must still be able to run it. This takes some minutes, so the gate doesn't run it.
import json { Json }
import tasks
import web
import ../test/support/client { call, open_trial, signed_in }
import ../test/support/server { Server }
import ../test/support/timing { timed, wait_until }

data Enrollment is Json { id: Text, rate_ppm: Int }
data Row { page: Text, scripts: List<Text> = [], release: Int = 120, used: Int }
data Sample is Json { page_loads: Int, rows: List<Row> }
data Site is Json { site: Text, sampled_loads: Int, peak_day: Text }
data Sites is Json { items: List<Site> }

const memory: Setting = "4G"
const max_in_trial = 100_000
const max_labels = 119

// With a site's name after it, this is about as long as a host can be.
const long_name: Text = ("a".repeat(58) + ".").repeat(4)

fn enroll(owner: web.Client, kind: Str, host: Str) -> Text {
  body = json.object().put("kind", kind).put("host", host).finish()
  owner.post_json<Enrollment>("/trials/portals/enrollments", body).id
}

// Fails unless it's accepted.
fn send_timed(team: web.Client, method: Literal, path: Url, body: Str = "") -> web.Response {
  timed("{method} {Str(path)}", () => team.request(path, call(method, body)))
}

// Sends eight samples of nearly 16 MiB. big.com is busy only on the second of those days.
fn send_eight_days(team: web.Client, first_day: Int, row_at: fn(Int) -> Row) {
  rows = List.filled_by(49_999, row_at)
  for day in first_day..first_day + 8 {
    big = Row { page: "big.com", used: if day == first_day + 1 { 80_000 } else { 1 } }
    body = json.encode(Sample { page_loads: 1_000_000, rows: copy rows + [big] })
    _ = send_timed(team, "PUT", "/trials/portals/usage/2020-01-{day.zero_pad(2)}", body)
  }
}

fn rate_of(owner: web.Client, id: Str) -> Int {
  owner.get_json<Enrollment>("/enrollments/{id}").rate_ppm
}

fn expect_rate(owner: web.Client, id: Str, expected: Int) {
  rate = rate_of(owner, id)
  if rate != expected { panic("the rate is {rate}, and should be {expected}") }
}

// A sample with too late a date sends the whole week to the archive, and deleting it brings that
// back.
fn take_back_wrong_date(team: web.Client, owner: web.Client, id: Str) {
  rate = rate_of(owner, id)
  _ = send_timed(team, "PUT", "/trials/portals/usage/2021-01-01", `{"page_loads":1,"rows":[]}`)
  expect_rate(owner, id, 1_000_000)
  _ = send_timed(team, "DELETE", "/trials/portals/usage/2021-01-01")
  expect_rate(owner, id, rate)
}

fn main() {
  var server = Server.start(memory)
  (team, ann, bo, eve) = (
    signed_in("/login", "team"),
    signed_in("/join", "ann"),
    signed_in("/join", "bo"),
    signed_in("/join", "eve"),
  )
  open_trial(team, "portals")
  big = enroll(ann, "domain", "big.com")
  _ = enroll(bo, "script", "widgets.com")

  // Eve enrolls every name that encloses her deepest page, and strangers fill the rest of the
  // trial.
  for labels in 0..max_labels {
    for kind in ["host", "domain", "script"] {
      _ = enroll(eve, kind, "a.".repeat(labels) + "eve.com")
    }
  }

  room = max_in_trial - 2 - 3 * max_labels
  strangers = List.filled_by(room.ceil_div(500), i => signed_in("/join", "stranger{i}"))
  _ = tasks.map_index(
    room,
    max_tasks: 16,
    i => enroll(strangers[i / 500], "host", "{long_name}s{i}.com"),
  )

  // These take the most memory. The budget is 4,000 loads, and then 8.
  _ = send_timed(team, "PATCH", "/trials/portals", `{"window_days":7}`)
  send_eight_days(team, 1, i => Row {
    page: "s{i}.com",
    scripts: List.filled(67, Text("a")),
    used: 15,
  })

  expect_rate(ann, big, 50_000)
  _ = send_timed(team, "PATCH", "/trials/portals", `{"ceiling_ppm":10}`)
  expect_rate(ann, big, 100)
  _ = send_timed(team, "PATCH", "/trials/portals", `{"window_days":6}`)
  expect_rate(ann, big, 1_000_000)
  _ = send_timed(team, "PATCH", "/trials/portals", `{"window_days":7}`)
  _ = send_timed(team, "PUT", "/suffixes/s0.com")

  sites = json.decode<Sites>(send_timed(team, "GET", "/trials/portals/throttle/sites?limit=2").body)
  expected = [
    Site { site: "big.com", sampled_loads: 80_000, peak_day: "2020-01-02" },
    Site { site: "s1.com", sampled_loads: 15, peak_day: "2020-01-08" },
  ]
  if sites.items != expected { panic("the list of sites is wrong") }

  timed("a restart", () => server.kill_and_restart())
  expect_rate(ann, big, 100)
  take_back_wrong_date(team, ann, big)

  // These take the most time. big.com shares its busy day's budget with Eve, and with the one
  // load of Bo's script.
  send_eight_days(team, 9, i => {
    page = "a.".repeat(max_labels - 1) + if i == 0 { "other.com" } else { "eve.com" }
    Row { page, scripts: if i == 0 { ["widgets.com"] } else { [] }, used: 1 }
  })

  _ = send_timed(team, "PATCH", "/trials/portals", `{"ceiling_ppm":5000}`)
  expect_rate(ann, big, 24_994)
  take_back_wrong_date(team, ann, big)

  // Clearing up after an account has less CPU time than a request does.
  _ = bo.request("/me", call("DELETE", `{"password":"a long password"}`))
  wait_until("Bo's share is freed", 1m, () => rate_of(ann, big) != 24_994)
  expect_rate(ann, big, 25_000)

  // The window moves back a day at a time, until it has just the first eight days' samples.
  for day in reverse 9..17 {
    _ = send_timed(team, "DELETE", "/trials/portals/usage/2020-01-{day.zero_pad(2)}")
  }

  expect_rate(ann, big, 50_000)

  _ = server.stop()
  Console.print("passed")
}
