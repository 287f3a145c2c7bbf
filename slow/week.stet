// A full trial is sent a week of the largest samples, with the memory that README.md asks for, and
// the team must still be able to run it. This takes some minutes, so the gate doesn't run it.
import json { Json }
import tasks
import web
import ../test/support/client {
  change_trial, close_account, delete_sample, enroll, expect_rate, first_page, join, log_in_as_team,
  long_labels, max_labels, open_trial, rate_of, Row, sample_of, send, send_sample,
}
import ../test/support/server { Server }
import ../test/support/timing { timed, wait_until }

data Site is Json { site: Text, sampled_loads: Int, peak_day: Text }

const memory: Setting = "4G"
const max_in_trial = 100_000

fn send_timed(team: web.Client, day: Str, sample: Str) {
  _ = timed("sending {day}", () => send_sample(team, day, sample))
}

fn delete_timed(team: web.Client, day: Str) {
  timed("deleting {day}", () => delete_sample(team, day))
}

fn change_timed(team: web.Client, field: Str, value: Int) {
  timed("setting {field} to {value}", () => change_trial(team, field, value))
}

// Sends eight samples of nearly 16 MiB. big.com is busy only on the second of those days.
fn send_eight_days(team: web.Client, first_day: Int, row_at: fn(Int) -> Row) {
  rows = List.filled_by(49_999, row_at)
  for day in first_day..first_day + 8 {
    big = Row { page: "big.com", used: if day == first_day + 1 { 80_000 } else { 1 } }
    send_timed(team, "2020-01-{day.zero_pad(2)}", sample_of(copy rows + [big]))
  }
}

// A sample with too late a date sends the whole week to the archive, and deleting it brings that
// back.
fn archive_and_bring_back(team: web.Client, owner: web.Client, id: Str) {
  rate = rate_of(owner, id)
  send_timed(team, "2021-01-01", sample_of([], page_loads: 1))
  expect_rate(owner, id, 1_000_000)
  delete_timed(team, "2021-01-01")
  expect_rate(owner, id, rate)
}

fn main() {
  var server = Server.start(memory)
  (team, ann, bo, eve) = (log_in_as_team(), join("ann"), join("bo"), join("eve"))
  open_trial(team)
  big = enroll(ann, "domain", "big.com").id
  _ = enroll(bo, "script", "widgets.com")

  // Eve enrolls every name that encloses her deepest page, and strangers fill the rest of the
  // trial.
  for labels in 0..max_labels {
    for kind in ["host", "domain", "script"] {
      _ = enroll(eve, kind, "a.".repeat(labels) + "eve.com")
    }
  }

  room = max_in_trial - 2 - 3 * max_labels
  strangers = List.filled_by(room.ceil_div(500), i => join("stranger{i}"))
  _ = tasks.map_index(
    room,
    max_tasks: 16,
    i => enroll(strangers[i / 500], "host", "{long_labels}s{i}.com").id,
  )

  // These take the most memory. The budget is 4,000 loads, and then 8.
  change_timed(team, "window_days", 7)
  send_eight_days(team, 1, i => Row {
    page: "s{i}.com",
    scripts: List.filled(67, Text("a")),
    used: 15,
  })

  expect_rate(ann, big, 50_000)
  change_timed(team, "ceiling_ppm", 10)
  expect_rate(ann, big, 100)
  change_timed(team, "window_days", 6)
  expect_rate(ann, big, 1_000_000)
  change_timed(team, "window_days", 7)
  timed("listing a suffix", () => send(team, "PUT", "/suffixes/s0.com"))

  path: Url = "/trials/portals/throttle/sites?limit=2"
  sites = timed("a page of sites", () => first_page<Site>(team, path))
  expected = [
    Site { site: "big.com", sampled_loads: 80_000, peak_day: "2020-01-02" },
    Site { site: "s1.com", sampled_loads: 15, peak_day: "2020-01-08" },
  ]
  if sites != expected { panic("the list of sites is wrong") }

  timed("a restart", () => server.kill_and_restart())
  expect_rate(ann, big, 100)
  archive_and_bring_back(team, ann, big)

  // These take the most time. big.com shares its busy day's budget with Eve, and with the one
  // load of Bo's script.
  send_eight_days(team, 9, i => {
    page = "a.".repeat(max_labels - 1) + if i == 0 { "other.com" } else { "eve.com" }
    Row { page, scripts: if i == 0 { ["widgets.com"] } else { [] }, used: 1 }
  })

  change_timed(team, "ceiling_ppm", 5000)
  expect_rate(ann, big, 24_994)
  archive_and_bring_back(team, ann, big)

  // Clearing up after an account has less CPU time than a request does.
  close_account(bo)
  wait_until("Bo's share is freed", 1m, () => rate_of(ann, big) != 24_994)
  expect_rate(ann, big, 25_000)

  // The window moves back a day at a time, until it has just the first eight days' samples.
  for day in reverse 9..17 { delete_timed(team, "2020-01-{day.zero_pad(2)}") }

  expect_rate(ann, big, 50_000)

  _ = server.stop()
  Console.print("passed")
}
