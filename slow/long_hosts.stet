// A full trial of the longest hosts is sent months of short rows, with the memory that README.md
// allows. This takes some minutes, so the gate doesn't run it.
import json
import tasks
import web
import ../test/support/client {
  delete_sample, first_page, log_in_as_team, long_labels, max_rows, sample_of, send_sample,
}
import ../test/support/server { Server }
import ../test/support/short_rows { expect_to_take_back_wrong_date, january, open_week, site_rows }

const memory: Setting = "512M"

// Odd days have half of the sites, and even days have the others.
fn send_january(team: web.Client, used: fn(Int) -> Int) {
  for day in 1..=31 {
    rows = site_rows(if day % 2 == 1 { 0 } else { max_rows }, max_rows, used)
    _ = send_sample(team, january(day), sample_of(rows))
    _ = tasks.sleep(2s)
  }

  days = first_page<json.RawJson>(team, "/trials/portals/usage")
  if days.size != 31 { panic("a day is missing") }
  for day in 1..=31 { delete_sample(team, january(day)) }
}

fn main() {
  var server = Server.start(memory)
  team = log_in_as_team()
  _ = open_week(team, 100, List.filled_by(100_000, n => "{long_labels}s{n}.com"))

  sample = sample_of(site_rows(0, max_rows, ["cdn.widgets.com"], _ => 15))
  for day in 1..=10 { _ = send_sample(team, january(day), sample) }
  expect_to_take_back_wrong_date(edit server, team, 10, () => sample)

  for day in 1..=10 { delete_sample(team, january(day)) }
  send_january(team, _ => 15)
  send_january(team, n => 1 + n % 15)

  _ = server.stop()
  Console.print("passed")
}
