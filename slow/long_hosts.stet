// A full trial of the longest hosts is sent months of short rows, with the memory that README.md
// allows. This takes some minutes, so the gate doesn't run it.
import json { Json }
import tasks
import web
import ../test/support/driver { signed_in }
import ../test/support/server { Server }
import ../test/support/short_rows { delete, expect_week_to, january, open_week, sample_of, send }

data Days is Json { items: List<json.RawJson> }

const memory: Setting = "512M"
const max_rows = 50_000
const long_name: Text = ("a".repeat(58) + ".").repeat(4)

// Odd days have half of the sites, and even days have the others.
fn send_january(team: web.Client, used: fn(Int) -> Int) {
  for day in 1..=31 {
    send(team, january(day), sample_of(if day % 2 == 1 { 0 } else { max_rows }, max_rows, used))
    _ = tasks.sleep(2s)
  }

  if team.get_json<Days>("/trials/portals/usage").items.size != 31 { panic("a day is missing") }
  for day in 1..=31 { delete(team, january(day)) }
}

fn main() {
  var server = Server.start(memory)
  team = signed_in("/login", "team")
  _ = open_week(team, 100, List.filled_by(100_000, n => "{long_name}s{n}.com"))

  sample = sample_of(0, max_rows, ["cdn.widgets.com"], _ => 15)
  for day in 1..=10 { send(team, january(day), sample) }
  for restarts in [false, true] {
    send(team, "2026-01-01", sample)
    if restarts { server.restart() }

    delete(team, "2026-01-01")
    expect_week_to(team, 10)
  }

  for day in 1..=10 { delete(team, january(day)) }
  send_january(team, _ => 15)
  send_january(team, n => 1 + n % 15)

  _ = server.stop()
  Console.print("passed")
}
