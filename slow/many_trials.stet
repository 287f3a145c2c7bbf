// A suffix regroups 16 trials of the slowest samples. That takes about 37 s where the last of a
// week's samples takes 3 s. Setting them up takes some minutes, so the gate doesn't run this.
import json { Json }
import web
import ../test/support/client {
  change_trial, enroll, first_page, join, log_in_as_team, max_labels, open_trial, Row, sample_of,
  send, send_sample,
}
import ../test/support/server { Server }
import ../test/support/timing { timed }

data Suffix is Json { suffix: Text }

// Fails unless it's accepted, and leaves these suffixes listed.
fn edit_list(team: web.Client, method: Literal, expected: [Text]) {
  timed(method, () => send(team, method, "/suffixes/host.com"))
  listed = first_page<Suffix>(team, "/suffixes").map(it => it.suffix)
  if listed != expected { panic("the list has {listed}") }
}

fn main() {
  server = Server.start("12G")
  (team, eve) = (log_in_as_team(), join("eve"))
  deepest = Row { page: "a.".repeat(max_labels - 1) + "eve.com", used: 1 }
  rows = List.filled(49_999, deepest) + [Row { page: "x.host.com", used: 8000 }]
  sample = sample_of(rows)

  for number in 0..16 {
    feature = "p{number}"
    open_trial(team, feature)
    _ = enroll(eve, "host", "x.host.com", feature)
    for labels in 0..max_labels {
      _ = enroll(eve, "domain", "a.".repeat(labels) + "eve.com", feature)
    }

    for day in 1..=7 { _ = send_sample(team, "2025-01-0{day}", sample, feature) }
    change_trial(team, "window_days", 7, feature)
  }

  edit_list(team, "PUT", ["host.com"])
  edit_list(team, "DELETE", [])

  _ = server.stop()
  Console.print("passed")
}
