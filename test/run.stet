// Runs the built server on real sockets and files, with the largest samples that it accepts.
import json { Json }
import unix
import web
import ./support/client {
  enroll, Enrollment, join, log_in_as_team, max_rows, open_trial, Row, sample_of, send, send_sample,
}
import ./support/server { Server }

data Answer is Json { reason: Text }

const max_enrollments = 1_000

// Asks as a browser would, on each side of the rate.
fn has_rate(api: web.Client, site: Enrollment, rate: Int) -> Bool {
  [(rate - 1, "granted"), (rate, "throttled")].all(((bucket, reason)) => {
    api.get_json<Answer>("/check/{site.id}?page={site.host}&release=120&bucket={bucket}").reason
      == reason
  })
}

// Each row is one load of a page under one of the enrolled domains, out of a million.
fn send_largest_sample(team: web.Client, subdomain: Str, scripts: List<Text>) {
  rows = List.filled_by(max_rows, i => {
    Row { page: "{subdomain}.site{i % max_enrollments}.com", scripts, used: 1 }
  })

  used = send_sample(team, "2020-01-01", sample_of(rows))
  if used != max_rows { panic("the loads were miscounted") }
}

fn main() {
  var server = Server.start(shows_log: true)
  (team, ann, bo) = (log_in_as_team(), join("ann"), join("bo"))
  open_trial(team)
  sites = List.filled_by(max_enrollments, i => enroll(ann, "domain", "site{i}.com"))

  // Each is nearly 16 MiB. The first takes the most memory, and the second the most time.
  send_largest_sample(team, "www", List.filled(62, Text("a")))
  send_largest_sample(team, "a.".repeat(119) + "a", ["widgets.com"])

  // Everything is really on the disk. Each site gets 4 of the budget's 4,000 loads, and asks
  // for 50.
  server.kill_and_restart()
  if not has_rate(ann, sites[0], 80_000) { panic("the throttle is lost") }
  if enroll(bo, "script", "widgets.com").rate_ppm != 80 { panic("the sample is lost") }

  // This revokes one of the 1,000 sites, and the rest share its loads.
  send(team, "PUT", "/suffixes/site0.com")
  unsampled = enroll(bo, "host", "b.site0.com")
  if unsampled.rate_ppm != 1_000_000 or not has_rate(ann, sites[1], 80_080) {
    panic("the site wasn't split")
  }

  send(team, "DELETE", "/suffixes/site0.com")
  if not has_rate(bo, unsampled, 80_080) { panic("the sites weren't joined") }

  // On Windows, :term is a kill.
  stopped = server.stop()
  if stopped is not :exited(0) and Process.system() is not :windows {
    panic("the server didn't stop cleanly")
  }
}
