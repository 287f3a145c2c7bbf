// Strangers enroll all that they can, with the longest hosts, and the team must still be able to
// run its trials. This takes some minutes, so the gate doesn't run it. README.md says how to.
import tasks
import web
import ../test/support/client {
  change_trial, close_account, enroll, expect_rate, join, log_in_as_team, long_labels, open_trial,
  Row, sample_of, send, send_sample, try_enroll,
}
import ../test/support/server { Server }

const features: List<Text> = ["portals", "popups", "prerender"]

// One address may make 600 accounts at once.
const strangers = 500
const tries_each = 600

// Strangers put a label in front of this.
const eves_name: Text = long_labels + "eve.com"

fn enroll_until_refused(owner: web.Client, feature: Str, number: Int) -> Int {
  for made in 0..tries_each {
    reply = try_enroll(owner, "host", "{number}-{made}.{eves_name}", feature)
    if reply.status == 409 { return made }
    if reply.status != 201 { panic("an enrollment got {reply.status}") }
  }

  tries_each
}

// It's nearly 16 MiB, and gives every stranger's enrollment a size that a suffix can change.
fn largest_sample() -> Text {
  rows: List<Row> = [
    Row { page: "big.com", used: 80_000 },
    Row { page: "news.com", used: 80_000 },
    Row { page: "eve.com", used: 1 },
    Row { page: eves_name, used: 1 },
  ]

  others = List.filled(49_996, Row { page: "a.org", scripts: List.filled(68, Text("a")), used: 1 })
  sample_of(rows + others)
}

fn main() {
  var server = Server.start()
  (team, ann, bo) = (log_in_as_team(), join("ann"), join("bo"))
  eves = List.filled_by(strangers, i => join("eve{i}"))

  var anns = List<Text>()
  for feature in features {
    open_trial(team, feature)
    big = enroll(ann, "host", "big.com", feature).id
    news = enroll(bo, "host", "news.com", feature).id
    made = tasks.map_index(strangers, max_tasks: 16, i => enroll_until_refused(eves[i], feature, i))
    Console.print("strangers made {made.sum()} enrollments in {feature}")

    // The budget is 4,000 loads, and then 2,000.
    _ = send_sample(team, "2020-01-01", largest_sample(), feature)
    expect_rate(ann, big, 25_000)
    change_trial(team, "ceiling_ppm", 2500, feature)
    expect_rate(ann, big, 12_500)
    if anns.is_empty() {
      send(team, "POST", "/enrollments/{news}/revoke")
      expect_rate(ann, big, 25_000)
    }

    anns.push(big)
  }

  // This changes the size of every stranger's enrollment, in every trial.
  send(team, "PUT", "/suffixes/eve.com")

  // What a closed account frees is shared out in the background.
  close_account(bo)
  _ = tasks.sleep(30s)
  for id in anns { expect_rate(ann, id, 25_000) }

  server.kill_and_restart()
  for id in anns { expect_rate(ann, id, 25_000) }
  _ = server.stop()
  Console.print("passed")
}
