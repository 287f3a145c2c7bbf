// Strangers enroll all that they can, with the longest hosts, and the team must still be able to
// run its trials. This takes some minutes, so the gate doesn't run it. README.md says how to.
import json { Json }
import tasks
import web
import ../test/support/client { call, open_trial, signed_in }
import ../test/support/server { Server }

data Enrollment is Json { id: Text, rate_ppm: Int }
data Row { page: Text, scripts: List<Text> = [], release: Int = 120, used: Int }
data Sample is Json { page_loads: Int, rows: List<Row> }

const features: List<Text> = ["portals", "popups", "prerender"]

// One address may make 600 accounts at once.
const strangers = 500
const tries_each = 600

// With a label in front, this is about as long as a host can be.
const long_name: Text = ("a".repeat(58) + ".").repeat(4) + "eve.com"

fn host_body(host: Str) -> Text { json.object().put("kind", "host").put("host", host).finish() }

fn enroll(owner: web.Client, feature: Str, host: Str) -> Text {
  owner.post_json<Enrollment>("/trials/{feature}/enrollments", host_body(host)).id
}

fn enroll_until_refused(owner: web.Client, feature: Str, number: Int) -> Int {
  for made in 0..tries_each {
    request = call("POST", host_body("{number}-{made}.{long_name}"))
    :response(reply) = owner.send("/trials/{feature}/enrollments", request) else panic("no reply")
    if reply.status == 409 { return made }
    if reply.status != 201 { panic("an enrollment got {reply.status}") }
  }

  tries_each
}

// It's nearly 16 MiB, and gives every stranger's enrollment a size that a suffix can change.
fn largest_sample() -> Text {
  rows: List<Row> = [
    Row { page: "big.com", used: 80_000 },
    Row { page: "news.com", used: 80_000 },
    Row { page: "eve.com", used: 1 },
    Row { page: long_name, used: 1 },
  ]

  others = List.filled(49_996, Row { page: "a.org", scripts: List.filled(68, Text("a")), used: 1 })
  json.encode(Sample { page_loads: 1_000_000, rows: rows + others })
}

fn expect_rate(owner: web.Client, id: Str, expected: Int) {
  rate = owner.get_json<Enrollment>("/enrollments/{id}").rate_ppm
  if rate != expected { panic("the rate is {rate}, and should be {expected}") }
}

fn main() {
  var server = Server.start()
  (team, ann, bo) =
    (signed_in("/login", "team"), signed_in("/join", "ann"), signed_in("/join", "bo"))
  eves = List.filled_by(strangers, i => signed_in("/join", "eve{i}"))

  var anns = List<Text>()
  for feature in features {
    open_trial(team, feature)
    (big, news) = (enroll(ann, feature, "big.com"), enroll(bo, feature, "news.com"))
    made = tasks.map_index(strangers, max_tasks: 16, i => enroll_until_refused(eves[i], feature, i))
    Console.print("strangers made {made.sum()} enrollments in {feature}")

    // The budget is 4,000 loads, and then 2,000.
    _ = team.request("/trials/{feature}/usage/2020-01-01", call("PUT", largest_sample()))
    expect_rate(ann, big, 25_000)
    _ = team.request("/trials/{feature}", call("PATCH", `{"ceiling_ppm":2500}`))
    expect_rate(ann, big, 12_500)
    if anns.is_empty() {
      _ = team.request("/enrollments/{news}/revoke", call("POST", ""))
      expect_rate(ann, big, 25_000)
    }

    anns.push(big)
  }

  // This changes the size of every stranger's enrollment, in every trial.
  _ = team.request("/suffixes/eve.com", call("PUT", ""))

  // What a closed account frees is shared out in the background.
  _ = bo.request("/me", call("DELETE", `{"password":"a long password"}`))
  _ = tasks.sleep(30s)
  for id in anns { expect_rate(ann, id, 25_000) }

  server.kill_and_restart()
  for id in anns { expect_rate(ann, id, 25_000) }
  _ = server.stop()
  Console.print("passed")
}
