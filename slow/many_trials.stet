// A suffix regroups 16 trials of the slowest samples. That takes about 37 s where the last of a
// week's samples takes 3 s. Setting them up takes some minutes, so the gate doesn't run this.
import json { Json }
import web
import ../test/support/client { call, open_trial, signed_in }
import ../test/support/server { Server }
import ../test/support/timing { timed }

data Row { page: Text, release: Int = 120, used: Int }
data Sample is Json { page_loads: Int, rows: List<Row> }
data Suffix is Json { suffix: Text }
data Suffixes is Json { items: List<Suffix> }

const max_labels = 119

fn enroll(owner: web.Client, feature: Str, kind: Str, host: Str) {
  body = json.object().put("kind", kind).put("host", host).finish()
  _ = owner.request("/trials/{feature}/enrollments", call("POST", body))
}

// Fails unless it's accepted, and leaves these suffixes listed.
fn edit_list(team: web.Client, method: Literal, expected: [Text]) {
  _ = timed(method, () => team.request("/suffixes/host.com", call(method, "")))
  listed = team.get_json<Suffixes>("/suffixes").items.map(it => it.suffix)
  if listed != expected { panic("the list has {listed}") }
}

fn main() {
  server = Server.start("12G")
  (team, eve) = (signed_in("/login", "team"), signed_in("/join", "eve"))
  deepest = Row { page: "a.".repeat(max_labels - 1) + "eve.com", used: 1 }
  rows = List.filled(49_999, deepest) + [Row { page: "x.host.com", used: 8000 }]
  sample = json.encode(Sample { page_loads: 1_000_000, rows })

  for number in 0..16 {
    feature = "p{number}"
    open_trial(team, feature)
    enroll(eve, feature, "host", "x.host.com")
    for labels in 0..max_labels {
      enroll(eve, feature, "domain", "a.".repeat(labels) + "eve.com")
    }

    for day in 1..=7 {
      _ = team.request("/trials/{feature}/usage/2025-01-0{day}", call("PUT", sample))
    }

    _ = team.request("/trials/{feature}", call("PATCH", `{"window_days":7}`))
  }

  edit_list(team, "PUT", ["host.com"])
  edit_list(team, "DELETE", [])

  _ = server.stop()
  Console.print("passed")
}
