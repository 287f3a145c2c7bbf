// One account sends more feedback than the server has memory. Samples must be accepted throughout
// the life of that text: as it's sent, renewed on, read, opened after a crash, and deleted.
import json { Json }
import web
import ./support/crowd { expect_texts, for_each, join_and_enroll, send_feedback, send_small_sample }
import ./support/driver { call, open_trial, signed_in }
import ./support/server { Server }
import ./support/timing { wait_until }

data Enrollments is Json { items: List<json.RawJson> }

const memory: Setting = "64M"

// Each has 10 MB of feedback.
const terms = 8

fn has_enrollments(team: web.Client) -> Bool {
  not team.get_json<Enrollments>("/trials/portals/enrollments").items.is_empty()
}

fn main() {
  var server = Server.start(memory)
  team = signed_in("/login", "team")
  open_trial(team, "portals")
  _ = team.request("/trials/portals", call("PATCH", `{"term_releases":1}`))
  owners = join_and_enroll(1)

  for release in 120..120 + terms {
    _ = team.request("/release", call("PUT", json.object().put("release", release).finish()))
    send_feedback(owners)
    for_each(owners, (owner, id) => {
      _ = owner.request("/enrollments/{id}/renew", call("POST", ""))
    })

    send_small_sample(team)
  }

  server.kill_and_restart()
  expect_texts(team, 1_000 * terms)
  send_small_sample(team)

  _ = owners[0].client.request("/me", call("DELETE", `{"password":"a long password"}`))
  wait_until("the account is deleted", 2m, pause: 10ms, () => {
    send_small_sample(team)
    not has_enrollments(team)
  })

  expect_texts(team, 0)
  _ = server.stop()
}
