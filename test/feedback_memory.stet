// One account sends more feedback than the server has memory. Samples must be accepted throughout
// the life of that text: as it's sent, renewed on, read, opened after a crash, and deleted.
import ./support/client {
  change_trial, close_account, Enrollment, first_page, log_in_as_team, open_trial, send,
  set_release,
}
import ./support/long_feedback {
  expect_texts, for_each, join_and_enroll, send_feedback, send_small_sample,
}
import ./support/server { Server }
import ./support/timing { wait_until }

const memory: Setting = "64M"

// Each has 10 MB of feedback.
const terms = 8

fn main() {
  var server = Server.start(memory)
  team = log_in_as_team()
  open_trial(team)
  change_trial(team, "term_releases", 1)
  owners = join_and_enroll(1)

  for release in 120..120 + terms {
    set_release(team, release)
    send_feedback(owners)
    for_each(owners, (owner, id) => send(owner, "POST", "/enrollments/{id}/renew"))
    send_small_sample(team)
  }

  server.kill_and_restart()
  expect_texts(team, 1_000 * terms)
  send_small_sample(team)

  close_account(owners[0].client)
  wait_until("the account is deleted", 2m, pause: 10ms, () => {
    send_small_sample(team)
    first_page<Enrollment>(team, "/trials/portals/enrollments").is_empty()
  })

  expect_texts(team, 0)
  _ = server.stop()
}
