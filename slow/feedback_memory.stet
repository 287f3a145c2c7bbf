// With 512 MB, 40 accounts send 400 MB of feedback. Samples must still be accepted, and the team
// must be able to read every text. README.md says how to run this.
import ../test/support/client { log_in_as_team, open_trial }
import ../test/support/long_feedback {
  expect_texts, join_and_enroll, send_feedback, send_small_sample,
}
import ../test/support/server { Server }

fn main() {
  var server = Server.start(memory: "512M")
  team = log_in_as_team()
  open_trial(team)
  send_feedback(join_and_enroll(40))
  send_small_sample(team)
  expect_texts(team, 40_000)

  server.kill_and_restart()
  send_small_sample(team)
  expect_texts(team, 40_000)
  _ = server.stop()
  Console.print("passed")
}
