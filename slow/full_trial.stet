// Strangers fill a trial, and the team makes room by removing one of their accounts. README.md says
// how to run this.
import json { Json }
import web
import ../test/support/client {
  Enrollment, first_page, join, log_in_as_team, open_trial, remove_owner_of, try_enroll,
}
import ../test/support/long_feedback { join_and_enroll }
import ../test/support/server { Server }
import ../test/support/timing { wait_until }

data Refusal is Json { error: Text }

// Returns false if the trial is full.
fn enrolls(owner: web.Client) -> Bool {
  reply = try_enroll(owner, "host", "a.com")
  if reply.status == 201 { return true }
  if reply.status == 409 and json.decode<Refusal>(reply.body).error == "trial_full" { return false }
  panic("an enrollment got {reply.status}")
}

fn main() {
  server = Server.start(memory: "512M")
  (team, ann) = (log_in_as_team(), join("ann"))
  open_trial(team)
  _ = join_and_enroll(100)
  if enrolls(ann) { panic("the trial isn't full") }

  remove_owner_of(team, first_page<Enrollment>(team, "/trials/portals/enrollments")[0])
  wait_until("there's room", 30s, () => enrolls(ann))

  _ = server.stop()
  Console.print("passed")
}
