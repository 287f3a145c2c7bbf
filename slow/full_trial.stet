// Strangers fill a trial, and the team makes room by removing one of their accounts. README.md says
// how to run this.
import json { Json }
import web
import ../test/support/client { call, open_trial, signed_in }
import ../test/support/crowd { join_and_enroll }
import ../test/support/server { Server }
import ../test/support/timing { wait_until }

data Enrollment is Json { owner: Text }
data Enrollments is Json { items: List<Enrollment> }
data Refusal is Json { error: Text }

// Returns false if the trial is full.
fn enrolls(owner: web.Client) -> Bool {
  request = call("POST", `{"kind":"host","host":"a.com"}`)
  :response(reply) = owner.send("/trials/portals/enrollments", request) else panic("no reply")
  if reply.status == 201 { return true }
  if reply.status == 409 and json.decode<Refusal>(reply.body).error == "trial_full" { return false }
  panic("an enrollment got {reply.status}")
}

fn main() {
  server = Server.start(memory: "512M")
  (team, ann) = (signed_in("/login", "team"), signed_in("/join", "ann"))
  open_trial(team, "portals")
  _ = join_and_enroll(100)
  if enrolls(ann) { panic("the trial isn't full") }

  stranger = team.get_json<Enrollments>("/trials/portals/enrollments").items[0].owner
  _ = team.request("/accounts/{stranger}", call("DELETE", ""))
  wait_until("there's room", 30s, () => enrolls(ann))

  _ = server.stop()
  Console.print("passed")
}
