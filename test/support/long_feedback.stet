// Many owners, who each enroll all that they may and send the longest feedback on it.
import json { Json }
import random
import tasks
import web
import ./client { enroll, for_each_item, join, Row, sample_of, send, send_sample }

const enrollments_each = 1_000

pub data Owner { client: web.Client, ids: List<Text> }

data Feedback is Json { enrollment: Text, text: Text }

pub fn join_and_enroll(count: Size) -> List<Owner> {
  clients = List.filled_by(count, i => join("eve{i}"))
  tasks.map_index(count, max_tasks: 16, i => {
    ids = List.filled_by(enrollments_each, n => enroll(clients[i], "host", "site{i}-{n}.com").id)
    Owner { client: clients[i], ids }
  })
}

// It's 10,000 bytes that don't compress well, and differs for each enrollment.
fn longest_text(id: Str) -> Text {
  var rng = random.new(id.last_bytes(12).parse_digits(16) else panic("an id is in hex"))
  var text = ""
  for _ in 0..1_000 { text.add(rng.below(1 << 40).hex(10)) }
  text
}

// Calls `act` with each enrollment's owner and id, several at a time.
pub fn for_each<E>(owners: [Owner], act: concurrent fn(web.Client, Str) fails E) {
  for owner in owners {
    _ = tasks.map_index(owner.ids.size, max_tasks: 16, i => act(owner.client, owner.ids[i]))
  }
}

pub fn send_feedback(owners: [Owner]) {
  for_each(owners, (owner, id) => {
    body = json.object().put("text", longest_text(id)).finish()
    send(owner, "PUT", "/enrollments/{id}/feedback", body)
  })
}

// Reads all of the trial's feedback.
pub fn expect_texts(team: web.Client, expected: Int) {
  var count = 0
  for_each_item<Feedback>(team, "/trials/portals/feedback", given => {
    if given.text != longest_text(given.enrollment) { panic("a text is wrong") }
    count += 1
  })

  if count != expected { panic("the team read {count} texts, and not {expected}") }
}

pub fn send_small_sample(team: web.Client) {
  _ = send_sample(team, "2020-01-01", sample_of([Row { page: "site0-0.com", used: 1 }]))
}
