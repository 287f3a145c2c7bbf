// Many owners, who each enroll all that they may and send the longest feedback on it.
import json { Json }
import random
import tasks
import web
import ./driver { call, signed_in }

const enrollments_each = 1_000

pub data Owner { client: web.Client, ids: List<Text> }

data Enrollment is Json { id: Text }
data Feedback is Json { enrollment: Text, text: Text }
data FeedbackPage is Json { items: List<Feedback>, next: Text? }

pub fn join_and_enroll(count: Size) -> List<Owner> {
  clients = List.filled_by(count, i => signed_in("/join", "eve{i}"))
  tasks.map_index(count, max_tasks: 16, i => {
    ids = List.filled_by(enrollments_each, made => {
      body = json.object().put("kind", "host").put("host", "site{i}-{made}.com").finish()
      clients[i].post_json<Enrollment>("/trials/portals/enrollments", body).id
    })

    Owner { client: clients[i], ids }
  })
}

// It's 10,000 bytes that don't compress well, and differs for each enrollment.
fn longest_text(id: Str) -> Text {
  var rng = random.new(id.last_bytes(12).parse_digits(16) else panic("an id is in hex"))
  var text = ""
  for _ in 0..1_000 { text.add(rng.below(1 << 40).hex(10)) }
  text
}

// Calls `send` with each enrollment's owner and id, several at a time.
pub fn for_each<E>(owners: [Owner], send: concurrent fn(web.Client, Str) fails E) {
  for owner in owners {
    _ = tasks.map_index(owner.ids.size, max_tasks: 16, i => send(owner.client, owner.ids[i]))
  }
}

pub fn send_feedback(owners: [Owner]) {
  for_each(owners, (owner, id) => {
    body = json.object().put("text", longest_text(id)).finish()
    _ = owner.request("/enrollments/{id}/feedback", call("PUT", body))
  })
}

// Reads all of the trial's feedback.
pub fn expect_texts(team: web.Client, expected: Int) {
  var cursor = "", count = 0
  loop {
    page = team.get_json<FeedbackPage>("/trials/portals/feedback?limit=200&from={cursor}")
    if page.items.any(it => it.text != longest_text(it.enrollment)) { panic("a text is wrong") }
    count += page.items.size
    cursor = page.next else break
  }

  if count != expected { panic("the team read {count} texts, and not {expected}") }
}

// Fails unless it's accepted.
pub fn send_small_sample(team: web.Client) {
  sample = `{"page_loads":1000000,"rows":[{"page":"site0-0.com","release":120,"used":1}]}`
  _ = team.request("/trials/portals/usage/2020-01-01", call("PUT", sample))
}
