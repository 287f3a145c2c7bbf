// Strangers keep enrolling sampled sites, and each of those chooses the throttle again.
import json { Json }
import tasks
import web
import ./driver { call, signed_in }
import ./server { Server }
import ./short_rows { delete, expect_week_to, january, open_week, sample_of, send }
import ./timing { timed }

data Enrollment is Json { id: Text, host: Text, rate_ppm: Int }

data Listed is Json { id: Text, host: Text, owner: Text, sampled_loads: Int, rate_ppm: Int }

data Page is Json { items: List<Listed>, next: Text? }

const accounts = 250
const max_wait = 10s

// Enrolls www in every `step`th site from `first` on, until the crowd goes home. Returns the hosts
// that were accepted.
fn keep_enrolling(owner: web.Client, first: Size, step: Size, sites: Size) -> List<Text> {
  until = Clock.monotonic() + 10s
  var accepted = List<Text>(), site = first
  while site < sites and Clock.monotonic() < until {
    body = json.object().put("kind", "host").put("host", "www.s{site}.com").finish()
    :response(reply) = owner.send("/trials/portals/enrollments", call("POST", body))
      else panic("an owner got no reply")
    match reply.status {
      201 => {
        made = json.decode<Enrollment>(reply.body)
        if made.rate_ppm == 1_000_000 { panic("{made.host} had full use at first") }
        accepted.push(made.host)
      }
      // One account is removed meanwhile.
      401 if first % accounts == 0 => break
      429 | 503 => _ = tasks.sleep(1s)
      else => panic("an owner got {reply.status}")
    }

    site += step
  }

  accepted
}

fn all_enrollments(team: web.Client) -> List<Listed> {
  var cursor = "", all = List<Listed>()
  loop {
    page = team.get_json<Page>("/trials/portals/enrollments?limit=200&from={cursor}")
    all.extend(page.items)
    cursor = page.next else return all
  }
}

fn run_trial(team: web.Client, sample: Str, to_remove: Listed) {
  _ = tasks.sleep(3s)
  timed("a sample", max_wait, () => send(team, january(8), sample))
  expect_week_to(team, 8)
  timed("a deletion", max_wait, () => delete(team, january(8)))
  timed("a login", max_wait, () => _ = signed_in("/login", "team"))
  timed(
    "a change",
    max_wait,
    () => _ = team.request("/trials/portals", call("PATCH", `{"ceiling_ppm":4000}`)),
  )
  timed(
    "revoking",
    max_wait,
    () => _ = team.request("/enrollments/{to_remove.id}/revoke", call("POST", "")),
  )
  timed(
    "a removal",
    max_wait,
    () => _ = team.request("/accounts/{to_remove.owner}", call("DELETE", "")),
  )
}

// Whether the host is in one of the first account's sites.
fn is_first_accounts(host: Str) -> Bool {
  site =
    host.trim_prefix("www.").trim_prefix("s").trim_suffix(".com").to_int() else panic("not a site")
  site % accounts == 0
}

// Each account has its share of the sites enrolled, and keeps `open_requests` going for more.
pub fn expect_team_to_get_through(sites: Size, open_requests: Size, memory: Setting) {
  server = Server.start(memory)
  team = signed_in("/login", "team")
  owners = open_week(team, accounts, List.filled_by(sites, n => "s{n}.com"))
  sample = sample_of(0, 50_000, used: _ => 15)
  for day in 1..=7 { send(team, january(day), sample) }
  to_remove = all_enrollments(team).first_where(it => it.host == "s0.com") else panic("it's gone")

  crowd = accounts * open_requests
  (accepted, _) = tasks.all(
    () => tasks.map_index(
      crowd,
      max_tasks: crowd,
      i => keep_enrolling(owners[i % accounts], i, crowd, sites),
    ),
    () => run_trial(team, sample, to_remove),
  )

  left = all_enrollments(team).filter(it => not is_first_accounts(it.host))
  if left.any(it => it.sampled_loads != 15 or it.rate_ppm != left[0].rate_ppm) {
    panic("a size or a rate is wrong")
  }

  expected = accepted.flat_map(hosts => hosts).filter(host => not is_first_accounts(host))
  saved = left.map(it => it.host).filter(host => host.starts_with("www."))
  if saved.sorted() != expected.sorted() { panic("what's saved isn't what was accepted") }
  if saved.is_empty() { panic("no owner got a turn") }

  _ = server.stop()
}
