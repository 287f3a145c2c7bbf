// Fills the owners' line (src/routes/owners_line.stet) while the team runs a trial. The owners keep
// enrolling sampled sites, and each of those chooses the throttle again.
import json
import tasks
import web
import ./client {
  change_trial, delete_sample, Enrollment, for_each_item, log_in_as_team, max_rows, remove_owner_of,
  sample_of, send, send_sample, try_enroll,
}
import ./server { Server }
import ./short_rows { expect_week_to, january, open_week, site_rows }
import ./timing { timed }

const accounts = 250
const max_wait = 10s

// Enrolls www in every `step`th site from `first` on, until the crowd goes home. Returns the hosts
// that were accepted.
fn keep_enrolling(owner: web.Client, first: Size, step: Size, sites: Size) -> List<Text> {
  until = Clock.monotonic() + 10s
  var accepted = List<Text>(), site = first
  while site < sites and Clock.monotonic() < until {
    reply = try_enroll(owner, "host", "www.s{site}.com")
    match reply.status {
      201 => {
        made = json.decode<Enrollment>(reply.body)
        if made.rate_ppm == 1_000_000 { panic("{made.host} had full use at first") }
        accepted.push(made.host)
      }
      // One account is removed meanwhile.
      401 if first % accounts == 0 => break
      429 | 503 => _ = tasks.sleep(1s)
      else => panic("an owner got {reply.status}")
    }

    site += step
  }

  accepted
}

fn all_enrollments(team: web.Client) -> List<Enrollment> {
  var all = List<Enrollment>()
  for_each_item<Enrollment>(team, "/trials/portals/enrollments", one => all.push(one))
  all
}

fn run_trial(team: web.Client, sample: Str, to_remove: Enrollment) {
  _ = tasks.sleep(3s)
  timed("a sample", max_wait, () => _ = send_sample(team, january(8), sample))
  expect_week_to(team, 8)
  timed("a deletion", max_wait, () => delete_sample(team, january(8)))
  timed("a login", max_wait, () => _ = log_in_as_team())
  timed("a change", max_wait, () => change_trial(team, "ceiling_ppm", 4000))
  timed("revoking", max_wait, () => send(team, "POST", "/enrollments/{to_remove.id}/revoke"))
  timed("a removal", max_wait, () => remove_owner_of(team, to_remove))
}

// Whether the host is in one of the first account's sites.
fn is_first_accounts(host: Str) -> Bool {
  site =
    host.trim_prefix("www.").trim_prefix("s").trim_suffix(".com").to_int() else panic("not a site")
  site % accounts == 0
}

// Each account has its share of the sites enrolled, and keeps `open_requests` going for more.
pub fn expect_team_to_get_through(sites: Size, open_requests: Size, memory: Setting) {
  server = Server.start(memory)
  team = log_in_as_team()
  owners = open_week(team, accounts, List.filled_by(sites, n => "s{n}.com"))
  sample = sample_of(site_rows(0, max_rows, _ => 15))
  for day in 1..=7 { _ = send_sample(team, january(day), sample) }
  to_remove = all_enrollments(team).first_where(it => it.host == "s0.com") else panic("it's gone")

  crowd = accounts * open_requests
  (accepted, _) = tasks.all(
    () => tasks.map_index(
      crowd,
      max_tasks: crowd,
      i => keep_enrolling(owners[i % accounts], i, crowd, sites),
    ),
    () => run_trial(team, sample, to_remove),
  )

  left = all_enrollments(team).filter(it => not is_first_accounts(it.host))
  if left.any(it => it.sampled_loads != 15 or it.rate_ppm != left[0].rate_ppm) {
    panic("a size or a rate is wrong")
  }

  expected = accepted.flat_map(hosts => hosts).filter(host => not is_first_accounts(host))
  saved = left.map(it => it.host).filter(host => host.starts_with("www."))
  if saved.sorted() != expected.sorted() { panic("what's saved isn't what was accepted") }
  if saved.is_empty() { panic("no owner got a turn") }

  _ = server.stop()
}
