// A trial of many sites, s0.com and so on, and samples that have a short row for each site.
import json { Json }
import tasks
import web
import ./driver { call, open_trial, signed_in }

data Enrollment is Json { id: Text }
data Row { page: Text, scripts: List<Text>?, release: Int = 120, used: Int }
data Sample is Json { page_loads: Int, rows: List<Row> }
data Day is Json { day: Text }
data Throttle is Json { days: List<Day> }

// Opens "portals" with a window of 7, and has these accounts take turns to enroll each host.
pub fn open_week(team: web.Client, accounts: Size, hosts: [Text]) -> List<web.Client> {
  open_trial(team, "portals")
  _ = team.request("/release", call("PUT", `{"release":120}`))
  _ = team.request("/trials/portals", call("PATCH", `{"window_days":7}`))
  owners = tasks.map_index(accounts, max_tasks: 4, i => signed_in("/join", "owner{i}"))
  _ = tasks.map_index(hosts.size, max_tasks: 16, n => {
    body = json.object().put("kind", "host").put("host", hosts[n]).finish()
    owners[n % accounts].post_json<Enrollment>("/trials/portals/enrollments", body).id
  })

  owners
}

// Its rows are for `count` sites from `first` on, and `used` gives each one's loads.
pub fn sample_of(
  first: Int,
  count: Size,
  scripts: List<Text>? = none,
  page_loads: Int = 1_000_000,
  used: fn(Int) -> Int,
) -> Text {
  rows =
    List.filled_by(count, i => Row { page: "s{first + i}.com", scripts, used: used(first + i) })
  json.encode(Sample { page_loads, rows })
}

pub fn january(day: Int) -> Text { "2025-01-{day.zero_pad(2)}" }

// These two fail unless they're accepted.
pub fn send(team: web.Client, day: Str, sample: Str) {
  _ = team.request("/trials/portals/usage/{day}", call("PUT", sample))
}

pub fn delete(team: web.Client, day: Str) {
  _ = team.request("/trials/portals/usage/{day}", call("DELETE", ""))
}

pub fn expect_week_to(team: web.Client, last_day: Int) {
  days = team.get_json<Throttle>("/trials/portals/throttle").days.map(it => it.day)
  if days != List.filled_by(7, back => january(last_day - back)) { panic("the window has {days}") }
}
