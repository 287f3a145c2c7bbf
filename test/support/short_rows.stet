// A trial of many sites, s0.com and so on, and samples that have a short row for each site.
import json { Json }
import tasks
import web
import ./client {
  change_trial, delete_sample, enroll, join, open_trial, Row, send_sample, set_release,
}
import ./server { Server }

data Day is Json { day: Text }
data Throttle is Json { days: List<Day> }

// Opens "portals" with a window of 7, and has these accounts take turns to enroll each host.
pub fn open_week(team: web.Client, accounts: Size, hosts: [Text]) -> List<web.Client> {
  open_trial(team)
  set_release(team, 120)
  change_trial(team, "window_days", 7)
  owners = tasks.map_index(accounts, max_tasks: 4, i => join("owner{i}"))
  _ = tasks.map_index(
    hosts.size,
    max_tasks: 16,
    n => _ = enroll(owners[n % accounts], "host", hosts[n]),
  )
  owners
}

// The rows for `count` sites from `first` on. `used` gives each one's loads.
pub fn site_rows(
  first: Int,
  count: Size,
  scripts: List<Text>? = none,
  used: fn(Int) -> Int,
) -> List<Row> {
  List.filled_by(count, i => Row { page: "s{first + i}.com", scripts, used: used(first + i) })
}

pub fn january(day: Int) -> Text { "2025-01-{day.zero_pad(2)}" }

pub fn expect_week_to(team: web.Client, last_day: Int) {
  days = team.get_json<Throttle>("/trials/portals/throttle").days.map(it => it.day)
  if days != List.filled_by(7, back => january(last_day - back)) { panic("the window has {days}") }
}

// Sends a sample a year late and deletes it, and then does so again with a restart in between. Each
// time, the window has to move back to end on `last_day`.
pub fn expect_to_take_back_wrong_date(
  edit server: Server,
  team: web.Client,
  last_day: Int,
  next_sample: fn() -> Text,
) {
  for restarts in [false, true] {
    _ = send_sample(team, "2026-01-01", next_sample())
    if restarts { server.restart() }
    delete_sample(team, "2026-01-01")
    expect_week_to(team, last_day)
  }
}
