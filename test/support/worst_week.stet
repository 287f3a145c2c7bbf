// Draws the hosts and short rows that need the most memory: no two hosts have a long label in
// common, every site is in the week, and each day changes every size.
import random
import ./client { log_in_as_team, sample_of, send_sample }
import ./server { Server }
import ./short_rows { expect_to_take_back_wrong_date, january, open_week, site_rows }

fn longest_host(edit rng: random.Rng, site: Int) -> Text {
  labels =
    List.filled_by(4, _ => List.filled_by(6, _ => rng.below(1 << 40).hex(10)).join("")[1..] + ".")
  "{labels.join("")}s{site}.com"
}

fn draw_sample(edit rng: random.Rng, day: Int, rows: Size) -> Text {
  page_loads = 1_000_000 * day + rng.below(1_000_000)
  sample_of(
    site_rows(day % 2 * rows, rows, ["cdn.widgets.com"], _ => 1 + rng.below(15)),
    page_loads,
  )
}

// Fails unless the team can send each day's sample, and take back one with a wrong date, also after
// a restart. Each sample has half of the sites.
pub fn expect_to_fit(sites: Size, memory: Setting) {
  var server = Server.start(memory), rng = random.new(1)
  team = log_in_as_team()
  _ = open_week(team, sites / 200, List.filled_by(sites, site => longest_host(edit rng, site)))

  for day in 1..=10 {
    _ = send_sample(team, january(day), draw_sample(edit rng, day, sites / 2))
  }

  expect_to_take_back_wrong_date(edit server, team, 10, () => draw_sample(edit rng, 11, sites / 2))
  _ = server.stop()
}
