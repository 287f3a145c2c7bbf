// Draws the hosts and short rows that need the most memory: no two hosts have a long label in
// common, every site is in the week, and each day changes every size.
import random
import ./driver { signed_in }
import ./server { Server }
import ./short_rows { delete, expect_week_to, january, open_week, sample_of, send }

fn longest_host(edit rng: random.Rng, site: Int) -> Text {
  labels =
    List.filled_by(4, _ => List.filled_by(6, _ => rng.below(1 << 40).hex(10)).join("")[1..] + ".")
  "{labels.join("")}s{site}.com"
}

fn draw_sample(edit rng: random.Rng, day: Int, rows: Size) -> Text {
  page_loads = 1_000_000 * day + rng.below(1_000_000)
  sample_of(day % 2 * rows, rows, ["cdn.widgets.com"], page_loads, _ => 1 + rng.below(15))
}

// Fails unless the team can send each day's sample, and take back one with a wrong date, also after
// a restart. Each sample has half of the sites.
pub fn expect_to_fit(sites: Size, memory: Setting) {
  var server = Server.start(memory), rng = random.new(1)
  team = signed_in("/login", "team")
  _ = open_week(team, sites / 200, List.filled_by(sites, site => longest_host(edit rng, site)))

  for day in 1..=10 {
    send(team, january(day), draw_sample(edit rng, day, sites / 2))
  }

  for restarts in [false, true] {
    send(team, "2026-01-01", draw_sample(edit rng, 11, sites / 2))
    if restarts { server.restart() }

    delete(team, "2026-01-01")
    expect_week_to(team, 10)
  }

  _ = server.stop()
}
