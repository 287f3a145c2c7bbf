// The team must be able to run a half-full trial while 250 accounts keep enrolling. This can take
// over a minute, so the gate doesn't run it.
import ../test/support/owners_line

fn main() {
  owners_line.expect_team_to_get_through(sites: 50_000, open_requests: 1, memory: "4G")
  Console.print("passed")
}
