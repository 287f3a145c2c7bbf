// The team must be able to run a trial while owners have more requests open than the server has
// slots for.
import ./support/owners_line

fn main() {
  owners_line.expect_team_to_get_through(sites: 15_000, open_requests: 3, memory: "192M")
}
