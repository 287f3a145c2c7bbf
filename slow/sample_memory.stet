// A full trial must fit in the 512 MB that README.md allows, with room to spare. This takes over a
// minute, so the gate runs test/sample_memory.stet instead.
import ../test/support/worst_week

fn main() {
  worst_week.expect_to_fit(100_000, "448M")
  Console.print("passed")
}
