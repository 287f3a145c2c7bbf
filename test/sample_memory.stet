// A quarter of a full trial must fit in a quarter of the memory that README.md allows, plus 16 MB
// for what any server takes. slow/sample_memory.stet has a whole one.
import ./support/worst_week

fn main() { worst_week.expect_to_fit(25_000, "144M") }
