// Chooses which enrollments to throttle, and by how much.
//
// Every enrollment in a trial gets the same allowance of page loads. Those that ask for no more
// stay at full use, and larger ones are cut down to it. The allowance is the highest that keeps the
// trial within its budget.
import ./coverage { Coverage, Grant }
import ./sample { Loads, max_loads, million, Sample }
import ./scope { Scope }
import ./trial { Ceiling }

// The part of an enrollment's page loads that get the feature, in millionths.
pub type Rate = Int where 0 <= it <= million

// In millionths of a page load, so that a crowd of sites with one sampled load each can be slowed
// down without being turned off.
pub type Allowance = Int where 0 <= it <= unlimited
pub const unlimited = max_loads * million

// An enrollment's size is how many sampled loads in its scope asked for the feature.
pub fn rate_for(size: Loads, allowance: Allowance) -> Rate {
  claim (result == million) == (size * million <= allowance)
  claim size * result <= allowance

  if size * million <= allowance { million } else { allowance / size }
}

pub proof fn small_sites_come_last(small: Loads, large: Loads, allowance: Allowance) {
  require small <= large
  claim rate_for(small, allowance) >= rate_for(large, allowance)
}

// Loads that asked for the feature, and the size of the smallest enrollment that covers them. That
// one has the highest rate, so it decides how many of them get it.
data Demand { loads: Loads, size: Loads } where loads <= size

// In millionths of a page load.
fn expected_use(demands: [Demand], allowance: Allowance) -> Int {
  demands.sum(demand => demand.loads * rate_for(demand.size, allowance))
}

fn highest_allowance(demands: [Demand], budget: Allowance) -> Allowance {
  claim expected_use(demands, result) <= budget
  claim result == unlimited or expected_use(demands, result + 1) > budget
  claim if expected_use(demands, unlimited) <= budget { result == unlimited }

  if expected_use(demands, unlimited) <= budget { return unlimited }
  var fits: Allowance = 0, too_high: Allowance = unlimited
  while too_high - fits > 1 {
    middle = fits + (too_high - fits) / 2
    if expected_use(demands, middle) <= budget { fits = middle } else { too_high = middle }
  }

  fits
}

// Four fifths of the ceiling, which leaves room for growth until the next sample.
fn budget_for(page_loads: Loads, ceiling: Ceiling) -> Allowance { page_loads * ceiling * 4 / 5 }

// Sizes count every release, so a site isn't made small by enrolling for one that's hardly used
// yet.
fn sizes_in(sample: Sample, index: Coverage) -> Map<Scope, Loads> {
  var sizes = Map<Scope, Loads>()
  for row in sample.rows {
    for enrolled in index.scopes_of(row) { sizes.get_or_insert(enrolled, 0) += row.asked() }
  }

  sizes
}

// `sizes` leaves out the scopes that the sample didn't see. `expected_ppm` is the share that the
// sample would have had under this allowance, rounded up.
pub data Plan { allowance: Allowance, sizes: Map<Scope, Loads>, expected_ppm: Int }

pub fn plan(sample: Sample, grants: [Grant], ceiling: Ceiling) -> Plan {
  claim result.expected_ppm <= ceiling

  index = Coverage(grants)
  sizes = sizes_in(sample, index)
  demands = sample.rows.filter_map(row => {
    covering = index.scopes_of(row).keys().filter(enrolled => index.allows(enrolled, row.release))
    Demand { loads: row.asked(), size: try covering.map(enrolled => sizes[enrolled]).min() }
  })

  allowance = highest_allowance(demands, budget_for(sample.page_loads, ceiling))
  Plan {
    allowance,
    sizes,
    expected_ppm: expected_use(demands, allowance).ceil_div(sample.page_loads),
  }
}
