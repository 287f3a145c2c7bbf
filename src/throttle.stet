// Chooses which sites to throttle, and by how much.
//
// Every site in a trial gets the same allowance of page loads. Those that ask for no more stay at
// full use, and larger ones are cut down to it. The allowance is the highest that keeps the trial
// within its budget.
import ./coverage { Coverage, Grant }
import ./sample { Loads, max_loads, million, Row, Sample }
import ./scope { Scope }
import ./trial { Ceiling }

// The part of an enrollment's page loads that get the feature, in millionths.
pub type Rate = Int where 0 <= it <= million

// In millionths of a page load, so that a crowd of sites with one sampled load each can be slowed
// down without being turned off.
pub type Allowance = Int where 0 <= it <= unlimited
pub const unlimited = max_loads * million

pub fn rate_for(size: Loads, allowance: Allowance) -> Rate {
  claim (result == million) == (size * million <= allowance)
  claim size * result <= allowance
  claim result == million or size * (result + 1) > allowance

  if size * million <= allowance { million } else { allowance / size }
}

pub proof fn small_sites_come_last(small: Loads, large: Loads, allowance: Allowance) {
  require small <= large
  claim rate_for(small, allowance) >= rate_for(large, allowance)
}

// Loads that asked for the feature, and the size of the smallest site whose enrollment covers them.
// That one has the highest rate, so it decides how many of them get it. The loads are all in that
// site, because no live enrollment covers a suffix.
data Demand { loads: Loads, size: Loads } where loads <= size

// In millionths of a page load.
fn expected_use(demands: [Demand], allowance: Allowance) -> Int {
  demands.sum(demand => demand.loads * rate_for(demand.size, allowance))
}

fn highest_allowance(demands: [Demand], budget: Allowance) -> Allowance {
  claim expected_use(demands, result) <= budget
  claim result == unlimited or expected_use(demands, result + 1) > budget
  claim if expected_use(demands, unlimited) <= budget { result == unlimited }

  if expected_use(demands, unlimited) <= budget { return unlimited }
  var fits: Allowance = 0, too_high: Allowance = unlimited
  while too_high - fits > 1 {
    middle = fits + (too_high - fits) / 2
    if expected_use(demands, middle) <= budget { fits = middle } else { too_high = middle }
  }

  fits
}

// Four fifths of the ceiling, which leaves room for growth until the next sample.
fn budget_for(page_loads: Loads, ceiling: Ceiling) -> Allowance { page_loads * ceiling * 4 / 5 }

// A row that no enrollment covers makes no demand.
fn demand_of(row: Row, index: Coverage, sizes: Map<Scope, Loads>) -> Demand {
  claim every grant: Grant {
    if index.holds(grant) and index.lists(grant.scope) and grant.covers(row) {
      result.loads == row.used + row.throttled and result.size <= (sizes.get(grant.scope) else 0)
    }
  }

  claim result.loads == 0 or any grant: Grant {
    index.holds(grant)
      and grant.covers(row)
      and result.loads == row.used + row.throttled
      and result.size == (sizes.get(grant.scope) else 0)
  }

  covering = index.scopes_of(row).keys().filter(enrolled => index.allows(enrolled, row.release))
  size = covering.map(enrolled => sizes[enrolled]).min() else return Demand { loads: 0, size: 0 }
  Demand { loads: row.asked(), size }
}

// `expected_ppm` is the share that the sample would have had under this allowance, rounded up.
pub data Plan { allowance: Allowance, expected_ppm: Int }

// A load gets the feature if any enrollment that covers it lets it through.
pub spec fn best_rate(
  row: Row,
  grants: [Grant],
  sizes: Map<Scope, Loads>,
  allowance: Allowance,
) -> Int {
  claim result == 0 or any grant in grants {
    grant.covers(row) and result == rate_for(sizes.get(grant.scope) else 0, allowance)
  }

  claim result >= 0
  claim every grant in grants {
    if grant.covers(row) { result >= rate_for(sizes.get(grant.scope) else 0, allowance) }
  }

  last = grants.last() else return 0
  others = best_rate(row, grants[..grants.size - 1], sizes, allowance)
  if last.covers(row) {
    max(others, rate_for(sizes.get(last.scope) else 0, allowance))
  } else {
    others
  }
}

// In millionths of a page load.
pub spec fn loads_let_through(
  row: Row,
  grants: [Grant],
  sizes: Map<Scope, Loads>,
  allowance: Allowance,
) -> Int {
  opaque
  (row.used + row.throttled) * best_rate(row, grants, sizes, allowance)
}

proof fn demand_bounds_use(
  row: Row,
  demand: Demand,
  grants: [Grant],
  sizes: Map<Scope, Loads>,
  allowance: Allowance,
) {
  require every grant in grants {
    if grant.covers(row) {
      demand.loads == row.asked() and demand.size <= (sizes.get(grant.scope) else 0)
    }
  }

  claim loads_let_through(row, grants, sizes, allowance)
    <= demand.loads * rate_for(demand.size, allowance)
}

proof fn demand_is_met(
  row: Row,
  demand: Demand,
  grants: [Grant],
  sizes: Map<Scope, Loads>,
  allowance: Allowance,
  higher: Allowance,
) {
  require allowance <= higher
  require demand.loads == 0 or any grant in grants {
    grant.covers(row)
      and demand.loads == row.asked()
      and demand.size == (sizes.get(grant.scope) else 0)
  }

  claim demand.loads * rate_for(demand.size, allowance)
    <= loads_let_through(row, grants, sizes, higher)
}

// `sizes` has the size of each grant's site.
pub fn plan(sample: Sample, grants: [Grant], sizes: Map<Scope, Loads>, ceiling: Ceiling) -> Plan {
  // If the sample's loads came again, those let through would be within the budget.
  claim 5 * sample.rows.sum(row => loads_let_through(row, grants, sizes, result.allowance))
    <= 4 * ceiling * sample.page_loads
  claim result.expected_ppm <= ceiling

  // Nobody is throttled more than that takes: any higher allowance would pass the budget.
  claim every higher: Allowance {
    if higher > result.allowance {
      5 * sample.rows.sum(row => loads_let_through(row, grants, sizes, higher))
        > 4 * ceiling * sample.page_loads
    }
  }

  index = Coverage(grants)
  demands = sample.rows.map(row => demand_of(row, index, sizes))
  allowance = highest_allowance(demands, budget_for(sample.page_loads, ceiling))
  prove every i in 0..demands.size {
    loads_let_through(sample.rows[i], grants, sizes, allowance)
      <= demands[i].loads * rate_for(demands[i].size, allowance)
  } by {
    demand_bounds_use(sample.rows[i], demands[i], grants, sizes, allowance)
  }

  // So the demands, which are within the budget, account for all that's let through.
  prove sample.rows.sum(row => loads_let_through(row, grants, sizes, allowance))
    <= demands.sum(demand => demand.loads * rate_for(demand.size, allowance))

  prove every higher: Allowance {
    if higher > allowance {
      expected_use(demands, allowance + 1)
        <= sample.rows.sum(row => loads_let_through(row, grants, sizes, higher))
    }
  } by {
    prove every i in 0..demands.size {
      demands[i].loads * rate_for(demands[i].size, allowance + 1)
        <= loads_let_through(sample.rows[i], grants, sizes, higher)
    } by {
      demand_is_met(sample.rows[i], demands[i], grants, sizes, allowance + 1, higher)
    }
  }

  Plan { allowance, expected_ppm: expected_use(demands, allowance).ceil_div(sample.page_loads) }
}
