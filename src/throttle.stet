// Chooses which sites to throttle, and by how much.
//
// Every site in a trial gets the same allowance of page loads. Those that ask for no more stay at
// full use, and larger ones are cut down to it. The allowance is the highest that keeps every day
// of the window within its own budget.
part proofs/throttle

import time
import ./coverage { Coverage, Grant }
import ./sample { DaySample, Loads, max_loads, million, Row, Sample }
import ./scope { Scope }
import ./site { SiteSize }
import ./trial { Ceiling }

// The part of an enrollment's page loads that get the feature, in millionths.
pub type Rate = Int where 0 <= it <= million

// In millionths of a page load, so that a crowd of sites with one sampled load each can be slowed
// down without being turned off.
pub type Allowance = Int where 0 <= it <= unlimited
pub const unlimited = max_loads * million

pub fn rate_for(size: Loads, allowance: Allowance) -> Rate {
  claim (result == million) == (size * million <= allowance)
  claim size * result <= allowance
  claim result == million or size * (result + 1) > allowance

  if size * million <= allowance { million } else { allowance / size }
}

// This is just arithmetic. The rule on sites is `throttle_rules.small_sites_are_throttled_last`.
pub proof fn rate_falls_as_size_grows(small: Loads, large: Loads, allowance: Allowance) {
  require small <= large
  claim rate_for(small, allowance) >= rate_for(large, allowance)
}

// Loads that asked for the feature, and the size of the smallest site whose enrollment covers them.
// That one has the highest rate, so it decides how many of them get it. The loads are all in that
// site, because no live enrollment covers a suffix.
data Demand { loads: Loads, size: Loads } where loads == 0 or size > 0

data DayDemand { demands: List<Demand>, budget: Allowance }

// In millionths of a page load.
fn expected_use(demands: [Demand], allowance: Allowance) -> Int {
  claim result == use_of(demands, allowance)

  demands.sum(demand => demand.loads * rate_for(demand.size, allowance))
}

fn all_fit(days: [DayDemand], allowance: Allowance) -> Bool {
  claim result == can_afford(days, allowance)

  days.all(day => expected_use(day.demands, allowance) <= day.budget)
}

fn highest_allowance(days: [DayDemand]) -> Allowance {
  claim can_afford(days, result)
  claim result == unlimited or not can_afford(days, result + 1)
  claim if can_afford(days, unlimited) { result == unlimited }

  if all_fit(days, unlimited) { return unlimited }
  var fits: Allowance = 0, too_high: Allowance = unlimited
  while too_high - fits > 1 {
    middle = fits + (too_high - fits) / 2
    if all_fit(days, middle) { fits = middle } else { too_high = middle }
  }

  fits
}

// Four fifths of the ceiling, which leaves room for growth until the next sample.
fn budget_for(page_loads: Loads, ceiling: Ceiling) -> Allowance { page_loads * ceiling * 4 / 5 }

spec fn size_in(sizes: Map<Scope, SiteSize>, one: Scope) -> Loads { sizes.get(one)?.loads else 0 }

// A row that no enrollment covers makes no demand.
fn demand_of(row: Row, index: Coverage, sizes: Map<Scope, SiteSize>) -> Demand {
  claim every grant: Grant {
    if index.holds(grant) and index.lists(grant.scope) and grant.covers(row) {
      result.loads == row.used + row.throttled and result.size <= size_in(sizes, grant.scope)
    }
  }

  claim result.loads == 0 or any grant: Grant {
    index.holds(grant)
      and grant.covers(row)
      and result.loads == row.used + row.throttled
      and result.size == size_in(sizes, grant.scope)
  }

  covering = index.scopes_of(row).filter(enrolled => index.allows(enrolled, row.release))
  size = covering.map(enrolled => sizes[enrolled].loads).min()
    else return Demand { loads: 0, size: 0 }
  Demand { loads: row.asked(), size }
}

fn demand_on(
  sample: Sample,
  index: Coverage,
  sizes: Map<Scope, SiteSize>,
  ceiling: Ceiling,
) -> DayDemand {
  DayDemand {
    demands: sample.rows.map(row => demand_of(row, index, sizes)),
    budget: budget_for(sample.page_loads, ceiling),
  }
}

// The share that a day's sample would have had under the allowance, rounded up.
pub data DayShare { day: time.Date, expected_ppm: Int }

pub data Plan { allowance: Allowance, days: List<DayShare> }

// A load gets the feature if any enrollment that covers it lets it through.
pub spec fn best_rate(
  row: Row,
  grants: [Grant],
  sizes: Map<Scope, SiteSize>,
  allowance: Allowance,
) -> Int {
  claim result == 0 or any grant in grants {
    grant.covers(row) and result == rate_for(size_in(sizes, grant.scope), allowance)
  }

  claim result >= 0
  claim every grant in grants {
    if grant.covers(row) { result >= rate_for(size_in(sizes, grant.scope), allowance) }
  }

  last = grants.last() else return 0
  others = best_rate(row, grants[..grants.size - 1], sizes, allowance)
  if last.covers(row) {
    max(others, rate_for(size_in(sizes, last.scope), allowance))
  } else {
    others
  }
}

// In millionths of a page load.
pub spec fn loads_let_through(
  row: Row,
  grants: [Grant],
  sizes: Map<Scope, SiteSize>,
  allowance: Allowance,
) -> Int {
  opaque
  (row.used + row.throttled) * best_rate(row, grants, sizes, allowance)
}

// If the sample's loads came again, those let through would be within 80% of the ceiling.
pub spec fn is_within_budget(
  sample: Sample,
  grants: [Grant],
  sizes: Map<Scope, SiteSize>,
  ceiling: Ceiling,
  allowance: Allowance,
) -> Bool {
  5 * sample.rows.sum(row => loads_let_through(row, grants, sizes, allowance))
    <= 4 * ceiling * sample.page_loads
}

// `sizes` has the size of each grant's site.
pub fn plan(
  window: [DaySample],
  grants: [Grant],
  sizes: Map<Scope, SiteSize>,
  ceiling: Ceiling,
) -> Plan {
  claim every day in window {
    is_within_budget(day.sample.value, grants, sizes, ceiling, result.allowance)
  }

  claim result.days.size == window.size and every at in 0..window.size {
    spec let_through =
      window[at].sample.rows.sum(row => loads_let_through(row, grants, sizes, result.allowance))
    result.days[at].day == window[at].day
      and result.days[at].expected_ppm == let_through.ceil_div(window[at].sample.page_loads)
      and result.days[at].expected_ppm <= ceiling
  }

  // Nobody is throttled more than that takes: any higher allowance would pass some day's budget.
  claim every higher: Allowance {
    if higher > result.allowance {
      any day in window {
        not is_within_budget(day.sample.value, grants, sizes, ceiling, higher)
      }
    }
  }

  index = Coverage(grants)
  asked = window.map(day => demand_on(day.sample.value, index, sizes, ceiling))
  allowance = highest_allowance(asked)
  proof demands_settle_budgets(window, asked, grants, sizes, ceiling)
  days = List.filled_by(window.size, at => DayShare {
    day: window[at].day,
    expected_ppm: expected_use(asked[at].demands, allowance).ceil_div(window[at].sample.page_loads),
  })

  Plan { allowance, days }
}
