// Why an allowance that suits each day's demands suits its sample.
part of throttle

spec fn use_of(demands: [Demand], allowance: Allowance) -> Int {
  demands.sum(demand => demand.loads * rate_for(demand.size, allowance))
}

spec fn can_afford(days: [DayDemand], allowance: Allowance) -> Bool {
  every day in days { use_of(day.demands, allowance) <= day.budget }
}

spec fn is_demand_of(
  demand: Demand,
  row: Row,
  grants: [Grant],
  sizes: Map<Scope, SiteSize>,
) -> Bool {
  (every grant in grants {
    if grant.covers(row) {
      demand.loads == row.asked() and demand.size <= size_in(sizes, grant.scope)
    }
  })
    and (demand.loads == 0 or any grant in grants {
      grant.covers(row) and demand.size == size_in(sizes, grant.scope)
    })
}

spec fn are_demands_of(
  demands: [Demand],
  rows: [Row],
  grants: [Grant],
  sizes: Map<Scope, SiteSize>,
) -> Bool {
  demands.size == rows.size
    and every i in 0..rows.size { is_demand_of(demands[i], rows[i], grants, sizes) }
}

proof fn demands_are_let_through(
  rows: [Row],
  demands: [Demand],
  grants: [Grant],
  sizes: Map<Scope, SiteSize>,
  allowance: Allowance,
) {
  require are_demands_of(demands, rows, grants, sizes)
  claim rows.sum(row => loads_let_through(row, grants, sizes, allowance))
    == use_of(demands, allowance)

  prove every i in 0..demands.size {
    loads_let_through(rows[i], grants, sizes, allowance)
      == demands[i].loads * rate_for(demands[i].size, allowance)
  }
}

proof fn demands_settle_budgets(
  window: [DaySample],
  asked: [DayDemand],
  grants: [Grant],
  sizes: Map<Scope, SiteSize>,
  ceiling: Ceiling,
) {
  require asked.size == window.size
  require every at in 0..window.size {
    are_demands_of(asked[at].demands, window[at].sample.rows, grants, sizes)
      and asked[at].budget == budget_for(window[at].sample.page_loads, ceiling)
  }

  claim every allowance: Allowance {
    every at in 0..window.size {
      window[at].sample.rows.sum(row => loads_let_through(row, grants, sizes, allowance))
        == use_of(asked[at].demands, allowance)
    }
  } by {
    demands_are_let_through(window[at].sample.rows, asked[at].demands, grants, sizes, allowance)
  }

  claim every lower: Allowance {
    every higher: Allowance {
      if lower <= higher and can_afford(asked, higher) { can_afford(asked, lower) }
    }
  }
}
