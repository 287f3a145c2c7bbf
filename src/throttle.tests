import ./fixtures { AnyGrant, AnyRow, grant_of, grants_from, row_of, sample_from, sample_on }
import ./host { Host }
import ./site { sizes_in }

fn sizes_of(grants: [Grant], sampled: Sample) -> Map<Scope, SiteSize> {
  sizes_in(
    [sample_on(0, sampled.rows, sampled.page_loads)],
    grants.map(grant => grant.scope),
    Set(),
  )
}

fn planned_rates(sampled: Sample, grants: [Grant], ceiling: Ceiling) -> Map<Grant, Int> {
  sizes = sizes_of(grants, sampled)
  allowance =
    plan([sample_on(0, sampled.rows, sampled.page_loads)], grants, sizes, ceiling).allowance
  Map.of(grants, grant => (grant, Int(rate_for(sizes[grant.scope].loads, allowance))))
}

// Each grant's rate, when the budget is 4,000 loads.
fn rates(grants: [Grant], rows: [Row]) -> List<Int> {
  chosen = planned_rates(Sample { page_loads: million, rows }, grants, 5000)
  grants.map(grant => chosen[grant])
}

fn rates_of_hosts(sizes: [Int]) -> List<Int> {
  rates(
    List.filled_by(sizes.size, i => grant_of(:host, "{i}.com")),
    List.filled_by(sizes.size, i => row_of("{i}.com", sizes[i])),
  )
}

test "throttling begins past four fifths of the ceiling, with the largest site" {
  expect rates_of_hosts([1000, 3000]) == [million, million]
  expect rates_of_hosts([1000, 3001]) == [million, 999_666]
  expect rates_of_hosts([6000, 1000, 3000, 0]) == [250_000, million, 500_000, million]
}

test "sites of one size are treated alike, however small" {
  expect rates_of_hosts([4000, 4000]) == [500_000, 500_000]
  expect rates_of_hosts(List.filled(5000, 1)).all(rate => rate == 800_000)
}

test "overlapping enrollments don't bring on a throttle" {
  grants = [grant_of(:host, "a.com"), grant_of(:domain, "a.com"), grant_of(:script, "s.com")]
  expect rates(grants, [row_of("a.com", 4000, ["s.com"])]) == [million, million, million]
}

test "a small site keeps full use though it embeds a throttled script" {
  grants = [grant_of(:host, "small.com"), grant_of(:script, "s.com")]
  rows = [row_of("small.com", 1000, ["s.com"]), row_of("other.com", 30_000, ["s.com"])]
  expect rates(grants, rows) == [million, 100_000]
}

test "the largest counts don't overflow" {
  (grant, rows) = (grant_of(:host, "a.com"), [row_of("a.com", max_loads)])
  expect planned_rates(Sample { page_loads: max_loads, rows }, [grant], million)[grant] == 800_000
}

fn same_site(a: Host, b: Host) -> Bool {
  Str(a).split('.').list().last_items(2) == Str(b).split('.').list().last_items(2)
}

test "any plan is fair and wastes little of its budget, by a plain count" (
  drawn_grants: List<AnyGrant>,
  drawn_rows: List<AnyRow>,
  ceiling: Ceiling,
) {
  (grants, drawn) = (grants_from(drawn_grants), sample_from(drawn_rows))
  (sizes, chosen) = (sizes_of(grants, drawn), planned_rates(drawn, grants, ceiling))
  for grant in grants {
    size = drawn.rows
      .filter(row => (row.scripts + [row.page]).any(host => same_site(host, grant.scope.host)))
      .sum(row => row.used + row.throttled)
    expect sizes[grant.scope].loads == size
  }

  // A load gets the feature if any enrollment that covers it lets it through.
  let_through = drawn.rows.sum(row => {
    covering = grants.filter(
      grant => grant.scope.covers(row.page, row.scripts) and grant.span.has(row.release)
    )
    (row.used + row.throttled) * (covering.map(grant => chosen[grant]).max() else 0)
  })

  expect 5 * let_through <= 4 * ceiling * drawn.page_loads
  if grants.any(grant => chosen[grant] < million) {
    expect 5 * (let_through + drawn.page_loads) > 4 * ceiling * drawn.page_loads
  }
}
