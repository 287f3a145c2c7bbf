import ./fixtures { AnyGrant, AnyRow, grant_of, grants_from, row_of, sample_from }

test "a load that a host, a domain and two scripts all cover counts once" {
  grants = [
    grant_of(:host, "www.a.com"),
    grant_of(:domain, "a.com"),
    grant_of(:script, "s.com"),
    grant_of(:script, "t.com"),
  ]
  rows: List<Row> = [
    row_of("www.a.com", 10, ["s.com", "t.com", "s.com"]),
    row_of("b.com", 200),
    Row { ..row_of("a.com", 30), release: 124 },
  ]
  expect measure(Sample { page_loads: 1000, rows }, grants)
    == Usage { page_loads: 1000, used: 10, uncovered: 230 }
}

test "the index finds what trying every grant on every row finds" (
  drawn_grants: List<AnyGrant>,
  drawn_rows: List<AnyRow>,
) {
  (grants, drawn) = (grants_from(drawn_grants), sample_from(drawn_rows))
  covered = drawn.rows.filter(row => {
    grants.any(grant => grant.scope.covers(row.page, row.scripts) and grant.span.has(row.release))
  })

  usage = measure(drawn, grants)
  expect usage.used == covered.sum(row => row.used)
  expect usage.throttled == covered.sum(row => row.throttled)
}
