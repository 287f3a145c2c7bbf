import ./fixtures { host_named, scope_of }

fn covered(kind: Kind, page: Str, scripts: [Str]) -> Bool {
  scope_of(kind, "a.com").covers(host_named(page), scripts.map(host_named))
}

test "a host covers only its own pages" {
  expect covered(:host, "a.com", [])
  expect not covered(:host, "www.a.com", []) and not covered(:host, "b.com", ["a.com"])
}

test "a domain covers its subdomains' pages too" {
  expect covered(:domain, "a.com", []) and covered(:domain, "x.y.a.com", [])
  expect not covered(:domain, "b.com", ["a.com"])
}

test "a script covers any page that embeds it" {
  expect covered(:script, "b.com", ["c.com", "a.com"])
  expect not covered(:script, "a.com", []) and not covered(:script, "b.com", ["cdn.a.com"])
}
