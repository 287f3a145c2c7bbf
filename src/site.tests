import ./fixtures { host_named, row_of, scope_of }

fn site_named(name: Str, listed: List<Text> = []) -> Text {
  site_of(host_named(name), Set.of(listed))
}

test "with no suffix above it, a host's site is its last two labels" {
  expect site_named(each("big.com", "www.big.com", "a.b.big.com")) == "big.com"
  expect site_named("www.big.com", [each("com", "g.com", "www.big.com", "a.www.big.com")])
    == "big.com"
  expect site_named(each("a.co.uk", "b.co.uk")) == "co.uk"
  expect site_named("localhost") == "localhost"
}

test "a site is one label below the longest suffix above its host" {
  listed: List<Text> = ["co.uk", "blog.co.uk", "x.y.a.blog.co.uk"]
  expect site_named(each("a.blog.co.uk", "www.a.blog.co.uk", "x.y.a.blog.co.uk"), listed)
    == "a.blog.co.uk"
  expect site_named("v.w.x.y.a.blog.co.uk", listed) == "w.x.y.a.blog.co.uk"
  expect site_named("www.myblog.co.uk", listed) == "myblog.co.uk"
  expect site_named("blog.co.uk", listed) == "blog.co.uk"
}

test "a load counts once for each site that it's in, in any release, throttled or not" {
  rows: List<Row> = [
    row_of("a.com", 1, ["cdn.a.com", "js.a.com", "b.com", "b.com"]),
    Row { ..row_of("www.a.com", 20), release: 1, throttled: 300 },
    row_of("other.org", 4000, ["cdn.b.com"]),
  ]
  scopes = [
    scope_of(:host, "shop.a.com"),
    scope_of(:script, "a.com"),
    scope_of(:domain, "b.com"),
    scope_of(:host, "c.com"),
  ]
  sizes = sizes_in(Sample { page_loads: 5000, rows }, scopes, Set())
  expect scopes.map(one => Int(sizes[one])) == [321, 321, 4001, 0]
}
