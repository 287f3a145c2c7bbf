import ./fixtures { host_named, row_of, sample_on, scope_of }

fn site_named(name: Str, listed: List<Text> = []) -> Text {
  site_of(host_named(name), Set.of(listed))
}

test "with no suffix above it, a host's site is its last two labels" {
  expect site_named(each("big.com", "www.big.com", "a.b.big.com")) == "big.com"
  expect site_named("www.big.com", [each("com", "g.com", "www.big.com", "a.www.big.com")])
    == "big.com"
  expect site_named(each("a.co.uk", "b.co.uk")) == "co.uk"
  expect site_named("localhost") == "localhost"
}

test "a site is one label below the longest suffix above its host" {
  listed: List<Text> = ["co.uk", "blog.co.uk", "x.y.a.blog.co.uk"]
  expect site_named(each("a.blog.co.uk", "www.a.blog.co.uk", "x.y.a.blog.co.uk"), listed)
    == "a.blog.co.uk"
  expect site_named("v.w.x.y.a.blog.co.uk", listed) == "w.x.y.a.blog.co.uk"
  expect site_named("www.myblog.co.uk", listed) == "myblog.co.uk"
  expect site_named("blog.co.uk", listed) == "blog.co.uk"
}

test "a load counts once for each site that it's in, in any release, throttled or not" {
  rows: List<Row> = [
    row_of("a.com", 1, ["cdn.a.com", "js.a.com", "b.com", "b.com"]),
    Row { ..row_of("www.a.com", 20), release: 1, throttled: 300 },
    row_of("other.org", 4000, ["cdn.b.com"]),
  ]
  scopes = [
    scope_of(:host, "shop.a.com"),
    scope_of(:script, "a.com"),
    scope_of(:domain, "b.com"),
    scope_of(:host, "c.com"),
  ]
  sizes = sizes_in([sample_on(0, rows, 5000)], scopes, Set())
  expect scopes.map(one => Int(sizes[one].loads)) == [321, 321, 4001, 0]
}

// The size of a.com, given its loads and all the page loads on each day, newest first.
fn size_over(days: [(Int, Int)]) -> (Int, Int) {
  one = scope_of(:host, "a.com")
  window = List.filled_by(days.size, i => sample_on(-i, [row_of("a.com", days[i].0)], days[i].1))
  size = sizes_in(window, [one], Set())[one]
  (size.loads, size.peak)
}

test "a size is the largest count once they're scaled and rounded up, and its peak is the latest" {
  expect size_over([(5, 100), (20, 300), (12, 1000)]) == (67, 1)
  expect size_over([(5, 100), (19, 300), (13, 200), (20, 300)]) == (20, 2)
  expect size_over([(7, 100), (21, 300)]) == (21, 0)
  expect size_over([(0, 100), (0, 300)]) == (0, 0)
}

test "the smallest sample is scaled to the largest, whichever is later" {
  most = 1_000_000_000_000
  expect size_over([(0, most), (most - 1, most), (1, 1)]) == (most, 2)
  expect size_over([(0, 1), (1, most)]) == (1, 1)
  expect size_over([(0, 1), (most - 1, most)]) == (most - 1, 1)
  expect size_over([(1, 1), (most - 1, most)]) == (most, 0)
}
