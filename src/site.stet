// Groups hosts into sites, and measures them. The throttle goes by a site's size, so that it makes
// no difference how the site divides its enrollments.
part proofs/site

import ./host { Host }
import ./sample { DaySample, Loads, Row, Sample }
import ./scope { Scope }

// The team's list of shared hosting suffixes.
pub type Suffixes = Set<Text>

// The longest listed suffix that the host is strictly below, plus one label. With no such suffix,
// it's the host's last two labels.
pub fn site_of(host: Host, suffixes: Suffixes) -> Str {
  from host

  // It's made of the host's last labels, it's one label below a suffix or a top-level name, and no
  // longer suffix would do.
  claim Str(host).strip_suffix(result) is some(rest) and (rest.is_empty() or rest.ends_with("."))
  claim match result.cut('.').1 {
    some(parent) => suffixes.has(parent) or not parent.has('.')
    none => result == Str(host)
  }

  claim every suffix: Host {
    if suffixes.has(Str(suffix)) and host != suffix and host.is_within(suffix) {
      result.size > Str(suffix).size
    }
  }

  claim result == site_from(Str(host), suffixes)
  claim never panics
  claim terminates

  var site = Str(host)
  while site.cut('.').1 is some(parent) and parent.has('.') and not suffixes.has(parent) {
    invariant site_from(site, suffixes) == site_from(Str(host), suffixes)

    site = parent
  }

  site
}

// Whether the row's page or any of its scripts is in the site.
pub fn is_in_site(row: Row, site: Str, suffixes: Suffixes) -> Bool {
  // The first test is just for speed.
  row.any_host(host => Str(host).ends_with(site) and site_of(host, suffixes) == site)
}

spec fn counts_for(row: Row, site: Str, suffixes: Suffixes) -> Bool {
  site_of(row.page, suffixes) == site
    or any script in row.scripts { site_of(script, suffixes) == site }
}

// Sizes count every release, so a site isn't made small by enrolling for one that's hardly used
// yet.
pub spec fn true_size(site: Str, rows: [Row], suffixes: Suffixes) -> Int {
  rows.sum(row => if counts_for(row, site, suffixes) { row.used + row.throttled } else { 0 })
}

pub spec fn site_size(host: Host, rows: [Row], suffixes: Suffixes) -> Int {
  opaque
  true_size(site_of(host, suffixes), rows, suffixes)
}

// A site's loads on its busiest day, scaled to the window's largest sample. `peak` is that day's
// position in the window, which is newest first.
pub data SiteSize { loads: Loads = 0, peak: Size = 0 }

spec fn most_page_loads(window: [DaySample]) -> Int {
  claim every day in window { day.sample.page_loads <= result }
  claim window.is_empty() or any day in window { day.sample.page_loads == result }

  last = window.last() else return 0
  max(most_page_loads(window[..window.size - 1]), last.sample.page_loads)
}

// One day's count, on the scale of the window's largest sample. So no count is scaled down, which
// could round two sites to one size.
spec fn scaled(loads: Int, window: [DaySample], at: Int) -> Int {
  opaque
  day = window.get(at) else return 0
  (loads * most_page_loads(window)).ceil_div(day.sample.page_loads)
}

// Of two days with the same count, the later one is the peak.
spec fn is_ahead_of(size: SiteSize, at: Int, loads: Int) -> Bool {
  size.loads > loads or (size.loads == loads and size.peak <= at)
}

pub spec fn is_size_in(
  size: SiteSize,
  host: Host,
  window: [DaySample],
  suffixes: Suffixes,
) -> Bool {
  size.peak < window.size
    and size.loads
      == scaled(site_size(host, window[size.peak].sample.rows, suffixes), window, size.peak)
    and every at in 0..window.size {
      is_ahead_of(size, at, scaled(site_size(host, window[at].sample.rows, suffixes), window, at))
    }
}

// Of two sites that peak on the same day, the one with fewer loads has the smaller size, however
// small any sample is.
pub proof fn sizes_tell_sites_apart(
  window: [DaySample],
  suffixes: Suffixes,
  one: Host,
  one_size: SiteSize,
  other: Host,
  other_size: SiteSize,
) {
  require is_size_in(one_size, one, window, suffixes)
  require is_size_in(other_size, other, window, suffixes)
  require one_size.peak == other_size.peak

  spec rows = window[one_size.peak].sample.rows
  claim if site_size(one, rows, suffixes) < site_size(other, rows, suffixes) {
    one_size.loads < other_size.loads
  }
}

// The size of each scope's site.
pub fn sizes_in(window: [DaySample], scopes: [Scope], suffixes: Suffixes) -> Map<Scope, SiteSize> {
  require not window.is_empty()
  claim every one in scopes {
    result.get(one) is some(size) and is_size_in(size, one.host, window, suffixes)
  }

  // A sample may name millions of other sites, so those aren't counted.
  sites = scopes.map(one => site_of(one.host, suffixes))
  counts = window.map(day => count_loads(day.sample.value, sites, suffixes))
  var sizes = Map<Scope, SiteSize>()
  for i, one in scopes {
    loads = counts.map(by_site => by_site[sites[i]])
    prove every at in 0..window.size {
      loads[at] == site_size(one.host, window[at].sample.rows, suffixes)
    }

    sizes[one] = busiest(window, loads)
  }

  sizes
}

// `loads` has a site's count on each day of the window.
fn busiest(window: [DaySample], loads: [Loads]) -> SiteSize {
  require loads.size == window.size > 0
  claim result.peak < window.size
    and result.loads == scaled(loads[result.peak], window, result.peak)
  claim every at in 0..window.size { is_ahead_of(result, at, scaled(loads[at], window, at)) }

  scale = window.map(day => day.sample.page_loads).max() else panic("the window has a day")
  var size = SiteSize {}
  for at, day in window {
    invariant if at == 0 {
      size == SiteSize {}
    } else {
      size.peak < at and size.loads == scaled(loads[size.peak], window, size.peak)
    }

    invariant every other in 0..at {
      is_ahead_of(size, other, scaled(loads[other], window, other))
    }

    on_day = loads[at].mul_div(scale, day.sample.page_loads, :ceiling)
      else panic("a site has no more loads than its sample")
    if on_day > size.loads { size = SiteSize { loads: on_day, peak: at } }
  }

  size
}

fn count_loads(sample: Sample, sites: [Str], suffixes: Suffixes) -> Map<Str, Loads> {
  claim every site in sites {
    result.get(site) is some(count) and count == true_size(site, sample.rows, suffixes)
  }

  var counts: Map<Str, Loads> = Map.of(sites, site => (site, 0))
  for at, row in sample.rows {
    invariant every site, count in counts { count == true_size(site, sample.rows[..at], suffixes) }

    add_to_each(edit counts, sites_of(row, suffixes), row.asked())
  }

  counts
}

fn sites_of(row: Row, suffixes: Suffixes) -> Set<Str> {
  claim every site: Text { result.has(site) == counts_for(row, site, suffixes) }

  var sites = Set<Str>()
  sites.add(site_of(row.page, suffixes))
  for script in row.scripts { sites.add(site_of(script, suffixes)) }
  sites
}

fn add_to_each(edit sizes: Map<Str, Loads>, sites: Set<Str>, loads: Int) {
  claim every site: Text { sizes.has(site) == (old sizes).has(site) }
  claim every site, size in sizes {
    size == (old sizes)[site] + if sites.has(site) { loads } else { 0 }
  }

  for site in sites {
    invariant every other: Text { sizes.has(other) == (old sizes).has(other) }
    invariant every other, size in sizes {
      size == (old sizes)[other] + if sites.has(other) and not _rest.has(other) { loads } else { 0 }
    }

    if edit sizes.get(site) is some(size) { size += loads }
  }
}
