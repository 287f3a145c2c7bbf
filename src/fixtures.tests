// Short ways to write the values that tests need.
import time
import ./coverage { Grant }
import ./enrollment { Ending, Enrollment }
import ./host { Host }
import ./releases { Release, Span }
import ./sample { DaySample, Loads, million, Row, Sample, TotalLoads }
import ./scope { Kind, Scope }
import ./trial { Trial }

pub fn host_named(name: Str) -> Host { Host.read(name) else panic("that isn't a host name") }

pub fn scope_of(kind: Kind, name: Str) -> Scope { Scope { kind, host: host_named(name) } }

pub fn span_of(first: Release, last: Release) -> Span { Span { first, last } }

pub fn portals() -> Trial {
  Trial { description: "", span: span_of(120, 130), term: 4, ceiling: 5000 }
}

pub fn enrolled(owner: Str, kind: Kind, name: Str) -> Enrollment {
  Enrollment { owner, feature: "portals", scope: scope_of(kind, name), span: span_of(120, 123) }
}

pub fn withdrawn(row: Enrollment) -> Enrollment {
  Enrollment { ..row, ending: Ending { cause: :withdrawn, at: Moment.epoch() } }
}

pub fn grant_of(kind: Kind, name: Str) -> Grant {
  Grant { scope: scope_of(kind, name), span: span_of(120, 123) }
}

pub fn row_of(page: Str, used: Loads, scripts: [Str] = []) -> Row {
  Row { page: host_named(page), scripts: scripts.map(host_named), release: 120, used }
}

pub fn sample_on(day: time.DayNumber, rows: [Row], page_loads: TotalLoads = million) -> DaySample {
  DaySample { day: time.Date.from_day_number(day), sample: Frozen.of(Sample { page_loads, rows }) }
}

// Generated tests draw from a few sites and releases, so that grants and rows often overlap.
pub table Site | text: Str {
  apex         | "a.com"
  www          | "www.a.com"
  deep         | "x.www.a.com"
  lookalike    | "wwwa.com"
  other        | "b.org"
}

pub type FewReleases = Int where 120 <= it <= 122
pub data AnyGrant { kind: Kind, site: Site, ends: (FewReleases, FewReleases) }
pub data AnyRow { page: Site, scripts: List<Site>, release: FewReleases, used: u16, throttled: u8 }

pub fn grants_from(drawn: [AnyGrant]) -> List<Grant> {
  drawn.map(one => {
    (a, b) = one.ends
    Grant { scope: scope_of(one.kind, one.site.text), span: span_of(min(a, b), max(a, b)) }
  })
}

pub fn sample_from(drawn: [AnyRow]) -> Sample {
  rows = drawn.map(one => Row {
    page: host_named(one.page.text),
    scripts: one.scripts.first_items(100).map(site => host_named(site.text)),
    release: one.release,
    used: one.used,
    throttled: one.throttled,
  })

  Sample { page_loads: 1 + rows.sum(row => row.asked()), rows }
}
