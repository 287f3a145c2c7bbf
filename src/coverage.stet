// Which loads of a sample the enrollments cover.
import ./releases { Release, Span }
import ./sample { Row, Sample }
import ./scope { Scope }

// What one enrollment allows.
pub data Grant { scope: Scope, span: Span }

pub spec fn Grant.covers(self, row: Row) -> Bool {
  @scope.covers(row.page, row.scripts) and @span.first <= row.release <= @span.last
}

// A trial's grants, indexed so that the work for a row doesn't grow with their number.
pub type Coverage {
  scopes: Map<Text, List<Scope>> = Map(),  // by their host's name
  spans: Map<Scope, List<Span>> = Map(),
}

pub fn Coverage.new(grants: [Grant]) -> Coverage {
  var index = Coverage {}
  for grant in grants {
    index.scopes.get_or_insert(Text(grant.scope.host), []).push_unique(grant.scope)
    index.spans.get_or_insert(grant.scope, []).push_unique(grant.span)
  }

  index
}

// The enrolled scopes that cover a row's page or scripts, for whichever releases.
pub fn Coverage.scopes_of(self, row: Row) -> Set<Scope> {
  var found = Set<Scope>()
  for name in row.page.enclosing_names() + row.scripts.map(script => Text(script)) {
    candidates = @scopes.get(name) else continue
    for candidate in candidates {
      if candidate.covers(row.page, row.scripts) { found.add(candidate) }
    }
  }

  found
}

pub fn Coverage.allows(self, enrolled: Scope, release: Release) -> Bool {
  @spans.get(enrolled) is some(spans) and spans.any(span => span.has(release))
}

fn Coverage.covers(self, row: Row) -> Bool {
  @scopes_of(row).any(enrolled => @allows(enrolled, row.release))
}

// `used` and `throttled` count the loads that some enrollment covered. `uncovered` counts the
// others that asked for the feature.
pub data Usage { page_loads: Int, used: Int = 0, throttled: Int = 0, uncovered: Int = 0 }

pub fn measure(sample: Sample, grants: [Grant]) -> Usage {
  index = Coverage(grants)
  var usage = Usage { page_loads: sample.page_loads }
  for row in sample.rows {
    if index.covers(row) {
      usage.used += row.used
      usage.throttled += row.throttled
    } else {
      usage.uncovered += row.asked()
    }
  }

  usage
}
