// Which loads of a sample the enrollments cover.
import ./releases { Release, Span }
import ./sample { Row, Sample }
import ./scope { Scope }

// What one enrollment allows.
pub data Grant { scope: Scope, span: Span }

pub spec fn Grant.covers(self, row: Row) -> Bool {
  @scope.covers(row.page, row.scripts) and @span.first <= row.release <= @span.last
}

// A trial's grants, indexed so that the work for a row doesn't grow with their number. It borrows
// their hosts, which can take 25 MB.
pub type Coverage {
  scopes: Map<Str, List<read Scope>> = Map(),  // by their host's name
  spans: Map<read Scope, List<Span>> = Map(),
}

pub spec fn Coverage.holds(self, grant: Grant) -> Bool {
  @spans.get(grant.scope) is some(spans) and spans.has(grant.span)
}

pub spec fn Coverage.lists(self, enrolled: Scope) -> Bool {
  @scopes.get(Str(enrolled.host)) is some(scopes) and scopes.has(enrolled)
}

pub fn Coverage.new(grants: [Grant]) -> Coverage {
  claim every grant: Grant { result.holds(grant) == grants.has(grant) }
  claim every grant in grants { result.lists(grant.scope) }

  var index = Coverage {}
  for grant in grants { index.add(grant) }

  index
}

fn Coverage.add(edit self, grant: Grant) {
  from grant

  claim every other: Grant { @holds(other) == (other == grant or (old self).holds(other)) }
  claim every other: Scope {
    @lists(other) == (other == grant.scope or (old self).lists(other))
  }

  @scopes.get_or_insert(Str(grant.scope.host), []).push_unique(grant.scope)
  @spans.get_or_insert(grant.scope, []).push_unique(grant.span)
}

// The enrolled scopes that cover a row's page or scripts, for whichever releases. One may come
// twice. Strangers can enroll a hundred over each row of a week's samples, so none is copied.
pub fn Coverage.scopes_of(self, row: Row) -> List<read Scope> {
  from self
  claim every enrolled in result { enrolled.covers(row.page, row.scripts) }
  claim every enrolled: Scope {
    if @lists(enrolled) and enrolled.covers(row.page, row.scripts) { result.has(enrolled) }
  }

  names = row.page.enclosing_names() + row.scripts.map(script => Str(script))
  @scopes_named(names).filter(candidate => candidate.covers(row.page, row.scripts))
}

fn Coverage.scopes_named(self, names: [Str]) -> List<read Scope> {
  from self
  claim every enrolled: Scope {
    if @lists(enrolled) and names.has(Str(enrolled.host)) { result.has(enrolled) }
  }

  var found = List<read Scope>()
  for name in names {
    scopes = @scopes.get(name) else continue
    for one in scopes { found.push(one) }
  }

  found
}

pub fn Coverage.allows(self, enrolled: Scope, release: Release) -> Bool {
  claim result == any span: Span {
    @holds(Grant { scope: enrolled, span }) and span.has(release)
  }

  @spans.get(enrolled) is some(spans) and spans.any(span => span.has(release))
}

fn Coverage.covers(self, row: Row) -> Bool {
  @scopes_of(row).any(enrolled => @allows(enrolled, row.release))
}

// `used` and `throttled` count the loads that some enrollment covered. `uncovered` counts the
// others that asked for the feature.
pub data Usage { page_loads: Int, used: Int = 0, throttled: Int = 0, uncovered: Int = 0 }

pub spec fn is_covered(row: Row, grants: [Grant]) -> Bool {
  any grant in grants { grant.covers(row) }
}

pub fn measure(sample: Sample, grants: [Grant]) -> Usage {
  // Each row is counted once if any grant covers it, however many do.
  claim result.used == sample.rows.sum(row => if is_covered(row, grants) { row.used } else { 0 })
  claim result.throttled
    == sample.rows.sum(row => if is_covered(row, grants) { row.throttled } else { 0 })

  // No load is lost or made up, so a share can't be over 100%.
  claim result.used + result.throttled + result.uncovered == sample.rows.sum(row => row.asked())
  claim result.used <= result.page_loads and result.page_loads == sample.page_loads

  index = Coverage(grants)
  var usage = Usage { page_loads: sample.page_loads }
  for at, row in sample.rows {
    // The proof needs only one of these, but they belong together.
    invariant usage.used
      == sample.rows[..at].sum(done => if is_covered(done, grants) { done.used } else { 0 })
    invariant usage.throttled
      == sample.rows[..at].sum(done => if is_covered(done, grants) { done.throttled } else { 0 })

    counts = index.covers(row)
    prove if is_covered(row, grants) { counts }
    prove if counts { is_covered(row, grants) }
    if counts {
      usage.used += row.used
      usage.throttled += row.throttled
    } else {
      usage.uncovered += row.asked()
    }
  }

  usage
}
