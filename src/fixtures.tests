// Short ways to write the values that tests need.
import ./enrollment { Ending, Enrollment }
import ./host { Host }
import ./releases { Release, Span }
import ./scope { Kind, Scope }
import ./trial { Trial }

pub fn host_named(name: Str) -> Host { Host.read(name) else panic("that isn't a host name") }

pub fn scope_of(kind: Kind, name: Str) -> Scope { Scope { kind, host: host_named(name) } }

pub fn span_of(first: Release, last: Release) -> Span { Span { first, last } }

pub fn portals() -> Trial {
  Trial { description: "", span: span_of(120, 130), term: 4, ceiling: 5000 }
}

pub fn enrolled(owner: Str, kind: Kind, name: Str) -> Enrollment {
  Enrollment { owner, feature: "portals", scope: scope_of(kind, name), span: span_of(120, 123) }
}

pub fn withdrawn(row: Enrollment) -> Enrollment {
  Enrollment { ..row, ending: Ending { cause: :withdrawn, at: Moment.epoch() } }
}
