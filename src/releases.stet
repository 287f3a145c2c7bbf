// Browser releases, which are known by their major version.

pub type Release = Int where 1 <= it <= 1_000_000

// Both ends are included.
pub data Span { first: Release, last: Release } where first <= last

// Returns none if there's no release from `first` through `last`.
pub fn Span.between(first: Release, last: Release) -> Span? {
  if first <= last { Span { first, last } } else { none }
}

pub fn Span.has(self, release: Release) -> Bool { @first <= release <= @last }

pub fn Span.contains(self, other: Span) -> Bool { @first <= other.first and other.last <= @last }

pub spec fn is_in_any(spans: [Span], release: Int) -> Bool {
  any span in spans { span.first <= release <= span.last }
}

// The first release, from `start` on, that none of the spans has.
pub fn first_gap(spans: [Span], start: Release) -> Int {
  claim result >= start and not is_in_any(spans, result)
  claim every release in start..result { is_in_any(spans, release) }

  var next: Int = start
  while spans.first_where(span => span.first <= next <= span.last) is some(span) {
    next = span.last + 1
  }

  next
}
