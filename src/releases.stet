// Browser releases, which are known by their major version.

pub type Release = Int where 1 <= it <= 1_000_000

// Both ends are included.
pub data Span { first: Release, last: Release } where first <= last

// Returns none if there's no release from `first` through `last`.
pub fn Span.between(first: Release, last: Release) -> Span? {
  if first <= last { Span { first, last } } else { none }
}

pub fn Span.has(self, release: Release) -> Bool { @first <= release <= @last }

pub fn Span.contains(self, other: Span) -> Bool { @first <= other.first and other.last <= @last }
