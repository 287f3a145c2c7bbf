// A trial: the team's offer of one experimental feature.
import ./releases { Span }

const feature_characters = ascii_set_where(c => c is 'a'..='z' | '0'..='9' | '-')

pub type Feature = Text
  where 1 <= it.size <= 100 and it.bytes.all(c => feature_characters.has(c)),
    "must be 1 to 100 lower-case letters, digits or hyphens"

// The most that a feature should be used, in millionths of all page loads.
pub type Ceiling = Int where 1 <= it <= 1_000_000

// How many releases an enrollment may last before it has to be renewed.
pub type Term = Int where 1 <= it <= 1_000_000

pub type Description = Text where it.size <= 4_000

// How many calendar days of samples the throttle goes by.
pub const week = 7
pub type WindowDays = Int where 1 <= it <= week

pub data Trial {
  description: Description,
  span: Span,
  term: Term,
  ceiling: Ceiling,
  window: WindowDays = 1,
}
