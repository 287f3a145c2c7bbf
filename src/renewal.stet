// Renewal, and the feedback that it depends on.
import unicode
import ./enrollment { Enrollment, Refusal }
import ./host { Host }
import ./releases { Release, Span }
import ./scope { Scope }
import ./trial { Trial }

pub type FeedbackText = Text
  where it.size <= 10_000 and not unicode.trim(it).is_empty(),
    "must be 1 to 10,000 bytes, and not blank"

pub data Feedback { text: FeedbackText, given_at: Moment }

// A renewal reaches one term past the current release. Counting from there, and not from the old
// span's end, means that renewals can't be stacked up in advance.
pub fn renewed_span(trial: Trial, current: Release, row: Enrollment, has_feedback: Bool) -> Span {
  claim if succeeds { has_feedback and result.last <= trial.span.last }
  claim if succeeds {
    result.first == row.span.first and result.last > row.span.last
  }

  claim if succeeds { result.last == min(current + trial.term, trial.span.last) }

  // Whoever has given feedback and is running out can renew, while the trial has more to give.
  claim if has_feedback and row.is_live() and row.span.last <= current < trial.span.last {
    succeeds
  }

  if not row.is_live() { fail Refusal.ended }
  if current > trial.span.last { fail Refusal.trial_over }
  if row.span.last >= trial.span.last { fail Refusal.at_last_release }
  if not has_feedback { fail Refusal.feedback_needed }
  last = min(current + trial.term, trial.span.last)
  if last <= row.span.last { fail Refusal.too_early }
  Span { first: row.span.first, last }
}

pub spec fn share_a_host(a: Scope, b: Scope) -> Bool {
  any name: Host { a.covers(name, [name]) and b.covers(name, [name]) }
}

// Whether `new` would give more releases to a site that `earlier` took in. An owner could otherwise
// skip feedback by enrolling a host, then its domain, then its scripts.
pub fn amounts_to_renewal(earlier: Enrollment, new: Enrollment) -> Bool {
  claim result
    == (share_a_host(earlier.scope, new.scope)
      and (new.span.first < earlier.span.first or earlier.span.last < new.span.last))

  overlaps = earlier.scope.includes(new.scope.host) or new.scope.includes(earlier.scope.host)
  overlaps and not earlier.span.contains(new.span)
}
