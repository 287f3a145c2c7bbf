// Renewals and extensions, and the feedback that they depend on.
import unicode
import ./enrollment { Enrollment, Refusal }
import ./releases { first_gap, is_in_any, Release, Span }
import ./trial { Trial }

pub type FeedbackText = Text
  where it.size <= 10_000 and not unicode.trim(it).is_empty(),
    "must be 1 to 10,000 bytes, and not blank"

// `is_used` is set by an extension. A renewal needn't set it, since that starts another term.
pub data Feedback { text: FeedbackText, given_at: Moment, is_used: Bool = false }

// A renewal reaches one term past the current release. Counting from there, and not from the old
// span's end, means that renewals can't be stacked up in advance.
pub fn renewed_span(trial: Trial, current: Release, row: Enrollment, has_feedback: Bool) -> Span {
  claim if succeeds { has_feedback and result.last <= trial.span.last }
  claim if succeeds {
    result.first == row.span.first and result.last > row.span.last
  }

  claim if succeeds { result.last == min(current + trial.term, trial.span.last) }

  // Whoever has given feedback and is running out can renew, while the trial has more to give.
  claim if has_feedback and row.is_live() and row.span.last <= current < trial.span.last {
    succeeds
  }

  if not row.is_live() { fail Refusal.ended }
  if current > trial.span.last { fail Refusal.trial_over }
  if row.span.last >= trial.span.last { fail Refusal.at_last_release }
  if not has_feedback { fail Refusal.feedback_needed }
  last = min(current + trial.term, trial.span.last)
  if last <= row.span.last { fail Refusal.too_early }
  Span { first: row.span.first, last }
}

// Whether a new enrollment would add a release to the spans that its owner has `held` for the site.
// The first one in a site doesn't count.
pub fn extends(held: [Span], new: Span) -> Bool {
  claim result
    == (held.size > 0 and any release: Int {
      new.first <= release <= new.last and not is_in_any(held, release)
    })

  not held.is_empty() and first_gap(held, new.first) <= new.last
}
