// What a site owner is told when they're refused.
import error
import ../enrollment { Refusal }

pub fn to_error(refusal: Refusal) -> error.Error {
  code: error.Sentence = "{refusal}"
  match refusal {
    :trial_over => error.conflict("the trial is over", code)
    :bad_span => error.bad_request("the span is backward, outside the trial or already past", code)
    :span_too_long => error.bad_request("the span is longer than the trial's term", code)
    :shared_suffix => error.conflict("that would cover a shared hosting suffix", code)
    :already_enrolled => error.conflict("you have enrolled that already", code)
    :over_quota => error.conflict("you have too many enrollments in this trial", code)
    :trial_full => error.conflict("the trial has no room for more enrollments", code)
    :ended => error.conflict("the enrollment was withdrawn or revoked", code)
    :at_last_release => error.conflict("it already lasts to the trial's last release", code)
    :too_early => error.conflict("releases are given only up to a term past the current one", code)
    :feedback_needed => error.conflict("give feedback on this term before you renew", code)
    :overlap_needs_feedback =>
      error.conflict("give new feedback on one of your enrollments in that site first", code)
  }
}
