// One owner's use of a trial, for one scope and a span of releases.
import time
import ./coverage { Grant }
import ./releases { first_gap, is_in_any, Release, Span }
import ./sample { Row }
import ./scope { Scope }
import ./trial { Feature, Trial }

pub data Enrollment {
  owner: Text,
  feature: Feature,
  scope: Scope,
  span: Span,
  ending: Ending? = none,
}

// An enrollment that has been ended stays that way. One that has only expired has no Ending.
pub data Ending { cause: EndCause, at: Moment }

// Its owner withdraws it, and the team revokes it.
pub type EndCause = withdrawn | revoked

pub fn Enrollment.is_live(self) -> Bool { @ending is none }

pub spec fn Enrollment.is_live_in(self, feature: Str) -> Bool {
  @feature == feature and @ending is none
}

pub fn Enrollment.ended_before(self, day: time.Date) -> Bool {
  @ending is some(ending) and time.date(ending.at) < day
}

pub fn Enrollment.end(edit self, ending: Ending) {
  if @is_live() { @ending = ending }
}

// Why an owner can't have what they asked for.
pub type Refusal =
  | trial_over
  | bad_span
  | span_too_long
  | shared_suffix
  | already_enrolled
  | over_quota
  | trial_full
  | ended
  | at_last_release
  | too_early
  | feedback_needed
  | overlap_needs_feedback

// The span of a new enrollment. An end that isn't given is as early, or as late, as it can be. But
// if it starts in the spans that its owner has `held` for the site, it ends where those do, so that
// it needs no feedback.
pub fn first_span(
  trial: Trial,
  current: Release,
  first: Release?,
  last: Release?,
  held: [Span] = [],
) -> Span {
  claim if succeeds {
    trial.span.first <= result.first and current <= result.last <= trial.span.last
  }

  claim if succeeds { result.last - result.first < trial.term }
  claim if first is none and last is none { succeeds == (current <= trial.span.last) }
  claim if succeeds and last is none {
    spec is_longest = result.last == min(result.first + trial.term - 1, trial.span.last)
    if is_in_any(held, result.first) {
      (every release in result.first..=result.last { is_in_any(held, release) })
        and (is_longest or not is_in_any(held, result.last + 1))
    } else {
      is_longest
    }
  }

  if current > trial.span.last { fail Refusal.trial_over }
  start = first else max(current, trial.span.first)
  (latest, gap) = (min(start + trial.term - 1, trial.span.last), first_gap(held, start))
  end = last else if gap > start { min(gap - 1, latest) } else { latest }
  span = Span.between(start, end) else fail Refusal.bad_span
  if not trial.span.contains(span) or end < current { fail Refusal.bad_span }
  if end - start >= trial.term { fail Refusal.span_too_long }
  span
}

// The releases that it's good for, which are fewer than its own if the team has cut the trial
// short.
pub fn Enrollment.span_in(self, trial: Trial) -> Span? {
  Span.between(@span.first, min(@span.last, trial.span.last))
}

// Whether a sample's row is of its pages or scripts, in a release that both it and its trial have.
pub spec fn Enrollment.covers(self, trial: Trial, row: Row) -> Bool {
  @scope.covers(row.page, row.scripts)
    and @span.first <= row.release <= @span.last
    and row.release <= trial.span.last
}

pub fn Enrollment.grant_in(self, trial: Trial) -> Grant? {
  Grant { scope: @scope, span: try @span_in(trial) }
}

pub type Status = upcoming | active | expired | withdrawn | revoked

pub fn Enrollment.status(self, trial: Trial, current: Release) -> Status {
  match @ending?.cause {
    some(:withdrawn) => return :withdrawn
    some(:revoked) => return :revoked
    none => {}
  }

  span = @span_in(trial) else return :expired
  if current < span.first { :upcoming } else if current <= span.last { :active } else { :expired }
}
