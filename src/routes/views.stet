// What an owner is shown of enrollments, and the proof that it's only their own.
import error
import json { Json }
import ./paging { Page, Paging }
import ../access
import ../enrollment { Enrollment, Status }
import ../host { Host }
import ../releases { Release }
import ../renewal { Feedback }
import ../scope { Kind }
import ../site_sizes
import ../state { State }
import ../throttle_rules { stored_rate_spec }

pub data EnrollmentView {
  id: Text,
  feature: Text,
  kind: Kind,
  host: Host,
  first_release: Release,
  last_release: Release,
  status: Status,
  has_feedback: Bool,
  rate_ppm: Int,

  // Only the team is shown this, though a throttled site's rate can give it away (NOTES.md).
  sampled_loads: Int? = none,

  // The account's id. Only the team is shown it.
  owner: Text? = none,
}

pub EnrollmentView is Json

pub fn view(state: State, id: Str, row: Enrollment) -> EnrollmentView {
  claim result.rate_ppm
    == if row.ending is none { stored_rate_spec(state, row.feature, id) } else { 0 }
  claim result.owner is none

  trial = state.trial_of(row.feature)
  EnrollmentView {
    id,
    feature: row.feature,
    kind: row.scope.kind,
    host: row.scope.host,
    first_release: row.span.first,
    last_release: min(row.span.last, trial.span.last),
    status: row.status(trial, state.current_release),
    has_feedback: state.has_feedback(id, row),
    rate_ppm: if row.is_live() { site_sizes.stored_rate(state, row.feature, id) } else { 0 },
  }
}

pub fn own_view(state: State, user_id: Str, id: Str) -> EnrollmentView {
  claim succeeds == (state.enrollments.row(id)?.owner == user_id)
  claim if succeeds {
    result.id == id and result.sampled_loads is none and result.owner is none
  }

  view(state, id, access.own_enrollment(state, user_id, id))
}

pub fn own_page(state: State, user_id: Str, wanted: Paging) -> Page<EnrollmentView> {
  claim if succeeds {
    every item in result.items {
      state.enrollments.row(item.id)?.owner == user_id
        and item.sampled_loads is none
        and item.owner is none
    }
  }

  // A proof doesn't know which rows an index puts on a page, so each one's owner is checked.
  rows = state.enrollments.all_by(it => it.owner_and_feature).under(user_id)
  ids = rows.page<Text>(wanted.from, wanted.limit, (id, _) => id)
  Page { items: ids.items.map(id => own_view(state, user_id, id)), next: ids.next }
}

type Outcome = shown(EnrollmentView) | refused(error.Error)

fn outcome_of(state: State, user_id: Str, id: Str) -> Outcome {
  :shown(own_view(state, user_id, id) catch refusal { return :refused(refusal) })
}

// Adding, changing or removing someone else's enrollment, or its feedback, makes no difference to
// what an owner is shown or refused for any id. Nothing calls this: it's here to be proved.
// - It leaves the throttle as it is. A new one may change the owner's rate.
pub fn others_make_no_difference(
  edit state: State,
  user_id: Str,
  asked_id: Str,
  other_id: Str,
  other: Enrollment?,
  term: (Text, Int),
  feedback: Feedback?,
) -> ProofOnly<Bool> fails nothing {
  claim result

  if state.enrollments.get(other_id) is some(row) and row.owner == user_id {
    return proof_only(true)
  }

  if other is some(row) and row.owner == user_id { return proof_only(true) }

  before = outcome_of(state, user_id, asked_id)
  if other is some(row) {
    state.enrollments.put(other_id, row)
  } else {
    state.enrollments.remove(other_id)
  }

  key = (term.0, Text(other_id), term.1)
  if feedback is some(given) { state.feedback.put(key, given) } else { state.feedback.remove(key) }
  after = outcome_of(state, user_id, asked_id)
  proof_only(identical(before, after))
}
