// Finds the trial or the enrollment that a request names, or refuses it with 404.
import error
import ./enrollment { Enrollment }
import ./state { State }
import ./trial { Trial }

pub fn known_trial(state: State, feature: Str) -> Trial {
  claim if succeeds { state.trials.row(feature) == result }

  error.found(state.trials.get(feature))
}

// Someone else's is refused as if it didn't exist.
pub fn own_enrollment(state: State, user_id: Str, id: Str) -> Enrollment {
  claim succeeds == (state.enrollments.row(id) is some(row) and row.owner == user_id)
  claim if succeeds {
    result.owner == user_id and state.enrollments.row(id) == result
  }

  found = error.found(state.enrollments.get(id))
  if found.owner != user_id { fail error.not_found() }
  found
}
