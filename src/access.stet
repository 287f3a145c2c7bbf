// Who may reach an enrollment. Someone else's gets 404, as if it didn't exist.
import error
import ./enrollment { Enrollment }
import ./state { State }

pub fn own_enrollment(state: State, user_id: Str, id: Str) -> Enrollment {
  claim succeeds == (state.enrollments.row(id) is some(row) and row.owner == user_id)
  claim if succeeds {
    result.owner == user_id and state.enrollments.row(id) == result
  }

  found = error.found(state.enrollments.get(id))
  if found.owner != user_id { fail error.not_found() }
  found
}
