// Who may reach an enrollment. Someone else's gets 404, as if it didn't exist.
import error
import ./enrollment { Enrollment }
import ./state { State }

pub fn own_enrollment(state: State, user_id: Str, id: Str) -> Enrollment {
  claim if succeeds { result.owner == user_id }

  found = error.found(state.enrollments.get(id))
  if found.owner != user_id { fail error.not_found() }
  found
}
