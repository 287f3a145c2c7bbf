// Goes through the enrollments of one trial.
import ./coverage { Grant }
import ./enrollment { Enrollment }
import ./state { State }
import ./trial { Trial }

pub fn grants(
  state: State,
  feature: Str,
  trial: Trial,
  counts: fn(Enrollment) -> Bool,
) -> List<Grant> {
  claim every id: Text {
    if state.enrollments.row(id) is some(enrollment)
        and enrollment.feature == feature
        and counts(enrollment)
        and enrollment.grant_in(trial) is some(grant) {
      result.has(grant)
    }
  }

  claim every grant in result {
    any id: Text {
      state.enrollments.row(id) is some(enrollment)
        and enrollment.feature == feature
        and counts(enrollment)
        and enrollment.grant_in(trial) == grant
    }
  }

  from_each(state, feature, it => if counts(it) { it.grant_in(trial) } else { none })
}

// Like `filter_map` on a trial's enrollments, without first copying them all.
pub fn from_each<T: Owned>(state: State, feature: Str, pick: fn(Enrollment) -> T?) -> List<T> {
  ids = state.enrollments.all_with_key(it => it.feature, feature).keys()
  ids.filter_map(id => pick(state.enrollments.get(id) else panic("the index has only ids of rows")))
}
