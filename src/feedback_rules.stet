// What a site owes for more releases, whatever requests are made. `State.rules` has each change
// prove these, so a route that gives releases away isn't proved. None of it runs.
import ./enrollment { Enrollment }
import ./site { site_of, Suffixes }
import ./state { are_names_in, State }

// Whether they're one account's, in one trial and one site. Either may have ended.
pub spec fn are_siblings(one: Enrollment, other: Enrollment, suffixes: Suffixes) -> Bool {
  (one.owner, one.feature) == (other.owner, other.feature)
    and site_of(one.scope.host, suffixes) == site_of(other.scope.host, suffixes)
}

// Whether the account that's making `new` already holds this release for its site.
pub spec fn holds(state: State, new: Enrollment, release: Int, suffixes: Suffixes) -> Bool {
  any id: Text {
    state.enrollments.row(id) is some(row)
      and are_siblings(row, new, suffixes)
      and row.span.first <= release <= row.span.last
  }
}

// It isn't the account's first enrollment in the site, and has a release that it doesn't hold.
pub spec fn is_extension(state: State, new: Enrollment, suffixes: Suffixes) -> Bool {
  (any id: Text {
    state.enrollments.row(id) is some(row) and are_siblings(row, new, suffixes)
  })
    and any release: Int {
      new.span.first <= release <= new.span.last and not holds(state, new, release, suffixes)
    }
}

// Whether there's feedback on the enrollment's current term that can still serve.
pub spec fn has_unused_feedback(state: State, id: Str, row: Enrollment) -> Bool {
  state.feedback.row((row.feature, id, row.span.last)) is not none
}

// `new` is at most a term past the current release, and a sibling's feedback is used up for it.
pub spec fn is_earned(before: State, after: State, new: Enrollment, suffixes: Suffixes) -> Bool {
  before.trials.row(new.feature) is some(trial)
    and new.span.last <= before.current_release + trial.term
    and any id: Text {
      before.enrollments.row(id) is some(row)
        and are_siblings(row, new, suffixes)
        and has_unused_feedback(before, id, row)
        and not has_unused_feedback(after, id, row)
    }
}

// A change that adds an enrollment touches no other. So the feedback that it uses up can't also
// serve a renewal or a second extension in that change.
pub spec fn extends_on_feedback(before: State, after: State) -> Bool {
  every id: Text {
    if before.enrollments.row(id) is none and after.enrollments.row(id) is some(new) {
      after.enrollments.differs_only_at(before.enrollments, id) and every suffixes: Suffixes {
        if are_names_in(before.suffixes, suffixes) and is_extension(before, new, suffixes) {
          is_earned(before, after, new, suffixes)
        }
      }
    }
  }
}

// Nobody can lose an enrollment that owes feedback, except by losing them all.
pub spec fn forgets_only_whole_accounts(before: State, after: State) -> Bool {
  every id: Text {
    every other: Text {
      if before.enrollments.row(id) is some(gone) and after.enrollments.row(id) is none {
        after.enrollments.row(other)?.owner != gone.owner
      }
    }
  }
}
