// What a site owes for more releases, whatever requests are made. `State.rules` has each change
// prove these, so a route that gives releases away isn't proved. None of it runs.
import ./enrollment { Enrollment }
import ./host { Host }
import ./site { grouping_ignores_order, site_of, Suffixes }
import ./state { are_names_in, State, SuffixTable }

pub spec fn share_a_site(one: Host, other: Host, suffixes: SuffixTable) -> Bool {
  opaque
  every names: Suffixes {
    if are_names_in(suffixes, names) { site_of(one, names) == site_of(other, names) }
  }
}

// Whether they're one account's, in one trial and one site. Either may have ended.
pub spec fn are_siblings(state: State, one: Enrollment, other: Enrollment) -> Bool {
  (one.owner, one.feature) == (other.owner, other.feature)
    and share_a_site(one.scope.host, other.scope.host, state.suffixes)
}

// Whether the account that's making `new` already holds this release for its site.
spec fn holds(state: State, new: Enrollment, release: Int) -> Bool {
  any id: Text {
    state.enrollments.row(id) is some(row)
      and are_siblings(state, row, new)
      and row.span.first <= release <= row.span.last
  }
}

// It isn't the account's first enrollment in the site, and has a release that it doesn't hold.
pub spec fn is_extension(state: State, new: Enrollment) -> Bool {
  (any id: Text {
    state.enrollments.row(id) is some(row) and are_siblings(state, row, new)
  })
    and any release: Int {
      new.span.first <= release <= new.span.last and not holds(state, new, release)
    }
}

// Whether there's feedback on the enrollment's current term that can still serve.
pub spec fn has_unused_feedback(state: State, id: Str, row: Enrollment) -> Bool {
  state.feedback.row((row.feature, id, row.span.last)) is some(given) and not given.is_used
}

pub spec fn is_within_reach(state: State, new: Enrollment) -> Bool {
  state.trials.row(new.feature) is some(trial)
    and new.span.last <= state.current_release + trial.term
}

spec fn uses_feedback_for(new: Enrollment, before: State, after: State) -> Bool {
  any id: Text {
    before.enrollments.row(id) is some(row)
      and are_siblings(before, row, new)
      and has_unused_feedback(before, id, row)
      and not has_unused_feedback(after, id, row)
  }
}

// A change that adds an enrollment touches no other. So the feedback that it uses up can't also
// serve a renewal or a second extension in that change.
pub spec fn extends_on_feedback(before: State, after: State) -> Bool {
  every id: Text {
    if before.enrollments.row(id) is none and after.enrollments.row(id) is some(new) {
      after.enrollments.differs_only_at(before.enrollments, id)
        and (not is_extension(before, new)
          or (is_within_reach(before, new) and uses_feedback_for(new, before, after)))
    }
  }
}

// Nobody can lose an enrollment that owes feedback, except by losing them all.
pub spec fn forgets_only_whole_accounts(before: State, after: State) -> Bool {
  every id: Text {
    every other: Text {
      if before.enrollments.row(id) is some(gone) and after.enrollments.row(id) is none {
        after.enrollments.row(other)?.owner != gone.owner
      }
    }
  }
}

pub proof fn names_settle_sites(suffixes: SuffixTable, names: Suffixes) {
  require are_names_in(suffixes, names)
  claim every one: Host {
    every other: Host {
      share_a_site(one, other, suffixes) == (site_of(one, names) == site_of(other, names))
    }
  } by {
    prove every others: Suffixes {
      if are_names_in(suffixes, others) {
        site_of(one, others) == site_of(one, names)
          and site_of(other, others) == site_of(other, names)
      }
    } by {
      grouping_ignores_order(names, others)
    }
  }
}
