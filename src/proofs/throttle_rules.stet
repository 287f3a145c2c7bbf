// The lemmas that join the rules to the code, and carry a budget from one state to the next.
part of throttle_rules

pub proof fn names_settle_sizes(window: [DaySample], suffixes: SuffixTable, names: Suffixes) {
  require are_names_in(suffixes, names)
  claim every host: Host {
    every size: SiteSize {
      is_site_size(size, host, window, suffixes) == is_size_in(size, host, window, names)
    }
  } by {
    prove every others: Suffixes {
      if are_names_in(suffixes, others) {
        is_size_in(size, host, window, others) == is_size_in(size, host, window, names)
      }
    } by {
      daily_counts_ignore_order(host, window, names, others)
    }
  }
}

spec fn best_in(state: State, feature: Str, trial: Trial, row: Row, allowance: Allowance) -> Int {
  opaque

  claim result >= 0
  claim every id: Text {
    if state.enrollments.row(id) is some(enrollment) {
      offer(state, id, enrollment, feature, trial, row, allowance) <= result
    }
  }

  claim result == 0 or any id: Text {
    state.enrollments.row(id) is some(enrollment)
      and offer(state, id, enrollment, feature, trial, row, allowance) == result
  }

  best_offer(state, state.enrollments.entries(), feature, trial, row, allowance)
}

// The stored enrollments and sizes predict what `throttle.plan` did from its own.
pub proof fn predicts_as_planned(
  state: State,
  feature: Str,
  trial: Trial,
  window: [DaySample],
  grants: [Grant],
  sizes: Map<Scope, SiteSize>,
) {
  require is_planned_from(state, feature, trial, grants, sizes)
  claim every allowance: Allowance {
    every day in window {
      predicted_use(state, feature, trial, day.sample.rows, allowance)
        == day.sample.rows.sum(row => loads_let_through(row, grants, sizes, allowance))
    }
  } by {
    prove every row in day.sample.rows {
      (row.used + row.throttled) * best_in(state, feature, trial, row, allowance)
        == loads_let_through(row, grants, sizes, allowance)
    } by {
      offers_as_planned(state, feature, trial, row, allowance, grants, sizes)
    }
  }
}

pub spec fn is_planned_from(
  state: State,
  feature: Str,
  trial: Trial,
  grants: [Grant],
  sizes: Map<Scope, SiteSize>,
) -> Bool {
  (every id: Text {
    if state.enrollments.row(id) is some(enrollment) and enrollment.is_live_in(feature) {
      sizes.get(enrollment.scope) == stored_size_spec(state, feature, id)
        and if enrollment.grant_in(trial) is some(grant) { grants.has(grant) } else { true }
    }
  })
    and every grant in grants {
      any id: Text {
        state.enrollments.row(id) is some(enrollment)
          and enrollment.is_live_in(feature)
          and enrollment.grant_in(trial) == grant
      }
    }
}

proof fn offers_as_planned(
  state: State,
  feature: Str,
  trial: Trial,
  row: Row,
  allowance: Allowance,
  grants: [Grant],
  sizes: Map<Scope, SiteSize>,
) {
  require is_planned_from(state, feature, trial, grants, sizes)
  claim best_in(state, feature, trial, row, allowance) == best_rate(row, grants, sizes, allowance)
}

proof fn budget_carries_over(before: State, after: State, feature: Text, allowance: Allowance) {
  require has_same_use(before, after, feature)
  claim fits_budget(after, feature, allowance) == fits_budget(before, feature, allowance)

  if after.trials.row(feature) is some(trial) {
    prove every day in window_of(after, feature) {
      predicted_use(after, feature, trial, day.sample.rows, allowance)
        == predicted_use(before, feature, trial, day.sample.rows, allowance)
    } by {
      prove every row in day.sample.rows {
        best_in(after, feature, trial, row, allowance)
          == best_in(before, feature, trial, row, allowance)
      }
    }
  }
}

pub proof fn choices_carry_over(before: State, after: State) {
  claim every feature: Text {
    if has_same_use(before, after, feature) and is_chosen(before, feature) {
      is_chosen(after, feature)
    }
  } by {
    prove every allowance: Allowance {
      fits_budget(after, feature, allowance) == fits_budget(before, feature, allowance)
    } by {
      budget_carries_over(before, after, feature, allowance)
    }
  }
}

pub proof fn choosing_is_enough(before: State, after: State) {
  claim if is_sound(before) and chooses_where_needed(before, after) { is_sound(after) }

  choices_carry_over(before, after)
}
