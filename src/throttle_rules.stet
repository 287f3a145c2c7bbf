// What has to be true of the stored sizes and throttles, whatever requests are made. `State.rules`
// has each change prove that it keeps this true, so a route that should choose a throttle again,
// and doesn't, isn't proved. None of it runs.
part proofs/throttle_rules

import ./coverage { Grant }
import ./enrollment { Enrollment }
import ./host { Host }
import ./sample { DaySample, Row }
import ./scope { Scope }
import ./site { daily_counts_ignore_order, is_size_in, SiteSize, Suffixes }
import ./state { are_names_in, State, SuffixTable }
import ./throttle { Allowance, best_rate, loads_let_through, rate_for, unlimited }
import ./trial { Trial }
import ./window { is_sampled, window_of }

pub spec fn is_sound(state: State) -> Bool {
  is_well_formed(state) and every feature: Text {
    has_true_sizes(state, feature, state.suffixes) and is_chosen(state, feature)
  }
}

spec fn is_well_formed(state: State) -> Bool {
  (every id: Text {
    if state.enrollments.row(id) is some(enrollment) and enrollment.ending is none {
      Str(enrollment.scope.host).has('.')
    }
  })
    and every feature: Text {
      state.throttles.row(feature)?.day == state.samples.row(feature)?.day
        and (state.samples.row(feature) is none or state.trials.row(feature) is not none)
    }
}

pub proof fn new_state_is_sound() { claim is_sound(State {}) }

// The size that's stored for each live enrollment is its site's, in the trial's window.
pub spec fn has_true_sizes(state: State, feature: Str, suffixes: SuffixTable) -> Bool {
  every id: Text {
    if state.enrollments.row(id) is some(enrollment)
        and enrollment.is_live_in(feature)
        and state.samples.row(feature) is not none {
      is_site_size(
        stored_size_spec(state, feature, id),
        enrollment.scope.host,
        window_of(state, feature),
        suffixes,
      )
    }
  }
}

pub spec fn is_site_size(
  size: SiteSize,
  host: Host,
  window: [DaySample],
  suffixes: SuffixTable,
) -> Bool {
  opaque
  every names: Suffixes {
    if are_names_in(suffixes, names) { is_size_in(size, host, window, names) }
  }
}

// How claims read the tables. `stored_size` and `stored_rate` in site_sizes.stet are the code, and
// are proved to agree.
pub spec fn stored_size_spec(state: State, feature: Str, id: Str) -> SiteSize {
  state.site_sizes.row((feature, id)) else SiteSize {}
}

pub spec fn stored_allowance_spec(state: State, feature: Str) -> Allowance {
  state.throttles.row(feature)?.allowance else unlimited
}

pub spec fn stored_rate_spec(state: State, feature: Str, id: Str) -> Int {
  rate_for(stored_size_spec(state, feature, id).loads, stored_allowance_spec(state, feature))
}

// The brief's rule on small sites. However their owners divide their enrollments, no site has a
// lower rate than one that's as large. So all of a site's live enrollments have one rate.
pub proof fn small_sites_are_throttled_last(
  state: State,
  small_id: Text,
  large_id: Text,
  small_size: SiteSize,
  large_size: SiteSize,
  suffixes: Suffixes,
) {
  require is_sound(state) and are_names_in(state.suffixes, suffixes)
  claim if state.enrollments.row(small_id) is some(small)
      and state.enrollments.row(large_id) is some(large)
      and small.ending is none
      and large.is_live_in(small.feature)
      and (state.samples.row(small.feature) is none
        or (is_size_in(small_size, small.scope.host, window_of(state, small.feature), suffixes)
          and is_size_in(large_size, large.scope.host, window_of(state, small.feature), suffixes)
          and small_size.loads <= large_size.loads)) {
    stored_rate_spec(state, small.feature, small_id)
      >= stored_rate_spec(state, large.feature, large_id)
  }
}

// If any one day of the window came again, the loads that this allowance lets through would be
// within 80% of the ceiling.
pub spec fn fits_budget(state: State, feature: Str, allowance: Allowance) -> Bool {
  opaque
  trial = state.trials.row(feature) else return true
  every day in window_of(state, feature) {
    5 * predicted_use(state, feature, trial, day.sample.rows, allowance)
      <= 4 * trial.ceiling * day.sample.page_loads
  }
}

// In millionths of a page load. A page gets the best of its rates.
spec fn predicted_use(
  state: State,
  feature: Str,
  trial: Trial,
  rows: [Row],
  allowance: Allowance,
) -> Int {
  opaque
  rows.sum(row => {
    (row.used + row.throttled) * best_in(state, feature, trial, row, allowance)
  })
}

spec fn best_offer(
  state: State,
  entries: [(Text, Enrollment)],
  feature: Str,
  trial: Trial,
  row: Row,
  allowance: Allowance,
) -> Int {
  claim result >= 0
  claim every (id, enrollment) in entries {
    offer(state, id, enrollment, feature, trial, row, allowance) <= result
  }

  claim result == 0 or any (id, enrollment) in entries {
    offer(state, id, enrollment, feature, trial, row, allowance) == result
  }

  (last_id, last) = entries.last() else return 0
  max(
    offer(state, last_id, last, feature, trial, row, allowance),
    best_offer(state, entries[..entries.size - 1], feature, trial, row, allowance),
  )
}

// The rate that one enrollment gives to a row's loads.
spec fn offer(
  state: State,
  id: Str,
  enrollment: Enrollment,
  feature: Str,
  trial: Trial,
  row: Row,
  allowance: Allowance,
) -> Int {
  if enrollment.is_live_in(feature) and enrollment.covers(trial, row) {
    rate_for(stored_size_spec(state, feature, id).loads, allowance)
  } else {
    0
  }
}

// Any higher allowance than the stored one would pass the budget.
pub spec fn wastes_nothing(state: State, feature: Str) -> Bool {
  every higher: Allowance {
    if higher > stored_allowance_spec(state, feature) { not fits_budget(state, feature, higher) }
  }
}

spec fn has_same_terms(before: State, after: State, feature: Str) -> Bool {
  identical(window_of(after, feature), window_of(before, feature))
    and after.throttles.row(feature) == before.throttles.row(feature)
    and (after.samples.row(feature) is none
      or identical(after.trials.row(feature), before.trials.row(feature)))
}

// The throttle is just what the window calls for.
pub spec fn is_chosen(state: State, feature: Str) -> Bool {
  state.throttles.row(feature)?.day == state.samples.row(feature)?.day
    and fits_budget(state, feature, stored_allowance_spec(state, feature))
    and wastes_nothing(state, feature)
}

// The same live enrollments cover each sampled load, at the same sizes.
pub spec fn has_same_use(before: State, after: State, feature: Str) -> Bool {
  has_same_terms(before, after, feature)
    and keeps_use_of(before, after, feature)
    and keeps_use_of(after, before, feature)
}

spec fn keeps_use_of(one: State, other: State, feature: Str) -> Bool {
  every id: Text {
    if one.enrollments.row(id) is some(enrollment)
        and enrollment.is_live_in(feature)
        and one.trials.row(feature) is some(trial) {
      every row: Row {
        if is_sampled(row, window_of(one, feature)) and enrollment.covers(trial, row) {
          other.enrollments.row(id) is some(kept)
            and kept.is_live_in(feature)
            and kept.covers(trial, row)
            and stored_size_spec(other, feature, id) == stored_size_spec(one, feature, id)
        }
      }
    }
  }
}

// What each change has to show. `is_sound` follows from it.
pub spec fn chooses_where_needed(before: State, after: State) -> Bool {
  is_well_formed(after) and every feature: Text {
    has_true_sizes(after, feature, after.suffixes)
      and (has_same_use(before, after, feature) or is_chosen(after, feature))
  }
}

// The next three say which sizes and throttles a function leaves as they were.
pub spec fn only_throttles_differ(after: State, before: State) -> Bool {
  identical(after, State { ..before, site_sizes: after.site_sizes, throttles: after.throttles })
}

pub spec fn leaves_alone(feature: Str, after: State, before: State) -> Bool {
  after.throttles.row(feature) == before.throttles.row(feature) and every id: Text {
    stored_size_spec(after, feature, id) == stored_size_spec(before, feature, id)
  }
}

pub spec fn only_changes(feature: Str, after: State, before: State) -> Bool {
  every other: Text { other == feature or leaves_alone(other, after, before) }
}
