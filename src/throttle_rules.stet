// What has to be true of the stored sizes and throttles, whatever requests are made. `State.rules`
// has each change prove that it keeps this true, so a route that should choose a throttle again,
// and doesn't, isn't proved. None of it runs.
part proofs/throttle_rules

import ./coverage { Grant }
import ./enrollment { Enrollment }
import ./host { Host }
import ./sample { Loads, Row }
import ./scope { Scope }
import ./site { order_changes_no_size, site_size, Suffixes }
import ./state { are_names_in, State, SuffixTable }
import ./throttle { Allowance, best_rate, loads_let_through, rate_for, unlimited }
import ./trial { Trial }

pub spec fn is_sound(state: State) -> Bool {
  is_well_formed(state) and every feature: Text {
    has_true_sizes(state, feature, state.suffixes) and is_chosen(state, feature)
  }
}

spec fn is_well_formed(state: State) -> Bool {
  (every id: Text {
    if state.enrollments.row(id) is some(row) and row.ending is none {
      Str(row.scope.host).has('.')
    }
  })
    and every feature: Text {
      state.throttles.row(feature)?.day == state.samples.row(feature)?.day
        and (state.samples.row(feature) is none or state.trials.row(feature) is not none)
    }
}

pub proof fn new_state_is_sound() { claim is_sound(State {}) }

// The size that's stored for each live enrollment is its site's, in the latest sample.
pub spec fn has_true_sizes(state: State, feature: Str, suffixes: SuffixTable) -> Bool {
  every id: Text {
    if state.enrollments.row(id) is some(row)
        and row.is_live_in(feature)
        and state.samples.row(feature) is some(latest) {
      is_site_size(size_stored(state, row), row.scope.host, latest.sample.rows, suffixes)
    }
  }
}

pub spec fn size_stored(state: State, row: Enrollment) -> Loads {
  state.sizes.row((row.feature, row.scope.kind.name, row.scope.host)) else 0
}

pub spec fn is_site_size(size: Int, host: Host, rows: [Row], suffixes: SuffixTable) -> Bool {
  opaque
  every names: Suffixes {
    if are_names_in(suffixes, names) { size == site_size(host, rows, names) }
  }
}

pub spec fn allowance_stored(state: State, feature: Str) -> Allowance {
  state.throttles.row(feature)?.allowance else unlimited
}

pub spec fn rate_stored(state: State, row: Enrollment) -> Int {
  rate_for(size_stored(state, row), allowance_stored(state, row.feature))
}

// However their owners divide their enrollments, no site has a lower rate than one that's as large.
// So all of a site's live enrollments have one rate.
pub proof fn small_sites_are_throttled_last(
  state: State,
  small_id: Text,
  large_id: Text,
  suffixes: Suffixes,
) {
  require is_sound(state) and are_names_in(state.suffixes, suffixes)
  claim if state.enrollments.row(small_id) is some(small)
      and state.enrollments.row(large_id) is some(large)
      and small.ending is none
      and large.is_live_in(small.feature)
      and site_size(small.scope.host, latest_rows(state, small.feature), suffixes)
        <= site_size(large.scope.host, latest_rows(state, small.feature), suffixes) {
    rate_stored(state, small) >= rate_stored(state, large)
  }
}

// If the latest sample's loads came again, those that this allowance lets through would be within
// 80% of the ceiling.
pub spec fn fits_budget(state: State, feature: Str, allowance: Allowance) -> Bool {
  if state.samples.row(feature) is some(latest) and state.trials.row(feature) is some(trial) {
    5 * predicted_use(state, feature, trial, latest.sample.rows, allowance)
      <= 4 * trial.ceiling * latest.sample.page_loads
  } else {
    true
  }
}

// In millionths of a page load. A page gets the best of its rates.
spec fn predicted_use(
  state: State,
  feature: Str,
  trial: Trial,
  rows: [Row],
  allowance: Allowance,
) -> Int {
  opaque
  rows.sum(loads => {
    (loads.used + loads.throttled) * best_in(state, feature, trial, loads, allowance)
  })
}

spec fn best_offer(
  state: State,
  entries: [(Text, Enrollment)],
  feature: Str,
  trial: Trial,
  loads: Row,
  allowance: Allowance,
) -> Int {
  claim result >= 0
  claim every (_, row) in entries {
    offer(state, row, feature, trial, loads, allowance) <= result
  }

  claim result == 0 or any (_, row) in entries {
    offer(state, row, feature, trial, loads, allowance) == result
  }

  (_, last) = entries.last() else return 0
  max(
    offer(state, last, feature, trial, loads, allowance),
    best_offer(state, entries[..entries.size - 1], feature, trial, loads, allowance),
  )
}

// The rate that one enrollment gives to these loads.
spec fn offer(
  state: State,
  row: Enrollment,
  feature: Str,
  trial: Trial,
  loads: Row,
  allowance: Allowance,
) -> Int {
  if row.is_live_in(feature) and row.covers(trial, loads) {
    rate_for(size_stored(state, row), allowance)
  } else {
    0
  }
}

// Any higher allowance than the stored one would pass the budget.
pub spec fn wastes_nothing(state: State, feature: Str) -> Bool {
  every higher: Allowance {
    if higher > allowance_stored(state, feature) { not fits_budget(state, feature, higher) }
  }
}

spec fn has_same_terms(before: State, after: State, feature: Str) -> Bool {
  identical(after.samples.row(feature), before.samples.row(feature))
    and after.throttles.row(feature) == before.throttles.row(feature)
    and (after.samples.row(feature) is none
      or identical(after.trials.row(feature), before.trials.row(feature)))
}

// The throttle is just what the latest sample calls for.
pub spec fn is_chosen(state: State, feature: Str) -> Bool {
  state.throttles.row(feature)?.day == state.samples.row(feature)?.day
    and fits_budget(state, feature, allowance_stored(state, feature))
    and wastes_nothing(state, feature)
}

// The same live enrollments cover each sampled load, at the same sizes.
pub spec fn has_same_use(before: State, after: State, feature: Str) -> Bool {
  has_same_terms(before, after, feature)
    and keeps_use_of(before, after, feature)
    and keeps_use_of(after, before, feature)
}

spec fn keeps_use_of(one: State, other: State, feature: Str) -> Bool {
  every id: Text {
    if one.enrollments.row(id) is some(row)
        and row.is_live_in(feature)
        and one.samples.row(feature) is some(latest)
        and one.trials.row(feature) is some(trial) {
      every loads in latest.sample.rows {
        if row.covers(trial, loads) {
          other.enrollments.row(id) is some(kept)
            and kept.is_live_in(feature)
            and kept.covers(trial, loads)
            and size_stored(other, kept) == size_stored(one, row)
        }
      }
    }
  }
}

// What each change has to show. `is_sound` follows from it.
pub spec fn chooses_where_needed(before: State, after: State) -> Bool {
  is_well_formed(after) and every feature: Text {
    has_true_sizes(after, feature, after.suffixes)
      and (has_same_use(before, after, feature) or is_chosen(after, feature))
  }
}
