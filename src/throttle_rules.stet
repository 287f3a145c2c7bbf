// What has to be true of the stored sizes and throttles, whatever requests are made. `State.rules`
// has each change prove that it keeps this true, so a route that should choose a throttle again,
// and doesn't, isn't proved. None of it runs.
import ./enrollment { Enrollment }
import ./host { Host }
import ./sample { Row }
import ./site { order_changes_no_size, site_size, Suffixes }
import ./state { are_names_in, State, SuffixTable }

pub spec fn is_sound(state: State) -> Bool {
  every feature: Text {
    (state.samples.row(feature) is none or state.trials.row(feature) is not none)
      and has_true_sizes(state, feature, state.suffixes)
  }
}

pub proof fn new_state_is_sound() { claim is_sound(State {}) }

// The size that's stored for each live enrollment is its site's, in the latest sample.
pub spec fn has_true_sizes(state: State, feature: Str, suffixes: SuffixTable) -> Bool {
  every id: Text {
    if state.enrollments.row(id) is some(row)
        and row.is_live_in(feature)
        and state.samples.row(feature) is some(latest) {
      is_site_size(size_stored(state, row), row.scope.host, latest.sample.rows, suffixes)
    }
  }
}

pub spec fn size_stored(state: State, row: Enrollment) -> Int {
  state.sizes.row((row.feature, row.scope.kind.name, row.scope.host)) else 0
}

pub spec fn is_site_size(size: Int, host: Host, rows: [Row], suffixes: SuffixTable) -> Bool {
  opaque
  every names: Suffixes {
    if are_names_in(suffixes, names) { size == site_size(host, rows, names) }
  }
}

pub proof fn names_settle_sizes(rows: [Row], suffixes: SuffixTable, names: Suffixes) {
  require are_names_in(suffixes, names)
  claim every host: Host {
    every size: Int {
      is_site_size(size, host, rows, suffixes) == (size == site_size(host, rows, names))
    }
  } by {
    prove every others: Suffixes {
      if are_names_in(suffixes, others) {
        site_size(host, rows, others) == site_size(host, rows, names)
      }
    } by {
      order_changes_no_size(host, rows, names, others)
    }
  }
}

pub spec fn latest_rows(state: State, feature: Str) -> [Row] {
  if state.samples.row(feature) is some(latest) { latest.sample.rows } else { [] }
}
