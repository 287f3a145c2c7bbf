// Works out the size of each enrollment's site, stores it, and reads it and its rate back.
import ./sample { DaySample }
import ./scope { Scope }
import ./site { SiteSize, sizes_in }
import ./state { names_in, State }
import ./throttle { Rate, rate_for, unlimited }
import ./throttle_rules {
  is_site_size, names_settle_sizes, only_changes, stored_rate_spec, stored_size_spec,
}
import ./trial_enrollments { from_each }

// The size of each live enrollment's site, even if its trial now ends before it starts.
pub fn live_sizes(state: State, feature: Str, window: [DaySample]) -> Map<Scope, SiteSize> {
  claim every id: Text {
    if state.enrollments.row(id) is some(enrollment)
        and enrollment.feature == feature
        and enrollment.is_live() {
      result.get(enrollment.scope) is some(size)
        and is_site_size(size, enrollment.scope.host, window, state.suffixes)
    }
  }

  scopes = from_each(state, feature, it => if it.is_live() { it.scope } else { none })
  suffixes = names_in(state.suffixes)
  proof names_settle_sizes(window, state.suffixes, suffixes)
  sizes_in(window, scopes, suffixes)
}

pub fn stored_size(state: State, feature: Str, id: Str) -> SiteSize {
  claim result == stored_size_spec(state, feature, id)

  state.site_sizes.get((feature, id)) else SiteSize {}
}

pub fn stored_rate(state: State, feature: Str, id: Str) -> Rate {
  claim result == stored_rate_spec(state, feature, id)

  allowance = state.throttles.get(feature)?.allowance else unlimited
  rate_for(stored_size(state, feature, id).loads, allowance)
}

pub fn store_size(edit state: State, feature: Str, id: Str, size: SiteSize) {
  claim every other: Text {
    stored_size_spec(state, feature, other)
      == if other == id { size } else { stored_size_spec(old state, feature, other) }
  }

  claim only_changes(feature, state, old state)

  if stored_size(state, feature, id) == size { return }
  key = (Text(feature), Text(id))
  if size == SiteSize {} { state.site_sizes.remove(key) } else { state.site_sizes.put(key, size) }
}

// Gives each of the trial's enrollments the size of its scope, if there's one for it.
pub fn store_sizes(edit state: State, feature: Str, sizes: Map<Scope, SiteSize>) {
  claim only_changes(feature, state, old state)
  claim identical(state, State { ..old state, site_sizes: state.site_sizes })
  claim every id: Text {
    if state.enrollments.row(id)?.feature == feature { is_sized(state, feature, id, sizes) }
  }

  ids = state.enrollments.all_with_key(it => it.feature, feature).keys()
  for at, id in ids {
    invariant every done in ids[..at] { is_sized(state, feature, done, sizes) }

    enrollment = state.enrollments.get(id) else panic("the index has only ids of rows")
    if sizes.get(enrollment.scope) is some(size) { store_size(edit state, feature, id, size) }
  }
}

spec fn is_sized(state: State, feature: Str, id: Str, sizes: Map<Scope, SiteSize>) -> Bool {
  if state.enrollments.row(id) is some(enrollment) and sizes.get(enrollment.scope) is some(size) {
    stored_size_spec(state, feature, id) == size
  } else {
    true
  }
}
