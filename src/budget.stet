// Keeps each trial within its budget, which is 80% of its ceiling. throttle.stet works out a
// throttle, and this decides which changes call for a new one, and saves it.
import ./enrollment { Enrollment }
import ./host { Host }
import ./sample { Row }
import ./scope { Scope }
import ./site {
  covered_loads_are_in_site, differ_only_at, is_in_site, is_size_in, site_of, site_size, SiteSize,
  sizes_change_only_at_home, Suffixes,
}
import ./site_sizes { live_sizes, store_size, store_sizes }
import ./state { are_names_in, names_in, State, SuffixTable, Throttle }
import ./throttle { Plan, plan }
import ./throttle_rules {
  choices_carry_over, chooses_where_needed, has_same_use, has_true_sizes, is_chosen,
  is_planned_from, is_site_size, is_sound, leaves_alone, names_settle_sizes, only_changes,
  only_throttles_differ, predicts_as_planned, stored_size_spec,
}
import ./trial { Trial }
import ./trial_enrollments { grants }
import ./window { is_sampled, read_window, window_of }

// Call this in any change that could add to a trial's use, or free some of its budget. It saves
// nothing if the throttle is right already.
pub fn choose_throttle(edit state: State, feature: Str, trial: Trial) {
  proved require state.trials.row(feature) == trial
  claim only_throttles_differ(state, old state) and only_changes(feature, state, old state)
  claim has_true_sizes(state, feature, state.suffixes)
  claim if state.samples.row(feature) is none {
    leaves_alone(feature, state, old state)
  } else {
    is_chosen(state, feature)
  }

  window = read_window(state, feature)
  if window.is_empty() { return }
  sizes = live_sizes(state, feature, window)
  store_sizes(edit state, feature, sizes)

  live = grants(state, feature, trial, enrollment => enrollment.is_live())
  Plan { allowance, days } = plan(window, live, sizes, trial.ceiling)
  expected_ppm = days.map(day => day.expected_ppm).max() else panic("the window has a day")
  next = Throttle { day: window[0].day, allowance, expected_ppm, days }
  if state.throttles.get(feature) != next { state.throttles.put(feature, next) }
  prove is_planned_from(state, feature, trial, live, sizes)
  proof predicts_as_planned(state, feature, trial, window, live, sizes)
}

// Whether any row in the trial's window passes the test.
fn has_row(state: State, feature: Str, is_wanted: fn(Row) -> Bool) -> Bool {
  read_window(state, feature).any(day => day.sample.rows.any(is_wanted))
}

spec fn covers_no_row(state: State, feature: Str, one: Scope) -> Bool {
  every row: Row {
    if is_sampled(row, window_of(state, feature)) { not one.covers(row.page, row.scripts) }
  }
}

spec fn covers_no_suffix(state: State, one: Scope) -> Bool {
  every suffix: Host {
    state.suffixes.row(suffix) is none or not one.covers(suffix, [suffix])
  }
}

// Enrolls, and fits the enrollment into its trial's budget.
pub fn add_enrollment(edit state: State, id: Str, enrollment: Enrollment) {
  require Str(enrollment.scope.host).has('.')
  claim if succeeds and is_sound(old state) { chooses_where_needed(old state, state) }

  spec before = state
  state.enroll(id, enrollment)
  fit_into_budget(edit state, id, enrollment)
  prove every other: Text {
    other == enrollment.feature or has_same_use(before, state, other)
  }

  prove is_chosen(state, enrollment.feature)
    or covers_no_row(state, enrollment.feature, enrollment.scope)
  prove has_same_use(before, state, enrollment.feature) or is_chosen(state, enrollment.feature)
}

// Fits a new or renewed enrollment into the budget, so that a large site doesn't have full use
// until the next sample. Most sites aren't in the samples, and leave the throttle alone.
pub fn fit_into_budget(edit state: State, id: Str, enrollment: Enrollment) {
  proved require state.enrollments.row(id) == enrollment
  claim only_throttles_differ(state, old state)
    and only_changes(enrollment.feature, state, old state)
  claim every key: Text {
    if state.enrollments.row(key) is some(one)
        and one.is_live_in(enrollment.feature)
        and state.samples.row(enrollment.feature) is not none {
      is_site_size(
        stored_size_spec(state, enrollment.feature, key),
        one.scope.host,
        window_of(state, enrollment.feature),
        state.suffixes,
      )
        or (key != id
          and stored_size_spec(state, enrollment.feature, key)
            == stored_size_spec(old state, enrollment.feature, key))
    }
  }

  claim if Str(enrollment.scope.host).has('.') and covers_no_suffix(state, enrollment.scope) {
    is_chosen(state, enrollment.feature)
      or (state.throttles.row(enrollment.feature) == (old state).throttles.row(enrollment.feature)
        and covers_no_row(state, enrollment.feature, enrollment.scope)
        and every key: Text {
          key == id
            or stored_size_spec(state, enrollment.feature, key)
              == stored_size_spec(old state, enrollment.feature, key)
        })
  }

  Enrollment { feature, scope, .. } = enrollment
  suffixes = names_in(state.suffixes)
  own_site = site_of(scope.host, suffixes)
  if has_row(state, feature, row => is_in_site(row, own_site, suffixes)) {
    choose_throttle(edit state, feature, state.trial_of(feature))
  } else {
    spec window = window_of(state, feature)
    proof names_settle_sizes(window, state.suffixes, suffixes)
    prove every day in window { site_size(scope.host, day.sample.rows, suffixes) == 0 }
    prove window.is_empty() or is_size_in(SiteSize {}, scope.host, window, suffixes)
    prove every day in window {
      every row in day.sample.rows {
        if Str(scope.host).has('.') and covers_no_suffix(state, scope) {
          not scope.covers(row.page, row.scripts)
        }
      }
    } by {
      covered_loads_are_in_site(scope, row, suffixes)
    }

    // This saves nothing, but a proof doesn't know that a new id has no size yet.
    store_size(edit state, feature, id, SiteSize {})
  }
}

// Shares out what an enrollment that has just ended was using, if that was anything.
pub fn share_out(edit state: State, ended: Enrollment) {
  claim only_throttles_differ(state, old state) and only_changes(ended.feature, state, old state)
  claim (has_true_sizes(state, ended.feature, state.suffixes) and is_chosen(state, ended.feature))
    or (identical(state, old state) and covers_no_row(state, ended.feature, ended.scope))

  if has_row(state, ended.feature, row => ended.scope.covers(row.page, row.scripts)) {
    choose_throttle(edit state, ended.feature, state.trial_of(ended.feature))
  }
}

// Call this once `suffix` has been listed or removed, with the list as it was before, and the
// trials in which that revoked an enrollment. It chooses the throttle again in those, and wherever
// a size may have changed.
pub fn regroup_sites(edit state: State, suffix: Host, was: SuffixTable, revoked_in: [Text] = []) {
  proved require every other: Host {
    other == suffix or state.suffixes.row(other) == was.row(other)
  }

  claim only_throttles_differ(state, old state)
  claim every feature: Text {
    if state.trials.row(feature) is not none and has_true_sizes(old state, feature, was) {
      has_true_sizes(state, feature, state.suffixes)
    }
  }

  claim every feature: Text {
    is_chosen(state, feature)
      or (leaves_alone(feature, state, old state)
        and not (revoked_in.has(feature) and has_sample(state, feature)))
  }

  (before, after) = (names_in(was), names_in(state.suffixes))
  trials = state.trials.all().to_list()
  for at, (feature, trial) in trials {
    invariant every other: Text {
      if has_true_sizes(old state, other, was) {
        has_true_sizes(state, other, state.suffixes)
          or (has_true_sizes(state, other, was) and every i in 0..at { trials[i].0 != other })
      }
    }

    invariant every other: Text {
      is_chosen(state, other)
        or (leaves_alone(other, state, old state)
          and not (revoked_in.has(other)
            and has_sample(state, other)
            and any i in 0..at { trials[i].0 == other }))
    }

    if revoked_in.has(feature) or may_change_a_size(state, feature, suffix, before, after) {
      spec earlier = state
      choose_throttle(edit state, feature, trial)

      // A throttle that an earlier pass chose is still right.
      prove every other: Text { other == feature or has_same_use(earlier, state, other) }
      proof choices_carry_over(earlier, state)
    }
  }
}

spec fn has_sample(state: State, feature: Str) -> Bool {
  state.trials.row(feature) is not none and state.samples.row(feature) is not none
}

fn may_change_a_size(
  state: State,
  feature: Str,
  suffix: Host,
  before: Suffixes,
  after: Suffixes,
) -> Bool {
  proved require are_names_in(state.suffixes, after) and differ_only_at(suffix, before, after)
  claim every was: SuffixTable {
    if not result and are_names_in(was, before) and has_true_sizes(state, feature, was) {
      has_true_sizes(state, feature, state.suffixes)
    }
  }

  // Hosts only move out of the suffix's own site, or back into it. Most samples have no load there,
  // and this finds that out without measuring them.
  home = site_of(suffix, after)
  if has_row(
    state,
    feature,
    row => row.asked() > 0 and row.any_host(it => Str(it).ends_with(home)),
  ) {
    return true
  }

  spec window = window_of(state, feature)
  prove every day in window {
    every host: Host {
      site_size(host, day.sample.rows, before) == site_size(host, day.sample.rows, after)
    }
  } by {
    sizes_change_only_at_home(day.sample.rows, suffix, before, after)
  }

  proof names_settle_sizes(window, state.suffixes, after)
  false
}

// An earlier build may have saved sizes or a throttle by other rules. This brings them up to date.
pub fn refresh_throttle(edit state: State, feature: Str) {
  claim has_true_sizes(state, feature, state.suffixes)
  claim state.samples.row(feature) is none or is_chosen(state, feature)

  choose_throttle(edit state, feature, state.trial_of(feature))
}
