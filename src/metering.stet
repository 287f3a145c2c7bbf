// Keeps each trial's stored usage and throttle in step with its samples, its enrollments and the
// list of suffixes.
import time
import ./coverage { Grant, is_covered, measure, Usage }
import ./enrollment { Enrollment }
import ./host { Host }
import ./sample { DaySample, Loads, Row, Sample }
import ./scope { Scope }
import ./site {
  covered_loads_are_in_site, differ_only_at, is_in_site, is_size_in, site_of, site_size, SiteSize,
  sizes_change_only_at_home, sizes_in, Suffixes,
}
import ./state { are_names_in, names_in, State, SuffixTable, Throttle }
import ./throttle { Plan, plan, Rate, rate_for, unlimited }
import ./throttle_rules {
  choices_carry_over, chooses_where_needed, has_same_use, has_true_sizes, is_chosen,
  is_planned_from, is_site_size, is_sound, names_settle_sizes, predicts_as_planned, rate_stored,
  size_stored,
}
import ./trial { Trial }
import ./window {
  forget_sample, is_before_window, is_filed, keeps_other_days, saved_on, is_kept, is_sampled,
  keep_sample, read_window, window_of,
}

// Whether the loads are covered by some enrollment in the trial that hadn't ended before that day.
spec fn is_counted(state: State, feature: Str, trial: Trial, day: time.Date, loads: Row) -> Bool {
  any id: Text {
    state.enrollments.row(id) is some(row)
      and row.feature == feature
      and not (row.ending is some(ending) and time.date(ending.at) < day)
      and row.covers(trial, loads)
  }
}

fn usage_on(state: State, feature: Str, trial: Trial, day: time.Date, sample: Sample) -> Usage {
  claim result.used == sample.rows.sum(row => if is_counted(state, feature, trial, day, row) {
    row.used
  } else {
    0
  })

  claim result.throttled == sample.rows.sum(row => if is_counted(state, feature, trial, day, row) {
    row.throttled
  } else {
    0
  })

  counted = grants(state, feature, trial, row => not row.ended_before(day))
  prove every row in sample.rows {
    if is_covered(row, counted) { is_counted(state, feature, trial, day, row) }
  }

  prove every row in sample.rows {
    if is_counted(state, feature, trial, day, row) { is_covered(row, counted) }
  }

  measure(sample, counted)
}

// Replaces whatever was recorded for that day, so a sample that's sent twice counts once. One for a
// day before the window is measured, and leaves the throttle alone.
pub fn record_sample(
  edit state: State,
  feature: Str,
  trial: Trial,
  day: time.Date,
  sample: Sample,
) -> Usage {
  proved require state.trials.row(feature) == trial
  claim result == usage_on(old state, feature, trial, day, sample)
  claim state.usage.row((feature, day)) == result
  claim state.usage.differs_only_at((old state).usage, (feature, day))
  claim if is_sound(old state) { chooses_where_needed(old state, state) }
  claim is_kept(old state, state, feature, day, sample)
  claim if is_filed(old state) {
    is_filed(state)
      and saved_on(state, feature, day.day_number()) is some(saved)
      and identical(saved.sample.value, sample)
      and keeps_other_days(old state, state, feature, day)
  }

  measured = usage_on(state, feature, trial, day, sample)
  state.usage.put((feature, day), measured)
  keep_sample(edit state, feature, DaySample { day, sample: Frozen.of(sample) })
  if is_before_window(state, feature, day) { return measured }

  _ = state.site_sizes.remove_range(:under(feature))
  choose_throttle(edit state, feature, trial)
  measured
}

// Makes it a day without a sample. One before the window leaves the throttle alone.
pub fn delete_sample(edit state: State, feature: Str, trial: Trial, day: time.Date) {
  proved require state.trials.row(feature) == trial
  claim state.usage.row((feature, day)) is none
  claim state.usage.differs_only_at((old state).usage, (feature, day))
  claim if is_filed(old state) {
    is_filed(state)
      and saved_on(state, feature, day.day_number()) is none
      and keeps_other_days(old state, state, feature, day)
  }

  claim identical(state.trials, (old state).trials)
    and identical(state.enrollments, (old state).enrollments)
  claim only_changes(feature, state, old state)
  claim if is_sound(old state) { chooses_where_needed(old state, state) }
  claim if state.samples.row(feature) is none {
    state.throttles.row(feature) is none
      and every id: Text { size_stored(state, feature, id).loads == 0 }
  }

  was_before_window = is_before_window(state, feature, day)
  state.usage.remove((feature, day))
  forget_sample(edit state, feature, day)
  if was_before_window { return }

  // If no sample is left, nothing takes the place of these.
  _ = state.site_sizes.remove_range(:under(feature))
  state.throttles.remove(feature)
  choose_throttle(edit state, feature, trial)
}

spec fn only_throttles_differ(after: State, before: State) -> Bool {
  identical(after, State { ..before, site_sizes: after.site_sizes, throttles: after.throttles })
}

spec fn leaves_alone(feature: Str, after: State, before: State) -> Bool {
  after.throttles.row(feature) == before.throttles.row(feature) and every id: Text {
    size_stored(after, feature, id) == size_stored(before, feature, id)
  }
}

spec fn only_changes(feature: Str, after: State, before: State) -> Bool {
  every other: Text { other == feature or leaves_alone(other, after, before) }
}

// Call this in any change that could add to a trial's use, or free some of its budget. It saves
// nothing if the throttle is right already.
pub fn choose_throttle(edit state: State, feature: Str, trial: Trial) {
  proved require state.trials.row(feature) == trial
  claim only_throttles_differ(state, old state) and only_changes(feature, state, old state)
  claim has_true_sizes(state, feature, state.suffixes)
  claim if state.samples.row(feature) is none {
    leaves_alone(feature, state, old state)
  } else {
    is_chosen(state, feature)
  }

  window = read_window(state, feature)
  if window.is_empty() { return }
  sizes = live_sizes(state, feature, window)
  store_sizes(edit state, feature, sizes)

  live = grants(state, feature, trial, row => row.is_live())
  Plan { allowance, days } = plan(window, live, sizes, trial.ceiling)
  expected_ppm = days.map(day => day.expected_ppm).max() else panic("the window has a day")
  next = Throttle { day: window[0].day, allowance, expected_ppm, days }
  if state.throttles.get(feature) != next { state.throttles.put(feature, next) }
  prove is_planned_from(state, feature, trial, live, sizes)
  proof predicts_as_planned(state, feature, trial, window, live, sizes)
}

// Whether any row in the trial's window passes the test.
fn has_row(state: State, feature: Str, is_wanted: fn(Row) -> Bool) -> Bool {
  read_window(state, feature).any(day => day.sample.rows.any(is_wanted))
}

spec fn covers_no_row(state: State, feature: Str, one: Scope) -> Bool {
  every loads: Row {
    if is_sampled(loads, window_of(state, feature)) { not one.covers(loads.page, loads.scripts) }
  }
}

spec fn covers_no_suffix(state: State, one: Scope) -> Bool {
  every suffix: Host {
    state.suffixes.row(suffix) is none or not one.covers(suffix, [suffix])
  }
}

// Enrolls, and fits the enrollment into its trial's budget.
pub fn add_enrollment(edit state: State, id: Str, row: Enrollment) {
  require Str(row.scope.host).has('.')
  claim if succeeds and is_sound(old state) { chooses_where_needed(old state, state) }

  spec before = state
  state.enroll(id, row)
  make_room_for(edit state, id, row)
  prove every other: Text { other == row.feature or has_same_use(before, state, other) }
  prove is_chosen(state, row.feature) or covers_no_row(state, row.feature, row.scope)
  prove has_same_use(before, state, row.feature) or is_chosen(state, row.feature)
}

// Fits a new or renewed enrollment into the budget, so that a large site doesn't have full use
// until the next sample. Most sites aren't in the samples, and leave the throttle alone.
pub fn make_room_for(edit state: State, id: Str, row: Enrollment) {
  proved require state.enrollments.row(id) == row
  claim only_throttles_differ(state, old state) and only_changes(row.feature, state, old state)
  claim every key: Text {
    if state.enrollments.row(key) is some(one)
        and one.is_live_in(row.feature)
        and state.samples.row(row.feature) is not none {
      is_site_size(
        size_stored(state, row.feature, key),
        one.scope.host,
        window_of(state, row.feature),
        state.suffixes,
      )
        or (key != id
          and size_stored(state, row.feature, key) == size_stored(old state, row.feature, key))
    }
  }

  claim if Str(row.scope.host).has('.') and covers_no_suffix(state, row.scope) {
    is_chosen(state, row.feature)
      or (state.throttles.row(row.feature) == (old state).throttles.row(row.feature)
        and covers_no_row(state, row.feature, row.scope)
        and every key: Text {
          key == id
            or size_stored(state, row.feature, key) == size_stored(old state, row.feature, key)
        })
  }

  suffixes = names_in(state.suffixes)
  own_site = site_of(row.scope.host, suffixes)
  if has_row(state, row.feature, loads => is_in_site(loads, own_site, suffixes)) {
    choose_throttle(edit state, row.feature, state.trial_of(row.feature))
  } else {
    spec window = window_of(state, row.feature)
    proof names_settle_sizes(window, state.suffixes, suffixes)
    prove every day in window { site_size(row.scope.host, day.sample.rows, suffixes) == 0 }
    prove window.is_empty() or is_size_in(SiteSize {}, row.scope.host, window, suffixes)
    prove every day in window {
      every loads in day.sample.rows {
        if Str(row.scope.host).has('.') and covers_no_suffix(state, row.scope) {
          not row.scope.covers(loads.page, loads.scripts)
        }
      }
    } by {
      covered_loads_are_in_site(row.scope, loads, suffixes)
    }

    // This saves nothing, but a proof doesn't know that a new id has no size yet.
    store_size(edit state, row.feature, id, SiteSize {})
  }
}

// Shares out what an enrollment that has just ended was using, if that was anything.
pub fn share_out(edit state: State, ended: Enrollment) {
  claim only_throttles_differ(state, old state) and only_changes(ended.feature, state, old state)
  claim (has_true_sizes(state, ended.feature, state.suffixes) and is_chosen(state, ended.feature))
    or (identical(state, old state) and covers_no_row(state, ended.feature, ended.scope))

  if has_row(state, ended.feature, loads => ended.scope.covers(loads.page, loads.scripts)) {
    choose_throttle(edit state, ended.feature, state.trial_of(ended.feature))
  }
}

// Call this once `suffix` has been listed or removed, with the list as it was before, and the
// trials in which that revoked an enrollment. It chooses the throttle again in those, and wherever
// a size may have changed.
pub fn regroup_sites(edit state: State, suffix: Host, was: SuffixTable, revoked_in: [Text] = []) {
  proved require every other: Host {
    other == suffix or state.suffixes.row(other) == was.row(other)
  }

  claim only_throttles_differ(state, old state)
  claim every feature: Text {
    if state.trials.row(feature) is not none and has_true_sizes(old state, feature, was) {
      has_true_sizes(state, feature, state.suffixes)
    }
  }

  claim every feature: Text {
    is_chosen(state, feature)
      or (leaves_alone(feature, state, old state)
        and not (revoked_in.has(feature) and has_sample(state, feature)))
  }

  (before, after) = (names_in(was), names_in(state.suffixes))
  trials = state.trials.all().to_list()
  for at, (feature, trial) in trials {
    invariant every other: Text {
      if has_true_sizes(old state, other, was) {
        has_true_sizes(state, other, state.suffixes)
          or (has_true_sizes(state, other, was) and every i in 0..at { trials[i].0 != other })
      }
    }

    invariant every other: Text {
      is_chosen(state, other)
        or (leaves_alone(other, state, old state)
          and not (revoked_in.has(other)
            and has_sample(state, other)
            and any i in 0..at { trials[i].0 == other }))
    }

    if revoked_in.has(feature) or may_change_a_size(state, feature, suffix, before, after) {
      spec earlier = state
      choose_throttle(edit state, feature, trial)

      // A throttle that an earlier pass chose is still right.
      prove every other: Text { other == feature or has_same_use(earlier, state, other) }
      proof choices_carry_over(earlier, state)
    }
  }
}

spec fn has_sample(state: State, feature: Str) -> Bool {
  state.trials.row(feature) is not none and state.samples.row(feature) is not none
}

fn may_change_a_size(
  state: State,
  feature: Str,
  suffix: Host,
  before: Suffixes,
  after: Suffixes,
) -> Bool {
  proved require are_names_in(state.suffixes, after) and differ_only_at(suffix, before, after)
  claim every was: SuffixTable {
    if not result and are_names_in(was, before) and has_true_sizes(state, feature, was) {
      has_true_sizes(state, feature, state.suffixes)
    }
  }

  // Hosts only move out of the suffix's own site, or back into it. Most samples have no load there,
  // and this finds that out without measuring them.
  home = site_of(suffix, after)
  if has_row(
    state,
    feature,
    row => row.asked() > 0 and row.any_host(it => Str(it).ends_with(home)),
  ) {
    return true
  }

  spec window = window_of(state, feature)
  prove every day in window {
    every host: Host {
      site_size(host, day.sample.rows, before) == site_size(host, day.sample.rows, after)
    }
  } by {
    sizes_change_only_at_home(day.sample.rows, suffix, before, after)
  }

  proof names_settle_sizes(window, state.suffixes, after)
  false
}

// An earlier build may have saved sizes or a throttle by other rules. This brings them up to date.
pub fn refresh_throttle(edit state: State, feature: Str) {
  claim has_true_sizes(state, feature, state.suffixes)
  claim state.samples.row(feature) is none or is_chosen(state, feature)

  choose_throttle(edit state, feature, state.trial_of(feature))
}

// The size of each live enrollment's site, even if its trial now ends before it starts.
fn live_sizes(state: State, feature: Str, window: [DaySample]) -> Map<Scope, SiteSize> {
  claim every id: Text {
    if state.enrollments.row(id) is some(row) and row.feature == feature and row.is_live() {
      result.get(row.scope) is some(size)
        and is_site_size(size, row.scope.host, window, state.suffixes)
    }
  }

  scopes = from_each(state, feature, row => if row.is_live() { row.scope } else { none })
  suffixes = names_in(state.suffixes)
  proof names_settle_sizes(window, state.suffixes, suffixes)
  sizes_in(window, scopes, suffixes)
}

fn grants(state: State, feature: Str, trial: Trial, counts: fn(Enrollment) -> Bool) -> List<Grant> {
  claim every id: Text {
    if state.enrollments.row(id) is some(row)
        and row.feature == feature
        and counts(row)
        and row.grant_in(trial) is some(grant) {
      result.has(grant)
    }
  }

  claim every grant in result {
    any id: Text {
      state.enrollments.row(id) is some(row)
        and row.feature == feature
        and counts(row)
        and row.grant_in(trial) == grant
    }
  }

  from_each(state, feature, row => if counts(row) { row.grant_in(trial) } else { none })
}

// Like `filter_map` on a trial's enrollments, without first copying them all.
fn from_each<T: Owned>(state: State, feature: Str, pick: fn(Enrollment) -> T?) -> List<T> {
  ids = state.enrollments.all_with_key(it => it.feature, feature).keys()
  ids.filter_map(id => pick(state.enrollments.get(id) else panic("the index has only ids of rows")))
}

pub fn stored_size(state: State, feature: Str, id: Str) -> SiteSize {
  state.site_sizes.get((feature, id)) else SiteSize {}
}

fn store_size(edit state: State, feature: Str, id: Str, size: SiteSize) {
  claim every other: Text {
    size_stored(state, feature, other)
      == if other == id { size } else { size_stored(old state, feature, other) }
  }

  claim only_changes(feature, state, old state)

  if stored_size(state, feature, id) == size { return }
  key = (Text(feature), Text(id))
  if size == SiteSize {} { state.site_sizes.remove(key) } else { state.site_sizes.put(key, size) }
}

// Gives each of the trial's enrollments the size of its scope, if there's one for it.
fn store_sizes(edit state: State, feature: Str, sizes: Map<Scope, SiteSize>) {
  claim only_changes(feature, state, old state)
  claim identical(state, State { ..old state, site_sizes: state.site_sizes })
  claim every id: Text {
    if state.enrollments.row(id)?.feature == feature { is_sized(state, feature, id, sizes) }
  }

  ids = state.enrollments.all_with_key(it => it.feature, feature).keys()
  for at, id in ids {
    invariant every done in ids[..at] { is_sized(state, feature, done, sizes) }

    row = state.enrollments.get(id) else panic("the index has only ids of rows")
    if sizes.get(row.scope) is some(size) { store_size(edit state, feature, id, size) }
  }
}

spec fn is_sized(state: State, feature: Str, id: Str, sizes: Map<Scope, SiteSize>) -> Bool {
  if state.enrollments.row(id) is some(row) and sizes.get(row.scope) is some(size) {
    size_stored(state, feature, id) == size
  } else {
    true
  }
}

pub fn size_of(state: State, feature: Str, id: Str) -> Loads {
  claim result == size_stored(state, feature, id).loads

  stored_size(state, feature, id).loads
}

pub fn rate_of(state: State, feature: Str, id: Str) -> Rate {
  claim result == rate_stored(state, feature, id)

  rate_for(size_of(state, feature, id), state.throttles.get(feature)?.allowance else unlimited)
}

// Whatever is stored, no enrollment is throttled harder than a larger one in the same trial.
pub proof fn larger_sites_are_throttled_first(
  state: State,
  feature: Text,
  small: Text,
  large: Text,
) {
  claim if size_of(state, feature, small) <= size_of(state, feature, large) {
    rate_of(state, feature, small) >= rate_of(state, feature, large)
  }
}
