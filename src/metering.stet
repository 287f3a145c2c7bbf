// Keeps each trial's stored usage and throttle in step with its samples, its enrollments and the
// list of suffixes.
import time
import ./coverage { Grant, is_covered, measure, Usage }
import ./enrollment { Enrollment }
import ./host { Host }
import ./sample { Loads, Row, Sample }
import ./scope { Scope }
import ./site { is_in_site, site_of, sizes_in, Suffixes, true_size }
import ./state { LatestSample, State, Throttle }
import ./throttle { Plan, plan, Rate, rate_for, unlimited }
import ./trial { Trial }

// The CPU time for a route that may go through the largest sample.
pub const cpu_limit = 10s

// Whether the loads are covered by some enrollment in the trial that hadn't ended before that day.
spec fn is_counted(state: State, feature: Str, trial: Trial, day: time.Date, loads: Row) -> Bool {
  any id: Text {
    state.enrollments.row(id) is some(row)
      and row.feature == feature
      and not (row.ending is some(ending) and time.date(ending.at) < day)
      and row.covers(trial, loads)
  }
}

fn usage_on(state: State, feature: Str, trial: Trial, day: time.Date, sample: Sample) -> Usage {
  claim result.used == sample.rows.sum(row => if is_counted(state, feature, trial, day, row) {
    row.used
  } else {
    0
  })

  claim result.throttled == sample.rows.sum(row => if is_counted(state, feature, trial, day, row) {
    row.throttled
  } else {
    0
  })

  counted = grants(state, feature, trial, row => not row.ended_before(day))
  prove every row in sample.rows {
    if is_covered(row, counted) { is_counted(state, feature, trial, day, row) }
  }

  prove every row in sample.rows {
    if is_counted(state, feature, trial, day, row) { is_covered(row, counted) }
  }

  measure(sample, counted)
}

// Replaces whatever was recorded for that day, so a sample that's sent twice counts once. One that
// arrives after a later day's is measured, and leaves the throttle alone.
pub fn record_sample(
  edit state: State,
  feature: Str,
  trial: Trial,
  day: time.Date,
  sample: Sample,
) -> Usage {
  proved require state.trials.row(feature) == trial
  claim result == usage_on(old state, feature, trial, day, sample)
  claim state.usage.row((feature, day)) == result
  claim state.usage.differs_only_at((old state).usage, (feature, day))

  measured = usage_on(state, feature, trial, day, sample)
  state.usage.put((feature, day), measured)
  if state.throttles.get(feature) is some(current) and current.day > day { return measured }

  state.samples.put(feature, LatestSample { day, sample })
  _ = state.sizes.remove_range(:under(feature))
  choose_throttle(edit state, feature, trial)
  measured
}

spec fn only_throttles_differ(after: State, before: State) -> Bool {
  identical(after, State { ..before, sizes: after.sizes, throttles: after.throttles })
}

spec fn site_size(sample: Sample, row: Enrollment, suffixes: Suffixes) -> Int {
  true_size(site_of(row.scope.host, suffixes), sample.rows, suffixes)
}

// Call this in any change that could take a trial over its budget.
pub fn choose_throttle(edit state: State, feature: Str, trial: Trial) {
  claim only_throttles_differ(state, old state)
  claim every id: Text {
    if state.enrollments.row(id) is some(row)
        and row.feature == feature
        and row.is_live()
        and state.samples.row(feature) is some(latest) {
      size_of(state, row) == site_size(latest.sample, row, (old state).listed_suffixes())
    }
  }

  sizes = live_sizes(state, feature) else return
  for enrolled, size in sizes {
    invariant every one, measured in sizes {
      _rest.has(one) or stored_size(state, feature, one) == measured
    }

    store_size(edit state, feature, enrolled, size)
  }

  live = grants(state, feature, trial, row => row.is_live())
  next = state.samples.read(feature, latest => {
    Plan { allowance, expected_ppm } = plan(latest.sample, live, sizes, trial.ceiling)
    Throttle { day: latest.day, allowance, expected_ppm }
  })

  state.throttles.put(feature, next else panic("the sizes came from a sample"))
}

// Fits a new or renewed enrollment into the budget, so that a large site doesn't have full use
// until the next sample. Most sites aren't in the sample, and leave the throttle alone.
pub fn make_room_for(edit state: State, row: Enrollment) {
  suffixes = state.listed_suffixes()
  own_site = site_of(row.scope.host, suffixes)
  is_sampled = state.samples.read(row.feature, latest => {
    latest.sample.rows.any(loads => is_in_site(loads, own_site, suffixes))
  })

  if is_sampled == true {
    choose_throttle(edit state, row.feature, state.trial_of(row))
  } else {
    // An ended enrollment may have left a size here, from when its host was in another site.
    store_size(edit state, row.feature, row.scope, 0)
  }
}

// Call this once `suffix` has been listed or removed, with the list as it was before. It chooses
// the throttle again in each trial where that changed a size.
pub fn regroup_sites(edit state: State, suffix: Host, before: Suffixes) {
  claim only_throttles_differ(state, old state)

  after = state.listed_suffixes()

  // Hosts only move out of the suffix's own site, or back into it. Most samples have no load there,
  // and this finds that out without measuring them.
  home = site_of(suffix, after)
  for (feature, trial) in state.trials.all().to_list() {
    if not has_loads(state, feature, host => Str(host).ends_with(home)) { continue }

    moves_loads = has_loads(state, feature, host => site_of(host, before) != site_of(host, after))
    if moves_loads or has_stale_sizes(state, feature) {
      choose_throttle(edit state, feature, trial)
    }
  }
}

// Data may have been saved by a build that sized each enrollment by itself. This brings such a
// trial up to date, and leaves any other as it is.
pub fn refresh_sizes(edit state: State, feature: Str) {
  trial = state.trials.get(feature) else panic("a trial is never removed")
  if has_stale_sizes(state, feature) { choose_throttle(edit state, feature, trial) }
}

fn has_loads(state: State, feature: Str, is_wanted: fn(Host) -> Bool) -> Bool {
  state.samples.read(feature, latest => {
    latest.sample.rows.any(row => row.asked() > 0 and row.any_host(is_wanted))
  }) else false
}

fn has_stale_sizes(state: State, feature: Str) -> Bool {
  sizes = live_sizes(state, feature) else return false
  sizes.any((enrolled, size) => stored_size(state, feature, enrolled) != size)
}

// The size of each live enrollment's site, even if its trial now ends before it starts. It's none
// until there's a sample.
fn live_sizes(state: State, feature: Str) -> Map<Scope, Loads>? {
  claim every id: Text {
    if state.enrollments.row(id) is some(row)
        and row.feature == feature
        and row.is_live()
        and state.samples.row(feature) is some(latest) {
      result is some(sizes)
        and sizes.get(row.scope) is some(size)
        and size == site_size(latest.sample, row, state.listed_suffixes())
    }
  }

  state.samples.read(feature, latest => {
    rows = state.enrollments.all_with_key(it => it.feature, feature).values()
    scopes = rows.filter_map(row => if row.is_live() { row.scope } else { none })
    sizes_in(latest.sample, scopes, state.listed_suffixes())
  })
}

fn grants(state: State, feature: Str, trial: Trial, counts: fn(Enrollment) -> Bool) -> List<Grant> {
  claim every id: Text {
    if state.enrollments.row(id) is some(row)
        and row.feature == feature
        and counts(row)
        and row.grant_in(trial) is some(grant) {
      result.has(grant)
    }
  }

  claim every grant in result {
    any id: Text {
      state.enrollments.row(id) is some(row)
        and row.feature == feature
        and counts(row)
        and row.grant_in(trial) == grant
    }
  }

  rows = state.enrollments.all_with_key(it => it.feature, feature).values()
  rows.filter_map(row => if counts(row) { row.grant_in(trial) } else { none })
}

fn size_key(feature: Str, enrolled: Scope) -> (Text, Text, Host) {
  (feature, enrolled.kind.name, enrolled.host)
}

fn stored_size(state: State, feature: Str, enrolled: Scope) -> Loads {
  state.sizes.get(size_key(feature, enrolled)) else 0
}

fn store_size(edit state: State, feature: Str, enrolled: Scope, size: Loads) {
  claim every one: Scope {
    stored_size(state, feature, one)
      == if one == enrolled { size } else { stored_size(old state, feature, one) }
  }

  if stored_size(state, feature, enrolled) == size { return }
  key = size_key(feature, enrolled)
  if size == 0 { state.sizes.remove(key) } else { state.sizes.put(key, size) }
}

pub fn size_of(state: State, row: Enrollment) -> Loads {
  stored_size(state, row.feature, row.scope)
}

pub fn rate_of(state: State, row: Enrollment) -> Rate {
  rate_for(size_of(state, row), state.throttles.get(row.feature)?.allowance else unlimited)
}

// Whatever is stored, no enrollment is throttled harder than a larger one in the same trial.
pub proof fn larger_sites_are_throttled_first(state: State, small: Enrollment, large: Enrollment) {
  claim if small.feature == large.feature and size_of(state, small) <= size_of(state, large) {
    rate_of(state, small) >= rate_of(state, large)
  }
}
