// Keeps each trial's stored usage and throttle in step with its samples and enrollments.
import time
import ./coverage { Grant, measure, Usage }
import ./enrollment { Enrollment }
import ./host { Host }
import ./sample { Loads, Sample }
import ./scope { Scope }
import ./state { LatestSample, State, Throttle }
import ./throttle { plan, Rate, rate_for, unlimited }
import ./trial { Trial }

// The CPU time for a route that may go through the largest sample.
pub const cpu_limit = 10s

// Replaces whatever was recorded for that day, so a sample that's sent twice counts once. One that
// arrives after a later day's is measured, and leaves the throttle alone.
pub fn record_sample(
  edit state: State,
  feature: Str,
  trial: Trial,
  day: time.Date,
  sample: Sample,
) -> Usage {
  measured = measure(sample, grants(state, feature, trial, row => not row.ended_before(day)))
  state.usage.put((feature, day), measured)
  if state.throttles.get(feature) is some(current) and current.day > day { return measured }

  state.samples.put(feature, LatestSample { day, sample })
  _ = state.sizes.remove_range(:under(feature))
  choose_throttle(edit state, feature, trial)
  measured
}

// Call this in any change that could take a trial over its budget.
pub fn choose_throttle(edit state: State, feature: Str, trial: Trial) {
  live = grants(state, feature, trial, row => row.is_live())
  (day, chosen) = state.samples.read(
    feature,
    latest => (latest.day, plan(latest.sample, live, trial.ceiling)),
  ) else return
  state.throttles.put(feature, Throttle {
    day,
    allowance: chosen.allowance,
    expected_ppm: chosen.expected_ppm,
  })

  // A size depends only on the sample, so those that are stored are still right.
  for enrolled, size in chosen.sizes {
    key = size_key(feature, enrolled)
    if not state.sizes.has(key) { state.sizes.insert(key, size) }
  }
}

// Fits a new or renewed enrollment into the budget, so that a large site doesn't have full use
// until the next sample. Most sites aren't in the sample, and change nothing.
pub fn make_room_for(edit state: State, row: Enrollment) {
  is_sampled = state.samples.read(row.feature, latest => {
    latest.sample.rows.any(loads => row.scope.covers(loads.page, loads.scripts))
  })

  if is_sampled == true {
    choose_throttle(edit state, row.feature, state.trial_of(row))
  }
}

fn grants(state: State, feature: Str, trial: Trial, counts: fn(Enrollment) -> Bool) -> List<Grant> {
  rows = state.enrollments.all_with_key(it => it.feature, feature).values()
  rows.filter_map(row => if counts(row) { row.grant_in(trial) } else { none })
}

fn size_key(feature: Str, enrolled: Scope) -> (Text, Text, Host) {
  (feature, enrolled.kind.name, enrolled.host)
}

pub fn size_of(state: State, row: Enrollment) -> Loads {
  state.sizes.get(size_key(row.feature, row.scope)) else 0
}

pub fn rate_of(state: State, row: Enrollment) -> Rate {
  rate_for(size_of(state, row), state.throttles.get(row.feature)?.allowance else unlimited)
}

// Whatever is stored, no enrollment is throttled harder than a larger one in the same trial.
pub proof fn larger_sites_are_throttled_first(state: State, small: Enrollment, large: Enrollment) {
  claim if small.feature == large.feature and size_of(state, small) <= size_of(state, large) {
    rate_of(state, small) >= rate_of(state, large)
  }
}
