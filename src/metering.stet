// Measures each day's usage from its sample, and takes that back if the sample is deleted.
import time
import ./budget { choose_throttle }
import ./coverage { is_covered, measure, Usage }
import ./sample { DaySample, Row, Sample }
import ./state { State }
import ./throttle_rules { chooses_where_needed, is_sound, only_changes, stored_size_spec }
import ./trial { Trial }
import ./trial_enrollments { grants }
import ./window {
  forget_sample, is_before_window, is_filed, is_kept, keep_sample, keeps_other_days, saved_on,
}

// Whether the row is covered by some enrollment in the trial that hadn't ended before that day.
spec fn is_counted(state: State, feature: Str, trial: Trial, day: time.Date, row: Row) -> Bool {
  any id: Text {
    state.enrollments.row(id) is some(enrollment)
      and enrollment.feature == feature
      and not (enrollment.ending is some(ending) and time.date(ending.at) < day)
      and enrollment.covers(trial, row)
  }
}

fn usage_on(state: State, feature: Str, trial: Trial, day: time.Date, sample: Sample) -> Usage {
  claim result.used == sample.rows.sum(row => if is_counted(state, feature, trial, day, row) {
    row.used
  } else {
    0
  })

  claim result.throttled == sample.rows.sum(row => if is_counted(state, feature, trial, day, row) {
    row.throttled
  } else {
    0
  })

  counted = grants(state, feature, trial, enrollment => not enrollment.ended_before(day))
  prove every row in sample.rows {
    if is_covered(row, counted) { is_counted(state, feature, trial, day, row) }
  }

  prove every row in sample.rows {
    if is_counted(state, feature, trial, day, row) { is_covered(row, counted) }
  }

  measure(sample, counted)
}

// Replaces whatever was recorded for that day, so a sample that's sent twice counts once. One for a
// day before the window is measured, and leaves the throttle alone.
pub fn record_sample(
  edit state: State,
  feature: Str,
  trial: Trial,
  day: time.Date,
  sample: Sample,
) -> Usage {
  proved require state.trials.row(feature) == trial
  claim result == usage_on(old state, feature, trial, day, sample)
  claim state.usage.row((feature, day)) == result
  claim state.usage.differs_only_at((old state).usage, (feature, day))
  claim if is_sound(old state) { chooses_where_needed(old state, state) }
  claim is_kept(old state, state, feature, day, sample)
  claim if is_filed(old state) {
    is_filed(state)
      and saved_on(state, feature, day.day_number()) is some(saved)
      and identical(saved.sample.value, sample)
      and keeps_other_days(old state, state, feature, day)
  }

  measured = usage_on(state, feature, trial, day, sample)
  state.usage.put((feature, day), measured)
  keep_sample(edit state, feature, DaySample { day, sample: Frozen.of(sample) })
  if is_before_window(state, feature, day) { return measured }

  _ = state.site_sizes.remove_range(:under(feature))
  choose_throttle(edit state, feature, trial)
  measured
}

// Makes it a day without a sample. One before the window leaves the throttle alone.
pub fn delete_sample(edit state: State, feature: Str, trial: Trial, day: time.Date) {
  proved require state.trials.row(feature) == trial
  claim state.usage.row((feature, day)) is none
  claim state.usage.differs_only_at((old state).usage, (feature, day))
  claim if is_filed(old state) {
    is_filed(state)
      and saved_on(state, feature, day.day_number()) is none
      and keeps_other_days(old state, state, feature, day)
  }

  claim identical(state.trials, (old state).trials)
    and identical(state.enrollments, (old state).enrollments)
  claim only_changes(feature, state, old state)
  claim if is_sound(old state) { chooses_where_needed(old state, state) }
  claim if state.samples.row(feature) is none {
    state.throttles.row(feature) is none
      and every id: Text { stored_size_spec(state, feature, id).loads == 0 }
  }

  was_before_window = is_before_window(state, feature, day)
  state.usage.remove((feature, day))
  forget_sample(edit state, feature, day)
  if was_before_window { return }

  // If no sample is left, nothing takes the place of these.
  _ = state.site_sizes.remove_range(:under(feature))
  state.throttles.remove(feature)
  choose_throttle(edit state, feature, trial)
}
