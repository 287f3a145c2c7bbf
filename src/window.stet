// Which of a trial's samples are kept, and which of those its throttle goes by. A whole week is
// kept, ending on the latest day that has a sample, so that the window can be widened at any time.
// Older samples are archived on disk, since the week moves back if its latest day is deleted.
part proofs/window

import time
import ./sample { DaySample, Row, Sample }
import ./state { EarlierSamples, State }
import ./trial { week, WindowDays }

spec fn kept_on(state: State, feature: Str, day_number: Int) -> DaySample? {
  if state.samples.row(feature) is some(latest) and latest.day.day_number() == day_number {
    return latest
  }

  state.earlier_samples.row((feature, day_number))
}

// A day's sample, whether it's in the week or the archive.
pub spec fn saved_on(state: State, feature: Str, day_number: Int) -> DaySample? {
  kept_on(state, feature, day_number) else state.archived_samples.row((feature, day_number))
}

// Each sample is under its own day. None is later than its trial's latest, and just those from
// before that one's week are archived. So the window misses none that's saved for one of its days.
pub spec fn is_filed(state: State) -> Bool {
  every feature: Text {
    every number: Int {
      (if state.earlier_samples.row((feature, number)) is some(one) {
        one.day.day_number() == number
          and state.samples.row(feature) is some(latest)
          and latest.day.day_number() - week < number < latest.day.day_number()
      })
        and if state.archived_samples.row((feature, number)) is some(one) {
          one.day.day_number() == number
            and state.samples.row(feature) is some(latest)
            and number <= latest.day.day_number() - week
        }
    }
  }
}

pub proof fn new_state_is_filed() { claim is_filed(State {}) }

// Every other day, of this trial or any other, has the sample that it had.
pub spec fn keeps_other_days(before: State, after: State, feature: Str, day: time.Date) -> Bool {
  every other: Text {
    every number: Int {
      (other == feature and number == day.day_number())
        or identical(saved_on(after, other, number), saved_on(before, other, number))
    }
  }
}

spec fn only_samples_differ(after: State, before: State) -> Bool {
  identical(after, State {
    ..before,
    samples: after.samples,
    earlier_samples: after.earlier_samples,
    archived_samples: after.archived_samples,
  })
}

// The week ends on the latest day that was sent. It has what was sent for that day, and what it had
// before for the others.
pub spec fn is_kept(
  before: State,
  after: State,
  feature: Str,
  day: time.Date,
  sent: Sample,
) -> Bool {
  latest = after.samples.row(feature)?.day else return false
  last = latest.day_number()
  last == max(day.day_number(), (before.samples.row(feature)?.day else day).day_number())
    and every number: Int {
      if number <= last - week {
        kept_on(after, feature, number) is none
      } else if number == day.day_number() {
        kept_on(after, feature, number) is some(kept)
          and kept.day == day
          and identical(kept.sample.value, sent)
      } else {
        identical(kept_on(after, feature, number), kept_on(before, feature, number))
      }
    }
}

// Two days' samples leave the same week, whichever of them arrives first.
pub proof fn order_makes_no_difference(
  start: State,
  one_first: (State, State),
  other_first: (State, State),
  feature: Text,
  one: DaySample,
  other: DaySample,
) {
  require one.day.day_number() != other.day.day_number()
  require is_kept(start, one_first.0, feature, one.day, one.sample.value)
  require is_kept(one_first.0, one_first.1, feature, other.day, other.sample.value)
  require is_kept(start, other_first.0, feature, other.day, other.sample.value)
  require is_kept(other_first.0, other_first.1, feature, one.day, one.sample.value)
  claim every number: Int {
    identical(kept_on(one_first.1, feature, number), kept_on(other_first.1, feature, number))
  }
}

pub fn keep_sample(edit state: State, feature: Str, sent: DaySample) {
  claim is_kept(old state, state, feature, sent.day, sent.sample.value)
  claim if is_filed(old state) {
    is_filed(state)
      and identical(saved_on(state, feature, sent.day.day_number()), some(sent))
      and keeps_other_days(old state, state, feature, sent.day)
  }

  claim only_samples_differ(state, old state)
  claim state.samples.differs_only_at((old state).samples, feature)
  claim every other: Text {
    other == feature or identical(window_of(state, other), window_of(old state, other))
  }

  claim if (old state).samples.row(feature) is some(latest)
      and sent.day.day_number() <= latest.day.day_number() - days_of(state, feature) {
    identical(window_of(state, feature), window_of(old state, feature))
  }

  spec before = state
  was = state.samples.get(feature) else sent
  (was_number, sent_number) = (was.day.day_number(), sent.day.day_number())
  too_old = max(was_number, sent_number) - week
  if sent_number >= was_number { state.samples.put(feature, sent) }

  older = if sent_number < was_number { sent } else { was }
  if sent_number != was_number {
    state.earlier_samples.put((feature, older.day.day_number()), older)
  }

  spec added = state.earlier_samples
  keys = state.earlier_samples.keys_in(:under(feature))
  for at, key in keys {
    invariant every other: (Text, Int) {
      if keys[..at].has(other) and other.1 <= too_old {
        state.earlier_samples.row(other) is none
      } else {
        identical(state.earlier_samples.row(other), added.row(other))
      }
    }

    invariant every other: (Text, Int) {
      if keys[..at].has(other) and other.1 <= too_old {
        identical(state.archived_samples.row(other), added.row(other))
      } else {
        identical(state.archived_samples.row(other), before.archived_samples.row(other))
      }
    }

    if key.1 <= too_old and state.earlier_samples.get(key) is some(leaving) {
      state.archived_samples.put(key, leaving)
      state.earlier_samples.remove(key)
    }
  }

  prove every key: (Text, Int) {
    if key.0 == feature and key.1 <= too_old and added.row(key) is not none {
      state.earlier_samples.row(key) is none
        and identical(state.archived_samples.row(key), added.row(key))
    } else {
      identical(state.earlier_samples.row(key), added.row(key))
        and identical(state.archived_samples.row(key), before.archived_samples.row(key))
    }
  }

  proof windows_carry_over(before, state)
}

pub fn forget_sample(edit state: State, feature: Str, day: time.Date) {
  claim if is_filed(old state) {
    is_filed(state)
      and saved_on(state, feature, day.day_number()) is none
      and keeps_other_days(old state, state, feature, day)
  }

  claim only_samples_differ(state, old state)
  claim state.samples.differs_only_at((old state).samples, feature)
  claim every other: Text {
    other == feature or identical(window_of(state, other), window_of(old state, other))
  }

  claim if (old state).samples.row(feature) is some(latest)
      and day.day_number() <= latest.day.day_number() - days_of(state, feature) {
    identical(window_of(state, feature), window_of(old state, feature))
  }

  spec before = state
  state.earlier_samples.remove((feature, day.day_number()))
  state.archived_samples.remove((feature, day.day_number()))
  if state.samples.get(feature)?.day == day {
    state.samples.remove(feature)
    if latest_left(state, feature) is some(last) { move_week_back(edit state, feature, last) }
  }

  proof windows_carry_over(before, state)
}

fn move_week_back(edit state: State, feature: Str, last: Int) {
  for number in last - (week - 1)..last + 1 {
    invariant every key: (Text, Int) {
      if key.0 == feature and last - week < key.1 < number {
        state.archived_samples.row(key) is none
          and identical(
            state.earlier_samples.row(key),
            (old state).archived_samples.row(key) else (old state).earlier_samples.row(key),
          )
      } else {
        identical(state.archived_samples.row(key), (old state).archived_samples.row(key))
          and identical(state.earlier_samples.row(key), (old state).earlier_samples.row(key))
      }
    }

    // A `get` would hold a second copy of the sample, since removing a row on disk reads it again.
    key = (Text(feature), number)
    _ = state.archived_samples.update(key, returning => state.earlier_samples.put(key, returning))
    state.archived_samples.remove(key)
  }

  latest = state.earlier_samples.get((feature, last)) else panic("that day has a sample")
  state.samples.put(feature, latest)
  state.earlier_samples.remove((feature, last))
}

// The number of the day that takes the latest's place. This doesn't read through the archive.
fn latest_left(state: State, feature: Str) -> Int? {
  claim every number: Int {
    if state.earlier_samples.row((feature, number)) is not none {
      result is some(last)
        and number <= last
        and state.earlier_samples.row((feature, last)) is not none
    }
  }

  claim if every number: Int { state.earlier_samples.row((feature, number)) is none } {
    every number: Int {
      if state.archived_samples.row((feature, number)) is not none {
        result is some(last) and number <= last
      }
    }
  }

  claim if result is some(last) {
    state.earlier_samples.row((feature, last)) is not none
      or state.archived_samples.row((feature, last)) is not none
  }

  if state.earlier_samples.keys_in(:under(feature)).last() is some(key) { return key.1 }
  state.archived_samples.all().under(feature).reversed().limit(1).keys().first().map(key => key.1)
}

// The samples in a trial's window, newest first. It's empty until there's a sample.
pub spec fn window_of(state: State, feature: Str) -> [DaySample] {
  latest = state.samples.row(feature) else return []
  ending_with(latest, state.earlier_samples, feature, days_of(state, feature))
}

// Whether the row is in any of the window's samples.
pub spec fn is_sampled(row: Row, window: [DaySample]) -> Bool {
  any day in window {
    any sampled in day.sample.rows { identical(sampled, row) }
  }
}

spec fn days_of(state: State, feature: Str) -> WindowDays {
  state.trials.row(feature)?.window else 1
}

spec fn ending_with(
  latest: DaySample,
  earlier: EarlierSamples,
  feature: Str,
  days: WindowDays,
) -> [DaySample] {
  decreases days
  claim result.size >= 1 and identical(result[0], latest)

  if days <= 1 { return [latest] }
  later = ending_with(latest, earlier, feature, days - 1)
  first = earlier.row((feature, latest.day.day_number() - (days - 1))) else return later
  later + [first]
}

pub fn read_window(state: State, feature: Str) -> List<DaySample> {
  claim identical(result[..], window_of(state, feature))

  latest = state.samples.get(feature) else return []
  var window: List<DaySample> = [latest]
  for back in 1..state.trial_of(feature).window {
    invariant identical(window[..], ending_with(latest, state.earlier_samples, feature, back))

    if state.earlier_samples.get((feature, latest.day.day_number() - back)) is some(one) {
      window.push(one)
    }
  }

  window
}

pub fn is_before_window(state: State, feature: Str, day: time.Date) -> Bool {
  latest = state.samples.get(feature) else return false
  day.day_number() <= latest.day.day_number() - state.trial_of(feature).window
}
