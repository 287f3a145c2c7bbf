// Which of a trial's samples are kept, and which of those its throttle goes by. A whole week is
// kept, ending on the latest day that has a sample, so that the window can be widened at any time.
import time
import ./sample { DaySample, Sample }
import ./state { EarlierSamples, State }
import ./trial { week }

spec fn kept_on(state: State, feature: Str, day_number: Int) -> DaySample? {
  latest = try state.samples.row(feature)
  if day_number >= latest.day.day_number() {
    return if day_number == latest.day.day_number() { latest } else { none }
  }

  state.earlier_samples.row((feature, day_number))
}

// The week ends on the latest day that was sent. It has what was sent for that day, and what it had
// before for the others.
pub spec fn is_kept(
  before: State,
  after: State,
  feature: Str,
  day: time.Date,
  sent: Sample,
) -> Bool {
  latest = after.samples.row(feature)?.day else return false
  last = latest.day_number()
  last == max(day.day_number(), (before.samples.row(feature)?.day else day).day_number())
    and every number in last - week + 1..=last {
      if number == day.day_number() {
        kept_on(after, feature, number) is some(kept)
          and kept.day == day
          and identical(kept.sample.value, sent)
      } else {
        identical(kept_on(after, feature, number), kept_on(before, feature, number))
      }
    }
}

pub fn keep_sample(edit state: State, feature: Str, sent: DaySample) {
  claim is_kept(old state, state, feature, sent.day, sent.sample.value)

  was = state.samples.get(feature) else sent
  (was_number, sent_number) = (was.day.day_number(), sent.day.day_number())
  too_old = max(was_number, sent_number) - week
  if sent_number >= was_number { state.samples.put(feature, sent) }

  older = if sent_number < was_number { sent } else { was }
  if sent_number != was_number and older.day.day_number() > too_old {
    state.earlier_samples.put((feature, older.day.day_number()), older)
  }

  for key in state.earlier_samples.keys_in(:under(feature)) {
    if key.1 <= too_old { state.earlier_samples.remove(key) }
  }
}

// The samples in a trial's window, newest first. It's empty until there's a sample.
pub spec fn window_of(state: State, feature: Str) -> [DaySample] {
  latest = state.samples.row(feature) else return []
  ending_with(latest, state.earlier_samples, feature, state.trials.row(feature)?.window else 1)
}

spec fn ending_with(
  latest: DaySample,
  earlier: EarlierSamples,
  feature: Str,
  days: Int,
) -> [DaySample] {
  decreases days
  claim result.size >= 1 and identical(result[0], latest)

  if days <= 1 { return [latest] }
  later = ending_with(latest, earlier, feature, days - 1)
  first = earlier.row((feature, latest.day.day_number() - (days - 1))) else return later
  later + [first]
}

pub fn read_window(state: State, feature: Str) -> List<DaySample> {
  claim identical(result[..], window_of(state, feature))

  latest = state.samples.get(feature) else return []
  trial = state.trials.get(feature) else panic("a trial is never removed")
  var window: List<DaySample> = [latest]
  for back in 1..trial.window {
    invariant identical(window[..], ending_with(latest, state.earlier_samples, feature, back))

    if state.earlier_samples.get((feature, latest.day.day_number() - back)) is some(one) {
      window.push(one)
    }
  }

  window
}

pub fn is_before_window(state: State, feature: Str, day: time.Date) -> Bool {
  latest = state.samples.get(feature) else return false
  trial = state.trials.get(feature) else panic("a trial is never removed")
  day.day_number() <= latest.day.day_number() - trial.window
}
