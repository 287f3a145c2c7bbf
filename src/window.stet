// Which of a trial's samples are kept. That's a week of them, ending on the latest day that has
// one.
import time
import ./sample { DaySample, Sample }
import ./state { State }

const week = 7

spec fn kept_on(state: State, feature: Str, day_number: Int) -> DaySample? {
  latest = try state.samples.row(feature)
  if day_number >= latest.day.day_number() {
    return if day_number == latest.day.day_number() { latest } else { none }
  }

  state.earlier_samples.row((feature, day_number))
}

// The week ends on the latest day that was sent. It has what was sent for that day, and what it had
// before for the others.
pub spec fn is_kept(
  before: State,
  after: State,
  feature: Str,
  day: time.Date,
  sent: Sample,
) -> Bool {
  latest = after.samples.row(feature)?.day else return false
  last = latest.day_number()
  last == max(day.day_number(), (before.samples.row(feature)?.day else day).day_number())
    and every number in last - week + 1..=last {
      if number == day.day_number() {
        kept_on(after, feature, number) is some(kept)
          and kept.day == day
          and identical(kept.sample.value, sent)
      } else {
        identical(kept_on(after, feature, number), kept_on(before, feature, number))
      }
    }
}

pub fn keep_sample(edit state: State, feature: Str, sent: DaySample) {
  claim is_kept(old state, state, feature, sent.day, sent.sample.value)

  was = state.samples.get(feature) else sent
  (was_number, sent_number) = (was.day.day_number(), sent.day.day_number())
  too_old = max(was_number, sent_number) - week
  if sent_number >= was_number { state.samples.put(feature, sent) }

  older = if sent_number < was_number { sent } else { was }
  if sent_number != was_number and older.day.day_number() > too_old {
    state.earlier_samples.put((feature, older.day.day_number()), older)
  }

  for key in state.earlier_samples.keys_in(:under(feature)) {
    if key.1 <= too_old { state.earlier_samples.remove(key) }
  }
}
