// What a window holds, and why a sample for another day or trial leaves it alone.
part of window

proof fn holds_each_day(
  latest: DaySample,
  earlier: EarlierSamples,
  feature: Str,
  days: WindowDays,
) {
  decreases days
  claim every back in 1..days {
    if earlier.row((feature, latest.day.day_number() - back)) is some(kept) {
      any one in ending_with(latest, earlier, feature, days) { identical(one, kept) }
    }
  }

  claim every one in ending_with(latest, earlier, feature, days) {
    identical(one, latest) or any back in 1..days {
      earlier.row((feature, latest.day.day_number() - back)) is some(kept) and identical(one, kept)
    }
  }

  if days > 1 { holds_each_day(latest, earlier, feature, days - 1) }
}

// The window has the kept sample of each of its calendar days, and no other.
pub proof fn window_is_its_days(state: State, feature: Text, latest: DaySample) {
  require identical(state.samples.row(feature), some(latest))

  spec last = latest.day.day_number()
  claim every back in 0..days_of(state, feature) {
    if kept_on(state, feature, last - back) is some(kept) {
      any one in window_of(state, feature) { identical(one, kept) }
    }
  }

  claim every one in window_of(state, feature) {
    any back in 0..days_of(state, feature) {
      kept_on(state, feature, last - back) is some(kept) and identical(one, kept)
    }
  }

  holds_each_day(latest, state.earlier_samples, feature, days_of(state, feature))
}

// However it got there, the window ends on the latest day that's saved, and none of its days is
// left in the archive. It's empty only if nothing is saved.
pub proof fn window_misses_nothing(state: State, feature: Text, number: Int) {
  require is_filed(state) and saved_on(state, feature, number) is not none
  claim state.samples.row(feature) is some(latest)
    and number <= latest.day.day_number()
    and (number <= latest.day.day_number() - days_of(state, feature)
      or any one in window_of(state, feature) {
        identical(some(one), saved_on(state, feature, number))
      })

  if state.samples.row(feature) is some(latest) { window_is_its_days(state, feature, latest) }
}

proof fn needs_only_its_days(
  latest: DaySample,
  one: EarlierSamples,
  other: EarlierSamples,
  feature: Str,
  days: WindowDays,
) {
  decreases days
  require every back in 1..days {
    identical(
      one.row((feature, latest.day.day_number() - back)),
      other.row((feature, latest.day.day_number() - back)),
    )
  }

  claim identical(
    ending_with(latest, one, feature, days),
    ending_with(latest, other, feature, days),
  )

  if days > 1 { needs_only_its_days(latest, one, other, feature, days - 1) }
}

spec fn has_same_days(before: State, after: State, feature: Str) -> Bool {
  latest = before.samples.row(feature) else return after.samples.row(feature) is none
  identical(after.samples.row(feature), some(latest))
    and days_of(after, feature) == days_of(before, feature)
    and every back in 1..days_of(before, feature) {
      identical(
        after.earlier_samples.row((feature, latest.day.day_number() - back)),
        before.earlier_samples.row((feature, latest.day.day_number() - back)),
      )
    }
}

proof fn windows_carry_over(before: State, after: State) {
  claim every feature: Text {
    if has_same_days(before, after, feature) {
      identical(window_of(after, feature), window_of(before, feature))
    }
  } by {
    if before.samples.row(feature) is some(latest) {
      needs_only_its_days(
        latest,
        after.earlier_samples,
        before.earlier_samples,
        feature,
        days_of(before, feature),
      )
    }
  }
}
