import ./fixtures { row_of, sample_on }

// The kept samples' day numbers and loads, oldest first.
fn days_kept(state: State, feature: Str) -> List<(Int, Int)> {
  kept = state.earlier_samples.all().under(feature).values()
    + state.samples.get_all([feature]).map(it => it.1)
  kept.map(one => (Int(one.day.day_number()), one.sample.rows.sum(row => row.asked())))
}

type FewDays = Int where -3 <= it <= 16

test "just the last sample for each day of the latest week is kept" (sent: List<(FewDays, u8)>) {
  var state = State {}, last_sent = Map<Int, Int>()
  keep_sample(edit state, "popups", sample_on(-4, []))
  keep_sample(edit state, "popups", sample_on(-5, []))
  for (day, loads) in sent {
    keep_sample(edit state, "portals", sample_on(day, [row_of("a.com", loads)]))
    last_sent[day] = loads
  }

  latest = last_sent.keys().max() else 0
  expect days_kept(state, "portals")
    == last_sent.map((day, loads) => (day, loads)).filter(((day, _)) => latest - day < 7).sorted()
  expect days_kept(state, "popups") == [(-5, 0), (-4, 0)]
}
