import tasks
import server/scenarios { kill, start }
import ./fixtures { row_of, sample_on }
import ./sample { million, Row }
import ./scenes { enroll, send_sample, set_window, sign_up, with_trial }
import ./window_scenes {
  delete_day, expect_busy_day_counts, expect_tiny_day_is_harmless, listed, measured, rates, send,
  shares, sizes, throttle, with_week,
}

fn day_and_loads(one: DaySample) -> (Int, Int) {
  (Int(one.day.day_number()), one.sample.rows.sum(row => row.asked()))
}

// These two are oldest first.
fn days_kept(state: State, feature: Str) -> List<(Int, Int)> {
  kept = state.earlier_samples.all().under(feature).values()
    + state.samples.get_all([feature]).map(it => it.1)
  kept.map(day_and_loads)
}

fn days_archived(state: State, feature: Str) -> List<(Int, Int)> {
  state.archived_samples.all().under(feature).values().map(day_and_loads)
}

type FewDays = Int where -3 <= it <= 16

test "each day's last sample is kept if it's in the latest week, and else archived" (
  sent: List<(FewDays, u8)>,
) {
  var state = State {}, last_sent = Map<Int, Int>()
  keep_sample(edit state, "popups", sample_on(-4, []))
  keep_sample(edit state, "popups", sample_on(-5, []))
  for (day, loads) in sent {
    keep_sample(edit state, "portals", sample_on(day, [row_of("a.com", loads)]))
    last_sent[day] = loads
  }

  latest = last_sent.keys().max() else 0
  all = last_sent.map((day, loads) => (day, loads)).sorted()
  expect days_kept(state, "portals") == all.filter(((day, _)) => latest - day < 7)
  expect days_archived(state, "portals") == all.filter(((day, _)) => latest - day >= 7)
  expect days_kept(state, "popups") == [(-5, 0), (-4, 0)]
}

type FewWeeks = Int where -3 <= it <= 30

// Deleting a drawn day would seldom hit one that has a sample, so a step counts back from the
// latest.
type Step = send(FewWeeks, u8) | delete_latest | delete(back: u8)

test "after any deletions, the week is the latest that's left, and the rest is archived" (
  steps: List<Step>,
) {
  var state = State {}, left = Map<Int, Int>()
  for day in [0, 9, 10] { keep_sample(edit state, "popups", sample_on(day, [])) }
  for step in steps {
    if step is :send(day, loads) {
      keep_sample(edit state, "portals", sample_on(day, [row_of("a.com", loads)]))
      left[day] = loads
    } else if not left.is_empty() {
      back = if step is :delete(drawn) { Int(drawn) % left.size } else { 0 }
      day = left.keys().sorted().reversed()[back]
      forget_sample(edit state, "portals", time.Date.from_day_number(day))
      _ = left.swap_remove(day)
    }

    latest = left.keys().max() else 0
    all = left.map((day, loads) => (day, loads)).sorted()
    expect state.samples.get("portals").map(day_and_loads) == all.last()
    expect days_kept(state, "portals") == all.filter(((day, _)) => latest - day < 7)
    expect days_archived(state, "portals") == all.filter(((day, _)) => latest - day >= 7)
  }

  expect days_kept(state, "popups") == [(9, 0), (10, 0)]
  expect days_archived(state, "popups") == [(0, 0)]
}

test "a busy day holds the throttle until it leaves the window" with scenarios {
  with_week((team, _) => {
    _ = send(team, 1, 8000, 1000)
    _ = send(team, 2, 2000, 500)
    expect_busy_day_counts(team)

    _ = send(team, 7, 2000, 500)
    expect rates(team) == [375_000, million]
    _ = send(team, 8, 2000, 500)
    expect rates(team) == [million, million]
    expect shares(team) == [(8, 2500), (7, 2500), (2, 2500)] and listed(team).is_empty()

    before = throttle(team).body
    expect send(team, 1, 9000, 1000).int_at("share_ppm") == 10_000
    expect throttle(team).body == before and rates(team) == [million, million]
  })
}

test "a wider window counts the samples that were sent while it was narrower" with scenarios {
  with_week((team, _) => {
    set_window(team, 1)
    _ = send(team, 2, 2000, 500)
    _ = send(team, 1, 8000, 1000)
    expect rates(team) == [million, million] and shares(team) == [(2, 2500)]

    kill()
    start([])
    set_window(team, 7)
    expect_busy_day_counts(team)
    _ = send(team, 1, 5000, 1000)
    expect sizes(team) == [5000, 1000] and rates(team) == [600_000, million]

    set_window(team, 1)
    expect sizes(team) == [2000, 500] and rates(team) == [million, million]
  })
}

test "different days' peaks aren't added together" with scenarios {
  with_week((team, _) => {
    _ = send(team, 1, 3500, 400)
    _ = send(team, 2, 400, 3500)
    expect sizes(team) == [3500, 3500] and rates(team) == [million, million]
    expect throttle(team).int_at("expected_share_ppm") == 3900

    _ = send(team, 3, 3500, 3500)
    expect rates(team) == [571_428, 571_428]
    expect shares(team) == [(3, 4000), (2, 2229), (1, 2229)]

    first = team.get("/trials/portals/throttle/sites?limit=1")
    second = team.get("/trials/portals/throttle/sites?limit=1&from={first.text_at("next")}")
    expect first.json_at("items")
      == `[{"site":"a.com","sampled_loads":3500,"peak_day":"2027-02-03","rate_ppm":571428}]`
    expect second.body
      == `{"items":` + first.json_at("items").replace("a.com", "b.com") + `,"next":null}`
  })
}

test "counts are scaled to the window's largest sample, however large" with scenarios {
  with_week((team, _) => {
    _ = send(team, 1, 20_000, 3000, 3_000_000)
    _ = send(team, 2, 5000, 500)
    expect sizes(team) == [20_000, 3000] and rates(team) == [450_000, million]

    _ = send(team, 1, 2_000_000_000, 300_000_000, 300_000_000_000)
    _ = send(team, 2, 5_000_000_000, 500_000_000, 1_000_000_000_000)
    expect sizes(team) == [6_666_666_667, 1_000_000_000] and rates(team) == [450_000, million]
  })
}

test "the scale follows the largest sample as days leave the window" with scenarios {
  with_week((team, _) => {
    _ = send(team, 1, 8000, 1000)
    _ = send(team, 2, 2000, 500, 2_000_000)
    _ = send(team, 3, 1000, 250, 500_000)
    expect sizes(team) == [16_000, 2000] and rates(team) == [375_000, million]
    expect listed(team) == ["a.com 16000 2027-02-01 375000"]
    expect throttle(team).int_at("full_use_up_to") == 6000

    expect delete_day(team, 2).status() == 204
    expect sizes(team) == [8000, 1000] and rates(team) == [375_000, million]
    expect throttle(team).int_at("full_use_up_to") == 3000

    set_window(team, 1)
    expect sizes(team) == [1000, 250] and rates(team) == [million, million]
  })
}

test "a tiny sample changes no size or rate, even as the latest" with scenarios {
  days = each([1, 2], [2, 1])
  with_week((team, _) => {
    for day in days {
      _ = if day == 1 {
        send(team, 1, 8000, 1000)
      } else {
        send_sample(team, "2027-02-02", [], page_loads: 1)
      }
    }

    expect_tiny_day_is_harmless(team)
  })
}

test "enrollments and suffixes go by a site that's only in an earlier day's sample" with scenarios {
  with_week((team, ann) => {
    _ = send_sample(team, "2027-02-01", [row_of("u.pages.io", 6000), row_of("v.pages.io", 1000)])
    _ = send_sample(team, "2027-02-02", [])
    anns = enroll(ann, "host", "u.pages.io")
    expect anns.int_at("rate_ppm") == 666_666
    _ = enroll(sign_up("bob"), "host", "v.pages.io")
    expect rates(team)[2..] == [571_428, 571_428]
    expect listed(team) == ["pages.io 7000 2027-02-01 571428"]

    _ = team.put("/suffixes/pages.io", "")
    expect rates(team)[2..] == [500_000, million]
    _ = ann.post("/enrollments/{anns.text_at("id")}/withdraw", "")
    expect throttle(team).json_at("full_use_up_to") == "null" and listed(team).is_empty()
  })
}

test "whatever fails or races, two days' samples and a wider window end alike" with scenarios {
  with_week((team, _) => {
    set_window(team, 1)
    (busy, quiet, widened) = simulate(
      () => tasks.all(
        () => send(team, 1, 8000, 1000),
        () => send(team, 2, 2000, 500),
        () => team.patch("/trials/portals", `{"window_days":7}`),
      )
    )

    if busy.end is not :status(200) { _ = send(team, 1, 8000, 1000) }
    if quiet.end is not :status(200) { _ = send(team, 2, 2000, 500) }
    if widened.end is not :status(200) { set_window(team, 7) }
    expect_busy_day_counts(team)
  })
}

test "deleting a sample with too late a date brings back the week that it displaced"
    with scenarios {
  wrong_day = each(3, 8, 9, 28)
  with_week((team, _) => {
    _ = send(team, 1, 8000, 1000)
    _ = send(team, 2, 2000, 500)
    _ = send(team, wrong_day, 100, 100, 3_000_000)

    kill()
    start([])
    expect delete_day(team, wrong_day).status() == 204
    expect_busy_day_counts(team)

    kill()
    start([])
    expect_busy_day_counts(team)
  })
}

test "the window moves back onto days that were sent or replaced while they were outside it"
    with scenarios {
  with_week((team, _) => {
    _ = send(team, 1, 50_000, 1000)
    for day in [10, 20] { _ = send(team, day, 100, 100) }
    _ = send(team, 1, 8000, 1000)
    _ = send(team, 2, 2000, 500)

    expect delete_day(team, 20).status() == 204
    expect shares(team) == [(10, 200)]
    expect delete_day(team, 10).status() == 204
    expect_busy_day_counts(team)
  })
}

test "whatever fails or races, two deletions and a late sample end alike" with scenarios {
  with_week((team, _) => {
    _ = send(team, 1, 8000, 1000)
    for day in [3, 20] { _ = send(team, day, 80_000, 1000) }
    (archived, latest, late) = simulate(
      () => tasks.all(
        () => delete_day(team, 3),
        () => delete_day(team, 20),
        () => send(team, 2, 2000, 500),
      )
    )

    // A deletion that wasn't confirmed may have been saved, but never in part.
    for (day, reply) in [(3, archived), (20, latest)] {
      if measured(team).any(it => it.0 == day) {
        expect reply.end is not :status(204) and shares(team)[0].0 >= day
        expect delete_day(team, day).status() == 204
      }
    }

    if late.end is not :status(200) { _ = send(team, 2, 2000, 500) }
    expect_busy_day_counts(team)
  })
}

// Each day's use is what the rates from the day before let through. 2027-02-01 is a Monday.
test "a quiet weekend takes Monday past the ceiling, unless the window is a week" with scenarios {
  window = each(1, 7)
  with_trial((team, ann) => {
    set_window(team, window)
    for i in 0..20 { _ = enroll(ann, "domain", "site{i}.com") }

    var share = 0
    for day in 1..=8 {
      allowed = rates(team)
      rows = List.filled_by(20, i => {
        asked = 40 * (i + 1) / if day is 6 | 7 { 2 } else { 1 }
        used = asked * allowed[i] / million
        Row { ..row_of("site{i}.com", used), throttled: asked - used }
      })

      share = send_sample(team, "2027-02-0{day}", rows).int_at("share_ppm")
    }

    expect if window == 7 { 3900 < share <= 4000 } else { share > 5000 }
  })
}
