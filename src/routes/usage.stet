// The routes by which the team sends and deletes daily samples, and sees what they measured.
import error
import json { Json }
import time
import server/http { Request, Response, Staff }
import server/verbs { Verbs }
import ./limits
import ./paging { Page, Paging }
import ../access
import ../coverage { Usage }
import ../metering
import ../sample { million, Sample }
import ../state { database }
import ../throttle { unlimited }
import ../trial { Feature }

pub fn add_routes(edit router: http.Router<Text>) {
  router.read("GET /trials/:feature/usage", list)
  router.read("GET /trials/:feature/throttle", show_throttle)

  // A body full of short script names takes many times its size once it's read.
  router.with(http.Options { ..limits.heavy, max_body: 16 << 20 }, group => {
    group.write("PUT /trials/:feature/usage/:day", record)
  })

  router.with(limits.heavy, group => { group.write("DELETE /trials/:feature/usage/:day", delete) })
}

data UsageView is Json {
  day: time.Date,
  page_loads: Int,
  used: Int,
  throttled: Int,
  uncovered: Int,
  share_ppm: Int,
}

fn view(day: time.Date, measured: Usage) -> UsageView {
  // The share is the loads that were used, in millionths of all the page loads, rounded up.
  claim if measured.page_loads > 0 {
    0 <= result.share_ppm * measured.page_loads - measured.used * 1_000_000 < measured.page_loads
  }

  Usage { page_loads, used, throttled, uncovered } = measured
  share_ppm = (used * million).ceil_div(page_loads)
  UsageView { day, page_loads, used, throttled, uncovered, share_ppm }
}

fn record(
  caller: Staff<Text>,
  request: Request,
  feature: Feature,
  day: time.Date,
  sample: Sample,
) -> Response {
  database.write(request, caller, (state, tx) => {
    trial = access.known_trial(state, feature)
    error.check(day <= time.date(tx.now), "that day hasn't begun yet in UTC", code: "future_day")
    http.json_of(200, view(day, metering.record_sample(edit state, feature, trial, day, sample)))
  })
}

fn delete(caller: Staff<Text>, request: Request, feature: Feature, day: time.Date) -> Response {
  database.write(request, caller, (state, _) => {
    trial = access.known_trial(state, feature)

    // An earlier build may have kept the day's figures, and not its rows.
    if not state.usage.has((feature, day)) { fail error.not_found() }
    metering.delete_sample(edit state, feature, trial, day)
    http.empty(204)
  })
}

fn list(_: Staff<Text>, request: Request, feature: Feature, wanted: Paging) -> Page<UsageView> {
  database.read(request, state => {
    _ = access.known_trial(state, feature)
    rows = state.usage.all().under(feature).reversed()
    Page(rows.page(wanted.from, wanted.limit, ((_, day), measured) => view(day, measured)))
  })
}

data DayView is Json { day: time.Date, expected_share_ppm: Int }

// Sites with more sampled loads than `full_use_up_to` are throttled. It's null if none are.
data ThrottleView {
  day: time.Date,
  full_use_up_to: Int?,
  expected_share_ppm: Int,
  days: List<DayView>,
}

ThrottleView is Json { writes_null = true }

fn show_throttle(_: Staff<Text>, feature: Feature) -> ThrottleView {
  current = error.found(database.state().throttles.get(feature))
  ThrottleView {
    day: current.day,
    full_use_up_to: if current.allowance < unlimited { current.allowance / million } else { none },
    expected_share_ppm: current.expected_ppm,
    days: current.days.map(one => DayView { day: one.day, expected_share_ppm: one.expected_ppm }),
  }
}
