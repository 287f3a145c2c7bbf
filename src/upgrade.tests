// Starts the server on data from earlier builds.
import time
import server/rules
import server/saved_state
import server/saved_state_disk
import server/scenarios { kill, set_disk_fault, start, TestClient }
import server/store
import ./coverage { Usage }
import ./enrollment { Enrollment }
import ./fixtures { enrolled, portals, row_of }
import ./host { Host }
import ./main
import ./releases { Span }
import ./sample { million, Row, Sample }
import ./scenes {
  ask, enroll, log_in, open_trial, send_sample, set_window, sign_up, with_program, with_trial,
}
import ./site { SiteSize }
import ./state { database }
import ./throttle as allowances
import ./trial { Trial }
import ./window_scenes {
  delete_day, expect_busy_day_counts, expect_tiny_day_is_harmless, measured, rates, send, sizes,
  throttle,
}

// Each is named for what set it apart. The first two differed only in their rules for sizes, so
// their figures are written over this build's. The others had other types, and start an empty
// store.
type EarlierBuild = sized_by_host | scaled_to_latest_day | feedback_in_memory | one_day_throttle

fn EarlierBuild.save(self) {
  match self {
    :sized_by_host => save_sizes_by_host()
    :scaled_to_latest_day => save_sizes_scaled_to_latest_day()
    :feedback_in_memory => save_feedback_in_memory()
    :one_day_throttle => save_one_day_throttle()
  }
}

fn main_after_earlier_build() -> u8 {
  if Env.get("EARLIER_BUILD") is some(name) {
    build = EarlierBuild.from_name(name) else panic("that isn't an earlier build")
    build.save() catch _ { return 1 }
  }

  main.main()
}

// Runs a scene with the trial "portals" open, in which it can call `upgrade_from`.
fn before_upgrade(scene: fn(TestClient, TestClient)) {
  with_program(main_after_earlier_build, [], () => {
    (team, ann) = (log_in("team"), sign_up("ann"))
    _ = open_trial(team, "portals")
    scene(team, ann)
  })
}

fn upgrade_from(build: EarlierBuild) {
  kill()
  start(["EARLIER_BUILD={build.name}"])
}

// Runs a scene on just the data that the build saves. It's given the team.
fn with_data_of(build: EarlierBuild, scene: fn(TestClient)) {
  with_program(
    main_after_earlier_build,
    ["EARLIER_BUILD={build.name}"],
    () => scene(log_in("team")),
  )
}

// What was chosen when big.com's three hosts of 1,000 loads were each a site. They had full use,
// which left 1,000 of the budget's 4,000 for small.com's 1,500. So its rate was 666,666, and this
// is the highest allowance that gives that.
const allowance_by_host = 1500 * 666_667 - 1

fn save_sizes_by_host() {
  with saved_state.Store = saved_state_disk.open(database) {
    database.change(rules.no_caller(), (state, _) => {
      for (id, row) in state.enrollments.all().to_list() {
        name = Str(row.scope.host)
        if name is "www.big.com" | "m.big.com" | "shop.big.com" {
          state.site_sizes.put(("portals", id), SiteSize { loads: 1000 })
        } else if name == "new.big.com" {
          state.site_sizes.remove(("portals", id))
        }
      }

      _ = state.throttles.update("portals", row => { row.allowance = allowance_by_host })
    })
  }
}

test "an earlier build's sizes are replaced before any request is served" with scenarios {
  before_upgrade((team, ann) => {
    rows = [
      row_of("www.big.com", 1000),
      row_of("m.big.com", 1000),
      row_of("shop.big.com", 1000),
      row_of("small.com", 1500),
    ]
    ids = rows.map(row => enroll(ann, "host", Str(row.page)).text_at("id"))
    unsampled = enroll(ann, "host", "new.big.com").text_at("id")
    _ = send_sample(team, "2027-02-28", rows)

    upgrade_from(:sized_by_host)
    for (id, page) in [(ids[0], "www.big.com"), (unsampled, "new.big.com")] {
      expect ask(id, page, 120, 833_332) == "granted"
      expect ask(id, page, 120, 833_333) == "throttled"
    }

    expect ask(ids[3], "small.com", 120, 999_999) == "granted"
  })
}

test "a start leaves a throttle alone if it's right, and needs no room on the disk" with scenarios {
  with_trial((team, ann) => {
    ids = ["a.com", "b.com"].map(name => enroll(ann, "host", name).text_at("id"))
    _ = send_sample(team, "2027-02-28", [row_of("a.com", 4000), row_of("b.com", 4000)])

    kill()
    set_disk_fault(:full, optional: true)
    start([])
    expect ask(ids[0], "a.com", 120, 500_000) == "throttled"
  })
}

test "a start shares out what an earlier build held back for an ended enrollment" with scenarios {
  before_upgrade((team, ann) => {
    id = enroll(ann, "host", "small.com").text_at("id")
    _ = send_sample(team, "2027-02-28", [row_of("small.com", 3000)])

    // That build's allowance is too low for this site, as if another still had its share.
    upgrade_from(:sized_by_host)
    expect ask(id, "small.com", 120, 999_999) == "granted"
  })
}

// What was saved when counts were scaled to the latest day's sample, and that had one page load.
// Both sites had size 1, and one rate let 4,000 of their 9,000 loads through.
fn save_sizes_scaled_to_latest_day() {
  with saved_state.Store = saved_state_disk.open(database) {
    database.change(rules.no_caller(), (state, _) => {
      for key in state.site_sizes.all().keys() {
        state.site_sizes.put(key, SiteSize { loads: 1, peak: 1 })
      }

      _ = state.throttles.update("portals", row => { row.allowance = 444_444 })
    })
  }
}

test "a start scales an earlier build's sizes to the largest sample" with scenarios {
  before_upgrade((team, ann) => {
    set_window(team, 7)
    for name in ["a.com", "b.com"] { _ = enroll(ann, "domain", name) }
    _ = send(team, 1, 8000, 1000)
    _ = send_sample(team, "2027-02-02", [], page_loads: 1)

    upgrade_from(:scaled_to_latest_day)
    expect_tiny_day_is_harmless(team)
  })
}

// Part of what was saved when feedback was kept in memory, and couldn't be marked as used.
data UnmarkedFeedback { text: Text, given_at: Moment }

type FeedbackInMemoryState {
  trials: store.Table<Text, Trial> = store.Table(),
  enrollments: store.Table<Text, Enrollment> = store.Table(),
  feedback: store.Table<(Text, Text, Int), UnmarkedFeedback> = store.Table(),
}

FeedbackInMemoryState is store.Tables

FeedbackInMemoryState is saved_state.Stored {
  fn rules(
    _before: FeedbackInMemoryState,
    _after: FeedbackInMemoryState,
    edit _tx: saved_state.Tx,
  ) {}
}

fn save_feedback_in_memory() {
  earlier_database = saved_state.Database<FeedbackInMemoryState>.new()
  with saved_state.Store = earlier_database.open() {
    earlier_database.change(rules.no_caller(), (state, tx) => {
      state.trials.insert("portals", portals())
      state.enrollments.insert("a", enrolled("ann", :host, "a.com"))
      state.feedback.insert(("portals", "a", 123), UnmarkedFeedback {
        text: "Fine.",
        given_at: tx.now,
      })
    })
  }
}

test "feedback that an earlier build saved can still be read, and is unused" with scenarios {
  with_data_of(:feedback_in_memory, team => {
    expect team.get("/trials/portals/feedback").text_at("items.0.text") == "Fine."
    expect team.get("/trials/portals/enrollments").json_at("items.0.has_feedback") == "true"
  })
}

// Part of what was saved when the throttle followed one day.
data OneDayTrial { description: Text, span: Span, term: Int, ceiling: Int }
data OneDaySample { day: time.Date, sample: Sample }
data OneDayThrottle { day: time.Date, allowance: Int, expected_ppm: Int }

type OneDayState {
  trials: store.Table<Text, OneDayTrial> = store.Table(),
  enrollments: store.Table<Text, Enrollment> = store.Table(),
  usage: store.Table<(Text, time.Date), Usage> = store.Table(),
  samples: store.Table<Text, OneDaySample> = store.Table(),
  throttles: store.Table<Text, OneDayThrottle> = store.Table(),
  sizes: store.Table<(Text, Text, Host), Int> = store.Table(),
}

OneDayState is store.Tables

OneDayState is saved_state.Stored {
  fn rules(_before: OneDayState, _after: OneDayState, edit _tx: saved_state.Tx) {}
}

// A busy day came before this quiet one, and only its figures were kept.
fn save_one_day_throttle() {
  day = time.Date.of(2027, 2, 2) else panic("that's a date")
  rows: List<Row> = [row_of("a.com", 2000), row_of("b.com", 500)]
  earlier_database = saved_state.Database<OneDayState>.new()
  with saved_state.Store = earlier_database.open() {
    earlier_database.change(rules.no_caller(), (state, _) => {
      Trial { description, span, term, ceiling, .. } = portals()
      state.trials.insert("portals", OneDayTrial { description, span, term, ceiling })
      state.samples.insert("portals", OneDaySample {
        day,
        sample: Sample { page_loads: million, rows },
      })

      for (back, used) in [(1, 9000), (0, 2500)] {
        figures = Usage { page_loads: million, used, throttled: 0, uncovered: 0 }
        state.usage.insert(("portals", time.Date.from_day_number(day.day_number() - back)), figures)
      }

      state.throttles.insert("portals", OneDayThrottle {
        day,
        allowance: allowances.unlimited,
        expected_ppm: 2500,
      })

      for row in rows {
        state.enrollments.insert(Text(row.page), enrolled("ann", :domain, Str(row.page)))
        state.sizes.insert(("portals", "domain", row.page), row.used)
      }
    })
  }
}

test "an earlier build's trial has a window of 1, and its sample counts in a wider one"
    with scenarios {
  with_data_of(:one_day_throttle, team => {
    expect team.get("/trials/portals").int_at("window_days") == 1
    expect throttle(team).json_at("days") == `[{"day":"2027-02-02","expected_share_ppm":2500}]`
    expect sizes(team) == [2000, 500]
    expect rates(team) == [million, million]
    set_window(team, 7)
    expect rates(team) == [million, million]

    _ = send_sample(team, "2027-02-01", [row_of("a.com", 8000), row_of("b.com", 1000)])
    expect_busy_day_counts(team)
  })
}

fn with_quiet_day(scene: fn(TestClient)) {
  with_data_of(:one_day_throttle, team => {
    set_window(team, 7)
    scene(team)
  })
}

test "a day can be deleted even if an earlier build kept only its figures" with scenarios {
  with_quiet_day(team => {
    before = throttle(team).body
    expect delete_day(team, 1).status() == 204
    expect measured(team) == [(2, 2500)] and throttle(team).body == before
    expect delete_day(team, 1).status() == 404
  })
}

test "the window moves back onto an earlier build's sample, but not onto figures alone"
    with scenarios {
  with_quiet_day(team => {
    before = throttle(team).body
    _ = send(team, 20, 80_000, 1000)
    expect delete_day(team, 20).status() == 204
    expect throttle(team).body == before

    expect delete_day(team, 2).status() == 204
    expect measured(team) == [(1, 9000)] and throttle(team).status() == 404
    expect rates(team) == [million, million]

    _ = send(team, 1, 8000, 1000)
    expect rates(team) == [375_000, million]
  })
}
