// Starts the server on data from earlier builds. Where only their rules for sizes differed, their
// figures are written into this one's tables.
import time
import server/rules
import server/saved_state
import server/saved_state_disk
import server/scenarios { kill, set_disk_fault, start, TestClient }
import server/store
import ./coverage { Usage }
import ./enrollment { Enrollment }
import ./fixtures { enrolled, host_named, portals, row_of }
import ./main
import ./host { Host }
import ./releases { Span }
import ./sample { million, Row, Sample }
import ./scenes {
  ask, column, enroll, log_in, open_trial, send_sample, set_window, sign_up, with_trial,
}
import ./throttle { unlimited }
import ./site { SiteSize }
import ./state { database }
import ./trial { Trial }
import ./window_scenes {
  delete_day, expect_busy_day_counts, expect_tiny_day_is_harmless, measured, rates, send,
}

fn save_old_throttle() {
  with saved_state.Store = saved_state_disk.open(database) {
    database.change(rules.no_caller(), (state, _) => {
      for (id, row) in state.enrollments.all().to_list() {
        name = Str(row.scope.host)
        if name is "www.big.com" | "m.big.com" | "shop.big.com" {
          state.site_sizes.put(("portals", id), SiteSize { loads: 1000 })
        } else if name == "new.big.com" {
          state.site_sizes.remove(("portals", id))
        }
      }

      _ = state.throttles.update("portals", row => { row.allowance = 1_000_000_499 })
    })
  }
}

fn main_after_old_build() -> u8 {
  if Env.get("OLD_DATA") is not none {
    save_old_throttle() catch _ { return 1 }
  }

  main.main()
}

test "an earlier build's sizes are replaced before any request is served" with scenarios {
  scenarios.run(
    main_after_old_build,
    settings: ["ADMIN_NAME=team", "ADMIN_PASSWORD=team password"],
    () => {
      (team, ann) = (log_in("team"), sign_up("ann"))
      _ = open_trial(team, "portals")
      rows = [
        row_of("www.big.com", 1000),
        row_of("m.big.com", 1000),
        row_of("shop.big.com", 1000),
        row_of("small.com", 1500),
      ]
      ids = rows.map(row => enroll(ann, "host", Str(row.page)).text_at("id"))
      unsampled = enroll(ann, "host", "new.big.com").text_at("id")
      _ = send_sample(team, "2027-02-28", rows)

      kill()
      start(["OLD_DATA=1"])
      for (id, page) in [(ids[0], "www.big.com"), (unsampled, "new.big.com")] {
        expect ask(id, page, 120, 833_332) == "granted"
        expect ask(id, page, 120, 833_333) == "throttled"
      }

      expect ask(ids[3], "small.com", 120, 999_999) == "granted"
    },
  )
}

test "a start leaves a throttle alone if it's right, and needs no room on the disk" with scenarios {
  with_trial((team, ann) => {
    ids = ["a.com", "b.com"].map(name => enroll(ann, "host", name).text_at("id"))
    _ = send_sample(team, "2027-02-28", [row_of("a.com", 4000), row_of("b.com", 4000)])

    kill()
    set_disk_fault(:full, optional: true)
    start([])
    expect ask(ids[0], "a.com", 120, 500_000) == "throttled"
  })
}

test "a start shares out what an earlier build held back for an ended enrollment" with scenarios {
  scenarios.run(
    main_after_old_build,
    settings: ["ADMIN_NAME=team", "ADMIN_PASSWORD=team password"],
    () => {
      (team, ann) = (log_in("team"), sign_up("ann"))
      _ = open_trial(team, "portals")
      id = enroll(ann, "host", "small.com").text_at("id")
      _ = send_sample(team, "2027-02-28", [row_of("small.com", 3000)])

      kill()
      start(["OLD_DATA=1"])
      expect ask(id, "small.com", 120, 999_999) == "granted"
    },
  )
}

// What was saved when counts were scaled to the latest day's sample, and that had one page load.
fn save_tiny_sizes() {
  with saved_state.Store = saved_state_disk.open(database) {
    database.change(rules.no_caller(), (state, _) => {
      for key in state.site_sizes.all().keys() {
        state.site_sizes.put(key, SiteSize { loads: 1, peak: 1 })
      }

      _ = state.throttles.update("portals", row => { row.allowance = 444_444 })
    })
  }
}

fn main_after_tiny_sizes() -> u8 {
  if Env.get("OLD_DATA") is not none {
    save_tiny_sizes() catch _ { return 1 }
  }

  main.main()
}

test "a start scales an earlier build's sizes to the largest sample" with scenarios {
  scenarios.run(
    main_after_tiny_sizes,
    settings: ["ADMIN_NAME=team", "ADMIN_PASSWORD=team password"],
    () => {
      (team, ann) = (log_in("team"), sign_up("ann"))
      _ = open_trial(team, "portals")
      set_window(team, 7)
      for name in ["a.com", "b.com"] { _ = enroll(ann, "domain", name) }
      _ = send(team, 1, 8000, 1000)
      _ = send_sample(team, "2027-02-02", [], page_loads: 1)

      kill()
      start(["OLD_DATA=1"])
      expect_tiny_day_is_harmless(team)
    },
  )
}

// Part of what was saved when feedback was kept in memory, and couldn't be marked as used.
data OldFeedback { text: Text, given_at: Moment }

type OldState {
  trials: store.Table<Text, Trial> = store.Table(),
  enrollments: store.Table<Text, Enrollment> = store.Table(),
  feedback: store.Table<(Text, Text, Int), OldFeedback> = store.Table(),
}

OldState is store.Tables

OldState is saved_state.Stored {
  fn rules(_before: OldState, _after: OldState, edit _tx: saved_state.Tx) {}
}

fn save_old_feedback() {
  old_database = saved_state.Database<OldState>.new()
  with saved_state.Store = old_database.open() {
    old_database.change(rules.no_caller(), (state, tx) => {
      state.trials.insert("portals", portals())
      state.enrollments.insert("a", enrolled("ann", :host, "a.com"))
      state.feedback.insert(("portals", "a", 123), OldFeedback { text: "Fine.", given_at: tx.now })
    })
  }
}

fn main_after_old_feedback() -> u8 {
  save_old_feedback() catch _ { return 1 }
  main.main()
}

test "feedback that an earlier build saved can still be read, and is unused" with scenarios {
  scenarios.run(
    main_after_old_feedback,
    settings: ["ADMIN_NAME=team", "ADMIN_PASSWORD=team password"],
    () => {
      team = log_in("team")
      expect team.get("/trials/portals/feedback").text_at("items.0.text") == "Fine."
      expect team.get("/trials/portals/enrollments").json_at("items.0.has_feedback") == "true"
    },
  )
}

// Part of what was saved when the throttle followed one day.
data OneDayTrial { description: Text, span: Span, term: Int, ceiling: Int }
data OneDaySample { day: time.Date, sample: Sample }
data OneDayThrottle { day: time.Date, allowance: Int, expected_ppm: Int }

type OneDayState {
  trials: store.Table<Text, OneDayTrial> = store.Table(),
  enrollments: store.Table<Text, Enrollment> = store.Table(),
  usage: store.Table<(Text, time.Date), Usage> = store.Table(),
  samples: store.Table<Text, OneDaySample> = store.Table(),
  throttles: store.Table<Text, OneDayThrottle> = store.Table(),
  sizes: store.Table<(Text, Text, Host), Int> = store.Table(),
}

OneDayState is store.Tables

OneDayState is saved_state.Stored {
  fn rules(_before: OneDayState, _after: OneDayState, edit _tx: saved_state.Tx) {}
}

// A busy day came before this quiet one, and only its figures were kept.
fn save_quiet_day() {
  day = time.Date.of(2027, 2, 2) else panic("that's a date")
  rows: List<Row> = [row_of("a.com", 2000), row_of("b.com", 500)]
  old_database = saved_state.Database<OneDayState>.new()
  with saved_state.Store = old_database.open() {
    old_database.change(rules.no_caller(), (state, _) => {
      Trial { description, span, term, ceiling, .. } = portals()
      state.trials.insert("portals", OneDayTrial { description, span, term, ceiling })
      state.samples.insert("portals", OneDaySample {
        day,
        sample: Sample { page_loads: million, rows },
      })

      for (back, used) in [(1, 9000), (0, 2500)] {
        figures = Usage { page_loads: million, used, throttled: 0, uncovered: 0 }
        state.usage.insert(("portals", time.Date.from_day_number(day.day_number() - back)), figures)
      }

      state.throttles.insert("portals", OneDayThrottle {
        day,
        allowance: unlimited,
        expected_ppm: 2500,
      })

      for row in rows {
        state.enrollments.insert(Text(row.page), enrolled("ann", :domain, Str(row.page)))
        state.sizes.insert(("portals", "domain", row.page), row.used)
      }
    })
  }
}

fn main_after_quiet_day() -> u8 {
  save_quiet_day() catch _ { return 1 }
  main.main()
}

test "an earlier build's trial has a window of 1, and its sample counts in a wider one"
    with scenarios {
  scenarios.run(
    main_after_quiet_day,
    settings: ["ADMIN_NAME=team", "ADMIN_PASSWORD=team password"],
    () => {
      team = log_in("team")
      expect team.get("/trials/portals").int_at("window_days") == 1
      expect team.get("/trials/portals/throttle").json_at("days")
        == `[{"day":"2027-02-02","expected_share_ppm":2500}]`
      expect column(team, "sampled_loads") == [2000, 500]
      expect column(team, "rate_ppm") == [million, million]
      set_window(team, 7)
      expect column(team, "rate_ppm") == [million, million]

      _ = send_sample(team, "2027-02-01", [row_of("a.com", 8000), row_of("b.com", 1000)])
      expect_busy_day_counts(team)
    },
  )
}

const throttle_path = "/trials/portals/throttle"

fn with_quiet_day(scene: fn(TestClient)) {
  scenarios.run(
    main_after_quiet_day,
    settings: ["ADMIN_NAME=team", "ADMIN_PASSWORD=team password"],
    () => {
      team = log_in("team")
      set_window(team, 7)
      scene(team)
    },
  )
}

test "a day can be deleted even if an earlier build kept only its figures" with scenarios {
  with_quiet_day(team => {
    before = team.get(throttle_path).body
    expect delete_day(team, 1).status() == 204
    expect measured(team) == [(2, 2500)] and team.get(throttle_path).body == before
    expect delete_day(team, 1).status() == 404
  })
}

test "the window moves back onto an earlier build's sample, but not onto figures alone"
    with scenarios {
  with_quiet_day(team => {
    before = team.get(throttle_path).body
    _ = send(team, 20, 80_000, 1000)
    expect delete_day(team, 20).status() == 204
    expect team.get(throttle_path).body == before

    expect delete_day(team, 2).status() == 204
    expect measured(team) == [(1, 9000)] and team.get(throttle_path).status() == 404
    expect rates(team) == [million, million]

    _ = send(team, 1, 8000, 1000)
    expect rates(team) == [375_000, million]
  })
}
