import json
import server/scenarios { anonymous, kill, start, wait }
import ../fixtures { row_of }
import ../scenes {
  ask, enroll, open_trial, refusal, send_sample, set_release, set_window, with_enrollment,
  with_trial,
}
import ../window_scenes {
  delete_day, listed, measured, rates, send, shares, sizes, throttle, with_week,
}

test "a day's share counts each load once, even if its sample is sent twice" with scenarios {
  with_trial((team, ann) => {
    for kind in ["host", "domain", "script"] { _ = enroll(ann, kind, "a.com") }
    _ = open_trial(team, "popups")
    _ = enroll(ann, "host", "b.com", "popups")

    for _ in 0..2 {
      _ = send_sample(team, "2027-02-28", [row_of("a.com", 70, ["a.com"]), row_of("b.com", 5)])
    }

    expect team.get("/trials/portals/usage").json_at("items")
      == `[{"day":"2027-02-28","page_loads":1000000,"used":70,"throttled":0,"uncovered":5,"share_ppm":70}]`
  })
}

test "an enrollment counts up to the day that it's withdrawn" with scenarios {
  with_trial((team, ann) => {
    _ = ann.post("/enrollments/{enroll(ann, "host", "a.com").text_at("id")}/withdraw", "")
    wait(48h)
    expect send_sample(team, "2027-03-01", [row_of("a.com", 7)]).int_at("used") == 7
    expect send_sample(team, "2027-03-02", [row_of("a.com", 7)]).int_at("used") == 0
  })
}

test "a sample that can't be true is refused" with scenarios {
  with_trial((team, _) => {
    expect refusal(send_sample(team, "2027-03-02", [])) == "400 future_day"
    for body in [
      `{"page_loads":0,"rows":[]}`,
      `{"page_loads":9,"rows":[{"page":"a.com","release":120,"used":-1}]}`,
      `{"page_loads":9,"rows":[{"page":"a.com","release":120,"used":5,"throttled":5}]}`,
    ] {
      expect team.put("/trials/portals/usage/2027-02-28", body).status() == 400
    }

    expect team.get("/trials/portals/usage").int_at("items.size") == 0
  })
}

// Its rows are JSON, so that they can be ones that a `Sample` can't hold.
fn sample_with(rows: [Text]) -> Text { `{"page_loads":1000000,"rows":[` + rows.join(",") + "]}" }

fn row_with(page: Str, used: Int, script_count: Size = 0) -> Text {
  scripts = List.filled_by(script_count, i => "c{i}.org")
  json.object()
    .put("page", page)
    .put("scripts", scripts)
    .put("release", 120)
    .put("used", used)
    .finish()
}

test "too many scripts or rows, or one bad page, refuses a whole sample" with scenarios {
  with_enrollment((team, _, _) => {
    path = "/trials/portals/usage/2025-01-01"
    expect team.put(path, sample_with([row_with("a.com", 8000, script_count: 100)])).status() == 200

    good = row_with("a.com", 1)
    expect team.put(path, sample_with([row_with("a.com", 1, script_count: 101)])).status() == 400
    expect team.put(path, sample_with(List.filled(50_001, good))).status() == 400
    expect team.put(path, sample_with([good, row_with("[::1]", 1)])).status() == 400

    expect team.get("/trials/portals/usage").int_at("items.0.share_ppm") == 8000
    expect sizes(team) == [8000] and rates(team) == [500_000]
  })
}

test "a deleted day is one without a sample, until it's sent again" with scenarios {
  with_week((team, _) => {
    for (day, a, b) in [(1, 2000, 500), (2, 80_000, 1000), (3, 3000, 500)] {
      _ = send(team, day, a, b)
    }

    expect rates(team) == [37_500, million]

    deleted = delete_day(team, 2)
    expect deleted.status() == 204 and deleted.body == ""
    for _ in 0..2 {
      expect measured(team) == [(3, 3500), (1, 2500)] and shares(team) == [(3, 3500), (1, 2500)]
      expect rates(team) == [million, million] and listed(team).is_empty()
      kill()
      start([])
    }

    for path in [
      "portals/usage/2027-02-02",
      "portals/usage/2027-02-04",
      "portals/usage/2026-02-30",
      "portals/usage/9999-12-31",
      "popups/usage/2027-02-01",
    ] {
      expect refusal(team.delete("/trials/{path}")) == "404 not_found"
    }

    expect measured(team) == [(3, 3500), (1, 2500)] and shares(team) == [(3, 3500), (1, 2500)]
    expect send(team, 2, 8000, 1000).int_at("share_ppm") == 9000
    expect rates(team) == [375_000, million]
  })
}

test "deleting a site's busiest day sizes it by its next busiest" with scenarios {
  with_week((team, _) => {
    for (day, a, b) in [(1, 8000, 1000), (2, 5000, 1000), (3, 2000, 500)] {
      _ = send(team, day, a, b)
    }

    expect delete_day(team, 1).status() == 204
    expect listed(team) == ["a.com 5000 2027-02-02 600000"]

    id = team.get("/trials/portals/enrollments").text_at("items.0.id")
    expect ask(id, "a.com", 120, 599_999) == "granted"
    expect ask(id, "a.com", 120, 600_000) == "throttled"
  })
}

test "deleting a day that's long past changes no other day, and no other trial" with scenarios {
  with_week((team, ann) => {
    _ = open_trial(team, "popups")
    for name in ["a.com", "b.com"] { _ = enroll(ann, "domain", name, "popups") }
    for (day, a) in [(1, 9000), (10, 8000)] {
      _ = send(team, day, a, 1000)
      rows = [row_of("a.com", a), row_of("b.com", 1000)]
      _ = send_sample(team, "2027-02-{day.zero_pad(2)}", rows, "popups")
    }

    expect delete_day(team, 1).status() == 204
    expect measured(team) == [(10, 9000)] and rates(team) == [375_000, million]

    // The window has no day 1 to move back to.
    expect delete_day(team, 10).status() == 204
    expect throttle(team).status() == 404
    expect measured(team, "popups") == [(10, 9000), (1, 10_000)]
    expect rates(team, "popups") == [375_000, million]
  })
}

test "a wider window doesn't bring a deleted day back" with scenarios {
  with_week((team, _) => {
    set_window(team, 1)
    _ = send(team, 1, 8000, 1000)
    _ = send(team, 2, 2000, 500)
    expect delete_day(team, 1).status() == 204
    set_window(team, 7)
    expect rates(team) == [million, million] and shares(team) == [(2, 2500)]
  })
}

test "only the team deletes a sample, and a trial without any starts afresh" with scenarios {
  release = each(120, 131)  // At 131, the trial is over.
  with_week((team, ann) => {
    _ = send(team, 1, 8000, 1000)
    set_release(team, release)
    expect delete_day(ann, 1).status() == 403
    expect delete_day(anonymous(), 1).status() == 401
    expect measured(team) == [(1, 9000)] and rates(team) == [375_000, million]

    expect delete_day(team, 1).status() == 204
    for _ in 0..2 {
      expect measured(team).is_empty() and listed(team).is_empty()
      expect throttle(team).status() == 404
      expect sizes(team) == [0, 0] and rates(team) == [million, million]
      kill()
      start([])
    }
  })
}
