import server/scenarios { wait }
import ../fixtures { row_of }
import ../scenes { enroll, open_trial, refusal, send_sample, with_trial }

test "a day's share counts each load once, even if its sample is sent twice" with scenarios {
  with_trial((team, ann) => {
    for kind in ["host", "domain", "script"] { _ = enroll(ann, kind, "a.com") }
    _ = open_trial(team, "popups")
    _ = enroll(ann, "host", "b.com", "popups")

    for _ in 0..2 {
      _ = send_sample(team, "2027-02-28", [row_of("a.com", 70, ["a.com"]), row_of("b.com", 5)])
    }

    expect team.get("/trials/portals/usage").json_at("items")
      == `[{"day":"2027-02-28","page_loads":1000000,"used":70,"throttled":0,"uncovered":5,"share_ppm":70}]`
  })
}

test "an enrollment counts up to the day that it's withdrawn" with scenarios {
  with_trial((team, ann) => {
    _ = ann.post("/enrollments/{enroll(ann, "host", "a.com").text_at("id")}/withdraw", "")
    wait(48h)
    expect send_sample(team, "2027-03-01", [row_of("a.com", 7)]).int_at("used") == 7
    expect send_sample(team, "2027-03-02", [row_of("a.com", 7)]).int_at("used") == 0
  })
}

test "a sample that can't be true is refused" with scenarios {
  with_trial((team, _) => {
    expect refusal(send_sample(team, "2027-03-02", [])) == "400 future_day"
    for body in [
      `{"page_loads":0,"rows":[]}`,
      `{"page_loads":9,"rows":[{"page":"a.com","release":120,"used":-1}]}`,
      `{"page_loads":9,"rows":[{"page":"a.com","release":120,"used":5,"throttled":5}]}`,
    ] {
      expect team.put("/trials/portals/usage/2027-02-28", body).status() == 400
    }

    expect team.get("/trials/portals/usage").int_at("items.size") == 0
  })
}
