import tasks
import server/scenarios { TestClient }
import ./fixtures { row_of }
import ./sample { Row }
import ./scenes { ask, enroll, give_feedback, send_sample, set_release, sign_up, with_trial }

// The rate of each enrollment, oldest first, as a percentage.
fn percents(team: TestClient) -> List<Int> {
  reply = team.get("/trials/portals/enrollments")
  List.filled_by(reply.int_at("items.size"), i => reply.int_at("items.{i}.rate_ppm") / 10_000)
}

test "a large site is throttled for as long as it asks for too much" with scenarios {
  with_trial((team, ann) => {
    big = enroll(ann, "host", "big.com").text_at("id")
    small = enroll(ann, "host", "small.com").text_at("id")
    _ = send_sample(team, "2027-02-25", [row_of("big.com", 6000), row_of("small.com", 1000)])
    expect team.get("/trials/portals/throttle").body
      == `{"day":"2027-02-25","full_use_up_to":3000,"expected_share_ppm":4000}`
    expect ask(big, "big.com", 120, 499_999) == "granted"
    expect ask(big, "big.com", 120, 500_000) == "throttled"
    expect ask(small, "small.com", 120, 999_999) == "granted"
    expect team.get("/trials/portals/enrollments").int_at("items.0.sampled_loads") == 6000
    expect not ann.get("/enrollments").contains("sampled_loads")

    // The throttle has halved its use, which is no reason to lift it.
    held_back = Row { ..row_of("big.com", 3000), throttled: 3000 }
    expect send_sample(team, "2027-02-26", [held_back, row_of("small.com", 1000)])
        .int_at("share_ppm")
      == 4000
    expect percents(team) == [50, 100]

    _ = send_sample(team, "2027-02-01", [])
    expect percents(team) == [50, 100]
    _ = send_sample(team, "2027-02-27", [row_of("small.com", 5000)])
    expect percents(team) == [100, 80]
    _ = send_sample(team, "2027-02-27", [row_of("small.com", 500)])
    expect percents(team) == [100, 100]
  })
}

test "a site that enrolls or renews between samples is throttled at once" with scenarios {
  with_trial((team, ann) => {
    lapsed = enroll(ann, "host", "a.com").text_at("id")
    set_release(team, 124)
    rows = [row_of("a.com", 8000), row_of("b.com", 5000)].map(row => Row { ..row, release: 124 })
    _ = send_sample(team, "2027-02-28", rows)
    expect enroll(ann, "host", "b.com").int_at("rate_ppm") == 800_000

    _ = give_feedback(ann, lapsed)
    _ = ann.post("/enrollments/{lapsed}/renew", "")
    _ = enroll(sign_up("bo"), "domain", "a.com")
    expect percents(team) == [25, 40, 25]
  })
}

test "a new ceiling applies at once" with scenarios {
  with_trial((team, ann) => {
    _ = enroll(ann, "host", "a.com")
    _ = send_sample(team, "2027-02-28", [row_of("a.com", 4000)])
    _ = team.patch("/trials/portals", `{"ceiling_ppm":500}`)
    expect percents(team) == [10]
  })
}

test "whatever fails or races, enrollments and a sample end in the same throttle" with scenarios {
  with_trial((team, ann) => {
    rows = [row_of("0.com", 8000), row_of("1.com", 8000)]
    owners = [0, 1].map(i => ann.with_header("idempotency-key", "key-{i}"))
    (sent, enrolled) = simulate(
      () => tasks.all(
        () => send_sample(team, "2027-02-28", rows),
        () => tasks.map_index(2, i => enroll(owners[i], "host", "{i}.com")),
      )
    )

    // Only what wasn't acknowledged is sent again.
    if sent.end is not :status(200) { _ = send_sample(team, "2027-02-28", rows) }
    for i, reply in enrolled {
      if reply.end is not :status(201) {
        expect enroll(owners[i], "host", "{i}.com").status() == 201
      }
    }

    expect percents(team) == [25, 25]
  })
}
