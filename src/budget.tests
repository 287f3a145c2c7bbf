import tasks
import server/scenarios { TestClient, becomes_true, kill, start }
import ./fixtures { row_of }
import ./sample { million, Row }
import ./scenes {
  ask, enroll, give_feedback, open_trial, send_sample, set_release, sign_up, with_trial,
}
import ./window_scenes { rates, sizes, throttle }

fn percents(team: TestClient) -> List<Int> { rates(team).map(rate => rate / 10_000) }

test "a large site is throttled for as long as it asks for too much" with scenarios {
  with_trial((team, ann) => {
    big = enroll(ann, "host", "big.com").text_at("id")
    small = enroll(ann, "host", "small.com").text_at("id")
    _ = send_sample(team, "2027-02-25", [row_of("big.com", 6000), row_of("small.com", 1000)])
    expect throttle(team).body
      == `{"day":"2027-02-25","full_use_up_to":3000,"expected_share_ppm":4000,"days":[{"day":"2027-02-25","expected_share_ppm":4000}]}`
    expect ask(big, "big.com", 120, 499_999) == "granted"
    expect ask(big, "big.com", 120, 500_000) == "throttled"
    expect ask(small, "small.com", 120, 999_999) == "granted"
    expect team.get("/trials/portals/enrollments").int_at("items.0.sampled_loads") == 6000
    expect not ann.get("/enrollments").contains("sampled_loads")

    // The throttle has halved its use, which is no reason to lift it.
    held_back = Row { ..row_of("big.com", 3000), throttled: 3000 }
    expect send_sample(team, "2027-02-26", [held_back, row_of("small.com", 1000)])
        .int_at("share_ppm")
      == 4000
    expect percents(team) == [50, 100]

    _ = send_sample(team, "2027-02-01", [])
    expect percents(team) == [50, 100]
    _ = send_sample(team, "2027-02-27", [row_of("small.com", 5000)])
    expect percents(team) == [100, 80]
    _ = send_sample(team, "2027-02-27", [row_of("small.com", 500)])
    expect percents(team) == [100, 100]
  })
}

test "a site that enrolls or renews between samples is throttled at once" with scenarios {
  with_trial((team, ann) => {
    lapsed = enroll(ann, "host", "a.com").text_at("id")
    set_release(team, 124)
    rows = [row_of("a.com", 8000), row_of("b.com", 5000)].map(row => Row { ..row, release: 124 })
    _ = send_sample(team, "2027-02-28", rows)
    expect enroll(ann, "host", "b.com").int_at("rate_ppm") == 800_000

    _ = give_feedback(ann, lapsed)
    _ = ann.post("/enrollments/{lapsed}/renew", "")
    _ = enroll(sign_up("bo"), "domain", "a.com")
    expect percents(team) == [25, 40, 25]
  })
}

type WayToEnd = withdraw | revoke | list_suffix | close_account

test "however an enrollment ends, what it frees is shared out at once" with scenarios {
  way = each(WayToEnd.all)
  with_trial((team, ann) => {
    eve = sign_up("eve")
    small = enroll(ann, "host", "small.com").text_at("id")
    news = enroll(eve, "host", "news.com").text_at("id")
    _ = send_sample(team, "2027-02-28", [row_of("small.com", 3000), row_of("news.com", 47_123)])
    expect ask(small, "small.com", 120, 999_999) == "throttled"

    match way {
      :withdraw => _ = eve.post("/enrollments/{news}/withdraw", "")
      :revoke => _ = team.post("/enrollments/{news}/revoke", "")
      :list_suffix => _ = team.put("/suffixes/news.com", "")
      :close_account => {
        _ = eve.delete("/me")
        expect becomes_true(10s, () => percents(team).size == 1)
      }
    }

    expect ask(small, "small.com", 120, 999_999) == "granted"
    expect throttle(team).body
      == `{"day":"2027-02-28","full_use_up_to":null,"expected_share_ppm":3000,"days":[{"day":"2027-02-28","expected_share_ppm":3000}]}`
  })
}

test "closing an account frees what it used in every trial, even across a crash" with scenarios {
  with_trial((team, ann) => {
    eve = sign_up("eve")
    features = ["popups", "portals", "prerender"]
    for feature in features {
      _ = open_trial(team, feature)
      _ = enroll(ann, "host", "a.com", feature)
      for kind in ["host", "domain"] { _ = enroll(eve, kind, "b.com", feature) }
      _ = send_sample(team, "2027-02-28", [row_of("a.com", 4000), row_of("b.com", 4000)], feature)
      expect rates(team, feature) == [500_000, 500_000, 500_000]
    }

    expect eve.delete("/me").status() == 204
    kill()
    start([])
    expect becomes_true(1m, () => features.all(it => rates(team, it) == [million]))
  })
}

test "a new ceiling applies at once" with scenarios {
  with_trial((team, ann) => {
    _ = enroll(ann, "host", "a.com")
    _ = send_sample(team, "2027-02-28", [row_of("a.com", 4000)])
    _ = team.patch("/trials/portals", `{"ceiling_ppm":500}`)
    expect percents(team) == [10]
  })
}

test "whatever fails or races, enrollments and a sample end in the same throttle" with scenarios {
  with_trial((team, ann) => {
    rows = [row_of("0.com", 8000), row_of("1.com", 8000)]
    owners = [0, 1].map(i => ann.with_header("idempotency-key", "key-{i}"))
    (sent, enrolled) = simulate(
      () => tasks.all(
        () => send_sample(team, "2027-02-28", rows),
        () => tasks.map_index(2, i => enroll(owners[i], "host", "{i}.com")),
      )
    )

    // Only what wasn't acknowledged is sent again.
    if sent.end is not :status(200) { _ = send_sample(team, "2027-02-28", rows) }
    for i, reply in enrolled {
      if reply.end is not :status(201) {
        expect enroll(owners[i], "host", "{i}.com").status() == 201
      }
    }

    expect percents(team) == [25, 25]
  })
}

const big_hosts: List<Text> = ["www.big.com", "m.big.com", "shop.big.com"]

fn big_and_small() -> List<Row> {
  big_hosts.map(name => row_of(name, 1000)) + [row_of("small.com", 1500)]
}

test "a large site with several hosts is throttled before a small one" with scenarios {
  with_trial((team, ann) => {
    ids = big_hosts.map(name => enroll(ann, "host", name).text_at("id"))
    for name in ["big.com", "small.com"] { _ = enroll(ann, "domain", name) }
    expect send_sample(team, "2027-02-28", big_and_small()).int_at("share_ppm") == 4500

    expect rates(team) == [833_333, 833_333, 833_333, 833_333, million]
    expect sizes(team) == [3000, 3000, 3000, 3000, 1500]
    expect throttle(team).body
      == `{"day":"2027-02-28","full_use_up_to":2500,"expected_share_ppm":4000,"days":[{"day":"2027-02-28","expected_share_ppm":4000}]}`
    expect ask(ids[1], "m.big.com", 120, 833_332) == "granted"
    expect ask(ids[1], "m.big.com", 120, 833_333) == "throttled"
  })
}

test "a site's hosts have one rate, whoever enrolled them" with scenarios {
  with_trial((team, ann) => {
    for i, name in big_hosts { _ = enroll(sign_up("owner{i}"), "host", name) }
    _ = enroll(ann, "domain", "small.com")
    _ = send_sample(team, "2027-02-28", big_and_small())
    expect rates(team) == [833_333, 833_333, 833_333, million]
  })
}

test "a site's pages and scripts add up, and a load with both counts once" with scenarios {
  with_trial((team, ann) => {
    _ = enroll(ann, "host", "shop.big.com")
    _ = enroll(ann, "script", "cdn.big.com")
    _ = enroll(ann, "domain", "small.com")
    _ = send_sample(team, "2027-02-28", [
      row_of("shop.big.com", 1000, ["cdn.big.com"]),
      row_of("other.org", 4000, ["cdn.big.com"]),
      row_of("small.com", 1500),
    ])
    expect sizes(team) == [5000, 5000, 1500]
    expect rates(team) == [500_000, 500_000, million]
  })
}

test "a throttled site's pages get the feature through small sites' scripts" with scenarios {
  with_trial((team, ann) => {
    _ = team.put("/suffixes/pages.net", "")
    for name in ["big.com", "mid.com"] { _ = enroll(ann, "host", name) }
    scripts = List.filled_by(20, i => "c{i}.pages.net")
    ids = scripts.map(name => enroll(ann, "script", name).text_at("id"))
    rows = scripts.map(name => row_of("big.com", 150, [name])) + [row_of("mid.com", 2000)]
    _ = send_sample(team, "2027-02-28", rows)

    expect sizes(team)[0] == 3000
    expect rates(team) == [333_333, 500_000] + List.filled(20, million)
    expect throttle(team).int_at("expected_share_ppm") == 4000
    question = "page=big.com&script=c0.pages.net&release=120&bucket=999999"
    expect ann.get("/check/{ids[0]}?{question}").text_at("reason") == "granted"

    // README.md suggests this.
    for id in ids { _ = team.post("/enrollments/{id}/revoke", "") }
    expect rates(team)[..2] == [666_666, million]
  })
}

test "hosts that aren't enrolled count toward a site's size, but not the share" with scenarios {
  with_trial((team, ann) => {
    _ = enroll(ann, "host", "shop.big.com")
    _ = enroll(ann, "domain", "small.com")
    rows = [row_of("shop.big.com", 2000), row_of("www.big.com", 6000), row_of("small.com", 3000)]
    usage = send_sample(team, "2027-02-28", rows)
    expect usage.int_at("uncovered") == 6000 and usage.int_at("share_ppm") == 5000
    expect sizes(team) == [8000, 3000]
    expect rates(team) == [500_000, million]

    // A host that the sample didn't see has its site's rate from the start.
    expect enroll(ann, "host", "new.big.com").int_at("rate_ppm") == 500_000
  })
}

test "an enrollment has its site's rate even if the trial now ends before it starts"
    with scenarios {
  with_trial((team, ann) => {
    _ = enroll(ann, "host", "www.big.com")
    _ = enroll(sign_up("bo"), "host", "m.big.com", first_release: 124)
    _ = team.patch("/trials/portals", `{"last_release":123}`)
    _ = send_sample(team, "2027-02-28", [row_of("www.big.com", 8000)])
    expect rates(team) == [500_000, 500_000]
  })
}

test "removing or listing a suffix regroups sites at once, in every trial" with scenarios {
  with_trial((team, ann) => {
    for feature in ["popups", "unsampled"] { _ = open_trial(team, feature) }
    _ = team.put("/suffixes/pages.io", "")
    features = ["portals", "popups"]
    rows = [row_of("u.pages.io", 6000), row_of("v.pages.io", 1000)]
    for feature in features {
      for name in ["u.pages.io", "v.pages.io"] { _ = enroll(ann, "host", name, feature) }
      _ = send_sample(team, "2027-02-28", rows, feature)
      expect rates(team, feature) == [500_000, million]
    }

    _ = team.delete("/suffixes/pages.io")
    for feature in features {
      expect sizes(team, feature) == [7000, 7000]
      expect rates(team, feature) == [571_428, 571_428]
    }

    _ = team.put("/suffixes/pages.io", "")
    for feature in features { expect rates(team, feature) == [500_000, million] }
  })
}

test "the longest suffix decides a host's site" with scenarios {
  with_trial((team, ann) => {
    for suffix in ["co.uk", "blog.co.uk"] { _ = team.put("/suffixes/{suffix}", "") }
    rows = [
      row_of("a.blog.co.uk", 2000),
      row_of("www.a.blog.co.uk", 2000),
      row_of("b.blog.co.uk", 1000),
    ]
    for row in rows { _ = enroll(ann, "host", Str(row.page)) }
    _ = send_sample(team, "2027-02-28", rows)
    expect sizes(team) == [4000, 4000, 1000]
    expect rates(team) == [750_000, 750_000, million]
  })
}

test "a host that leaves a large site takes none of its size along" with scenarios {
  with_trial((team, ann) => {
    ids = ["u.pages.io", "v.pages.io"].map(name => enroll(ann, "host", name).text_at("id"))
    _ = enroll(ann, "host", "a.com")
    _ = send_sample(team, "2027-02-28", [row_of("pages.io", 8000), row_of("a.com", 5000)])
    _ = ann.post("/enrollments/{ids[1]}/withdraw", "")
    expect percents(team) == [50, 0, 80]

    _ = team.put("/suffixes/pages.io", "")
    _ = enroll(ann, "host", "v.pages.io")
    expect percents(team) == [100, 0, 80, 100]
  })
}

test "a suffix that regroups no enrolled site changes no rate" with scenarios {
  with_trial((team, ann) => {
    for name in ["a.com", "b.com"] { _ = enroll(ann, "host", name) }
    rows = [
      row_of("a.com", 4000),
      row_of("b.com", 4000),
      row_of("u.c.com", 0),
      row_of("u.d.com", 1),
    ]
    _ = send_sample(team, "2027-02-28", rows)
    for suffix in ["com", "pages.a.com", "c.com", "pages.io", "d.com"] {
      _ = team.put("/suffixes/{suffix}", "")
      expect percents(team) == [50, 50]
      _ = team.delete("/suffixes/{suffix}")
      expect percents(team) == [50, 50]
    }
  })
}

test "whatever fails or races, a suffix, a sample and an enrollment end alike" with scenarios {
  with_trial((team, ann) => {
    _ = enroll(ann, "host", "u.pages.io")
    rows = [row_of("u.pages.io", 6000), row_of("v.pages.io", 1000)]
    owner = ann.with_header("idempotency-key", "key")
    (listed, sent, enrolled) = simulate(
      () => tasks.all(
        () => team.put("/suffixes/pages.io", ""),
        () => send_sample(team, "2027-02-28", rows),
        () => enroll(owner, "host", "v.pages.io"),
      )
    )

    if listed.end is not :status(200) { _ = team.put("/suffixes/pages.io", "") }
    if sent.end is not :status(200) { _ = send_sample(team, "2027-02-28", rows) }
    if enrolled.end is not :status(201) { _ = enroll(owner, "host", "v.pages.io") }
    expect percents(team) == [50, 100]
  })
}
