// What one owner can learn of another's enrollments, and what they can't.
import server/scenarios { anonymous }
import server/two_worlds
import ./fixtures { row_of }
import ./sample { million }
import ./scenes {
  enroll, give_feedback, log_in, open_trial, send_sample, set_release, sign_up, with_server,
  with_trial,
}

// A token is public, and whoever has one can check what it covers. That leaves whose it is.
test "Bo can't tell whose a token is" with scenarios {
  set_time_limit(5m)
  two_worlds.run(with_server, worlds => {
    (team, ann, bo, cy) = (log_in("team"), sign_up("ann"), sign_up("bo"), sign_up("cy"))
    _ = open_trial(team, "portals")
    set_release(team, 120)
    id = enroll(bo, "host", "www.a.com").text_at("id")
    _ = send_sample(team, "2027-02-28", [row_of("www.a.com", 1000), row_of("a.com", 8000)])
    _ = worlds.secretly_either(
      owner: ann,
      outsiders: [bo, anonymous()],
      () => enroll(ann, "domain", "a.com"),
      () => enroll(cy, "domain", "a.com"),
    )
    _ = enroll(bo, "domain", "a.com")
    _ = give_feedback(bo, id)
    _ = bo.post("/enrollments/{id}/renew", "")
  })
}

test "Bo can't tell that Ann has given feedback" with scenarios {
  set_time_limit(5m)
  two_worlds.run(with_server, worlds => {
    (team, ann, bo) = (log_in("team"), sign_up("ann"), sign_up("bo"))
    _ = open_trial(team, "portals")
    set_release(team, 120)
    ids = [ann, bo].map(owner => enroll(owner, "host", "a.com").text_at("id"))
    _ = worlds.secretly(owner: ann, outsiders: [bo, anonymous()], () => give_feedback(ann, ids[0]))
    _ = bo.post("/enrollments/{ids[1]}/renew", "")
    _ = enroll(bo, "domain", "a.com", first_release: 124)
  })
}

test "while nobody is throttled, an owner can't tell a site's size" with scenarios {
  set_time_limit(5m)
  two_worlds.run(with_server, worlds => {
    (team, ann) = (log_in("team"), sign_up("ann"))
    _ = open_trial(team, "portals")
    set_release(team, 120)
    id = enroll(ann, "host", "a.com").text_at("id")
    _ = worlds.secretly_either(
      owner: team,
      outsiders: [ann, anonymous()],
      () => send_sample(team, "2027-02-28", [row_of("a.com", 1000), row_of("b.com", 3000)]),
      () => send_sample(team, "2027-02-28", [row_of("a.com", 2000)]),
    )
    _ = enroll(ann, "host", "b.com")
    _ = give_feedback(ann, id)
    _ = ann.post("/enrollments/{id}/renew", "")
  })
}

// NOTES.md warns of this.
test "a throttle's rates give away a site's size, and that someone has enrolled it" with scenarios {
  with_trial((team, ann) => {
    small = enroll(ann, "host", "small.com").text_at("id")
    _ = send_sample(team, "2027-02-28", [row_of("small.com", 3000), row_of("news.com", 47_123)])
    expect ann.get("/enrollments/{small}").int_at("rate_ppm") == million

    news_rate = enroll(sign_up("stranger"), "host", "news.com").int_at("rate_ppm")
    small_rate = ann.get("/enrollments/{small}").int_at("rate_ppm")
    expect (news_rate, small_rate) == (42_442, 666_668)
    expect 3000 * small_rate / news_rate == 47_123
  })
}
