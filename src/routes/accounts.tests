import tasks
import server/scenarios { anonymous, becomes_true, kill, main_host, start, TestClient, wait }
import ../fixtures { row_of }
import ../scenes {
  enroll, give_feedback, refusal, send_sample, set_release, sign_up, span_in, with_enrollment,
  with_trial,
}

fn owner_at(team: TestClient, position: Int) -> Text {
  team.get("/trials/portals/enrollments").text_at("items.{position}.owner")
}

// How many enrollments and pieces of feedback the trial has.
fn counts(team: TestClient) -> List<Int> {
  ["enrollments", "feedback"].map(list => team.get("/trials/portals/{list}").int_at("items.size"))
}

test "the team removes an account, with its enrollments and feedback and nobody else's"
    with scenarios {
  with_trial((team, _) => {
    (bob, eve) = (sign_up("bob"), sign_up("eve"))
    small = enroll(bob, "domain", "small.com").text_at("id")
    news = enroll(eve, "host", "news.com").text_at("id")
    _ = give_feedback(bob, small, "Bob's.")
    _ = give_feedback(eve, news, "Eve's.")
    _ = send_sample(team, "2027-02-28", [row_of("small.com", 3000), row_of("news.com", 47_123)])
    expect bob.get("/enrollments/{small}").int_at("rate_ppm") == 666_668

    path = "/accounts/{owner_at(team, 1)}"
    expect anonymous().delete(path).status() == 401
    expect each(bob, eve).delete(path).status() == 403
    expect team.delete(path).status() == 204
    expect eve.get("/enrollments").status() == 401

    expect becomes_true(10s, () => counts(team) == [1, 1])
    expect team.get("/trials/portals/feedback").text_at("items.0.text") == "Bob's."
    expect bob.get("/enrollments/{small}").int_at("rate_ppm") == 1_000_000
    expect team.get("/trials/portals/usage").int_at("items.0.share_ppm") == 50_123
    expect team.delete(path).status() == 404 and team.delete("/accounts/unknown").status() == 404
  })
}

test "an account of the team's can't be removed, by itself or by another" with scenarios {
  with_trial((team, _) => {
    _ = enroll(team, "host", "a.com")
    kill()
    start(["ADMIN_NAME=lead", "ADMIN_PASSWORD=lead password"])

    path = "/accounts/{owner_at(team, 0)}"
    for caller in [team, scenes.log_in("lead")] {
      expect refusal(caller.delete(path)) == "409 team_account"
    }

    wait(10s)
    expect team.get("/enrollments").int_at("items.size") == 1
  })
}

test "only the team's list says which account has an enrollment" with scenarios {
  with_trial((team, ann) => {
    made = enroll(ann, "host", "a.com")
    id = made.text_at("id")
    _ = give_feedback(ann, id)
    replies = [
      made,
      ann.get("/enrollments"),
      ann.get("/enrollments/{id}"),
      ann.post("/enrollments/{id}/renew", ""),
      ann.post("/enrollments/{id}/withdraw", ""),
      anonymous().get("/check/{id}?page=a.com&release=120&bucket=0"),
    ]

    owner = owner_at(team, 0)
    expect replies.all(
      it => it.status() < 300 and not it.contains("owner") and not it.contains(owner)
    )
  })
}

test "whatever fails, and whatever an account does meanwhile, its removal leaves nothing"
    with scenarios {
  with_trial((team, eve) => {
    id = enroll(eve, "host", "a.com").text_at("id")
    path = "/accounts/{owner_at(team, 0)}"
    (removed, _) = simulate(
      () => tasks.all(
        () => team.delete(path),
        () => tasks.all(() => enroll(eve, "host", "b.com"), () => give_feedback(eve, id)),
      )
    )

    if removed.end is not :status(204) { expect team.delete(path).status() is 204 | 404 }
    expect eve.get("/enrollments").status() == 401
    expect becomes_true(15m, () => counts(team) == [0, 0])
  })
}

test "the team can remove an account whose feedback has filled the disk" with scenarios {
  with_trial((team, eve) => {
    id = enroll(eve, "host", "a.com").text_at("id")
    _ = give_feedback(eve, id)
    _ = send_sample(team, "2027-02-28", [row_of("a.com", 8000)])
    path = "/accounts/{owner_at(team, 0)}"

    main_host().edit_disk(disk => { disk.free_bytes = 0 })
    expect becomes_true(1m, () => give_feedback(eve, id, "a".repeat(10_000)).status() == 507)
    expect team.delete(path).status() == 204
    expect becomes_true(1m, () => counts(team) == [0, 0])
  })
}

test "logging out ends just that session, even after a restart" with scenarios {
  with_enrollment((_, ann, _) => {
    second = scenes.log_in("ann")
    expect ann.post("/logout", "").status() == 204
    for _ in 0..2 {
      expect ann.get("/enrollments").status() == 401 and second.get("/enrollments").status() == 200
      kill()
      start([])
    }
  })
}

test "an account that takes a removed one's name starts afresh" with scenarios {
  with_enrollment((team, ann, id) => {
    set_release(team, 124)
    expect team.delete("/accounts/{owner_at(team, 0)}").status() == 204
    expect becomes_true(10s, () => counts(team) == [0, 0])
    expect anonymous().get("/check/{id}?page=a.com&release=120&bucket=0").status() == 404

    new_ann = sign_up("ann")
    expect ann.get("/enrollments").status() == 401
    expect new_ann.get("/enrollments").int_at("items.size") == 0
    expect span_in(enroll(new_ann, "domain", "a.com")) == (124, 127)
  })
}

test "the team's last account can close itself, and a new name gives it another" with scenarios {
  with_trial((team, _) => {
    expect team.delete("/me").status() == 204
    expect team.get("/trials/portals/usage").status() == 401

    kill()
    start(["ADMIN_NAME=lead", "ADMIN_PASSWORD=lead password"])
    expect scenes.log_in("lead").get("/trials/portals/usage").status() == 200
  })
}
