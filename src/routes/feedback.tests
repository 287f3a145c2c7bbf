import tasks
import server/scenarios { becomes_true, kill, start, TestClient }
import ../scenes {
  ask, enroll, give_feedback, open_trial, refusal, set_release, sign_up, span_in, with_enrollment,
  with_trial,
}

test "each renewal takes new feedback, and the last one stops with the trial" with scenarios {
  with_trial((team, ann) => {
    id = enroll(ann, "host", "a.com").text_at("id")
    renew = "/enrollments/{id}/renew"
    for (current, renewed_to) in [(123, 127), (127, 130)] {
      set_release(team, current)
      expect give_feedback(ann, id, " \n\u{a0}").status() == 400
      expect refusal(ann.post(renew, "")) == "409 feedback_needed"
      expect give_feedback(ann, id, "Fine in {current}.").status() == 204
      expect ann.post(renew, "").int_at("last_release") == renewed_to
    }

    _ = give_feedback(ann, id)
    expect refusal(ann.post(renew, "")) == "409 at_last_release"
    expect ask(id, "a.com", 130) == "granted" and ask(id, "a.com", 131) == "wrong_release"

    given = team.get("/trials/portals/feedback")
    expect given.int_at("items.size") == 3 and given.text_at("items.1.text") == "Fine in 127."
  })
}

test "two renewals at once can't share one piece of feedback" with scenarios {
  with_trial((_, ann) => {
    id = enroll(ann, "host", "a.com").text_at("id")
    _ = give_feedback(ann, id)
    renew = "/enrollments/{id}/renew"
    replies = simulate(only: [], () => tasks.map_index(2, _ => ann.post(renew, "")))
    expect replies.filter(reply => reply.status() != 200).map(refusal) == ["409 feedback_needed"]
  })
}

test "withdrawing and enrolling again doesn't skip feedback" with scenarios {
  with_trial((team, ann) => {
    id = enroll(ann, "host", "www.a.com").text_at("id")
    set_release(team, 124)
    _ = ann.post("/enrollments/{id}/withdraw", "")
    expect refusal(enroll(ann, "host", "www.a.com")) == "409 overlap_needs_feedback"
    expect refusal(enroll(ann, "domain", "a.com")) == "409 overlap_needs_feedback"
    _ = give_feedback(ann, id)
    expect enroll(ann, "domain", "a.com").int_at("last_release") == 127
  })
}

fn has_feedback(owner: TestClient, id: Str) -> Bool {
  owner.get("/enrollments/{id}").json_at("has_feedback") == "true"
}

test "a script from another host of the site uses up feedback, which the team can still read"
    with scenarios {
  with_trial((team, ann) => {
    first = enroll(ann, "script", "v1.a.com")
    expect span_in(first) == (120, 123)
    id = first.text_at("id")
    set_release(team, 124)
    expect refusal(enroll(ann, "script", "v2.a.com")) == "409 overlap_needs_feedback"

    _ = give_feedback(ann, id, "First thoughts.")
    expect span_in(enroll(ann, "script", "v2.a.com")) == (124, 127)
    expect not has_feedback(ann, id)
    expect team.get("/trials/portals/feedback").text_at("items.0.text") == "First thoughts."

    renew = "/enrollments/{id}/renew"
    expect refusal(ann.post(renew, "")) == "409 feedback_needed"
    kill()
    start([])
    expect refusal(ann.post(renew, "")) == "409 feedback_needed"

    _ = give_feedback(ann, id, "Second thoughts.")
    expect span_in(ann.post(renew, "")) == (120, 128)
    given = team.get("/trials/portals/feedback")
    expect given.int_at("items.size") == 1 and given.text_at("items.0.text") == "Second thoughts."
  })
}

test "releases that an account holds for a site need no feedback, and nor does a new site"
    with scenarios {
  with_trial((team, ann) => {
    expect span_in(enroll(ann, "host", "a.com")) == (120, 123)
    set_release(team, 121)
    expect span_in(enroll(ann, "script", "s.a.com")) == (121, 123)
    expect refusal(enroll(ann, "script", "t.a.com", last_release: 124))
      == "409 overlap_needs_feedback"
    expect span_in(enroll(ann, "host", "b.org")) == (121, 124)
    expect span_in(enroll(sign_up("bob"), "host", "a.com")) == (121, 124)

    _ = open_trial(team, "popups")
    expect span_in(enroll(ann, "host", "a.com", "popups")) == (121, 124)
  })
}

test "an extension can't come early, and uses the feedback of the enrollment made first"
    with scenarios {
  with_trial((team, ann) => {
    ids = ["a.com", "www.a.com"].map(name => enroll(ann, "host", name).text_at("id"))
    for id in reverse ids { _ = give_feedback(ann, id) }
    expect refusal(enroll(ann, "domain", "a.com", first_release: 124)) == "409 too_early"
    expect ids.map(id => has_feedback(ann, id)) == [true, true]

    set_release(team, 123)
    expect span_in(enroll(ann, "domain", "a.com", first_release: 124)) == (124, 127)
    expect ids.map(id => has_feedback(ann, id)) == [false, true]
  })
}

test "a site is what the suffix list makes it at the time of the request" with scenarios {
  with_trial((team, ann) => {
    _ = enroll(ann, "host", "u.pages.io")
    set_release(team, 124)
    expect refusal(enroll(ann, "host", "v.pages.io")) == "409 overlap_needs_feedback"
    _ = team.put("/suffixes/pages.io", "")
    expect span_in(enroll(ann, "host", "v.pages.io")) == (124, 127)

    _ = team.delete("/suffixes/pages.io")
    expect span_in(enroll(ann, "host", "w.pages.io", first_release: 122)) == (122, 125)
    expect refusal(enroll(ann, "host", "x.pages.io", first_release: 128))
      == "409 overlap_needs_feedback"
  })
}

test "a renewal and two extensions at once can't share one piece of feedback" with scenarios {
  with_trial((team, ann) => {
    id = enroll(ann, "host", "a.com", first_release: 126, last_release: 127).text_at("id")
    _ = give_feedback(ann, id)
    set_release(team, 124)

    // They ask for releases 128, 124 and 125.
    replies = simulate(only: [], () => tasks.map_index(3, i => match i {
      0 => ann.post("/enrollments/{id}/renew", "")
      else => enroll(ann, "host", "{i}.a.com", first_release: 123 + i, last_release: 123 + i)
    }))

    expect replies.map(reply => reply.status()).sorted() is [200 | 201, 409, 409]
  })
}

test "whatever fails, feedback is used up just if its extension is saved" with scenarios {
  with_trial((team, ann) => {
    id = enroll(ann, "host", "a.com").text_at("id")
    _ = give_feedback(ann, id)
    set_release(team, 124)
    reply = simulate(() => enroll(ann, "domain", "a.com"))

    is_extended = ann.get("/enrollments").int_at("items.size") == 2
    expect has_feedback(ann, id) != is_extended
    if reply.end is :status(201) { expect is_extended }
  })
}

test "closing an account deletes its enrollments and feedback" with scenarios {
  with_trial((team, ann) => {
    _ = give_feedback(ann, enroll(ann, "host", "a.com").text_at("id"))
    expect ann.delete("/me").status() == 204
    expect becomes_true(10s, () => team.get("/trials/portals/feedback").int_at("items.size") == 0)
    expect team.get("/trials/portals/enrollments").int_at("items.size") == 0
  })
}

test "feedback may have 10,000 bytes, however few characters that is" with scenarios {
  with_enrollment((team, ann, id) => {
    longest = "é".repeat(5_000)
    expect give_feedback(ann, id, longest).status() == 204
    expect give_feedback(ann, id, longest + "a").status() == 400

    given = team.get("/trials/portals/feedback")
    expect given.int_at("items.size") == 1 and given.text_at("items.0.text") == longest
    expect given.text_at("items.0.enrollment") == id and given.text_at("items.0.host") == "a.com"
    expect given.int_at("items.0.through_release") == 123
  })
}

test "a shorter term applies to new enrollments and renewals, and cuts none short" with scenarios {
  with_enrollment((team, ann, id) => {
    expect team.patch("/trials/portals", `{"term_releases":2}`).status() == 200
    expect span_in(ann.get("/enrollments/{id}")) == (120, 123)
    expect refusal(enroll(ann, "domain", "b.com", last_release: 122)) == "400 span_too_long"
    expect span_in(enroll(ann, "domain", "b.com")) == (120, 121)

    _ = give_feedback(ann, id)
    set_release(team, 121)
    expect refusal(ann.post("/enrollments/{id}/renew", "")) == "409 too_early"
    set_release(team, 122)
    expect span_in(ann.post("/enrollments/{id}/renew", "")) == (120, 124)
  })
}
