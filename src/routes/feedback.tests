import tasks
import server/scenarios { becomes_true }
import ../scenes { ask, enroll, give_feedback, refusal, set_release, with_trial }

test "each renewal takes new feedback, and the last one stops with the trial" with scenarios {
  with_trial((team, ann) => {
    id = enroll(ann, "host", "a.com").text_at("id")
    renew = "/enrollments/{id}/renew"
    for (current, renewed_to) in [(123, 127), (127, 130)] {
      set_release(team, current)
      expect give_feedback(ann, id, " \n\u{a0}").status() == 400
      expect refusal(ann.post(renew, "")) == "409 feedback_needed"
      expect give_feedback(ann, id, "Fine in {current}.").status() == 204
      expect ann.post(renew, "").int_at("last_release") == renewed_to
    }

    _ = give_feedback(ann, id)
    expect refusal(ann.post(renew, "")) == "409 at_last_release"
    expect ask(id, "a.com", 130) == "granted" and ask(id, "a.com", 131) == "wrong_release"

    given = team.get("/trials/portals/feedback")
    expect given.int_at("items.size") == 3 and given.text_at("items.1.text") == "Fine in 127."
  })
}

test "two renewals at once can't share one piece of feedback" with scenarios {
  with_trial((_, ann) => {
    id = enroll(ann, "host", "a.com").text_at("id")
    _ = give_feedback(ann, id)
    renew = "/enrollments/{id}/renew"
    replies = simulate(only: [], () => tasks.map_index(2, _ => ann.post(renew, "")))
    expect replies.filter(reply => reply.status() != 200).map(refusal) == ["409 feedback_needed"]
  })
}

test "withdrawing and enrolling again doesn't skip feedback" with scenarios {
  with_trial((team, ann) => {
    id = enroll(ann, "host", "www.a.com").text_at("id")
    set_release(team, 124)
    _ = ann.post("/enrollments/{id}/withdraw", "")
    expect refusal(enroll(ann, "host", "www.a.com")) == "409 overlap_needs_feedback"
    expect refusal(enroll(ann, "domain", "a.com")) == "409 overlap_needs_feedback"
    _ = give_feedback(ann, id)
    expect enroll(ann, "domain", "a.com").int_at("last_release") == 127
  })
}

// This is an open question in NOTES.md.
test "enrolling a site again leaves the earlier enrollment's feedback for its renewal"
    with scenarios {
  with_trial((team, ann) => {
    id = enroll(ann, "host", "a.com").text_at("id")
    _ = give_feedback(ann, id)
    expect enroll(ann, "domain", "a.com", first_release: 124).int_at("last_release") == 127

    set_release(team, 127)
    expect refusal(enroll(ann, "script", "a.com")) == "409 overlap_needs_feedback"
    expect ann.post("/enrollments/{id}/renew", "").int_at("last_release") == 130
  })
}

// So is this.
test "a script from another host of the same site needs no feedback" with scenarios {
  with_trial((team, ann) => {
    for release in [120, 124, 128] {
      set_release(team, release)
      expect enroll(ann, "script", "v{release}.a.com").text_at("status") == "active"
    }
  })
}

test "closing an account deletes its enrollments and feedback" with scenarios {
  with_trial((team, ann) => {
    _ = give_feedback(ann, enroll(ann, "host", "a.com").text_at("id"))
    expect ann.delete("/me").status() == 204
    expect becomes_true(10s, () => team.get("/trials/portals/feedback").int_at("items.size") == 0)
    expect team.get("/trials/portals/enrollments").int_at("items.size") == 0
  })
}
