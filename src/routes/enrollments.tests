import tasks
import server/scenarios
import ../scenes { enroll, refusal, sign_up, with_trial }

test "an enrollment is shown to its owner and the team" with scenarios {
  with_trial((team, ann) => {
    made = enroll(ann, "domain", "Example.COM.")
    expect made.text_at("host") == "example.com" and made.int_at("last_release") == 123
    path = "/enrollments/{made.text_at("id")}"
    expect ann.get(path).text_at("status") == "active"
    expect ann.get("/enrollments").int_at("items.size") == 1
    expect team.get("/trials/portals/enrollments").int_at("items.size") == 1

    bo = sign_up("bo")
    expect bo.get(path).status() == 404 and bo.get("/enrollments").int_at("items.size") == 0
    expect enroll(bo, "domain", "example.com").status() == 201
  })
}

test "only a site's name can be enrolled, and only once by one owner" with scenarios {
  with_trial((_, ann) => {
    for host in ["com", "10.0.0.1", "https://a.com"] {
      expect enroll(ann, "domain", host).text_at("field") == "host"
    }

    replies = simulate(only: [], () => tasks.map_index(2, _ => enroll(ann, "host", "a.com")))
    expect replies.filter(reply => reply.status() != 201).map(refusal) == ["409 already_enrolled"]
  })
}

test "an owner withdraws an enrollment, and the team revokes one" with scenarios {
  with_trial((team, ann) => {
    first = enroll(ann, "host", "a.com").text_at("id")
    expect sign_up("bo").post("/enrollments/{first}/withdraw", "").status() == 404
    expect ann.post("/enrollments/{first}/withdraw", "").text_at("status") == "withdrawn"

    second = enroll(ann, "host", "a.com").text_at("id")
    expect team.post("/enrollments/{second}/revoke", "").text_at("status") == "revoked"
    expect ann.post("/enrollments/{second}/withdraw", "").text_at("status") == "revoked"
  })
}

test "an owner pages through all of their enrollments, and nobody else's" with scenarios {
  with_trial((_, ann) => {
    bo = sign_up("bo")
    for host in ["a.com", "b.com", "c.com"] {
      for owner in [ann, bo] { _ = enroll(owner, "host", host) }
    }

    first = ann.get("/enrollments?limit=2")
    expect first.int_at("items.size") == 2 and first.text_at("items.1.host") == "b.com"
    rest = "/enrollments?from={first.text_at("next")}"
    expect ann.get(rest).int_at("items.size") == 1 and ann.get(rest).json_at("next") == "null"
    expect not bo.get(rest).contains(ann.get(rest).text_at("items.0.id"))
  })
}
