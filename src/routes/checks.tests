import server/scenarios { anonymous }
import ../scenes { ask, enroll, with_trial }

test "a token works for its own site and releases, until it's withdrawn" with scenarios {
  with_trial((_, ann) => {
    id = enroll(ann, "domain", "a.com").text_at("id")
    expect ask(id, "www.a.com", 120) == "granted" and ask(id, "a.com", 123) == "granted"
    expect ask(id, "a.com", 119) == "wrong_release" and ask(id, "a.com", 124) == "wrong_release"
    expect ask(id, "b.com", 120) == "wrong_site"

    _ = ann.post("/enrollments/{id}/withdraw", "")
    expect ask(id, "a.com", 120) == "ended"
  })
}

test "a script's token works on any page that embeds the script" with scenarios {
  with_trial((_, ann) => {
    path =
      "/check/{enroll(ann, "script", "widgets.com").text_at("id")}?page=b.com&release=120&bucket=0"
    embedded = anonymous().get("{path}&script=widgets.com")
    expect embedded.body == `{"feature":"portals","enabled":true,"reason":"granted"}`
    expect anonymous().get("{path}&script=other.com").json_at("enabled") == "false"
  })
}

test "cutting a trial short cuts its enrollments short" with scenarios {
  with_trial((team, ann) => {
    id = enroll(ann, "host", "a.com").text_at("id")
    expect team.patch("/trials/portals", `{"last_release":121}`).status() == 200
    expect ask(id, "a.com", 121) == "granted" and ask(id, "a.com", 122) == "wrong_release"
    expect ann.get("/enrollments/{id}").int_at("last_release") == 121
  })
}
