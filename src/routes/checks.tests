import server/scenarios { anonymous }
import ../scenes { ask, enroll, span_in, with_enrollment, with_trial }

test "a token works for its own site and releases, until it's withdrawn" with scenarios {
  with_trial((_, ann) => {
    id = enroll(ann, "domain", "a.com").text_at("id")
    expect ask(id, "www.a.com", 120) == "granted" and ask(id, "a.com", 123) == "granted"
    expect ask(id, "a.com", 119) == "wrong_release" and ask(id, "a.com", 124) == "wrong_release"
    expect ask(id, "b.com", 120) == "wrong_site"

    _ = ann.post("/enrollments/{id}/withdraw", "")
    expect ask(id, "a.com", 120) == "ended"
  })
}

test "a script's token works on any page that embeds the script" with scenarios {
  with_trial((_, ann) => {
    path =
      "/check/{enroll(ann, "script", "widgets.com").text_at("id")}?page=b.com&release=120&bucket=0"
    embedded = anonymous().get("{path}&script=widgets.com")
    expect embedded.body == `{"feature":"portals","enabled":true,"reason":"granted"}`
    expect anonymous().get("{path}&script=other.com").json_at("enabled") == "false"
  })
}

test "cutting a trial short cuts its enrollments short" with scenarios {
  with_trial((team, ann) => {
    id = enroll(ann, "host", "a.com").text_at("id")
    expect team.patch("/trials/portals", `{"last_release":121}`).status() == 200
    expect ask(id, "a.com", 121) == "granted" and ask(id, "a.com", 122) == "wrong_release"
    expect ann.get("/enrollments/{id}").int_at("last_release") == 121
  })
}

test "an upcoming enrollment has expired for as long as its trial ends before it" with scenarios {
  with_enrollment((team, ann, _) => {
    made = enroll(ann, "domain", "b.com", first_release: 124)
    id = made.text_at("id")
    expect made.text_at("status") == "upcoming" and span_in(made) == (124, 127)
    expect ask(id, "b.com", 124) == "granted"

    _ = team.patch("/trials/portals", `{"last_release":122}`)
    cut = ann.get("/enrollments/{id}")
    expect cut.text_at("status") == "expired" and span_in(cut) == (124, 122)
    expect ask(id, "b.com", 124) == "wrong_release"

    _ = team.patch("/trials/portals", `{"last_release":130}`)
    expect ann.get("/enrollments/{id}").body == made.body
    expect ask(id, "b.com", 124) == "granted"
  })
}

test "a check takes any spelling of a page, but needs a bucket and a known token" with scenarios {
  with_enrollment((_, _, id) => {
    expect ask(id, "WWW.A.com.", 120, 999_999) == "granted"
    for bucket in ["&bucket=1000000", "&bucket=-1", ""] {
      expect anonymous().get("/check/{id}?page=a.com&release=120{bucket}").status() == 400
    }

    expect anonymous().get("/check/unknown?page=a.com&release=120&bucket=0").status() == 404
  })
}
