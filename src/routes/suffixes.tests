import tasks
import server/scenarios { anonymous }
import ../scenes { enroll, refusal, with_trial }

test "a suffix and the domains above it are refused, but not the sites below it" with scenarios {
  with_trial((team, ann) => {
    expect team.put("/suffixes/Pages.Cloud.example", "").status() == 200
    expect anonymous().get("/suffixes").text_at("items.0.suffix") == "pages.cloud.example"

    for kind in ["host", "domain", "script"] {
      expect refusal(enroll(ann, kind, "PAGES.cloud.example.")) == "409 shared_suffix"
      expect enroll(ann, kind, "ann.pages.cloud.example").status() == 201
    }

    expect refusal(enroll(ann, "domain", "cloud.example")) == "409 shared_suffix"
    expect enroll(ann, "host", "cloud.example").status() == 201
    expect enroll(ann, "domain", "ages.cloud.example").status() == 201
  })
}

test "listing a suffix revokes what covers it, for good" with scenarios {
  with_trial((team, ann) => {
    ids = ["cloud.example", "pages.cloud.example", "ann.pages.cloud.example"].map(
      name => enroll(ann, "domain", name).text_at("id")
    )
    expect team.put("/suffixes/pages.cloud.example", "").int_at("revoked_enrollments") == 2
    expect team.put("/suffixes/pages.cloud.example", "").int_at("revoked_enrollments") == 0
    expect team.delete("/suffixes/pages.cloud.example").status() == 204

    statuses = ids.map(id => ann.get("/enrollments/{id}").text_at("status"))
    expect statuses == ["revoked", "revoked", "active"]
    expect enroll(ann, "domain", "cloud.example").status() == 201
  })
}

test "an enrollment that races with the listing doesn't stay active" with scenarios {
  with_trial((team, ann) => {
    _ = simulate(
      only: [],
      () => tasks.all(
        () => enroll(ann, "domain", "cloud.example"),
        () => team.put("/suffixes/pages.cloud.example", ""),
      ),
    )
    expect not ann.get("/enrollments").contains(`"status":"active"`)
  })
}
