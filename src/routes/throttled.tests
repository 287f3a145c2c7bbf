import server/scenarios { anonymous, kill, start }
import ../fixtures { row_of }
import ../scenes { enroll, open_trial, send_sample, with_trial }

const path = "/trials/portals/throttle/sites"

test "only the team reads the throttled sites, and there are none before a sample" with scenarios {
  with_trial((team, ann) => {
    _ = enroll(ann, "domain", "a.com")
    expect team.get(path).body == `{"items":[],"next":null}`
    expect ann.get(path).status() == 403
    expect anonymous().get(path).status() == 401
    expect team.get("/trials/popups/throttle/sites").status() == 404
    expect team.get("{path}?limit=0").status() == 400
  })
}

test "throttled sites are paged by size, and then by name" with scenarios {
  with_trial((team, ann) => {
    rows = [
      row_of("a.com", 9000),
      row_of("www.a.com", 0),
      row_of("a_a.com", 9000),
      row_of("a-a.com", 9000),
      row_of("a.com.au", 10_000),
      row_of("z.b.com", 9000),
      row_of("small.com", 10),
    ]
    _ = open_trial(team, "popups")
    for row in rows { _ = enroll(ann, "host", Str(row.page)) }
    _ = enroll(ann, "host", "elsewhere.com", "popups")
    for feature in ["portals", "popups"] {
      _ = send_sample(team, "2027-02-28", rows + [row_of("elsewhere.com", 50_000)], feature)
    }

    var names = List<Text>(), cursor = ""
    loop {
      page = team.get("{path}?limit=2&from={cursor}")
      for i in 0..page.int_at("items.size") { names.push(page.text_at("items.{i}.site")) }
      if page.json_at("next") == "null" { break }
      cursor = page.text_at("next")

      // A cursor outlasts a restart.
      kill()
      start([])
    }

    expect names == ["com.au", "a-a.com", "a.com", "a_a.com", "b.com"]
    expect team.get("{path}?from=nonsense").body == team.get(path).body
    expect team.get("/trials/popups/throttle/sites?from={cursor}").int_at("items.size") == 1
  })
}

test "a site is listed for as long as it has a live enrollment, even one that covers no load"
    with scenarios {
  with_trial((team, ann) => {
    _ = enroll(ann, "host", "a.com")
    idle = enroll(ann, "host", "idle.big.com").text_at("id")
    _ = send_sample(team, "2027-02-28", [row_of("a.com", 8000), row_of("big.com", 16_000)])
    expect team.get(path).json_at("items.0")
      == `{"site":"big.com","sampled_loads":16000,"peak_day":"2027-02-28","rate_ppm":250000}`

    _ = ann.post("/enrollments/{idle}/withdraw", "")
    expect team.get(path).int_at("items.size") == 1
    expect team.get(path).text_at("items.0.site") == "a.com"
  })
}
