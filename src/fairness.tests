// Draws histories of requests, and after each request checks the throttle against a plain count of
// the latest sample. The count shares no code with the server. Add an Action for any new route that
// can change a size or a rate.
import json
import server/scenarios { kill, start, TestClient }
import ./fixtures { row_of }
import ./sample { million, Row }
import ./scenes { enroll, give_feedback, refusal, send_sample, sign_up, with_trial }
import ./scope { Kind }

// Any of these may be enrolled, sampled or listed as a suffix.
table Name  | text: Str {
  apex      | "big.com"
  www       | "www.big.com"
  shop      | "shop.big.com"
  eu        | "eu.shop.big.com"
  us        | "us.shop.big.com"
  deep      | "www.us.shop.big.com"
  lookalike | "wwwbig.com"
  other     | "small.org"
}

type Few = Int where 0 <= it <= 3
type FewNames = List<Name> where it.size <= 2

// A late enrollment or row is for release 124, which the others reach by renewing.
data AnyEnrollment { kind: Kind, name: Name, is_anns: Bool, is_late: Bool }
data AnyLoads { page: Name, scripts: FewNames, is_late: Bool, used: Few, throttled: Few }
type AnyEnrollments = List<AnyEnrollment> where 3 <= it.size <= 6
type AnySample = List<AnyLoads> where it.size <= 6

type Action =
  | enroll(AnyEnrollment)
  | renew(Few)
  | revoke(Few)
  | send(AnySample)
  | list(Name)
  | unlist(Few)
  | change_trial(ceiling: Few, is_short: Bool)
  | restart

type Actions = List<Action> where 4 <= it.size <= 12

// What the team is shown of a live enrollment.
data Seen { kind: Text, host: Text, first: Int, last: Int, size: Int, rate: Int }

fn Seen.covers(self, row: Row) -> Bool {
  @first <= row.release <= @last and match @kind {
    "host" => Str(row.page) == @host
    "domain" => ".{row.page}".ends_with(".{@host}")
    else => row.scripts.any(script => Str(script) == @host)
  }
}

fn live_enrollments(team: TestClient) -> List<Seen> {
  reply = team.get("/trials/portals/enrollments")
  var live = List<Seen>()
  for i in 0..reply.int_at("items.size") {
    if reply.text_at("items.{i}.status") == "revoked" { continue }
    live.push(Seen {
      kind: reply.text_at("items.{i}.kind"),
      host: reply.text_at("items.{i}.host"),
      first: reply.int_at("items.{i}.first_release"),
      last: reply.int_at("items.{i}.last_release"),
      size: reply.int_at("items.{i}.sampled_loads"),
      rate: reply.int_at("items.{i}.rate_ppm"),
    })
  }

  live
}

// The clients, and what they've told the server so far.
data History {
  team: TestClient,
  ann: TestClient,
  bo: TestClient,
  enrolled: List<(TestClient, Text)> = [],
  suffixes: List<Text> = [],
  rows: List<Row> = [],
  ceiling: Int = 5000,
  last_release: Int = 130,
}

fn History.act(edit self, action: Action) {
  match action {
    :enroll(new) => {
      owner = if new.is_anns { @ann } else { @bo }
      first_release = if new.is_late { 124 } else { 120 }
      reply = enroll(owner, new.kind.name, new.name.text, first_release: first_release)
      if first_release > @last_release {
        expect refusal(reply) == "400 bad_span"
      } else if reply.status() != 409 {
        @enrolled.push((owner, reply.text_at("id")))
      }
    }
    :renew(at) => {
      (owner, id) = @enrolled.get(at) else return
      _ = give_feedback(owner, id)
      expect owner.post("/enrollments/{id}/renew", "").status() is 200 | 409
    }
    :revoke(at) => {
      (_, id) = @enrolled.get(at) else return
      expect @team.post("/enrollments/{id}/revoke", "").status() == 200
    }
    :send(drawn) => {
      @rows = drawn.map(loads => Row {
        ..row_of(loads.page.text, 1500 * loads.used, loads.scripts.map(name => name.text)),
        release: if loads.is_late { 124 } else { 120 },
        throttled: 700 * loads.throttled,
      })

      expect send_sample(@team, "2027-02-28", @rows).status() == 200
    }
    :list(name) => {
      expect @team.put("/suffixes/{name.text}", "").status() == 200
      @suffixes.push_unique(name.text)
    }
    :unlist(at) => {
      if @suffixes.is_empty() { return }
      suffix = @suffixes.remove(at % @suffixes.size)
      expect @team.delete("/suffixes/{suffix}").status() == 204
    }
    :change_trial(ceiling, is_short) => {
      @ceiling = 1000 + 2000 * ceiling
      @last_release = if is_short { 123 } else { 130 }
      body = json.object().put("ceiling_ppm", @ceiling).put("last_release", @last_release)
      expect @team.patch("/trials/portals", body.finish()).status() == 200
    }
    :restart => {
      kill()
      start([])
    }
  }
}

fn History.site_of(self, host: Str) -> Text {
  above = @suffixes.filter(suffix => host.ends_with(".{suffix}"))
  suffix_labels = above.map(suffix => suffix.split('.').count()).max() else 1
  host.split('.').list().last_items(suffix_labels + 1).join(".")
}

fn History.size_of(self, host: Str) -> Int {
  asking = @rows.filter(row => {
    (row.scripts + [row.page]).any(other => @site_of(Str(other)) == @site_of(host))
  })

  asking.sum(row => row.used + row.throttled)
}

fn History.check_throttle(self) {
  live = live_enrollments(@team)
  for one in live {
    for other in live {
      if @size_of(one.host) <= @size_of(other.host) { expect one.rate >= other.rate }
    }
  }

  for one in live { expect one.size == @size_of(one.host) }

  // In millionths of a load. A page gets the best of its rates.
  let_through = @rows.sum(row => {
    best_rate = live.filter(one => one.covers(row)).map(one => one.rate).max() else 0
    (row.used + row.throttled) * best_rate
  })

  expect 5 * let_through <= 4 * @ceiling * million
}

test "after any requests, larger sites are throttled first and use is within the budget" (
  enrollments: AnyEnrollments,
  first_sample: AnySample,
  actions: Actions,
) with scenarios {
  set_time_limit(5m)
  with_trial((team, ann) => {
    var history = History { team, ann, bo: sign_up("bo") }
    for new in enrollments { history.act(:enroll(new)) }
    history.act(:send(first_sample))
    history.check_throttle()
    for action in actions {
      history.act(action)
      history.check_throttle()
    }
  })
}
