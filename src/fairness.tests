// Draws histories of requests, and after each request checks the server against a plain model of
// NOTES.md. The model shares no code with the server. Add an Action for any new route that can
// change a size, a rate or what an owner owes.
import json
import time
import server/scenarios { becomes_true, kill, start, TestClient, wait }
import ./fixtures { row_of }
import ./sample { million, Row }
import ./scenes {
  enroll, give_feedback, refusal, send_sample, set_release, set_window, sign_up, with_trial,
}
import ./scope { Kind }

// Any of these may be enrolled, sampled or listed as a suffix.
table Name  | text: Str {
  apex      | "big.com"
  www       | "www.big.com"
  shop      | "shop.big.com"
  eu        | "eu.shop.big.com"
  us        | "us.shop.big.com"
  deep      | "www.us.shop.big.com"
  lookalike | "wwwbig.com"
  other     | "small.org"
}

type Few = Int where 0 <= it <= 3
type FewNames = List<Name> where it.size <= 2

// A late enrollment or row is for release 124, which the others reach by renewing.
data AnyEnrollment { kind: Kind, name: Name, is_anns: Bool, is_late: Bool }
data AnyLoads { page: Name, scripts: FewNames, is_late: Bool, used: Few, throttled: Few }
type AnyEnrollments = List<AnyEnrollment> where 3 <= it.size <= 6
type AnySample = List<AnyLoads> where it.size <= 6

type DaysAgo = Int where 0 <= it <= 9
type Window = Int where 1 <= it <= 7

table Traffic | page_loads: Int {
  usual       | 1_000_000
  heavy       | 3_000_000
  light       | 700_001
  tiny        | 1
}

data AnyDay { loads: AnySample, days_ago: DaysAgo, traffic: Traffic }

// A request for any span. It starts `start` releases into the trial, and has `more` after that one.
type Start = Int where 0 <= it <= 9
data AnyRequest { kind: Kind, name: Name, start: Start?, more: Few? }

type Action =
  | enroll(AnyEnrollment)
  | request(AnyRequest)
  | give_feedback(Few)
  | renew_as_it_is(Few)
  | renew(Few)
  | revoke(Few)
  | withdraw(Few)
  | close_account(is_anns: Bool)
  | remove_account(Few)
  | send(AnyDay)
  | delete(Few)
  | set_window(Window)
  | list(Name)
  | unlist(Few)
  | change_trial(ceiling: Few, is_short: Bool)
  | move_release(Few)
  | next_day
  | restart

type Actions = List<Action> where 6 <= it.size <= 16

// The model's record of an enrollment. Days are counted from the scene's first.
data Enrolled {
  id: Text,
  owner: Text,
  kind: Kind,
  host: Text,
  first: Int,
  last: Int,
  has_feedback: Bool = false,
  ended_on: Int? = none,
}

fn Enrolled.takes_in(self, host: Str) -> Bool {
  host == @host or (@kind == :domain and host.ends_with(".{@host}"))
}

data Account { name: Text, client: TestClient }

fn Account.new(name: Str) -> Account { Account { name, client: sign_up(name) } }

// `figures` is the reply that it got.
data Sampled { day: Int, date: Text, page_loads: Int, rows: List<Row>, figures: Text }

// The clients, and what they've told the server so far.
data History {
  team: TestClient,
  ann: Account,
  bo: Account,
  enrolled: List<Enrolled> = [],
  suffixes: List<Text> = [],
  ceiling: Int = 5000,
  last_release: Int = 130,
  release: Int = 120,
  today: Int = 0,
  window_days: Int = 1,
  samples: List<Sampled> = [],  // the last one sent for each day, however old, unless deleted
}

fn History.act(edit self, action: Action) {
  match action {
    :enroll(new) => {
      owner = if new.is_anns { @ann } else { @bo }
      @enroll(owner, AnyRequest {
        kind: new.kind,
        name: new.name,
        start: if new.is_late { 4 } else { 0 },
        more: none,
      })
    }
    :request(asked) => @enroll(@ann, asked)
    :give_feedback(at) => if at < @enrolled.size { @give_feedback(at) }
    :renew_as_it_is(at) => if at < @enrolled.size { @renew(at) }
    :renew(at) => if at < @enrolled.size {
      @give_feedback(at)
      @renew(at)
    }
    :revoke(at) => {
      edit one = @enrolled.get(at) else return
      expect @team.post("/enrollments/{one.id}/revoke", "").status() == 200
      one.ended_on = one.ended_on else @today
    }
    :withdraw(at) => {
      one = @enrolled.get(at) else return
      expect @owner_of(one).post("/enrollments/{one.id}/withdraw", "").status() == 200
      @enrolled[at].ended_on = one.ended_on else @today
    }
    :close_account(is_anns) => {
      account = if is_anns { @ann } else { @bo }
      body = json.object().put("password", "{account.name} password").finish()
      expect account.client.call("DELETE", "/me", body).status() == 204
      @replace_account(is_anns)
    }
    :remove_account(at) => {
      one = @enrolled.get(at) else return
      id = @team.get("/trials/portals/enrollments").text_at("items.{at}.owner")
      expect @team.delete("/accounts/{id}").status() == 204
      @replace_account(one.owner == @ann.name)
    }
    :send(drawn) => @send(drawn)
    :delete(back) => {
      date = @newest_first().get(back)?.date else return
      expect @team.delete("/trials/portals/usage/{date}").status() == 204
      @samples.retain(other => other.date != date)
    }
    :set_window(days) => {
      @window_days = days
      set_window(@team, days)
    }
    :list(name) => {
      expect @team.put("/suffixes/{name.text}", "").status() == 200
      for edit one in @enrolled {
        if one.takes_in(name.text) { one.ended_on = one.ended_on else @today }
      }

      @suffixes.push_unique(name.text)
    }
    :unlist(at) => {
      if @suffixes.is_empty() { return }
      suffix = @suffixes[at % @suffixes.size]
      expect @team.delete("/suffixes/{suffix}").status() == 204
      @suffixes.retain(other => other != suffix)
    }
    :change_trial(ceiling, is_short) => {
      @ceiling = 1000 + 2000 * ceiling
      @last_release = if is_short { 123 } else { 130 }
      body = json.object().put("ceiling_ppm", @ceiling).put("last_release", @last_release)
      expect @team.patch("/trials/portals", body.finish()).status() == 200
    }
    :move_release(step) => {
      @release = 119 + 2 * step
      set_release(@team, @release)
    }
    :next_day => {
      wait(24h)
      @today += 1
    }
    :restart => {
      kill()
      start([])
    }
  }
}

fn History.owner_of(self, one: Enrolled) -> TestClient {
  if one.owner == @ann.name { @ann.client } else { @bo.client }
}

fn History.enroll(edit self, owner: Account, asked: AnyRequest) {
  (kind, host) = (asked.kind, asked.name.text)
  first_sent = asked.start.map(start => 120 + start)
  first = first_sent else max(@release, 120)
  last_sent = asked.more.map(more => first + more)
  reply = enroll(owner.client, kind.name, host, "portals", first_sent, last_sent)

  in_site =
    @enrolled.filter(one => one.owner == owner.name and @site_of(one.host) == @site_of(host))
  held = in_site.flat_map(one => releases(one.first, one.last))
  usual = releases(first, min(first + 3, @last_release))
  gap = if held.has(first) { usual.first_where(release => not held.has(release)) } else { none }
  last = last_sent else gap.map(release => release - 1) else min(first + 3, @last_release)
  var new = Enrolled { id: "", owner: owner.name, kind, host, first, last }

  is_extension = not in_site.is_empty() and releases(first, last).any(it => not held.has(it))
  giver = in_site.first_where(one => one.has_feedback)?.id
  if @refusal_of(new, is_extension, giver is not none) is some(expected) {
    expect refusal(reply) == expected
    return
  }

  expect (reply.int_at("first_release"), reply.int_at("last_release")) == (first, last)
  for edit one in @enrolled {
    if is_extension and one.id == giver { one.has_feedback = false }
  }

  new.id = reply.text_at("id")
  @enrolled.push(new)
}

fn releases(first: Int, last: Int) -> List<Int> {
  List.filled_by(max(last - first + 1, 0), i => first + i)
}

fn History.refusal_of(self, new: Enrolled, is_extension: Bool, has_feedback: Bool) -> Text? {
  if @release > @last_release { return "409 trial_over" }
  if not (max(new.first, @release) <= new.last <= @last_release) { return "400 bad_span" }
  if @suffixes.any(suffix => new.takes_in(suffix)) { return "409 shared_suffix" }

  own = @enrolled.filter(one => one.owner == new.owner)
  if own.any(one => one.ended_on is none and (one.kind, one.host) == (new.kind, new.host)) {
    return "409 already_enrolled"
  }

  if is_extension and not has_feedback { return "409 overlap_needs_feedback" }
  if is_extension and new.last > @release + 4 { return "409 too_early" }
  none
}

fn History.give_feedback(edit self, at: Int) {
  expect give_feedback(@owner_of(@enrolled[at]), @enrolled[at].id).status() == 204
  @enrolled[at].has_feedback = true
}

fn History.renew(edit self, at: Int) {
  one = @enrolled[at]
  reply = @owner_of(one).post("/enrollments/{one.id}/renew", "")
  last = min(@release + 4, @last_release)
  is_over = one.ended_on is not none or @release > @last_release
  if is_over or not one.has_feedback or last <= one.last {
    expect reply.status() == 409
    return
  }

  expect reply.status() == 200
  @enrolled[at] = Enrolled { ..one, last, has_feedback: false }
}

// Call this once an account has been closed or removed. Another takes its place.
fn History.replace_account(edit self, is_anns: Bool) {
  edit account = if is_anns { @ann } else { @bo }
  expect account.client.get("/enrollments").status() == 401
  @enrolled.retain(one => one.owner != account.name)
  account = Account("{account.name}x")
  expect becomes_true(10s, () => {
    @team.get("/trials/portals/enrollments").int_at("items.size") == @enrolled.size
  })
}

fn History.send(edit self, drawn: AnyDay) {
  // A tiny sample has no room for any of them.
  kept = drawn.loads.filter(_ => drawn.traffic != :tiny)
  rows = kept.map(loads => Row {
    ..row_of(loads.page.text, 1500 * loads.used, loads.scripts.map(name => name.text)),
    release: if loads.is_late { 124 } else { 120 },
    throttled: 700 * loads.throttled,
  })

  (day, page_loads) = (@today - drawn.days_ago, drawn.traffic.page_loads)
  date = "{time.date(Clock.now() - 24h * drawn.days_ago)}"
  usage = send_sample(@team, date, rows, page_loads: page_loads)
  counted = @enrolled.filter(one => (one.ended_on else day) >= day)
  covered = rows.filter(row => counted.any(one => @covers(one, row)))
  expect usage.int_at("used") == covered.sum(row => row.used)
  expect usage.int_at("throttled") == covered.sum(row => row.throttled)
  expect usage.int_at("uncovered") == loads_in(rows) - loads_in(covered)

  @samples.retain(other => other.day != day)
  @samples.push(Sampled { day, date, page_loads, rows, figures: usage.body })
}

fn History.newest_first(self) -> List<Sampled> { @samples.sorted_by(one => -one.day) }

fn History.window(self) -> List<Sampled> {
  all = @newest_first()
  all.filter(one => all[0].day - one.day < @window_days)
}

fn loads_in(rows: [Row]) -> Int { rows.sum(row => row.used + row.throttled) }

fn History.live(self) -> List<Enrolled> { @enrolled.filter(one => one.ended_on is none) }

fn History.covers(self, one: Enrolled, row: Row) -> Bool {
  hosts = if one.kind == :script { row.scripts } else { [row.page] }
  one.first <= row.release <= min(one.last, @last_release)
    and hosts.any(host => one.takes_in(Str(host)))
}

fn History.site_of(self, host: Str) -> Text {
  above = @suffixes.filter(suffix => host.ends_with(".{suffix}"))
  suffix_labels = above.map(suffix => suffix.split('.').count()).max() else 1
  host.split('.').list().last_items(suffix_labels + 1).join(".")
}

fn History.is_in_site(self, row: Row, host: Str) -> Bool {
  (row.scripts + [row.page]).any(other => @site_of(Str(other)) == @site_of(host))
}

fn History.loads_on(self, day: Sampled, host: Str) -> Int {
  loads_in(day.rows.filter(row => @is_in_site(row, host)))
}

fn History.size_on(self, day: Sampled, host: Str) -> Int {
  largest = @window().sorted_by(one => -one.page_loads)[0]
  (@loads_on(day, host) * largest.page_loads).ceil_div(day.page_loads)
}

fn History.size_of(self, host: Str) -> Int {
  @window().map(day => @size_on(day, host)).max() else 0
}

fn rate_under(allowance: Int?, size: Int) -> Int {
  if allowance is some(limit) and size > 0 { min(limit / size, million) } else { million }
}

// In millionths of a load. `rates` has one for each live enrollment, and a page gets the best of
// its rates.
fn History.let_through(self, day: Sampled, rates: [Int]) -> Int {
  live = @live()
  day.rows.sum(row => {
    offered = List.filled_by(live.size, i => if @covers(live[i], row) { rates[i] } else { 0 })
    (row.used + row.throttled) * (offered.max() else 0)
  })
}

fn History.is_within_budget(self, rates: [Int]) -> Bool {
  @window().all(day => 5 * @let_through(day, rates) <= 4 * @ceiling * day.page_loads)
}

// The highest allowance that's within the budget, or none if nobody has to be throttled. It's
// worked out afresh each time, so the server can't get by with one that it chose earlier.
fn History.allowance(self) -> Int? {
  sizes = @live().map(one => @size_of(one.host))
  if @is_within_budget(sizes.map(_ => million)) { return none }

  var allowance = 0
  for digit in reverse 0..40 {
    higher = allowance + (1 << digit)
    if @is_within_budget(sizes.map(size => rate_under(higher, size))) { allowance = higher }
  }

  allowance
}

fn History.check_throttle(self) {
  shown = @team.get("/trials/portals/enrollments")
  expect shown.int_at("items.size") == @enrolled.size

  allowance = @allowance()
  var rates = List<Int>(), sizes = List<Int>()
  for i, one in @enrolled {
    expect (shown.text_at("items.{i}.status") is "revoked" | "withdrawn")
      == (one.ended_on is not none)
    expect shown.json_at("items.{i}.has_feedback") == "{one.has_feedback}"
    if one.ended_on is not none { continue }

    (rate, size) = (shown.int_at("items.{i}.rate_ppm"), @size_of(one.host))
    expect shown.int_at("items.{i}.last_release") == min(one.last, @last_release)
    expect shown.int_at("items.{i}.sampled_loads") == size
    expect rate == rate_under(allowance, size)
    rates.push(rate)
    sizes.push(size)
  }

  @check_summary(allowance, rates)
  @check_sites(allowance)
  expect @team.get("/trials/portals/usage").json_at("items")
    == "[{@newest_first().map(day => day.figures).join(",")}]"

  // These don't depend on how the model chooses its throttle.
  expect @is_within_budget(rates)
  live = @live()
  for i, size in sizes {
    for j, other in sizes {
      if size <= other { expect rates[i] >= rates[j] }
      if @is_outdone(live[i].host, live[j].host) { expect size < other }
    }
  }
}

// Whether the host's site has fewer loads than the other's on every day that it has any.
fn History.is_outdone(self, host: Str, other: Str) -> Bool {
  counts = @window().map(day => (@loads_on(day, host), @loads_on(day, other)))
  counts.any(it => it.0 < it.1) and counts.all(it => it.0 < it.1 or it.0 == 0)
}

fn History.check_summary(self, allowance: Int?, rates: [Int]) {
  summary = @team.get("/trials/portals/throttle")
  if @samples.is_empty() {
    expect summary.status() == 404
    return
  }

  expect summary.json_at("full_use_up_to") == (allowance.map(it => "{it / million}") else "null")
  window = @window()
  shares = window.map(day => @let_through(day, rates).ceil_div(day.page_loads))
  expect summary.text_at("day") == window[0].date and summary.int_at("days.size") == window.size
  expect summary.int_at("expected_share_ppm") == shares.max()
  for i, day in window {
    expect summary.text_at("days.{i}.day") == day.date
    expect summary.int_at("days.{i}.expected_share_ppm") == shares[i]
  }
}

fn History.check_sites(self, allowance: Int?) {
  throttled = @live().filter(one => rate_under(allowance, @size_of(one.host)) < million)
  var expected = List<(Int, Text, Text)>()
  for one in throttled {
    size = @size_of(one.host)
    peaks = @window().filter(day => @size_on(day, one.host) == size)
    expected.push_unique((size, @site_of(one.host), peaks[0].date))
  }

  shown = @team.get("/trials/portals/throttle/sites")
  expect shown.int_at("items.size") == expected.size
  for i, (size, site, peak_day) in expected.sorted_by(it => (-it.0, it.1[..])) {
    item = json.object().put("site", site).put("sampled_loads", size).put("peak_day", peak_day)
    expect shown.json_at("items.{i}") == item.put("rate_ppm", rate_under(allowance, size)).finish()
  }
}

fn sent(loads: AnySample, days_ago: DaysAgo, traffic: Traffic = :usual) -> Action {
  :send(AnyDay { loads, days_ago, traffic })
}

fn play(
  enrollments: [AnyEnrollment],
  first_sample: AnySample,
  actions: [Action],
  first_days_ago: DaysAgo = 2,
) {
  with_trial((team, ann) => {
    var history = History { team, ann: Account { name: "ann", client: ann }, bo: Account("bo") }
    for new in enrollments { history.act(:enroll(new)) }
    history.act(sent(first_sample, first_days_ago))
    history.check_throttle()
    for action in actions {
      history.act(action)
      history.check_throttle()
    }
  })
}

test "after any requests, larger sites are throttled first, and just enough for the budget" (
  enrollments: AnyEnrollments,
  first_sample: AnySample,
  actions: Actions,
) with scenarios {
  set_time_limit(5m)
  play(enrollments, first_sample, actions)
}

// Each round sends a sample, so that these histories have full windows, and days that leave them.
// At the end the samples are deleted, latest first, so that the window moves back over them all.
data Report { day: AnyDay, window: Window?, other: Action }
type Reports = List<Report> where 5 <= it.size <= 10

test "after any samples, in any order, the throttle goes by just the days in the window" (
  enrollments: AnyEnrollments,
  first_sample: AnySample,
  reports: Reports,
) with scenarios {
  set_time_limit(5m)
  var actions: List<Action> = [:set_window(7)]
  for report in reports {
    actions.push(:send(report.day))
    if report.window is some(days) { actions.push(:set_window(days)) }
    actions.push(report.other)
  }

  for _ in 0..=reports.size { actions.push(:delete(0)) }
  play(enrollments, first_sample, actions, first_days_ago: 9)
}

// One owner tries for more releases in each round, so that these histories are full of extensions.
data Round { release: Few, feedback_on: Few?, asked: AnyRequest, renewed: Few?, listed: Name? }
type Rounds = List<Round> where 6 <= it.size <= 12

test "after any requests, an owner has just the releases that their feedback has earned" (
  rounds: Rounds,
) with scenarios {
  set_time_limit(5m)
  var actions = List<Action>()
  for round in rounds {
    actions.push(:move_release(round.release))
    if round.feedback_on is some(at) { actions.push(:give_feedback(at)) }
    actions.push(:request(round.asked))
    if round.renewed is some(at) { actions.push(:renew_as_it_is(at)) }
    actions.push(if round.listed is some(name) { :list(name) } else { :unlist(0) })
  }

  play([], [], actions)
}

// A plain `stet test` draws only a few histories, so this one has every kind of step, each while
// some site is throttled.
test "a history with every kind of request agrees with the model" with scenarios {
  www = AnyEnrollment { kind: :host, name: :www, is_anns: true, is_late: false }
  shop = AnyEnrollment { ..www, kind: :domain, name: :shop, is_anns: false }
  small = AnyEnrollment { ..www, name: :other }
  busy = AnyLoads { page: :www, scripts: [], is_late: false, used: 3, throttled: 1 }
  loads: AnySample = [
    busy,
    AnyLoads { ..busy, is_late: true },
    AnyLoads { ..busy, page: :eu, scripts: [:lookalike] },
    AnyLoads { ..busy, page: :other, used: 1 },
  ]

  play([www, shop, small], loads, [
    :move_release(2),
    :renew(0),
    :withdraw(2),
    :enroll(AnyEnrollment { ..small, is_late: true }),
    :give_feedback(0),
    :request(AnyRequest { kind: :script, name: :eu, start: 6, more: 2 }),
    :request(AnyRequest { kind: :script, name: :eu, start: 6, more: none }),
    :give_feedback(2),
    :enroll(AnyEnrollment { ..small, is_late: true }),
    :renew_as_it_is(2),
    sent(loads[1..], 3, :light),
    :next_day,
    sent(loads, 1),
    sent(loads, 0),
    :set_window(5),
    sent(loads, 2, :heavy),
    sent([], 0, :tiny),
    sent(loads[..1], 0),
    :enroll(AnyEnrollment { ..small, kind: :script, name: :lookalike }),
    :list(:apex),
    :close_account(false),
    :restart,
    :unlist(0),
    sent(loads, 9),
    :delete(1),
    :delete(0),
    :revoke(2),
    :change_trial(0, true),
    :remove_account(0),
  ])
}
