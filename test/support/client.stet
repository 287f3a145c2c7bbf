// Calls the built server, for the scripts in test/ and slow/. A call fails unless it's accepted,
// and is about the trial "portals" unless it's given another.
import json { Json }
import settings
import web

pub const max_rows = 50_000

// How many names from eve.com down, such as a.a.eve.com, the slowest samples' pages are under.
pub const max_labels = 119

// In front of a site's name, this makes a host about as long as one can be.
pub const long_labels: Text = ("a".repeat(58) + ".").repeat(4)

fn call(method: Literal, body: Str) -> web.Request {
  web.Request { method, body: :bytes("application/json", body.bytes) }
}

pub fn send(client: web.Client, method: Literal, path: Url, body: Str = "") {
  _ = client.request(path, call(method, body))
}

// Accounts

const password = "a long password"

data Session is Json { token: Text }

fn signed_in(path: Url, name: Str) -> web.Client {
  url = settings.url("URL") else panic("URL isn't set")
  var client = web.Client { site: web.site(url), timeout: 120s }
  body = json.object().put("name", name).put("password", password).finish()
  token = client.post_json<Session>(path, body).token
  client.auth = web.bearer_from_secret(copy token, url)
  client
}

pub fn log_in_as_team() -> web.Client { signed_in("/login", "team") }
pub fn join(name: Str) -> web.Client { signed_in("/join", name) }

pub fn close_account(owner: web.Client) {
  send(owner, "DELETE", "/me", json.object().put("password", password).finish())
}

// `enrollment` comes from the team's list.
pub fn remove_owner_of(team: web.Client, enrollment: Enrollment) {
  owner = enrollment.owner else panic("the team is shown each owner")
  send(team, "DELETE", "/accounts/{owner}")
}

// Lists

data Page<T> { items: List<T>, next: Text? }
Page<T: Json> is Json

pub fn first_page<T: Json + Owned>(client: web.Client, path: Url) -> List<T> {
  client.get_json<Page<T>>(path).items
}

// It holds just one page at a time.
pub fn for_each_item<T: Json + Owned>(client: web.Client, path: Url, visit: fn(T)) {
  var cursor = ""
  loop {
    page = client.get_json<Page<T>>("{path}?limit=200&from={cursor}")
    for item in page.items { visit(item) }
    cursor = page.next else return
  }
}

// Trials

pub fn set_release(team: web.Client, release: Int) {
  send(team, "PUT", "/release", json.object().put("release", release).finish())
}

// It's for releases 120 to 130, with terms of 4 releases and a ceiling of 0.5%.
pub fn open_trial(team: web.Client, feature: Str = "portals") {
  trial = json.object().put("feature", feature).put("first_release", 120).put("last_release", 130)
  send(team, "POST", "/trials", trial.put("ceiling_ppm", 5000).finish())
}

pub fn change_trial(team: web.Client, field: Str, value: Int, feature: Str = "portals") {
  send(team, "PATCH", "/trials/{feature}", json.object().put(field, value).finish())
}

// Enrollments

// Only the team's list has the last two.
pub data Enrollment { id: Text, host: Text, rate_ppm: Int, owner: Text?, sampled_loads: Int? }
pub Enrollment is Json

// Returns the reply, even if it's a refusal.
pub fn try_enroll(
  owner: web.Client,
  kind: Str,
  host: Str,
  feature: Str = "portals",
) -> web.Response {
  body = json.object().put("kind", kind).put("host", host).finish()
  :response(reply) = owner.send("/trials/{feature}/enrollments", call("POST", body))
    else panic("an enrollment got no reply")
  reply
}

pub fn enroll(owner: web.Client, kind: Str, host: Str, feature: Str = "portals") -> Enrollment {
  reply = try_enroll(owner, kind, host, feature)
  if reply.status != 201 { panic("an enrollment got {reply.status}") }
  json.decode<Enrollment>(reply.body)
}

pub fn rate_of(owner: web.Client, id: Str) -> Int {
  owner.get_json<Enrollment>("/enrollments/{id}").rate_ppm
}

pub fn expect_rate(owner: web.Client, id: Str, expected: Int) {
  rate = rate_of(owner, id)
  if rate != expected { panic("the rate is {rate}, and should be {expected}") }
}

// Samples

pub data Row { page: Text, scripts: List<Text>? = none, release: Int = 120, used: Int }

data Sample is Json { page_loads: Int, rows: List<Row> }
data Usage is Json { used: Int }

pub fn sample_of(take rows: List<Row>, page_loads: Int = 1_000_000) -> Text {
  json.encode(Sample { page_loads, rows })
}

// Returns how many loads were counted as used.
pub fn send_sample(team: web.Client, day: Str, sample: Str, feature: Str = "portals") -> Int {
  json.decode<Usage>(team.request("/trials/{feature}/usage/{day}", call("PUT", sample)).body).used
}

pub fn delete_sample(team: web.Client, day: Str) {
  send(team, "DELETE", "/trials/portals/usage/{day}")
}
