// Calls the built server, for the scripts in test/ and slow/.
import json { Json }
import settings
import web

data Login is Json { name: Text, password: Text }
data Joined is Json { token: Text }

pub fn signed_in(path: Url, name: Str) -> web.Client {
  url = settings.url("URL") else panic("URL isn't set")
  var api = web.Client { site: web.site(url), timeout: 120s }
  token =
    api.post_json<Joined>(path, json.encode(Login { name, password: "a long password" })).token
  api.auth = web.bearer_from_secret(copy token, url)
  api
}

pub fn call(method: Literal, body: Str) -> web.Request {
  web.Request { method, body: :bytes("application/json", body.bytes) }
}

// It's for releases 120 to 130, with terms of 4 releases and a ceiling of 0.5%.
pub fn open_trial(team: web.Client, feature: Str) {
  trial = json.object().put("feature", feature).put("first_release", 120).put("last_release", 130)
  _ = team.request("/trials", call("POST", trial.put("ceiling_ppm", 5000).finish()))
}
