// The route by which a browser asks whether to turn a feature on. A site serves its enrollment's id
// as a token, so the id is public, and it's no use to any other site.
import error
import json { Json }
import server/http { Anyone }
import server/verbs { Verbs }
import ../host { Host }
import ../releases { Release }
import ../site_sizes
import ../state { database, State }
import ../throttle_rules { stored_rate_spec }
import ../verdict { Bucket, decide, PageLoad, Verdict }

pub fn add_routes(edit router: http.Router<Text>) { router.read("GET /check/:id", check_load) }

// `script` is the host of the script that served the token, if the page itself didn't.
data Question is http.Query {
  page: Host,
  script: List<Host> = [],
  release: Release,
  bucket: Bucket,
}

data Answer is Json { feature: Text, enabled: Bool, reason: Verdict }

fn check_load(_: Anyone, id: Str, asked: Question) -> Answer { answer(database.state(), id, asked) }

fn answer(state: State, id: Str, asked: Question) -> Answer {
  // A browser gets the feature at just the rate that throttle_rules.stet counts on, and never from
  // an enrollment that has ended, or past its trial's last release.
  claim succeeds == (state.enrollments.row(id) is not none)
  claim if succeeds {
    result.enabled
      == (state.enrollments.row(id) is some(row)
        and state.trials.row(row.feature) is some(trial)
        and row.ending is none
        and row.scope.covers(asked.page, asked.script)
        and row.span.first <= asked.release <= row.span.last
        and asked.release <= trial.span.last
        and asked.bucket < stored_rate_spec(state, row.feature, id))
  }

  row = error.found(state.enrollments.get(id))
  load = PageLoad {
    page: asked.page,
    scripts: asked.script,
    release: asked.release,
    bucket: asked.bucket,
  }

  reason =
    decide(state.trial_of(row.feature), row, site_sizes.stored_rate(state, row.feature, id), load)
  Answer { feature: row.feature, enabled: reason is :granted, reason }
}
