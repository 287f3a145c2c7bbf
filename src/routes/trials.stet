// The routes by which the team opens and changes trials, and anyone reads them.
import error
import json { Json }
import server/http { Created, Reply, Request, Response, Staff }
import server/verbs { Verbs }
import ../releases { Release, Span }
import ../state { database }
import ../trial { Ceiling, Description, Feature, Term, Trial }

pub fn add_routes(edit router: http.Router<Text>) { router.write("POST /trials", open) }

data TrialBody is Json {
  feature: Feature,
  description: Description = "",
  first_release: Release,
  last_release: Release,
  term_releases: Term = 4,
  ceiling_ppm: Ceiling,
}

fn span_of(first: Release, last: Release) -> Span {
  error.check_field("last_release", Span.between(first, last), "is before the first release")
}

fn open(caller: Staff<Text>, request: Request, new: TrialBody) -> Response {
  trial = Trial {
    description: new.description,
    span: span_of(new.first_release, new.last_release),
    term: new.term_releases,
    ceiling: new.ceiling_ppm,
  }

  database.write(request, caller, (state, _) => {
    if state.trials.has(new.feature) {
      fail error.conflict("that feature already has a trial", code: "trial_exists")
    }

    state.trials.insert(new.feature, trial)
    Created(new).respond()
  })
}
