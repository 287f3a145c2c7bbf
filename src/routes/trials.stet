// The routes by which the team opens and changes trials, and anyone reads them.
import error
import json { Json }
import server/http { Anyone, Created, Reply, Request, Response, Staff }
import server/verbs { Verbs }
import ./limits
import ./paging { Page, Paging }
import ../access
import ../budget
import ../releases { Release, Span }
import ../state { database }
import ../trial { Ceiling, Description, Feature, Term, Trial, WindowDays }

pub fn add_routes(edit router: http.Router<Text>) {
  router.read("GET /release", show_release)
  router.write("PUT /release", set_release)
  router.read("GET /trials", list)
  router.write("POST /trials", open)
  router.read("GET /trials/:feature", show)
  router.with(limits.heavy, group => { group.write("PATCH /trials/:feature", change) })
}

data ReleaseBody is Json { release: Release }

fn show_release(_: Anyone) -> ReleaseBody {
  ReleaseBody { release: database.state().current_release }
}

fn set_release(caller: Staff<Text>, request: Request, body: ReleaseBody) -> Response {
  database.write(request, caller, (state, _) => {
    state.current_release = body.release
    http.json_of(200, body)
  })
}

data TrialBody is Json {
  feature: Feature,
  description: Description = "",
  first_release: Release,
  last_release: Release,
  term_releases: Term = 4,
  ceiling_ppm: Ceiling,
  window_days: WindowDays = 1,
}

fn TrialBody.new(feature: Feature, trial: Trial) -> TrialBody {
  TrialBody {
    feature,
    description: trial.description,
    first_release: trial.span.first,
    last_release: trial.span.last,
    term_releases: trial.term,
    ceiling_ppm: trial.ceiling,
    window_days: trial.window,
  }
}

fn list(_: Anyone, request: Request, wanted: Paging) -> Page<TrialBody> {
  database.read(request, state => {
    rows = state.trials.all()
    Page(rows.page(wanted.from, wanted.limit, (feature, trial) => TrialBody(feature, trial)))
  })
}

fn show(_: Anyone, feature: Feature) -> TrialBody {
  TrialBody(feature, access.known_trial(database.state(), feature))
}

fn span_of(first: Release, last: Release) -> Span {
  error.check_field("last_release", Span.between(first, last), "is before the first release")
}

fn open(caller: Staff<Text>, request: Request, new: TrialBody) -> Response {
  trial = Trial {
    description: new.description,
    span: span_of(new.first_release, new.last_release),
    term: new.term_releases,
    ceiling: new.ceiling_ppm,
    window: new.window_days,
  }

  database.write(request, caller, (state, _) => {
    if state.trials.has(new.feature) {
      fail error.conflict("that feature already has a trial", code: "trial_exists")
    }

    state.trials.insert(new.feature, trial)
    Created(new).respond()
  })
}

data TrialChanges {
  description: Description?,
  last_release: Release?,
  term_releases: Term?,
  ceiling_ppm: Ceiling?,
  window_days: WindowDays?,
}

TrialChanges is Json { null_is_none = false }

fn change(
  caller: Staff<Text>,
  request: Request,
  feature: Feature,
  changes: TrialChanges,
) -> Response {
  database.write(request, caller, (state, _) => {
    was = access.known_trial(state, feature)
    trial = Trial {
      description: changes.description else was.description,
      span: span_of(was.span.first, changes.last_release else was.span.last),
      term: changes.term_releases else was.term,
      ceiling: changes.ceiling_ppm else was.ceiling,
      window: changes.window_days else was.window,
    }

    state.trials.put(feature, trial)
    budget.choose_throttle(edit state, feature, trial)
    http.json_of(200, TrialBody(feature, trial))
  })
}
