// The routes by which site owners enroll in trials.
import error
import json { Json }
import server/http { Created, Reply, Request, Response, SignedIn, Staff }
import server/verbs { Verbs }
import ./limits
import ./owners_line
import ./paging { Page, Paging }
import ./refusals
import ./views { EnrollmentView, own_page, own_view, view }
import ../access
import ../budget
import ../enrollment { Ending, Enrollment, first_span }
import ../host { Host }
import ../releases { Release }
import ../renewal { renewed_span }
import ../scope { Kind, Scope }
import ../site_sizes
import ../state { database, State }
import ../trial { Feature }

pub fn add_routes(edit router: http.Router<Text>) {
  router.with(owners_line.options, group => {
    group.write("POST /trials/:feature/enrollments", create)
    group.write("POST /enrollments/:id/renew", renew)
    group.write("POST /enrollments/:id/withdraw", withdraw)
  })

  router.with(limits.heavy, group => { group.write("POST /enrollments/:id/revoke", revoke) })

  router.read("GET /trials/:feature/enrollments", list_in_trial)
  router.read("GET /enrollments", list_own)
  router.read("GET /enrollments/:id", show)
}

data NewEnrollment is Json {
  kind: Kind,
  host: Host,
  first_release: Release?,
  last_release: Release?,
}

fn create(
  caller: SignedIn<Text>,
  request: Request,
  feature: Feature,
  new: NewEnrollment,
) -> Response {
  if not new.host.is_site_name() {
    fail error.with_field(error.bad_request("can't be an IP address or a single label"), "host")
  }

  scope = Scope { kind: new.kind, host: new.host }
  owners_line.write(request, caller, (state, tx) => {
    trial = access.known_trial(state, feature)
    held = state.spans_held(tx.user_id, feature, scope.host)
    span = first_span(
      trial, state.current_release, new.first_release, new.last_release, held,
    ) catch refusal {
      fail refusals.to_error(refusal)
    }

    (id, row) = (tx.new_id(), Enrollment { owner: tx.user_id, feature, scope, span })
    budget.add_enrollment(edit state, id, row) catch refusal { fail refusals.to_error(refusal) }
    Created(view(state, id, row)).respond()
  })
}

fn show(caller: SignedIn<Text>, request: Request, id: Str) -> EnrollmentView {
  database.read(request, state => own_view(state, caller.id, id))
}

fn list_own(caller: SignedIn<Text>, request: Request, wanted: Paging) -> Page<EnrollmentView> {
  database.read(request, state => own_page(state, caller.id, wanted))
}

fn list_in_trial(
  _: Staff<Text>,
  request: Request,
  feature: Feature,
  wanted: Paging,
) -> Page<EnrollmentView> {
  database.read(request, state => {
    _ = access.known_trial(state, feature)
    rows = state.enrollments.all_with_key(it => it.feature, feature)
    Page(rows.page(wanted.from, wanted.limit, (id, row) => {
      EnrollmentView {
        ..view(state, id, row),
        sampled_loads: site_sizes.stored_size(state, feature, id).loads,
        owner: row.owner,
      }
    }))
  })
}

fn renew(caller: SignedIn<Text>, request: Request, id: Str) -> Response {
  owners_line.write(request, caller, (state, tx) => {
    var row = access.own_enrollment(state, tx.user_id, id)
    has_feedback = state.has_feedback(id, row)
    row.span = renewed_span(
      state.trial_of(row.feature),
      state.current_release,
      row,
      has_feedback,
    ) catch refusal {
      fail refusals.to_error(refusal)
    }

    state.enrollments.put(id, row)
    budget.fit_into_budget(edit state, id, row)
    http.json_of(200, view(state, id, row))
  })
}

fn withdraw(caller: SignedIn<Text>, request: Request, id: Str) -> Response {
  owners_line.write(request, caller, (state, tx) => {
    row = access.own_enrollment(state, tx.user_id, id)
    end(edit state, id, row, Ending { cause: :withdrawn, at: tx.now })
  })
}

fn revoke(caller: Staff<Text>, request: Request, id: Str) -> Response {
  database.write(request, caller, (state, tx) => {
    row = error.found(state.enrollments.get(id))
    end(edit state, id, row, Ending { cause: :revoked, at: tx.now })
  })
}

// Ending one again does no work, since no quota limits how often that can be asked for.
fn end(edit state: State, id: Str, take row: Enrollment, ending: Ending) -> Response {
  if row.is_live() {
    row.end(ending)
    state.enrollments.put(id, row)
    budget.share_out(edit state, row)
  }

  http.json_of(200, view(state, id, row))
}
