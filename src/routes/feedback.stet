// The routes by which site owners give feedback, and the team reads it.
import json { Json }
import server/http { Request, Response, SignedIn, Staff }
import server/verbs { Verbs }
import ./owners_line
import ./paging { Page, Paging }
import ../access
import ../host { Host }
import ../renewal { Feedback, FeedbackText }
import ../state { database }
import ../trial { Feature }

pub fn add_routes(edit router: http.Router<Text>) {
  router.with(owners_line.options, group => { group.write("PUT /enrollments/:id/feedback", give) })
  router.read("GET /trials/:feature/feedback", list)
}

data NewFeedback is Json { text: FeedbackText }

fn give(caller: SignedIn<Text>, request: Request, id: Str, new: NewFeedback) -> Response {
  owners_line.write(request, caller, (state, tx) => {
    row = access.own_enrollment(state, tx.user_id, id)
    state.give_feedback(id, row, Feedback { text: new.text, given_at: tx.now })
    http.empty(204)
  })
}

data FeedbackView is Json {
  enrollment: Text,
  host: Host,
  through_release: Int,
  text: Text,
  given_at: Moment,
}

fn list(_: Staff<Text>, request: Request, feature: Feature, wanted: Paging) -> Page<FeedbackView> {
  database.read(request, state => {
    _ = access.known_trial(state, feature)
    rows = state.feedback.all().under(feature)
    page = rows.page(wanted.from, wanted.limit, ((_, id, through_release), given) => {
      row = state.enrollments.get(id) else panic("feedback is removed with its enrollment")
      FeedbackView {
        enrollment: id,
        host: row.scope.host,
        through_release,
        text: given.text,
        given_at: given.given_at,
      }
    })

    Page(page)
  })
}
