// Signing up, logging in, and leaving or being removed.
import error
import server/account
import server/http { Anyone, NoLimit, Request, Response, SignedIn, Staff }
import server/members
import server/verbs { Verbs }
import ./limits
import ../budget
import ../state { database, State, team_role }

pub fn add_routes(edit router: http.Router<Text>) {
  router.write("DELETE /accounts/:id", remove)

  // A time limit of its own keeps this out of the team's slots (see owners_line.stet).
  router.with(http.Options { time_limit: limits.time_limit }, group => {
    group.write("POST /logout", log_out)
  })

  // These hash a password, so they may have to wait in a queue.
  router.with(http.Options { ..members.slow, time_limit: limits.time_limit }, group => {
    group.write("POST /join", join)
    group.write("POST /login", log_in)
    group.write("DELETE /me", leave)
  })

  database.background(edit router, operator => {
    members.clean_up_removed(operator, database, (state, tx, member_id) => {
      tx.act_for(operator, member_id)
      clean_up(edit state, tx.user_id, tx.now)
    })
  })
}

// Does one step of clearing up after a closed or removed account, and returns whether there's more
// to do. Each trial is a step of its own, since choosing every throttle in one change could pass
// the limit on its time, which is 10 s and can't be raised.
fn clean_up(edit state: State, member_id: Str, now: Moment) -> Bool {
  live = state.any_live_of(member_id) else {
    if state.remove_some_feedback(member_id) { return true }
    state.remove_member(member_id)
    return false
  }

  state.withdraw_all(member_id, live.feature, now)
  budget.choose_throttle(edit state, live.feature, state.trial_of(live.feature))
  true
}

// server/members limits the rate of these two itself.
fn join(_: Anyone<NoLimit>, request: Request) -> Response {
  members.sign_up_by_name(request, database)
}

fn log_in(_: Anyone<NoLimit>, request: Request) -> Response {
  members.log_in_by_name(request, database)
}

fn log_out(caller: SignedIn<Text>, request: Request) -> Response {
  members.log_out(request, caller, database)
}

// Ten minutes after logging in, a member has to send their password to do this.
fn leave(caller: SignedIn<Text>, request: Request) -> Response {
  password = account.password_if_sent(request)
  members.delete_account(request, caller, password, database, password_grace: 600s)
}

fn remove(caller: Staff<Text>, request: Request, id: Str) -> Response {
  permission = members.as_staff(caller)
  database.write(request, caller, (_, tx) => {
    if error.found(tx.members.get(id)).role >= team_role {
      fail error.conflict("an account of the team's can't be removed", code: "team_account")
    }

    members.remove_account(edit tx, id, permission, database)
    http.empty(204)
  })
}
