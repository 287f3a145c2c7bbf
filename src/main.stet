// A service that lets websites try experimental browser features for a span of releases.
// routes/ has the handlers, state.stet has the stored data, and the other modules make the
// decisions.
//
// What must never happen, and what stops it.
//
// The brief's four rules:
// - A page load counts twice. The claims on `coverage.measure` and `metering.record_sample`.
// - An enrollment covers a shared suffix. `State.rules`, which is proved for every route.
// - A small site's enrollments are throttled while a larger site's aren't, however either divides
//   its own. `throttle_rules.small_sites_are_throttled_last`, whose premise `State.rules` has every
//   route prove.
// - A renewal, or anything else, turns a feature on past the trial's last release. `State.rules`,
//   and the claim on `checks.answer` for a trial that's cut short.
//
// Sizes and the throttle:
// - A tiny sample makes a small site as large as a big one. `site.sizes_tell_sites_apart`.
// - A throttle lets too much through on any day of the window, or cuts more than it must.
//   throttle_rules.stet. A change that can add use, free some, regroup sites or move the window
//   isn't proved unless it calls `budget.choose_throttle`.
// - The throttle depends on the order in which different days' samples arrive. The claims in
//   window.stet, and the model in fairness.tests.
// - Deleting the latest sample leaves an earlier day out of the window. `window.is_filed`, which
//   `State.rules` has every route prove.
//
// Feedback and access:
// - Someone renews or extends a site without feedback, or one piece serves twice. `State.rules` and
//   feedback_rules.stet.
// - An owner changes or sees another's enrollment. `State.rules`, access.stet and
//   routes/views.stet.
// - An owner deletes a sample, or a deletion changes another day's figures or another trial.
//   `State.rules`, and the claims on `metering.delete_sample`.
// - An owner removes another's account, or a removal deletes someone else's rows. The limits in
//   package.stet, and `State.rules`.
//
// Memory and time:
// - Strangers enroll so much that the team can't send a sample or change a trial. `State.rules`
//   limits a trial's enrollments.
// - Strangers write so often that the team doesn't get a turn. routes/owners_line.stet, which its
//   own tests and test/owners_line.stet try.
// - Feedback takes the memory that samples need. Its table is on disk, and
//   test/feedback_memory.stet sends, reads and deletes more of it than the server could hold.
// - Long hosts take the memory that sending or deleting a sample needs. Sizes are saved by id, and
//   test/sample_memory.stet draws the hosts and samples that need the most.
// - A request of the team's is cut off sooner than README.md says. routes/limits.stet, and the
//   claim on `add_routes`.

import cores
import settings
import system
import server/auth
import server/config
import server/http
import server/members
import server/rules
import server/saved_state
import server/saved_state_disk
import ./budget
import ./routes/accounts
import ./routes/checks
import ./routes/enrollments
import ./routes/feedback
import ./routes/limits { time_limit }
import ./routes/suffixes
import ./routes/throttled
import ./routes/trials
import ./routes/usage
import ./state { database, team_role }

fn add_routes(edit router: http.Router<Text>) {
  // No route is cut off before it could have used the CPU time that it's given.
  claim before http.Router.with(_, options, _) {
    (options.cpu else 0s) <= (options.time_limit else time_limit)
  }

  accounts.add_routes(edit router)
  trials.add_routes(edit router)
  suffixes.add_routes(edit router)
  enrollments.add_routes(edit router)
  feedback.add_routes(edit router)
  usage.add_routes(edit router)
  throttled.add_routes(edit router)
  checks.add_routes(edit router)
  router.health("/healthz", () => true)
}

fn sign_in(request: http.SignInRequest) -> auth.SignIn<Text> {
  members.identify_caller(request, database.members())
}

// README.md lists the settings.
fn main() {
  system.private_file_modes()  // so that this machine's other users can't read what it saves
  host = settings.host("HOST") else "127.0.0.1"
  port = settings.port("PORT") else 8080

  http_config = http.Config {
    max_body: 65_536,
    time_limit,
    queue_timeout: 30s,    // which would otherwise be as long as `time_limit`
    calls_per_tenant: 32,  // so that one account can't fill the queue of writes
    staff_role: team_role,
    logged_params: ["feature", "id", "suffix"],
  }

  // One suffix may change the sizes in every trial, which takes up to 30 MB for a full one.
  store_options = saved_state.Options { max_change_bytes: 1 << 30 }

  // Check the settings first, since opening the data may upgrade it, and that can't be undone.
  http_config.validate(host)
  with saved_state.Store = saved_state_disk.open(database, store_options) {
    members.add_admin_from_env("ADMIN_NAME", "ADMIN_PASSWORD", database)
    for feature in database.state().samples.all().keys() {
      database.change(rules.no_caller(), (state, _) => budget.refresh_throttle(edit state, feature))
    }

    cores.each(config.core_count(port), _ => {
      http.serve(
        host,
        port,
        http_config,
        sign_in,
        http.coded_errors,
        add_routes,
        store: database.upkeep(),
      )
    })
  }
}
