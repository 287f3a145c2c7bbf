// The stored data, and the rules that every change to it has to follow. The parts in state/ have
// the changes themselves, by topic.
part state/enrolling, state/suffix_list, state/closed_accounts

import time
import server/saved_state { Tx }
import server/store
import ./coverage { Usage }
import ./enrollment { Ending, Enrollment, Refusal }
import ./feedback_rules {
  are_siblings, extends_on_feedback, forgets_only_whole_accounts, has_unused_feedback, is_extension,
  is_within_reach, names_settle_sites, share_a_site,
}
import ./host { Host }
import ./releases { Release, Span }
import ./renewal { extends, Feedback }
import ./sample { DaySample }
import ./scope { Scope }
import ./site { site_of, SiteSize, Suffixes }
import ./throttle { Allowance, DayShare }
import ./throttle_rules { chooses_where_needed, choosing_is_enough, is_sound }
import ./trial { Trial }
import ./window { is_filed }

// The role of the browser team's accounts. Site owners have role 0.
pub const team_role = 1

// The most enrollments in one trial, including those that have ended. Choosing a throttle goes
// through them all in one change, and anyone can make accounts. slow/flood.stet shows that trials
// still work at this size.
const max_in_trial = 100_000

pub data EnrollmentIndexes {
  feature: store.Index<Text>,
  host: store.Index<Text>,
  owner_and_feature: store.Index<(Text, Text)>,
}

pub EnrollmentIndexes is store.Indexes<Text, Enrollment> {
  fn add_keys(edit self, _id: Text, row: Enrollment) {
    @feature.add(row.feature)
    @host.add(Text(row.scope.host))
    @owner_and_feature.add((row.owner, row.feature))
  }
}

// `days` has the window's sampled days, newest first, and `expected_ppm` is the highest of their
// shares. An earlier build saved no `days`, and the start fills them in.
pub data Throttle {
  day: time.Date,
  allowance: Allowance,
  expected_ppm: Int,
  days: List<DayShare> = [],
}

pub type SuffixTable = store.Table<Host, Moment>
pub type EarlierSamples = store.Table<(Text, Int), DaySample>

pub type State {
  pub current_release: Release = 1,
  pub trials: store.Table<Text, Trial> = store.Table(),     // by feature
  pub suffixes: store.Table<Host, Moment> = store.Table(),  // with when each was listed
  pub enrollments: store.Table<Text, Enrollment, store.InMemory, EnrollmentIndexes> = store.Table(),

  // Feedback is about one term, so its key is the feature, the enrollment's id and the release that
  // the enrollment then ran to. A renewal moves that release, which is how it uses feedback up.
  // It's on disk because strangers can send a gigabyte for each term of a trial.
  pub feedback: store.Table<(Text, Text, Int), Feedback, store.OnDisk> = store.Table(),

  pub usage: store.Table<(Text, time.Date), Usage> = store.Table(),  // by feature and day
  pub throttles: store.Table<Text, Throttle> = store.Table(),        // by feature

  // Each trial's latest sample, by feature, and those of the six days before it, by feature and day
  // number. They're kept so that the throttle can be chosen again.
  pub samples: store.Table<Text, DaySample> = store.Table(),
  pub earlier_samples: EarlierSamples = store.Table(),

  // All the samples from before that week, with the same keys. Deleting the latest days can move
  // the window back onto any of them.
  pub archived_samples: store.Table<(Text, Int), DaySample, store.OnDisk> = store.Table(),

  // The size of each enrollment's site in its trial's window, by feature and id. A size of 0 has no
  // row. One sample can rewrite them all, so their keys are short whatever their hosts are.
  pub site_sizes: store.Table<(Text, Text), SiteSize> = store.Table(),
}

// An earlier build saved sizes by host. The start works them out again.
pub State is store.Tables { removed = ["sizes"] }

pub const database = saved_state.Database<State>.new()

// The trial that a saved row belongs to. For one that a request names, use `access.known_trial`.
pub fn State.trial_of(self, feature: Str) -> Trial {
  @trials.get(feature) else panic("a trial is never removed")
}

pub State is saved_state.Stored {
  keeps_members = true

  fn rules(before: State, after: State, edit tx: Tx) {
    check_access(before, after, edit tx)
    check_enrollments(before, after, edit tx)
    check_feedback(before, after, edit tx)
    check_spans(before, after, edit tx)
    check_suffixes(before, after, edit tx)

    // These are proved of every change, and never run.
    if not tx.skips_proof {
      proved require if before.avoids_suffixes() { after.avoids_suffixes() }
      proved require if is_filed(before) { is_filed(after) }

      // Each change has to show the first of these two, and the lemma gets the second from it.
      spec was_sound = before.avoids_suffixes() and is_sound(before)
      proved require if was_sound { chooses_where_needed(before, after) }
      proof choosing_is_enough(before, after)
      proved require if was_sound { is_sound(after) }

      proved require extends_on_feedback(before, after)
      proved require forgets_only_whole_accounts(before, after)
    }
  }
}

// Who may change what.
inline fn check_access(before: State, after: State, edit tx: Tx) {
  // A new table won't compile until it's listed here.
  State {
    current_release,
    trials,
    suffixes,
    enrollments,
    feedback,
    usage,
    samples,
    earlier_samples,
    archived_samples,
    throttles: _,
    site_sizes: _,
  } = after

  is_team = tx.role >= team_role

  same_trials = trials.all_changes(before.trials, (_, _, _) => false)
    and suffixes.all_changes(before.suffixes, (_, _, _) => false)
    and usage.all_changes(before.usage, (_, _, _) => false)
    and samples.all_changes(before.samples, (_, _, _) => false)
    and earlier_samples.all_changes(before.earlier_samples, (_, _, _) => false)
    and archived_samples.all_changes(before.archived_samples, (_, _, _) => false)
    and current_release == before.current_release
  kept_same_trials = tx.keeps_rule("only the team runs trials", is_team or same_trials)
  proved require kept_same_trials

  only_own = enrollments.all_old_rows(before.enrollments, row => row.owner == tx.user_id)
    and enrollments.all_new_values(before.enrollments, row => row.owner, id => id == tx.user_id)
  kept_only_own = tx.keeps_rule("an owner changes only their own enrollments", is_team or only_own)
  proved require kept_only_own

  // Even the team can't. A removed account's rows are deleted in changes that act for it.
  deletes_own = enrollments.all_changes(before.enrollments, (_, was, now) => {
    now is not none or was?.owner == tx.user_id
  })

  kept_deletes_own = tx.keeps_rule("nobody deletes another account's enrollment", deletes_own)
  proved require kept_deletes_own

  own_feedback = feedback.all_changes(before.feedback, ((_, id, _), _, _) => {
    before.enrollments.get(id) is some(row) and row.owner == tx.user_id
  })

  kept_own_feedback = tx.keeps_rule("feedback comes from the enrollment's owner", own_feedback)
  proved require kept_own_feedback
}

// How many enrollments there may be, and what never changes about one.
inline fn check_enrollments(before: State, after: State, edit tx: Tx) {
  has_room = after.enrollments.all_new_values(
    before.enrollments,
    row => row.feature,
    feature => after.enrollments.count_by(it => it.feature, feature) <= max_in_trial,
  )
  kept_has_room = tx.keeps_rule("no trial grows too large to throttle", has_room)
  proved require kept_has_room

  stays_ended = after.enrollments.all_changes(before.enrollments, (_, was, now) => {
    not (was is some(old_row) and now is some(row) and row.is_live() and not old_row.is_live())
  })

  kept_stays_ended = tx.keeps_rule("an enrollment that has ended stays ended", stays_ended)
  proved require kept_stays_ended

  // Otherwise an enrollment could be moved onto a site that owes feedback, or be cut back to a
  // term whose feedback was used.
  only_grows = after.enrollments.all_changes(before.enrollments, (_, was, now) => {
    old_row = was else return true
    row = now else return true
    (row.owner, row.feature, row.scope) == (old_row.owner, old_row.feature, old_row.scope)
      and row.span.contains(old_row.span)
  })

  kept_only_grows =
    tx.keeps_rule("an enrollment keeps its owner, trial, scope and releases", only_grows)
  proved require kept_only_grows
}

// What feedback is needed for, and when it counts.
inline fn check_feedback(before: State, after: State, edit tx: Tx) {
  renews_on_feedback = after.enrollments.all_changes(before.enrollments, (id, was, now) => {
    old_row = was else return true
    row = now else return true
    row.span == old_row.span or before.has_feedback(id, old_row)
  })

  kept_renews_on_feedback = tx.keeps_rule("renewal needs feedback", renews_on_feedback)
  proved require kept_renews_on_feedback

  on_current_term = after.feedback.all_changes(before.feedback, ((feature, id, last), _, given) => {
    given is none
      or (before.enrollments.get(id) is some(row)
        and row.feature == feature
        and row.span.last == last)
  })

  kept_on_current_term = tx.keeps_rule("feedback is about the current term", on_current_term)
  proved require kept_on_current_term

  serves_once = after.feedback.all_changes(before.feedback, (_, was, now) => {
    given = now else return true
    if given.is_used { was?.text == given.text } else { given.given_at == tx.now }
  })

  kept_serves_once =
    tx.keeps_rule("used feedback keeps its text, and stays used until there's more", serves_once)
  proved require kept_serves_once
}

// Which releases an enrollment may be given.
inline fn check_spans(before: State, after: State, edit tx: Tx) {
  within_trial = after.enrollments.all_new_values(
    before.enrollments,
    row => (row.feature, row.span.last),
    ((feature, last)) => {
      after.trials.get(feature) is some(trial) and last <= trial.span.last
    },
  )
  kept_within_trial = tx.keeps_rule("no span is given past the trial's last release", within_trial)
  proved require kept_within_trial

  // Otherwise a route could give a site the whole trial at once, and it would never owe feedback.
  one_term_at_a_time = after.enrollments.all_changes(before.enrollments, (_, was, now) => {
    row = now else return true
    if was?.span == row.span { return true }
    trial = after.trials.get(row.feature) else return false
    from = if was is none { row.span.first - 1 } else { after.current_release }
    row.span.last <= from + trial.term
  })

  kept_one_term_at_a_time = tx.keeps_rule("releases are given a term at a time", one_term_at_a_time)
  proved require kept_one_term_at_a_time
}

inline fn check_suffixes(before: State, after: State, edit tx: Tx) {
  // This takes two tests, since either the enrollment or the suffix may come second.
  keeps_off_suffixes = after.enrollments.all_new_values(
    before.enrollments,
    row => row.scope,
    scope => not after.includes_suffix(scope),
  )
    and after.suffixes.all_changes(before.suffixes, (suffix, _, listed) => {
      listed is none or after.live_enrollments_over(suffix).is_empty()
    })

  tx.guard_rule("no enrollment covers a shared suffix", keeps_off_suffixes)
}
