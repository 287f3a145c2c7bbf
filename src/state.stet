// The stored data, and the rules that every change to it has to follow.
import time
import server/saved_state { Tx }
import server/store
import ./coverage { Usage }
import ./enrollment { Ending, Enrollment, Refusal }
import ./feedback_rules {
  are_siblings, extends_on_feedback, forgets_only_whole_accounts, has_unused_feedback, is_extension,
  is_within_reach, names_settle_sites, share_a_site,
}
import ./host { Host }
import ./releases { Release, Span }
import ./renewal { extends, Feedback }
import ./sample { DaySample }
import ./scope { Scope }
import ./site { site_of, SiteSize, Suffixes }
import ./throttle { Allowance, DayShare }
import ./throttle_rules { chooses_where_needed, choosing_is_enough, is_sound }
import ./trial { Trial }
import ./window { is_filed }

// The role of the browser team's accounts. Site owners have role 0.
pub const team_role = 1

// The most enrollments that one account may make in one trial, including those that have ended.
const max_enrollments = 1_000

// The same for all accounts together. Choosing a throttle goes through them all in one change, and
// anyone can make accounts. slow/flood.stet shows that trials still work at this size.
const max_in_trial = 100_000

// The most feedback that one change deletes, since it holds their texts in memory.
const feedback_batch = 500

pub data EnrollmentIndexes {
  feature: store.Index<Text>,
  host: store.Index<Text>,
  owner_and_feature: store.Index<(Text, Text)>,
}

pub EnrollmentIndexes is store.Indexes<Text, Enrollment> {
  fn add_keys(edit self, _id: Text, row: Enrollment) {
    @feature.add(row.feature)
    @host.add(Text(row.scope.host))
    @owner_and_feature.add((row.owner, row.feature))
  }
}

// `days` has the window's sampled days, newest first, and `expected_ppm` is the highest of their
// shares. An earlier build saved no `days`, and the start fills them in.
pub data Throttle {
  day: time.Date,
  allowance: Allowance,
  expected_ppm: Int,
  days: List<DayShare> = [],
}

pub type SuffixTable = store.Table<Host, Moment>
pub type EarlierSamples = store.Table<(Text, Int), DaySample>

pub type State {
  pub current_release: Release = 1,
  pub trials: store.Table<Text, Trial> = store.Table(),     // by feature
  pub suffixes: store.Table<Host, Moment> = store.Table(),  // with when each was listed
  pub enrollments: store.Table<Text, Enrollment, store.InMemory, EnrollmentIndexes> = store.Table(),

  // Feedback is about one term, so its key is the feature, the enrollment's id and the release that
  // the enrollment then ran to. A renewal moves that release, which is how it uses feedback up.
  // It's on disk because strangers can send a gigabyte for each term of a trial.
  pub feedback: store.Table<(Text, Text, Int), Feedback, store.OnDisk> = store.Table(),

  pub usage: store.Table<(Text, time.Date), Usage> = store.Table(),  // by feature and day
  pub throttles: store.Table<Text, Throttle> = store.Table(),        // by feature

  // Each trial's latest sample, by feature, and those of the six days before it, by feature and day
  // number. They're kept so that the throttle can be chosen again.
  pub samples: store.Table<Text, DaySample> = store.Table(),
  pub earlier_samples: EarlierSamples = store.Table(),

  // All the samples from before that week, with the same keys. Deleting the latest days can move
  // the window back onto any of them.
  pub archived_samples: store.Table<(Text, Int), DaySample, store.OnDisk> = store.Table(),

  // The size of each enrollment's site in its trial's window, by feature and id. A size of 0 has no
  // row. One sample can rewrite them all, so their keys are short whatever their hosts are.
  pub site_sizes: store.Table<(Text, Text), SiteSize> = store.Table(),
}

// An earlier build saved sizes by host. The start works them out again.
pub State is store.Tables { removed = ["sizes"] }

pub const database = saved_state.Database<State>.new()

pub State is saved_state.Stored {
  keeps_members = true

  fn rules(before: State, after: State, edit tx: Tx) {
    // A new table won't compile until it's listed here.
    State {
      current_release,
      trials,
      suffixes,
      enrollments,
      feedback,
      usage,
      samples,
      earlier_samples,
      archived_samples,
      throttles: _,
      site_sizes: _,
    } = after

    is_team = tx.role >= team_role

    same_trials = trials.all_changes(before.trials, (_, _, _) => false)
      and suffixes.all_changes(before.suffixes, (_, _, _) => false)
      and usage.all_changes(before.usage, (_, _, _) => false)
      and samples.all_changes(before.samples, (_, _, _) => false)
      and earlier_samples.all_changes(before.earlier_samples, (_, _, _) => false)
      and archived_samples.all_changes(before.archived_samples, (_, _, _) => false)
      and current_release == before.current_release
    kept_same_trials = tx.keeps_rule("only the team runs trials", is_team or same_trials)
    proved require kept_same_trials

    only_own = enrollments.all_old_rows(before.enrollments, row => row.owner == tx.user_id)
      and enrollments.all_new_values(before.enrollments, row => row.owner, id => id == tx.user_id)
    kept_only_own =
      tx.keeps_rule("an owner changes only their own enrollments", is_team or only_own)
    proved require kept_only_own

    // Even the team can't. A removed account's rows are deleted in changes that act for it.
    deletes_own = enrollments.all_changes(before.enrollments, (_, was, now) => {
      now is not none or was?.owner == tx.user_id
    })

    kept_deletes_own = tx.keeps_rule("nobody deletes another account's enrollment", deletes_own)
    proved require kept_deletes_own

    within_trial = enrollments.all_new_values(
      before.enrollments,
      row => (row.feature, row.span.last),
      ((feature, last)) => {
        trials.get(feature) is some(trial) and last <= trial.span.last
      },
    )
    kept_within_trial =
      tx.keeps_rule("no span is given past the trial's last release", within_trial)
    proved require kept_within_trial

    has_room = enrollments.all_new_values(
      before.enrollments,
      row => row.feature,
      feature => enrollments.count_by(it => it.feature, feature) <= max_in_trial,
    )
    kept_has_room = tx.keeps_rule("no trial grows too large to throttle", has_room)
    proved require kept_has_room

    stays_ended = enrollments.all_changes(before.enrollments, (_, was, now) => {
      not (was is some(old_row) and now is some(row) and row.is_live() and not old_row.is_live())
    })

    kept_stays_ended = tx.keeps_rule("an enrollment that has ended stays ended", stays_ended)
    proved require kept_stays_ended

    // This takes two tests, since either the enrollment or the suffix may come second.
    keeps_off_suffixes = enrollments.all_new_values(
      before.enrollments,
      row => row.scope,
      scope => not after.includes_suffix(scope),
    )
      and suffixes.all_changes(before.suffixes, (suffix, _, listed) => {
        listed is none or after.live_enrollments_over(suffix).is_empty()
      })

    tx.guard_rule("no enrollment covers a shared suffix", keeps_off_suffixes)

    // Otherwise an enrollment could be moved onto a site that owes feedback, or be cut back to a
    // term whose feedback was used.
    only_grows = enrollments.all_changes(before.enrollments, (_, was, now) => {
      old_row = was else return true
      row = now else return true
      (row.owner, row.feature, row.scope) == (old_row.owner, old_row.feature, old_row.scope)
        and row.span.contains(old_row.span)
    })

    kept_only_grows =
      tx.keeps_rule("an enrollment keeps its owner, trial, scope and releases", only_grows)
    proved require kept_only_grows

    renews_on_feedback = enrollments.all_changes(before.enrollments, (id, was, now) => {
      old_row = was else return true
      row = now else return true
      row.span == old_row.span or before.has_feedback(id, old_row)
    })

    kept_renews_on_feedback = tx.keeps_rule("renewal needs feedback", renews_on_feedback)
    proved require kept_renews_on_feedback

    // Otherwise a route could give a site the whole trial at once, and it would never owe feedback.
    one_term_at_a_time = enrollments.all_changes(before.enrollments, (_, was, now) => {
      row = now else return true
      if was?.span == row.span { return true }
      trial = trials.get(row.feature) else return false
      from = if was is none { row.span.first - 1 } else { current_release }
      row.span.last <= from + trial.term
    })

    kept_one_term_at_a_time =
      tx.keeps_rule("releases are given a term at a time", one_term_at_a_time)
    proved require kept_one_term_at_a_time

    on_current_term = feedback.all_changes(before.feedback, ((feature, id, last), _, given) => {
      given is none
        or (before.enrollments.get(id) is some(row)
          and row.feature == feature
          and row.span.last == last)
    })

    kept_on_current_term = tx.keeps_rule("feedback is about the current term", on_current_term)
    proved require kept_on_current_term

    own_feedback = feedback.all_changes(before.feedback, ((_, id, _), _, _) => {
      before.enrollments.get(id) is some(row) and row.owner == tx.user_id
    })

    kept_own_feedback = tx.keeps_rule("feedback comes from the enrollment's owner", own_feedback)
    proved require kept_own_feedback

    serves_once = feedback.all_changes(before.feedback, (_, was, now) => {
      given = now else return true
      if given.is_used { was?.text == given.text } else { given.given_at == tx.now }
    })

    kept_serves_once =
      tx.keeps_rule("used feedback keeps its text, and stays used until there's more", serves_once)
    proved require kept_serves_once

    if not tx.skips_proof {
      proved require if before.avoids_suffixes() { after.avoids_suffixes() }
      proved require if is_filed(before) { is_filed(after) }

      // Each change has to show the first of these two, and the lemma gets the second from it.
      spec was_sound = before.avoids_suffixes() and is_sound(before)
      proved require if was_sound { chooses_where_needed(before, after) }
      proof choosing_is_enough(before, after)
      proved require if was_sound { is_sound(after) }

      proved require extends_on_feedback(before, after)
      proved require forgets_only_whole_accounts(before, after)
    }
  }
}

pub spec fn State.avoids_suffixes(self) -> Bool {
  every id: Text {
    every suffix: Host {
      if @enrollments.row(id) is some(row)
          and row.ending is none
          and @suffixes.row(suffix) is not none {
        not row.scope.covers(suffix, [suffix])
      }
    }
  }
}

pub proof fn new_state_avoids_suffixes() { claim State {}.avoids_suffixes() }

// The trial that a saved row belongs to. For one that a request names, use `access.known_trial`.
pub fn State.trial_of(self, feature: Str) -> Trial {
  @trials.get(feature) else panic("a trial is never removed")
}

spec fn State.are_all_in_site(
  self,
  found: [(Text, Enrollment)],
  owner: Str,
  feature: Str,
  host: Host,
) -> Bool {
  (every (id, row) in found {
    @enrollments.row(id) == row
      and row.owner == owner
      and row.feature == feature
      and share_a_site(row.scope.host, host, @suffixes)
  })
    and every id: Text {
      if @enrollments.row(id) is some(row)
          and row.owner == owner
          and row.feature == feature
          and share_a_site(row.scope.host, host, @suffixes) {
        any (key, one) in found { key == id and one == row }
      }
    }
}

// An owner's enrollments in a trial that are in the same site as `host`, even those that have
// ended, in the order that they were made.
fn State.own_in_site(self, owner: Str, feature: Str, host: Host) -> List<(Text, Enrollment)> {
  claim @are_all_in_site(result, owner, feature, host)

  suffixes = names_in(@suffixes)
  proof names_settle_sites(@suffixes, suffixes)
  site = site_of(host, suffixes)
  own = @enrollments.all_with_key(it => it.owner_and_feature, (owner, feature)).to_list()
  own.filter(((_, row)) => site_of(row.scope.host, suffixes) == site)
}

pub fn State.spans_held(self, owner: Str, feature: Str, host: Host) -> List<Span> {
  @own_in_site(owner, feature, host).map(((_, row)) => row.span)
}

pub fn State.enroll(edit self, id: Str, new: Enrollment) {
  claim if succeeds { extends_on_feedback(old self, self) }
  claim if not is_extension(old self, new) { identical(@feedback, (old self).feedback) }
  claim if fails { identical(self, old self) }

  // The proofs about suffixes and throttles need these two.
  claim identical(self, State { ..old self, enrollments: @enrollments, feedback: @feedback })
  claim if succeeds {
    (old self).enrollments.row(id) is none
      and @enrollments.row(id) == new
      and @enrollments.differs_only_at((old self).enrollments, id)
      and every suffix: Host {
        @suffixes.row(suffix) is none or not new.scope.covers(suffix, [suffix])
      }
  }

  if @includes_suffix(new.scope) { fail Refusal.shared_suffix }
  siblings = @own_in_site(new.owner, new.feature, new.scope.host)
  if siblings.any(((_, row)) => row.is_live() and row.scope == new.scope) {
    fail Refusal.already_enrolled
  }

  to_use = @feedback_for(new, siblings)
  if @enrollments.count_by(it => it.owner_and_feature, (new.owner, new.feature))
      >= max_enrollments {
    fail Refusal.over_quota
  }

  if @enrollments.count_by(it => it.feature, new.feature) >= max_in_trial {
    fail Refusal.trial_full
  }

  if to_use is some(key) {
    _ = @feedback.update(key, given => { given.is_used = true })
  }

  @enrollments.insert(id, new)
}

// The key of the feedback that a new enrollment would use up, or none if it isn't an extension.
fn State.feedback_for(self, new: Enrollment, siblings: [(Text, Enrollment)]) -> (Text, Text, Int)? {
  proved require @are_all_in_site(siblings, new.owner, new.feature, new.scope.host)
  claim (succeeds and result is none) == not is_extension(self, new)
  claim if succeeds and result is some(key) {
    is_within_reach(self, new)
      and @enrollments.row(key.1) is some(row)
      and are_siblings(self, row, new)
      and has_unused_feedback(self, key.1, row)
      and key.0 == row.feature
      and key.2 == row.span.last
  }

  if not extends(siblings.map(((_, row)) => row.span), new.span) { return none }
  (id, row) = siblings.first_where(((id, row)) => @has_feedback(id, row))
    else fail Refusal.overlap_needs_feedback
  if new.span.last > @current_release + @trial_of(new.feature).term { fail Refusal.too_early }
  (row.feature, id, row.span.last)
}

pub fn State.has_feedback(self, id: Str, row: Enrollment) -> Bool {
  claim result == has_unused_feedback(self, id, row)

  @feedback.read((row.feature, id, row.span.last), given => given.is_used) == false
}

pub fn State.give_feedback(edit self, id: Str, row: Enrollment, take given: Feedback) {
  @feedback.put((row.feature, id, row.span.last), given)
}

pub spec fn are_names_in(suffixes: SuffixTable, names: Suffixes) -> Bool {
  every name: Text {
    names.has(name)
      == any suffix: Host { Text(suffix) == name and suffixes.row(suffix) is not none }
  }
}

pub fn names_in(suffixes: SuffixTable) -> Suffixes {
  claim are_names_in(suffixes, result)

  Set.of(suffixes.all().keys().map(suffix => Text(suffix)))
}

fn State.includes_suffix(self, scope: Scope) -> Bool {
  @suffixes.all().keys().any(suffix => scope.includes(suffix))
}

spec fn State.is_live_over(self, id: Str, suffix: Host) -> Bool {
  @enrollments.row(id) is some(row) and row.is_live() and row.scope.includes(suffix)
}

fn State.live_enrollments_over(self, suffix: Host) -> List<Text> {
  claim every id: Text { result.has(id) == @is_live_over(id, suffix) }

  names = suffix.enclosing_names()
  var ids = List<Text>()
  for at, name in names {
    invariant every id in ids { @is_live_over(id, suffix) }
    invariant every id: Text {
      if @is_live_over(id, suffix)
          and @enrollments.row(id) is some(row)
          and names[..at].has(Text(row.scope.host)) {
        ids.has(id)
      }
    }

    rows = @enrollments.all_with_key(it => it.host, name).to_list()

    // The index has every enrollment with this host.
    prove every id: Text {
      if @enrollments.row(id) is some(row) and Text(row.scope.host) == name {
        any (key, found) in rows { key == id and found == row }
      }
    }

    ids += rows
      .filter(((_, row)) => row.is_live() and row.scope.includes(suffix))
      .map(((id, _)) => Text(id))
  }

  ids
}

// Adds a suffix to the list, and revokes the enrollments that cover it. Returns the feature of
// each.
pub fn State.list_suffix(edit self, suffix: Host, now: Moment) -> List<Text> {
  claim @suffixes.row(suffix) is not none
  claim every id: Text {
    if (old self).is_live_over(id, suffix) and (old self).enrollments.row(id) is some(was) {
      @enrollments.row(id) == Enrollment { ..was, ending: Ending { cause: :revoked, at: now } }
        and result.has(was.feature)
    } else {
      @enrollments.row(id) == (old self).enrollments.row(id)
    }
  }

  claim if (old self).avoids_suffixes() { @avoids_suffixes() }
  claim identical(self, State { ..old self, suffixes: @suffixes, enrollments: @enrollments })
  claim every other: Host {
    other == suffix or @suffixes.row(other) == (old self).suffixes.row(other)
  }

  if not @suffixes.has(suffix) { @suffixes.insert(suffix, now) }
  ids = @live_enrollments_over(suffix)
  features: List<Text> = ids.filter_map(id => @enrollments.get(id).map(row => Text(row.feature)))
  for at, id in ids {
    invariant every other: Text {
      if ids[..at].has(other) and (old self).enrollments.row(other) is some(was) {
        @enrollments.row(other) == Enrollment { ..was, ending: Ending { cause: :revoked, at: now } }
      } else {
        @enrollments.row(other) == (old self).enrollments.row(other)
      }
    }

    _ = @enrollments.update(id, row => row.end(Ending { cause: :revoked, at: now }))
  }

  features
}

// One of an owner's live enrollments, in any trial.
pub fn State.any_live_of(self, owner: Str) -> Enrollment? {
  claim result is not none or every id: Text {
    if @enrollments.row(id) is some(row) and row.owner == owner { not row.is_live() }
  }

  own = @enrollments.all_by(it => it.owner_and_feature).under(owner).to_list()
  own.first_where(((_, row)) => row.is_live()).map(((_, row)) => row)
}

pub fn State.withdraw_all(edit self, owner: Str, feature: Str, now: Moment) {
  claim identical(self, State { ..old self, enrollments: @enrollments })
  claim every id: Text {
    @enrollments.row(id) == (old self).enrollments.row(id)
      or ((old self).enrollments.row(id) is some(was)
        and was.owner == owner
        and was.feature == feature
        and @enrollments.row(id)
          == Enrollment { ..was, ending: Ending { cause: :withdrawn, at: now } })
  }

  for id in @enrollments.all_with_key(it => it.owner_and_feature, (owner, feature)).keys() {
    _ = @enrollments.update(id, row => row.end(Ending { cause: :withdrawn, at: now }))
  }
}

spec fn removes_only_feedback_of(owner: Str, before: State, after: State) -> Bool {
  every key: (Text, Text, Int) {
    after.feedback.row(key) == before.feedback.row(key)
      or (after.feedback.row(key) is none and before.enrollments.row(key.1)?.owner == owner)
  }
}

// Deletes a batch of a closed account's feedback, and returns whether there may be more.
pub fn State.remove_some_feedback(edit self, member_id: Str) -> Bool {
  claim identical(self, State { ..old self, feedback: @feedback })
  claim removes_only_feedback_of(member_id, old self, self)

  var left = feedback_batch
  for (id, row) in @enrollments.all_by(it => it.owner_and_feature).under(member_id).to_list() {
    invariant removes_only_feedback_of(member_id, old self, self)

    left -= @feedback.remove_range(:under((row.feature, id)), limit: left).size
    if left <= 0 { return true }
  }

  false
}

// Deletes a closed account's enrollments, once its feedback has gone.
pub fn State.remove_member(edit self, member_id: Str) {
  claim every id: Text {
    @enrollments.row(id)
      == if (old self).enrollments.row(id)?.owner == member_id {
        none
      } else {
        (old self).enrollments.row(id)
      }
  }

  own = @enrollments.all_by(it => it.owner_and_feature).under(member_id).to_list()
  prove every (id, row) in own { @enrollments.row(id) == row }
  prove every (_, row) in own { row.owner == member_id }
  prove every id: Text {
    if @enrollments.row(id)?.owner == member_id { own.any(((key, _)) => key == id) }
  }

  for at, (id, _) in own {
    invariant every other: Text {
      @enrollments.row(other)
        == if own[..at].any(((key, _)) => key == other) {
          none
        } else {
          (old self).enrollments.row(other)
        }
    }

    @enrollments.remove(id)
  }
}
