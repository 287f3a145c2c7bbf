// Adding an enrollment, and the feedback that it uses up if it's an extension.
part of state

// The most enrollments that one account may make in one trial, including those that have ended.
const max_enrollments = 1_000

spec fn State.are_all_in_site(
  self,
  found: [(Text, Enrollment)],
  owner: Str,
  feature: Str,
  host: Host,
) -> Bool {
  (every (id, row) in found {
    @enrollments.row(id) == row
      and row.owner == owner
      and row.feature == feature
      and share_a_site(row.scope.host, host, @suffixes)
  })
    and every id: Text {
      if @enrollments.row(id) is some(row)
          and row.owner == owner
          and row.feature == feature
          and share_a_site(row.scope.host, host, @suffixes) {
        any (key, one) in found { key == id and one == row }
      }
    }
}

// An owner's enrollments in a trial that are in the same site as `host`, even those that have
// ended, in the order that they were made.
fn State.own_in_site(self, owner: Str, feature: Str, host: Host) -> List<(Text, Enrollment)> {
  claim @are_all_in_site(result, owner, feature, host)

  suffixes = names_in(@suffixes)
  proof names_settle_sites(@suffixes, suffixes)
  site = site_of(host, suffixes)
  own = @enrollments.all_with_key(it => it.owner_and_feature, (owner, feature)).to_list()
  own.filter(((_, row)) => site_of(row.scope.host, suffixes) == site)
}

pub fn State.spans_held(self, owner: Str, feature: Str, host: Host) -> List<Span> {
  @own_in_site(owner, feature, host).map(((_, row)) => row.span)
}

pub fn State.enroll(edit self, id: Str, new: Enrollment) {
  claim if succeeds { extends_on_feedback(old self, self) }
  claim if not is_extension(old self, new) { identical(@feedback, (old self).feedback) }
  claim if fails { identical(self, old self) }

  // The proofs about suffixes and throttles need these two.
  claim identical(self, State { ..old self, enrollments: @enrollments, feedback: @feedback })
  claim if succeeds {
    (old self).enrollments.row(id) is none
      and @enrollments.row(id) == new
      and @enrollments.differs_only_at((old self).enrollments, id)
      and every suffix: Host {
        @suffixes.row(suffix) is none or not new.scope.covers(suffix, [suffix])
      }
  }

  if @includes_suffix(new.scope) { fail Refusal.shared_suffix }
  siblings = @own_in_site(new.owner, new.feature, new.scope.host)
  if siblings.any(((_, row)) => row.is_live() and row.scope == new.scope) {
    fail Refusal.already_enrolled
  }

  to_use = @feedback_for(new, siblings)
  if @enrollments.count_by(it => it.owner_and_feature, (new.owner, new.feature))
      >= max_enrollments {
    fail Refusal.over_quota
  }

  if @enrollments.count_by(it => it.feature, new.feature) >= max_in_trial {
    fail Refusal.trial_full
  }

  if to_use is some(key) {
    _ = @feedback.update(key, given => { given.is_used = true })
  }

  @enrollments.insert(id, new)
}

// The key of the feedback that a new enrollment would use up, or none if it isn't an extension.
fn State.feedback_for(self, new: Enrollment, siblings: [(Text, Enrollment)]) -> (Text, Text, Int)? {
  proved require @are_all_in_site(siblings, new.owner, new.feature, new.scope.host)
  claim (succeeds and result is none) == not is_extension(self, new)
  claim if succeeds and result is some(key) {
    is_within_reach(self, new)
      and @enrollments.row(key.1) is some(row)
      and are_siblings(self, row, new)
      and has_unused_feedback(self, key.1, row)
      and key.0 == row.feature
      and key.2 == row.span.last
  }

  if not extends(siblings.map(((_, row)) => row.span), new.span) { return none }
  (id, row) = siblings.first_where(((id, row)) => @has_feedback(id, row))
    else fail Refusal.overlap_needs_feedback
  if new.span.last > @current_release + @trial_of(new.feature).term { fail Refusal.too_early }
  (row.feature, id, row.span.last)
}

pub fn State.has_feedback(self, id: Str, row: Enrollment) -> Bool {
  claim result == has_unused_feedback(self, id, row)

  @feedback.read((row.feature, id, row.span.last), given => given.is_used) == false
}

pub fn State.give_feedback(edit self, id: Str, row: Enrollment, take given: Feedback) {
  @feedback.put((row.feature, id, row.span.last), given)
}
