// The steps of clearing up after an account that was closed or removed.
part of state

// The most feedback that one change deletes, since it holds their texts in memory.
const feedback_batch = 500

// One of an owner's live enrollments, in any trial.
pub fn State.any_live_of(self, owner: Str) -> Enrollment? {
  claim result is not none or every id: Text {
    if @enrollments.row(id) is some(row) and row.owner == owner { not row.is_live() }
  }

  own = @enrollments.all_by(it => it.owner_and_feature).under(owner).to_list()
  own.first_where(((_, row)) => row.is_live()).map(((_, row)) => row)
}

pub fn State.withdraw_all(edit self, owner: Str, feature: Str, now: Moment) {
  claim identical(self, State { ..old self, enrollments: @enrollments })
  claim every id: Text {
    @enrollments.row(id) == (old self).enrollments.row(id)
      or ((old self).enrollments.row(id) is some(was)
        and was.owner == owner
        and was.feature == feature
        and @enrollments.row(id)
          == Enrollment { ..was, ending: Ending { cause: :withdrawn, at: now } })
  }

  for id in @enrollments.all_with_key(it => it.owner_and_feature, (owner, feature)).keys() {
    _ = @enrollments.update(id, row => row.end(Ending { cause: :withdrawn, at: now }))
  }
}

spec fn removes_only_feedback_of(owner: Str, before: State, after: State) -> Bool {
  every key: (Text, Text, Int) {
    after.feedback.row(key) == before.feedback.row(key)
      or (after.feedback.row(key) is none and before.enrollments.row(key.1)?.owner == owner)
  }
}

// Deletes a batch of a closed account's feedback, and returns whether there may be more.
pub fn State.remove_some_feedback(edit self, member_id: Str) -> Bool {
  claim identical(self, State { ..old self, feedback: @feedback })
  claim removes_only_feedback_of(member_id, old self, self)

  var left = feedback_batch
  for (id, row) in @enrollments.all_by(it => it.owner_and_feature).under(member_id).to_list() {
    invariant removes_only_feedback_of(member_id, old self, self)

    left -= @feedback.remove_range(:under((row.feature, id)), limit: left).size
    if left <= 0 { return true }
  }

  false
}

// Deletes a closed account's enrollments, once its feedback has gone.
pub fn State.remove_member(edit self, member_id: Str) {
  claim every id: Text {
    @enrollments.row(id)
      == if (old self).enrollments.row(id)?.owner == member_id {
        none
      } else {
        (old self).enrollments.row(id)
      }
  }

  own = @enrollments.all_by(it => it.owner_and_feature).under(member_id).to_list()
  prove every (id, row) in own { @enrollments.row(id) == row }
  prove every (_, row) in own { row.owner == member_id }
  prove every id: Text {
    if @enrollments.row(id)?.owner == member_id { own.any(((key, _)) => key == id) }
  }

  for at, (id, _) in own {
    invariant every other: Text {
      @enrollments.row(other)
        == if own[..at].any(((key, _)) => key == other) {
          none
        } else {
          (old self).enrollments.row(other)
        }
    }

    @enrollments.remove(id)
  }
}
