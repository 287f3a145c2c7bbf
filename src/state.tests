// These tests break each run-time rule in `State.rules` on purpose. The routes never do, so nothing
// else would notice if a rule were weakened or removed.
import ./fixtures { enrolled, host_named, portals, sample_on, span_of, withdrawn }

// Ann has enrolled the domain a.com, with the id "a".
fn starting_state() -> State {
  var state = State {}
  state.trials.insert("portals", portals())
  state.enrollments.insert("a", enrolled("ann", :domain, "a.com"))
  state
}

// Returns the name of the rule that `user_id` would break with this edit.
fn broken_rule(user_id: Str, make_edit: fn(edit State), before: State = starting_state()) -> Text? {
  role = if user_id == "team" { team_role } else { 0 }
  var after = copy before, tx = saved_state.fake_tx(user_id, Moment.epoch(), role)
  make_edit(edit after)
  saved_state.run_rules(before, after, edit tx)
  tx.broken_rule.map(rule => "{rule.text()}")
}

test "only the team runs trials" {
  rule = "only the team runs trials"
  expect broken_rule("team", state => state.trials.insert("popups", portals())) is none
  expect broken_rule("ann", state => state.trials.insert("popups", portals())) == rule
  expect broken_rule("ann", state => { state.current_release = 121 }) == rule
  expect broken_rule("ann", state => state.suffixes.put(host_named("b.com"), Moment.epoch()))
    == rule

  kept = sample_on(0, [])
  expect broken_rule("ann", state => state.earlier_samples.put(("portals", 0), kept)) == rule
  expect broken_rule("ann", state => state.archived_samples.put(("portals", 0), kept)) == rule
}

test "an owner changes only their own enrollments" {
  rule = "an owner changes only their own enrollments"
  expect broken_rule("ann", state => state.enrollments.remove("a")) is none
  expect broken_rule("bo", state => state.enrollments.remove("a")) == rule
  expect broken_rule("bo", state => state.enrollments.put("b", enrolled("ann", :host, "b.com")))
    == rule
}

test "nobody deletes another account's enrollment" {
  expect broken_rule("team", state => state.enrollments.remove("a"))
    == "nobody deletes another account's enrollment"
}

test "no span is given past the trial's last release" {
  late = Enrollment { ..enrolled("ann", :host, "b.com"), span: span_of(130, 131) }
  expect broken_rule("ann", state => state.enrollments.put("b", late))
    == "no span is given past the trial's last release"
}

test "an owner may make 1,000 enrollments in a trial" {
  var state = starting_state()
  for i in 2..1_000 {
    state.enrollments.insert("{i}", enrolled("ann", :host, "{i}.com"))
  }

  state.enroll("last", enrolled("ann", :host, "last.com"))
  expect state.enroll("over", enrolled("ann", :host, "over.com")) fails :over_quota
  state.enroll("other", enrolled("bo", :host, "over.com"))
}

fn nearly_full_state() -> State {
  var state = starting_state()
  for i in 2..100_000 {
    state.enrollments.insert("{i}", withdrawn(enrolled("owner{i}", :host, "b.com")))
  }

  state
}

test "a trial takes 100,000 enrollments from all accounts together" {
  set_time_limit(120s)
  var state = nearly_full_state()
  state.enroll("last", enrolled("bo", :host, "last.com"))
  expect state.enroll("over", enrolled("cy", :host, "over.com")) fails :trial_full
  state.enroll("other", Enrollment { ..enrolled("cy", :host, "over.com"), feature: "popups" })
}

test "no trial grows too large to throttle" {
  set_time_limit(120s)
  row = enrolled("bo", :host, "b.com")
  var before = nearly_full_state()
  expect broken_rule("bo", state => state.enrollments.put("last", row), before) is none

  before.enrollments.put("last", row)
  expect broken_rule("bo", state => state.enrollments.put("over", row), before)
    == "no trial grows too large to throttle"
  expect broken_rule("bo", state => state.enrollments.put("last", withdrawn(row)), before) is none
}

test "a closed account's enrollments are deleted, and nobody else's are" {
  var state = starting_state()
  state.enroll("b", enrolled("anna", :host, "b.com"))
  state.remove_member("ann")
  expect state.enrollments.all().keys() == ["b"]
}

test "an enrollment that has ended stays ended" {
  row = enrolled("ann", :host, "b.com")
  var before = starting_state()
  before.enrollments.put("b", withdrawn(row))
  expect broken_rule("team", state => state.enrollments.put("b", row), before)
    == "an enrollment that has ended stays ended"
}

test "no enrollment covers a shared suffix" {
  rule = "no enrollment covers a shared suffix"
  var before = starting_state()
  before.suffixes.put(host_named("pages.b.com"), Moment.epoch())
  over_suffix = enrolled("ann", :domain, "b.com")
  expect broken_rule("ann", state => state.enrollments.put("b", over_suffix), before) == rule

  covered = host_named("pages.a.com")
  expect broken_rule("team", state => state.suffixes.put(covered, Moment.epoch())) == rule
}

fn leave_feedback(edit state: State) {
  given = Feedback { text: "It works.", given_at: Moment.epoch() }
  state.give_feedback("a", enrolled("ann", :domain, "a.com"), given)
}

test "an enrollment keeps its owner, trial, scope and releases" {
  row = enrolled("ann", :domain, "a.com")
  var before = starting_state()
  before.trials.insert("popups", portals())
  leave_feedback(edit before)
  changed = each(
    Enrollment { ..row, owner: "bo" },
    Enrollment { ..row, feature: "popups" },
    enrolled("ann", :domain, "b.com"),
    Enrollment { ..row, span: span_of(120, 122) },
    Enrollment { ..row, span: span_of(121, 127) },
  )
  expect broken_rule("team", state => state.enrollments.put("a", changed), before)
    == "an enrollment keeps its owner, trial, scope and releases"
}

test "renewal needs feedback" {
  longer = Enrollment { ..enrolled("ann", :domain, "a.com"), span: span_of(120, 127) }
  expect broken_rule("ann", state => state.enrollments.put("a", longer)) == "renewal needs feedback"

  var before = starting_state()
  before.current_release = 123
  leave_feedback(edit before)
  expect broken_rule("ann", state => state.enrollments.put("a", longer), before) is none
}

test "releases are given a term at a time" {
  rule = "releases are given a term at a time"
  var before = starting_state()
  before.current_release = 123
  leave_feedback(edit before)

  new = Enrollment { ..enrolled("ann", :host, "b.com"), span: span_of(120, 124) }
  expect broken_rule("ann", state => state.enrollments.put("b", new), before) == rule
  renewed = Enrollment { ..enrolled("ann", :domain, "a.com"), span: span_of(120, 128) }
  expect broken_rule("ann", state => state.enrollments.put("a", renewed), before) == rule
}

test "feedback is about the current term" {
  key = each(("portals", "a", 127), ("portals", "a", 119), ("popups", "a", 123))
  given = Feedback { text: "It works.", given_at: Moment.epoch() }
  expect broken_rule("ann", state => state.feedback.put((key.0, key.1, key.2), given))
    == "feedback is about the current term"
}

test "feedback comes from the enrollment's owner" {
  expect broken_rule("ann", leave_feedback) is none
  expect broken_rule(each("bo", "team"), leave_feedback)
    == "feedback comes from the enrollment's owner"
}

test "used feedback keeps its text, and stays used until there's more" {
  rule = "used feedback keeps its text, and stays used until there's more"
  key = (Text("portals"), Text("a"), 123)
  used = Feedback { text: "It works.", given_at: Moment.epoch() - 1s, is_used: true }
  var before = starting_state()
  before.feedback.put(key, used)

  changed = each(Feedback { ..used, is_used: false }, Feedback { ..used, text: "Used." })
  expect broken_rule("ann", state => state.feedback.put(key, changed), before) == rule
  expect broken_rule("ann", leave_feedback, before) is none
}

test "an extension that's refused for want of room uses nothing up" {
  var state = starting_state()
  state.current_release = 124
  leave_feedback(edit state)
  for i in 1..1_000 {
    state.enrollments.insert("{i}", enrolled("ann", :host, "{i}.com"))
  }

  later = Enrollment { ..enrolled("ann", :host, "a.com"), span: span_of(124, 127) }
  expect state.enroll("over", later) fails :over_quota
  expect state.has_feedback("a", enrolled("ann", :domain, "a.com"))
}
