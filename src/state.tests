// These tests break each rule in `State.rules` on purpose. The routes never do, so nothing else
// would notice if a rule were weakened or removed.
import ./releases { Span }

fn portals() -> Trial {
  Trial { description: "", span: Span { first: 120, last: 130 }, term: 4, ceiling: 5000 }
}

fn starting_state() -> State {
  var state = State {}
  state.trials.insert("portals", portals())
  state
}

// Returns the name of the rule that `user_id` would break with this edit.
fn broken_rule(user_id: Str, make_edit: fn(edit State)) -> Text? {
  before = starting_state()
  role = if user_id == "team" { team_role } else { 0 }
  var after = copy before, tx = saved_state.fake_tx(user_id, Moment.epoch(), role)
  make_edit(edit after)
  saved_state.run_rules(before, after, edit tx)
  tx.broken_rule.map(rule => "{rule.text()}")
}

test "only the team runs trials" {
  rule = "only the team runs trials"
  expect broken_rule("team", state => state.trials.insert("popups", portals())) is none
  expect broken_rule("ann", state => state.trials.insert("popups", portals())) == rule
  expect broken_rule("ann", state => { state.current_release = 121 }) == rule
}
