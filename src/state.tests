// These tests break each rule in `State.rules` on purpose. The routes never do, so nothing else
// would notice if a rule were weakened or removed.

// Returns the name of the rule that refuses this edit by `user`, or none if it's allowed.
fn broken_rule(user: Str, make_edit: fn(edit State)) -> Text? {
  before = State {}
  role = if user == "coordinator" { access.coordinator_role } else { 0 }
  var after = copy before, tx = saved_state.fake_tx(user, Moment.epoch(), role)
  make_edit(edit after)
  saved_state.run_rules(before, after, edit tx)
  tx.broken_rule.map(rule => "{rule.text()}")
}

test "only the coordinator sets priorities" {
  expect broken_rule("coordinator", state => state.priorities.put("tents", :urgent)) is none
  expect broken_rule("ann", state => state.priorities.put("tents", :urgent))
    == "only the coordinator sets priorities"
}
