// These tests break each rule in `State.rules` on purpose. The routes never do, so nothing else
// would notice if a rule were weakened or removed.

// Returns the name of the rule that `user_id` would break by making this edit.
fn broken_rule(before: State, user_id: Str, make_edit: fn(edit State)) -> Text? {
  rank = if user_id == "admin" { admin_rank } else { 0 }
  var after = copy before, tx = saved_state.fake_tx(user_id, Moment.epoch(), rank)
  make_edit(edit after)
  saved_state.run_rules(before, after, edit tx)
  tx.broken_rule.map(rule => "{rule.text()}")
}

test "only the admin sets roles, and never their own" {
  rule = "only the admin sets roles, and never their own"
  expect broken_rule(State {}, "admin", state => state.roles.put("cy", :custodian)) is none
  expect broken_rule(State {}, "dee", state => state.roles.put("cy", :custodian)) == rule
  expect broken_rule(State {}, "admin", state => state.roles.put("admin", :custodian)) == rule
}
