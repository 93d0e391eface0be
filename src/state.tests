// These tests break each rule in `State.rules` on purpose. The routes never do, so nothing else
// would notice if a rule were weakened or removed.

// Returns whether the rules let Ana make this edit, if she has this role.
fn is_allowed(role: Role, make_edit: fn(edit State)) -> Bool {
  before = State {}
  var after = copy before, tx = saved_state.fake_tx("ana", Moment.epoch(), role: role.rank)
  make_edit(edit after)
  saved_state.run_rules(before, after, edit tx)
  tx.broken_rule is none
}

test "only an editor changes a city" {
  role = each(Role.all)
  city = City { name: "Puebla", min_matches: 1 }
  expect is_allowed(role, state => state.cities.put("puebla", city)) == (role is :editor)
}

test "only an editor changes the basket" {
  role = each(Role.all)
  expect is_allowed(role, state => state.weights.put("dairy", 1)) == (role is :editor)
}
