// These break each rule in `State.rules` on purpose. The routes never do, so nothing else would
// notice if a rule were weakened.

fn is_allowed(user_id: Str, make_edit: fn(edit State)) -> Bool {
  before = State {}
  role = if user_id == "admin" { admin_role } else { 0 }
  var after = copy before, tx = saved_state.fake_tx(user_id, Moment.epoch(), role)
  make_edit(edit after)
  saved_state.run_rules(before, after, edit tx)
  tx.broken_rule is none
}

fn open_branches(edit state: State, count: Int) {
  for i in 0..count { state.branches.put("new-{i}", Branch { name: "New" }) }
}

test "only an admin opens a branch" {
  expect is_allowed("admin", state => open_branches(edit state, 1))
  expect not is_allowed("ann", state => open_branches(edit state, 1))
}

test "there can be 100 branches" {
  expect is_allowed("admin", state => open_branches(edit state, 100))
  expect not is_allowed("admin", state => open_branches(edit state, 101))
}
