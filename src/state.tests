// These tests break each rule in `State.rules` on purpose. The routes never do, so nothing else
// would notice if a rule were weakened or removed.

fn put_road(edit state: State, id: Str, team: [(Text, Role)]) {
  state.roads.put(id, Private(id, Road { name: "A1", founder: "mia", team: Map.of_pairs(team) }))
}

// Returns whether the rules let `user_id` make this edit to a State that has the road "a1".
fn is_allowed(user_id: Str, make_edit: fn(edit State)) -> Bool {
  var before = State {}
  put_road(edit before, "a1", [("mia", :manager), ("dee", :designer), ("cy", :crew)])
  var after = copy before, tx = saved_state.fake_tx(user_id, Moment.epoch())
  make_edit(edit after)
  saved_state.run_rules(before, after, edit tx)
  tx.broken_rule is none
}

test "only a manager changes a road" {
  user = each("mia", "dee", "cy", "stranger")
  expect is_allowed(user, state => put_road(edit state, "a1", [(user, :manager)]))
    == (user == "mia")
}

test "a road always has a manager" {
  expect is_allowed("cy", state => put_road(edit state, "b2", [("cy", :manager)]))
  expect not is_allowed("cy", state => put_road(edit state, "b2", [("cy", :crew)]))
  expect not is_allowed("mia", state => put_road(edit state, "a1", [("mia", :crew)]))
  expect not is_allowed("mia", state => state.roads.remove("a1"))
}
