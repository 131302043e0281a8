// These tests break each rule in `State.rules` on purpose. The routes never do, so nothing else
// would notice if a rule were weakened or removed.

fn lab() -> State {
  var state = State {}
  state.balls.insert(1, Ball { compression_limit: 3 })
  for name in ["alpha", "beta"] {
    state.stations.insert(name, Station { added_at: Moment.epoch() })
  }

  state
}

fn is_allowed(make_edit: fn(edit State)) -> Bool {
  before = lab()
  var after = copy before, tx = saved_state.fake_tx("someone", Moment.epoch())
  make_edit(edit after)
  saved_state.run_rules(before, after, edit tx)
  tx.broken_rule is none
}

test "a ball stays on record, with the limit that it was given" {
  expect is_allowed(state => state.balls.insert(2, Ball { compression_limit: 9 }))
  expect not is_allowed(state => state.balls.remove(1))
  expect not is_allowed(state => state.balls.put(1, Ball { compression_limit: 9 }))
}

test "a station stays on record" {
  expect not is_allowed(state => state.stations.remove("beta"))
}
