// These tests break each rule in `State.rules` on purpose. The routes never do, so nothing else
// would notice if a rule were weakened or removed.

fn lab() -> State {
  var state = State {}
  state.balls.insert(1, Ball { compression_limit: 3 })
  for name in ["alpha", "beta"] {
    state.stations.insert(name, Station { added_at: Moment.epoch() })
  }

  state.balls.insert(2, Ball { compression_limit: 3, retired_at: Moment.epoch() })
  add_reading(edit state, "alpha", 1)
  state
}

fn reading_of(station: Str, ball: BallNumber) -> Reading {
  Reading { id: 1, station, ball, compression: 1, firmness: 90, taken_at: Moment.epoch() }
}

fn add_reading(edit state: State, station: Str, number: BallNumber) {
  state.readings.insert(state.readings.size() + 1, reading_of(station, number))
  _ = state.balls.update(number, ball => { ball.compressions += 1 })
}

fn is_allowed(make_edit: fn(edit State)) -> Bool {
  before = lab()
  var after = copy before, tx = saved_state.fake_tx("someone", Moment.epoch())
  make_edit(edit after)
  saved_state.run_rules(before, after, edit tx)
  tx.broken_rule is none
}

test "a ball stays on record, with the limit that it was given" {
  expect is_allowed(state => state.balls.insert(9, Ball { compression_limit: 9 }))
  expect not is_allowed(state => state.balls.remove(1))
  expect not is_allowed(state => state.balls.put(1, Ball { compression_limit: 9, compressions: 1 }))
}

test "a station stays on record" {
  expect not is_allowed(state => state.stations.remove("beta"))
}

test "a retired ball stays retired, and is never compressed again" {
  expect not is_allowed(state => state.balls.put(2, Ball { compression_limit: 3 }))
  expect not is_allowed(state => add_reading(edit state, "beta", 2))
}

test "each reading counts as one compression of its ball" {
  expect is_allowed(state => add_reading(edit state, "beta", 1))
  expect not is_allowed(state => state.readings.insert(9, reading_of("beta", 1)))
  expect not is_allowed(state => state.balls.put(1, Ball { compression_limit: 3 }))
}

test "a reading is never altered or removed" {
  expect not is_allowed(state => {
    _ = state.readings.update(1, reading => { reading.firmness = 91 })
  })

  expect not is_allowed(state => {
    state.readings.remove(1)
    state.balls.put(1, Ball { compression_limit: 3 })
  })
}
