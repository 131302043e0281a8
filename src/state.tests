// These tests break each rule in `State.rules` on purpose. The routes never do, so nothing else
// would notice if a rule were weakened or removed.
import ./chain { Chain, Comparison }
import ./gaussian { Estimate }
import ./results { Corrected }

fn lab() -> State {
  var state = State { master: "alpha" }
  state.balls.insert(1, Ball { compression_limit: 5 })
  for name in ["alpha", "beta"] {
    state.stations.insert(name, Station { added_at: Moment.epoch() })
  }

  state.balls.insert(2, Ball { compression_limit: 5, retired_at: Moment.epoch() })
  add_reading(edit state, "alpha", 1)
  add_reading(edit state, "beta", 1)
  state.corrections.insert(1, correction_of_beta())
  state.results.insert(1, result_of_beta())
  state.spells.insert(("beta", 0), Spell { shown_by: 1 })
  state
}

fn result_of_beta() -> Result {
  Result {
    station: "beta",
    sample: "lot 12",
    raw: 85,
    corrected: Corrected { firmness: 86, correction: 1 },
    standing: :in_agreement,
    last_reading: 2,
    taken_at: Moment.epoch(),
  }
}

fn correction_of_beta() -> Correction {
  link = Comparison { near: reading_of(1, "alpha", 1), far: reading_of(2, "beta", 1) }
  offset = Estimate { mean: 1.0, variance: 0.1 }
  Correction("beta", "alpha", Chain { links: [link] }, offset, Policy {}, Moment.epoch())
}

fn reading_of(id: Int, station: Str, ball: BallNumber) -> Reading {
  Reading { id, station, ball, compression: 1, firmness: 90, taken_at: Moment.epoch() }
}

fn add_reading(edit state: State, station: Str, number: BallNumber) {
  id = state.readings.size() + 1
  state.readings.insert(id, reading_of(id, station, number))
  _ = state.balls.update(number, ball => { ball.compressions += 1 })
}

fn is_allowed(make_edit: fn(edit State), later: Duration = 0s) -> Bool {
  before = lab()
  var after = copy before, tx = saved_state.fake_tx("someone", Moment.epoch() + later)
  make_edit(edit after)
  saved_state.run_rules(before, after, edit tx)
  tx.broken_rule is none
}

test "a ball stays on record, with the limit that it was given" {
  expect is_allowed(state => state.balls.insert(9, Ball { compression_limit: 9 }))
  expect not is_allowed(state => state.balls.remove(1))
  expect not is_allowed(state => state.balls.put(1, Ball { compression_limit: 9, compressions: 2 }))
}

test "a station stays on record" {
  expect not is_allowed(state => state.stations.remove("beta"))
}

test "a retired ball stays retired, and is never compressed again" {
  expect not is_allowed(state => state.balls.put(2, Ball { compression_limit: 5 }))
  expect not is_allowed(state => add_reading(edit state, "beta", 2))
}

test "each reading counts as one compression of its ball" {
  expect is_allowed(state => add_reading(edit state, "beta", 1))
  expect not is_allowed(state => state.readings.insert(9, reading_of(9, "beta", 1)))
  expect not is_allowed(state => state.balls.put(1, Ball { compression_limit: 5 }))
}

test "a reading is never altered or removed" {
  expect not is_allowed(state => {
    _ = state.readings.update(1, reading => { reading.firmness = 91 })
  })

  expect not is_allowed(state => {
    state.readings.remove(1)
    state.balls.put(1, Ball { compression_limit: 5, compressions: 1 })
  })
}

test "a correction is never altered or removed" {
  expect not is_allowed(state => state.corrections.remove(1))
  expect not is_allowed(state => state.corrections.put(1, Correction {
    ..correction_of_beta(),
    offset: 0,
  }))
}

test "a correction needs a chain of recent comparisons to the master" {
  good = correction_of_beta()
  expect is_allowed(state => state.corrections.insert(2, good), later: 167h)
  expect not is_allowed(state => state.corrections.insert(2, good), later: 168h)

  bad = each(
    Correction { ..good, chain: Chain {} },
    Correction { ..good, station: "gamma" },
    Correction { ..good, master: "beta", chain: Chain {} },
    Correction { ..good, policy: Policy { recent_hours: 999 } },
  )

  expect not is_allowed(state => state.corrections.insert(2, bad))
}

test "a chain is made of stored readings" {
  var forged = correction_of_beta()
  forged.chain.links[0].far.firmness = 91
  expect not is_allowed(state => state.corrections.insert(2, forged))
}

test "a result is never altered or removed" {
  expect not is_allowed(state => state.results.remove(1))
  expect not is_allowed(state => state.results.put(1, Result {
    ..result_of_beta(),
    sample: "lot 13",
  }))
}

test "a corrected result names its station's correction, which is in force" {
  good = result_of_beta()
  expect is_allowed(state => state.results.insert(2, good))

  bad = each(
    Result { ..good, raw: 84 },
    Result { ..good, station: "alpha" },
    Result { ..good, corrected: Corrected { firmness: 86, correction: 9 } },
    Result { ..good, corrected: none },
    Result { ..good, taken_at: Moment.epoch() + 168h },
  )

  expect not is_allowed(state => state.results.insert(2, bad))
}

test "a spell out of agreement stays on record" {
  expect not is_allowed(state => state.spells.remove(("beta", 0)))
}
