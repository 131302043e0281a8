// These set up gaps by hand, for cases that would take a long run of readings to reach.
import ./bench { Bench }
import ./chain { Chain }
import ./correction { Correction }

// Beta's readings 2 and 4 are good, 5 and 6 are odd, and 7 is good again.
fn lab() -> (State, Survey) {
  var bench = Bench()
  bench.pass_round(1, ["alpha", "beta", "alpha", "beta"])
  bench.knock("beta", 6.0)
  bench.pass_round(1, ["beta", "beta"])
  bench.knock("beta", -6.0)
  bench.pass_round(1, ["beta", "alpha", "beta"])

  state = bench.to_state()
  found = survey.take_survey(state, bench.now) else panic("there's a master")
  (state, found)
}

fn is_marked(state: State, last_reading: Int) -> Bool {
  taken = Result {
    station: "beta",
    sample: "lot 12",
    raw: 85,
    corrected: none,
    standing: :unlinked,
    taken_at: Moment.epoch(),
    last_reading,
  }

  shown_out_by(state, 1, taken) is not none
}

// `shown_out_by` only looks at the next gap to end.
test "a gap that's found late doesn't hide the marks that a later one reaches back to" {
  (before, found) = lab()
  var state = before
  later = Gap { until: 9, has_ended: true, out_from: 3, correction: 1, awaited: [], judged_at: 9 }
  state.gaps.insert(("beta", 7), later)
  judge(edit state, found, "beta", 4, 7, 2)
  expect state.gaps.get(("beta", 4))?.was_out() == true
  expect not is_marked(state, 2) and is_marked(state, 3)
}

// Beta's gap ran from its reading 2, until reading 4 turned out to be good.
fn judged_again(out_from: Int) -> State {
  (before, found) = lab()
  var state = before
  state.corrections.insert(
    1,
    Correction("beta", "alpha", Chain {}, found.fit.offset("beta"), state.policy, found.now),
  )
  gap = Gap { until: 7, has_ended: true, out_from, correction: 1, awaited: [1], judged_at: 7 }
  state.gaps.insert(("beta", 2), gap)
  revise(edit state, found, "beta", 1)
  state
}

test "a gap that's judged again starts at its last good reading, unless the master had moved" {
  expect not is_marked(judged_again(out_from: 2), 3) and is_marked(judged_again(out_from: 2), 4)
  expect is_marked(judged_again(out_from: 1), 1)
}
