import server/scenarios
import ./scenes {
  choose_master, marked_samples, play, proposal, take_result, with_compared_lab, with_new_balls,
}
import ./trials { AnyBall, Few, Name, Shift, Trial }

test "a former master's marks reach back to its last reading before it moved" with scenarios {
  with_compared_lab(lab => {
    take_result(lab.alpha, "1")
    play(lab, "alpha 1=90, alpha 2=90")
    take_result(lab.alpha, "2")
    play(lab, "alpha 1=84, alpha 2=84, beta 1=90, beta 2=90, gamma 1=90, gamma 2=90")
    take_result(lab.alpha, "3")
    expect marked_samples(lab) == []

    _ = choose_master(lab.admin, "beta")
    play(lab, "alpha 1=84, alpha 2=84, beta 1=90, beta 2=90")
    expect marked_samples(lab) == ["2", "3"]

    readings: List<Int> = [9, 10]
    revised = lab.admin.post("/revisions", proposal(2, 3).put("readings", readings).finish())
    expect revised.status() == 201 and revised.json_at("offset") == "6.00"
  })
}

test "if its readings show no move, they start at its last check" with scenarios {
  with_new_balls(2, limit: 2000, lab => {
    play(lab, "alpha 1=90, beta 1=96")
    take_result(lab.alpha, "1")

    // a fluke
    if each(false, true) { play(lab, each("alpha 1=96", "alpha 1=84") + ", alpha 1=90") }
    play(lab, "alpha 1=90, alpha 2=90, beta 1=96, beta 2=96")
    take_result(lab.alpha, "2")
    _ = choose_master(lab.admin, "beta")
    expect marked_samples(lab) == ["2"]
  })
}

// What becomes of a master before beta takes its place. If it doesn't move, it was out all along.
type Decline = steady | one_fluke(Shift) | damaged_balls(Shift) | one_knock | two_knocks

// Whether it's put right before any correction can find it out.
type Handover = still_out | put_right_unseen

// It goes on as the master for some `rounds`, in each of which it reads two balls so many times.
data Reign { shift: Shift, decline: Decline, rounds: Few, is_busy: Bool, handover: Handover }

test "whenever a master is replaced, what it took since it moved is marked, and nothing earlier" (
  reign: Reign,
  seed: u64,
) {
  Reign { shift, decline, rounds, is_busy, handover } = reign
  var trial = Trial(seed)
  balls = trial.add_balls(2, limit: 10_000)
  for ball in balls { trial.bench.ball(ball).wear_rate = -0.005 }
  has_moved = decline is :one_knock | :two_knocks
  if not has_moved { trial.bench.knock("alpha", shift.points()) }
  trial.settle(balls)
  trial.take_results("early")
  trial.check_in("alpha", balls)
  if decline is :one_fluke(fluke) { trial.check_in("alpha", [1], off_by: fluke.points()) }
  if decline is :damaged_balls(damage) {
    for ball in balls { trial.bench.ball(ball).firmness += damage.points() }
  }

  if has_moved { trial.bench.knock("alpha", shift.points()) }
  trial.take_results("unnoticed")
  trial.settle(balls)
  if decline is :two_knocks { trial.bench.knock("alpha", shift.points()) }
  for _ in 0..rounds {
    trial.check_in("alpha", List.filled_by(if is_busy { 800 } else { 2 }, at => balls[at % 2]))
  }

  trial.settle(balls)
  trial.take_results("last")
  if handover is :put_right_unseen {
    trial.let_chains_lapse()
    trial.bench.knock("alpha", -trial.bench.bias("alpha"))
  }

  trial.make_master("beta")
  trial.settle(balls)
  expected: List<Text> = match (has_moved, handover) {
    (true, _) => ["alpha unnoticed", "alpha last"]
    (false, :still_out) => ["alpha last"]
    (false, :put_right_unseen) => []
  }

  expect trial.marked().filter(sample => sample.starts_with("alpha")) == expected
}

test "a move that the whole lab followed isn't held against a former master" (
  first: Shift,
  second: Shift,
  ball: AnyBall,
  seed: u64,
) {
  var trial = Trial(seed)
  _ = trial.add_balls(4)
  trial.settle([1, 2])
  for station in Name.all { trial.bench.knock(station.name, first.points()) }
  trial.take_results("followed")
  trial.settle([1, 2])

  trial.make_master("beta")
  trial.bench.knock("alpha", second.points())
  trial.take_results("knocked")
  trial.settle([ball])
  expect trial.marked() == ["alpha knocked"]
}
