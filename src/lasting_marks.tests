// Draws labs in which beta is found out, to see how long its marks go on, and that they then stay.
import ./policy { Policy }
import ./trials { AnyBall, Name, Shift, Trial }

// Beta is a little within the tolerance for some rounds, and then goes a little beyond it. The fit
// may be slow to follow so small a step. Both distances are in tenths of a point.
data Slip { rounds: Rounds, within_by: Tenths, beyond_by: Tenths, is_up: Bool }
type Rounds = Int where 2 <= it <= 6
type Tenths = Int where 2 <= it <= 6

// What the lab may change before beta is put right.
type Change = nothing | wider_tolerance | new_master

test "once a station is found out, all its results are marked until its next good check" (
  slip: Slip,
  readers: [Name; 4],
  change: Change,
) {
  var trial = Trial(1)
  trial.bench.scatter = 0.0
  balls = trial.add_balls(2)
  tenth = if slip.is_up { 0.1 } else { -0.1 }
  trial.bench.knock("beta", tenth * F64(20 - slip.within_by))
  for _ in 0..slip.rounds { trial.settle(balls) }

  trial.bench.knock("beta", tenth * F64(slip.within_by + slip.beyond_by))
  trial.take_results("before")
  for station in ["beta", "alpha"] { trial.check_in(station, balls) }

  var expected: List<Text> = ["beta before"]
  for at, station in readers {
    trial.take_results("{at}")
    expected.push("beta {at}")
    expect trial.marked() == expected
    trial.check_in(station.name, balls)
  }

  match change {
    :nothing => {}
    :wider_tolerance => trial.state.policy.tolerance = 4
    :new_master => trial.make_master("gamma")
  }

  trial.bench.knock("beta", -trial.bench.bias("beta"))
  trial.settle(balls)
  trial.take_results("after")
  expect trial.marked() == expected
}

// What goes wrong elsewhere after beta is found out, and how beta comes to agree.
type Distraction = fluke(AnyBall) | damage_to_new_ball
type Reprieve = put_right | wider_tolerance | made_master

test "however a station that was out comes to agree, and whatever else happens, its marks stay" (
  distraction: Distraction,
  shift: Shift,
  reprieve: Reprieve,
  is_strict: Bool,
) {
  var trial = Trial(1)
  trial.bench.scatter = 0.0
  _ = trial.add_balls(4)

  // Either is so tight that one comparison leaves an uncertainty beyond it.
  policy = Policy { tolerance: if is_strict { 0.5 } else { 0.8 } }
  trial.set_policy(policy)
  for _ in 0..6 {
    for station in ["alpha", "gamma"] { trial.check_in(station, [2]) }
  }

  trial.bench.knock("beta", 1.8)
  for station in ["alpha", "beta"] { trial.check_in(station, [1]) }
  trial.take_results("out")
  expect trial.standing(:beta) == :out_of_agreement

  match distraction {
    :fluke(ball) => trial.check_in("gamma", [ball], off_by: shift.points())
    :damage_to_new_ball => {
      trial.check_in("alpha", [3])
      trial.bench.ball(3).firmness += shift.points()
    }
  }

  for _ in 0..2 { trial.check_in("alpha", [2, 3, 4]) }
  match reprieve {
    :put_right => trial.bench.knock("beta", -1.8)
    :wider_tolerance => trial.set_policy(Policy {})
    :made_master => trial.make_master("beta")
  }

  for _ in 0..3 { trial.settle([1, 2, 3, 4]) }
  expect trial.standing(:beta) == :in_agreement and trial.marked().has("beta out")
}
