import ./bench { Bench }
import ./reading { Points }
import ./recalibration
import ./state { State }

fn plan_in(state: State, station: Str, now: Moment) -> Plan? {
  choose(try survey.take_survey(state, now), station, state.balls_in_service())
}

fn plan_for(bench: Bench, station: Str) -> Plan? { plan_in(bench.to_state(), station, bench.now) }

fn need_after(bench: Bench, station: Str, later: Duration, policy: Policy = Policy {}) -> Need? {
  var state = bench.to_state()
  state.policy = policy
  _ = recalibration.recalibrate(edit state, bench.now)
  need_of(state.correction_for(station, bench.now + later).map(found => found.1), bench.now + later)
}

test "a station needs a comparison a day before it would be doubtful or unlinked" {
  var bench = Bench()
  bench.pass_round(1, ["alpha", "beta"])
  expect need_after(bench, "gamma", 0s) == :unlinked
  expect need_after(bench, "alpha", 1000h) is none
  expect need_after(bench, "beta", 48h) is none
  expect need_after(bench, "beta", 60h) == :doubtful
  expect need_after(bench, "beta", 143h, Policy { tolerance: 9 }) is none
  expect need_after(bench, "beta", 144h, Policy { tolerance: 9 }) == :lapsing
}

type Rounds = Int where 1 <= it <= 4
type Width = Int where 1 <= it <= 9
type Age = Int where 0 <= it <= 200

test "a station's need names what would happen to it within a day" (
  rounds: Rounds,
  tolerance: Width,
  hours_to_issue: Age,
  hours_later: Age,
) {
  var bench = Bench()
  for _ in 0..rounds { bench.pass_round(1, ["alpha", "beta"]) }
  var state = bench.to_state()
  state.policy.tolerance = Points(tolerance)
  _ = recalibration.recalibrate(edit state, bench.now + 1h * hours_to_issue)

  now = bench.now + 1h * (hours_to_issue + hours_later)
  current = state.correction_for("beta", now).map(found => found.1)
  standings = List.filled_by(24 * 60 + 1, minute => current?.standing(now + 1m * minute))
  expect need_of(current, now) == match standings.first_where(it => it != :in_agreement) {
    none => none
    some(some(:doubtful)) => some(Need.doubtful)
    some(some(_)) => some(Need.lapsing)
    some(none) => some(Need.unlinked)
  }
}

test "in a new lab, a ball goes to the station and then to the master" {
  expect plan_for(Bench(), "beta") == Plan { ball: 1, stops: ["beta", "alpha"] }
}

test "a comparison that's half made is finished" {
  var bench = Bench()
  bench.pass_round(2, ["beta"])
  expect plan_for(bench, "beta") == Plan { ball: 2, stops: ["alpha"] }
  bench.pass_round(3, ["alpha"])
  expect plan_for(bench, "gamma") == Plan { ball: 3, stops: ["gamma"] }
}

test "a well linked station can stand in for the master" {
  var bench = Bench()
  for _ in 0..6 { bench.pass_round(1, ["alpha", "beta"]) }
  bench.pass_round(2, ["beta", "beta", "beta"])
  var state = bench.to_state()
  _ = state.balls.update(1, ball => { ball = ball.retired(bench.now) })
  expect plan_in(state, "gamma", bench.now) == Plan { ball: 2, stops: ["gamma"] }
}

test "a station isn't vouched for without measuring anything itself" {
  var bench = Bench()
  bench.pass_round(1, ["beta", "alpha"])
  bench.now += 60h
  expect plan_for(bench, "beta")?.stops.has("beta") == true
}

test "a reading that's about to lapse isn't built on" {
  var bench = Bench()
  for _ in 0..9 { bench.pass_round(2, ["alpha"]) }
  bench.now += 160h
  expect plan_for(bench, "beta")?.stops.size == 2
}

test "a surprise is followed up with a fresh comparison" {
  var bench = Bench()
  for ball in [1, 2, 1, 2] { bench.pass_round(ball, ["beta", "alpha"]) }
  bench.knock("beta", 6.0)
  bench.pass_round(1, ["beta"])
  expect plan_for(bench, "beta") == Plan { ball: 1, stops: ["beta", "alpha"] }
}

test "a surprise that may be the master's fault goes to the master too" {
  var bench = Bench()
  for ball in 1..=2 { bench.pass_round(ball, ["beta", "alpha"]) }
  bench.knock("beta", 6.0)
  bench.pass_round(1, ["beta"])
  expect plan_for(bench, "beta") == Plan { ball: 1, stops: ["beta", "alpha"] }
}

test "a ball isn't planned past its limit" {
  var state = Bench().to_state()
  for number in 1..=4 { state.balls.put(number, Ball { compression_limit: 1 }) }
  expect plan_in(state, "beta", Moment.epoch()) is none
}

test "a tolerance that can't be met doesn't use up the balls" {
  var bench = Bench()
  loop {
    var state = bench.to_state()
    state.policy.tolerance = 0.01
    plan = plan_in(state, "beta", bench.now) else break
    for stop in plan.stops { _ = bench.measure(stop, plan.ball) }
    expect bench.readings.size <= 24
  }
}
