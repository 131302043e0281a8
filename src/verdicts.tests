import ./ball { Ball }
import ./bench { Bench }
import ./station { Station }

// The sides of the station's last few readings.
fn last_sides(bench: Bench, station: Str, count: Int) -> List<Side> {
  var state = State { master: "alpha" }
  for name in bench.biases.keys() { state.stations.insert(name, Station { added_at: bench.now }) }
  for ball in bench.balls.keys() { state.balls.insert(ball, Ball { compression_limit: 9999 }) }
  for reading in bench.readings { state.readings.insert(reading.id, reading) }
  found = survey.take_survey(state, bench.now) else panic("there's a master")
  judge(state, found, station, 0, bench.readings.size)
    .last_items(count)
    .map(verdict => verdict.side)
}

fn misread(edit bench: Bench, station: Str, ball: Int, by: F64) {
  bench.knock(station, by)
  _ = bench.measure(station, ball)
  bench.knock(station, -by)
}

// The master and beta have both measured balls 1 and 2.
fn compared() -> Bench {
  var bench = Bench()
  for ball in 1..=2 { bench.pass_round(ball, ["alpha", "beta"]) }
  bench
}

test "a reading is within the tolerance up to its very edge" {
  var bench = compared()
  for by in [2.0, 2.01, -2.0, -2.01] { misread(edit bench, "beta", 1, by) }
  _ = bench.measure("alpha", 1)
  expect last_sides(bench, "beta", 4) == [:within, :high, :within, :low]
}

test "wear neither makes a reading odd nor hides one that is" {
  var bench = compared()
  bench.ball(1).wear_rate = -0.06
  for _ in 0..60 { _ = bench.measure("beta", 1) }
  misread(edit bench, "beta", 1, 3.5)
  for _ in 0..60 { _ = bench.measure("beta", 1) }
  _ = bench.measure("alpha", 1)
  sides = last_sides(bench, "beta", 121)
  expect sides[60] == :high and sides.count(side => side == :within) == 120
}

test "slow drift isn't taken for wear that the master didn't see" {
  var bench = compared()
  for _ in 0..30 {
    bench.knock("beta", -0.1)
    _ = bench.measure("beta", 1)
  }

  expect last_sides(bench, "beta", 1) == [:unclear]
  _ = bench.measure("alpha", 1)
  expect last_sides(bench, "beta", 1) == [:low]
}

test "the master's earlier value stands, unless another ball turns out to have changed" {
  var bench = compared()
  has_other_changed = each(false, true)
  bench.ball(1).firmness += 6.0
  if has_other_changed { bench.ball(2).firmness += 3.0 }
  _ = [bench.measure("beta", 1), bench.measure("alpha", 2)]
  expect last_sides(bench, "beta", 1) == [if has_other_changed { :unclear } else { :high }]
}

test "a fluke at the master isn't its value for the ball" {
  var bench = compared()
  if each(false, true) { misread(edit bench, "beta", 2, 6.0) }  // Then the fluke is no surprise.
  misread(edit bench, "alpha", 1, 6.0)
  _ = bench.measure("beta", 1)
  expect last_sides(bench, "beta", 1) == [:unclear]
  _ = bench.measure("alpha", 1)
  expect last_sides(bench, "beta", 1) == [:within]
}

test "a ball that the master never measures gets its value through a linked station" {
  var bench = Bench()
  bench.knock("beta", 5.0)
  bench.pass_round(1, ["alpha", "beta"])
  bench.pass_round(3, ["beta", "gamma"])
  _ = bench.measure("gamma", 4)
  misread(edit bench, "gamma", 3, 5.0)
  _ = bench.measure("beta", 3)
  expect last_sides(bench, "gamma", 3) == [:within, :unclear, :high]
}

test "the master's first reading of a ball decides, unless a second opinion is against it" {
  second = each("nobody", "gamma", "alpha")
  var bench = compared()
  bench.pass_round(1, ["gamma"])
  bench.pass_round(3, ["beta"])
  if second == "gamma" { bench.pass_round(3, ["gamma"]) }
  misread(edit bench, "alpha", 3, -6.0)
  if second == "alpha" { bench.pass_round(3, ["alpha"]) }
  expect last_sides(bench, "beta", 1) == [if second == "nobody" { :high } else { :unclear }]
}
