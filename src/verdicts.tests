import ./bench { Bench }

// The sides of the station's last few readings.
fn last_sides(bench: Bench, station: Str, count: Int) -> List<Side> {
  state = bench.to_state()
  found = survey.take_survey(state, bench.now) else panic("there's a master")
  judge(state, found, station, 0, bench.readings.size)
    .last_items(count)
    .map(verdict => verdict.side)
}

// The master and beta have both measured balls 1 and 2.
fn compared() -> Bench {
  var bench = Bench()
  for ball in 1..=2 { bench.pass_round(ball, ["alpha", "beta"]) }
  bench
}

test "a reading is within the tolerance up to its very edge" {
  var bench = compared()
  for by in [2.0, 2.01, -2.0, -2.01] { _ = bench.measure("beta", 1, off_by: by) }
  _ = bench.measure("alpha", 1)
  expect last_sides(bench, "beta", 4) == [:within, :high, :within, :low]
}

test "wear neither makes a reading odd nor hides one that is" {
  var bench = compared()
  bench.ball(1).wear_rate = -0.06
  for _ in 0..60 { _ = bench.measure("beta", 1) }
  _ = bench.measure("beta", 1, off_by: 3.5)
  for _ in 0..60 { _ = bench.measure("beta", 1) }
  _ = bench.measure("alpha", 1)
  sides = last_sides(bench, "beta", 121)
  expect sides[60] == :high and sides.count(side => side == :within) == 120
}

test "slow drift isn't taken for wear that the master didn't see" {
  var bench = compared()
  for _ in 0..30 {
    bench.knock("beta", -0.1)
    _ = bench.measure("beta", 1)
  }

  expect last_sides(bench, "beta", 1) == [:unclear]
  _ = bench.measure("alpha", 1)
  expect last_sides(bench, "beta", 1) == [:low]
}

test "the master's earlier value stands, unless another ball turns out to have changed" {
  var bench = compared()
  has_other_changed = each(false, true)
  bench.ball(1).firmness += 6.0
  if has_other_changed { bench.ball(2).firmness += 3.0 }
  _ = [bench.measure("beta", 1), bench.measure("alpha", 2)]
  expect last_sides(bench, "beta", 1) == [if has_other_changed { :unclear } else { :high }]
}

test "a fluke at the master isn't its value for the ball" {
  var bench = compared()

  // After this, the fluke is no surprise.
  if each(false, true) { _ = bench.measure("beta", 2, off_by: 6.0) }
  _ = bench.measure("alpha", 1, off_by: 6.0)
  _ = bench.measure("beta", 1)
  expect last_sides(bench, "beta", 1) == [:unclear]
  _ = bench.measure("alpha", 1)
  expect last_sides(bench, "beta", 1) == [:within]
}

test "a ball that the master never measures gets its value through a linked station" {
  var bench = Bench()
  bench.knock("beta", 5.0)
  bench.pass_round(1, ["alpha", "beta"])
  bench.pass_round(3, ["beta", "gamma"])
  _ = bench.measure("gamma", 4)
  _ = bench.measure("gamma", 3, off_by: 5.0)
  _ = bench.measure("beta", 3)
  expect last_sides(bench, "gamma", 3) == [:within, :unclear, :high]
}

test "the master's first reading of a ball decides, unless a second opinion is against it" {
  second = each("nobody", "gamma", "alpha")
  var bench = compared()
  bench.pass_round(1, ["gamma"])
  bench.pass_round(3, ["beta"])
  if second == "gamma" { bench.pass_round(3, ["gamma"]) }
  _ = bench.measure("alpha", 3, off_by: -6.0)
  if second == "alpha" { bench.pass_round(3, ["alpha"]) }
  expect last_sides(bench, "beta", 1) == [if second == "nobody" { :high } else { :unclear }]
}
