import random
import ./bench { Bench }
import ./reading { Firmness }

fn fit_of(bench: Bench) -> Fit {
  Fit("alpha", bench.biases.keys(), bench.balls.keys(), bench.readings, Policy {}, bench.now)
}

fn offset_of(bench: Bench, station: Str) -> Estimate { fit_of(bench).offset(station) }

// It's within `margin` of the truth, and the fit is sure of it to within a point.
fn is_settled_at(found: Estimate, truth: F64, margin: F64) -> Bool {
  (found.mean - truth).abs() < margin and 2.0 * found.variance.sqrt() < 1.0
}

// Every station has measured every ball twice.
fn well_known() -> Bench {
  var bench = Bench()
  for round in 0..8 { bench.pass_round(round % 4 + 1, ["alpha", "beta", "gamma"]) }
  bench
}

test "offsets add up along a chain, and so does the doubt" {
  var bench = Bench()
  bench.knock("beta", 3.0)
  bench.knock("gamma", -5.0)
  bench.pass_round(1, ["alpha", "beta"])
  bench.pass_round(2, ["beta", "gamma"])
  (beta, gamma) = (offset_of(bench, "beta"), offset_of(bench, "gamma"))
  expect is_settled_at(beta, -3.0, 0.001)
  expect (gamma.mean - 5.0).abs() < 0.001 and (gamma.variance - 2.0 * beta.variance).abs() < 0.001
}

test "a ball's wear isn't blamed on the station that measures it later" {
  var bench = Bench()
  bench.ball(1).wear_rate = -0.05
  for _ in 0..40 { _ = bench.measure("alpha", 1) }
  for _ in 0..40 { _ = bench.measure("beta", 1) }

  // The averages of the two stations' readings are 2 points apart.
  expect is_settled_at(offset_of(bench, "beta"), 0.0, 0.05)
  expect (fit_of(bench).wear_rate(1).mean + 0.05).abs() < 0.005
  expect is_settled_at(fit_of(bench).firmness(1), 76.05, 0.05)
}

test "a station's drift isn't blamed on the balls, even if it's the master's" {
  drifter = each("alpha", "beta")
  var bench = Bench()
  for day in 0..40 {
    bench.now += 24h
    bench.knock(drifter, 0.05)
    bench.pass_round(day % 4 + 1, ["alpha", "beta", "gamma"])
  }

  expect is_settled_at(offset_of(bench, "beta"), bench.bias("alpha") - bench.bias("beta"), 0.2)

  // A third of the drift is common to the whole lab, and nothing can tell that from wear.
  for ball in 1..=4 { expect fit_of(bench).wear_rate(ball).mean.abs() < 0.025 }
}

test "a surprise puts a station in doubt, until a fresh comparison shows what happened" {
  var bench = well_known()
  match each("knocked", "damaged", "fluke") {
    "knocked" => {
      bench.knock("beta", 6.0)
      _ = bench.measure("beta", 1)
    }

    "damaged" => {
      bench.ball(1).firmness += 6.0
      _ = bench.measure("beta", 1)
    }

    else => {
      bench.knock("beta", 6.0)
      _ = bench.measure("beta", 1)
      bench.knock("beta", -6.0)
    }
  }

  expect offset_of(bench, "beta").variance > 4.0
  expect is_settled_at(offset_of(bench, "gamma"), 0.0, 0.05)
  bench.pass_round(each(1, 2), ["beta", "alpha"])
  expect is_settled_at(offset_of(bench, "beta"), -bench.bias("beta"), 0.05)
}

test "damage to every ball isn't blamed on the station that meets it first" {
  var bench = well_known()
  for ball in 1..=4 { bench.ball(ball).firmness -= 5.0 }
  for ball in 1..=4 { _ = bench.measure("beta", ball) }
  expect offset_of(bench, "beta").variance > 1.0
  for ball in 1..=4 { _ = bench.measure("alpha", ball) }
  expect is_settled_at(offset_of(bench, "beta"), 0.0, 0.05)
}

test "when the master is in doubt, one station's comparison doesn't decide for another" {
  var bench = well_known()
  bench.ball(1).firmness -= 5.0
  bench.knock("beta", -5.0)
  bench.pass_round(1, ["alpha", "alpha", "beta"])
  expect is_settled_at(offset_of(bench, "beta"), 5.0, 0.05)
  expect offset_of(bench, "gamma").variance > 4.0
}

test "a surprise on a new ball puts its first station in doubt too" {
  var bench = Bench()
  bench.pass_round(1, ["alpha", "beta"])
  bench.knock("beta", 6.0)
  bench.pass_round(2, ["beta", "alpha"])
  _ = bench.measure("alpha", 1)
  expect offset_of(bench, "beta").variance > 4.0
}

test "but not one whose later reading has shown that it's sound" {
  var bench = Bench()
  for ball in 1..=2 { bench.pass_round(ball, ["alpha", "beta", "gamma"]) }
  bench.knock("beta", 6.0)
  _ = bench.measure("beta", 1)
  expect is_settled_at(offset_of(bench, "gamma"), 0.0, 0.05)
}

test "a station isn't blamed by way of a suspect that it met before the last surprise" {
  var bench = Bench()
  bench.biases["delta"] = 0.0
  for ball in 1..=2 { bench.pass_round(ball, ["alpha", "beta"]) }
  bench.knock("beta", 4.0)
  bench.pass_round(1, ["beta", "delta", "beta", "gamma"])
  bench.knock("beta", -4.0)
  bench.pass_round(2, ["beta", "beta", "gamma"])
  bench.pass_round(1, ["alpha", "beta"])
  found = offset_of(bench, "delta")
  expect found.mean.abs() < found.uncertainty()
}

test "a suspect that would take another out with it may have been put right" {
  var bench = Bench()
  for ball in 1..=2 { bench.pass_round(ball, ["alpha", "beta"]) }
  bench.knock("beta", 6.0)
  for ball in 1..=2 { _ = bench.measure("beta", ball) }
  bench.knock("beta", -6.0)
  bench.pass_round(1, ["beta", "gamma"])
  for ball in [2, 1] { _ = bench.measure("alpha", ball) }
  found = offset_of(bench, "beta")
  expect found.mean.abs() < found.uncertainty()
  expect is_settled_at(offset_of(bench, "gamma"), 0.0, 0.05)
}

test "in noisy labs, the truth is within two standard deviations about 95 times in 100" {
  var within = 0
  for seed in 0..5000 {
    var bench = Bench { ..Bench(), scatter: 0.3, rng: random.new(u64(seed)) }
    for ball in 1..=4 { bench.ball(ball).wear_rate = 0.03 * bench.rng.normal() }
    for day in 0..20 {
      bench.now += 24h
      for station in bench.biases.keys() { bench.knock(station, 0.1 * bench.rng.normal()) }
      bench.pass_round(
        day % 4 + 1,
        if day % 2 == 0 { ["alpha", "beta"] } else { ["beta", "gamma"] },
      )
    }

    found = offset_of(bench, "gamma")
    miss = found.mean - (bench.bias("alpha") - bench.bias("gamma"))
    if miss.abs() < 2.0 * found.variance.sqrt() { within += 1 }
  }

  expect 4725 <= within <= 4825
}

type Few = Int where 1 <= it <= 3
data Wild { station: Few, ball: Few, firmness: Firmness, skipped: u16, hours_later: i16 }

test "no readings or figures can make the fit blow up" (drawn: List<Wild>, policy: Policy) {
  var readings = List<Reading>(), taken_at = Moment.epoch(), compression = 0
  for id, Wild { station, ball, firmness, skipped, hours_later } in drawn {
    taken_at += 1h * hours_later
    compression += 1 + Int(skipped)
    readings.push(Reading { id, station: "{station}", ball, compression, firmness, taken_at })
  }

  fit = Fit("1", ["1", "2", "3"], [1, 2, 3], readings, policy, taken_at)
  for found in [fit.offset("2"), fit.firmness(3), fit.wear_rate(2)] {
    expect found.mean.abs() < 1e12 and found.variance < 1e24
  }
}

test "nor can a long run of wild readings, though a saved fit never starts afresh" {
  policy = Policy {
    repeatability: 0.01,
    daily_drift: each(0.01, 1000),
    typical_wear: each(0.01, 1000),
  }

  var bench = Bench()
  for _ in 0..40_000 {
    station = ["alpha", "beta", "gamma"][bench.rng.below(3)]
    bench.biases[station] = F64(bench.rng.below(800))
    bench.pass_round(1 + bench.rng.below(2), ["alpha", "beta", "gamma", "alpha", "beta", "gamma"])
    bench.now += 2h
  }

  for _ in 0..3 { bench.pass_round(1, ["alpha", "beta"]) }
  fit = Fit("alpha", bench.biases.keys(), bench.balls.keys(), bench.readings, policy, bench.now)
  found = fit.offset("beta")
  expect found.mean.abs() < 1000.0 and found.variance < 1e6

  // If wear can explain anything, it explains the knocks too.
  if policy.typical_wear < 1 {
    expect is_settled_at(found, bench.bias("alpha") - bench.bias("beta"), 0.05)
  }
}
