import ./chain { Comparison }
import ./reading { Reading }

const monday = Moment.epoch()

// Beta's correction, from a comparison with the master just now.
fn issued(offset: F64, deviation: F64) -> Correction {
  near = Reading {
    id: 1,
    station: "alpha",
    ball: 1,
    compression: 1,
    firmness: 90,
    taken_at: monday,
  }

  chain = Chain { links: [Comparison { near, far: Reading { ..near, id: 2, station: "beta" } }] }
  estimate = Estimate { mean: offset, variance: deviation * deviation }
  Correction("beta", "alpha", chain, estimate, Policy {}, monday)
}

test "a station agrees up to the tolerance, on either side" {
  sign = each(1.0, -1.0)
  expect issued(sign * 2.0, 0.3).standing(monday) == :in_agreement
  expect issued(sign * 2.01, 0.3).standing(monday) == :out_of_agreement
}

test "an uncertain station is doubtful, unless it's clearly out" {
  expect issued(0.0, 0.49).standing(monday) == :in_agreement
  expect issued(0.0, 0.5).standing(monday) == :doubtful
  expect issued(3.0, 0.5).standing(monday) == :doubtful
  expect issued(3.01, 0.5).standing(monday) == :out_of_agreement
}

test "with time a correction becomes doubtful, and then lapses" {
  // Its variance grows from 0.16 by 0.02 a day, so it reaches 0.25 after four and a half days.
  correction = issued(1.0, 0.4)
  expect correction.standing(monday + 107h) == :in_agreement
  expect correction.standing(monday + 108h) == :doubtful
  expect correction.standing(monday + 168h) == :unlinked
  expect correction.lapses_at() == monday + 168h
}

test "the master always agrees with itself" {
  exact = Estimate { mean: 0.0, variance: 0.0 }
  correction = Correction("alpha", "alpha", Chain {}, exact, Policy {}, monday)
  expect correction.standing(monday + 100_000h) == :in_agreement and correction.offset == 0
}

test "setting the clock back doesn't settle a doubt" {
  later = monday + 1h
  correction = Correction { ..issued(0.0, 3.0), issued_at: later, doubtful_from: later }
  expect correction.standing(monday) == :doubtful
}
