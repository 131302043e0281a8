fn is_near(found: Estimate, mean: F64, variance: F64) -> Bool {
  (found.mean - mean).abs() < 1e-9 and (found.variance - variance).abs() < 1e-9
}

fn pair() -> Gaussian {
  Gaussian([Estimate { mean: 10.0, variance: 1.0 }, Estimate { mean: 20.0, variance: 2.0 }])
}

// The figures in these tests were worked out by hand.
test "a surprise in a sum is shared out by how unsure each part was" {
  var known = pair()
  known.observe_sum(0, 1, 34.0, 1.0)
  expect is_near(known.single(0), 11.0, 0.75)
  expect is_near(known.single(1), 22.0, 1.0)
  expect is_near(known.sum(0, 1), 33.0, 0.75)
  expect is_near(known.difference(0, 1), -11.0, 2.75)
}

test "a number takes on the doubt of what's added to it" {
  var known = pair()
  known.add_multiple(0, 3.0, 1)
  known.loosen(0, 0.5)
  expect is_near(known.single(0), 70.0, 19.5)
  expect is_near(known.difference(0, 1), 50.0, 9.5)
}
