// What's known about some numbers that can't be observed directly: a mean for each, and how their
// errors go together. These are the steps of a Kalman filter.
import server/store

// `covariance` is a symmetric matrix, so only its lower triangle is stored, by rows.
pub type Gaussian { means: List<F64>, covariance: List<F64> }
pub Gaussian is store.Row

fn cell(i: Int, j: Int) -> Int {
  (row, column) = (max(i, j), min(i, j))
  row * (row + 1) / 2 + column
}

pub data Estimate { mean: F64, variance: F64 }

// Two standard deviations, so the truth is within this of the mean about 95 times in 100.
pub fn Estimate.uncertainty(self) -> F64 { 2.0 * @variance.sqrt() }

pub fn rounded<D: Decimal>(number: F64) -> D {
  D.from_float(number, :half_even) else panic("estimates stay finite")
}

// Starts from independent guesses.
pub fn Gaussian.new(guesses: [Estimate]) -> Gaussian {
  var known = Gaussian { means: [], covariance: [] }
  for guess in guesses { _ = known.push(guess) }
  known
}

// Adds a number that's independent of the rest, and returns its position.
pub fn Gaussian.push(edit self, guess: Estimate) -> Int {
  at = @means.size
  @means.push(guess.mean)
  @covariance.grow_by(at, 0.0)
  @covariance.push(guess.variance)
  at
}

// What's known of just the numbers at these positions, in this order.
pub fn Gaussian.select(self, positions: [Int]) -> Gaussian {
  var covariance = List<F64>()
  for row, i in positions {
    for j in positions[..row + 1] { covariance.push(@at(i, j)) }
  }

  Gaussian { means: positions.map(i => @means[i]), covariance }
}

fn Gaussian.at(self, i: Int, j: Int) -> F64 { @covariance[cell(i, j)] }

pub fn Gaussian.single(self, i: Int) -> Estimate { estimate(@means[i], @at(i, i)) }

pub fn Gaussian.sum(self, i: Int, j: Int) -> Estimate {
  estimate(@means[i] + @means[j], @at(i, i) + @at(j, j) + 2.0 * @at(i, j))
}

pub fn Gaussian.difference(self, i: Int, j: Int) -> Estimate {
  estimate(@means[i] - @means[j], @at(i, i) + @at(j, j) - 2.0 * @at(i, j))
}

// Rounding can take a variance that's nearly 0 just below it.
fn estimate(mean: F64, variance: F64) -> Estimate {
  Estimate { mean, variance: max(variance, 0.0) }
}

// Number i has changed by an unknown amount, which has this variance.
pub fn Gaussian.loosen(edit self, i: Int, variance: F64) { @covariance[cell(i, i)] += variance }

// These numbers have all changed by one unknown amount, which has this variance.
pub fn Gaussian.loosen_together(edit self, numbers: [Int], variance: F64) {
  for at, i in numbers {
    for j in numbers[..at + 1] { @covariance[cell(i, j)] += variance }
  }
}

// Some numbers have `risen`, and others have `fallen`, all by one amount.
pub fn Gaussian.shift(edit self, risen: [Int], fallen: [Int], amount: Estimate) {
  signed = risen.map(i => (i, 1.0)) + fallen.map(i => (i, -1.0))
  for at, (i, sign) in signed {
    @means[i] += sign * amount.mean
    for (j, other) in signed[..at + 1] { @covariance[cell(i, j)] += sign * other * amount.variance }
  }
}

// Number i has grown by `times` as much as number j.
pub fn Gaussian.add_multiple(edit self, i: Int, times: F64, j: Int) {
  require i != j

  variance = @at(i, i) + 2.0 * times * @at(i, j) + times * times * @at(j, j)
  @means[i] += times * @means[j]
  for k in 0..@means.size {
    if k != i { @covariance[cell(i, k)] += times * @at(j, k) }
  }

  @covariance[cell(i, i)] = variance
}

// The sum of numbers i and j was measured, with an error that has the variance `noise`.
pub fn Gaussian.observe_sum(edit self, i: Int, j: Int, measured: F64, noise: F64) {
  expected = @sum(i, j)
  spread = (expected.variance + noise).sqrt()
  gains = List.filled_by(@means.size, k => (@at(i, k) + @at(j, k)) / spread)
  for row, gain in gains {
    @means[row] += gain * (measured - expected.mean) / spread
    subtract_multiple(edit @covariance[cell(row, 0)..cell(row + 1, 0)], gain, gains[..row + 1])
  }
}

fn subtract_multiple(edit row: [F64], times: F64, other: [F64]) {
  require row.size == other.size

  for k in 0..row.size { row[k] -= times * other[k] }
}
