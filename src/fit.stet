// Separates the drift of stations from the wear of balls.
//
// A reading is the ball's firmness, plus the station's bias, plus some scatter. A bias wanders with
// time, and is the same for every ball. A firmness changes with each compression, at that ball's
// own rate, and is the same at every station. The fit goes through the readings in order, and keeps
// an estimate of every bias, firmness and rate.
//
// The master drifts like any other station. Only the differences between biases can be known, so
// the answers are measured from the master's.
import ./gaussian { Estimate, Gaussian }
import ./policy { Policy }
import ./reading { Reading }

// A reading that's this many standard deviations from what was expected isn't put down to scatter.
const surprising = 3.0

// The variance of something that could be anywhere on the scale.
const unknown = 1e6

// `expected_variance` is how unsure the fit was of this reading before it came.
data LastReading { station: Text, compression: Int, expected_variance: F64 }

// `firmness` and `wear_rate` are positions in the fit's Gaussian.
data TrackedBall { firmness: Int, wear_rate: Int, last: LastReading? = none }

// What the master would make of a ball, as that was known just after this reading of it.
pub data Sighting { reading: Reading, firmness: Estimate }

// A reading gives a sighting unless it leaves its ball too uncertain to judge a station by, as a
// surprise does, or one by a station that's in doubt. Each ball's are in order.
pub type Fit {
  pub readonly master: Text,
  pub readonly policy: Policy,
  known: Gaussian,
  biases: Map<Text, Int>,  // each station's position in `known`
  balls: Map<Int, TrackedBall>,
  time: Moment,
  pub readonly last_surprise: Int = 0,  // the id of the latest reading that was one
  pub readonly sightings: Map<Int, List<Sighting>>,
}

// Returns what's known at `now`. The readings are in the order that they were made, and are all by
// these stations and of these balls.
pub fn Fit.new(
  master: Str,
  stations: [Text],
  balls: [Int],
  readings: [Reading],
  policy: Policy,
  now: Moment,
) -> Fit {
  var guesses = List<Estimate>(), biases = Map<Text, Int>(), tracked = Map<Int, TrackedBall>()
  for station in stations {
    biases[station] = guesses.size
    guesses.push(Estimate { mean: 0.0, variance: unknown })
  }

  for ball in balls {
    tracked[ball] = TrackedBall { firmness: guesses.size, wear_rate: guesses.size + 1 }
    guesses.push(Estimate { mean: 0.0, variance: unknown })
    guesses.push(Estimate { mean: 0.0, variance: F64(policy.typical_wear).powi(2) })
  }

  time = readings.first()?.taken_at else now
  sightings = Map.of(balls, ball => (ball, List<Sighting>()))
  known = Gaussian(guesses)
  var fit = Fit { master, policy, known, biases, balls: tracked, time, sightings }
  for reading in readings { fit.add(reading) }
  fit.drift_until(now)
  fit
}

fn Fit.bias_of(self, station: Str) -> Int {
  @biases.get(station) else panic("the fit was given every station")
}

fn Fit.tracked(self, ball: Int) -> TrackedBall {
  @balls.get(ball) else panic("the fit was given every ball")
}

fn Fit.scatter(self) -> F64 { F64(@policy.repeatability).powi(2) }

fn Fit.drift_until(edit self, time: Moment) {
  if time <= @time { return }  // The clock may have been set back.
  variance = F64(@policy.daily_drift).powi(2) * (time - @time).float_seconds() / 86_400.0
  for bias in @biases.values() { @known.loosen(bias, variance) }
  @time = time
}

// Wear isn't quite even, so the firmness also becomes a little less certain.
fn Fit.wear(edit self, ball: TrackedBall, compressions: Int) {
  @known.add_multiple(ball.firmness, F64(compressions), ball.wear_rate)
  @known.loosen(ball.firmness, F64(compressions) * F64(@policy.typical_wear).powi(2))
}

fn Fit.add(edit self, reading: Reading) {
  Reading { station, compression, .. } = reading
  (bias, ball) = (@bias_of(station), @tracked(reading.ball))
  @drift_until(reading.taken_at)
  if ball.last is some(last) { @wear(ball, compression - last.compression) }

  expected = @known.sum(bias, ball.firmness)
  expected_variance = expected.variance + @scatter()
  miss = F64(reading.firmness) - expected.mean
  var noise = @scatter()
  if is_surprise(miss, expected_variance) {
    // The station was knocked, the ball was damaged or the reading is a fluke. One reading can't
    // say which, so doubt all three. Whatever damaged this ball, such as heat, may have reached the
    // others, so doubt those too. Then only a fresh comparison can put the blame on the station.
    @last_surprise = reading.id
    @doubt(station, miss * miss)
    @doubt_balls(miss * miss)
    noise += miss * miss

    // The fault may also be with the ball's last station, if it couldn't have shown at the time.
    if ball.last is some(last) and not is_surprise(miss, last.expected_variance) {
      @doubt(last.station, miss * miss)
    }
  }

  @known.observe_sum(bias, ball.firmness, F64(reading.firmness), noise)
  @balls[reading.ball] = TrackedBall {
    ..ball,
    last: LastReading { station, compression, expected_variance },
  }

  firmness = @firmness(reading.ball)
  if firmness.uncertainty() < F64(@policy.tolerance) {
    @sightings.get_or_insert(reading.ball, []).push(Sighting { reading, firmness })
  }
}

// If the master is in doubt, so is each station by itself. Otherwise the first to be compared with
// the master would decide for all the rest, even if it had changed too.
fn Fit.doubt(edit self, station: Str, variance: F64) {
  doubted = if station == @master { @biases.values() } else { [@bias_of(station)] }
  for bias in doubted { @known.loosen(bias, variance) }
}

// The balls may have changed alike, as well as each by itself. Otherwise enough of them would
// outvote the station that met them first.
fn Fit.doubt_balls(edit self, variance: F64) {
  firmnesses = @balls.values().map(ball => ball.firmness)
  for firmness in firmnesses { @known.loosen(firmness, variance) }
  @known.loosen_together(firmnesses, variance)
}

fn is_surprise(miss: F64, variance: F64) -> Bool { miss.abs() > surprising * variance.sqrt() }

// Whether a difference is too large to put down to scatter.
pub fn is_real(difference: Estimate) -> Bool { is_surprise(difference.mean, difference.variance) }

// Returns the fit as it would be if these stations measured the ball now, and there were no
// surprises. Its variances don't depend on what they'd read.
pub fn Fit.after_visits(self, number: Int, stations: [Text]) -> Fit {
  var later = copy self
  ball = @tracked(number)
  for station in stations {
    bias = @bias_of(station)
    later.wear(ball, 1)
    later.known.observe_sum(
      bias,
      ball.firmness,
      later.known.sum(bias, ball.firmness).mean,
      @scatter(),
    )
  }

  later
}

// What to add to the station's readings to get the master's.
pub fn Fit.offset(self, station: Str) -> Estimate {
  @known.difference(@bias_of(@master), @bias_of(station))
}

// What the master would make of the ball, as it was at its last reading.
pub fn Fit.firmness(self, ball: Int) -> Estimate {
  @known.sum(@bias_of(@master), @tracked(ball).firmness)
}

// How much each compression changes the ball's firmness.
pub fn Fit.wear_rate(self, ball: Int) -> Estimate { @known.single(@tracked(ball).wear_rate) }

// A reading taken at its word, which is on the master's scale only if it's the master's.
pub fn Fit.as_read(self, reading: Reading) -> Sighting {
  Sighting { reading, firmness: Estimate { mean: F64(reading.firmness), variance: @scatter() } }
}

// How much firmer a ball was at one sighting than at another, beyond what its wear accounts for.
// Either may be the earlier.
pub fn Fit.excess(self, sighting: Sighting, over: Sighting) -> Estimate {
  require sighting.reading.ball == over.reading.ball

  compressions = F64(sighting.reading.compression - over.reading.compression)
  rate = @wear_rate(over.reading.ball)
  wear_variance =
    compressions.powi(2) * rate.variance + compressions.abs() * F64(@policy.typical_wear).powi(2)
  Estimate {
    mean: sighting.firmness.mean - over.firmness.mean - compressions * rate.mean,
    variance: sighting.firmness.variance + over.firmness.variance + wear_variance,
  }
}
