// Separates the drift of stations from the wear of balls.
//
// A reading is the ball's firmness, plus the station's bias, plus some scatter. A bias wanders with
// time, and is the same for every ball. A firmness changes with each compression, at that ball's
// own rate, and is the same at every station. The fit goes through the readings in order, and keeps
// an estimate of every bias, firmness and rate.
//
// The master drifts like any other station. Only the differences between biases can be known, so
// the answers are measured from the master's.
part blame

import server/store
import ./gaussian { Estimate, Gaussian }
import ./policy { Policy }
import ./reading { Reading }

// A reading that's this many standard deviations from what was expected isn't put down to scatter.
const surprising = 3.0

// The variance of something that could be anywhere on the scale.
const unknown = 1e6

// `expected_variance` is how unsure the fit was of this reading before it came. `run_variance` is
// the most that it was of any, since another station last had the ball.
data LastReading { station: Text, compression: Int, expected_variance: F64, run_variance: F64 }

// `firmness` and `wear_rate` are positions in the fit's Gaussian.
data TrackedBall {
  firmness: Int,
  wear_rate: Int,
  last: LastReading? = none,
  readers: Map<Text, Trust> = Map(),  // since the last surprise, each as it was at the time
}

// `bias` is a position in the fit's Gaussian.
data TrackedStation {
  bias: Int,
  usual_offset: F64 = 0.0,  // what it had before it came into doubt
  trust: Trust = :trusted,
  run_variance: F64 = unknown,  // as of its latest reading of any ball, unless that was a surprise
}

// What the master would make of a ball, as that was known just after this reading of it.
pub data Sighting { reading: Reading, firmness: Estimate }

// A reading gives a sighting unless it leaves its ball too uncertain to judge a station by, as a
// surprise does, or one by a station that's in doubt. Each ball's are in order.
pub type Fit {
  pub readonly master: Text,
  pub readonly policy: Policy,
  known: Gaussian,
  stations: Map<Text, TrackedStation>,
  balls: Map<Int, TrackedBall>,
  time: Moment,
  pub readonly last_surprise: Int = 0,  // the id of the latest reading that was one
  pub readonly sightings: Map<Int, List<Sighting>>,
}

pub Fit is store.Row

// Returns what's known at `now`. The readings are in the order that they were made, and are all by
// these stations and of these balls.
pub fn Fit.new(
  master: Str,
  stations: [Text],
  balls: [Int],
  readings: [Reading],
  policy: Policy,
  now: Moment,
) -> Fit {
  blank = Fit {
    master,
    policy,
    known: Gaussian([]),
    stations: Map(),
    balls: Map(),
    time: readings.first()?.taken_at else now,
    sightings: Map(),
  }

  blank.continued(master, stations, balls, readings, policy, now)
}

// The same, for readings that come after this fit's. The lab may have changed since.
pub fn Fit.continued(
  take self,
  master: Str,
  stations: [Text],
  balls: [Int],
  readings: [Reading],
  policy: Policy,
  now: Moment,
) -> Fit {
  var fit = self
  fit.policy = policy
  fit.track(stations, balls)
  if master != fit.master { fit.change_master(master) }
  if fit.time > now { fit.time = readings.first()?.taken_at else now }  // The clock was set back.
  for reading in readings { fit.add(reading) }
  fit.drift_until(now)
  fit
}

// Follows just these stations and balls from here on.
fn Fit.track(edit self, names: [Text], numbers: [Int]) {
  anywhere = Estimate { mean: 0.0, variance: unknown }
  any_rate = Estimate { mean: 0.0, variance: F64(@policy.typical_wear).powi(2) }
  var kept = List<Int>(), stations = Map<Text, TrackedStation>(), balls = Map<Int, TrackedBall>()
  for name in names {
    station = @stations.swap_remove(name) else TrackedStation { bias: @known.push(anywhere) }
    stations[name] = TrackedStation { ..station, bias: kept.size }
    kept.push(station.bias)
  }

  var sightings = Map<Int, List<Sighting>>()
  for number in numbers {
    ball = @balls.swap_remove(number)
      else TrackedBall { firmness: @known.push(anywhere), wear_rate: @known.push(any_rate) }
    balls[number] = TrackedBall { ..ball, firmness: kept.size, wear_rate: kept.size + 1 }
    kept.extend([ball.firmness, ball.wear_rate])
    seen = @sightings.swap_remove(number) else []
    sightings[number] = seen.filter(sighting => @is_sure(sighting.firmness))
  }

  (@known, @stations, @balls, @sightings) = (@known.select(kept), stations, balls, sightings)
}

// The sightings were on the former master's scale, so only the new one's own are still of use.
fn Fit.change_master(edit self, master: Str) {
  @master = master
  @station(master).trust = :trusted
  origin = @station(master).usual_offset
  for _, edit station in @stations { station.usual_offset -= origin }
  @sightings = Map.of_pairs(@sightings.map((ball, seen) => {
    own = seen.filter(sighting => sighting.reading.station == master)
    (ball, own.map(sighting => @as_read(sighting.reading)))
  }))
}

// Keeps just each station's latest sighting of each ball, so that the fit's size is bounded.
pub fn Fit.thin_sightings(edit self) {
  for _, edit seen in @sightings {
    latest = Map.of(seen, sighting => (sighting.reading.station, sighting.reading.id))
    seen.retain(sighting => latest.get(sighting.reading.station) == sighting.reading.id)
  }
}

fn Fit.station(self, name: Str) -> edit TrackedStation {
  @stations.get(name) else panic("the fit was given every station")
}

fn Fit.bias_of(self, station: Str) -> Int { @station(station).bias }

fn Fit.tracked(self, ball: Int) -> edit TrackedBall {
  @balls.get(ball) else panic("the fit was given every ball")
}

fn Fit.scatter(self) -> F64 { F64(@policy.repeatability).powi(2) }

fn Fit.drift_until(edit self, time: Moment) {
  if time <= @time { return }  // The clock may have been set back.
  variance = F64(@policy.daily_drift).powi(2) * (time - @time).float_seconds() / 86_400.0
  for _, station in @stations { @known.loosen(station.bias, variance) }
  @time = time
}

// Wear isn't quite even, so the firmness also becomes a little less certain.
fn Fit.wear(edit self, ball: Int, compressions: Int) {
  TrackedBall { firmness, wear_rate, .. } = @tracked(ball)
  @known.add_multiple(firmness, F64(compressions), wear_rate)
  @known.loosen(firmness, F64(compressions) * F64(@policy.typical_wear).powi(2))
}

fn Fit.add(edit self, reading: Reading) {
  Reading { station, ball, compression, .. } = reading
  (bias, firmness, previous) = (@bias_of(station), @tracked(ball).firmness, @tracked(ball).last)
  @drift_until(reading.taken_at)
  if previous is some(last) { @wear(ball, compression - last.compression) }

  expected = @known.sum(bias, firmness)
  expected_variance = expected.variance + @scatter()
  miss = F64(reading.firmness) - expected.mean
  if is_surprise(miss, expected_variance) {
    // The station was knocked, the ball was damaged or the reading is a fluke. One reading can't
    // say which, so doubt all three. Whatever damaged this ball, such as heat, may have reached the
    // others, so doubt those too. Then only a fresh comparison can put the blame on the station.
    @last_surprise = reading.id
    @note_usual_offsets()
    @doubt(station, miss * miss)
    @doubt_balls(miss * miss)
    if previous is some(last) { @doubt_last(last, miss) }
    @known.observe_sum(bias, firmness, F64(reading.firmness), @scatter() + miss * miss)
  } else {
    before = @offsets_at_stake(expected_variance)
    @known.observe_sum(bias, firmness, F64(reading.firmness), @scatter())
    @tracked(ball).readers[station] = @station(station).trust
    @spare_bystanders(before)
    @clear_suspects(ball)
  }

  run = if previous is some(last) and last.station == station { last.run_variance } else { 0.0 }
  run_variance = max(run, expected_variance)
  @tracked(ball).last = LastReading { station, compression, expected_variance, run_variance }
  @station(station).run_variance = if @last_surprise == reading.id { unknown } else { run_variance }

  seen = @firmness(ball)
  if @is_sure(seen) {
    @sightings.get_or_insert(ball, []).push(Sighting { reading, firmness: seen })
  }
}

// Whether it's certain enough to judge a station by.
fn Fit.is_sure(self, estimate: Estimate) -> Bool { estimate.uncertainty() < F64(@policy.tolerance) }

// If the master is in doubt, so is each station by itself. Otherwise the first to be compared with
// the master would decide for all the rest, even if it had changed too.
fn Fit.doubt(edit self, name: Str, variance: F64) {
  if name == @master {
    for _, station in @stations { @known.loosen(station.bias, variance) }
  } else {
    @known.loosen(@bias_of(name), variance)
    @station(name).trust = :suspect
  }
}

// The fault may also be with the ball's last station, if it couldn't have shown at the time, or in
// that station's latest reading. One that only agreed with itself keeps its offset, but is a
// suspect.
fn Fit.doubt_last(edit self, last: LastReading, miss: F64) {
  if last.station != @master and is_surprise(miss, @station(last.station).run_variance) { return }
  if not is_surprise(miss, last.expected_variance) {
    @doubt(last.station, miss * miss)
  } else if last.station != @master and not is_surprise(miss, last.run_variance) {
    @station(last.station).trust = :suspect
  }
}

// The balls may have changed alike, as well as each by itself. Otherwise enough of them would
// outvote the station that met them first. One that nobody has measured is unknown in any case.
fn Fit.doubt_balls(edit self, variance: F64) {
  firmnesses = @balls.filter_map((_, ball) => ball.last.map(_ => ball.firmness))
  for firmness in firmnesses { @known.loosen(firmness, variance) }
  @known.loosen_together(firmnesses, variance)
  for _, edit ball in @balls { ball.readers.clear() }
}

fn is_surprise(miss: F64, variance: F64) -> Bool { miss.abs() > surprising * variance.sqrt() }

pub fn is_beyond_scatter(difference: Estimate) -> Bool {
  is_surprise(difference.mean, difference.variance)
}

// Returns the fit as it would be if these stations measured the ball now, and there were no
// surprises. Its variances don't depend on what they'd read.
pub fn Fit.after_visits(self, number: Int, stations: [Text]) -> Fit {
  var later = copy self
  ball = @tracked(number)
  for station in stations {
    bias = @bias_of(station)
    later.wear(number, 1)
    later.known.observe_sum(
      bias,
      ball.firmness,
      later.known.sum(bias, ball.firmness).mean,
      @scatter(),
    )
  }

  later
}

// What to add to the station's readings to get the master's.
pub fn Fit.offset(self, station: Str) -> Estimate {
  @known.difference(@bias_of(@master), @bias_of(station))
}

// What the master would make of the ball, as it was at its last reading.
pub fn Fit.firmness(self, ball: Int) -> Estimate {
  @known.sum(@bias_of(@master), @tracked(ball).firmness)
}

// How much each compression changes the ball's firmness.
pub fn Fit.wear_rate(self, ball: Int) -> Estimate { @known.single(@tracked(ball).wear_rate) }

// A reading taken at its word, which is on the master's scale only if it's the master's.
pub fn Fit.as_read(self, reading: Reading) -> Sighting {
  Sighting { reading, firmness: Estimate { mean: F64(reading.firmness), variance: @scatter() } }
}

// How much firmer a ball was at one sighting than at another, beyond what its wear accounts for.
// Either may be the earlier.
pub fn Fit.excess(self, sighting: Sighting, over: Sighting) -> Estimate {
  require sighting.reading.ball == over.reading.ball

  compressions = F64(sighting.reading.compression - over.reading.compression)
  rate = @wear_rate(over.reading.ball)
  wear_variance =
    compressions.powi(2) * rate.variance + compressions.abs() * F64(@policy.typical_wear).powi(2)
  Estimate {
    mean: sighting.firmness.mean - over.firmness.mean - compressions * rate.mean,
    variance: sighting.firmness.variance + over.firmness.variance + wear_variance,
  }
}
