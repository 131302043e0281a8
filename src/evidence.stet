// Judges each of a station's readings of one ball, by what else is known of that ball.
import ./ball_changes { BallChanges }
import ./fit { Fit, Sighting, is_beyond_scatter }
import ./gaussian { Estimate }
import ./reading { Points, Reading }
import ./state { State }
import ./survey { Survey }
import ./verdict { FirstReading, Grounds, Side, Verdict }

pub type Evidence {
  state: read State,
  survey: read Survey,
  fitted: read Fit,  // the survey's, unless that leaves the ball out
  changes: read BallChanges,
  own_sightings: List<Sighting>,
  other_sightings: List<Sighting>,
}

pub fn Evidence.new(
  state: State,
  survey: Survey,
  fitted: Fit,
  changes: BallChanges,
  station: Str,
  ball: Int,
) -> Evidence {
  sightings = fitted.sightings.get(ball) else panic("the fit was given this ball")
  Evidence {
    state,
    survey,
    fitted,
    changes,
    own_sightings: sightings.filter(sighting => sighting.reading.station == station),
    other_sightings: sightings.filter(sighting => sighting.reading.station != station),
  }
}

pub fn Evidence.judge(self, readings: [Reading]) -> List<Verdict> {
  claim every verdict in result { readings.any(reading => reading.id == verdict.reading) }

  readings.map(reading => {
    own = @fitted.as_read(reading)
    by_master = @readings_around(@fitted.master, reading)
    (side, grounds) = @decide(own, by_master)
    is_contradicted = @contradicts(by_master, own)
    Verdict { reading: reading.id, ball: reading.ball, side, grounds, is_contradicted }
  })
}

fn Evidence.decide(self, own: Sighting, by_master: [Sighting]) -> (Side, Grounds) {
  match by_master {
    [earlier, later] => (@side_between(own, earlier, later), :bracketed)
    [first] if first.reading.id > own.reading.id => {
      side = @side_by_witnesses(own, by_master)
      if side is :unclear { @by_first_reading(own, first) } else { (side, :witnessed) }
    }

    else => (@side_by_witnesses(own, by_master), :provisional)
  }
}

// The ball may have changed at any time between the master's two readings, so either will do.
fn Evidence.side_between(self, own: Sighting, earlier: Sighting, later: Sighting) -> Side {
  // The fit takes part of a station's slow drift for wear, so it's only believed if the master has
  // seen the ball change.
  has_changed = is_beyond_scatter(Estimate {
    mean: later.firmness.mean - earlier.firmness.mean,
    variance: later.firmness.variance + earlier.firmness.variance,
  })

  sides = [earlier, later].map(value => {
    unworn = own.firmness.mean - value.firmness.mean
    @side_of(if has_changed { @fitted.excess(own, value).mean } else { unworn })
  })

  if sides.has(:within) { :within } else { unanimous(sides) }
}

// The nearest sightings at other stations stand in for the readings that the master hasn't made.
fn Evidence.side_by_witnesses(self, own: Sighting, by_master: [Sighting]) -> Side {
  id = own.reading.id
  (earlier, later) = @others_around(id)
  witness = (earlier else later) else return :unclear

  // The station's own sighting can't show that it was right, but may be the only one of a change.
  own_sighting = @own_sightings.get(@own_sightings.partition_point(it => it.reading.id < id))
  values = [earlier, later else own_sighting].filter_map(value => value)
    + by_master.filter(value => value.reading.id > witness.reading.id)
  side = unanimous(values.map(value => {
    @side_of(@fitted.excess(own, value).mean, margin: value.firmness.uncertainty())
  }))

  // Two stations may be out alike, so only the master can clear a reading that its own contradicts.
  if side is :within and @contradicts(by_master, own) { return :unclear }
  if side is :within and by_master.is_empty() {
    witnesses = [earlier, later].filter_map(value => value)
    if not witnesses.any(value => @vouches(value, own.reading.station)) { return :unclear }
  }

  if earlier is not none and later is not none { return side }
  if @holds_by_one_witness(side, own, witness) { side } else { :unclear }
}

// The master's `first` reading of a ball gives no sighting if it's a surprise, as it is after a
// station that was out. So it's taken at its word, unless something speaks against it.
fn Evidence.by_first_reading(self, own: Sighting, first: Sighting) -> (Side, Grounds) {
  opinions = @second_opinions(own, first)
  agreed = @side_by(own, [first] + opinions)
  side = if @holds_by_one_witness(agreed, own, first) { agreed } else { Side.unclear }
  is_alone = opinions.is_empty() and not @is_matched_by_own(own.reading, first)
  leaning = @leaning(own, first, opinions)
  (side, :first_reading(FirstReading { id: first.reading.id, is_alone, leaning }))
}

// With a witness before the reading or after it, but not both, the wear may be the station's own
// drift, and the ball may have changed along with the others. Either puts the side in doubt.
fn Evidence.holds_by_one_witness(self, side: Side, own: Sighting, witness: Sighting) -> Bool {
  if side is :within {
    return @side_of(own.firmness.mean - witness.firmness.mean) is :within
  }

  (one, other) = (own.reading.id, witness.reading.id)
  @changes.count_between(min(one, other), max(one, other)) == 0
}

// One ball that seems to have changed meanwhile may be another station's fluke, but two aren't.
fn Evidence.leaning(self, own: Sighting, first: Sighting, opinions: [Sighting]) -> Side {
  if @changes.count_between(own.reading.id, first.reading.id) > 1 { return :unclear }
  @side_by(own, [first] + opinions.filter(value => value.reading.station == @fitted.master))
}

// What else gives the ball's value at the `own` reading, besides the master's `first`: the master's
// next reading, and the nearest sightings at stations that can vouch for this one.
fn Evidence.second_opinions(self, own: Sighting, first: Sighting) -> List<Sighting> {
  (earlier, later) = @others_around(own.reading.id)
  var values = [earlier, later].filter_map(value => value)
  values.retain(value => {
    value.reading.station != @fitted.master and @vouches(value, own.reading.station)
  })

  if @state.reading_after(@fitted.master, first.reading.ball, first.reading.id) is some(next) {
    values.push(@fitted.as_read(next))
  }

  values
}

// Whether the station read the ball much as the master's `first`, either next to that reading or
// just before the one that's being judged.
fn Evidence.is_matched_by_own(self, judged: Reading, first: Sighting) -> Bool {
  var nearest = @readings_around(judged.station, first.reading)
  if @state.reading_through(judged.station, judged.ball, judged.id - 1) is some(previous) {
    nearest.push(@fitted.as_read(previous))
  }

  nearest.any(own => not @contradicts([first], own))
}

// A sighting that took a large offset to make is only as good as that offset, which may have come
// from the station that's being judged, or been overturned since.
fn Evidence.vouches(self, sighting: Sighting, station: Str) -> Bool {
  witness = sighting.reading.station
  offset = sighting.firmness.mean - F64(sighting.reading.firmness)
  @side_of(offset) is :within
    or @survey.can_vouch(witness, station)
      and @side_of(offset - @survey.fit.offset(witness).mean) is :within
}

// The station's last reading of the same ball before this one, and its first since, if it has them.
fn Evidence.readings_around(self, station: Str, reading: Reading) -> List<Sighting> {
  nearest = [
    @state.reading_through(station, reading.ball, reading.id),
    @state.reading_after(station, reading.ball, reading.id),
  ]

  nearest.filter_map(found => @fitted.as_read(try found))
}

// The other stations' last sighting before the reading with this id, and their first since.
fn Evidence.others_around(self, id: Int) -> (Sighting?, Sighting?) {
  at = @other_sightings.partition_point(sighting => sighting.reading.id < id)
  (@other_sightings.get(at - 1), @other_sightings.get(at))
}

fn Evidence.contradicts(self, by_master: [Sighting], own: Sighting) -> Bool {
  by_master.any(value => @side_of(@fitted.excess(own, value).mean) is not :within)
}

fn Evidence.side_by(self, own: Sighting, values: [Sighting]) -> Side {
  unanimous(values.map(value => @side_of(@fitted.excess(own, value).mean)))
}

// An excess that's beyond the tolerance by no more than the `margin` is unclear.
fn Evidence.side_of(self, excess: F64, margin: F64 = 0.0) -> Side {
  beyond = F64(gaussian.rounded<Points>(excess).abs() - @survey.policy.tolerance)
  if beyond <= 0.0 { return :within }
  if beyond <= margin { return :unclear }
  if excess > 0.0 { :high } else { :low }
}

fn unanimous(sides: [Side]) -> Side {
  if sides.all(side => side == sides[0]) { sides[0] } else { :unclear }
}
