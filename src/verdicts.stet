// Judges a station's readings one by one, with hindsight, against the master's value for each ball.
//
// The fit only says where a station stands now, so it forgets a fault that has been put right.
import ./fit { Fit, Sighting }
import ./gaussian { Estimate }
import ./reading { Points, Reading }
import ./state { State }
import ./survey { Survey }
import ./validity

// A reading is `high` or `low` if it's beyond the tolerance, and no change in its ball explains it.
pub type Side = within | high | low | unclear

// A verdict is final if the master has measured the ball both before and since. Otherwise a later
// reading of the ball may change it.
pub data Verdict { reading: Int, ball: Int, side: Side, is_final: Bool }

spec fn are_of_past_readings(state: State, verdicts: [Verdict]) -> Bool {
  if validity.has_readings_by_id(state) {
    every verdict in verdicts { verdict.reading <= state.readings.size() }
  }
}

// Judges the station's readings that have these ids, and returns the verdicts in order.
pub fn judge(
  state: State,
  survey: Survey,
  station: Str,
  after: Int,
  through: Int,
) -> List<Verdict> {
  claim are_of_past_readings(state, result)

  steps = steps_seen_by_others(survey.fit, station)
  var verdicts = List<Verdict>()
  for ball, sightings in survey.fit.sightings {
    invariant are_of_past_readings(state, verdicts)

    of_pair = state.readings.all_with_key(it => it.ball_and_station, (ball, station))
    readings = of_pair.after(after).through(through).values()
    if readings.is_empty() { continue }
    seen = Seen {
      own: sightings.filter(sighting => sighting.reading.station == station),
      others: sightings.filter(sighting => sighting.reading.station != station),
    }

    for reading in readings {
      by_master = master_around(state, survey, reading)
      own = survey.fit.as_read(reading)
      side = match by_master {
        [earlier, later] => final_side(survey, own, earlier, later)
        else => provisional_side(survey, own, by_master, seen, steps)
      }

      verdicts.push(Verdict { reading: reading.id, ball, side, is_final: by_master.size == 2 })
    }
  }

  verdicts.sort_by_int(verdict => verdict.reading)
  verdicts
}

// Whether the reading with this id is odd, or is at odds with one of the master's.
pub fn is_suspect(state: State, survey: Survey, id: Int) -> Bool {
  reading = state.readings.get(id) else panic("a reading is never removed")
  judge(state, survey, reading.station, id - 1, id).any(verdict => {
    verdict.side is :high | :low
      or contradicts(survey, master_around(state, survey, reading), survey.fit.as_read(reading))
  })
}

fn contradicts(survey: Survey, by_master: [Sighting], own: Sighting) -> Bool {
  by_master.any(value => {
    side_of(survey.fit.excess(own, value).mean, survey.policy.tolerance) is not :within
  })
}

// The master's last reading of the same ball before this one, and its first since, if it has them.
fn master_around(state: State, survey: Survey, reading: Reading) -> List<Sighting> {
  nearest = [
    state.reading_through(survey.master, reading.ball, reading.id),
    state.reading_after(survey.master, reading.ball, reading.id),
  ]

  nearest.filter_map(found => survey.fit.as_read(try found))
}

fn side_of(excess: F64, tolerance: Points, margin: F64 = 0.0) -> Side {
  beyond = F64(gaussian.rounded<Points>(excess).abs() - tolerance)
  if beyond <= 0.0 { return :within }
  if beyond <= margin { return :unclear }
  if excess > 0.0 { :high } else { :low }
}

// The ball may have changed at any time between the master's two readings, so either will do.
fn final_side(survey: Survey, own: Sighting, earlier: Sighting, later: Sighting) -> Side {
  // The fit takes part of a station's slow drift for wear, so it's only believed if the master has
  // seen the ball change.
  has_changed = fit.is_real(Estimate {
    mean: later.firmness.mean - earlier.firmness.mean,
    variance: later.firmness.variance + earlier.firmness.variance,
  })

  sides = [earlier, later].map(value => {
    unworn = own.firmness.mean - value.firmness.mean
    excess = if has_changed { survey.fit.excess(own, value).mean } else { unworn }
    side_of(excess, survey.policy.tolerance)
  })

  if sides.has(:within) { :within } else { unanimous(sides) }
}

fn unanimous(sides: [Side]) -> Side {
  if sides.all(side => side == sides[0]) { sides[0] } else { :unclear }
}

// One ball's sightings, at the station that's being judged and at the others.
data Seen { own: List<Sighting>, others: List<Sighting> }

// The nearest sightings at other stations stand in for the readings that the master hasn't made.
fn provisional_side(
  survey: Survey,
  own: Sighting,
  by_master: [Sighting],
  seen: Seen,
  steps: [Step],
) -> Side {
  (id, tolerance) = (own.reading.id, survey.policy.tolerance)
  at = seen.others.partition_point(sighting => sighting.reading.id < id)
  (earlier, later) = (seen.others.get(at - 1), seen.others.get(at))
  witness = (earlier else later) else return :unclear

  // The station's own sighting can't show that it was right, but may be the only one of a change.
  own_sighting = seen.own.get(seen.own.partition_point(sighting => sighting.reading.id < id))
  values = [earlier, later else own_sighting].filter_map(value => value)
    + by_master.filter(value => value.reading.id > witness.reading.id)
  side = unanimous(values.map(value => {
    side_of(survey.fit.excess(own, value).mean, tolerance, margin: value.firmness.uncertainty())
  }))

  // Two stations may be out alike, so only the master can clear a reading that its own contradicts.
  if side is :within and contradicts(survey, by_master, own) { return :unclear }
  if earlier is not none and later is not none { return side }

  // With a witness on one side only, the wear may be the station's own drift, and the ball may have
  // changed along with the others.
  is_sure = match side {
    :within => side_of(own.firmness.mean - witness.firmness.mean, tolerance) is :within
    else => not shows_change(steps, min(id, witness.reading.id), max(id, witness.reading.id))
  }

  if is_sure { side } else { :unclear }
}

// Whether other stations have seen the balls change since this station's reading with this id.
pub fn balls_changed_since(survey: Survey, station: Str, id: Int) -> Bool {
  steps_seen_by_others(survey.fit, station).any(step => step.to > id and step.is_change)
}

// What became of a ball between one sighting and the next, whose readings have these ids.
data Step { from: Int, to: Int, is_change: Bool }

// They're in the order that they end.
fn steps_seen_by_others(fitted: Fit, station: Str) -> List<Step> {
  var steps = List<Step>()
  for _, sightings in fitted.sightings {
    var last: Int? = none
    for at, later in sightings {
      if later.reading.station == station { continue }
      if last is some(previous) {
        earlier = sightings[previous]
        is_change = fit.is_real(fitted.excess(later, earlier))
        steps.push(Step { from: earlier.reading.id, to: later.reading.id, is_change })
      }

      last = at
    }
  }

  steps.sort_by_int(step => step.to)
  steps
}

// Whether a ball may have changed between these readings. The first to be seen unchanged across
// the later one settles that none did.
fn shows_change(steps: [Step], from: Int, to: Int) -> Bool {
  for step in steps[steps.partition_point(step => step.to < from)..] {
    if step.from < to and (step.is_change or step.to > to) { return step.is_change }
  }

  false
}
