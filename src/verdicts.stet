// Judges a station's readings one by one, with hindsight, against the master's value for each ball.
//
// The fit only says where a station stands now, so it forgets a fault that has been put right.
import ./ball { max_balls_in_service }
import ./ball_changes { BallChanges }
import ./fit { Fit, Sighting }
import ./gaussian { Estimate }
import ./reading { Points, Reading }
import ./state { State }
import ./survey { Survey }
import ./validity

// A whole set of balls may be replaced before a station is next judged. Going further back would
// make the work grow with the lab's history.
const most_fitted_alone = max_balls_in_service

// How many readings the fits of those balls reach on either side: each, and between them.
const most_reach = 64
const shared_reach = 200

// A station may make any number of readings between good checks. The first and last few are judged,
// and any among the lab's newest, which take in the largest check-in.
const judged_at_each_end = 200
const newest_judged = 4000

// A reading is `high` or `low` if it's beyond the tolerance, and no change in its ball explains it.
pub type Side = within | high | low | unclear

// A verdict is confirmed if the master has measured the ball since, and final if it had before too.
// Otherwise a later reading may change it. It's contradicted if either of the master's is beyond
// the tolerance from it.
pub data Verdict {
  reading: Int,
  ball: Int,
  side: Side,
  is_confirmed: Bool,
  is_final: Bool,
  is_contradicted: Bool,
  rests_on: Int? = none,  // the master's reading that decided it, if nothing bears that one out

  // What the master's readings make of it, if no more than one ball speaks against them.
  leaning: Side = :unclear,
}

spec fn are_of_past_readings(state: State, verdicts: [Verdict]) -> Bool {
  if validity.has_readings_by_id(state) {
    every verdict in verdicts { verdict.reading <= state.readings.size() }
  }
}

// Judges the station's readings that have these ids, and returns the verdicts in order.
pub fn judge(
  state: State,
  survey: Survey,
  station: Str,
  after: Int,
  through: Int,
) -> List<Verdict> {
  claim are_of_past_readings(state, result)

  changes = ball_changes.seen_by_others(state, survey.fit, station)
  own = readings_to_judge(state, station, after, through)
  latest_first = Set.of(own.map(reading => reading.ball).reversed()).keys()
  dropped = latest_first.filter(ball => not survey.balls.has(ball)).first_items(most_fitted_alone)
  var verdicts = List<Verdict>()
  for ball, readings in own.group_by(reading => reading.ball) {
    invariant are_of_past_readings(state, verdicts)

    if survey.balls.has(ball) {
      verdicts.append(judge_ball(state, survey, survey.fit, station, ball, readings, changes))
    } else if dropped.has(ball) {
      alone = survey.fit_alone(state, readings, min(most_reach, shared_reach / dropped.size))
      verdicts.append(judge_ball(state, survey, alone, station, ball, readings, changes))
    }
  }

  verdicts.sort_by_int(verdict => verdict.reading)
  borne_out(borne_out(verdicts.reversed()).reversed())
}

fn readings_to_judge(state: State, station: Str, after: Int, through: Int) -> List<Reading> {
  claim if validity.has_readings_by_id(state) {
    every reading in result { reading.id <= state.readings.size() }
  }

  own = state.readings.all_with_key(it => it.station, station).through(through)
  first = own.after(after).limit(judged_at_each_end).values()
  end_of_first = first.last()?.id else return []
  last = own.after(end_of_first).reversed().limit(judged_at_each_end).keys()
  start_of_last = min(last.last() else return first, state.readings.size() - newest_judged + 1)
  first + own.after(max(end_of_first, start_of_last - 1)).values()
}

// A reading that's odd for certain bears out those after it that lean the same way. Whatever speaks
// against those may be another station's fluke.
fn borne_out(verdicts: [Verdict]) -> List<Verdict> {
  claim every verdict in result { verdicts.any(it => it.reading == verdict.reading) }

  var decided = List<Verdict>(), run = Side.unclear
  for verdict in verdicts {
    side = if verdict.side is :unclear and verdict.leaning == run { run } else { verdict.side }
    if side is not :unclear and side != run {
      run = if verdict.is_final and side is :high | :low { side } else { :unclear }
    }

    decided.push(Verdict { ..verdict, side })
  }

  decided
}

// Judges some of the station's readings of one ball.
fn judge_ball(
  state: State,
  survey: Survey,
  fitted: Fit,
  station: Str,
  ball: Int,
  readings: [Reading],
  changes: BallChanges,
) -> List<Verdict> {
  claim every verdict in result { readings.any(reading => reading.id == verdict.reading) }

  sightings = fitted.sightings.get(ball) else panic("the fit was given this ball")
  seen = Seen {
    own: sightings.filter(sighting => sighting.reading.station == station),
    others: sightings.filter(sighting => sighting.reading.station != station),
  }

  readings.map(reading => {
    by_master = readings_around(state, fitted, fitted.master, reading)
    own = fitted.as_read(reading)
    side = match by_master {
      [earlier, later] => final_side(fitted, own, earlier, later)
      else => provisional_side(survey, fitted, own, by_master, seen, changes)
    }

    is_contradicted = contradicts(fitted, by_master, own)
    var verdict = Verdict {
      reading: reading.id,
      ball,
      side,
      is_confirmed: by_master.any(value => value.reading.id > reading.id),
      is_final: by_master.size == 2,
      is_contradicted,
    }

    // The master's first reading of a ball gives no sighting if it's a surprise, as it is after a
    // station that was out. So it's taken at its word, unless something speaks against it.
    if side is :unclear and verdict.is_confirmed and by_master is [first] {
      others = second_opinions(state, survey, fitted, own, first, seen)
      verdict.side = late_side(fitted, own, first, others, changes)
      verdict.leaning = leaning(fitted, own, first, others, changes)
      if others.is_empty() and not is_matched_by_own(state, fitted, reading, first) {
        verdict.rests_on = first.reading.id
      }
    }

    verdict
  })
}

pub fn judge_one(state: State, survey: Survey, id: Int) -> Verdict {
  reading = state.readings.get(id) else panic("a reading is never removed")
  judge(state, survey, reading.station, id - 1, id).first() else panic("a lone reading is judged")
}

// Whether the reading with this id is odd, or is at odds with one of the master's.
pub fn is_suspect(state: State, survey: Survey, id: Int) -> Bool {
  verdict = judge_one(state, survey, id)
  verdict.side is :high | :low or verdict.is_contradicted
}

fn contradicts(fitted: Fit, by_master: [Sighting], own: Sighting) -> Bool {
  by_master.any(value => {
    side_of(fitted.excess(own, value).mean, fitted.policy.tolerance) is not :within
  })
}

// The station's last reading of the same ball before this one, and its first since, if it has them.
fn readings_around(state: State, fitted: Fit, station: Str, reading: Reading) -> List<Sighting> {
  nearest = [
    state.reading_through(station, reading.ball, reading.id),
    state.reading_after(station, reading.ball, reading.id),
  ]

  nearest.filter_map(found => fitted.as_read(try found))
}

fn side_of(excess: F64, tolerance: Points, margin: F64 = 0.0) -> Side {
  beyond = F64(gaussian.rounded<Points>(excess).abs() - tolerance)
  if beyond <= 0.0 { return :within }
  if beyond <= margin { return :unclear }
  if excess > 0.0 { :high } else { :low }
}

// The ball may have changed at any time between the master's two readings, so either will do.
fn final_side(fitted: Fit, own: Sighting, earlier: Sighting, later: Sighting) -> Side {
  // The fit takes part of a station's slow drift for wear, so it's only believed if the master has
  // seen the ball change.
  has_changed = fit.is_beyond_scatter(Estimate {
    mean: later.firmness.mean - earlier.firmness.mean,
    variance: later.firmness.variance + earlier.firmness.variance,
  })

  sides = [earlier, later].map(value => {
    unworn = own.firmness.mean - value.firmness.mean
    excess = if has_changed { fitted.excess(own, value).mean } else { unworn }
    side_of(excess, fitted.policy.tolerance)
  })

  if sides.has(:within) { :within } else { unanimous(sides) }
}

fn unanimous(sides: [Side]) -> Side {
  if sides.all(side => side == sides[0]) { sides[0] } else { :unclear }
}

// One ball's sightings, at the station that's being judged and at the others.
data Seen { own: List<Sighting>, others: List<Sighting> }

// The others' last sighting before the reading with this id, and their first since.
fn Seen.others_around(self, id: Int) -> (Sighting?, Sighting?) {
  at = @others.partition_point(sighting => sighting.reading.id < id)
  (@others.get(at - 1), @others.get(at))
}

// The nearest sightings at other stations stand in for the readings that the master hasn't made.
fn provisional_side(
  survey: Survey,
  fitted: Fit,
  own: Sighting,
  by_master: [Sighting],
  seen: Seen,
  changes: BallChanges,
) -> Side {
  (id, tolerance) = (own.reading.id, fitted.policy.tolerance)
  (earlier, later) = seen.others_around(id)
  witness = (earlier else later) else return :unclear

  // The station's own sighting can't show that it was right, but may be the only one of a change.
  own_sighting = seen.own.get(seen.own.partition_point(sighting => sighting.reading.id < id))
  values = [earlier, later else own_sighting].filter_map(value => value)
    + by_master.filter(value => value.reading.id > witness.reading.id)
  side = unanimous(values.map(value => {
    side_of(fitted.excess(own, value).mean, tolerance, margin: value.firmness.uncertainty())
  }))

  // Two stations may be out alike, so only the master can clear a reading that its own contradicts.
  if side is :within and contradicts(fitted, by_master, own) { return :unclear }
  if side is :within and by_master.is_empty() {
    witnesses = [earlier, later].filter_map(value => value)
    if not witnesses.any(value => vouches(survey, value, own.reading.station)) { return :unclear }
  }

  if earlier is not none and later is not none { return side }
  one_sided(fitted, side, own, witness, changes)
}

// With a witness on one side only, the wear may be the station's own drift, and the ball may have
// changed along with the others. Returns `side` unless one of those puts it in doubt.
fn one_sided(
  fitted: Fit,
  side: Side,
  own: Sighting,
  witness: Sighting,
  changes: BallChanges,
) -> Side {
  (id, tolerance) = (own.reading.id, fitted.policy.tolerance)
  is_sure = match side {
    :within => side_of(own.firmness.mean - witness.firmness.mean, tolerance) is :within
    else => changes.count_between(min(id, witness.reading.id), max(id, witness.reading.id)) == 0
  }

  if is_sure { side } else { :unclear }
}

// Judges a reading by the master's `first` of that ball, which came later, if the `others` agree.
fn late_side(
  fitted: Fit,
  own: Sighting,
  first: Sighting,
  others: [Sighting],
  changes: BallChanges,
) -> Side {
  one_sided(fitted, side_by(fitted, own, [first] + others), own, first, changes)
}

// The same by the master's readings alone, unless more than one ball was seen to change meanwhile.
fn leaning(
  fitted: Fit,
  own: Sighting,
  first: Sighting,
  others: [Sighting],
  changes: BallChanges,
) -> Side {
  if changes.count_between(own.reading.id, first.reading.id) > 1 { return :unclear }
  side_by(fitted, own, [first] + others.filter(value => value.reading.station == fitted.master))
}

fn side_by(fitted: Fit, own: Sighting, values: [Sighting]) -> Side {
  unanimous(values.map(value => side_of(fitted.excess(own, value).mean, fitted.policy.tolerance)))
}

// What else gives the ball's value at the `own` reading, besides the master's `first`: the master's
// next reading, and the nearest sightings at stations that can vouch for this one.
fn second_opinions(
  state: State,
  survey: Survey,
  fitted: Fit,
  own: Sighting,
  first: Sighting,
  seen: Seen,
) -> List<Sighting> {
  (earlier, later) = seen.others_around(own.reading.id)
  var values = [earlier, later].filter_map(value => value)
  values.retain(value => {
    value.reading.station != fitted.master and vouches(survey, value, own.reading.station)
  })

  if state.reading_after(fitted.master, first.reading.ball, first.reading.id) is some(next) {
    values.push(fitted.as_read(next))
  }

  values
}

// Whether the station read the ball much as the master's `first`, either next to that reading or
// just before the one that's being judged.
fn is_matched_by_own(state: State, fitted: Fit, judged: Reading, first: Sighting) -> Bool {
  var nearest = readings_around(state, fitted, judged.station, first.reading)
  if state.reading_through(judged.station, judged.ball, judged.id - 1) is some(previous) {
    nearest.push(fitted.as_read(previous))
  }

  nearest.any(own => not contradicts(fitted, [first], own))
}

// A sighting that took a large offset to make is only as good as that offset, which may have come
// from the station that's being judged, or been overturned since.
fn vouches(survey: Survey, sighting: Sighting, station: Str) -> Bool {
  (witness, tolerance) = (sighting.reading.station, survey.policy.tolerance)
  offset = sighting.firmness.mean - F64(sighting.reading.firmness)
  side_of(offset, tolerance) is :within
    or survey.can_vouch(witness, station)
      and side_of(offset - survey.fit.offset(witness).mean, tolerance) is :within
}
