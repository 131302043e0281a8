// Works out how far back a station's marks reach, which depends on whether it or the master moved.
import ./fit
import ./gaussian { Estimate }
import ./reading { Reading }
import ./state { State }
import ./survey { Survey }
import ./validity

// A station agreed at its reading `good_check`, and was out by the lab's reading `out_by`.
pub data Fault { station: Str, good_check: Int, out_by: Int, reads_high: Bool }

spec fn is_past(state: State, reading: Int) -> Bool {
  if validity.has_readings_by_id(state) { reading <= state.readings.size() }
}

// Returns the id of the last reading that's known to come before the fault. If the master's move
// put the station out, that's the master's last before the move, since the station's own checks
// couldn't have shown it. If both moved, it's the earlier of the two.
pub fn last_reading_before(state: State, survey: Survey, fault: Fault) -> Int {
  claim if is_past(state, fault.good_check) { is_past(state, result) }

  move = master_move(state, survey, fault) else return fault.good_check
  if is_steady(state, survey, fault) { return move.after }
  is_enough_alone = move.distance > F64(survey.policy.tolerance)
  if is_enough_alone { min(move.after, fault.good_check) } else { fault.good_check }
}

// `after` is the id of a reading, and `distance` is in points.
data Move { after: Int, distance: F64 }

// The master's readings of one ball, from when the station agreed with it and from when it was out.
data Remeasured { baseline: Reading, latest: Reading }

// Returns none unless the master's own readings have moved away from the station.
fn master_move(state: State, survey: Survey, fault: Fault) -> Move? {
  claim if is_past(state, fault.good_check) and result is some(move) { is_past(state, move.after) }

  if fault.good_check <= state.master_since { return none }
  anchor = max(anchor_of(state, survey, fault.good_check), state.master_since)
  balls = survey.balls.filter_map(ball => remeasured(state, survey, fault, ball, anchor))
  newest = try balls.max_by(ball => ball.latest.id)
  whole = retreat(survey, fault, newest.baseline, newest.latest)
  if not is_retreat(whole) { return none }

  var after = anchor, moved_readings = 0
  for Remeasured { baseline, latest } in balls {
    last = state.reading_after(survey.master, latest.ball, latest.id)?.id else latest.id
    of_pair = state.readings.all_with_key(it => it.ball_and_station, (latest.ball, survey.master))
    for row in of_pair.through(last).reversed() {
      so_far = retreat(survey, fault, baseline, row.value())
      if is_retreat(so_far) or so_far.mean > whole.mean / 2.0 {
        moved_readings += 1
      } else if row.key() <= latest.id and not fit.is_real(so_far) {
        // A reading that went the other way, as of a damaged ball, doesn't date the move.
        after = max(after, row.key())
        break
      }
    }
  }

  // As at any station, a lone reading may be a fluke.
  if moved_readings >= 2 { Move { after, distance: whole.mean } } else { none }
}

// The id of the master's reading that a good check rested on, or 0. If the check was by way of
// another station, that's taken to be the master's latest at the time.
fn anchor_of(state: State, survey: Survey, good_check: Int) -> Int {
  claim is_past(state, result)

  check = state.readings.get(good_check) else panic("a reading is never removed")
  known = survey.balls.filter_map(ball => state.reading_through(survey.master, ball, good_check))
  matched = known.first_where(reading => {
    reading.ball == check.ball
      and check.taken_at - reading.taken_at < survey.policy.window_length()
      and change(survey, reading, check).mean.abs() <= F64(survey.policy.tolerance)
  })

  matched?.id else (known.map(reading => reading.id).max() else 0)
}

// Returns none if the ball shows nothing of what the master has done since the anchor.
fn remeasured(state: State, survey: Survey, fault: Fault, ball: Int, anchor: Int) -> Remeasured? {
  latest = try state.reading_through(survey.master, ball, fault.out_by)
  if latest.id <= anchor { return none }
  if state.reading_through(survey.master, ball, anchor) is some(baseline) {
    return Remeasured { baseline, latest }
  }

  // The master may have moved before it first met this ball, so only a change in it shows anything.
  baseline = try state.reading_after(survey.master, ball, anchor)
  if is_retreat(retreat(survey, fault, baseline, latest)) {
    Remeasured { baseline, latest }
  } else {
    none
  }
}

// Whether the station has measured some balls again since its good check, and read them as before.
fn is_steady(state: State, survey: Survey, fault: Fault) -> Bool {
  changes = survey.balls.filter_map(ball => {
    earlier = try state.reading_through(fault.station, ball, fault.good_check)
    later = try state.reading_through(fault.station, ball, fault.out_by)
    if later.id == earlier.id { none } else { some(change(survey, earlier, later)) }
  })

  not changes.is_empty() and not changes.any(fit.is_real)
}

// How much higher the later of two readings of a ball is, allowing for wear.
fn change(survey: Survey, earlier: Reading, later: Reading) -> Estimate {
  survey.fit.excess(survey.fit.as_read(later), survey.fit.as_read(earlier))
}

// How far the master went between two readings, in the direction away from the station.
fn retreat(survey: Survey, fault: Fault, earlier: Reading, later: Reading) -> Estimate {
  if fault.reads_high { change(survey, later, earlier) } else { change(survey, earlier, later) }
}

fn is_retreat(distance: Estimate) -> Bool { distance.mean > 0.0 and fit.is_real(distance) }
