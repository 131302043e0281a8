// Finds whether a station has moved, and when, from its own readings of the same balls.
import ./fit { is_beyond_scatter }
import ./gaussian { Estimate }
import ./reading { Reading }
import ./reading_search { most_scanned, search_back }
import ./state { State }
import ./survey { Survey }
import ./validity { is_past }

// A station that may have moved, and in which direction.
pub data Mover { station: Str, goes_up: Bool }

// `after` is the id of a reading, and `distance` is in points.
pub data Move { after: Int, distance: F64 }

// The mover's readings of one ball, from before its move and from after it.
data Remeasured { baseline: Reading, latest: Reading }

// Returns none unless the mover's own readings show a move between the lab's with these ids.
pub fn move_since(state: State, survey: Survey, mover: Mover, anchor: Int, through: Int) -> Move? {
  claim if is_past(state, anchor) and result is some(move) { is_past(state, move.after) }

  balls = survey.balls.filter_map(ball => remeasured(state, survey, mover, ball, anchor, through))
  newest = try balls.max_by(ball => ball.latest.id)
  whole = retreat(survey, mover, newest.baseline, newest.latest)
  if not is_retreat(whole) { return none }

  var after = anchor, moved_readings = 0
  for Remeasured { baseline, latest } in balls {
    unmoved = search_back(state, latest, reading => {
      reading.id <= baseline.id or is_unmoved(retreat(survey, mover, baseline, reading), whole)
    }) else panic("the baseline is one")

    after = max(after, unmoved.id)
    last = state.reading_after(mover.station, latest.ball, latest.id)?.id else latest.id
    of_pair = state.readings.all_with_key(it => it.ball_and_station, (latest.ball, mover.station))
    since = of_pair.after(unmoved.id).through(last).reversed().limit(most_scanned).values()
    moved_readings += since.count(it => has_moved(retreat(survey, mover, baseline, it), whole))
  }

  // As at any station, a lone reading may be a fluke.
  if moved_readings >= 2 { Move { after, distance: whole.mean } } else { none }
}

fn has_moved(so_far: Estimate, whole: Estimate) -> Bool {
  is_retreat(so_far) or so_far.mean > whole.mean / 2.0
}

// A reading that went the other way, as of a damaged ball, doesn't date the move.
fn is_unmoved(so_far: Estimate, whole: Estimate) -> Bool {
  not has_moved(so_far, whole) and not is_beyond_scatter(so_far)
}

// Returns none if the ball shows nothing of what the mover has done since the anchor.
fn remeasured(
  state: State,
  survey: Survey,
  mover: Mover,
  ball: Int,
  anchor: Int,
  through: Int,
) -> Remeasured? {
  latest = try state.reading_through(mover.station, ball, through)
  if latest.id <= anchor { return none }
  if state.reading_through(mover.station, ball, anchor) is some(baseline) {
    return Remeasured { baseline, latest }
  }

  // It may have moved before it first met this ball, so only a change in that shows anything.
  baseline = try state.reading_after(mover.station, ball, anchor)
  if is_retreat(retreat(survey, mover, baseline, latest)) {
    Remeasured { baseline, latest }
  } else {
    none
  }
}

// Whether the station has measured some balls again since its good check, and read them as before,
// going by the readings `through` this id.
pub fn is_steady(
  state: State,
  survey: Survey,
  station: Str,
  good_check: Int,
  through: Int,
) -> Bool {
  changes = survey.balls.filter_map(ball => {
    earlier = try state.reading_through(station, ball, good_check)
    later = try state.reading_through(station, ball, through)
    if later.id == earlier.id { none } else { some(change(survey, earlier, later)) }
  })

  not changes.is_empty() and not changes.any(is_beyond_scatter)
}

// Whether the mover went its way between two readings, by more than scatter or the tolerance.
pub fn has_left(survey: Survey, mover: Mover, earlier: Reading, later: Reading) -> Bool {
  distance = retreat(survey, mover, earlier, later)
  is_retreat(distance) or distance.mean > F64(survey.policy.tolerance)
}

// How much higher the later of two readings of a ball is, allowing for wear.
pub fn change(survey: Survey, earlier: Reading, later: Reading) -> Estimate {
  survey.fit.excess(survey.fit.as_read(later), survey.fit.as_read(earlier))
}

// How far the mover went between two readings, in its direction.
fn retreat(survey: Survey, mover: Mover, earlier: Reading, later: Reading) -> Estimate {
  if mover.goes_up { change(survey, earlier, later) } else { change(survey, later, earlier) }
}

fn is_retreat(distance: Estimate) -> Bool { distance.mean > 0.0 and is_beyond_scatter(distance) }
