// Works out how far back a station's marks reach, which depends on whether it or the master moved.
import ./fit
import ./gaussian { Estimate }
import ./reading { Reading }
import ./state { State }
import ./survey { Survey }
import ./validity
import ./verdict { Side }
import ./verdicts

// These keep the search for a move from growing with the lab's history. `most_scanned` is how many
// readings of a ball are looked at one by one.
const most_scanned = 20
const most_moves = 5

// A station agreed at its reading `good_check`, and was out by the lab's reading `out_by`.
pub data Fault { station: Str, good_check: Int, out_by: Int, reads_high: Bool }

spec fn is_past(state: State, reading: Int) -> Bool {
  if validity.has_readings_by_id(state) { reading <= state.readings.size() }
}

// Returns the id of the last reading that's known to come before the fault. If the master's move
// put the station out, that's the master's last before the move, since the station's own checks
// couldn't have shown it. If both moved, it's the earlier of the two.
pub fn last_reading_before(state: State, survey: Survey, fault: Fault) -> Int {
  claim if is_past(state, fault.good_check) { is_past(state, result) }

  if fault.good_check <= state.master_since { return check_before_own_move(state, survey, fault) }
  move = master_move(state, survey, fault) else return fault.good_check
  if is_steady(state, survey, fault) { return move.after }
  is_enough_alone = move.distance > F64(survey.policy.tolerance)
  if is_enough_alone { min(move.after, fault.good_check) } else { fault.good_check }
}

// For a station that agrees, the reading from which its others should be judged. That's its last
// good check, unless that's disputed, or it's a former master that had moved and been put right.
pub fn last_sound_check(state: State, survey: Survey, station: Str, good_check: Int) -> Int {
  if good_check > state.master_since { return unless_disputed(state, survey, good_check) }
  high = Fault { station, good_check, out_by: state.master_since, reads_high: true }

  // If it still reads as it did, it's today's master that has come into line with it.
  if is_steady(state, survey, Fault { ..high, out_by: state.readings.size() }) { return good_check }
  low = Fault { ..high, reads_high: false }
  min(check_before_own_move(state, survey, high), check_before_own_move(state, survey, low))
}

// A master passes every check, even after it has moved. So if a former master's own readings show a
// move, this returns its last reading before that. Otherwise it returns the good check.
fn check_before_own_move(state: State, survey: Survey, fault: Fault) -> Int {
  claim result <= fault.good_check

  var check = fault.good_check, through = fault.out_by
  if check == 0 or not state.has_been_master(fault.station) { return check }
  mover = Mover { station: fault.station, goes_up: fault.reads_high }
  odd = if fault.reads_high { Side.high } else { Side.low }
  for _ in 0..most_moves {
    // A check that today's master bears out is good, whatever came before it.
    side = verdicts.judge_one(state, survey, check).side
    if side != odd and not (side is :unclear and check == fault.good_check) { break }

    anchor = last_unlike_latest(state, survey, mover, through) else break
    if own_move(state, survey, mover, anchor, through) is some(move) {
      check = min(check, move.after)
    }

    through = anchor.id
  }

  check
}

// The mover's last reading that it has since moved away from, going by those `through` this id.
fn last_unlike_latest(state: State, survey: Survey, mover: Mover, through: Int) -> Reading? {
  found = survey.balls.filter_map(ball => {
    latest = try state.reading_through(mover.station, ball, through)
    unlike = try search_back(state, latest, reading => {
      if not has_left(survey, mover, reading, latest) { return false }

      // It was a fluke if the one before it is like the latest.
      previous = state.reading_through(mover.station, ball, reading.id - 1) else return true
      has_left(survey, mover, previous, latest)
    })

    if is_shared_by_master(state, survey, mover, unlike) { none } else { some(unlike) }
  })

  found.max_by(reading => reading.id)
}

// Whether today's master saw the same change after this reading, as it would in a damaged ball.
fn is_shared_by_master(state: State, survey: Survey, mover: Mover, last: Reading) -> Bool {
  changed = state.reading_after(mover.station, last.ball, last.id) else return false
  later = state.reading_after(survey.master, last.ball, changed.id) else return false
  match state.reading_through(survey.master, last.ball, last.id) {
    some(earlier) => has_left(survey, mover, earlier, later)
    none => not has_left(survey, mover, later, changed)
  }
}

fn has_left(survey: Survey, mover: Mover, earlier: Reading, later: Reading) -> Bool {
  distance = retreat(survey, mover, earlier, later)
  is_retreat(distance) or distance.mean > F64(survey.policy.tolerance)
}

// Over enough compressions, wear could explain any move, so this also looks just two readings
// ahead. If the mover went on reading other balls as before, it was the anchor's ball that changed.
fn own_move(state: State, survey: Survey, mover: Mover, anchor: Reading, through: Int) -> Move? {
  changed = try state.reading_after(mover.station, anchor.ball, anchor.id)
  second = state.reading_after(mover.station, anchor.ball, changed.id) else changed
  moves = [through, second.id].filter_map(end => move_since(state, survey, mover, anchor.id, end))
  moves.first_where(move => move.after < changed.id)
}

// Looks for the last reading that `is_wanted`, among the same station's of the same ball through
// the `later` one. Beyond the nearest, it takes ever longer steps, and so may miss a short run.
fn search_back(state: State, later: Reading, is_wanted: fn(Reading) -> Bool) -> Reading? {
  claim if result is some(reading) { is_past(state, reading.id) }

  Reading { station, ball, .. } = later
  first = try state.reading_after(station, ball, 0)
  var end = later.id + 1, step = 1, tried = 0
  while end > first.id {
    found = try state.reading_through(station, ball, max(end - step, first.id))
    if is_wanted(found) { return end_of_run(state, found, end, is_wanted) }
    (end, tried) = (found.id, tried + 1)
    if tried >= most_scanned { step *= 2 }
  }

  none
}

// Finds by halving where a run of wanted readings ends, between `start` and the one with the id
// `end`.
fn end_of_run(state: State, start: Reading, end: Int, is_wanted: fn(Reading) -> Bool) -> Reading {
  claim if is_past(state, start.id) { is_past(state, result.id) }

  var found = start, low = start.id, high = end
  while high - low > 1 {
    middle = (low + high) / 2
    reading = state.reading_through(start.station, start.ball, middle) else panic("`start` is one")
    if is_wanted(reading) { (found, low) = (reading, middle) } else { high = middle }
  }

  found
}

// A station that may have moved, and in which direction.
data Mover { station: Str, goes_up: Bool }

// `after` is the id of a reading, and `distance` is in points.
data Move { after: Int, distance: F64 }

// The mover's readings of one ball, from before its move and from after it.
data Remeasured { baseline: Reading, latest: Reading }

// Returns none unless the master's own readings have moved away from the station.
fn master_move(state: State, survey: Survey, fault: Fault) -> Move? {
  require fault.good_check > state.master_since

  claim if is_past(state, fault.good_check) and result is some(move) { is_past(state, move.after) }

  anchor = max(anchor_of(state, survey, fault.good_check), state.master_since)
  mover = Mover { station: survey.master, goes_up: not fault.reads_high }
  move_since(state, survey, mover, anchor, fault.out_by)
}

// Returns none unless the mover's own readings show a move between the lab's with these ids.
fn move_since(state: State, survey: Survey, mover: Mover, anchor: Int, through: Int) -> Move? {
  claim if is_past(state, anchor) and result is some(move) { is_past(state, move.after) }

  balls = survey.balls.filter_map(ball => remeasured(state, survey, mover, ball, anchor, through))
  newest = try balls.max_by(ball => ball.latest.id)
  whole = retreat(survey, mover, newest.baseline, newest.latest)
  if not is_retreat(whole) { return none }

  var after = anchor, moved_readings = 0
  for Remeasured { baseline, latest } in balls {
    unmoved = search_back(state, latest, reading => {
      reading.id <= baseline.id or is_unmoved(retreat(survey, mover, baseline, reading), whole)
    }) else panic("the baseline is one")

    after = max(after, unmoved.id)
    last = state.reading_after(mover.station, latest.ball, latest.id)?.id else latest.id
    of_pair = state.readings.all_with_key(it => it.ball_and_station, (latest.ball, mover.station))
    since = of_pair.after(unmoved.id).through(last).reversed().limit(most_scanned).values()
    moved_readings += since.count(it => has_moved(retreat(survey, mover, baseline, it), whole))
  }

  // As at any station, a lone reading may be a fluke.
  if moved_readings >= 2 { Move { after, distance: whole.mean } } else { none }
}

fn has_moved(so_far: Estimate, whole: Estimate) -> Bool {
  is_retreat(so_far) or so_far.mean > whole.mean / 2.0
}

// A reading that went the other way, as of a damaged ball, doesn't date the move.
fn is_unmoved(so_far: Estimate, whole: Estimate) -> Bool {
  not has_moved(so_far, whole) and not fit.is_beyond_scatter(so_far)
}

// The id of the master's reading that a good check rested on, or 0. If the check was by way of
// another station, that's taken to be the master's latest at the time.
fn anchor_of(state: State, survey: Survey, good_check: Int) -> Int {
  claim is_past(state, result)

  check = state.readings.get(good_check) else panic("a reading is never removed")
  known = survey.balls.filter_map(ball => state.reading_through(survey.master, ball, good_check))
  matched = known.first_where(reading => {
    reading.ball == check.ball
      and check.taken_at - reading.taken_at < survey.policy.window_length()
      and change(survey, reading, check).mean.abs() <= F64(survey.policy.tolerance)
  })

  matched?.id else (known.map(reading => reading.id).max() else 0)
}

// Returns none if the ball shows nothing of what the mover has done since the anchor.
fn remeasured(
  state: State,
  survey: Survey,
  mover: Mover,
  ball: Int,
  anchor: Int,
  through: Int,
) -> Remeasured? {
  latest = try state.reading_through(mover.station, ball, through)
  if latest.id <= anchor { return none }
  if state.reading_through(mover.station, ball, anchor) is some(baseline) {
    return Remeasured { baseline, latest }
  }

  // It may have moved before it first met this ball, so only a change in that shows anything.
  baseline = try state.reading_after(mover.station, ball, anchor)
  if is_retreat(retreat(survey, mover, baseline, latest)) {
    Remeasured { baseline, latest }
  } else {
    none
  }
}

// Whether the station has measured some balls again since its good check, and read them as before.
fn is_steady(state: State, survey: Survey, fault: Fault) -> Bool {
  changes = survey.balls.filter_map(ball => {
    earlier = try state.reading_through(fault.station, ball, fault.good_check)
    later = try state.reading_through(fault.station, ball, fault.out_by)
    if later.id == earlier.id { none } else { some(change(survey, earlier, later)) }
  })

  not changes.is_empty() and not changes.any(fit.is_beyond_scatter)
}

// How much higher the later of two readings of a ball is, allowing for wear.
fn change(survey: Survey, earlier: Reading, later: Reading) -> Estimate {
  survey.fit.excess(survey.fit.as_read(later), survey.fit.as_read(earlier))
}

// How far the mover went between two readings, in its direction.
fn retreat(survey: Survey, mover: Mover, earlier: Reading, later: Reading) -> Estimate {
  if mover.goes_up { change(survey, earlier, later) } else { change(survey, later, earlier) }
}

fn is_retreat(distance: Estimate) -> Bool {
  distance.mean > 0.0 and fit.is_beyond_scatter(distance)
}

// A check on a new ball may have rested on another station's fluke. If the master has since found
// it odd, this returns the id of its station's reading before that, or two before if that one is
// questionable too, or 0. Otherwise it returns the check.
pub fn unless_disputed(state: State, survey: Survey, check: Int) -> Int {
  claim result <= check

  if check <= 0 or check <= max(state.master_since, state.tolerance_since) { return check }
  Reading { station, ball, .. } = state.readings.get(check) else panic("a reading is never removed")
  first = state.reading_after(survey.master, ball, 0) else return check
  if first.id <= check { return check }
  verdict = verdicts.judge_one(state, survey, check)
  if verdict.side is :within or not verdict.leaning().is_odd() { return check }
  previous = id_before(state, station, check)
  is_odd_too = previous > 0 and verdicts.judge_one(state, survey, previous).is_questionable()
  if is_odd_too { id_before(state, station, previous) } else { previous }
}

// The id of the station's last reading before this one, or 0.
fn id_before(state: State, station: Str, id: Int) -> Int {
  claim result == 0 or result < id

  own = state.readings.all_with_key(it => it.station, station)
  own.before(id).reversed().limit(1).keys().first() else 0
}
