// Works out where a station's marks start, in two steps:
// 1. `trusted_check` starts from the last good check on record, and goes back if hindsight speaks
//    against that. The station's later readings are the ones that are judged.
// 2. If it turns out to have been out, `start_of_marks` allows for a move of the master, which no
//    check could have shown.
import ./former_master
import ./gaps
import ./movement { Move, Mover, change, is_steady, move_since }
import ./reading { Reading }
import ./state { State }
import ./survey { Survey }
import ./validity { is_past }
import ./verdicts

// Why a station's last good check is wanted: a correction has just found it out, it has just passed
// a new check, or neither has happened and its readings since are `unchecked`.
pub type Occasion = found_out | new_check | unchecked

// A station agreed at its reading `good_check`, and was out by the lab's reading `out_by`.
pub data Fault { station: Str, good_check: Int, out_by: Int, reads_high: Bool }

// Returns the id of the reading to take as the station's last good check, in place of the
// `recorded` one.
pub fn trusted_check(
  state: State,
  survey: Survey,
  station: Str,
  recorded: Int,
  occasion: Occasion,
) -> Int {
  claim result <= recorded

  match occasion {
    // The check may have fallen in a gap that it didn't end.
    :found_out if gaps.start_of_unended(state, station) is some(start) => {
      is_unsound =
        start < recorded and verdicts.judge_one(state, survey, recorded).is_questionable()
      if is_unsound { start } else { recorded }
    }

    // It may have passed the check just by being the master.
    :new_check if recorded <= state.master_since => {
      former_master.check_before_undone_move(state, survey, station, recorded)
    }

    else => unless_overturned_by_master(state, survey, recorded)
  }
}

// A check on a new ball may have rested on another station's fluke. If the master has since found
// it odd, this returns the id of its station's reading before that, or two before if that one is
// questionable too, or 0. Otherwise it returns the check.
fn unless_overturned_by_master(state: State, survey: Survey, check: Int) -> Int {
  claim result <= check

  if check <= 0 or check <= max(state.master_since, state.tolerance_since) { return check }
  Reading { station, ball, .. } = state.readings.get(check) else panic("a reading is never removed")
  first = state.reading_after(survey.master, ball, 0) else return check
  if first.id <= check { return check }
  verdict = verdicts.judge_one(state, survey, check)
  if verdict.side is :within or not verdict.leaning().is_odd() { return check }
  previous = state.id_before(station, check)
  is_odd_too = previous > 0 and verdicts.judge_one(state, survey, previous).is_questionable()
  if is_odd_too { state.id_before(station, previous) } else { previous }
}

// Returns the id of the last reading that's known to come before the fault.
pub fn start_of_marks(state: State, survey: Survey, fault: Fault) -> Int {
  claim if is_past(state, fault.good_check) { is_past(state, result) }

  Fault { station, good_check, out_by, reads_high } = fault

  // A check from before today's master only gives way to the station's own move as a former one.
  if good_check <= state.master_since {
    mover = Mover { station, goes_up: reads_high }
    return former_master.check_before_move(state, survey, mover, good_check, out_by)
  }

  move = master_move(state, survey, fault) else return good_check
  if is_steady(state, survey, station, good_check, out_by) { return move.after }

  // Both may have moved, so take the earlier start if the master's move alone would put it out.
  is_enough_alone = move.distance > F64(survey.policy.tolerance)
  if is_enough_alone { min(move.after, good_check) } else { good_check }
}

// Returns none unless the master's own readings have moved away from the station.
fn master_move(state: State, survey: Survey, fault: Fault) -> Move? {
  require fault.good_check > state.master_since

  claim if is_past(state, fault.good_check) and result is some(move) { is_past(state, move.after) }

  anchor = max(anchor_of(state, survey, fault.good_check), state.master_since)
  mover = Mover { station: survey.master, goes_up: not fault.reads_high }
  move_since(state, survey, mover, anchor, fault.out_by)
}

// The id of the master's reading that a good check rested on, or 0. If the check was by way of
// another station, that's taken to be the master's latest at the time.
fn anchor_of(state: State, survey: Survey, good_check: Int) -> Int {
  claim is_past(state, result)

  check = state.readings.get(good_check) else panic("a reading is never removed")
  known = survey.balls.filter_map(ball => state.reading_through(survey.master, ball, good_check))
  matched = known.first_where(reading => {
    reading.ball == check.ball
      and check.taken_at - reading.taken_at < survey.policy.window_length()
      and change(survey, reading, check).mean.abs() <= F64(survey.policy.tolerance)
  })

  matched?.id else (known.map(reading => reading.id).max() else 0)
}
