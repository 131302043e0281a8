// A master passes every check, even after it has moved. So once it's replaced, its last good check
// has to be found from its own readings.
import ./movement { Move, Mover, has_left, is_steady, move_since }
import ./reading { Reading }
import ./reading_search { search_back }
import ./state { State }
import ./survey { Survey }
import ./verdict { Side }
import ./verdicts

// This keeps the search from growing with the lab's history.
const most_moves = 5

// If the mover is a former master, and its readings up to the lab's `out_by` show a move, returns
// its last reading before that. Otherwise it returns the good check.
pub fn check_before_move(
  state: State,
  survey: Survey,
  mover: Mover,
  good_check: Int,
  out_by: Int,
) -> Int {
  claim result <= good_check

  var check = good_check, through = out_by
  if check == 0 or not state.has_been_master(mover.station) { return check }
  odd = if mover.goes_up { Side.high } else { Side.low }
  for _ in 0..most_moves {
    // A check that today's master bears out is good, whatever came before it.
    side = verdicts.judge_one(state, survey, check).side
    if side != odd and not (side is :unclear and check == good_check) { break }

    anchor = last_unlike_latest(state, survey, mover, through) else break
    if own_move(state, survey, mover, anchor, through) is some(move) {
      check = min(check, move.after)
    }

    through = anchor.id
  }

  check
}

// The same for a station that agrees now. It may have moved either way before today's master was
// chosen, and been put right since.
pub fn check_before_undone_move(
  state: State,
  survey: Survey,
  station: Str,
  good_check: Int,
) -> Int {
  claim result <= good_check

  // If it still reads as it did, it's today's master that has come into line with it.
  if is_steady(state, survey, station, good_check, state.readings.size()) { return good_check }
  (up, down) = (Mover { station, goes_up: true }, Mover { station, goes_up: false })
  min(
    check_before_move(state, survey, up, good_check, state.master_since),
    check_before_move(state, survey, down, good_check, state.master_since),
  )
}

// The mover's last reading that it has since moved away from, going by those `through` this id.
fn last_unlike_latest(state: State, survey: Survey, mover: Mover, through: Int) -> Reading? {
  found = survey.balls.filter_map(ball => {
    latest = try state.reading_through(mover.station, ball, through)
    unlike = try search_back(state, latest, reading => {
      if not has_left(survey, mover, reading, latest) { return false }

      // It was a fluke if the one before it is like the latest.
      previous = state.reading_through(mover.station, ball, reading.id - 1) else return true
      has_left(survey, mover, previous, latest)
    })

    if is_shared_by_master(state, survey, mover, unlike) { none } else { some(unlike) }
  })

  found.max_by(reading => reading.id)
}

// Whether today's master saw the same change after this reading, as it would in a damaged ball.
fn is_shared_by_master(state: State, survey: Survey, mover: Mover, last: Reading) -> Bool {
  changed = state.reading_after(mover.station, last.ball, last.id) else return false
  later = state.reading_after(survey.master, last.ball, changed.id) else return false
  match state.reading_through(survey.master, last.ball, last.id) {
    some(earlier) => has_left(survey, mover, earlier, later)
    none => not has_left(survey, mover, later, changed)
  }
}

// Over enough compressions, wear could explain any move, so this also looks just two readings
// ahead. If the mover went on reading other balls as before, it was the anchor's ball that changed.
fn own_move(state: State, survey: Survey, mover: Mover, anchor: Reading, through: Int) -> Move? {
  changed = try state.reading_after(mover.station, anchor.ball, anchor.id)
  second = state.reading_after(mover.station, anchor.ball, changed.id) else changed
  moves = [through, second.id].filter_map(end => move_since(state, survey, mover, anchor.id, end))
  moves.first_where(move => move.after < changed.id)
}
