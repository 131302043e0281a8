// Judges a station's readings one by one, with hindsight, against the master's value for each ball.
//
// The fit only says where a station stands now, so it forgets a fault that has been put right.
import ./ball { max_balls_in_service }
import ./ball_changes
import ./evidence { Evidence }
import ./reading { Reading }
import ./state { State }
import ./survey { Survey }
import ./validity
import ./verdict { Side, Verdict }

// A whole set of balls may be replaced before a station is next judged. Going further back would
// make the work grow with the lab's history.
const most_fitted_alone = max_balls_in_service

// How many readings the fits of those balls reach on either side: each, and between them.
const most_reach = 64
const shared_reach = 200

// A station may make any number of readings between good checks. The first and last few are judged,
// and any among the lab's newest, which take in the largest check-in.
const judged_at_each_end = 200
const newest_judged = 4000

spec fn are_of_past_readings(state: State, verdicts: [Verdict]) -> Bool {
  if validity.has_readings_by_id(state) {
    every verdict in verdicts { verdict.reading <= state.readings.size() }
  }
}

// Judges the station's readings that have these ids, and returns the verdicts in order.
pub fn judge(
  state: State,
  survey: Survey,
  station: Str,
  after: Int,
  through: Int,
) -> List<Verdict> {
  claim are_of_past_readings(state, result)

  changes = ball_changes.seen_by_others(state, survey.fit, station)
  own = readings_to_judge(state, station, after, through)
  latest_first = Set.of(own.map(reading => reading.ball).reversed()).keys()
  dropped = latest_first.filter(ball => not survey.balls.has(ball)).first_items(most_fitted_alone)
  var verdicts = List<Verdict>()
  for ball, readings in own.group_by(reading => reading.ball) {
    invariant are_of_past_readings(state, verdicts)

    if survey.balls.has(ball) {
      verdicts.append(Evidence(state, survey, survey.fit, changes, station, ball).judge(readings))
    } else if dropped.has(ball) {
      alone = survey.fit_alone(state, readings, min(most_reach, shared_reach / dropped.size))
      verdicts.append(Evidence(state, survey, alone, changes, station, ball).judge(readings))
    }
  }

  verdicts.sort_by_int(verdict => verdict.reading)

  // A reading bears out its neighbors on both sides, and each pass only carries that one way. The
  // backward pass is first, so where a high run and a low one would cross, the later one wins.
  carried_back = bear_out_following(verdicts.reversed()).reversed()
  bear_out_following(carried_back)
}

pub fn judge_one(state: State, survey: Survey, id: Int) -> Verdict {
  reading = state.readings.get(id) else panic("a reading is never removed")
  judge(state, survey, reading.station, id - 1, id).first() else panic("a lone reading is judged")
}

fn readings_to_judge(state: State, station: Str, after: Int, through: Int) -> List<Reading> {
  claim if validity.has_readings_by_id(state) {
    every reading in result { reading.id <= state.readings.size() }
  }

  own = state.readings.all_with_key(it => it.station, station).through(through)
  first = own.after(after).limit(judged_at_each_end).values()
  end_of_first = first.last()?.id else return []
  last = own.after(end_of_first).reversed().limit(judged_at_each_end).keys()
  start_of_last = min(last.last() else return first, state.readings.size() - newest_judged + 1)
  first + own.after(max(end_of_first, start_of_last - 1)).values()
}

// A reading that's odd for certain bears out those after it that lean the same way. Whatever speaks
// against those may be another station's fluke.
fn bear_out_following(verdicts: [Verdict]) -> List<Verdict> {
  claim every verdict in result { verdicts.any(it => it.reading == verdict.reading) }

  var decided = List<Verdict>(), run = Side.unclear
  for verdict in verdicts {
    side = if verdict.side is :unclear and verdict.leaning() == run { run } else { verdict.side }
    if side is not :unclear and side != run {
      run = if verdict.is_final() and side.is_odd() { side } else { :unclear }
    }

    decided.push(Verdict { ..verdict, side })
  }

  decided
}
