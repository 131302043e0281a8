// Saves a station's readings, and counts each as a compression of its ball.
import error
import ./ball { BallNumber }
import ./reading { Firmness, Reading }
import ./state { State }
import ./validity

pub data NewReading { ball: BallNumber, firmness: Firmness }

// Each ball's count has gone up by its new readings, and not past its limit. A retired ball has
// none.
spec fn wears_by_readings(after: State, before: State) -> Bool {
  every number: BallNumber {
    added = validity.readings_of(after, number) - validity.readings_of(before, number)
    match (before.balls.row(number), after.balls.row(number)) {
      (some(was), some(ball)) => ball.compression_limit == was.compression_limit
        and ball.compressions == was.compressions + added
        and (added == 0 or ball.compressions <= ball.compression_limit)
        and (was.retired_at is none or ball.retired_at is not none and added == 0)
      (none, none) => added == 0
      else => false
    }
  }
}

spec fn adds_only_readings_of(after: State, before: State, station: Str) -> Bool {
  every id: Int {
    after.readings.row(id) == before.readings.row(id)
      or before.readings.row(id) is none and after.readings.row(id)?.station == station
  }
}

pub fn record_all(
  edit state: State,
  station: Str,
  sent: [NewReading],
  now: Moment,
) -> List<Reading> {
  claim if succeeds { wears_by_readings(state, old state) }
  claim adds_only_readings_of(state, old state, station)
  claim if validity.has_readings_by_id(old state) { validity.has_readings_by_id(state) }
  claim if succeeds {
    state.readings.size() == (old state).readings.size() + result.size
  }

  var readings = List<Reading>()
  for new in sent {
    invariant wears_by_readings(state, old state)
    invariant adds_only_readings_of(state, old state, station)
    invariant if validity.has_readings_by_id(old state) { validity.has_readings_by_id(state) }
    invariant state.readings.size() == (old state).readings.size() + readings.size

    readings.push(record(edit state, station, new, now))
  }

  readings
}

fn record(edit state: State, station: Str, new: NewReading, now: Moment) -> Reading {
  // What's saved is just what the station sent.
  claim if succeeds {
    state.readings.row(result.id) == result
      and result.station == station
      and result.ball == new.ball
      and result.firmness == new.firmness
  }

  before = state.balls.get(new.ball)
    else fail error.conflict("there's no ball {new.ball}", code: "unknown_ball")
  ball = before.compressed(station, now)
    else fail error.conflict("ball {new.ball} is retired", code: "ball_retired")
  reading = Reading {
    id: state.readings.size() + 1,
    station,
    ball: new.ball,
    compression: ball.compressions,
    firmness: new.firmness,
    taken_at: now,
  }

  state.balls.put(new.ball, ball)
  state.readings.insert(reading.id, reading)
  reading
}
