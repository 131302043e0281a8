// The route by which stations report their readings of reference balls and ask what to measure
// next, and the list of those readings.
import error
import json { Json }
import server/http { Request, Response, SignedIn }
import server/verbs { Verbs }
import /src/ball { BallNumber }
import /src/dispatch { Instruction }
import /src/reading { Firmness, Reading }
import /src/recalibration { recalibrate }
import /src/roles { StationCaller }
import /src/state { State, database }
import /src/validity
import ./paging { Page, PageSize }
import ./stations { StationView }

pub fn add_routes(edit router: http.Router<Text>) {
  router.with(roles.for_stations, group => group.write("POST /check-ins", check_in))
  router.read("GET /readings", list_readings)
}

pub data NewReading { ball: BallNumber, firmness: Firmness }
data CheckIn is Json { readings: List<NewReading> = [] }
data CheckedIn is Json { readings: List<Reading>, station: StationView, next: Instruction }

// If any reading is refused, none is saved.
fn check_in(station: StationCaller, request: Request, sent: CheckIn) -> Response {
  database.write(request, station.caller, (state, tx) => {
    name = station.name_in(tx)
    readings = record_all(edit state, name, sent.readings, tx.now)
    surveyed = if readings.is_empty() { none } else { recalibrate(edit state, tx.now) }
    dispatch.assign(edit state, name, surveyed, tx.now)
    next = dispatch.next_for(state, name, tx.now)
    http.json_of(200, CheckedIn { readings, station: stations.view(state, name, tx.now), next })
  })
}

// Each ball's count has gone up by its new readings, and not past its limit. A retired ball has
// none.
spec fn wears_by_readings(after: State, before: State) -> Bool {
  every number: BallNumber {
    added = validity.readings_of(after, number) - validity.readings_of(before, number)
    match (before.balls.row(number), after.balls.row(number)) {
      (some(was), some(ball)) => ball.compression_limit == was.compression_limit
        and ball.compressions == was.compressions + added
        and (added == 0 or ball.compressions <= ball.compression_limit)
        and (was.retired_at is none or ball.retired_at is not none and added == 0)
      (none, none) => added == 0
      else => false
    }
  }
}

spec fn adds_only_readings_of(after: State, before: State, station: Str) -> Bool {
  every id: Int {
    after.readings.row(id) == before.readings.row(id)
      or before.readings.row(id) is none and after.readings.row(id)?.station == station
  }
}

pub fn record_all(
  edit state: State,
  station: Str,
  sent: [NewReading],
  now: Moment,
) -> List<Reading> {
  claim if succeeds { wears_by_readings(state, old state) }
  claim adds_only_readings_of(state, old state, station)
  claim if validity.has_readings_by_id(old state) { validity.has_readings_by_id(state) }
  claim if succeeds {
    state.readings.size() == (old state).readings.size() + result.size
  }

  var readings = List<Reading>()
  for new in sent {
    invariant wears_by_readings(state, old state)
    invariant adds_only_readings_of(state, old state, station)
    invariant if validity.has_readings_by_id(old state) { validity.has_readings_by_id(state) }
    invariant state.readings.size() == (old state).readings.size() + readings.size

    readings.push(record(edit state, station, new, now))
  }

  readings
}

fn record(edit state: State, station: Str, new: NewReading, now: Moment) -> Reading {
  // What's saved is just what the station sent.
  claim if succeeds {
    state.readings.row(result.id) == result
      and result.station == station
      and result.ball == new.ball
      and result.firmness == new.firmness
  }

  before = state.balls.get(new.ball)
    else fail error.conflict("there's no ball {new.ball}", code: "unknown_ball")
  ball = before.compressed(station, now)
    else fail error.conflict("ball {new.ball} is retired", code: "ball_retired")
  reading = Reading {
    id: state.readings.size() + 1,
    station,
    ball: new.ball,
    compression: ball.compressions,
    firmness: new.firmness,
    taken_at: now,
  }

  state.balls.put(new.ball, ball)
  state.readings.insert(reading.id, reading)
  reading
}

data Wanted is http.Query { station: Text?, ball: Int?, from: Text = "", limit: PageSize = 100 }

fn list_readings(_: SignedIn<Text>, request: Request, wanted: Wanted) -> Page<Reading> {
  database.read(request, state => {
    paging.of(state.readings.all().reversed().page(wanted.from, wanted.limit, (_, reading) => {
      if wanted.station is some(name) and name != reading.station { return none }
      if wanted.ball is some(number) and number != reading.ball { return none }
      reading
    }))
  })
}
