// The route by which stations report their readings of reference balls and ask what to measure
// next, and the list of those readings.
import error
import json { Json }
import server/http { Request, Response, SignedIn }
import server/verbs { Verbs }
import /src/ball { BallNumber }
import /src/dispatch { Instruction }
import /src/reading { Firmness, Reading }
import /src/roles { StationCaller }
import /src/state { State, database }
import /src/survey
import ./paging { Page, PageSize }
import ./stations { StationView }

pub fn add_routes(edit router: http.Router<Text>) {
  router.with(roles.for_stations, group => group.write("POST /check-ins", check_in))
  router.read("GET /readings", list_readings)
}

data NewReading { ball: BallNumber, firmness: Firmness }
data CheckIn is Json { readings: List<NewReading> = [] }
data CheckedIn is Json { readings: List<Reading>, station: StationView, next: Instruction }

// If any reading is refused, none is saved.
fn check_in(station: StationCaller, request: Request, sent: CheckIn) -> Response {
  database.write(request, station.caller, (state, tx) => {
    var readings = List<Reading>()
    for new in sent.readings { readings.push(record(edit state, station.name, new, tx.now)) }
    surveyed = if readings.is_empty() { none } else { survey.recalibrate(edit state, tx.now) }
    dispatch.assign(edit state, station.name, surveyed, tx.now)
    next = dispatch.next_for(state, station.name, tx.now)
    http.json_of(200, CheckedIn {
      readings,
      station: stations.view(state, station.name, tx.now),
      next,
    })
  })
}

fn record(edit state: State, station: Str, new: NewReading, now: Moment) -> Reading {
  before = state.balls.get(new.ball)
    else fail error.conflict("there's no ball {new.ball}", code: "unknown_ball")
  ball = before.compressed(station, now)
    else fail error.conflict("ball {new.ball} is retired", code: "ball_retired")
  reading = Reading {
    id: state.readings.size() + 1,
    station,
    ball: new.ball,
    compression: ball.compressions,
    firmness: new.firmness,
    taken_at: now,
  }

  state.balls.put(new.ball, ball)
  state.readings.insert(reading.id, reading)
  reading
}

data Wanted is http.Query { station: Text?, ball: Int?, from: Text = "", limit: PageSize = 100 }

fn list_readings(_: SignedIn<Text>, request: Request, wanted: Wanted) -> Page<Reading> {
  database.read(request, state => {
    paging.of(state.readings.all().reversed().page(wanted.from, wanted.limit, (_, reading) => {
      if wanted.station is some(name) and name != reading.station { return none }
      if wanted.ball is some(number) and number != reading.ball { return none }
      reading
    }))
  })
}
