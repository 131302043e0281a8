// The route by which stations report their readings of reference balls and ask what to measure
// next, and the list of those readings.
import json { Json }
import server/http { Request, Response, SignedIn }
import server/verbs { Verbs }
import /src/dispatch { Instruction }
import /src/reading { Reading }
import /src/readings { NewReading, record_all }
import /src/recalibration { recalibrate }
import /src/roles { StationCaller }
import /src/state { database }
import ./paging { Page, PageSize }
import ./stations { StationView }

pub fn add_routes(edit router: http.Router<Text>) {
  router.with(roles.for_stations, group => group.write("POST /check-ins", check_in))
  router.read("GET /readings", list_readings)
}

data CheckIn is Json { readings: List<NewReading> = [] }
data CheckedIn is Json { readings: List<Reading>, station: StationView, next: Instruction }

// If any reading is refused, none is saved.
fn check_in(station: StationCaller, request: Request, sent: CheckIn) -> Response {
  database.write(request, station.caller, (state, tx) => {
    name = station.name_in(tx)
    readings = record_all(edit state, name, sent.readings, tx.now)
    surveyed = if readings.is_empty() { none } else { recalibrate(edit state, tx.now) }
    dispatch.assign(edit state, name, surveyed, tx.now)
    next = dispatch.next_for(state, name, tx.now)
    http.json_of(200, CheckedIn { readings, station: stations.view(state, name, tx.now), next })
  })
}

data Wanted is http.Query { station: Text?, ball: Int?, from: Text = "", limit: PageSize = 100 }

fn list_readings(_: SignedIn<Text>, request: Request, wanted: Wanted) -> Page<Reading> {
  database.read(request, state => {
    paging.of(state.readings.all().reversed().page(wanted.from, wanted.limit, (_, reading) => {
      if wanted.station is some(name) and name != reading.station { return none }
      if wanted.ball is some(number) and number != reading.ball { return none }
      reading
    }))
  })
}
