// The routes for reference balls, and for the technicians who carry them.
import error
import json { Json }
import server/http { Created, Reply, Request, Response, SignedIn }
import server/verbs { Verbs }
import /src/ball { Ball, BallNumber, CompressionLimit, max_balls_in_service }
import /src/dispatch { Trip }
import /src/gaussian
import /src/reading { Points }
import /src/roles { Manager, Role, Technician }
import /src/state { database }
import /src/survey { Survey }
import ./paging { Page, PageSize }

pub fn add_routes(edit router: http.Router<Text>) {
  router.read("GET /balls", list)
  router.write("POST /balls", add)
  router.write("PATCH /balls/:number", change_limit)
  router.read("GET /wear", list_wear)
  router.read("GET /moves", list_trips)
  router.write("PUT /balls/:number/location", set_location)
  router.write("POST /balls/:number/retire", retire)
}

data BallView {
  number: Int,
  compression_limit: Int,
  compressions: Int,
  retired_at: Moment?,
  location: Text?,
}

BallView is Json { writes_null = true }

fn view(number: Int, ball: Ball) -> BallView {
  Ball { compression_limit, compressions, retired_at, location, .. } = ball
  BallView { number, compression_limit, compressions, retired_at, location }
}

data Wanted is http.Query { from: Text = "", limit: PageSize = 100 }

fn list(_: SignedIn<Text>, request: Request, wanted: Wanted) -> Page<BallView> {
  database.read(request, state => {
    paging.of(
      state.balls.all().page(wanted.from, wanted.limit, (number, ball) => view(number, ball))
    )
  })
}

data NewBall is Json { number: BallNumber, compression_limit: CompressionLimit }

fn add(caller: Manager, request: Request, new: NewBall) -> Response {
  database.write(request, caller, (state, _) => {
    if state.balls.has(new.number) {
      fail error.conflict("ball {new.number} already exists", code: "taken")
    }

    if state.balls_in_service().size >= max_balls_in_service {
      fail error.conflict(
        "at most {max_balls_in_service} balls can be in service",
        code: "too_many_balls",
      )
    }

    ball = Ball { compression_limit: new.compression_limit }
    state.balls.insert(new.number, ball)
    Created(view(new.number, ball)).respond()
  })
}

data NewLimit is Json { compression_limit: CompressionLimit }

fn change_limit(caller: Manager, request: Request, number: BallNumber, new: NewLimit) -> Response {
  database.write(request, caller, (state, tx) => {
    // `State.rules` goes by the change's own role, and its proof can't see the handler's caller.
    if tx.role < Role.manager.level { fail error.forbidden() }

    ball = error.found(state.balls.get(number)).with_limit(new.compression_limit, tx.now)
    state.balls.put(number, ball)
    http.json_of(200, view(number, ball))
  })
}

type WearRate = Decimal(4)

// `firmness` is on the master's scale. `uncertainty` is two standard deviations of the rate.
data Wear is Json { ball: Int, firmness: Points, per_compression: WearRate, uncertainty: WearRate }
data WearList is Json { balls: List<Wear> }

fn list_wear(_: SignedIn<Text>, request: Request) -> WearList {
  (state, now) = (database.state(), Clock.now())
  request.compute(() => {
    found = survey.take_survey(state, now) else return WearList { balls: [] }
    WearList { balls: state.balls_in_service().filter_map(((number, _)) => wear_of(found, number)) }
  })
}

// Returns none unless a linked station has measured the ball lately.
fn wear_of(found: Survey, ball: Int) -> Wear? {
  if not found.recent.any(reading => reading.ball == ball and found.chains.has(reading.station)) {
    return none
  }

  rate = found.fit.wear_rate(ball)
  Wear {
    ball,
    firmness: gaussian.rounded(found.fit.firmness(ball).mean),
    per_compression: gaussian.rounded(rate.mean),
    uncertainty: gaussian.rounded(rate.uncertainty()),
  }
}

data TripList is Json { moves: List<Trip>, spent_balls: List<Int>, usable_balls: Int }

fn list_trips(_: SignedIn<Text>) -> TripList {
  (state, now) = (database.state(), Clock.now())
  TripList {
    moves: dispatch.trips(state, now),
    spent_balls: dispatch.spent_balls(state, now),
    usable_balls: dispatch.usable_balls(state),
  }
}

// A null is the storeroom.
data NewLocation is Json { station: Text?? }

fn set_location(
  technician: Technician,
  request: Request,
  number: BallNumber,
  new: NewLocation,
) -> Response {
  location = error.check_field("station", new.station, "is needed")
  database.write(request, technician.caller, (state, _) => {
    if location is some(name) and not state.stations.has(name) {
      fail error.not_found("there's no such station")
    }

    ball = Ball { ..error.found(state.balls.get(number)), location }
    state.balls.put(number, ball)
    http.json_of(200, view(number, ball))
  })
}

fn retire(technician: Technician, request: Request, number: BallNumber) -> Response {
  database.write(request, technician.caller, (state, tx) => {
    ball = error.found(state.balls.get(number)).retired(tx.now)
    state.balls.put(number, ball)
    http.json_of(200, view(number, ball))
  })
}
