// Assigns balls to the stations that need comparisons, asks the master for those that marks wait
// for, and says what each station should do next.
//
// A comparison is only planned for a station when it asks, so that one that's switched off doesn't
// tie up a ball.
import json { Json }
import ./ball { Assignment, Ball, BallNumber, Need }
import ./gaps
import ./planner
import ./state { State }
import ./survey { Survey }

pub fn need_of(state: State, station: Str, now: Moment) -> Need? {
  planner.need_of(state.correction_for(station, now).map(((_, correction)) => correction), now)
}

// Assigning balls doesn't add, remove, compress or retire any.
spec fn has_same_wear(after: State, before: State) -> Bool {
  every number: BallNumber {
    match (before.balls.row(number), after.balls.row(number)) {
      (some(was), some(ball)) => ball.compression_limit == was.compression_limit
        and ball.compressions == was.compressions
        and ball.retired_at == was.retired_at
      (none, none) => true
      else => false
    }
  }
}

// Ends the assignments that are no longer needed, and makes one for this station if it needs one.
// A survey is slow, so pass any that this change has just taken.
pub fn assign(edit state: State, station: Str, take surveyed: Survey?, now: Moment) {
  claim has_same_wear(state, old state)

  if state.requests is none and survey.take_survey(state, now) is some(first) {
    renew_requests(edit state, first)
  }

  for (number, ball) in state.balls_in_service() {
    assignment = ball.assignment else continue
    if ball.open_assignment(now) is none or need_of(state, assignment.station, now) is none {
      end_assignment(edit state, number)
    }
  }

  need = need_of(state, station, now) else return
  balls = state.balls_in_service()
  if balls.any(((_, ball)) => ball.assignment is some(open) and open.station == station) { return }

  free = balls.filter(((_, ball)) => ball.assignment is none)
  current = (surveyed else survey.take_survey(state, now)) else return
  plan = planner.choose(current, station, free) else return
  lapses_at = now + state.policy.window_length()
  _ = state.balls.update(plan.ball, ball => {
    ball.assignment = Assignment { station, need, stops: plan.stops, lapses_at }
  })
}

// Ends the assignments that are for this station or stop at it.
pub fn withdraw(edit state: State, station: Str) {
  claim has_same_wear(state, old state)

  for (number, ball) in state.balls_in_service() {
    assignment = ball.assignment else continue
    if assignment.station == station or assignment.stops.has(station) {
      end_assignment(edit state, number)
    }
  }
}

fn end_assignment(edit state: State, number: BallNumber) {
  _ = state.balls.update(number, ball => { ball.assignment = none })
}

// Works out afresh which balls the master is asked for. One that several stations wait for is
// listed for the first by name.
pub fn renew_requests(edit state: State, survey: Survey) {
  var requests = Map<Int, Text>()
  for station in state.stations.all().keys() {
    if station == survey.master { continue }
    for ball in gaps.unconfirmed_balls(state, survey, station) {
      if state.is_in_service(ball) and not requests.has(ball) { requests[ball] = station }
    }
  }

  state.requests = requests
}

// Where a ball is to be measured next, and why.
data Errand { to: Text, for_station: Text, need: Need }

// A comparison goes before a request to the master.
fn errand_of(state: State, number: BallNumber, ball: Ball, now: Moment) -> Errand? {
  if ball.is_retired() { return none }
  if ball.open_assignment(now) is some(Assignment { station, need, stops, .. }) {
    return Errand { to: stops[0], for_station: station, need }
  }

  station = try (try state.requests).get(number)
  Errand { to: try state.master, for_station: station, need: :unconfirmed }
}

pub data OfBall { ball: Int }

// A station waits for a ball that a technician has yet to bring.
pub type Instruction = measure(OfBall) | wait(OfBall) | nothing
pub Instruction is Json { tag = :member("action") }

pub fn next_for(state: State, station: Str, now: Moment) -> Instruction {
  // No station is asked for a ball that's retired, or told to measure one that's elsewhere.
  claim if result is :measure(asked) | :wait(asked) {
    state.balls.row(asked.ball) is some(ball)
      and ball.retired_at is none
      and ball.compressions < ball.compression_limit
      and (result is :measure(_)) == ball.is_at(station)
  }

  var next = Instruction.nothing
  for (number, ball) in state.balls_in_service() {
    errand = errand_of(state, number, ball, now) else continue
    if errand.to != station { continue }
    if ball.is_at(station) { return :measure(OfBall { ball: number }) }
    next = :wait(OfBall { ball: number })
  }

  next
}

// A trip for a technician. A `from` of none is the storeroom.
pub data Trip { ball: Int, from: Text?, to: Text, for_station: Text, need: Need }
pub Trip is Json { writes_null = true }

pub fn trips(state: State, now: Moment) -> List<Trip> {
  // Nobody is sent with a ball that's retired, or can't take another compression.
  claim every trip in result {
    state.balls.row(trip.ball) is some(ball)
      and ball.retired_at is none
      and ball.compressions < ball.compression_limit
  }

  state.balls_in_service().filter_map(((number, ball)) => {
    Errand { to, for_station, need } = try errand_of(state, number, ball, now)
    if ball.is_at(to) { return none }
    Trip { ball: number, from: ball.location, to, for_station, need }
  })
}

// The balls in service that can't make a comparison, which takes two compressions, and whose last
// nobody is asked for. They're in order.
pub fn spent_balls(state: State, now: Moment) -> List<Int> {
  // Nobody is told to replace a ball that could still make a comparison.
  claim every number in result {
    state.balls.row(number) is some(ball)
      and ball.retired_at is none
      and ball.compressions + 1 == ball.compression_limit
  }

  state.balls_in_service().filter_map(((number, ball)) => {
    is_spent = ball.compressions_left() == 1 and errand_of(state, number, ball, now) is none
    if is_spent { some(Int(number)) } else { none }
  })
}

// How many balls can still make a comparison.
pub fn usable_balls(state: State) -> Int {
  state.balls_in_service().count(((_, ball)) => ball.compressions_left() >= 2)
}
