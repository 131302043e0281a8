// Assigns balls to the stations that need comparisons, and says what each should do next.
//
// A comparison is only planned for a station when it asks, so that one that's switched off doesn't
// tie up a ball.
import json { Json }
import ./ball { Assignment, BallNumber, Need }
import ./planner
import ./state { State }
import ./survey { Survey }

pub fn need_of(state: State, station: Str, now: Moment) -> Need? {
  planner.need_of(state.correction_for(station, now).map(((_, correction)) => correction), now)
}

// Assigning balls doesn't add, remove, compress or retire any.
spec fn has_same_wear(after: State, before: State) -> Bool {
  every number: BallNumber {
    match (before.balls.row(number), after.balls.row(number)) {
      (some(was), some(ball)) => ball.compression_limit == was.compression_limit
        and ball.compressions == was.compressions
        and ball.retired_at == was.retired_at
      (none, none) => true
      else => false
    }
  }
}

// Ends the assignments that are no longer needed, and makes one for this station if it needs one.
// A survey is slow, so pass any that this change has just taken.
pub fn assign(edit state: State, station: Str, take surveyed: Survey?, now: Moment) {
  claim has_same_wear(state, old state)

  for (number, ball) in state.balls_in_service() {
    assignment = ball.assignment else continue
    if ball.open_assignment(now) is none or need_of(state, assignment.station, now) is none {
      end_assignment(edit state, number)
    }
  }

  need = need_of(state, station, now) else return
  balls = state.balls_in_service()
  if balls.any(((_, ball)) => ball.assignment is some(open) and open.station == station) { return }

  free = balls.filter(((_, ball)) => ball.assignment is none)
  current = (surveyed else survey.take_survey(state, now)) else return
  plan = planner.choose(current, station, free) else return
  lapses_at = now + state.policy.window_length()
  _ = state.balls.update(plan.ball, ball => {
    ball.assignment = Assignment { station, need, stops: plan.stops, lapses_at }
  })
}

// Ends the assignments that are for this station or stop at it.
pub fn withdraw(edit state: State, station: Str) {
  claim has_same_wear(state, old state)

  for (number, ball) in state.balls_in_service() {
    assignment = ball.assignment else continue
    if assignment.station == station or assignment.stops.has(station) {
      end_assignment(edit state, number)
    }
  }
}

fn end_assignment(edit state: State, number: BallNumber) {
  _ = state.balls.update(number, ball => { ball.assignment = none })
}

pub data OfBall { ball: Int }

// A station waits for a ball that a technician has yet to bring.
pub type Instruction = measure(OfBall) | wait(OfBall) | nothing
pub Instruction is Json { tag = :member("action") }

pub fn next_for(state: State, station: Str, now: Moment) -> Instruction {
  // No station is asked for a ball that's retired, or told to measure one that's elsewhere.
  claim if result is :measure(asked) | :wait(asked) {
    state.balls.row(asked.ball) is some(ball)
      and ball.retired_at is none
      and ball.compressions < ball.compression_limit
      and (result is :measure(_)) == ball.is_at(station)
  }

  var next = Instruction.nothing
  for (number, ball) in state.balls_in_service() {
    assignment = ball.open_assignment(now) else continue
    if assignment.stops[0] != station { continue }
    if ball.is_at(station) { return :measure(OfBall { ball: number }) }
    next = :wait(OfBall { ball: number })
  }

  next
}

// A trip for a technician. A `from` of none is the storeroom.
pub data Move { ball: Int, from: Text?, to: Text, for_station: Text, need: Need }
pub Move is Json { writes_null = true }

pub fn moves(state: State, now: Moment) -> List<Move> {
  state.balls_in_service().filter_map(((number, ball)) => {
    Assignment { station, need, stops, .. } = try ball.open_assignment(now)
    if ball.is_at(stops[0]) { return none }
    Move { ball: number, from: ball.location, to: stops[0], for_station: station, need }
  })
}
