// A reference ball, which wears a little each time that a station compresses it.
import json { Json }

// The fit's work grows with the square of this.
pub const max_balls_in_service = 64

pub type BallNumber = Int where it >= 1
pub type CompressionLimit = Int where it >= 1

// Why a station needs a comparison: it has no chain, its correction is or will soon be doubtful, or
// its chain will soon be too old. `unconfirmed` is only a reason for a trip: the station's marks
// wait for the master to measure the ball.
pub type Need = unlinked | doubtful | lapsing | unconfirmed
pub Need is Json

// A request for a comparison, for the sake of `station`. `stops` are the stations that have yet to
// measure the ball, in order.
pub data Assignment { station: Text, need: Need, stops: List<Text>, lapses_at: Moment }

// A retired ball's count may be above its limit, if that has been lowered.
pub data Ball {
  compression_limit: CompressionLimit,
  compressions: Int = 0,
  retired_at: Moment? = none,
  location: Text? = none,  // a station, or none for the storeroom
  assignment: Assignment? = none,
}
  where compressions >= 0
    and (compressions < compression_limit or retired_at is not none)
    and (if assignment is some(asked) {
      retired_at is none and 1 <= asked.stops.size <= compression_limit - compressions
    } else {
      true
    })

pub fn Ball.is_retired(self) -> Bool { @retired_at is not none }

pub fn Ball.compressions_left(self) -> Int {
  if @is_retired() { 0 } else { @compression_limit - @compressions }
}

pub fn Ball.is_at(self, station: Str) -> Bool { @location is some(name) and name == station }

// Its assignment, unless that has lapsed.
pub fn Ball.open_assignment(self, now: Moment) -> Assignment? {
  assignment = try @assignment
  if now < assignment.lapses_at { assignment } else { none }
}

// Returns the ball after the station has compressed it, or none if it's retired. The station
// needn't have been asked to, and the ball must be there, wherever it was thought to be.
pub fn Ball.compressed(self, station: Str, now: Moment) -> Ball? {
  claim (result is none) == (@retired_at is not none)
  claim if result is some(ball) {
    ball.compressions == @compressions + 1
      and ball.compression_limit == @compression_limit
      and (ball.retired_at is not none) == (ball.compressions == @compression_limit)
  }

  if @is_retired() { return none }
  left = @compressions_left() - 1
  Ball {
    compression_limit: @compression_limit,
    compressions: @compressions + 1,
    retired_at: if left == 0 { some(now) } else { none },
    location: station,
    assignment: @assignment_after(station, left),
  }
}

// An assignment ends when it has no stops left, or more than the ball can take.
fn Ball.assignment_after(self, station: Str, compressions_left: Int) -> Assignment? {
  assignment = try @assignment
  stops = assignment.stops.filter(stop => stop != station)
  if 1 <= stops.size <= compressions_left { Assignment { ..assignment, stops } } else { none }
}

// Retires a ball that's lost or damaged. One that's already retired keeps its date.
pub fn Ball.retired(self, now: Moment) -> Ball {
  Ball { ..self, retired_at: @retired_at else now, assignment: none }
}

// A ball that has already reached its new limit is retired, and no limit brings one back. Its
// assignment carries on, unless that would take it past the limit.
pub fn Ball.with_limit(self, compression_limit: CompressionLimit, now: Moment) -> Ball {
  claim result.compression_limit == compression_limit
  claim result.compressions == @compressions and result.location == @location
  claim if @retired_at is none and @compressions >= compression_limit {
    result.retired_at == now
  } else {
    result.retired_at == @retired_at
  }

  claim if @assignment is some(asked) and @compressions + asked.stops.size <= compression_limit {
    result.assignment == asked
  } else {
    result.assignment is none
  }

  left = compression_limit - @compressions
  if left <= 0 { return Ball { ..@retired(now), compression_limit } }
  has_room = @assignment is some(asked) and asked.stops.size <= left
  Ball { ..self, compression_limit, assignment: if has_room { @assignment } else { none } }
}
