// A reference ball, which wears a little each time that a station compresses it.

// The fit's work grows with the square of this.
pub const max_balls_in_service = 64

pub type BallNumber = Int where it >= 1
pub type CompressionLimit = Int where it >= 1

pub data Ball {
  compression_limit: CompressionLimit,
  compressions: Int = 0,
  retired_at: Moment? = none,
}
  where 0 <= compressions <= compression_limit
    and (compressions < compression_limit or retired_at is not none)

pub fn Ball.is_retired(self) -> Bool { @retired_at is not none }

// Returns the ball after one more compression, or none if it's retired.
pub fn Ball.compressed(self, now: Moment) -> Ball? {
  claim (result is none) == (@retired_at is not none)
  claim if result is some(ball) {
    ball.compressions == @compressions + 1
      and ball.compression_limit == @compression_limit
      and (ball.retired_at is not none) == (ball.compressions == @compression_limit)
  }

  if @is_retired() { return none }
  compressions = @compressions + 1
  retired_at = if compressions == @compression_limit { some(now) } else { none }
  Ball { ..self, compressions, retired_at }
}

// Retires a ball that's lost or damaged. One that's already retired keeps its date.
pub fn Ball.retired(self, now: Moment) -> Ball { Ball { ..self, retired_at: @retired_at else now } }
