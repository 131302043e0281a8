// What a station measured when it compressed a reference ball.
import json { Json }
import ./ball { BallNumber }

// The lab's unit of firmness. Differences are in points too, and may be negative.
pub type Points = Decimal(2)
pub type Firmness = Points where 0 <= it <= 1000

// `compression` says how worn the ball was: it's 1 for the ball's first reading. A reading has its
// own `id`, since chains hold copies of it.
pub data Reading {
  id: Int,
  station: Text,
  ball: BallNumber,
  compression: Int,
  firmness: Firmness,
  taken_at: Moment,
}

pub Reading is Json
