// What hindsight makes of one of a station's readings, against the master's value for the ball.

// A reading is `high` or `low` if it's beyond the tolerance, and no change in its ball explains it.
pub type Side = within | high | low | unclear

pub fn Side.is_odd(self) -> Bool { self is :high | :low }

// What decided the side, which depends on when the master has measured the ball:
// - `bracketed`: before and since. Those two readings decide, and no later one can change that.
// - `provisional`: not since. The nearest sightings of the ball at other stations decide for now.
// - `witnessed`: only since, and those sightings were enough to decide.
// - `first_reading`: only since, and they weren't. The master's first reading is taken at its word.
pub type Grounds = bracketed | provisional | witnessed | first_reading(FirstReading)

// The master's first reading of a ball `is_alone` if no other bears it out, so that it may be a
// fluke. `leaning` is the side by the master's readings alone, even where another station or one
// changed ball speaks against them and leaves the verdict unclear.
pub data FirstReading { id: Int, is_alone: Bool, leaning: Side }

// Whatever its side and grounds, a reading `is_contradicted` if it's beyond the tolerance from the
// master's last reading of the ball before it, or from the master's first since.
pub data Verdict { reading: Int, ball: Int, side: Side, grounds: Grounds, is_contradicted: Bool }

// Whether the master has measured the ball since.
pub fn Verdict.is_confirmed(self) -> Bool { @grounds is not :provisional }

pub fn Verdict.is_final(self) -> Bool { @grounds is :bracketed }

// The id of the master's reading that decided it, if nothing bears that one out.
pub fn Verdict.rests_only_on(self) -> Int? {
  if @grounds is :first_reading(first) and first.is_alone { first.id } else { none }
}

// The side that it takes if it's unclear, and a neighbor on that side bears it out.
pub fn Verdict.leaning(self) -> Side {
  if @grounds is :first_reading(first) { first.leaning } else { :unclear }
}

// Whether the reading is odd, or is at odds with one of the master's.
pub fn Verdict.is_questionable(self) -> Bool { @side.is_odd() or @is_contradicted }
