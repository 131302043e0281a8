// The lab's own figures, which a manager can change.
import json { Json }
import ./reading { Points }

pub type Amount = Points where 0.01 <= it <= 1000
pub type Hours = Int where 1 <= it <= 8784

// The three that describe the equipment are standard deviations.
pub data Policy {
  tolerance: Amount = 2,        // how far from the master a station may be, and still agree
  recent_hours: Hours = 168,    // how long a reading can be part of a chain
  repeatability: Amount = 0.3,  // the scatter in one reading
  daily_drift: Amount = 0.1,    // how far a station wanders in a day
  typical_wear: Amount = 0.03,  // how much one compression changes a ball
}

pub Policy is Json

pub fn Policy.window_length(self) -> Duration { 1h * @recent_hours }
