// A manager's record of what to add to a run of one station's raw values, with hindsight.
import json { Json }
import ./chain { Comparison }
import ./reading { Points }

pub type Reason = Text where 1 <= it.size <= 200

// `by` is the member's name and not their id, so that it outlasts their account.
pub data Signature is Json { reason: Reason, by: Text, at: Moment }

// It has all that it rests on, so no later reading, master or policy can change it.
pub data Revision {
  station: Text,
  master: Text,
  first: Int,
  last: Int,
  results: Int,  // how many of the results from `first` to `last` are the station's
  offset: Points,
  correction: Int?,  // none if it's by pairs of readings
  comparisons: List<Comparison>,
  made: Signature,
  withdrawn: Signature? = none,
}
