// A result is a station's measurement of a researcher's sample, and not of a reference ball.
import json { Json }
import ./correction { Standing }
import ./gaps
import ./reading { Firmness, Points }
import ./state { State }

pub type SampleName = Text where 1 <= it.size <= 200

// The value and the id of its correction are one record, so that neither can be left out.
pub data Corrected is Json { firmness: Points, correction: Int }

pub data Result {
  station: Text,
  sample: SampleName,
  raw: Firmness,
  corrected: Corrected?,
  standing: Standing,  // the station's, as far as anyone knew at the time
  taken_at: Moment,
  last_reading: Int,  // the id of the lab's latest reading at the time
}

// Saves a result, with the correction that's in force now, if there is one.
pub fn record(
  edit state: State,
  station: Str,
  sample: SampleName,
  raw: Firmness,
  now: Moment,
) -> (Int, Result) {
  // What's saved is just what the station sent, and it's corrected whenever it can be.
  claim state.results.row(result.0) == result.1
  claim result.1.station == station and result.1.raw == raw and result.1.taken_at == now
  claim (result.1.corrected is none) == ((old state).correction_for(station, now) is none)

  var taken = Result {
    station,
    sample,
    raw,
    corrected: none,
    standing: :unlinked,
    taken_at: now,
    last_reading: state.readings.size(),
  }

  if state.correction_for(station, now) is some((id, correction)) {
    taken.corrected = Corrected { firmness: raw + correction.offset, correction: id }
    taken.standing = correction.standing(now)
  }

  id = state.results.size() + 1
  state.results.insert(id, taken)
  gaps.note_result(edit state, station)
  (id, taken)
}
