// Searches back through one station's readings of a ball, without looking at them all.
import ./reading { Reading }
import ./state { State }
import ./validity { is_past }

// How many readings of a ball are looked at one by one, so that the work doesn't grow with the
// lab's history.
pub const most_scanned = 20

// Looks for the last reading that `is_wanted`, among the same station's of the same ball through
// the `later` one. Beyond the nearest, it takes ever longer steps, and so may miss a short run.
pub fn search_back(state: State, later: Reading, is_wanted: fn(Reading) -> Bool) -> Reading? {
  claim if result is some(reading) { is_past(state, reading.id) }

  Reading { station, ball, .. } = later
  first = try state.reading_after(station, ball, 0)
  var end = later.id + 1, step = 1, tried = 0
  while end > first.id {
    found = try state.reading_through(station, ball, max(end - step, first.id))
    if is_wanted(found) { return end_of_run(state, found, end, is_wanted) }
    (end, tried) = (found.id, tried + 1)
    if tried >= most_scanned { step *= 2 }
  }

  none
}

// Finds by halving where a run of wanted readings ends, between `start` and the one with the id
// `end`.
fn end_of_run(state: State, start: Reading, end: Int, is_wanted: fn(Reading) -> Bool) -> Reading {
  claim if is_past(state, start.id) { is_past(state, result.id) }

  var found = start, low = start.id, high = end
  while high - low > 1 {
    middle = (low + high) / 2
    reading = state.reading_through(start.station, start.ball, middle) else panic("`start` is one")
    if is_wanted(reading) { (found, low) = (reading, middle) } else { high = middle }
  }

  found
}
