// Keeps a saved fit of the lab's older readings, so that a survey takes in the whole history while
// fitting only the newest.
import ./fit { Fit }
import ./reading { Reading }
import ./state { State }
import ./survey

// At least this many of the newest readings stay out of the saved fit. Each survey fits them
// afresh, by today's master and policy.
const refitted_readings = 1000

// The saved fit is large, so older readings wait until there's a batch of them. Data from an older
// build may have more than one change has time for.
const smallest_batch = 250
const largest_batch = 10_000

// Returns the fit as of `now`. `latest` is each station's latest reading of each of the balls.
pub fn up_to_date(state: State, master: Str, balls: [Int], latest: [Reading], now: Moment) -> Fit {
  continued(state, master, balls, readings_to_fit(state, balls, latest, now), now)
}

// The id of the last reading in the saved fit, or 0.
fn last_saved(state: State) -> Int { state.past_fit.all().keys().first() else 0 }

// Goes on from the saved fit with some later readings.
fn continued(state: State, master: Str, balls: [Int], readings: [Reading], now: Moment) -> Fit {
  stations = state.stations.all().keys()
  past = state.past_fit.get(last_saved(state))
    else return Fit(master, stations, balls, readings, state.policy, now)
  past.continued(master, stations, balls, readings, state.policy, now)
}

// Adds a batch of readings to the saved fit, if enough have grown old.
pub fn extend(edit state: State, now: Moment) {
  master = state.master else return
  start = last_saved(state)
  end = min(state.readings.size() - refitted_readings, start + largest_batch)
  if end - start < smallest_batch { return }

  // One that's dated in the future can't wait any longer for its time to come.
  balls = survey.balls_used(state)
  batch = state.readings.all()
    .after(start)
    .through(end)
    .values()
    .map(reading => { Reading { ..reading, taken_at: min(reading.taken_at, now) } })

  last = batch.last() else panic("a reading is never removed")
  used = batch.filter(reading => balls.has(reading.ball))
  var past = continued(state, master, balls, used, last.taken_at)
  past.thin_sightings()
  state.past_fit.remove(start)
  state.past_fit.put(end, past)
}

// The readings since the saved fit. If that's far behind, some have to be left out, but never the
// `latest`, which chains are made of.
fn readings_to_fit(state: State, balls: [Int], latest: [Reading], now: Moment) -> List<Reading> {
  start = last_saved(state)
  newest = state.readings.all().after(start).reversed()
  var readings = newest.limit(refitted_readings + smallest_batch).values()
  readings.append(latest.filter(reading => reading.id > start))
  readings.retain(reading => balls.has(reading.ball) and reading.taken_at <= now)
  readings.sort_by_int(reading => reading.id)
  readings.dedup()
  readings
}
