// Works out whether the balls themselves have changed, which could excuse a station's odd readings.
import ./fit { Fit, Sighting, is_beyond_scatter }
import ./state { State }

// What became of a ball between two sightings. After a `fluke`, it seemed to change and hadn't.
pub type Outcome = same | changed | fluke

// `from` and `to` are the ids of readings.
data Step { ball: Int, from: Int, to: Int, outcome: Outcome }

// The steps are in the order that they end.
pub type BallChanges { steps: List<Step> }

// Leaves out the sightings of the station that's being judged, since those are what's in question.
pub fn seen_by_others(state: State, fitted: Fit, station: Str) -> BallChanges {
  var steps = List<Step>()
  for ball, sightings in fitted.sightings {
    var last: Int? = none
    for at, later in sightings {
      if later.reading.station == station { continue }
      if last is some(previous) {
        earlier = sightings[previous]
        var step = Step { ball, from: earlier.reading.id, to: later.reading.id, outcome: :same }
        if is_beyond_scatter(fitted.excess(later, earlier)) {
          step = match refutation(state, fitted, earlier, later, sightings.get(at + 1)) {
            some(id) => Step { ..step, to: id, outcome: :fluke }
            none => Step { ..step, outcome: :changed }
          }
        }

        steps.push(step)
        if step.outcome is :fluke { continue }
      }

      last = at
    }
  }

  steps.sort_by_int(step => step.to)
  BallChanges { steps }
}

// If the `next` sighting, or the master's next reading, finds the ball as it was before the `odd`
// one, returns that reading's id. The master's own odd sighting stands, since it may have moved and
// back.
fn refutation(state: State, fitted: Fit, before: Sighting, odd: Sighting, next: Sighting?) -> Int? {
  if odd.reading.station == fitted.master { return none }
  by_master = state.reading_after(fitted.master, odd.reading.ball, odd.reading.id)
  values = [next, by_master.map(reading => fitted.as_read(reading))].filter_map(value => value)
  values.first_where(value => {
    is_beyond_scatter(fitted.excess(value, odd))
      and not is_beyond_scatter(fitted.excess(value, before))
  })?.reading.id
}

// Whether this has become of any ball, since the reading with this id.
pub fn BallChanges.has_since(self, outcome: Outcome, id: Int) -> Bool {
  @steps.any(step => step.to > id and step.outcome == outcome)
}

// Whether a change in a ball may have come between the readings with these ids.
pub fn BallChanges.may_fall_between(self, from: Int, to: Int) -> Bool {
  @steps.any(step => step.outcome is :changed and step.to > from and step.from < to)
}

// Whether 0, 1, or 2 or more balls may have changed between these readings. The first to be seen
// unchanged across the later one settles that no more did.
pub fn BallChanges.count_between(self, from: Int, to: Int) -> Int {
  var changed: Int? = none
  for step in @steps[@steps.partition_point(step => step.to < from)..] {
    if step.from >= to { continue }
    if step.outcome is :changed {
      if changed is some(ball) and ball != step.ball { return 2 }
      changed = step.ball
    } else if step.to > to {
      break
    }
  }

  if changed is none { 0 } else { 1 }
}
