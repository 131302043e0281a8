// What's true of all the stored rows, for the proofs of `State.rules`. A new lab starts out this
// way, and every change is proved to keep it so. None of it is checked as the server runs.
import ./ball { BallNumber }
import ./state { State }

pub proof fn new_state_is_valid() {
  claim has_readings_by_id(State {})
  claim every number: BallNumber { uncounted_readings(State {}, number) == 0 }
  claim holds_current_corrections(State {})
}

// A reading is stored under its own id.
pub spec fn has_readings_by_id(state: State) -> Bool {
  every id: Int {
    if state.readings.row(id) is some(reading) { reading.id == id }
  }
}

pub spec fn readings_of(state: State, number: BallNumber) -> Int {
  state.readings.sum(reading => if reading.ball == number { 1 } else { 0 })
}

// How far a ball's count of compressions is behind its readings. It starts at 0, and never changes.
pub spec fn uncounted_readings(state: State, number: BallNumber) -> Int {
  readings_of(state, number) - (state.balls.row(number)?.compressions else 0)
}

// The correction that a station holds is its own, and is by today's master and policy.
pub spec fn holds_current_corrections(state: State) -> Bool {
  every name: Text {
    if state.stations.row(name)?.correction is some(id) {
      state.corrections.row(id) is some(correction)
        and correction.station == name
        and state.master == correction.master
        and state.policy == correction.policy
    }
  }
}
