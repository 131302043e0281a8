// What's true of all the stored rows, for the proofs of `State.rules`. A new lab starts out this
// way, and every change is proved to keep it so. None of it is checked as the server runs.
import ./state { State }

pub proof fn new_state_is_valid() { claim holds_current_corrections(State {}) }

// The correction that a station holds is its own, and is by today's master and policy.
pub spec fn holds_current_corrections(state: State) -> Bool {
  every name: Text {
    if state.stations.row(name)?.correction is some(id) {
      state.corrections.row(id) is some(correction)
        and correction.station == name
        and state.master == correction.master
        and state.policy == correction.policy
    }
  }
}
