// What's true of all the stored rows, for the proofs of `State.rules`. A new lab starts out this
// way, and every change is proved to keep it so. None of it is checked as the server runs.
import ./ball { BallNumber }
import ./mark_rules
import ./state { State }

pub proof fn new_state_is_valid() {
  claim has_readings_by_id(State {})
  claim every number: BallNumber { uncounted_readings(State {}, number) == 0 }
  claim holds_current_corrections(State {})
  claim marks_name_own_corrections(State {})
  claim marks_end_in_time(State {}) and master_has_no_open_spell(State {})
  claim out_stations_have_spells(State {})
  claim revises_only_the_past(State {})
}

// A reading is stored under its own id, which is no more than their count.
pub spec fn has_readings_by_id(state: State) -> Bool {
  every id: Int {
    if state.readings.row(id) is some(reading) { reading.id == id and id <= state.readings.size() }
  }
}

pub spec fn is_past(state: State, reading: Int) -> Bool {
  if has_readings_by_id(state) { reading <= state.readings.size() }
}

pub spec fn readings_of(state: State, number: BallNumber) -> Int {
  state.readings.sum(reading => if reading.ball == number { 1 } else { 0 })
}

// How far a ball's count of compressions is behind its readings. It starts at 0, and never changes.
pub spec fn uncounted_readings(state: State, number: BallNumber) -> Int {
  readings_of(state, number) - (state.balls.row(number)?.compressions else 0)
}

// The correction that a station holds is its own, and is by today's master and policy.
pub spec fn holds_current_corrections(state: State) -> Bool {
  every name: Text {
    if state.stations.row(name)?.correction is some(id) {
      state.corrections.row(id) is some(correction)
        and correction.station == name
        and state.master == correction.master
        and state.policy == correction.policy
    }
  }
}

pub spec fn is_correction_of(state: State, id: Int, station: Text) -> Bool {
  state.corrections.row(id)?.station == station
}

// Each spell and gap names a correction of its own station.
pub spec fn marks_name_own_corrections(state: State) -> Bool {
  every key: (Text, Int) {
    (if state.spells.row(key) is some(spell) { is_correction_of(state, spell.shown_by, key.0) })
      and (if state.gaps.row(key) is some(gap) { is_correction_of(state, gap.correction, key.0) })
  }
}

// An open spell is kept under its station's last good check, and takes in every result that the
// station has yet to take. No other spell or gap takes in any of those.
pub spec fn marks_end_in_time(state: State) -> Bool {
  has_readings_by_id(state)
    and checks_are_past(state)
    and spells_end_in_time(state)
    and gaps_end_in_time(state)
}

spec fn checks_are_past(state: State) -> Bool {
  every name: Text {
    if state.stations.row(name) is some(station) {
      station.last_good_check <= state.readings.size()
    }
  }
}

spec fn spells_end_in_time(state: State) -> Bool {
  every key: (Text, Int) {
    if state.spells.row(key) is some(spell) {
      (spell.from else key.1) <= state.readings.size() and match spell.last_result {
        some(end) => end <= state.results.size()
        none => state.stations.row(key.0)?.last_good_check == key.1
      }
    }
  }
}

pub spec fn gaps_end_in_time(state: State) -> Bool {
  every key: (Text, Int) {
    if state.gaps.row(key) is some(gap) {
      gap.until <= state.readings.size() and (gap.last_result else 0) <= state.results.size()
    }
  }
}

pub spec fn master_has_no_open_spell(state: State) -> Bool {
  if state.master is some(name) { has_no_open_spell(state, name) }
}

pub spec fn has_no_open_spell(state: State, name: Text) -> Bool {
  station = state.stations.row(name) else return true
  spell = state.spells.row((name, station.last_good_check)) else return true
  spell.last_result is not none
}

pub spec fn out_stations_have_spells(state: State) -> Bool {
  every name: Text {
    if state.stations.row(name)?.correction is some(id) {
      state.corrections.row(id) is some(correction)
        and (not correction.shows_out() or mark_rules.has_open_spell(state, name, false))
    }
  }
}

// No result's id is above their count, and no revision reaches further.
pub spec fn revises_only_the_past(state: State) -> Bool {
  every id: Int {
    (state.results.row(id) is none or id <= state.results.size())
      and (if state.revisions.row(id) is some(revision) { revision.last <= state.results.size() })
  }
}
