// The times when a station was out of agreement.
//
// Nobody knows when between two checks a station went out, so a spell reaches back to its last good
// check, and lasts until it's found in agreement again. Both ends are ids and not times, so they
// don't depend on the clock.
import ./correction { Standing }
import ./gaps
import ./results { Result }
import ./state { State }
import ./station { Station }
import ./survey { Survey }

// A spell's key is its station, and the id of the reading that was that station's last good check.
pub data Spell {
  shown_by: Int,             // the first correction that found the station out of agreement
  last_result: Int? = none,  // the lab's latest result when the spell ended
}

// Starts or ends a spell, as a new correction calls for. `check` is the id of the station's latest
// reading that could be compared with another station's, or 0.
pub fn note_standing(
  edit state: State,
  survey: Survey,
  name: Str,
  standing: Standing,
  correction: Int,
  check: Int,
) {
  station = state.stations.get(name) else panic("a correction is for a station")
  key = (Text(name), station.last_good_check)
  spell = state.spells.get(key)
  gaps.revise(edit state, survey, name, correction)
  if standing is :in_agreement and check > station.last_good_check and name != survey.master {
    gaps.judge_new(edit state, survey, name, station.last_good_check, check, correction)
  }

  match standing {
    :out_of_agreement => state.spells.put(key, Spell { shown_by: spell?.shown_by else correction })
    :in_agreement => {
      if spell is some(open) and open.last_result is none {
        state.spells.put(key, Spell { ..open, last_result: state.results.size() })
      }

      state.stations.put(name, Station {
        ..station,
        last_good_check: max(station.last_good_check, check),
      })
    }
    :doubtful | :unlinked => {}
  }
}

// If the result was taken while its station was out, returns the id of the correction that showed
// it.
pub fn shown_out_by(state: State, id: Int, taken: Result) -> Int? {
  shown_by_spell(state, id, taken) else gaps.shown_out_by(state, taken)
}

fn shown_by_spell(state: State, id: Int, taken: Result) -> Int? {
  // A station's spells end in the order that they start, so only the last to start can matter.
  started = state.spells.all().under(taken.station).through((taken.station, taken.last_reading))
  spell = try started.reversed().limit(1).values().first()
  if spell.last_result is some(last) and id > last { none } else { spell.shown_by }
}
