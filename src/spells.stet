// The times when a station's corrections found it out of agreement.
//
// Nobody knows when between two checks a station went out, so a spell reaches back to the last
// reading that's known to come before that, and lasts until it's found in agreement again. Both
// ends are ids and not times, so they don't depend on the clock.
import server/store
import ./correction { Correction }
import ./gaps
import ./onset { Fault }
import ./results { Result }
import ./state { State }
import ./survey { Survey, newest_readings_used }

// A spell's key is its station, and the id of the reading that was that station's last good check.
pub data Spell {
  shown_by: Int,             // the first correction that found the station out of agreement
  last_result: Int? = none,  // the lab's latest result when the spell ended
  from: Int? = none,         // the reading that it reaches back to, which by default is its key's
}

fn Spell.start(self, key: (Text, Int)) -> Int { @from else key.1 }

pub data SpellIndexes { end: store.Index<(Text, Int)> }

pub SpellIndexes is store.Indexes<(Text, Int), Spell> {
  fn add_keys(edit self, key: (Text, Int), spell: Spell) {
    @end.add((key.0, spell.last_result else Int.max_value()))
  }
}

// Brings a station's spells and gaps up to date with its new correction, which has this id.
pub fn note_correction(edit state: State, survey: Survey, id: Int, correction: Correction) {
  name = correction.station
  station = state.stations.get(name) else panic("a correction is for a station")
  key = (name, station.last_good_check)
  gaps.revise(edit state, survey, name, id)
  match correction.standing(survey.now) {
    :out_of_agreement => note_out(edit state, survey, key, id, reads_high: correction.offset < 0)
    :in_agreement => note_agreement(edit state, survey, key, id)
    :doubtful | :unlinked => {}
  }
}

// Starts a spell, or goes on with one.
fn note_out(
  edit state: State,
  survey: Survey,
  key: (Text, Int),
  correction: Int,
  reads_high: Bool,
) {
  (station, good_check) = key
  known = state.spells.get(key)

  // Who moved may only show later, so that's asked again until the fit has left the check behind.
  out_by = state.readings.size()
  is_open = known is some(spell) and spell.last_result is none
  if is_open and good_check <= out_by - newest_readings_used { return }

  found =
    onset.last_reading_before(state, survey, Fault { station, good_check, out_by, reads_high })

  // But only a move of the master is news. If the station has moved since, it was being adjusted.
  if is_open and found >= good_check { return }
  from = min(found, known?.start(key) else found)
  state.spells.put(key, Spell { shown_by: known?.shown_by else correction, from })

  // A move of the master may reach back past spells that have ended.
  for earlier in state.spells.all().after((station, from)).before(key).keys() {
    _ = state.spells.update(earlier, spell => { spell.from = min(from, spell.start(earlier)) })
  }
}

// Ends any spell, and records any new good check.
fn note_agreement(edit state: State, survey: Survey, key: (Text, Int), correction: Int) {
  (name, good_check) = key
  if state.spells.get(key) is some(open) and open.last_result is none {
    state.spells.put(key, Spell { ..open, last_result: state.results.size() })
  }

  check = survey.latest_check(name)
  if check <= good_check { return }
  _ = state.stations.update(name, station => { station.last_good_check = check })
  if name != survey.master {
    gaps.judge_new(edit state, survey, name, good_check, check, correction)
  }
}

// If the result was taken in a spell or a gap, returns the id of the correction that showed it.
pub fn shown_out_by(state: State, id: Int, taken: Result) -> Int? {
  // A station's spells start in the order that they end, so only the next to end can matter.
  unended = state.spells.all_by(it => it.end).under(taken.station).from((taken.station, id))
  if unended.limit(1).to_list() is [(key, spell)] and spell.start(key) <= taken.last_reading {
    return spell.shown_by
  }

  gaps.shown_out_by(state, taken)
}
