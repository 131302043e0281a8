// How spells and gaps may change, for `State.rules`. These are kept apart from the code that makes
// the changes, and use none of it.
import ./correction { Correction, Standing }
import ./gaps { Gap }
import ./spells { Spell }
import ./state { State }

// The standing that the station's latest correction gives it.
pub fn standing_of(state: State, station: Str, now: Moment) -> Standing {
  id = state.stations.get(station)?.correction else return :unlinked
  state.corrections.get(id)?.standing(now) else :unlinked
}

// A spell gives up no marks, unless it was only inferred and is withdrawn as it ends. It ends only
// when its station `agrees`, and then takes in all of the lab's `results` so far.
pub fn spell_keeps_marks(
  check: Int,
  earlier: Spell?,
  later: Spell?,
  agrees: Bool,
  results: Int,
) -> Bool {
  was = earlier else return true
  spell = later else return false
  if was.basis is :withdrawn { return true }

  keeps_end = if spell.last_result is none or spell.last_result == was.last_result {
    spell.basis is not :withdrawn
  } else {
    was.last_result is none and agrees and spell.last_result == results
  }

  keeps_end
    and spell.shown_by == was.shown_by
    and (spell.from else check) <= (was.from else check)
    and (was.basis is :inferred or spell.basis is :compared)
}

// Whether the station has a spell that's open, and that can't be withdrawn if the correction is
// sure.
pub fn has_open_spell(state: State, station: Str, is_sure: Bool) -> Bool {
  check = state.stations.get(station)?.last_good_check else return false
  spell = state.spells.get((station, check)) else return false
  spell.last_result is none
    and (spell.basis is :compared or spell.basis is :inferred and not is_sure)
}

// Whether it's too late for any reading to overturn a gap, which was `decided` with this
// correction.
pub fn is_settled(gap: Gap, decided: Correction?, today: State) -> Bool {
  gap.has_ended and gap.awaited.is_empty()
    or gap.until <= today.readings.size() - 1000
    or gap.judged_at < today.master_since
    or decided is some(correction)
      and (today.master != correction.master
        or today.policy.tolerance != correction.policy.tolerance)
}

// A gap stays as it was, except that any marks may reach further back.
pub fn gap_stands(earlier: Gap?, later: Gap?) -> Bool {
  was = earlier else return true
  gap = later else return false
  keeps_marks = match (was.out_from, gap.out_from) {
    (some(from), some(reach)) => reach <= from
    (none, none) => true
    else => false
  }

  keeps_marks and gap == Gap { ..was, out_from: gap.out_from }
}

// A gap stays as it was, except that marks which were going on take in all the lab's `results`.
pub fn gap_only_goes_on(was: Gap, later: Gap?, results: Int) -> Bool {
  was.last_result is not none and later == Gap { ..was, last_result: results }
}

// All that may happen to a spell of the master's is that it ends, if it was open from before.
pub fn spell_only_ends(earlier: Spell?, later: Spell?) -> Bool {
  earlier == later
    or earlier is some(was)
      and later is some(spell)
      and was.last_result is none
      and spell.last_result is not none
      and spell.from == was.from
      and (spell.basis == was.basis or spell.basis is :withdrawn)
}
