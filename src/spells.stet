// The times when a station's corrections found it out of agreement.
//
// Nobody knows when between two checks a station went out, so a spell reaches back to the last
// reading that's known to come before that, and lasts until it's found in agreement again. Both
// ends are ids and not times, so they don't depend on the clock.
import server/store
import ./ball_changes
import ./correction { Correction }
import ./gaps
import ./mark_rules
import ./onset { Fault }
import ./results { Result }
import ./state { State }
import ./survey { Survey }
import ./validity

// A station may read so far off that it's out even by balls that are in doubt. Such a spell is only
// inferred. It's withdrawn if the balls turn out to have changed, and then marks nothing.
pub type Basis = compared | inferred | withdrawn

// A spell's key is its station, and the id of the reading that was that station's last good check.
pub data Spell {
  shown_by: Int,             // the first correction that found the station out of agreement
  last_result: Int? = none,  // the lab's latest result when the spell ended
  from: Int? = none,         // the reading that it reaches back to, which by default is its key's
  basis: Basis = :compared,
}

fn Spell.start(self, key: (Text, Int)) -> Int { @from else key.1 }

pub data SpellIndexes { end: store.Index<(Text, Int)> }

pub SpellIndexes is store.Indexes<(Text, Int), Spell> {
  fn add_keys(edit self, key: (Text, Int), spell: Spell) {
    if spell.basis is :withdrawn { return }
    @end.add((key.0, spell.last_result else Int.max_value()))
  }
}

pub spec fn has_same_marks(after: State, before: State, name: Text) -> Bool {
  every check: Int {
    after.spells.row((name, check)) == before.spells.row((name, check))
      and after.gaps.row((name, check)) == before.gaps.row((name, check))
  }
}

// Every other station is as it was, and so are its marks.
pub spec fn changes_only(after: State, before: State, name: Text) -> Bool {
  every other: Text {
    other == name
      or after.stations.row(other) == before.stations.row(other)
        and has_same_marks(after, before, other)
  }
}

// A station's marks have changed as `mark_rules` allows, for this new correction.
pub spec fn follows(after: State, before: State, correction: Correction, now: Moment) -> Bool {
  (name, standing) = (correction.station, correction.standing(now))
  is_sure = correction.uncertainty < correction.policy.tolerance
  (standing is not :out_of_agreement or mark_rules.has_open_spell(after, name, is_sure))
    and gaps.keeps_settled(after, before, name)
    and every check: Int {
      (earlier, later) = (before.spells.row((name, check)), after.spells.row((name, check)))
      mark_rules.spell_keeps_marks(
        check,
        earlier,
        later,
        standing is :in_agreement,
        after.results.size(),
      )
    }
}

// The station has no new marks, and any spell that it had open has ended.
pub spec fn gains_no_marks(after: State, before: State, name: Text) -> Bool {
  has_ended = not validity.marks_end_in_time(before) or validity.has_no_open_spell(after, name)
  has_ended and every check: Int {
    key = (name, check)
    after.gaps.row(key) == before.gaps.row(key)
      and mark_rules.spell_only_ends(before.spells.row(key), after.spells.row(key))
  }
}

// Brings a station's spells and gaps up to date with its new correction, which has this id.
pub fn note_correction(edit state: State, survey: Survey, id: Int, correction: Correction) {
  proved require validity.is_correction_of(state, id, correction.station)
  proved require survey.is_of(state)

  claim changes_only(state, old state, correction.station)
  claim state.stations.row(correction.station) is not none
  claim if validity.marks_end_in_time(old state) { validity.marks_end_in_time(state) }
  claim follows(state, old state, correction, survey.now)
  claim if correction.station == survey.master and correction.is_neutral() {
    gains_no_marks(state, old state, correction.station)
  }

  claim if validity.marks_name_own_corrections(old state) {
    validity.marks_name_own_corrections(state)
  }

  name = correction.station
  station = state.stations.get(name) else panic("a correction is for a station")
  key = (name, station.last_good_check)
  if name != survey.master { gaps.revise(edit state, survey, name, id) }
  match correction.standing(survey.now) {
    :out_of_agreement => note_out(edit state, survey, key, id, correction)
    :in_agreement => note_agreement(edit state, survey, key, id)
    :doubtful | :unlinked => {}
  }
}

pub fn is_in_one(state: State, station: Str) -> Bool {
  key = (station, state.last_good_check(station))
  state.spells.get(key) is some(spell) and spell.last_result is none
}

// Starts a spell, or goes on with one.
fn note_out(edit state: State, survey: Survey, key: (Text, Int), id: Int, correction: Correction) {
  proved require state.stations.row(key.0)?.last_good_check == key.1

  claim if validity.marks_end_in_time(old state) { validity.marks_end_in_time(state) }

  (station, good_check) = key
  fault = Fault {
    station,
    good_check: onset.trusted_check(state, survey, station, good_check, :found_out),
    out_by: state.readings.size(),
    reads_high: correction.offset < 0,
  }

  known = state.spells.get(key)
  var spell = if known is some(earlier) and earlier.basis is not :withdrawn {
    Spell {
      ..earlier,
      last_result: none,
      from: revised_start(state, survey, fault, good_check, earlier.start(key)),
    }
  } else {
    Spell { shown_by: id, from: onset.start_of_marks(state, survey, fault), basis: :inferred }
  }

  if correction.uncertainty < correction.policy.tolerance { spell.basis = :compared }
  state.spells.put(key, spell)

  // It may reach back past the starts of spells that have ended.
  from = spell.start(key)
  for ended in starting_after(state, key, from) {
    _ = state.spells.update(ended, past => { past.from = min(from, past.start(ended)) })
  }
}

// The keys of the station's spells before this one that start after `from`.
fn starting_after(state: State, key: (Text, Int), from: Int) -> List<(Text, Int)> {
  claim every found in result { found.0 == key.0 and found.1 < key.1 }

  var keys = List<(Text, Int)>()
  for row in state.spells.all().under(key.0).before(key).reversed() {
    if row.value().start(row.key()) <= from { break }
    keys.push(row.key())
  }

  keys
}

// That the master moved, or that the last check wasn't good, may only show after a spell has begun.
// So those are looked for until enough readings have followed that check to settle it.
fn revised_start(state: State, survey: Survey, fault: Fault, check: Int, start: Int) -> Int {
  claim result <= start

  if check <= fault.out_by - gaps.readings_until_settled { return start }
  found = onset.start_of_marks(state, survey, fault)
  if found < check { min(found, start) } else { start }
}

// Ends any spell, and records any new good check.
fn note_agreement(edit state: State, survey: Survey, key: (Text, Int), correction: Int) {
  proved require validity.is_correction_of(state, correction, key.0)
  proved require survey.is_of(state)

  claim if validity.marks_name_own_corrections(old state) {
    validity.marks_name_own_corrections(state)
  }

  (name, good_check) = key
  if state.spells.get(key) is some(open) and open.last_result is none {
    is_mistaken = open.basis is :inferred and is_explained(state, survey, key, open.shown_by)
    basis = if is_mistaken { Basis.withdrawn } else { open.basis }
    state.spells.put(key, Spell { ..open, last_result: state.results.size(), basis })
  }

  check = survey.latest_check(name)
  if check <= good_check { return }
  _ = state.stations.update(name, station => { station.last_good_check = check })
  if name != survey.master {
    from = onset.trusted_check(state, survey, name, good_check, :new_check)
    gaps.judge_new(edit state, survey, name, from, check, correction)
  }
}

// Whether a change in the balls explains why a station that now agrees was found out. A new master
// or a wider tolerance would make it agree in any case, and a later change explains nothing.
fn is_explained(state: State, survey: Survey, key: (Text, Int), shown_by: Int) -> Bool {
  (station, good_check) = key
  shown = state.corrections.get(shown_by) else panic("a correction is never removed")
  if shown.master != survey.master or shown.policy.tolerance < survey.policy.tolerance {
    return false
  }

  found_at = shown.chain.links.map(link => max(link.near.id, link.far.id)).max()
    else panic("only the master's chain is empty, and it's never out")
  ball_changes.seen_by_others(state, survey.fit, station).may_fall_between(good_check, found_at)
}

// None of its station's spells or gaps takes in the result, which has this id.
pub spec fn is_clear(state: State, id: Int, taken: Result) -> Bool {
  every check: Int {
    key = (taken.station, check)
    in_spell = state.spells.row(key) is some(spell)
      and spell.basis is not :withdrawn
      and (spell.from else check) <= taken.last_reading
      and id <= (spell.last_result else id)
    in_gap = state.gaps.row(key) is some(gap)
      and gap.out_from is some(from)
      and from <= taken.last_reading
      and (taken.last_reading < gap.until or gap.last_result is some(last) and id <= last)
    not in_spell and not in_gap
  }
}

// If the result was taken in a spell or a gap, returns the id of the correction that showed it.
pub fn shown_out_by(state: State, id: Int, taken: Result) -> Int? {
  claim if is_clear(state, id, taken) { result is none }
  claim if validity.marks_name_own_corrections(state) and result is some(correction) {
    validity.is_correction_of(state, correction, taken.station)
  }

  // A station's spells start in the order that they end, so only the next to end can matter.
  if next_to_end(state, taken.station, id) is some((key, spell))
      and spell.start(key) <= taken.last_reading {
    return spell.shown_by
  }

  gaps.shown_out_by(state, id, taken)
}

// The first of the station's spells to end, of those that hadn't before the result with this id.
fn next_to_end(state: State, station: Str, id: Int) -> ((Text, Int), Spell)? {
  claim if result is some((key, spell)) {
    state.spells.row(key) == spell
      and key.0 == station
      and spell.basis is not :withdrawn
      and id <= (spell.last_result else id)
  }

  unended = state.spells.all_by(it => it.end).under(station).from((station, id))
  unended.limit(1).to_list().first()
}
