// Issues new corrections when the readings, the master or the policy change, and brings the marks
// up to date with them.
import ./chain { Window }
import ./correction { Correction }
import ./dispatch
import ./gaps
import ./mark_rules
import ./policy { Policy }
import ./saved_fit
import ./spells
import ./state { State }
import ./survey { Survey, has_stored_links, take_survey }
import ./validity

pub fn make_master(edit state: State, name: Str, now: Moment) {
  proved require state.stations.row(name) is not none

  if state.master is some(former) and former != name {
    dispatch.withdraw(edit state, former)
    state.master_since = state.readings.size()
  }

  state.master = name
  _ = recalibrate(edit state, now)
}

pub fn set_policy(edit state: State, policy: Policy, now: Moment) {
  if policy.tolerance != state.policy.tolerance { state.tolerance_since = state.readings.size() }
  state.policy = policy
  _ = recalibrate(edit state, now)
}

// If the station has a correction, it's one that has been issued for it since `before`, and its
// marks have followed from that. Otherwise only its unsettled gaps may have changed. The master
// always has one.
spec fn is_renewed(after: State, before: State, name: Text, now: Moment) -> Bool {
  if after.stations.row(name)?.correction is some(id) {
    before.corrections.row(id) is none
      and after.corrections.row(id) is some(correction)
      and correction.station == name
      and after.master == correction.master
      and after.policy == correction.policy
      and (name != correction.master
        or correction.is_neutral() and spells.gains_no_marks(after, before, name))
      and (not correction.shows_out() or mark_rules.has_open_spell(after, name, false))
      and spells.follows(after, before, correction, now)
  } else {
    (after.master != name
        or after.stations.row(name) is none and spells.has_same_marks(after, before, name))
      and gaps.keeps_settled(after, before, name)
      and every check: Int {
        after.spells.row((name, check)) == before.spells.row((name, check))
      }
  }
}

// Each correction that has been issued since `before` is held by its station.
spec fn holds_new_corrections(after: State, before: State) -> Bool {
  every id: Int {
    if before.corrections.row(id) is some(was) {
      after.corrections.row(id) == was
    } else if after.corrections.row(id) is some(correction) {
      after.stations.row(correction.station)?.correction == id
    }
  }
}

// Each correction that has been issued since `before` has a chain of recent comparisons.
spec fn links_new_corrections(after: State, before: State, now: Moment) -> Bool {
  every id: Int {
    if before.corrections.row(id) is none and after.corrections.row(id) is some(correction) {
      after.master == correction.master
        and after.policy == correction.policy
        and correction.chain.connects(correction.master, correction.station)
        and correction.chain.is_recent(Window { now, length: after.policy.window_length() })
        and has_stored_links(before, correction.chain)
    }
  }
}

// Gives every station that has a chain a new correction, and takes away the others'. Call it in
// any change to the readings, the master or the policy. Returns the survey that it took.
pub fn recalibrate(edit state: State, now: Moment) -> Survey? {
  claim holds_new_corrections(state, old state)
  claim links_new_corrections(state, old state, now)
  claim every name: Text { gaps.keeps_settled(state, old state, name) }
  claim if validity.marks_end_in_time(old state) { validity.marks_end_in_time(state) }
  claim if validity.marks_name_own_corrections(old state) {
    validity.marks_name_own_corrections(state)
  }

  claim every name: Text {
    (state.stations.row(name) is none) == ((old state).stations.row(name) is none)
  }

  claim state.master is not none or identical(state, old state)
  claim if state.master is not none {
    every name: Text { is_renewed(state, old state, name, now) }
  }

  saved_fit.extend(edit state, now)
  survey = try take_survey(state, now)
  names = state.stations.all().keys()
  for done, name in names {
    invariant holds_new_corrections(state, old state)
    invariant links_new_corrections(state, old state, now)
    invariant if validity.marks_end_in_time(old state) { validity.marks_end_in_time(state) }

    invariant every other: Text {
      (state.stations.row(other) is none) == ((old state).stations.row(other) is none)
    }

    invariant every other: Text {
      if names[..done].has(other) {
        is_renewed(state, old state, other, now)
      } else {
        state.stations.row(other) == (old state).stations.row(other)
          and spells.has_same_marks(state, old state, other)
      }
    }

    invariant every id: Int {
      if (old state).corrections.row(id) is none and state.corrections.row(id) is some(correction) {
        names[..done].has(correction.station)
      }
    }

    prove not names[..done].has(name)
    renew(edit state, survey, name)
  }

  dispatch.renew_requests(edit state, survey)
  survey
}

// Gives the station a new correction if it has a chain, and otherwise takes its last one away.
fn renew(edit state: State, survey: Survey, name: Text) {
  proved require survey.is_of(state)
  proved require state.stations.row(name) is not none
  proved require every _, chain in survey.chains { has_stored_links(state, chain) }

  claim state.stations.row(name) is not none
  claim spells.changes_only(state, old state, name)
  claim is_renewed(state, old state, name, survey.now)
  claim every id: Int {
    state.corrections.row(id) == (old state).corrections.row(id)
      or (old state).corrections.row(id) is none
        and state.corrections.row(id)?.station == name
        and state.stations.row(name)?.correction == id
  }

  claim links_new_corrections(state, old state, survey.now)
  claim if validity.marks_end_in_time(old state) { validity.marks_end_in_time(state) }
  claim if validity.marks_name_own_corrections(old state) {
    validity.marks_name_own_corrections(state)
  }

  id = issue_correction(edit state, survey, name)
  if name != survey.master and state.last_correction(name) is some(last) {
    if id is none { gaps.revise(edit state, survey, name, last) }

    // An open spell already marks all of its results since its last good check.
    if not spells.is_in_one(state, name) { gaps.judge_unchecked(edit state, survey, name, last) }
  }

  _ = state.stations.update(name, station => { station.correction = id })
}

// Returns the correction's id, or none if the station has no chain.
fn issue_correction(edit state: State, survey: Survey, name: Str) -> Int? {
  proved require survey.is_of(state)

  chain = try survey.chains.get(name)
  offset = survey.fit.offset(name)
  correction = Correction(name, survey.master, chain, offset, survey.policy, survey.now)
  id = state.corrections.size() + 1
  state.corrections.insert(id, correction)
  spells.note_correction(edit state, survey, id, correction)
  id
}
