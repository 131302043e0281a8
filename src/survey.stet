// Works out, from the stored readings, where the lab's stations and balls stand, and issues the
// corrections that follow.
import ./chain { Chain, Window }
import ./correction { Correction }
import ./dispatch
import ./fit { Fit }
import ./gaps
import ./mark_rules
import ./policy { Policy }
import ./reading { Reading }
import ./spells
import ./state { State }
import ./validity

// These keep the work of a survey from growing with the lab's history.
const retired_balls_used = 32
pub const newest_readings_used = 1000

// The older readings are added to a saved fit. That's large, so they wait until there's a batch of
// them. Data from an older build may have more than one change has time for.
const smallest_batch = 250
const largest_batch = 10_000

pub type Survey {
  pub readonly master: Text,
  pub readonly policy: Policy,
  pub readonly now: Moment,
  pub readonly balls: List<Int>,
  pub readonly chains: Map<Text, Chain>,
  pub readonly fit: Fit,
  pub readonly recent: List<Reading>,  // each station's latest reading of each ball, if it's recent
}
  claim @chains.get(@master) is some(own) and own.links.is_empty()
  claim every station, chain in @chains {
    chain.connects(@master, station)
      and chain.is_recent(Window { now: @now, length: @policy.window_length() })
  }

pub spec fn Survey.is_of(self, state: State) -> Bool {
  state.master == @master
    and state.policy == @policy
    and every reading in @recent { is_stored(state, reading) }
}

spec fn is_stored(state: State, reading: Reading) -> Bool {
  if validity.has_readings_by_id(state) { state.readings.row(reading.id) == reading }
}

spec fn is_real(state: State, chain: Chain) -> Bool {
  every link in chain.links { is_stored(state, link.near) and is_stored(state, link.far) }
}

// Returns none if there's no master yet.
pub fn take_survey(state: State, now: Moment) -> Survey? {
  claim result?.master == state.master
  claim if result is some(survey) { survey.is_of(state) and survey.now == now }
  claim if result is some(survey) {
    every _, chain in survey.chains { is_real(state, chain) }
  }

  master = try state.master
  stations = state.stations.all().keys()
  balls = balls_used(state)
  latest = latest_readings(state, stations, balls)
  window = Window { now, length: state.policy.window_length() }
  Survey {
    master,
    policy: state.policy,
    now,
    balls,
    chains: chain.find_chains(master, latest, window),
    recent: latest.filter(reading => window.has(reading)),
    fit: fit_after_past(state, master, balls, readings_to_fit(state, balls, latest, now), now),
  }
}

// A ball's readings still count after it has been retired.
fn balls_used(state: State) -> List<Int> {
  retired = state.balls.all_by(it => it.retired_at).reversed().limit(retired_balls_used).keys()
  state.balls.all_with_key(it => it.is_retired, false).keys() + retired
}

// Each station's latest reading of each ball.
fn latest_readings(state: State, stations: [Text], balls: [Int]) -> List<Reading> {
  claim every reading in result { is_stored(state, reading) }

  var latest = List<Reading>()
  for ball in balls {
    for station in stations {
      of_pair = state.readings.all_with_key(it => it.ball_and_station, (ball, station))
      latest.append(of_pair.reversed().limit(1).values())
    }
  }

  latest
}

// The id of the last reading in the saved fit, or 0.
fn end_of_past(state: State) -> Int { state.past_fit.all().keys().first() else 0 }

// Goes on from the saved fit with some later readings.
fn fit_after_past(
  state: State,
  master: Str,
  balls: [Int],
  readings: [Reading],
  now: Moment,
) -> Fit {
  stations = state.stations.all().keys()
  past = state.past_fit.get(end_of_past(state))
    else return Fit(master, stations, balls, readings, state.policy, now)
  past.continued(master, stations, balls, readings, state.policy, now)
}

// Adds a batch of readings to the saved fit, if enough have grown old.
fn extend_past(edit state: State, now: Moment) {
  master = state.master else return
  start = end_of_past(state)
  end = min(state.readings.size() - newest_readings_used, start + largest_batch)
  if end - start < smallest_batch { return }

  // One that's dated in the future can't wait any longer for its time to come.
  balls = balls_used(state)
  batch = state.readings.all()
    .after(start)
    .through(end)
    .values()
    .map(reading => { Reading { ..reading, taken_at: min(reading.taken_at, now) } })

  last = batch.last() else panic("a reading is never removed")
  used = batch.filter(reading => balls.has(reading.ball))
  var past = fit_after_past(state, master, balls, used, last.taken_at)
  past.thin_sightings()
  state.past_fit.remove(start)
  state.past_fit.put(end, past)
}

// The readings since the saved fit. If that's far behind, some have to be left out, but never the
// `latest`, which chains are made of.
fn readings_to_fit(state: State, balls: [Int], latest: [Reading], now: Moment) -> List<Reading> {
  start = end_of_past(state)
  newest = state.readings.all().after(start).reversed()
  var readings = newest.limit(newest_readings_used + smallest_batch).values()
  readings.append(latest.filter(reading => reading.id > start))
  readings.retain(reading => balls.has(reading.ball) and reading.taken_at <= now)
  readings.sort_by_int(reading => reading.id)
  readings.dedup()
  readings
}

// The survey's own fit leaves out balls that were retired long ago. This is a fit of one of them,
// for the sake of some of a station's readings of it. The ball may have any number of others, so it
// takes just those within `reach` of the first, the last, and the master's on either side.
pub fn Survey.fit_alone(self, state: State, judged: [Reading], reach: Size) -> Fit {
  require not judged.is_empty()

  (first, last) = (judged[0], judged[judged.size - 1])
  Reading { station, ball, .. } = first
  var readings = copy judged, centers = Set.of([first.id, last.id])
  if state.reading_after(@master, ball, last.id) is some(later) { centers.add(later.id) }
  if state.reading_through(@master, ball, first.id) is some(earlier) {
    centers.add(earlier.id)

    // This shows how much the ball has worn since.
    readings.push(state.reading_after(station, ball, earlier.id) else first)
  }

  of_ball = state.readings.all_with_key(it => it.ball, ball)
  for id in centers {
    readings.append(of_ball.through(id).reversed().limit(reach).values())
    readings.append(of_ball.after(id).limit(reach).values())
  }

  readings.retain(reading => reading.taken_at <= @now)
  readings.sort_by_int(reading => reading.id)
  readings.dedup()
  stations = Set.of([@master] + readings.map(reading => reading.station)).keys()
  Fit(@master, stations, [ball], readings, @policy, @now)
}

// How much longer a reading from this time will be recent.
pub fn Survey.time_recent(self, taken_at: Moment) -> Duration {
  @policy.window_length() - (@now - taken_at)
}

// How much longer the station's chain will be recent, or 0 if it has none.
pub fn Survey.time_linked(self, station: Str) -> Duration {
  found = @chains.get(station) else return 0s
  @time_recent(found.oldest() else @now)
}

// Whether the witness's readings can bear out the station's. A witness that's linked through the
// station gets its offset from it, so if that's beyond the tolerance, the fault may be with either.
pub fn Survey.can_vouch(self, witness: Str, station: Str) -> Bool {
  found = @chains.get(witness) else return false
  is_through = station != @master and found.links.any(link => link.near.station == station)
  not is_through or @fit.offset(witness).mean.abs() <= F64(@policy.tolerance)
}

// Returns the id of the station's latest reading of a ball that a witness has measured too, with no
// surprise since, or 0. Other readings can't show whether it agrees.
pub fn Survey.latest_check(self, station: Str) -> Int {
  claim result == 0 or @recent.any(reading => reading.id == result)

  trusted = @recent.filter(reading => reading.id > @fit.last_surprise)
  witnesses = Set.of(@chains.keys().filter(name => name != station and @can_vouch(name, station)))
  by_others = trusted.filter(reading => witnesses.has(reading.station))
  shared_balls = Set.of(by_others.map(reading => reading.ball))
  checks = trusted.filter(reading => reading.station == station and shared_balls.has(reading.ball))
  checks.map(reading => reading.id).max() else 0
}

// If the station has a correction, it's one that has been issued for it since `before`, and its
// marks have followed from that. Otherwise only its unsettled gaps may have changed. The master
// always has one.
spec fn is_renewed(after: State, before: State, name: Text, now: Moment) -> Bool {
  if after.stations.row(name)?.correction is some(id) {
    before.corrections.row(id) is none
      and after.corrections.row(id) is some(correction)
      and correction.station == name
      and after.master == correction.master
      and after.policy == correction.policy
      and (name != correction.master
        or correction.is_neutral() and spells.gains_no_marks(after, before, name))
      and (not correction.shows_out() or mark_rules.has_open_spell(after, name, false))
      and spells.follows(after, before, correction, now)
  } else {
    (after.master != name
        or after.stations.row(name) is none and spells.has_same_marks(after, before, name))
      and gaps.keeps_settled(after, before, name)
      and every check: Int {
        after.spells.row((name, check)) == before.spells.row((name, check))
      }
  }
}

// Each correction that has been issued since `before` is held by its station.
spec fn holds_new_corrections(after: State, before: State) -> Bool {
  every id: Int {
    if before.corrections.row(id) is some(was) {
      after.corrections.row(id) == was
    } else if after.corrections.row(id) is some(correction) {
      after.stations.row(correction.station)?.correction == id
    }
  }
}

// Each correction that has been issued since `before` has a chain of recent comparisons.
spec fn links_new_corrections(after: State, before: State, now: Moment) -> Bool {
  every id: Int {
    if before.corrections.row(id) is none and after.corrections.row(id) is some(correction) {
      after.master == correction.master
        and after.policy == correction.policy
        and correction.chain.connects(correction.master, correction.station)
        and correction.chain.is_recent(Window { now, length: after.policy.window_length() })
        and is_real(before, correction.chain)
    }
  }
}

// Gives every station that has a chain a new correction, and takes away the others'. Call it in
// any change to the readings, the master or the policy. Returns the survey that it took.
pub fn recalibrate(edit state: State, now: Moment) -> Survey? {
  claim holds_new_corrections(state, old state)
  claim links_new_corrections(state, old state, now)
  claim every name: Text { gaps.keeps_settled(state, old state, name) }
  claim if validity.marks_end_in_time(old state) { validity.marks_end_in_time(state) }
  claim if validity.marks_name_own_corrections(old state) {
    validity.marks_name_own_corrections(state)
  }

  claim every name: Text {
    (state.stations.row(name) is none) == ((old state).stations.row(name) is none)
  }

  claim state.master is not none or identical(state, old state)
  claim if state.master is not none {
    every name: Text { is_renewed(state, old state, name, now) }
  }

  extend_past(edit state, now)
  survey = try take_survey(state, now)
  names = state.stations.all().keys()
  for done, name in names {
    invariant holds_new_corrections(state, old state)
    invariant links_new_corrections(state, old state, now)
    invariant if validity.marks_end_in_time(old state) { validity.marks_end_in_time(state) }
    invariant if validity.marks_name_own_corrections(old state) {
      validity.marks_name_own_corrections(state)
    }

    invariant every other: Text {
      (state.stations.row(other) is none) == ((old state).stations.row(other) is none)
    }

    invariant every other: Text {
      if names[..done].has(other) {
        is_renewed(state, old state, other, now)
      } else {
        state.stations.row(other) == (old state).stations.row(other)
          and spells.has_same_marks(state, old state, other)
      }
    }

    invariant every id: Int {
      if (old state).corrections.row(id) is none and state.corrections.row(id) is some(correction) {
        names[..done].has(correction.station)
      }
    }

    prove not names[..done].has(name)
    renew(edit state, survey, name)
  }

  dispatch.renew_requests(edit state, survey)
  survey
}

// Gives the station a new correction if it has a chain, and otherwise takes its last one away.
fn renew(edit state: State, survey: Survey, name: Text) {
  proved require survey.is_of(state)
  proved require state.stations.row(name) is not none
  proved require every _, chain in survey.chains { is_real(state, chain) }

  claim state.stations.row(name) is not none
  claim spells.changes_only(state, old state, name)
  claim is_renewed(state, old state, name, survey.now)
  claim every id: Int {
    state.corrections.row(id) == (old state).corrections.row(id)
      or (old state).corrections.row(id) is none
        and state.corrections.row(id)?.station == name
        and state.stations.row(name)?.correction == id
  }

  claim links_new_corrections(state, old state, survey.now)
  claim if validity.marks_end_in_time(old state) { validity.marks_end_in_time(state) }
  claim if validity.marks_name_own_corrections(old state) {
    validity.marks_name_own_corrections(state)
  }

  id = issue_correction(edit state, survey, name)
  if name != survey.master and state.last_correction(name) is some(last) {
    if id is none { gaps.revise(edit state, survey, name, last) }

    // An open spell already marks all of its results since its last good check.
    if not spells.is_in_one(state, name) { gaps.judge_unchecked(edit state, survey, name, last) }
  }

  _ = state.stations.update(name, station => { station.correction = id })
}

// Returns the correction's id, or none if the station has no chain.
fn issue_correction(edit state: State, survey: Survey, name: Str) -> Int? {
  proved require survey.is_of(state)

  chain = try survey.chains.get(name)
  offset = survey.fit.offset(name)
  correction = Correction(name, survey.master, chain, offset, survey.policy, survey.now)
  id = state.corrections.size() + 1
  state.corrections.insert(id, correction)
  spells.note_correction(edit state, survey, id, correction)
  id
}
