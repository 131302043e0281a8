// Works out, from the stored readings, where the lab's stations and balls stand, and issues the
// corrections that follow.
import ./chain { Chain, Window }
import ./correction { Correction }
import ./fit { Fit }
import ./policy { Policy }
import ./reading { Reading }
import ./spells
import ./state { State }

// These keep the work of a survey from growing with the lab's history.
const retired_balls_used = 32
pub const newest_readings_used = 1000

pub type Survey {
  pub readonly master: Text,
  pub readonly policy: Policy,
  pub readonly now: Moment,
  pub readonly balls: List<Int>,
  pub readonly chains: Map<Text, Chain>,
  pub readonly fit: Fit,
  pub readonly recent: List<Reading>,  // each station's latest reading of each ball, if it's recent
}

// Returns none if there's no master yet.
pub fn take_survey(state: State, now: Moment) -> Survey? {
  master = try state.master
  stations = state.stations.all().keys()
  balls = balls_used(state)
  latest = latest_readings(state, stations, balls)
  window = Window { now, length: state.policy.window_length() }
  Survey {
    master,
    policy: state.policy,
    now,
    balls,
    chains: chain.find_chains(master, latest, window),
    recent: latest.filter(reading => window.has(reading)),
    fit: Fit(
      master,
      stations,
      balls,
      readings_to_fit(state, balls, latest, now),
      state.policy,
      now,
    ),
  }
}

// A ball's readings still count after it has been retired.
fn balls_used(state: State) -> List<Int> {
  retired = state.balls.all_by(it => it.retired_at).reversed().limit(retired_balls_used).keys()
  state.balls.all_with_key(it => it.is_retired, false).keys() + retired
}

// Each station's latest reading of each ball.
fn latest_readings(state: State, stations: [Text], balls: [Int]) -> List<Reading> {
  var latest = List<Reading>()
  for ball in balls {
    for station in stations {
      of_pair = state.readings.all_with_key(it => it.ball_and_station, (ball, station))
      latest.append(of_pair.reversed().limit(1).values())
    }
  }

  latest
}

// Chains are made of the `latest` readings, so those are always fitted, however many newer ones a
// busy station has sent.
fn readings_to_fit(state: State, balls: [Int], latest: [Reading], now: Moment) -> List<Reading> {
  var readings = state.readings.all().reversed().limit(newest_readings_used).values()
  readings.extend(latest)
  readings.retain(reading => balls.has(reading.ball) and reading.taken_at <= now)
  readings.sort_by_int(reading => reading.id)
  readings.dedup()
  readings
}

// How much longer a reading from this time will be recent.
pub fn Survey.time_recent(self, taken_at: Moment) -> Duration {
  @policy.window_length() - (@now - taken_at)
}

// How much longer the station's chain will be recent, or 0 if it has none.
pub fn Survey.time_linked(self, station: Str) -> Duration {
  found = @chains.get(station) else return 0s
  @time_recent(found.oldest() else @now)
}

// Returns the id of the station's latest reading of a ball that another linked station has measured
// too, with no surprise since, or 0. Other readings can't show whether it agrees.
pub fn Survey.latest_check(self, station: Str) -> Int {
  trusted = @recent.filter(reading => reading.id > @fit.last_surprise)
  by_others = trusted.filter(reading => reading.station != station and @chains.has(reading.station))
  shared_balls = Set.of(by_others.map(reading => reading.ball))
  checks = trusted.filter(reading => reading.station == station and shared_balls.has(reading.ball))
  checks.map(reading => reading.id).max() else 0
}

// Gives every station that has a chain a new correction, and takes away the others'. Call it in
// any change to the readings, the master or the policy. Returns the survey that it took.
pub fn recalibrate(edit state: State, now: Moment) -> Survey? {
  survey = try take_survey(state, now)
  for name in state.stations.all().keys() {
    id = issue_correction(edit state, survey, name)
    _ = state.stations.update(name, station => { station.correction = id })
  }

  survey
}

// Returns the correction's id, or none if the station has no chain.
fn issue_correction(edit state: State, survey: Survey, name: Str) -> Int? {
  chain = try survey.chains.get(name)
  offset = survey.fit.offset(name)
  correction = Correction(name, survey.master, chain, offset, survey.policy, survey.now)
  id = state.corrections.size() + 1
  state.corrections.insert(id, correction)
  spells.note_correction(edit state, survey, id, correction)
  id
}
