// Works out, from the stored readings, where the lab's stations and balls stand.
import ./chain { Chain, Window }
import ./fit { Fit }
import ./policy { Policy }
import ./reading { Reading }
import ./saved_fit
import ./state { State }
import ./validity

// This keeps the work of a survey from growing with the lab's history.
const retired_balls_used = 32

pub type Survey {
  pub readonly master: Text,
  pub readonly policy: Policy,
  pub readonly now: Moment,
  pub readonly balls: List<Int>,
  pub readonly chains: Map<Text, Chain>,
  pub readonly fit: Fit,
  pub readonly recent: List<Reading>,  // each station's latest reading of each ball, if it's recent
}
  claim @chains.get(@master) is some(own) and own.links.is_empty()
  claim every station, chain in @chains {
    chain.connects(@master, station)
      and chain.is_recent(Window { now: @now, length: @policy.window_length() })
  }

pub spec fn Survey.is_of(self, state: State) -> Bool {
  state.master == @master
    and state.policy == @policy
    and every reading in @recent { is_stored(state, reading) }
}

spec fn is_stored(state: State, reading: Reading) -> Bool {
  if validity.has_readings_by_id(state) { state.readings.row(reading.id) == reading }
}

pub spec fn has_stored_links(state: State, chain: Chain) -> Bool {
  every link in chain.links { is_stored(state, link.near) and is_stored(state, link.far) }
}

// Returns none if there's no master yet.
pub fn take_survey(state: State, now: Moment) -> Survey? {
  claim result?.master == state.master
  claim if result is some(survey) { survey.is_of(state) and survey.now == now }
  claim if result is some(survey) {
    every _, chain in survey.chains { has_stored_links(state, chain) }
  }

  master = try state.master
  stations = state.stations.all().keys()
  balls = balls_used(state)
  latest = latest_readings(state, stations, balls)
  window = Window { now, length: state.policy.window_length() }
  Survey {
    master,
    policy: state.policy,
    now,
    balls,
    chains: chain.find_chains(master, latest, window),
    recent: latest.filter(reading => window.has(reading)),
    fit: saved_fit.up_to_date(state, master, balls, latest, now),
  }
}

// A ball's readings still count after it has been retired.
pub fn balls_used(state: State) -> List<Int> {
  retired = state.balls.all_by(it => it.retired_at).reversed().limit(retired_balls_used).keys()
  state.balls.all_with_key(it => it.is_retired, false).keys() + retired
}

// Each station's latest reading of each ball.
fn latest_readings(state: State, stations: [Text], balls: [Int]) -> List<Reading> {
  claim every reading in result { is_stored(state, reading) }

  var latest = List<Reading>()
  for ball in balls {
    for station in stations {
      of_pair = state.readings.all_with_key(it => it.ball_and_station, (ball, station))
      latest.append(of_pair.reversed().limit(1).values())
    }
  }

  latest
}

// The survey's own fit leaves out balls that were retired long ago. This is a fit of one of them,
// for the sake of some of a station's readings of it. The ball may have any number of others, so it
// takes just those within `reach` of the first, the last, and the master's on either side.
pub fn Survey.fit_alone(self, state: State, judged: [Reading], reach: Size) -> Fit {
  require not judged.is_empty()

  (first, last) = (judged[0], judged[judged.size - 1])
  Reading { station, ball, .. } = first
  var readings = copy judged, centers = Set.of([first.id, last.id])
  if state.reading_after(@master, ball, last.id) is some(later) { centers.add(later.id) }
  if state.reading_through(@master, ball, first.id) is some(earlier) {
    centers.add(earlier.id)

    // This shows how much the ball has worn since.
    readings.push(state.reading_after(station, ball, earlier.id) else first)
  }

  of_ball = state.readings.all_with_key(it => it.ball, ball)
  for id in centers {
    readings.append(of_ball.through(id).reversed().limit(reach).values())
    readings.append(of_ball.after(id).limit(reach).values())
  }

  readings.retain(reading => reading.taken_at <= @now)
  readings.sort_by_int(reading => reading.id)
  readings.dedup()
  stations = Set.of([@master] + readings.map(reading => reading.station)).keys()
  Fit(@master, stations, [ball], readings, @policy, @now)
}

// How much longer a reading from this time will be recent.
pub fn Survey.time_recent(self, taken_at: Moment) -> Duration {
  @policy.window_length() - (@now - taken_at)
}

// How much longer the station's chain will be recent, or 0 if it has none.
pub fn Survey.time_linked(self, station: Str) -> Duration {
  found = @chains.get(station) else return 0s
  @time_recent(found.oldest() else @now)
}

// Whether the witness's readings can bear out the station's. A witness that's linked through the
// station gets its offset from it, so if that's beyond the tolerance, the fault may be with either.
pub fn Survey.can_vouch(self, witness: Str, station: Str) -> Bool {
  found = @chains.get(witness) else return false
  is_through = station != @master and found.links.any(link => link.near.station == station)
  not is_through or @fit.offset(witness).mean.abs() <= F64(@policy.tolerance)
}

// Returns the id of the station's latest reading of a ball that a witness has measured too, with no
// surprise since, or 0. Other readings can't show whether it agrees.
pub fn Survey.latest_check(self, station: Str) -> Int {
  claim result == 0 or @recent.any(reading => reading.id == result)

  trusted = @recent.filter(reading => reading.id > @fit.last_surprise)
  witnesses = Set.of(@chains.keys().filter(name => name != station and @can_vouch(name, station)))
  by_others = trusted.filter(reading => witnesses.has(reading.station))
  shared_balls = Set.of(by_others.map(reading => reading.ball))
  checks = trusted.filter(reading => reading.station == station and shared_balls.has(reading.ball))
  checks.map(reading => reading.id).max() else 0
}
