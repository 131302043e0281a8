// Decides whether a station needs a comparison, and which one would do the most good.
import ./ball { Ball, BallNumber, Need }
import ./correction { Correction }
import ./policy { Policy }
import ./survey { Survey }

// If a comparison can't settle a doubt, it has to take at least this share off the variance.
// Otherwise a tolerance that the stations can't meet would use up every ball.
const least_gain = 0.1

// How far ahead a comparison is asked for, so that technicians have time to carry the ball.
fn notice(policy: Policy) -> Duration { min(24h, policy.window_length() / 4) }

// `current` is the station's correction, if it has one in force.
pub fn need_of(current: Correction?, now: Moment) -> Need? {
  correction = current else return :unlinked
  soon = now + notice(correction.policy)
  if correction.doubtful_from is some(from)
      and from <= soon
      and correction.is_in_force(max(from, now)) {
    return :doubtful
  }

  if correction.lapses_at() is some(end) and end <= soon { return :lapsing }
  none
}

pub data Plan { ball: BallNumber, stops: List<Text> }

// Lower is better. First come the plans that are enough to settle the station, by how few
// compressions and trips they take. Then come the rest, by how little doubt they leave.
data Rank { falls_short: Bool, stops: Int, trips: Int, variance: F64 }

fn Rank.key(self) -> (Bool, Int, Int, F64) {
  if @falls_short { (true, 0, 0, @variance) } else { (false, @stops, @trips, @variance) }
}

// Returns the best comparison for the station with one of the `free` balls, or none if none would
// help. It may be half made already, by the station itself or by any that's linked.
pub fn choose(survey: Survey, station: Str, free: [(BallNumber, Ball)]) -> Plan? {
  claim if result is some(plan) {
    free.any(
      ((number, ball)) => number == plan.ball and 1 <= plan.stops.size <= ball.compressions_left()
    )
  }

  var best: (Plan, Rank)? = none
  for (number, ball) in free {
    for stops in routes(ball, station, survey.master) {
      if not (1 <= stops.size <= ball.compressions_left()) { continue }
      plan = Plan { ball: number, stops }
      rank = rank_of(survey, station, plan, ball) else continue
      if best is some((_, best_rank)) and best_rank.key() <= rank.key() { continue }
      best = (plan, rank)
    }
  }

  (try best).0
}

fn routes(ball: Ball, station: Str, master: Str) -> List<List<Text>> {
  both: List<Text> = if ball.is_at(master) { [master, station] } else { [station, master] }
  [[station], [master], both]
}

// Returns none if the plan isn't worth its compressions.
fn rank_of(survey: Survey, station: Str, plan: Plan, ball: Ball) -> Rank? {
  if not involves_station(survey, station, plan) { return none }

  // A plan should leave the station alone for at least as long as the notice for the next one.
  enough = notice(survey.policy) * 2
  is_linked_enough = survey.time_linked(station) >= enough
  if not is_linked_enough and time_linked_by(survey, station, plan) < enough { return none }

  before = survey.fit.offset(station).variance
  variance = survey.fit.after_visits(plan.ball, plan.stops).offset(station).variance
  falls_short = correction.settled_for(variance, survey.policy) < enough
  if falls_short and is_linked_enough and variance > before * (1.0 - least_gain) { return none }

  trips = plan.stops.size - if ball.is_at(plan.stops[0]) { 1 } else { 0 }
  Rank { falls_short, stops: plan.stops.size, trips, variance }
}

// The master alone can narrow an offset a little, but it wouldn't notice that the station had been
// knocked. So the station has to measure the ball too, unless it has only just done so.
fn involves_station(survey: Survey, station: Str, plan: Plan) -> Bool {
  plan.stops.has(station) or survey.recent.any(reading => {
    reading.station == station
      and reading.ball == plan.ball
      and survey.now - reading.taken_at < notice(survey.policy)
  })
}

// How long the chain that this plan would give the station would stay recent.
fn time_linked_by(survey: Survey, station: Str, plan: Plan) -> Duration {
  (visits_station, visits_master) = (plan.stops.has(station), plan.stops.has(survey.master))
  if visits_station and visits_master { return survey.policy.window_length() }

  var longest = 0s
  for other in survey.recent {
    if other.ball != plan.ball { continue }
    left = survey.time_recent(other.taken_at)
    if visits_master and other.station == station { longest = max(longest, left) }
    if visits_station {
      longest = max(longest, min(left, survey.time_linked(other.station)))
    }
  }

  longest
}
