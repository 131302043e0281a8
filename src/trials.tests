// What the tests that draw labs have in common.
import random
import ./ball { Ball }
import ./bench { Bench, TrueBall }
import ./correction { Standing }
import ./mark_rules
import ./policy { Policy }
import ./readings { NewReading, record_all }
import ./recalibration
import ./results
import ./spells
import ./state { State }

pub type Name = alpha | beta | gamma
pub type AnyBall = Int where 1 <= it <= 4
pub type Few = Int where 0 <= it <= 4

// A reading that nobody asked for.
pub data Look { station: Name, ball: AnyBall }

// These are far enough beyond the tolerance that scatter can't decide anything.
pub type Distance = Int where 4 <= it <= 12
pub data Shift { distance: Distance, is_up: Bool }

pub fn Shift.points(self) -> F64 {
  F64(if @is_up { @distance } else { -@distance })
}

// A lab that runs on a State without a server, so that a test can get through many. The bench has
// the truth about it.
pub data Trial { state: State, bench: Bench }

// The master is alpha, and there are no balls yet.
pub fn Trial.new(seed: u64) -> Trial {
  Trial.of(Bench { ..Bench(), balls: Map(), scatter: 0.1, rng: random.new(seed) })
}

pub fn Trial.of(take bench: Bench) -> Trial { Trial { state: bench.to_state(), bench } }

// Returns their numbers.
pub fn Trial.add_balls(edit self, count: Int, limit: Int = 1000) -> List<Int> {
  numbers = List.filled_by(count, at => @state.balls.size() + at + 1)
  for number in numbers {
    @state.balls.insert(number, Ball { compression_limit: limit })
    @bench.balls[number] = TrueBall { firmness: 60.0 + F64(number % 40), wear_rate: -0.02 }
  }

  numbers
}

// The station is `off_by` so many more points for just this check-in, which `lasts` a while.
pub fn Trial.check_in(
  edit self,
  station: Str,
  balls: [Int],
  off_by: F64 = 0.0,
  lasts: Duration = 1m,
) {
  sent = balls.map(ball => NewReading { ball, firmness: @bench.measure(station, ball, off_by) })
  _ = record_all(edit @state, station, sent, @bench.now)
  _ = recalibration.recalibrate(edit @state, @bench.now)
  @bench.now += lasts
}

// Every station measures these balls, three times over.
pub fn Trial.settle(edit self, balls: [Int]) {
  for _ in 0..3 {
    for station in Name.all { @check_in(station.name, balls) }
  }
}

pub fn Trial.make_master(edit self, station: Str) {
  recalibration.make_master(edit @state, station, @bench.now)
}

pub fn Trial.set_policy(edit self, policy: Policy) {
  recalibration.set_policy(edit @state, policy, @bench.now)
}

pub fn Trial.let_chains_lapse(edit self) { @bench.now += 24h * 8 }

// Every station takes a result, whose sample starts with the station's name.
pub fn Trial.take_results(edit self, sample: Str) {
  for station in Name.all {
    _ = results.record(edit @state, station.name, "{station.name} {sample}", 85, @bench.now)
  }
}

// The samples that are marked, oldest first.
pub fn Trial.marked(self) -> List<Text> {
  @state.results.all().to_list().filter_map(((id, taken)) => {
    _ = try spells.shown_out_by(@state, id, taken)
    "{taken.sample}"
  })
}

pub fn Trial.standing(self, station: Name) -> Standing {
  mark_rules.standing_of(@state, station.name, @bench.now)
}
