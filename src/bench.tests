// A made-up lab for tests, in which the truth about each station and ball is known.
import random
import ./ball { Ball }
import ./reading { Firmness, Points, Reading }
import ./state { State }
import ./station { Station }

pub data TrueBall { firmness: F64, wear_rate: F64 = 0.0, compressions: Int = 0 }

pub data Bench {
  biases: Map<Text, F64>,
  balls: Map<Int, TrueBall>,
  scatter: F64 = 0.0,
  rng: random.Rng = random.new(1),
  now: Moment = Moment.epoch(),
  readings: List<Reading> = [],
}

// The stations are alpha, beta and gamma, and the balls are 1 to 4. Nothing is wrong with any yet.
pub fn Bench.new() -> Bench {
  Bench {
    biases: Map.of_pairs([("alpha", 0.0), ("beta", 0.0), ("gamma", 0.0)]),
    balls: Map.of(
      [1, 2, 3, 4],
      number => (number, TrueBall { firmness: 70.0 + 10.0 * F64(number) }),
    ),
  }
}

pub fn Bench.bias(self, station: Str) -> F64 { @biases.get(station) else panic("no such station") }

pub fn Bench.knock(edit self, station: Str, by: F64) { @biases[station] = @bias(station) + by }

pub fn Bench.ball(self, number: Int) -> edit TrueBall {
  @balls.get(number) else panic("no such ball")
}

// Compresses the ball, and returns what the station shows. For a fluke, give it an error that it's
// `off_by` just this once.
pub fn Bench.measure(edit self, station: Str, number: Int, off_by: F64 = 0.0) -> Firmness {
  error = @bias(station) + off_by + @scatter * @rng.normal()
  edit ball = @ball(number)
  firmness = Points.from_float(ball.firmness + error, :half_even) else panic("it's a small number")
  ball.firmness += ball.wear_rate
  ball.compressions += 1
  compression = ball.compressions
  @readings.push(Reading {
    id: @readings.size + 1,
    station,
    ball: number,
    compression,
    firmness,
    taken_at: @now,
  })

  firmness
}

// Takes the ball to each of the stations in turn.
pub fn Bench.pass_round(edit self, number: Int, stations: [Str]) {
  for station in stations { _ = @measure(station, number) }
}

// The stations, balls and readings as they'd be stored, with alpha as the master. No correction has
// been issued yet, and no ball is near its limit.
pub fn Bench.to_state(self) -> State {
  var state = State { master: "alpha" }
  for name in @biases.keys() { state.stations.insert(name, Station { added_at: @now }) }
  for number in @balls.keys() {
    state.balls.insert(number, Ball { compression_limit: 99_999 })
  }

  for reading in @readings {
    state.readings.insert(reading.id, reading)
    ball = state.balls.get(reading.ball)?.compressed(reading.station, reading.taken_at)
    state.balls.put(reading.ball, ball else panic("the ball has compressions left"))
  }

  state
}
