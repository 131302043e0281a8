// Draws labs in which trouble with the balls, or at one station, could mislead the service about
// another. A sound station mustn't be blamed, and one that's out mustn't be excused.
import ./dispatch
import ./station { Station }
import ./trials { AnyBall, Few, Look, Name, Shift, Trial }

// How many balls a lab has in service.
table Stock | count: Int {
  few       | 4
  dozen     | 12
  dozens    | 24
  most      | 64
}

// Each ball changes by up to `spread` more than the `shift`. Then the stations in `met_by` measure
// them all, before the lab is settled on one or all of them.
data Accident { stock: Stock, shift: Shift, spread: Spread, met_by: [Name; 2], settles_all: Bool }
type Spread = Int where 0 <= it <= 4

test "however many balls change, and whoever meets them first, nobody is marked" (
  accident: Accident,
  seed: u64,
) {
  Accident { stock, shift, spread, met_by, settles_all } = accident
  var trial = Trial(seed)
  balls = trial.add_balls(stock.count)
  for station in Name.all { trial.check_in(station.name, balls) }
  trial.take_results("before")
  for ball in balls {
    more = F64(spread) * trial.bench.rng.float()
    trial.bench.ball(ball).firmness += shift.points() + (if shift.is_up { more } else { -more })
  }

  for station in met_by {
    trial.check_in(station.name, balls)
    trial.take_results("after {station.name}")
    expect trial.marked() == []
  }

  trial.settle(if settles_all { balls } else { balls[..1] })
  expect trial.marked() == []
}

// Every station checks in, and measures what it's asked for, until nothing is.
fn Trial.obey(edit self) {
  for _ in 0..20 {
    made = @state.readings.size()
    for station in Name.all { dispatch.assign(edit @state, station.name, none, @bench.now) }
    for station in Name.all {
      if dispatch.next_for(@state, station.name, @bench.now) is :measure(asked) | :wait(asked) {
        @check_in(station.name, [asked.ball])
      }
    }

    if @state.readings.size() == made { return }
  }

  panic("the requests never end")
}

// How much gamma has measured by the time that beta is knocked.
type Experience = nothing | one_ball | both_balls

// Beta is knocked, and reads ball 1 among the first `looks`. It's put right after some more. Balls
// 1 and 2 are known, and 3 and 4 are new.
data Mishap { shift: Shift, gamma: Experience, looks: [Look; 12], unseen: Few, until_repair: Few }

fn Trial.look_blamelessly(edit self, looks: [Look]) {
  for Look { station, ball } in looks {
    @check_in(station.name, [ball])
    expect @standing(:gamma) != :out_of_agreement
  }
}

test "whoever measures what, one station's knock doesn't put another out of agreement" (
  mishaps: [Mishap; 16],
  seed: u64,
) {
  for Mishap { shift, gamma, looks, unseen, until_repair } in mishaps {
    var trial = Trial(seed)
    _ = trial.add_balls(4)
    for station in ["alpha", "beta"] { trial.check_in(station, [1, 2]) }
    trial.check_in("gamma", [1, 2][..Int(gamma)])
    trial.take_results("before")

    // A first comparison is believed, so a newcomer has to come after the knock has shown.
    shown = if gamma is :nothing { 0 } else { unseen }
    trial.bench.knock("beta", shift.points())
    trial.look_blamelessly(looks[..shown] + [Look { station: :beta, ball: 1 }])
    trial.look_blamelessly(looks[shown..shown + until_repair])
    trial.bench.knock("beta", -shift.points())
    trial.look_blamelessly(looks[shown + until_repair..])

    trial.take_results("after")
    trial.obey()
    expect trial.standing(:gamma) == :in_agreement
    expect trial.marked().all(sample => sample.starts_with("beta"))
  }
}

// One reading of a new ball, by beta or by a new station.
data Meeting { is_newcomers: Bool, is_first_ball: Bool }
type Slight = Int where -1 <= it <= 1

// Beta is knocked, and meets the newcomer before its fault shows. The newcomer has a slight `bias`,
// and may be compared with the master before beta is.
data Arrival { bias: Slight, meetings: [Meeting; 5], meets_master: Bool }

test "whatever a newcomer makes of a station that's out, that's marked from its last good check" (
  shift: Shift,
  arrival: Arrival,
  is_put_right: Bool,
  seed: u64,
) {
  var trial = Trial(seed)
  _ = trial.add_balls(4)
  trial.settle([1, 2])
  trial.bench.knock("beta", shift.points())
  trial.take_results("before")

  trial.state.stations.insert("delta", Station { added_at: trial.bench.now })
  trial.bench.biases["delta"] = F64(arrival.bias)
  for Meeting { is_newcomers, is_first_ball } in arrival.meetings {
    trial.check_in(if is_newcomers { "delta" } else { "beta" }, [if is_first_ball { 3 } else { 4 }])
  }

  if arrival.meets_master {
    for station in ["delta", "alpha", "delta"] { trial.check_in(station, [2]) }
  }

  trial.check_in("beta", [1, 1])
  if is_put_right { trial.bench.knock("beta", -shift.points()) }
  trial.settle([1, 2])
  expect trial.marked() == ["beta before"]
}

// Beta reads two balls oddly, and may be put right and read a third. Then the master measures both.
// A fluke comes after so many of those readings.
data Cover { shift: Shift, odd: [AnyBall; 2], recheck: AnyBall?, fluke: Fluke, fluke_after: Few }

// Without a shift of its own, it's just as far out as beta.
data Fluke { ball: AnyBall, shift: Shift? }

// Rule 7 of NOTES.md lets a fluke on a new ball hide beta if its own balls are new too, since that
// looks like damage, or if it bears out one of beta's readings until beta has been put right.
fn Cover.may_hide(self) -> Bool {
  is_alike = ((@fluke.shift else @shift).points() - @shift.points()).abs() <= 2.0
  bears_out = is_alike and @odd.has(@fluke.ball) and @recheck is not none
  @fluke.ball > 2 and (@odd.all(ball => ball > 2) or bears_out)
}

fn marks_under(cover: Cover, has_fluke: Bool, seed: u64) -> List<Text> {
  Cover { shift, odd, recheck, fluke, fluke_after } = cover
  var trial = Trial(seed)
  _ = trial.add_balls(4)
  trial.settle([1, 2])
  trial.take_results("before")

  var readings: List<(Name, Int, F64)> = odd.map(ball => (Name.beta, Int(ball), shift.points()))
  if recheck is some(ball) { readings.push((:beta, ball, 0.0)) }
  for ball in odd { readings.push((:alpha, ball, 0.0)) }
  if has_fluke {
    readings.insert(fluke_after, (:gamma, fluke.ball, (fluke.shift else shift).points()))
  }

  for (station, ball, by) in readings { trial.check_in(station.name, [ball], off_by: by) }

  // New balls may have changed along with the fluke's, until that's seen to be as it was.
  if odd.all(ball => ball > 2) { trial.check_in("alpha", [fluke.ball]) }
  trial.marked().filter(sample => sample.starts_with("beta"))
}

test "whenever another station has a fluke, one that the master has shown out is marked" (
  covers: [Cover; 16],
  seed: u64,
) {
  for cover in covers {
    expect marks_under(cover, has_fluke: false, seed) == ["beta before"]
    if cover.may_hide() { continue }
    expect marks_under(cover, has_fluke: true, seed) == ["beta before"]
  }
}
