// Draws labs in which just one thing goes wrong, but whose size and routine vary. Neither may
// change which results end up marked.
//
// It works on a State without a server, so as to get through many labs.
import ./bench { Bench }
import ./dispatch
import ./fit { Fit }
import ./mark_rules
import ./policy { Policy }
import ./station { Station }
import ./survey
import ./trials { AnyBall, Few, Look, Name, Shift, Trial }

// How many balls a lab has in service.
table Stock | count: Int {
  few       | 4
  dozen     | 12
  dozens    | 24
  most      | 64
}

// Each ball changes by up to `spread` more than the `shift`. Then the stations in `met_by` measure
// them all, before the lab is settled on one or all of them.
data Accident { stock: Stock, shift: Shift, spread: Spread, met_by: [Name; 2], settles_all: Bool }
type Spread = Int where 0 <= it <= 4

test "however many balls change, and whoever meets them first, nobody is marked" (
  accident: Accident,
  seed: u64,
) {
  Accident { stock, shift, spread, met_by, settles_all } = accident
  var trial = Trial(seed)
  balls = trial.add_balls(stock.count)
  for station in Name.all { trial.check_in(station.name, balls) }
  trial.take_results("before")
  for ball in balls {
    more = F64(spread) * trial.bench.rng.float()
    trial.bench.ball(ball).firmness += shift.points() + (if shift.is_up { more } else { -more })
  }

  for station in met_by {
    trial.check_in(station.name, balls)
    trial.take_results("after {station.name}")
    expect trial.marked() == []
  }

  trial.settle(if settles_all { balls } else { balls[..1] })
  expect trial.marked() == []
}

// Balls 1 and 2 are well known, and 3 is new. Ball 4 is kept for comparisons.
type Number = Int where 1 <= it <= 3

// Beta reads these balls oddly, because it's knocked and then put right, or because they've
// changed.
data OddVisit { balls: [Number; 3], shift: Shift, is_knock: Bool }

// What the lab does meanwhile, none of which says anything about that visit.
type Errand = nothing | close_for_a_week | replace_balls

// The `spare` balls are those that the master needn't measure again.
fn Trial.run_errand(edit self, errand: Errand, spare: [Int]) {
  match errand {
    :nothing => {}
    :close_for_a_week => @let_chains_lapse()
    :replace_balls => for ball in spare + @add_balls(32) {
      _ = @state.balls.update(ball, it => { it = it.retired(@bench.now) })
    }
  }
}

fn Trial.visit_oddly(edit self, visit: OddVisit) {
  knock = if visit.is_knock { visit.shift.points() } else { 0.0 }
  if not visit.is_knock {
    for ball in Set.of(visit.balls) { @bench.ball(ball).firmness += visit.shift.points() }
  }

  @bench.knock("beta", knock)
  @check_in("beta", visit.balls.map(ball => Int(ball)))
  @take_results("during")
  @bench.knock("beta", -knock)
}

test "whatever the lab does until the master gets to the odd balls, the marks come out right" (
  visit: OddVisit,
  errands: [Errand; 5],
  seed: u64,
) {
  var trial = Trial(seed)
  _ = trial.add_balls(4)
  trial.settle([1, 2, 4])
  trial.take_results("before")
  trial.visit_oddly(visit)

  // A known ball that hasn't changed already has the master's value.
  var spare: List<Int> = if visit.is_knock { [1, 2] } else { [] }
  trial.run_errand(errands[0], spare)
  trial.settle([4])
  trial.take_results("after")

  for ball in 1..=3 {
    trial.run_errand(errands[ball], spare)
    if trial.state.is_in_service(ball) { trial.check_in("alpha", [ball, ball]) }
    spare.push_unique(ball)
  }

  trial.run_errand(errands[4], spare)
  trial.settle([4])
  expected: List<Text> = if visit.is_knock { ["beta before", "beta during"] } else { [] }
  expect trial.marked() == expected
}

// Beta may be put right, and read ball 4, before it's taken away.
data Departure { visit: OddVisit, is_put_right: Bool, errands: [Errand; 3] }

// What may happen after the master has had its say, and before beta is back.
type Upheaval = nothing | flood_of_readings | new_tolerance | new_master

fn Trial.go_through(edit self, upheaval: Upheaval) {
  match upheaval {
    :nothing => {}
    :flood_of_readings => for ball in @add_balls(2) { @check_in("alpha", List.filled(501, ball)) }
    :new_tolerance => @set_policy(Policy { tolerance: 3 })
    :new_master => @make_master("gamma")
  }
}

test "the master's readings decide a station's marks, whether or not it comes back" (
  departure: Departure,
  upheaval: Upheaval,
  seed: u64,
) {
  Departure { visit, is_put_right, errands } = departure
  var trial = Trial(seed)
  trial.settle(trial.add_balls(4))
  trial.take_results("before")
  trial.visit_oddly(visit)
  if is_put_right { trial.check_in("beta", [4]) }

  var measured = List<Int>()
  for at, errand in errands {
    trial.run_errand(errand, measured)
    trial.check_in("alpha", [at + 1])
    measured.push(at + 1)
  }

  var expected: List<Text> = if visit.is_knock { ["beta before", "beta during"] } else { [] }
  expect trial.marked() == expected

  // A station that a correction has found out stays marked until another finds it in agreement.
  trial.go_through(upheaval)
  trial.take_results("unchecked")
  is_in_spell = mark_rules.has_open_spell(trial.state, "beta", false)
  if visit.is_knock and (is_in_spell or not is_put_right) { expected.push("beta unchecked") }
  expect trial.marked() == expected

  trial.settle([4])
  trial.take_results("after")
  expect trial.marked() == expected
}

// The master measures each ball that it's asked for. Returns those, in order.
fn Trial.obey_requests(edit self) -> List<Int> {
  var measured = List<Int>()
  while dispatch.next_for(@state, "alpha", @bench.now) is :measure(asked) | :wait(asked) {
    expect not measured.has(asked.ball)
    measured.push(asked.ball)
    @check_in("alpha", [asked.ball])
  }

  measured
}

// What beta does after its odd visit.
type Sequel = leaves | checks_itself | is_compared

test "a master that measures just what it's asked for gets the marks right" (
  visit: OddVisit,
  sequel: Sequel,
  errand: Errand,
  seed: u64,
) {
  var trial = Trial(seed)
  _ = trial.add_balls(4)
  trial.settle([1, 2, 4])

  // With a single new ball, the master's reading would need something to bear it out.
  if visit.balls.all(ball => ball == 3) { trial.settle([3]) }
  trial.take_results("before")
  trial.visit_oddly(visit)
  match sequel {
    :leaves => {}
    :checks_itself => trial.check_in("beta", [4])
    :is_compared => trial.settle([4])
  }

  trial.run_errand(errand, [])
  expect trial.obey_requests().all(ball => visit.balls.any(odd => odd == ball))
  expected: List<Text> = if visit.is_knock { ["beta before", "beta during"] } else { [] }
  expect trial.marked() == expected
}

// Why the master's first readings of some new balls differ from beta's.
type Cause = beta_was_out | fluke_at_master | all_balls_changed

// Whether beta also reads the first of them while it's sound, and when.
type Recheck = not_at_all | beforehand | before_master | after_master

type NewBall = Int where 3 <= it <= 5
type OddTenths = Int where 25 <= it <= 90
data Debut { balls: [NewBall; 3], by: OddTenths, is_up: Bool, cause: Cause, recheck: Recheck }

test "the master's first readings of new balls mark a station if it was out, and not otherwise" (
  debut: Debut,
  is_checked: Bool,
  is_closed_meanwhile: Bool,
  seed: u64,
) {
  Debut { cause, recheck, .. } = debut
  var trial = Trial(seed)
  trial.bench.scatter = 0.05
  _ = trial.add_balls(5)
  trial.settle([1, 2])
  balls = debut.balls.map(ball => Int(ball))[..]
  if recheck is :beforehand { trial.check_in("beta", balls[..1]) }
  trial.take_results("before")

  points = F64(if debut.is_up { debut.by } else { -debut.by }) / 10.0
  trial.check_in("beta", balls, off_by: if cause is :beta_was_out { points } else { 0.0 })
  if is_checked {
    trial.check_in("beta", [1, 2])
    trial.take_results("after")
  }

  if recheck is :before_master { trial.check_in("beta", balls[..1]) }
  if is_closed_meanwhile { trial.let_chains_lapse() }
  if cause is :all_balls_changed {
    for ball in 1..=5 { trial.bench.ball(ball).firmness += points }
  }

  distinct = Set.of(balls).keys()
  for at, ball in distinct {
    is_fluke = cause is :fluke_at_master and at == 0
    trial.check_in("alpha", [ball], off_by: if is_fluke { points } else { 0.0 })
  }

  if recheck is :after_master { trial.check_in("beta", balls[..1]) }

  // One reading by the master that nothing bears out looks just like a fluke.
  is_shown = cause is :beta_was_out and (distinct.size >= 2 or recheck is not :not_at_all)
  var expected: List<Text> = if is_shown { ["beta before"] } else { [] }
  trial.check_in("alpha", [1, 2])

  // If the balls were in doubt at beta's check, a correction may find it out even after that.
  if is_shown and is_checked and recheck is :beforehand and trial.state.spells.size() > 0 {
    expected.push("beta after")
  }

  expect trial.marked() == expected
  trial.settle([1, 2])
  expect trial.marked() == expected
}

// One reading of a new ball, by beta or by a new station.
data Meeting { is_newcomers: Bool, is_first_ball: Bool }
type Slight = Int where -1 <= it <= 1

// Beta is knocked, and meets the newcomer before its fault shows. The newcomer has a slight `bias`,
// and may be compared with the master before beta is.
data Arrival { bias: Slight, meetings: [Meeting; 5], meets_master: Bool }

test "whatever a newcomer makes of a station that's out, that's marked from its last good check" (
  shift: Shift,
  arrival: Arrival,
  is_put_right: Bool,
  seed: u64,
) {
  var trial = Trial(seed)
  _ = trial.add_balls(4)
  trial.settle([1, 2])
  trial.bench.knock("beta", shift.points())
  trial.take_results("before")

  trial.state.stations.insert("delta", Station { added_at: trial.bench.now })
  trial.bench.biases["delta"] = F64(arrival.bias)
  for Meeting { is_newcomers, is_first_ball } in arrival.meetings {
    trial.check_in(if is_newcomers { "delta" } else { "beta" }, [if is_first_ball { 3 } else { 4 }])
  }

  if arrival.meets_master {
    for station in ["delta", "alpha", "delta"] { trial.check_in(station, [2]) }
  }

  trial.check_in("beta", [1, 1])
  if is_put_right { trial.bench.knock("beta", -shift.points()) }
  trial.settle([1, 2])
  expect trial.marked() == ["beta before"]
}

// Beta is a little within the tolerance for some rounds, and then goes a little beyond it. The fit
// may be slow to follow so small a step. Both distances are in tenths of a point.
data Slip { rounds: Rounds, within_by: Tenths, beyond_by: Tenths, is_up: Bool }
type Rounds = Int where 2 <= it <= 6
type Tenths = Int where 2 <= it <= 6

// What the lab may change before beta is put right.
type Change = nothing | wider_tolerance | new_master

test "once a station is found out, all its results are marked until its next good check" (
  slip: Slip,
  readers: [Name; 4],
  change: Change,
) {
  var trial = Trial(1)
  trial.bench.scatter = 0.0
  balls = trial.add_balls(2)
  tenth = if slip.is_up { 0.1 } else { -0.1 }
  trial.bench.knock("beta", tenth * F64(20 - slip.within_by))
  for _ in 0..slip.rounds { trial.settle(balls) }

  trial.bench.knock("beta", tenth * F64(slip.within_by + slip.beyond_by))
  trial.take_results("before")
  for station in ["beta", "alpha"] { trial.check_in(station, balls) }

  var expected: List<Text> = ["beta before"]
  for at, station in readers {
    trial.take_results("{at}")
    expected.push("beta {at}")
    expect trial.marked() == expected
    trial.check_in(station.name, balls)
  }

  match change {
    :nothing => {}
    :wider_tolerance => trial.state.policy.tolerance = 4
    :new_master => trial.make_master("gamma")
  }

  trial.bench.knock("beta", -trial.bench.bias("beta"))
  trial.settle(balls)
  trial.take_results("after")
  expect trial.marked() == expected
}

// Every station checks in, and measures what it's asked for, until nothing is.
fn Trial.obey(edit self) {
  for _ in 0..20 {
    made = @state.readings.size()
    for station in Name.all { dispatch.assign(edit @state, station.name, none, @bench.now) }
    for station in Name.all {
      if dispatch.next_for(@state, station.name, @bench.now) is :measure(asked) | :wait(asked) {
        @check_in(station.name, [asked.ball])
      }
    }

    if @state.readings.size() == made { return }
  }

  panic("the requests never end")
}

// How much gamma has measured by the time that beta is knocked.
type Experience = nothing | one_ball | both_balls

// Beta is knocked, and reads ball 1 among the first `looks`. It's put right after some more.
data Mishap { shift: Shift, gamma: Experience, looks: [Look; 12], unseen: Few, until_repair: Few }

fn Trial.look_blamelessly(edit self, looks: [Look]) {
  for Look { station, ball } in looks {
    @check_in(station.name, [ball])
    expect @standing(:gamma) != :out_of_agreement
  }
}

test "whoever measures what, one station's knock doesn't put another out of agreement" (
  mishaps: [Mishap; 16],
  seed: u64,
) {
  for Mishap { shift, gamma, looks, unseen, until_repair } in mishaps {
    var trial = Trial(seed)
    _ = trial.add_balls(4)
    for station in ["alpha", "beta"] { trial.check_in(station, [1, 2]) }
    trial.check_in("gamma", [1, 2][..Int(gamma)])
    trial.take_results("before")

    // A first comparison is believed, so a newcomer has to come after the knock has shown.
    shown = if gamma is :nothing { 0 } else { unseen }
    trial.bench.knock("beta", shift.points())
    trial.look_blamelessly(looks[..shown] + [Look { station: :beta, ball: 1 }])
    trial.look_blamelessly(looks[shown..shown + until_repair])
    trial.bench.knock("beta", -shift.points())
    trial.look_blamelessly(looks[shown + until_repair..])

    trial.take_results("after")
    trial.obey()
    expect trial.standing(:gamma) == :in_agreement
    expect trial.marked().all(sample => sample.starts_with("beta"))
  }
}

type Event =
  | look(Look)
  | knock(Name, Shift)
  | fluke(Look, Shift)
  | damage(AnyBall, Shift)
  | new_ball

// After the `events`, two stations take turns at one ball each, for a few hundred readings or more.
data Era { events: [Event; 8], busy: [Look; 2], turns: Few }

fn Trial.live_through(edit self, era: Era) {
  for event in era.events {
    match event {
      :look(look) => @check_in(look.station.name, [look.ball])
      :knock(station, shift) => @bench.knock(station.name, shift.points())
      :fluke(look, shift) => @check_in(look.station.name, [look.ball], off_by: shift.points())
      :damage(ball, shift) => @bench.ball(ball).firmness += shift.points()
      :new_ball => @settle(@add_balls(1))
    }
  }

  for _ in 0..=era.turns {
    for look in era.busy {
      @check_in(look.station.name, List.filled(170, Int(look.ball)))
    }
  }
}

test "however old the readings grow, each offset is what a fit of them all would give" (
  eras: [Era; 3],
  seed: u64,
) {
  var trial = Trial(seed)
  for ball in trial.add_balls(4, limit: 10_000) { trial.bench.ball(ball).wear_rate = 0.001 }
  for station in Name.all { trial.bench.knock(station.name, 300.0) }  // so that none reads below 0
  trial.settle([1, 2])
  for era in eras {
    trial.live_through(era)
    Bench { biases, balls, readings, now, .. } = trial.bench
    whole = Fit("alpha", biases.keys(), balls.keys(), readings, Policy {}, now)
    surveyed = survey.take_survey(trial.state, now) else panic("there's a master")
    for station in biases.keys() {
      (found, wanted) = (surveyed.fit.offset(station), whole.offset(station))
      expect (found.mean - wanted.mean).abs() < 0.001
      expect (found.uncertainty() - wanted.uncertainty()).abs() < 0.001
    }
  }
}

// What becomes of a master before beta takes its place. If it doesn't move, it was out all along.
type Decline = steady | one_fluke(Shift) | damaged_balls(Shift) | one_knock | two_knocks

// Whether it's put right before any correction can find it out.
type Handover = still_out | put_right_unseen

// It goes on as the master for some `rounds`, in each of which it reads two balls so many times.
data Reign { shift: Shift, decline: Decline, rounds: Few, is_busy: Bool, handover: Handover }

test "whenever a master is replaced, what it took since it moved is marked, and nothing earlier" (
  reign: Reign,
  seed: u64,
) {
  Reign { shift, decline, rounds, is_busy, handover } = reign
  var trial = Trial(seed)
  balls = trial.add_balls(2, limit: 10_000)
  for ball in balls { trial.bench.ball(ball).wear_rate = -0.005 }
  has_moved = decline is :one_knock | :two_knocks
  if not has_moved { trial.bench.knock("alpha", shift.points()) }
  trial.settle(balls)
  trial.take_results("early")
  trial.check_in("alpha", balls)
  if decline is :one_fluke(fluke) { trial.check_in("alpha", [1], off_by: fluke.points()) }
  if decline is :damaged_balls(damage) {
    for ball in balls { trial.bench.ball(ball).firmness += damage.points() }
  }

  if has_moved { trial.bench.knock("alpha", shift.points()) }
  trial.take_results("unnoticed")
  trial.settle(balls)
  if decline is :two_knocks { trial.bench.knock("alpha", shift.points()) }
  for _ in 0..rounds {
    trial.check_in("alpha", List.filled_by(if is_busy { 800 } else { 2 }, at => balls[at % 2]))
  }

  trial.settle(balls)
  trial.take_results("last")
  if handover is :put_right_unseen {
    trial.let_chains_lapse()
    trial.bench.knock("alpha", -trial.bench.bias("alpha"))
  }

  trial.make_master("beta")
  trial.settle(balls)
  expected: List<Text> = match (has_moved, handover) {
    (true, _) => ["alpha unnoticed", "alpha last"]
    (false, :still_out) => ["alpha last"]
    (false, :put_right_unseen) => []
  }

  expect trial.marked().filter(sample => sample.starts_with("alpha")) == expected
}

test "a move that the whole lab followed isn't held against a former master" (
  first: Shift,
  second: Shift,
  ball: AnyBall,
  seed: u64,
) {
  var trial = Trial(seed)
  _ = trial.add_balls(4)
  trial.settle([1, 2])
  for station in Name.all { trial.bench.knock(station.name, first.points()) }
  trial.take_results("followed")
  trial.settle([1, 2])

  trial.make_master("beta")
  trial.bench.knock("alpha", second.points())
  trial.take_results("knocked")
  trial.settle([ball])
  expect trial.marked() == ["alpha knocked"]
}

// Beta reads two balls oddly, and may be put right and read a third. Then the master measures both.
// A fluke comes after so many of those readings.
data Cover { shift: Shift, odd: [AnyBall; 2], recheck: AnyBall?, fluke: Fluke, fluke_after: Few }

// Without a shift of its own, it's just as far out as beta.
data Fluke { ball: AnyBall, shift: Shift? }

// NOTES.md lets a fluke on a new ball hide beta if its own balls are new too, since that looks like
// damage, or if it bears out one of beta's readings until beta has been put right.
fn Cover.may_hide(self) -> Bool {
  is_alike = ((@fluke.shift else @shift).points() - @shift.points()).abs() <= 2.0
  bears_out = is_alike and @odd.has(@fluke.ball) and @recheck is not none
  @fluke.ball > 2 and (@odd.all(ball => ball > 2) or bears_out)
}

fn marks_under(cover: Cover, has_fluke: Bool, seed: u64) -> List<Text> {
  Cover { shift, odd, recheck, fluke, fluke_after } = cover
  var trial = Trial(seed)
  _ = trial.add_balls(4)
  trial.settle([1, 2])
  trial.take_results("before")

  var readings: List<(Name, Int, F64)> = odd.map(ball => (Name.beta, Int(ball), shift.points()))
  if recheck is some(ball) { readings.push((:beta, ball, 0.0)) }
  for ball in odd { readings.push((:alpha, ball, 0.0)) }
  if has_fluke {
    readings.insert(fluke_after, (:gamma, fluke.ball, (fluke.shift else shift).points()))
  }

  for (station, ball, by) in readings { trial.check_in(station.name, [ball], off_by: by) }

  // New balls may have changed along with the fluke's, until that's seen to be as it was.
  if odd.all(ball => ball > 2) { trial.check_in("alpha", [fluke.ball]) }
  trial.marked().filter(sample => sample.starts_with("beta"))
}

test "whenever another station has a fluke, one that the master has shown out is marked" (
  covers: [Cover; 16],
  seed: u64,
) {
  for cover in covers {
    expect marks_under(cover, has_fluke: false, seed) == ["beta before"]
    if cover.may_hide() { continue }
    expect marks_under(cover, has_fluke: true, seed) == ["beta before"]
  }
}

// What goes wrong elsewhere after beta is found out, and how beta comes to agree.
type Distraction = fluke(AnyBall) | damage_to_new_ball
type Reprieve = put_right | wider_tolerance | made_master

test "however a station that was out comes to agree, and whatever else happens, its marks stay" (
  distraction: Distraction,
  shift: Shift,
  reprieve: Reprieve,
  is_strict: Bool,
) {
  var trial = Trial(1)
  trial.bench.scatter = 0.0
  _ = trial.add_balls(4)

  // Either is so tight that one comparison leaves an uncertainty beyond it.
  policy = Policy { tolerance: if is_strict { 0.5 } else { 0.8 } }
  trial.set_policy(policy)
  for _ in 0..6 {
    for station in ["alpha", "gamma"] { trial.check_in(station, [2]) }
  }

  trial.bench.knock("beta", 1.8)
  for station in ["alpha", "beta"] { trial.check_in(station, [1]) }
  trial.take_results("out")
  expect trial.standing(:beta) == :out_of_agreement

  match distraction {
    :fluke(ball) => trial.check_in("gamma", [ball], off_by: shift.points())
    :damage_to_new_ball => {
      trial.check_in("alpha", [3])
      trial.bench.ball(3).firmness += shift.points()
    }
  }

  for _ in 0..2 { trial.check_in("alpha", [2, 3, 4]) }
  match reprieve {
    :put_right => trial.bench.knock("beta", -1.8)
    :wider_tolerance => trial.set_policy(Policy {})
    :made_master => trial.make_master("beta")
  }

  for _ in 0..3 { trial.settle([1, 2, 3, 4]) }
  expect trial.standing(:beta) == :in_agreement and trial.marked().has("beta out")
}
