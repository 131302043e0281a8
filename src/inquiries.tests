// Draws labs in which beta has read some balls oddly, and the master has yet to measure them. Its
// readings have to decide the marks, whatever the lab does meanwhile.
import ./dispatch
import ./mark_rules
import ./policy { Policy }
import ./trials { Shift, Trial }

// Balls 1 and 2 are well known, and 3 is new. Ball 4 is kept for comparisons.
type Number = Int where 1 <= it <= 3

// Beta reads these balls oddly, because it's knocked and then put right, or because they've
// changed.
data OddVisit { balls: [Number; 3], shift: Shift, is_knock: Bool }

// What the lab does meanwhile, none of which says anything about that visit.
type Errand = nothing | close_for_a_week | replace_balls

// The `spare` balls are those that the master needn't measure again.
fn Trial.run_errand(edit self, errand: Errand, spare: [Int]) {
  match errand {
    :nothing => {}
    :close_for_a_week => @let_chains_lapse()
    :replace_balls => for ball in spare + @add_balls(32) {
      _ = @state.balls.update(ball, it => { it = it.retired(@bench.now) })
    }
  }
}

fn Trial.visit_oddly(edit self, visit: OddVisit) {
  knock = if visit.is_knock { visit.shift.points() } else { 0.0 }
  if not visit.is_knock {
    for ball in Set.of(visit.balls) { @bench.ball(ball).firmness += visit.shift.points() }
  }

  @bench.knock("beta", knock)
  @check_in("beta", visit.balls.map(ball => Int(ball)))
  @take_results("during")
  @bench.knock("beta", -knock)
}

test "whatever the lab does until the master gets to the odd balls, the marks come out right" (
  visit: OddVisit,
  errands: [Errand; 5],
  seed: u64,
) {
  var trial = Trial(seed)
  _ = trial.add_balls(4)
  trial.settle([1, 2, 4])
  trial.take_results("before")
  trial.visit_oddly(visit)

  // A known ball that hasn't changed already has the master's value.
  var spare: List<Int> = if visit.is_knock { [1, 2] } else { [] }
  trial.run_errand(errands[0], spare)
  trial.settle([4])
  trial.take_results("after")

  for ball in 1..=3 {
    trial.run_errand(errands[ball], spare)
    if trial.state.is_in_service(ball) { trial.check_in("alpha", [ball, ball]) }
    spare.push_unique(ball)
  }

  trial.run_errand(errands[4], spare)
  trial.settle([4])
  expected: List<Text> = if visit.is_knock { ["beta before", "beta during"] } else { [] }
  expect trial.marked() == expected
}

// Beta may be put right, and read ball 4, before it's taken away.
data Departure { visit: OddVisit, is_put_right: Bool, errands: [Errand; 3] }

// What may happen after the master has had its say, and before beta is back.
type Upheaval = nothing | flood_of_readings | new_tolerance | new_master

fn Trial.go_through(edit self, upheaval: Upheaval) {
  match upheaval {
    :nothing => {}
    :flood_of_readings => for ball in @add_balls(2) { @check_in("alpha", List.filled(501, ball)) }
    :new_tolerance => @set_policy(Policy { tolerance: 3 })
    :new_master => @make_master("gamma")
  }
}

test "the master's readings decide a station's marks, whether or not it comes back" (
  departure: Departure,
  upheaval: Upheaval,
  seed: u64,
) {
  Departure { visit, is_put_right, errands } = departure
  var trial = Trial(seed)
  trial.settle(trial.add_balls(4))
  trial.take_results("before")
  trial.visit_oddly(visit)
  if is_put_right { trial.check_in("beta", [4]) }

  var measured = List<Int>()
  for at, errand in errands {
    trial.run_errand(errand, measured)
    trial.check_in("alpha", [at + 1])
    measured.push(at + 1)
  }

  var expected: List<Text> = if visit.is_knock { ["beta before", "beta during"] } else { [] }
  expect trial.marked() == expected

  // A station that a correction has found out stays marked until another finds it in agreement.
  trial.go_through(upheaval)
  trial.take_results("unchecked")
  is_in_spell = mark_rules.has_open_spell(trial.state, "beta", false)
  if visit.is_knock and (is_in_spell or not is_put_right) { expected.push("beta unchecked") }
  expect trial.marked() == expected

  trial.settle([4])
  trial.take_results("after")
  expect trial.marked() == expected
}

// The master measures each ball that it's asked for. Returns those, in order.
fn Trial.obey_requests(edit self) -> List<Int> {
  var measured = List<Int>()
  while dispatch.next_for(@state, "alpha", @bench.now) is :measure(asked) | :wait(asked) {
    expect not measured.has(asked.ball)
    measured.push(asked.ball)
    @check_in("alpha", [asked.ball])
  }

  measured
}

// What beta does after its odd visit.
type Sequel = leaves | checks_itself | is_compared

test "a master that measures just what it's asked for gets the marks right" (
  visit: OddVisit,
  sequel: Sequel,
  errand: Errand,
  seed: u64,
) {
  var trial = Trial(seed)
  _ = trial.add_balls(4)
  trial.settle([1, 2, 4])

  // With a single new ball, the master's reading would need something to bear it out.
  if visit.balls.all(ball => ball == 3) { trial.settle([3]) }
  trial.take_results("before")
  trial.visit_oddly(visit)
  match sequel {
    :leaves => {}
    :checks_itself => trial.check_in("beta", [4])
    :is_compared => trial.settle([4])
  }

  trial.run_errand(errand, [])
  expect trial.obey_requests().all(ball => visit.balls.any(odd => odd == ball))
  expected: List<Text> = if visit.is_knock { ["beta before", "beta during"] } else { [] }
  expect trial.marked() == expected
}

// Why the master's first readings of some new balls differ from beta's.
type Cause = beta_was_out | fluke_at_master | all_balls_changed

// Whether beta also reads the first of them while it's sound, and when.
type Recheck = not_at_all | beforehand | before_master | after_master

type NewBall = Int where 3 <= it <= 5
type OddTenths = Int where 25 <= it <= 90
data Debut { balls: [NewBall; 3], by: OddTenths, is_up: Bool, cause: Cause, recheck: Recheck }

test "the master's first readings of new balls mark a station if it was out, and not otherwise" (
  debut: Debut,
  is_checked: Bool,
  is_closed_meanwhile: Bool,
  seed: u64,
) {
  Debut { cause, recheck, .. } = debut
  var trial = Trial(seed)
  trial.bench.scatter = 0.05
  _ = trial.add_balls(5)
  trial.settle([1, 2])
  balls = debut.balls.map(ball => Int(ball))[..]
  if recheck is :beforehand { trial.check_in("beta", balls[..1]) }
  trial.take_results("before")

  points = F64(if debut.is_up { debut.by } else { -debut.by }) / 10.0
  trial.check_in("beta", balls, off_by: if cause is :beta_was_out { points } else { 0.0 })
  if is_checked {
    trial.check_in("beta", [1, 2])
    trial.take_results("after")
  }

  if recheck is :before_master { trial.check_in("beta", balls[..1]) }
  if is_closed_meanwhile { trial.let_chains_lapse() }
  if cause is :all_balls_changed {
    for ball in 1..=5 { trial.bench.ball(ball).firmness += points }
  }

  distinct = Set.of(balls).keys()
  for at, ball in distinct {
    is_fluke = cause is :fluke_at_master and at == 0
    trial.check_in("alpha", [ball], off_by: if is_fluke { points } else { 0.0 })
  }

  if recheck is :after_master { trial.check_in("beta", balls[..1]) }

  // One reading by the master that nothing bears out looks just like a fluke.
  is_shown = cause is :beta_was_out and (distinct.size >= 2 or recheck is not :not_at_all)
  var expected: List<Text> = if is_shown { ["beta before"] } else { [] }
  trial.check_in("alpha", [1, 2])

  // If the balls were in doubt at beta's check, a correction may find it out even after that.
  if is_shown and is_checked and recheck is :beforehand and trial.state.spells.size() > 0 {
    expected.push("beta after")
  }

  expect trial.marked() == expected
  trial.settle([1, 2])
  expect trial.marked() == expected
}
