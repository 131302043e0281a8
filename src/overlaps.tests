// Draws labs in which things go wrong at the same time, and the master and the tolerance change
// meanwhile. The readings can't always show who was out then, so the test works out from the truth
// which results have to be marked and which mustn't be, and leaves the rest open. The rules'
// numbers are those in NOTES.md.
import random
import ./bench { Bench }
import ./policy { Policy }
import ./reading { Points }
import ./results { Result }
import ./spells
import ./trials { AnyBall, Name, Trial }

type Count = Int where 0 <= it <= 3

// A station is knocked by 6 points at a time, so it's never near the edge of any of these.
table Tolerance | points: Int {
  usual         | 2
  wider         | 3
  widest        | 9
}

// What one accident adds to each ball's firmness.
const damage_to = [3.0, 9.25, 3.25, 9.0]

// Readings in a row at one station, of the first `count` of these balls.
data Visit { station: Name, balls: [AnyBall; 3], count: Count }
data Fluke { station: Name, ball: AnyBall, is_up: Bool }

// A station is knocked, or adjusted to the master, just before its visit. To `settle` is to compare
// every station on every ball, three times over.
type Step =
  | visit(Visit)
  | knock(Visit, Bool)
  | adjust(Visit)
  | fluke(Fluke)
  | damage([Bool; 4])
  | new_master(Name)
  | new_tolerance(Tolerance)
  | settle

// How things really stood after a step. `corrections` is how many had been issued.
data Truth {
  step: Step,
  master: Name,
  tolerance: Int,
  biases: List<F64>,
  damages: [F64; 4],
  corrections: Int,
}

fn Truth.bias(self, station: Name) -> F64 { @biases[Int(station)] }

fn Truth.is_out(self, station: Name) -> Bool {
  (@bias(station) - @bias(@master)).abs() > F64(@tolerance)
}

// A reading, of which `error` was the station's doing.
data Seen { step: Int, station: Name, ball: Int, error: F64 }

// A trial, and the truth about each of its steps. Every station takes a result after each step, so
// a step's number also stands for those.
data History {
  trial: Trial,
  master: Name = :alpha,
  tolerance: Int = 2,
  damages: [F64; 4] = [0.0; 4],
  truths: List<Truth> = [],
  seen: List<Seen> = [],
}

fn History.new(seed: u64) -> History {
  var bench = Bench { ..Bench(), scatter: 0.2, rng: random.new(seed) }
  for ball in 1..=4 { bench.ball(ball).wear_rate = -0.01 * F64(ball) }
  History { trial: Trial.of(bench) }
}

fn History.measure(edit self, station: Name, balls: [Int], off_by: F64 = 0.0) {
  error = @trial.bench.bias(station.name) + off_by
  for ball in balls {
    @seen.push(Seen { step: @truths.size, station, ball, error })
  }

  @trial.check_in(station.name, balls, off_by, lasts: 0s)
}

fn History.visit(edit self, visit: Visit, knocked_by: F64) {
  @trial.bench.knock(visit.station.name, knocked_by)
  for ball in visit.balls[..visit.count] { @measure(visit.station, [ball]) }
}

fn six_points(is_up: Bool) -> F64 {
  if is_up { 6.0 } else { -6.0 }
}

fn History.take_step(edit self, step: Step) {
  match step {
    :visit(visit) => @visit(visit, 0.0)
    :knock(visit, is_up) => @visit(visit, six_points(is_up))
    :adjust(visit) => {
      offset = @trial.bench.bias(@master.name) - @trial.bench.bias(visit.station.name)
      @visit(visit, offset)
    }

    :fluke(Fluke { station, ball, is_up }) => @measure(station, [ball], off_by: six_points(is_up))

    // A ball that changed and changed back would look just like a fault in whoever met it
    // meanwhile.
    :damage(balls) => for at, is_damaged in balls {
      if not is_damaged { continue }
      @trial.bench.ball(at + 1).firmness += damage_to[at]
      @damages[at] += damage_to[at]
    }

    :new_master(station) => {
      @trial.make_master(station.name)
      @master = station
    }

    :new_tolerance(tolerance) => {
      @trial.set_policy(Policy { tolerance: Points(tolerance.points) })
      @tolerance = tolerance.points
    }

    :settle => for _ in 0..3 {
      for station in Name.all { @measure(station, [1, 2, 3, 4]) }
    }
  }

  for station in Name.all {
    _ = results.record(edit @trial.state, station.name, "lot", 85, @trial.bench.now)
    expect @are_gaps_apart(station)
  }

  @truths.push(Truth {
    step,
    master: @master,
    tolerance: @tolerance,
    biases: Name.all.map(station => @trial.bench.bias(station.name)),
    damages: @damages,
    corrections: @trial.state.corrections.size(),
  })

  @trial.bench.now += 1h
}

fn History.result(self, station: Name, step: Int) -> (Int, Result) {
  id = 3 * step + Int(station) + 1
  (id, @trial.state.results.get(id) else panic("each step has its results"))
}

fn History.is_marked(self, station: Name, step: Int) -> Bool {
  (id, taken) = @result(station, step)
  spells.shown_out_by(@trial.state, id, taken) is not none
}

// A slow model of that, which looks at every spell and gap.
fn History.is_covered(self, station: Name, step: Int) -> Bool {
  (id, taken) = @result(station, step)
  in_spell = @trial.state.spells.all().under(station.name).to_list().any((((_, check), spell)) => {
    spell.basis is not :withdrawn
      and (spell.from else check) <= taken.last_reading
      and id <= (spell.last_result else id)
  })

  in_spell or @trial.state.gaps.all().under(station.name).values().any(gap => {
    gap.out_from is some(from)
      and from <= taken.last_reading
      and (taken.last_reading < gap.until or id <= (gap.last_result else 0))
  })
}

// A gap is judged again by itself, so no two may share a reading.
fn History.are_gaps_apart(self, station: Name) -> Bool {
  gaps = @trial.state.gaps.all().under(station.name).to_list()
  var ends = List<Int>()
  for ((_, start), gap) in gaps { ends.extend([start, start + 1, gap.until]) }
  ends.is_sorted()
}

// The first step after this one that settles the lab, or else the history's last.
fn History.next_settled(self, step: Int) -> Int {
  later =
    @truths[step + 1..].find_where(truth => truth.step is :settle) else return @truths.size - 1
  step + 1 + later
}

// The steps from the last settling at or before `from`, through the next after `to`.
fn History.period(self, from: Int, to: Int) -> [Truth] {
  first = @truths[..from + 1].find_last_where(truth => truth.step is :settle) else 0
  @truths[first..@next_settled(to) + 1]
}

// Rule 9. The station agreed all through the period, with any of its masters as they were at any
// time, and by any of its tolerances.
fn was_sound(station: Name, period: [Truth]) -> Bool {
  masters = period.flat_map(truth => period.map(other => other.bias(truth.master)))
  tolerance = period.map(truth => truth.tolerance).min() else panic("a period has a step")
  period.all(truth => masters.all(bias => (truth.bias(station) - bias).abs() <= F64(tolerance)))
}

// Rule 10. The station had moved by the end of this step's period, and was the master then or
// afterward. As it was then, it's out by some later master.
fn History.is_moved_master(self, station: Name, step: Int) -> Bool {
  steps = List.filled_by(@truths.size, at => at)
  reign = steps[step..].first_where(at => @truths[at].master == station) else return false
  steps[..step + 1].any(at => seems_to_move(station, @period(at, at)))
    and steps[reign..].any(at => {
      @truths[at].master != station
        and not was_sound(station, @period(step, step) + @period(at, at))
    })
}

// Damage to every ball looks just like a move, if a knock hides that damage from another station.
fn seems_to_move(station: Name, period: [Truth]) -> Bool {
  (first, last) = (period[0], period[period.size - 1])
  period.any(truth => truth.bias(station) != first.bias(station))
    or [0, 1, 2, 3].all(at => last.damages[at] != first.damages[at]) and last.biases != first.biases
}

// NOTES.md lets some marks stand when two things happen at once: the service may wrongly find a
// station out, a fluke may bear out the other, or a new master or tolerance may end the inquiry.
fn History.may_be_misled(self, station: Name, period: [Truth]) -> Bool {
  (first, last) = (period[0], period[period.size - 1])
  was_off = first.bias(station) != first.bias(first.master)
  events = period.count(truth => truth.step is not :visit(_) | :settle)
  if events < (if was_off { 1 } else { 2 }) { return false }

  issued =
    @trial.state.corrections.all().after(first.corrections).through(last.corrections).values()
  issued.any(it => it.station == station.name and it.standing(it.issued_at) is :out_of_agreement)
    or period.any(truth => truth.step is :fluke(_))
    or first.damages != last.damages
      and period.any(truth => truth.step is :new_master(_) | :new_tolerance(_))
}

// Whether the readings may show something else than what happened: the master had a fluke, moved
// more than once or moved around the time that it was chosen, or a ball changed by just as much as
// a knock would cancel.
fn is_disguised(master: Name, period: [Truth]) -> Bool {
  has_fluke = period.any(truth => truth.step is :fluke(odd) and odd.station == master)
  moves = period.chunks_by(truth => truth.bias(master)).size - 1
  cancels = period.any(later => period.any(earlier => [0, 1, 2, 3].any(at => {
    change = later.damages[at] - earlier.damages[at]
    change > 0.0 and (change - 6.0 * (change / 6.0).round()).abs() < 2.0
  })))

  was_chosen = period.any(truth => truth.master != master)
  has_fluke or moves > 1 or moves > 0 and was_chosen or cancels
}

// The side on which a reading was beyond the tolerance from the master's readings before and after
// it, or 0. Those only count if they show the same ball alike.
fn History.odd_side(self, at: Int) -> Int {
  own = @seen[at]
  Truth { master, tolerance, .. } = @truths[own.step]
  earlier = @seen[..at].last_where(it => it.station == master and it.ball == own.ball) else return 0
  later = @seen[at..].first_where(it => it.station == master and it.ball == own.ball) else return 0
  is_alike = earlier.error == later.error
    and @truths[earlier.step].damages[own.ball - 1] == @truths[later.step].damages[own.ball - 1]
  excess = own.error - earlier.error
  if not is_alike or excess.abs() <= F64(tolerance) { 0 } else if excess > 0.0 { 1 } else { -1 }
}

// Rules 7 and 8. The station was out, and showed it by two odd readings in a row next to the
// result. The master was true meanwhile, and it and the tolerance stayed until the lab was next
// settled.
fn History.was_seen_out(self, station: Name, step: Int) -> Bool {
  truth = @truths[step]
  Truth { master, tolerance, .. } = truth
  if not truth.is_out(station) { return false }

  own = List.filled_by(@seen.size, at => at).filter(at => @seen[at].station == station)
  next = own.count(at => @seen[at].step <= step)
  for second in max(next - 1, 1)..min(next + 2, own.size) {
    (a, b) = (own[second - 1], own[second])
    if @odd_side(a) == 0 or @odd_side(a) != @odd_side(b) { continue }
    (from, to) = (min(step, @seen[a].step), max(step, @seen[b].step))
    is_true = @truths[from..to + 1].all(other => other.bias(master) == truth.bias(master))
      and not is_disguised(master, @period(max(from - 1, 0), to))
    stays = @truths[from..@next_settled(to) + 1].all(
      other => other.master == master and other.tolerance == tolerance
    )
    if is_true and stays { return true }
  }

  false
}

// Whether the station is as it was at this step, and neither the master nor a ball has changed
// since the lab was settled before it. Otherwise some marks may wait until it's next in agreement.
fn History.is_still_out(self, station: Name, step: Int) -> Bool {
  truth = @truths[step]
  @truths[step..].all(later => later.bias(station) == truth.bias(station))
    and @period(max(step - 1, 0), @truths.size - 1).all(other => {
      other.bias(truth.master) == truth.bias(truth.master) and other.damages == truth.damages
    })
}

// Runs a lab, and then adjusts every station to the master. Returns what's wrong with the marks.
fn wrong_marks(steps: [Step], seed: u64) -> List<Text> {
  var history = History(seed), wrong = List<Text>()
  history.take_step(:settle)
  for step in steps { history.take_step(step) }
  history.take_step(:settle)
  wrong.append(history.judge_marks(is_put_right: false))

  for station in Name.all {
    history.take_step(:adjust(Visit { station, balls: [1; 3], count: 0 }))
  }

  history.take_step(:settle)
  wrong + history.judge_marks(is_put_right: true)
}

fn History.judge_marks(self, is_put_right: Bool) -> List<Text> {
  var wrong = List<Text>()
  for step in 0..@truths.size {
    period = @period(step, step)
    for station in Name.all {
      (is_marked, which) = (@is_marked(station, step), "{station.name} after step {step}")
      if is_marked != @is_covered(station, step) { wrong.push("looked up wrongly: {which}") }
      if is_marked {
        is_wrong = was_sound(station, period)
          and not @is_moved_master(station, step)
          and not @may_be_misled(station, period)
        if is_wrong { wrong.push("marked: {which}") }
      } else if @was_seen_out(station, step) and (is_put_right or @is_still_out(station, step)) {
        wrong.push("unmarked: {which}")
      }
    }
  }

  wrong
}

test "whatever overlaps, a station that was seen out is marked, and a sound one isn't" (
  labs: [[Step; 12]; 8],
  seed: u64,
) {
  for steps in labs { expect wrong_marks(steps, seed) == [] }
}

// Runs a lab that then closes until every chain has lapsed, after which only the master measures
// the balls. Returns what's wrong with the marks.
fn wrong_marks_after_leaving(steps: [Step], seed: u64) -> List<Text> {
  var history = History(seed)
  history.take_step(:settle)
  for step in steps { history.take_step(step) }
  history.trial.let_chains_lapse()
  for ball in 1..=4 { history.take_step(:visit(at(history.master, [ball]))) }
  history.judge_marks(is_put_right: true)
}

test "that holds even if no station but the master comes back" (labs: [[Step; 8]; 8], seed: u64) {
  for steps in labs { expect wrong_marks_after_leaving(steps, seed) == [] }
}

fn at(station: Name, balls: [AnyBall]) -> Visit {
  var visit = Visit { station, balls: [1; 3], count: balls.size }
  for i, ball in balls { visit.balls[i] = ball }
  visit
}

test "a damaged ball doesn't vouch for a master that has moved" {
  steps: List<Step> = [
    :damage([false, true, false, false]),
    :visit(at(:gamma, [2, 4, 1])),
    :knock(at(:alpha, []), false),
    :visit(at(:beta, [2, 1])),
  ]

  expect wrong_marks(steps, 1) == []
}

test "a spell that starts late doesn't hide the next one's marks" {
  steps: List<Step> = [
    :knock(at(:alpha, [4]), true),
    :visit(at(:gamma, [2, 1])),
    :fluke(Fluke { station: :alpha, ball: 3, is_up: false }),
    :adjust(at(:alpha, [2])),
    :new_master(:beta),
    :knock(at(:beta, [3]), true),
  ]

  expect wrong_marks(steps, 1) == []
}

test "a damaged ball isn't taken for a former master's move" {
  steps: List<Step> = [
    :damage([true, false, false, false]),
    :knock(at(:gamma, []), false),
    :settle,
    :settle,
    :settle,
    :new_master(:gamma),
  ]

  expect wrong_marks(steps, 0) == []
}

test "a master that moved isn't marked if the next one is adjusted to it first" {
  var history = History(0)
  steps: List<Step> = [
    :settle,
    :knock(at(:alpha, []), false),
    :settle,
    :adjust(at(:gamma, [1])),
    :new_master(:gamma),
    :settle,
  ]

  for step in steps { history.take_step(step) }
  for step in 0..steps.size { expect not history.is_marked(:alpha, step) }
}
