// Draws things that go wrong in a lab, one after another. The test knows which stations were really
// out and when, so it expects just their results to be marked, whatever the fit made of it.
import random
import server/scenarios { TestClient, wait }
import ./bench { Bench }
import ./scenes { Lab, marked_samples, measure_all, report_result, standing_of, with_new_balls }

with scenarios

type Name = alpha | beta | gamma
type NotMaster = Name where it != :alpha
type Number = Int where 1 <= it <= 4
type Several = Int where 2 <= it <= 4

// These are far enough beyond the tolerance that scatter can't decide anything.
type Distance = Int where 4 <= it <= 12
data Shift { distance: Distance, is_up: Bool }

fn Shift.points(self) -> F64 {
  F64(if @is_up { @distance } else { -@distance })
}

// Readings in a row at one station, of the first `count` of these balls.
data Visit { balls: [Number; 4], count: Several, is_one_check_in: Bool }

// A station is adjusted on the spot, unless the master confirms its fault first.
data Knock { station: NotMaster, shift: Shift, visit: Visit, is_confirmed: Bool, recheck: Number }
data Fluke { station: Name, shift: Shift, ball: Number }

// Each ball changes by its own amount, if at all. Without a `visit`, the station measures them all.
data Damage { distances: [Distance?; 4], is_up: Bool, met_by: Name, visit: Visit? }

// The master moves after some lone checks. The others are adjusted to follow it, on the spot or
// after a full comparison.
data Check { station: Name, ball: Number }
data MasterMove { checks: [Check; 3], shift: Shift, visit: Visit, is_confirmed: Bool }

type Incident = knock(Knock) | fluke(Fluke) | damage(Damage) | master_move(MasterMove)

// `marked` is the samples that should be.
data Trial { lab: Lab, bench: Bench, samples: Int = 0, marked: List<Text> = [] }

fn Trial.client(self, station: Name) -> TestClient {
  [@lab.alpha, @lab.beta, @lab.gamma][Int(station)]
}

fn Trial.check_in(edit self, station: Name, balls: [Number]) {
  readings = balls.map(ball => (Int(ball), @bench.measure(station.name, ball) + 0))
  expect measure_all(@client(station), readings).status() == 200
}

fn Trial.visit(edit self, station: Name, visit: Visit) {
  balls = visit.balls[..visit.count]
  if visit.is_one_check_in { return @check_in(station, balls) }
  for ball in balls { @check_in(station, [ball]) }
}

fn Trial.compare_all(edit self) {
  for station in Name.all { @check_in(station, [1, 2, 3, 4]) }
}

// Each station takes a result. Those of the stations that are `out` should end up marked.
fn Trial.take_results(edit self, out: [Name]) {
  for station in Name.all {
    @samples += 1
    sample = "{@samples} at {station.name}"
    expect report_result(@client(station), sample, 85).status() == 201
    if out.has(station) { @marked.push(sample) }
  }

  wait(8h)
}

fn Trial.knock(edit self, knock: Knock) {
  Knock { station, shift, .. } = knock
  @take_results([station])
  @bench.knock(station.name, shift.points())
  @visit(station, knock.visit)
  if knock.is_confirmed { @compare_all() }
  @take_results([station])
  @bench.knock(station.name, -shift.points())

  // The marks can't wait for the master to measure the balls that the station got wrong.
  for _ in 0..2 {
    for reader in [station, Name.alpha] {
      @check_in(reader, [knock.recheck])
      if standing_of(@client(station)) == "in_agreement" { expect marked_samples(@lab) == @marked }
    }
  }
}

fn Trial.fluke(edit self, fluke: Fluke) {
  @take_results([])
  @bench.knock(fluke.station.name, fluke.shift.points())
  @check_in(fluke.station, [fluke.ball])
  @bench.knock(fluke.station.name, -fluke.shift.points())
  @take_results([])
}

fn Trial.damage(edit self, damage: Damage) {
  @take_results([])
  for at, drawn in damage.distances {
    distance = drawn else continue
    @bench.ball(at + 1).firmness += Shift { distance, is_up: damage.is_up }.points()
  }

  @visit(damage.met_by, damage.visit
    else Visit { balls: [1, 2, 3, 4], count: 4, is_one_check_in: false })
  @take_results([])
}

fn Trial.move_master(edit self, move: MasterMove) {
  others = [Name.beta, Name.gamma]
  marked_before = @marked.size
  for check in move.checks {
    @check_in(check.station, [check.ball])

    // Only its own reading can show that the master hasn't moved yet.
    if check.station is :alpha { @marked.truncate(marked_before) }
    @take_results(others)
  }

  @bench.knock("alpha", move.shift.points())
  for station in Name.all { @visit(station, move.visit) }
  if move.is_confirmed { @compare_all() }
  @take_results(others)
  for station in others { @bench.knock(station.name, move.shift.points()) }
}

test "just the results of stations that were out are marked" (incidents: [Incident; 3], seed: u64) {
  with_new_balls(4, lab => {
    var trial = Trial { lab, bench: Bench { ..Bench(), scatter: 0.2, rng: random.new(seed) } }
    for ball in 1..=4 { trial.bench.ball(ball).wear_rate = -0.015 * F64(ball) }
    trial.compare_all()
    for incident in incidents {
      trial.take_results([])
      trial.compare_all()
      match incident {
        :knock(knock) => trial.knock(knock)
        :fluke(fluke) => trial.fluke(fluke)
        :damage(damage) => trial.damage(damage)
        :master_move(move) => trial.move_master(move)
      }

      for _ in 0..2 { trial.compare_all() }
      expect marked_samples(lab) == trial.marked
    }
  })
}
