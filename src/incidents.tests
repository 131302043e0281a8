// Draws things that go wrong in a lab, one after another. The test knows which stations were really
// out and when, so it expects just their results to be marked, whatever the fit made of it.
import random
import server/scenarios { TestClient, wait }
import ./bench { Bench }
import ./scenes { Lab, marked_samples, measure_all, report_result, standing_of, with_new_balls }
import ./trials { AnyBall, Distance, Look, Name, Shift }

with scenarios

type NotMaster = Name where it != :alpha
type Several = Int where 2 <= it <= 4

// Readings in a row at one station, of the first `count` of these balls.
data Visit { balls: [AnyBall; 4], count: Several, is_one_check_in: Bool }

// A station is adjusted on the spot, unless the master confirms its fault first.
data Knock { station: NotMaster, shift: Shift, visit: Visit, is_confirmed: Bool, recheck: AnyBall }
data Fluke { station: Name, shift: Shift, ball: AnyBall }

// Each ball changes by its own amount, if at all. Without a `visit`, the station measures them all.
data Damage { distances: [Distance?; 4], is_up: Bool, met_by: Name, visit: Visit? }

// The master moves after some lone checks. The others are adjusted to follow it, on the spot or
// after a full comparison.
data MasterMove { checks: [Look; 3], shift: Shift, visit: Visit, is_confirmed: Bool }

type Incident = knock(Knock) | fluke(Fluke) | damage(Damage) | master_move(MasterMove)

// Unlike a `trials.Trial`, this goes through the real server. `marked` is the samples that should
// be.
data ServedLab { lab: Lab, bench: Bench, samples: Int = 0, marked: List<Text> = [] }

fn ServedLab.client(self, station: Name) -> TestClient {
  [@lab.alpha, @lab.beta, @lab.gamma][Int(station)]
}

fn ServedLab.check_in(edit self, station: Name, balls: [AnyBall], off_by: F64 = 0.0) {
  readings = balls.map(ball => (Int(ball), @bench.measure(station.name, ball, off_by) + 0))
  expect measure_all(@client(station), readings).status() == 200
}

fn ServedLab.visit(edit self, station: Name, visit: Visit) {
  balls = visit.balls[..visit.count]
  if visit.is_one_check_in { return @check_in(station, balls) }
  for ball in balls { @check_in(station, [ball]) }
}

fn ServedLab.compare_all(edit self) {
  for station in Name.all { @check_in(station, [1, 2, 3, 4]) }
}

// Each station takes a result. Those of the stations that are `out` should end up marked.
fn ServedLab.take_results(edit self, out: [Name]) {
  for station in Name.all {
    @samples += 1
    sample = "{@samples} at {station.name}"
    expect report_result(@client(station), sample, 85).status() == 201
    if out.has(station) { @marked.push(sample) }
  }

  wait(8h)
}

fn ServedLab.knock(edit self, knock: Knock) {
  Knock { station, shift, .. } = knock
  @take_results([station])
  @bench.knock(station.name, shift.points())
  @visit(station, knock.visit)
  if knock.is_confirmed { @compare_all() }
  @take_results([station])
  @bench.knock(station.name, -shift.points())

  // The marks can't wait for the master to measure the balls that the station got wrong.
  for _ in 0..2 {
    for reader in [station, Name.alpha] {
      @check_in(reader, [knock.recheck])
      if standing_of(@client(station)) == "in_agreement" { expect marked_samples(@lab) == @marked }
    }
  }
}

fn ServedLab.fluke(edit self, fluke: Fluke) {
  @take_results([])
  @check_in(fluke.station, [fluke.ball], off_by: fluke.shift.points())
  @take_results([])
}

fn ServedLab.damage(edit self, damage: Damage) {
  @take_results([])
  for at, drawn in damage.distances {
    distance = drawn else continue
    @bench.ball(at + 1).firmness += Shift { distance, is_up: damage.is_up }.points()
  }

  @visit(damage.met_by, damage.visit
    else Visit { balls: [1, 2, 3, 4], count: 4, is_one_check_in: false })
  @take_results([])
}

fn ServedLab.move_master(edit self, move: MasterMove) {
  others = [Name.beta, Name.gamma]
  marked_before = @marked.size
  for check in move.checks {
    @check_in(check.station, [check.ball])

    // Only its own reading can show that the master hasn't moved yet.
    if check.station is :alpha { @marked.truncate(marked_before) }
    @take_results(others)
  }

  @bench.knock("alpha", move.shift.points())
  for station in Name.all { @visit(station, move.visit) }
  if move.is_confirmed { @compare_all() }
  @take_results(others)
  for station in others { @bench.knock(station.name, move.shift.points()) }
}

test "just the results of stations that were out are marked" (incidents: [Incident; 3], seed: u64) {
  with_new_balls(4, lab => {
    var served = ServedLab { lab, bench: Bench { ..Bench(), scatter: 0.2, rng: random.new(seed) } }
    for ball in 1..=4 { served.bench.ball(ball).wear_rate = -0.015 * F64(ball) }
    served.compare_all()
    for incident in incidents {
      served.take_results([])
      served.compare_all()
      match incident {
        :knock(knock) => served.knock(knock)
        :fluke(fluke) => served.fluke(fluke)
        :damage(damage) => served.damage(damage)
        :master_move(move) => served.move_master(move)
      }

      for _ in 0..2 { served.compare_all() }
      expect marked_samples(lab) == served.marked
    }
  })
}
