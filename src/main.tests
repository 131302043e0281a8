// Tests of the whole server.
import random
import server/access_test { Customer }
import server/request_search
import server/scenarios { Reply, TestClient, wait }
import ./bench { Bench, TrueBall }
import ./scenes {
  Lab, add_ball, add_member, add_station, ask, by_correction, carry, choose_master, hire, logged_in,
  marked_samples, measure, report_result, with_new_balls, with_server, withdraw,
}

with scenarios

// Everyone works in one lab, so this adds a set of people, stations and balls to it.
fn set_up(name: Str) -> Customer {
  admin = logged_in("admin")
  manager = hire(admin, "{name}-manager", "manager")
  technician = hire(manager, "{name}-technician", "technician")
  researcher = hire(manager, "{name}-researcher", "researcher")
  _ = [
    add_member(manager, "{name}-spare", "researcher"),
    add_member(admin, "{name}-admin", "admin"),
  ]
  (master, station) = (add_station(manager, "{name}-master"), add_station(manager, "{name}-bay"))
  _ = choose_master(manager, "{name}-master")

  ball = manager.get("/balls").int_at("items.size") + 1
  _ = [add_ball(manager, ball, limit: 3), add_ball(manager, ball + 1, limit: 4)]
  _ = ask(station)
  carry(technician, ball, "{name}-bay")
  _ = [measure(station, ball, 95), measure(master, ball, 90)]
  taken = report_result(station, name, 85)
  (id, correction) = (taken.int_at("id"), taken.int_at("corrected.correction"))
  revisions = List.filled_by(2, _ => by_correction(manager, id, id, correction).int_at("id"))
  expect withdraw(manager, revisions[0]).status() == 200
  _ = ask(add_station(manager, "{name}-new"))
  _ = manager.patch("/policy", `{"recent_hours":48}`)

  Customer {
    people: [manager, technician, researcher, station],
    refused: [
      (researcher, "POST PUT PATCH DELETE /* except /login /logout /password"),
      (technician, "POST PUT PATCH DELETE /* except /login /logout /password /balls/:number/*"),
      (technician, "PATCH /balls/:number"),
      (station, "/* except /login /healthz /station /check-ins /results"),
    ],
  }
}

test "each role is kept to its own routes" {
  set_time_limit(5m)
  access_test.run(with_server, set_up, [:shared("/*")])
}

// This sends thousands of generated requests, and fails if one breaks a rule in state.stet, causes
// a panic or gets a 500.
test "no sequence of requests breaks a rule" (seed: request_search.Seed) {
  set_time_limit(120s)
  request_search.run(with_server, seed, set_up)
}

fn stations_of(lab: Lab) -> List<TestClient> { [lab.alpha, lab.beta, lab.gamma] }

// The technician makes the trips that are listed, and each station measures what it's told to.
fn do_as_directed(lab: Lab, edit bench: Bench) {
  listed = lab.admin.get("/moves")
  for i in 0..listed.int_at("moves.size") {
    carry(lab.admin, listed.int_at("moves.{i}.ball"), listed.text_at("moves.{i}.to"))
  }

  for station in stations_of(lab) {
    var reply = station.post("/check-ins", `{}`)
    while reply.text_at("next.action") == "measure" {
      ball = reply.int_at("next.ball")
      reply = measure(station, ball, bench.measure(station.name, ball))
    }
  }
}

// What the server isn't told: how far the result's station really was from the master.
data TrueResult { id: Int, station: Text, day: Int, offset: F64 }

// Every station wanders and every ball wears. Beta is knocked out on day 10 and repaired on day 17,
// and all of the balls are left in the sun on day 21.
fn run_four_weeks(lab: Lab, edit bench: Bench) -> List<TrueResult> {
  var truths = List<TrueResult>()
  for day in 0..28 {
    if day == 10 { bench.knock("beta", 6.0) }
    if day == 17 { bench.knock("beta", -6.0) }
    if day == 21 {
      for ball in bench.balls.keys() { bench.ball(ball).firmness -= 1.0 + 2.0 * F64(ball) }
    }

    for station in stations_of(lab) {
      bench.knock(station.name, 0.05 * bench.rng.normal())
      id = report_result(station, "day {day}", 85).int_at("id")
      offset = bench.bias("alpha") - bench.bias(station.name)
      truths.push(TrueResult { id, station: station.name, day, offset })
    }

    for _ in 0..6 {
      do_as_directed(lab, edit bench)
      wait(4h)
    }
  }

  truths
}

test "a lab that does as it's directed for four weeks catches a fault, and blames nothing else" {
  set_time_limit(120s)
  seed = each(0..4)
  with_new_balls(4, lab => {
    var bench = Bench { ..Bench(), scatter: 0.3, rng: random.new(u64(seed)) }
    for ball in 1..=4 { bench.ball(ball).wear_rate = -0.02 * F64(ball) }
    for truth in run_four_weeks(lab, edit bench) {
      shown = lab.admin.get("/results/{truth.id}")
      is_marked = shown.json_at("out_of_agreement") == "true"
      if truth.offset.abs() > 2.0 { expect is_marked }

      // A spell reaches out to the checks on either side, which are up to five days apart.
      if truth.station != "beta" or not (5 <= truth.day <= 22) { expect not is_marked }

      if truth.day > 0 { expect shown.text_at("standing") != "unlinked" }
      if shown.text_at("standing") == "in_agreement" and not is_marked {
        corrected = shown.json_at("corrected.firmness").to_float() else panic("it's a number")
        expect (corrected - (85.0 + truth.offset)).abs() < 1.0
      }
    }

    // That's less than one compression a day for each station.
    expect bench.readings.size < 3 * 28
  })
}

// Beta repeats any reading that it's asked for, is adjusted to the master, and reads the ball
// again. Returns false if it wasn't asked for one.
fn adjust_on_the_spot(lab: Lab, edit bench: Bench) -> Bool {
  reply = lab.beta.post("/check-ins", `{}`)
  if reply.text_at("next.action") == "nothing" { return false }
  ball = reply.int_at("next.ball")
  for _ in 0..2 { _ = measure(lab.beta, ball, bench.measure("beta", ball)) }
  bench.knock("beta", bench.bias("alpha") - bench.bias("beta"))
  _ = measure(lab.beta, ball, bench.measure("beta", ball))
  true
}

test "in a lab that does as it's directed, a fault that's put right on the spot is still marked" {
  set_time_limit(120s)
  seed = each(0..8)
  with_new_balls(4, lab => {
    var bench = Bench { ..Bench(), scatter: 0.3, rng: random.new(u64(seed)) }
    for ball in 1..=4 { bench.ball(ball).wear_rate = -0.02 * F64(ball) }
    var expected = List<Text>(), is_adjusted = false
    for round in 0..84 {
      if round == 36 {
        bench.knock("beta", if seed % 2 == 0 { 4.0 } else { -4.0 })
      }

      for station in stations_of(lab) { _ = report_result(station, "{station.name} {round}", 85) }
      if not is_adjusted { expected.push("beta {round}") }
      if round >= 36 and not is_adjusted { is_adjusted = adjust_on_the_spot(lab, edit bench) }

      earlier = bench.readings.size
      do_as_directed(lab, edit bench)
      has_checked = bench.readings[earlier..].any(reading => reading.station == "beta")
      if has_checked and round < 36 { expected.clear() }
      wait(4h)
    }

    expect is_adjusted and marked_samples(lab) == expected
  })
}
