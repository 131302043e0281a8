import tasks
import server/scenarios { TestClient, day, kill, start, wait }
import ./bench { Bench }
import ./reading { Points }
import ./scenes {
  Lab, add_ball, agree_then_take_a, ask, carry, choose_master, compare_second, compare_then_take_c,
  marked_samples, measure, measure_all, misread_take_b_and_recover, play, read_both, send_away,
  set_limit, standing_of, stock, take_result, with_new_balls,
}

with scenarios

fn trip_count(lab: Lab) -> Int { lab.admin.get("/moves").int_at("moves.size") }

test "a technician carries a ball to a new station, and on to the master" {
  with_new_balls(4, lab => {
    expect ask(lab.alpha) == `{"action":"nothing"}` and trip_count(lab) == 0
    expect ask(lab.beta) == `{"action":"wait","ball":1}`
    expect lab.admin.get("/moves").json_at("moves")
      == `[{"ball":1,"from":null,"to":"beta","for_station":"beta","need":"unlinked"}]`

    carry(lab.admin, 1, "beta")
    expect ask(lab.beta) == `{"action":"measure","ball":1}` and trip_count(lab) == 0
    expect measure(lab.beta, 1, 91).text_at("next.action") == "nothing"
    expect lab.admin.get("/moves").text_at("moves.0.to") == "alpha"

    carry(lab.admin, 1, "alpha")
    expect ask(lab.alpha) == `{"action":"measure","ball":1}`
    _ = measure(lab.alpha, 1, 90)
    expect standing_of(lab.beta) == "in_agreement"
    expect ask(lab.beta) == `{"action":"nothing"}` and trip_count(lab) == 0
  })
}

test "stations that ask at the same time get a ball each, however often they ask" {
  with_new_balls(4, lab => {
    stations = [lab.beta, lab.gamma, lab.beta, lab.gamma]
    told = simulate(only: [], () => tasks.map_index(4, i => ask(stations[i])))
    expect told[0] == told[2] and told[1] == told[3] and told[0] != told[1]
    expect trip_count(lab) == 2
  })
}

test "a lost ball is replaced by another" {
  with_new_balls(4, lab => {
    expect ask(lab.beta) == `{"action":"wait","ball":1}`
    _ = lab.admin.post("/balls/1/retire", "")
    expect ask(lab.beta) == `{"action":"wait","ball":2}`
  })
}

test "a station's need shows even if there's no ball for it" {
  with_new_balls(4, lab => {
    for ball in 1..=4 { _ = lab.admin.post("/balls/{ball}/retire", "") }
    expect ask(lab.beta) == `{"action":"nothing"}`
    expect lab.admin.get("/stations").text_at("stations.1.need") == "unlinked"
  })
}

test "a need shows a quarter of `recent_hours` ahead, if that's less than a day" {
  with_new_balls(2, lab => {
    expect lab.admin.patch("/policy", `{"recent_hours":8}`).status() == 200
    play(lab, "alpha 1=90, beta 1=90")
    wait(5h + 59m)
    expect lab.beta.get("/station").json_at("need") == "null"
    wait(2m)
    expect lab.beta.get("/station").text_at("need") == "lapsing"
  })
}

test "an assignment ends when it's no longer of use" {
  why = each("settled", "lapsed", "key revoked", "new master")
  with_new_balls(4, lab => {
    _ = ask(lab.beta)
    expect trip_count(lab) == 1
    match why {
      "settled" => _ = [measure(lab.alpha, 2, 90), measure(lab.beta, 2, 90)]
      "lapsed" => wait(day * 7)
      "key revoked" => _ = lab.admin.delete("/stations/beta/key")
      else => _ = choose_master(lab.admin, "gamma")
    }

    expect trip_count(lab) == 0
  })
}

// Each trip, in a few words.
fn listed_trips(lab: Lab) -> List<Text> {
  listed = lab.admin.get("/moves")
  List.filled_by(listed.int_at("moves.size"), i => {
    trip = json.decode<Trip>(listed.json_at("moves.{i}"))
    "{trip.ball} from {trip.from else "store"} to {trip.to} for {trip.for_station}: {trip.need}"
  })
}

fn unconfirmed(balls: [Int]) -> List<Text> {
  balls.map(ball => "{ball} from beta to alpha for beta: unconfirmed")
}

test "the master is asked for the odd balls of a station that has been taken away" {
  change: Points = each(0, 6)
  with_new_balls(4, lab => {
    _ = send_away(lab)
    expect ask(lab.alpha) == `{"action":"wait","ball":2}`
      and listed_trips(lab) == unconfirmed([1, 2])

    kill()
    start([])
    carry(lab.admin, 1, "alpha")
    expect listed_trips(lab) == unconfirmed([2])
      and ask(lab.alpha) == `{"action":"measure","ball":1}`

    read_both(lab.alpha, 90 + change, 80 + change)
    expect listed_trips(lab) == [] and ask(lab.alpha) == `{"action":"nothing"}`
  })
}

test "and for the new balls of one that's in agreement, whose own need is unchanged" {
  change: Points = each(-6, 0)
  with_new_balls(4, lab => {
    agree_then_take_a(lab)
    misread_take_b_and_recover(lab, [(3, 91), (4, 101)])
    expect ask(lab.alpha) == `{"action":"wait","ball":4}`
      and listed_trips(lab) == unconfirmed([3, 4])
    expect lab.beta.get("/station").json_at("need") == "null"

    _ = measure_all(lab.alpha, [(3, 91 + change), (4, 101 + change)])
    compare_then_take_c(lab)
    expect listed_trips(lab) == [] and ask(lab.alpha) == `{"action":"nothing"}`
  })
}

// Ball 1 has gone soft, and beta is marked for it.
fn meet_damaged_ball(lab: Lab) {
  agree_then_take_a(lab)
  if each(false, true) {
    _ = measure_all(lab.beta, [(1, 84), (1, 84)])
  } else {
    for _ in 0..2 { _ = measure(lab.beta, 1, 84) }
  }

  take_result(lab.beta, "B")
  compare_second(lab)
  _ = ask(lab.alpha)
  expect marked_samples(lab) == ["A", "B"] and listed_trips(lab) == unconfirmed([1])
}

test "and for a ball that could clear a station, unless that's retired first" {
  is_retired = each(false, true)
  with_new_balls(4, lab => {
    meet_damaged_ball(lab)
    _ = if is_retired { lab.admin.post("/balls/1/retire", "") } else { measure(lab.alpha, 1, 84) }
    expected: List<Text> = if is_retired { ["A", "B"] } else { [] }
    expect listed_trips(lab) == [] and marked_samples(lab) == expected
    expect ask(lab.alpha) == `{"action":"nothing"}`
  })
}

test "a request lasts just as long as a late reading could change the marks" {
  (is_away, event) = (each(false, true), each("flood", "tolerance", "master", "drift", "time"))
  with_new_balls(4, lab => {
    _ = add_ball(lab.admin, 5, limit: 2000)
    if is_away { _ = send_away(lab) } else { meet_damaged_ball(lab) }
    asked = unconfirmed(if is_away { [1, 2] } else { [1] })
    match event {
      "flood" => _ = measure_all(lab.alpha, List.filled(1000, (5, Points(70))))
      "tolerance" => _ = lab.admin.patch("/policy", `{"tolerance":3}`)
      "master" => _ = choose_master(lab.admin, each("beta", "gamma"))
      "drift" => _ = lab.admin.patch("/policy", `{"tolerance":2,"daily_drift":0.09}`)
      else => wait(day * 8)
    }

    expect listed_trips(lab) == if event is "drift" | "time" { asked } else { [] }
  })
}

test "a lone reading asks for nothing, whether it's odd or of a new ball" {
  with_new_balls(4, lab => {
    agree_then_take_a(lab)
    for _ in 0..2 {
      _ = measure(lab.beta, each(1, 3), 96)
      expect not listed_trips(lab).any(trip => trip.ends_with("unconfirmed"))
      _ = measure(lab.beta, 2, 80)
    }

    _ = lab.admin.delete("/stations/beta/key")
    expect ask(lab.alpha) == `{"action":"nothing"}` and listed_trips(lab) == []
  })
}

test "a comparison that holds a ball goes first, and the request outlasts it" {
  with_new_balls(4, lab => {
    agree_then_take_a(lab)
    read_both(lab.beta, 96, 86)
    expect listed_trips(lab)
      == ["1 from beta to alpha for beta: unconfirmed", "2 from beta to alpha for beta: doubtful"]

    if each(false, true) { wait(day * 8) } else { _ = lab.admin.delete("/stations/beta/key") }
    expect listed_trips(lab) == unconfirmed([1, 2])
  })
}

test "a ball that two stations' marks wait for makes one trip, for the first by name" {
  with_new_balls(2, lab => {
    play(lab, "gamma 2=90, gamma 2=90, beta 2=90, beta 2=90")
    for name in ["beta", "gamma"] {
      expect lab.admin.delete("/stations/{name}/key").status() == 204
    }

    expect listed_trips(lab) == ["2 from beta to alpha for beta: unconfirmed"]
  })
}

test "requests don't keep a station from getting a comparison" {
  with_new_balls(4, lab => {
    for ball in [3, 4] { _ = lab.admin.post("/balls/{ball}/retire", "") }
    _ = send_away(lab)
    expect ask(lab.gamma) != `{"action":"nothing"}`
    expect listed_trips(lab).size == 2
      and listed_trips(lab).count(trip => trip.ends_with("unconfirmed")) == 1
  })
}

test "in data from an older build, the first check-in finds the requests" {
  var bench = Bench()
  bench.pass_round(1, ["beta", "beta"])
  var state = bench.to_state()
  assign(edit state, "alpha", none, bench.now)
  expect next_for(state, "alpha", bench.now) == :wait(OfBall { ball: 1 })
}

test "technicians are told which balls are spent, and how many are usable" {
  with_new_balls(4, lab => {
    for ball in 1..=4 { _ = lab.admin.post("/balls/{ball}/retire", "") }
    for ball in [10, 9] { _ = add_ball(lab.admin, ball, limit: 3) }
    expect stock(lab) == ("[]", 2)

    for station in [lab.alpha, lab.beta] { _ = measure_all(station, [(10, 90), (9, 80)]) }
    wait(day * 8)
    expect ask(lab.beta) == `{"action":"nothing"}` and stock(lab) == ("[9,10]", 0)
    for at in 4..=5 {
      expect lab.admin.get("/balls").json_at("items.{at}.retired_at") == "null"
    }

    _ = [lab.admin.post("/balls/9/retire", ""), add_ball(lab.admin, 11, limit: 2)]
    expect stock(lab) == ("[10]", 1)
  })
}

test "a ball isn't spent while somebody is asked for its last compression" {
  readings = each(1, 2)  // One starts a comparison, and two make a request as well.
  with_new_balls(4, lab => {
    _ = add_ball(lab.admin, 5, limit: readings + 1)
    _ = measure_all(lab.beta, List.filled(readings, (5, Points(90))))
    if readings == 2 { _ = lab.admin.delete("/stations/beta/key") }
    carry(lab.admin, 5, "alpha")
    expect ask(lab.alpha) == `{"action":"measure","ball":5}` and stock(lab) == ("[]", 4)
    expect measure(lab.alpha, 5, 90).text_at("next.action") == "nothing"
    expect stock(lab) == ("[]", 4)
  })
}

test "a comparison that would pass a new limit is dropped, and another is planned" {
  with_new_balls(4, lab => {
    expect ask(lab.beta) == `{"action":"wait","ball":1}`
    _ = set_limit(lab.admin, 1, 1)
    expect listed_trips(lab) == [] and stock(lab) == ("[1]", 3)
    expect ask(lab.beta) == `{"action":"wait","ball":2}`
  })
}

test "a comparison that's half made carries on, if a new limit leaves it one compression" {
  with_new_balls(4, lab => {
    _ = ask(lab.beta)
    _ = [measure(lab.beta, 1, 91), set_limit(lab.admin, 1, 2)]
    expect listed_trips(lab) == ["1 from beta to alpha for beta: unlinked"]
      and stock(lab) == ("[]", 3)
    _ = measure(lab.alpha, 1, 90)
    expect standing_of(lab.beta) == "in_agreement"
  })
}

test "a request outlasts a new limit unless that retires its ball, and the marks stay" {
  left = each(0, 1)
  with_new_balls(4, lab => {
    meet_damaged_ball(lab)
    count = lab.admin.get("/balls").int_at("items.0.compressions")
    expect set_limit(lab.admin, 1, count + left).status() == 200
    expect listed_trips(lab) == unconfirmed(if left == 0 { [] } else { [1] })
    expect marked_samples(lab) == ["A", "B"]
  })
}
