// Runs the built server with the largest lab that it allows: 32 stations, which have all measured
// 64 balls in service and 32 retired ones. Then it kills the server, to see that the data is saved.
import exec
import json
import tasks
import web
import ./driver { add_balls, add_stations, client, fetch, log_in, measure, send, start }

const stations = 32
const retired_balls = 32
const balls = 96

// About as many as fit in a request.
const most_readings = 2400

// A revision may cover any number of results. This many are sent in a few seconds.
const long_run = 32_000
const senders = 64

// Station n reads n points too high, and ball n's firmness is n.
fn check_in(station: web.Client, number: Int, measured: [Int]) -> json.Doc {
  measure(station, measured, ball => ball + number)
}

// Each of the first few stations measures every ball in service, twice.
fn compare(keys: [Text]) {
  in_service = List.filled_by(balls - retired_balls, i => balls - i)
  for _ in 0..2 {
    for number, key in keys { _ = check_in(client(key), number, in_service) }
  }
}

// The station takes a great many results while it's out, and one revision covers them all.
fn revise_long_run(admin: web.Client, station_key: Text) {
  correction = fetch(client(station_key), "/station").at("correction").at("id").int()
  first = fetch(admin, "/results?limit=1").at("items").item(0).at("id").int() + 1
  _ = tasks.map_index(senders, _ => {
    station = client(station_key)
    for _ in 0..long_run / senders {
      _ = send(station, "POST", "/results", `{"sample":"lot 4","firmness":131}`)
    }
  })

  range = json.object().put("first", first).put("last", first + long_run - 1)
  proposal = range.put("correction", correction).put("reason", "a".repeat(200)).finish()
  made = send(admin, "POST", "/revisions", proposal)
  if made.at("results").int() != long_run { panic("a result isn't covered") }
}

fn main() {
  var server = start()
  admin = log_in()
  keys = add_stations(admin, stations)
  for (first, last, limit) in [(1, retired_balls, stations), (retired_balls + 1, balls, 100_000)] {
    numbers = List.filled_by(last - first + 1, i => first + i)
    add_balls(admin, numbers, limit)
    for number, key in keys { _ = check_in(client(key), number, numbers) }
  }

  // With a tolerance that can't be met, a check-in has to plan a comparison as well.
  _ = send(admin, "PATCH", "/policy", `{"tolerance":0.01}`)
  last_bay = client(keys[stations - 1])
  _ = check_in(last_bay, stations - 1, List.filled_by(most_readings, i => balls - i % 64))
  result = send(last_bay, "POST", "/results", `{"sample":"lot 1","firmness":131}`)
  if result.at("corrected").at("firmness").float() != 100.0 { panic("the correction is wrong") }

  // Station 1 is out for the whole of its largest check-in, and is then put right.
  _ = send(admin, "PATCH", "/policy", `{"tolerance":2}`)
  compare(keys[..2])
  _ = send(client(keys[1]), "POST", "/results", `{"sample":"lot 2","firmness":107}`)
  _ = check_in(client(keys[1]), 7, List.filled_by(most_readings, i => balls - i % 64))
  compare(keys[..2])

  // Each of the others reads 30 balls oddly, so all their marks wait for the master at once.
  odd_balls = List.filled_by(30, i => balls - i)
  _ = send(client(keys[2]), "POST", "/results", `{"sample":"lot 3","firmness":108}`)
  for number in 2..stations { _ = check_in(client(keys[number]), number + 6, odd_balls) }
  if fetch(admin, "/moves").at("moves").items().count() < 30 { panic("a trip is missing") }
  _ = check_in(client(keys[0]), 0, odd_balls)

  compare(keys[..4])
  revise_long_run(admin, keys[3])

  highest = json.object().put("compression_limit", Int.max_value()).finish()
  for ball in 1..=balls { _ = send(admin, "PATCH", "/balls/{ball}", highest) }
  _ = send(admin, "PATCH", "/balls/1", `{"compression_limit":1}`)

  _ = exec.stop(server, :kill, 0s)
  server = start()
  first_ball = fetch(admin, "/balls?limit=1")
  if first_ball.at("items").item(0).at("compression_limit").int() != 1 { panic("a limit is lost") }
  if fetch(admin, "/results/1").at("raw").float() != 131.0 { panic("the result is lost") }
  if not fetch(admin, "/results/2").at("out_of_agreement").bool() { panic("a mark is missing") }
  if not fetch(admin, "/results/3").at("out_of_agreement").bool() { panic("a mark is missing") }
  if fetch(admin, "/wear").at("balls").items().count() != 64 { panic("a ball's wear is missing") }
  if fetch(admin, "/results?revised=false").at("items").items().count() != 3 {
    panic("a revised value is missing")
  }

  for name in ["stations", "moves", "balls", "readings", "results", "revisions"] {
    _ = fetch(admin, "/{name}")
  }

  if exec.stop(server, :term, 10s) is not :exited(0) { panic("the server didn't stop cleanly") }
}
