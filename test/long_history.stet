// Runs the built server with a full lab that has a long history. A change that runs out of time
// gets 422, which fails the script.
import exec
import web
import ./driver { add_balls, add_stations, client, fetch, log_in, measure, send, start }

const stations = 32

fn numbers(first: Int, last: Int) -> List<Int> { List.filled_by(last - first + 1, i => first + i) }

// Each station reads these balls so many times, in one check-in. All but the master read 93.
fn read_rounds(keys: [Text], balls: [Int], rounds: Int, master: Int = 90) {
  measured = List.filled_by(balls.size * rounds, i => balls[i % balls.size])
  for number, key in keys {
    saved = measure(client(key), measured, _ => if number == 0 { master } else { 93 })
    if saved.at("readings").items().count() != measured.size { panic("a reading isn't saved") }
  }
}

// Wears out 64 balls, with over 2,000 readings each, and replaces them all.
fn replace_old_balls(admin: web.Client, keys: [Text]) {
  add_balls(admin, numbers(1, 64), 2500)
  read_rounds(keys, numbers(1, 64), 1)
  for _ in 0..3 { read_rounds(keys, numbers(1, 64), 21) }
  read_rounds(keys, numbers(1, 30), 1)
  for ball in 1..=64 { _ = send(admin, "POST", "/balls/{ball}/retire", "") }
  add_balls(admin, numbers(65, 128), 1_000_000)

  read_rounds(keys[..3], [65], 1)
  _ = send(admin, "PATCH", "/policy", `{"recent_hours":200}`)
  if fetch(admin, "/readings?limit=1").at("items").item(0).at("id").int() != 132_035 {
    panic("a reading is lost")
  }
}

// Every other station has been out for as long as the lab has run, and most of its balls have left
// the fit. A wider tolerance gives them all their first good check at once.
fn forgive_all(admin: web.Client, keys: [Text]) {
  for ball in 66..=98 { _ = send(admin, "POST", "/balls/{ball}/retire", "") }
  read_rounds(keys, [65], 1)
  _ = send(admin, "PATCH", "/policy", `{"tolerance":4}`)
  if fetch(client(keys[1]), "/station").at("standing").text() != "in_agreement" {
    panic("a station is still out")
  }
}

// The master moves, and goes on alone for a long time before it's found out and replaced.
fn replace_master(admin: web.Client, keys: [Text]) {
  take_results(keys[..2])
  for _ in 0..2 { read_rounds(keys, [65], 1) }
  take_results(keys[..2])
  for _ in 0..100 { read_rounds(keys[..1], [65], 2000, master: 84) }
  for _ in 0..2 { read_rounds(keys, [65], 1, master: 84) }
  _ = send(admin, "PUT", "/master", `{"station":"bay-1"}`)
  read_rounds(keys, [65], 1, master: 84)

  for id in 1..=4 {
    if fetch(admin, "/results/{id}").at("out_of_agreement").bool() != (id > 2) {
      panic("a mark is wrong")
    }
  }
}

fn take_results(keys: [Text]) {
  for key in keys {
    _ = send(client(key), "POST", "/results", `{"sample":"lot","firmness":85}`)
  }
}

fn main() {
  server = start()
  admin = log_in()
  keys = add_stations(admin, stations)
  replace_old_balls(admin, keys)
  forgive_all(admin, keys)
  replace_master(admin, keys)
  if exec.stop(server, :term, 10s) is not :exited(0) { panic("the server didn't stop cleanly") }
}
