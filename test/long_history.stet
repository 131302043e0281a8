// Runs the built server with a full lab that has a long history. A change that runs out of time
// gets 422, which fails the script.
import exec
import web
import ./driver { add_balls, add_stations, client, fetch, log_in, measure, send, start }

const stations = 32

fn numbers(first: Int, last: Int) -> List<Int> { List.filled_by(last - first + 1, i => first + i) }

// Each station reads these balls so many times, in one check-in. All but the first read 3 high.
fn read_rounds(keys: [Text], balls: [Int], rounds: Int) {
  measured = List.filled_by(balls.size * rounds, i => balls[i % balls.size])
  for number, key in keys {
    saved = measure(client(key), measured, _ => if number == 0 { 90 } else { 93 })
    if saved.at("readings").items().count() != measured.size { panic("a reading isn't saved") }
  }
}

// Wears out 64 balls, with over 2,000 readings each, and replaces them all.
fn replace_old_balls(admin: web.Client, keys: [Text]) {
  add_balls(admin, numbers(1, 64), 2500)
  read_rounds(keys, numbers(1, 64), 1)
  for _ in 0..3 { read_rounds(keys, numbers(1, 64), 21) }
  read_rounds(keys, numbers(1, 30), 1)
  for ball in 1..=64 { _ = send(admin, "POST", "/balls/{ball}/retire", "") }
  add_balls(admin, numbers(65, 128), 1_000_000)

  read_rounds(keys[..3], [65], 1)
  _ = send(admin, "PATCH", "/policy", `{"recent_hours":200}`)
  if fetch(admin, "/readings?limit=1").at("items").item(0).at("id").int() != 132_035 {
    panic("a reading is lost")
  }
}

fn main() {
  server = start()
  admin = log_in()
  keys = add_stations(admin, stations)
  replace_old_balls(admin, keys)
  if exec.stop(server, :term, 10s) is not :exited(0) { panic("the server didn't stop cleanly") }
}
