// Tests of the whole server. They find each route by themselves, including any that's added later.
import server/access_test { Customer }
import server/request_search
import server/scenarios
import ./scenes { add_ball, add_member, add_station, ask, carry, choose_master, hire, logged_in }
import ./scenes { measure, report_result, with_server }

with scenarios

// Everyone works in one lab, so this adds a set of people, stations and balls to it.
fn set_up(name: Str) -> Customer {
  admin = logged_in("admin")
  manager = hire(admin, "{name}-manager", "manager")
  technician = hire(manager, "{name}-technician", "technician")
  researcher = hire(manager, "{name}-researcher", "researcher")
  _ = add_member(manager, "{name}-spare", "researcher")
  (master, station) = (add_station(manager, "{name}-master"), add_station(manager, "{name}-bay"))
  _ = choose_master(manager, "{name}-master")

  ball = manager.get("/balls").int_at("items.size") + 1
  _ = [add_ball(manager, ball, limit: 3), add_ball(manager, ball + 1, limit: 4)]
  _ = ask(station)
  carry(technician, ball, "{name}-bay")
  _ = [measure(station, ball, 95), measure(master, ball, 90), report_result(station, name, 85)]
  _ = ask(add_station(manager, "{name}-new"))
  _ = manager.patch("/policy", `{"recent_hours":48}`)

  Customer {
    people: [manager, technician, researcher, station],
    refused: [
      (researcher, "POST PUT PATCH DELETE /* except /login /logout /password"),
      (technician, "POST PUT PATCH DELETE /* except /login /logout /password /balls/:number/*"),
      (station, "/* except /login /healthz /station /check-ins /results"),
    ],
  }
}

test "each role is kept to its own routes" {
  set_time_limit(5m)
  access_test.run(with_server, set_up, [:shared("/*")])
}

// This sends thousands of generated requests, and fails if one breaks a rule in state.stet, causes
// a panic or gets a 500.
test "no sequence of requests breaks a rule" (seed: request_search.Seed) {
  request_search.run(with_server, seed, set_up)
}
