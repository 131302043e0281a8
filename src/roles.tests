// The routes and `State.rules` both rest on `is_by_station`, and no real route lets a caller ask
// about another's name. So this runs a server that has such a route.
import server/members
import server/scenarios
import server/verbs { Verbs }
import ./routes/accounts
import ./routes/stations
import ./scenes { add_station, first_admin, logged_in }

fn probe(caller: http.SignedIn<Text>, request: http.Request, name: Str) -> http.Response {
  database.write(request, caller, (_, tx) => http.json_of(200, is_by_station(tx, name)))
}

fn add_routes(edit router: http.Router<Text>) {
  accounts.add_routes(edit router)
  stations.add_routes(edit router)
  anyone_signed_in = http.Options { caller_kinds: ["_", "team_key"] }
  router.with(anyone_signed_in, group => group.write("POST /am-i/:name", probe))
}

fn serve_probe() {
  with saved_state.Store = database.open() {
    members.add_admin_from_env("ADMIN_NAME", "ADMIN_PASSWORD", database, role: Role.admin.level)
    http.serve(
      "127.0.0.1",
      8090,
      http.Config { staff_role: Role.manager.level },
      request => members.identify_caller(request, database.members()),
      http.coded_errors,
      add_routes,
      store: database.upkeep(),
    )
  }
}

fn probe_main() -> u8 {
  serve_probe() catch _ { return 1 }
  0
}

test "a change is by a station only if it's asked for with that station's key" with scenarios {
  scenarios.run(probe_main, settings: first_admin, () => {
    admin = logged_in("admin")
    for caller in [admin, add_station(admin, "beta"), add_station(admin, "beta-2")] {
      for name in ["admin", "beta", "beta-2"] {
        is_own = name == caller.name and name != "admin"
        expect caller.post("/am-i/{name}", "").body == "{is_own}"
      }
    }
  })
}
