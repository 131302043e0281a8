// The routes for stations, their keys and the choice of a master.
import error
import json { Json }
import server/api_keys
import server/auth
import server/http { Created, Reply, Request, Response, SignedIn }
import server/saved_state { Tx }
import server/verbs { Verbs }
import /src/ball { Need }
import /src/correction { Standing }
import /src/dispatch
import /src/recalibration
import /src/roles { Manager, StationCaller }
import /src/state { State, database }
import /src/station { Station, StationName, max_stations }
import ./corrections { CorrectionView }

pub fn add_routes(edit router: http.Router<Text>) {
  router.read("GET /stations", list)
  router.write("POST /stations", add)
  router.write("POST /stations/:name/key", replace_key)
  router.write("DELETE /stations/:name/key", revoke_key)
  router.write("PUT /master", set_master)
  router.with(roles.for_stations, group => group.read("GET /station", show_own))
}

pub data StationView {
  name: Text,
  is_master: Bool,
  standing: Standing,
  need: Need?,
  correction: CorrectionView?,
}

pub StationView is Json { writes_null = true }

data StationList is Json { stations: List<StationView> }

pub fn view(state: State, name: Str, now: Moment) -> StationView {
  current = state.correction_for(name, now)
  StationView {
    name,
    is_master: state.master is some(master) and master == name,
    standing: if current is some((_, correction)) { correction.standing(now) } else { :unlinked },
    need: dispatch.need_of(state, name, now),
    correction: current.map(((id, correction)) => corrections.view(id, correction)),
  }
}

// The clock is read after the state, so that no reading in that is from the future.
fn list(_: SignedIn<Text>) -> StationList {
  (state, now) = (database.state(), Clock.now())
  StationList { stations: state.stations.all().keys().map(name => view(state, name, now)) }
}

fn show_own(station: StationCaller) -> StationView {
  view(database.state(), station.name, Clock.now())
}

data NewStation is Json { name: StationName }

fn add(caller: Manager, request: Request, new: NewStation) -> Response {
  database.write(request, caller, (state, tx) => {
    if state.stations.has(new.name) { fail error.conflict("that name is in use", code: "taken") }
    if state.stations.size() >= max_stations {
      fail error.conflict("a lab has at most {max_stations} stations", code: "too_many_stations")
    }

    state.stations.insert(new.name, Station { added_at: tx.now })
    issue_key(state, edit tx, caller, new.name)
  })
}

fn replace_key(caller: Manager, request: Request, name: StationName) -> Response {
  database.write(request, caller, (state, tx) => {
    _ = error.found(state.stations.get(name))
    issue_key(state, edit tx, caller, name)
  })
}

// Gives the station a new key in place of any that it had. The response is the only copy of it.
fn issue_key(state: State, edit tx: Tx, manager: Manager, name: Str) -> Response {
  key = auth.new_token()
  api_keys.revoke_team_keys(edit tx, name)
  _ = api_keys.add(edit tx, http.caller_of_staff(manager), name, key, rights: :team(name))
  Created(view(state, name, tx.now)).respond().with_token("key", key)
}

fn revoke_key(caller: Manager, request: Request, name: StationName) -> Response {
  database.write(request, caller, (state, tx) => {
    _ = error.found(state.stations.get(name))
    api_keys.revoke_team_keys(edit tx, name)
    dispatch.withdraw(edit state, name)
    http.empty(204)
  })
}

data NewMaster is Json { station: StationName }

fn set_master(caller: Manager, request: Request, new: NewMaster) -> Response {
  database.write(request, caller, (state, tx) => {
    if not state.stations.has(new.station) { fail error.not_found("there's no such station") }
    recalibration.make_master(edit state, new.station, tx.now)
    http.json_of(200, view(state, new.station, tx.now))
  })
}
