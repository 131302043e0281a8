// Who may call a route: a person who has a role, or a station that has a key.
import error
import json { Json }
import server/api_keys
import server/http
import server/saved_state { Tx }
import server/verbs
import ./state { database }

// Each role includes the ones before it. `level` is the role as server/members stores it.
pub table Role | level: Int {
  researcher   | 0
  technician   | 1
  manager      | 2
  admin        | 3
}

pub Role is Json

// main.stet makes the managers the server's staff.
pub type Manager = http.Staff<Text>

pub type Technician = verbs.HasRole<Text, 1>
expect Role.technician.level == 1

// A station's key works only on routes that have these options, and nothing else works on those.
pub const for_stations = http.Options { caller_kinds: ["team_key"] }

// The name comes from the key, so one station can't speak for another.
pub check StationCaller { pub readonly caller: http.SignedIn<Text>, pub readonly name: Text }

pub StationCaller is verbs.Caller<Text> {
  checks = ["station"]

  fn admit(take by: http.SignedIn<Text>, _given: (), edit _tx: verbs.NoDatabase) -> StationCaller {
    name = api_keys.team_of(database.members(), by) else fail error.forbidden(code: "not_a_station")
    StationCaller { caller: by, name }
  }
}

// Whether the change was asked for with the station's own key. A key's caller is "key:" and its id.
pub fn is_by_station(tx: Tx, name: Str) -> Bool {
  api_keys.list(tx.members, :team(name)).any(key => tx.caller_id.strip_prefix("key:") == key.id)
}

// The station that a change is for. `State.rules` only sees the change's own caller, so that has to
// be the one that was admitted.
pub fn StationCaller.name_in(self, tx: Tx) -> Str {
  claim if succeeds { is_by_station(tx, result) }

  if not is_by_station(tx, @name) { fail error.forbidden(code: "not_a_station") }
  @name
}
