import tasks
import server/scenarios { TestClient, day, wait }
import ./scenes { Lab, ask, carry, choose_master, measure, standing_of, with_lab }

with scenarios

fn move_count(lab: Lab) -> Int { lab.admin.get("/moves").int_at("moves.size") }

test "a technician carries a ball to a new station, and on to the master" {
  with_lab(lab => {
    expect ask(lab.alpha) == `{"action":"nothing"}` and move_count(lab) == 0
    expect ask(lab.beta) == `{"action":"wait","ball":1}`
    expect lab.admin.get("/moves").json_at("moves")
      == `[{"ball":1,"from":null,"to":"beta","for_station":"beta","need":"unlinked"}]`

    carry(lab.admin, 1, "beta")
    expect ask(lab.beta) == `{"action":"measure","ball":1}` and move_count(lab) == 0
    expect measure(lab.beta, 1, 91).text_at("next.action") == "nothing"
    expect lab.admin.get("/moves").text_at("moves.0.to") == "alpha"

    carry(lab.admin, 1, "alpha")
    expect ask(lab.alpha) == `{"action":"measure","ball":1}`
    _ = measure(lab.alpha, 1, 90)
    expect standing_of(lab.beta) == "in_agreement"
    expect ask(lab.beta) == `{"action":"nothing"}` and move_count(lab) == 0
  })
}

test "stations that ask at the same time get a ball each, however often they ask" {
  with_lab(lab => {
    stations = [lab.beta, lab.gamma, lab.beta, lab.gamma]
    told = simulate(only: [], () => tasks.map_index(4, i => ask(stations[i])))
    expect told[0] == told[2] and told[1] == told[3] and told[0] != told[1]
    expect move_count(lab) == 2
  })
}

test "a lost ball is replaced by another" {
  with_lab(lab => {
    expect ask(lab.beta) == `{"action":"wait","ball":1}`
    _ = lab.admin.post("/balls/1/retire", "")
    expect ask(lab.beta) == `{"action":"wait","ball":2}`
  })
}

test "a station's need shows even if there's no ball for it" {
  with_lab(lab => {
    for ball in 1..=4 { _ = lab.admin.post("/balls/{ball}/retire", "") }
    expect ask(lab.beta) == `{"action":"nothing"}`
    expect lab.admin.get("/stations").text_at("stations.1.need") == "unlinked"
  })
}

test "an assignment ends when it's no longer of use" {
  why = each("settled", "lapsed", "key revoked", "new master")
  with_lab(lab => {
    _ = ask(lab.beta)
    expect move_count(lab) == 1
    match why {
      "settled" => _ = [measure(lab.alpha, 2, 90), measure(lab.beta, 2, 90)]
      "lapsed" => wait(day * 7)
      "key revoked" => _ = lab.admin.delete("/stations/beta/key")
      else => _ = choose_master(lab.admin, "gamma")
    }

    expect move_count(lab) == 0
  })
}
