import server/scenarios { day, wait }
import /src/scenes { add_ball, choose_master, measure, standing_of, with_new_balls }

with scenarios

test "a station is corrected once a chain reaches it, and the correction shows the chain" {
  with_new_balls(4, lab => {
    _ = [measure(lab.gamma, 2, 79), measure(lab.beta, 2, 81), measure(lab.beta, 1, 91.5)]
    expect standing_of(lab.beta) == "unlinked" and standing_of(lab.gamma) == "unlinked"
    expect lab.beta.get("/station").json_at("correction") == "null"

    expect measure(lab.alpha, 1, 90).json_at("station.correction.offset") == "0.00"
    expect standing_of(lab.beta) == "in_agreement" and standing_of(lab.gamma) == "doubtful"
    id = lab.gamma.get("/station").int_at("correction.id")
    correction = lab.admin.get("/corrections/{id}")
    expect correction.json_at("offset") == "0.50"
    expect correction.int_at("chain.0.near.ball") == 1
      and correction.int_at("chain.1.far.ball") == 2
    expect lab.admin.get("/corrections/999").status() == 404
  })
}

test "a correction lapses with its chain, even if nobody checks in" {
  with_new_balls(4, lab => {
    _ = measure(lab.alpha, 1, 90)
    wait(day * 6)
    expect measure(lab.beta, 1, 91).json_at("station.correction.offset") == "-1.00"
    wait(day)
    expect lab.beta.get("/station").json_at("correction") == "null"
    expect standing_of(lab.beta) == "unlinked" and standing_of(lab.alpha) == "in_agreement"
  })
}

test "a retired ball's readings still link stations" {
  with_new_balls(4, lab => {
    _ = add_ball(lab.admin, 5, limit: 2)
    _ = measure(lab.alpha, 5, 90)
    expect measure(lab.beta, 5, 95).text_at("station.standing") == "out_of_agreement"
  })
}

test "a busy station doesn't crowd out another's comparison" {
  with_new_balls(4, lab => {
    _ = add_ball(lab.admin, 5, limit: 2000)
    _ = [measure(lab.alpha, 1, 90), measure(lab.beta, 1, 91)]
    readings = List.filled(1100, `{"ball":5,"firmness":70}`).join(",")
    expect lab.gamma.post("/check-ins", `{"readings":[` + readings + `]}`).status() == 200
    expect lab.beta.get("/station").json_at("correction.offset") == "-1.00"
  })
}

test "a new master takes effect at once" {
  with_new_balls(4, lab => {
    _ = [measure(lab.alpha, 1, 90), measure(lab.beta, 1, 91)]
    _ = choose_master(lab.admin, "beta")
    expect lab.alpha.get("/station").json_at("correction.offset") == "1.00"
    _ = choose_master(lab.admin, "gamma")
    expect standing_of(lab.alpha) == "unlinked" and standing_of(lab.beta) == "unlinked"
  })
}

test "a new policy takes effect at once" {
  with_new_balls(4, lab => {
    _ = [measure(lab.alpha, 1, 90), measure(lab.beta, 1, 93)]
    expect standing_of(lab.beta) == "out_of_agreement"
    expect lab.admin.patch("/policy", `{"tolerance":0}`).status() == 400
    expect lab.admin.patch("/policy", `{"tolerance":4}`).int_at("recent_hours") == 168
    expect standing_of(lab.beta) == "in_agreement"

    wait(2h)
    expect lab.admin.patch("/policy", `{"recent_hours":1}`).status() == 200
    expect standing_of(lab.beta) == "unlinked"
  })
}
