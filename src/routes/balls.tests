import server/scenarios { anonymous, kill, start }
import /src/scenes { add_ball, hire, logged_in, measure, with_lab, with_server }

with scenarios

test "a ball's number is given out once, even after a crash" {
  with_server(() => {
    admin = logged_in("admin")
    expect add_ball(anonymous(), 7).status() == 401
    expect add_ball(admin, 7, limit: 0).status() == 400
    expect add_ball(admin, 7).int_at("compressions") == 0

    kill()
    start([])
    expect add_ball(admin, 7).text_at("error") == "taken"
  })
}

test "a technician can retire a ball early" {
  with_lab(lab => {
    expect hire(lab.admin, "ray", "researcher").post("/balls/1/retire", "").status() == 403
    expect hire(lab.admin, "tom", "technician").post("/balls/1/retire", "").status() == 200
    expect measure(lab.beta, 1, 90).text_at("error") == "ball_retired"
  })
}

test "at most 64 balls are in service, however many are retired" {
  with_lab(lab => {
    for number in 5..=64 { expect add_ball(lab.admin, number).status() == 201 }
    expect add_ball(lab.admin, 65).text_at("error") == "too_many_balls"
    expect lab.admin.post("/balls/1/retire", "").status() == 200
    expect add_ball(lab.admin, 65).status() == 201
  })
}

test "a ball is where a technician left it, or where it was last measured" {
  with_lab(lab => {
    technician = hire(lab.admin, "tom", "technician")
    expect technician.put("/balls/1/location", `{"station":"beta"}`).text_at("location") == "beta"
    expect technician.put("/balls/1/location", `{"station":"delta"}`).status() == 404
    expect technician.put("/balls/1/location", `{}`).status() == 400
    _ = measure(lab.gamma, 1, 90)
    expect technician.get("/balls").text_at("items.0.location") == "gamma"
    expect technician.put("/balls/1/location", `{"station":null}`).json_at("location") == "null"
  })
}

test "a ball's wear is shown apart from the stations' offsets" {
  with_lab(lab => {
    _ = measure(lab.gamma, 2, 80)
    for round in 0..20 {
      firmness = Points.units(9000 - 10 * round)
      _ = [measure(lab.alpha, 1, firmness), measure(lab.beta, 1, firmness - 0.05 + 1.5)]
    }

    wear = lab.admin.get("/wear")
    expect wear.int_at("balls.size") == 1
    rate = wear.json_at("balls.0.per_compression").to_float()
    expect rate is some(points) and -0.055 < points < -0.045
    expect lab.beta.get("/station").json_at("correction.offset") == "-1.50"
  })
}
