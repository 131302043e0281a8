import tasks
import server/scenarios { anonymous, kill, start, wait }
import /src/scenes {
  Lab, add_ball, ask, hire, logged_in, measure, set_limit, stock, take_result, with_bare_lab,
  with_new_balls, with_server,
}

with scenarios

test "a ball's number is given out once, even after a crash" {
  with_server(() => {
    admin = logged_in("admin")
    expect add_ball(anonymous(), 7).status() == 401
    expect add_ball(admin, 7, limit: 0).status() == 400
    expect add_ball(admin, 7).int_at("compressions") == 0

    kill()
    start([])
    expect add_ball(admin, 7).text_at("error") == "taken"
  })
}

test "a technician can retire a ball early" {
  with_new_balls(4, lab => {
    expect hire(lab.admin, "ray", "researcher").post("/balls/1/retire", "").status() == 403
    expect hire(lab.admin, "tom", "technician").post("/balls/1/retire", "").status() == 200
    expect measure(lab.beta, 1, 90).text_at("error") == "ball_retired"
  })
}

test "a ball that's retired again keeps its date, and its place in the pages" {
  with_new_balls(2, lab => {
    retired_at = lab.admin.post("/balls/1/retire", "").text_at("retired_at")
    wait(1h)
    again = lab.admin.post("/balls/1/retire", "")
    expect again.status() == 200 and again.text_at("retired_at") == retired_at

    first = lab.admin.get("/balls?limit=1")
    expect first.int_at("items.size") == 1 and first.int_at("items.0.number") == 1
    second = lab.admin.get("/balls?limit=1&from={first.text_at("next")}")
    expect second.int_at("items.size") == 1 and second.int_at("items.0.number") == 2
    expect second.json_at("next") == "null"
  })
}

test "at most 64 balls are in service, however many are retired" {
  with_new_balls(4, lab => {
    for number in 5..=64 { expect add_ball(lab.admin, number).status() == 201 }
    expect add_ball(lab.admin, 65).text_at("error") == "too_many_balls"
    expect lab.admin.post("/balls/1/retire", "").status() == 200
    expect add_ball(lab.admin, 65).status() == 201
  })
}

test "a ball is where a technician left it, or where it was last measured" {
  with_new_balls(4, lab => {
    technician = hire(lab.admin, "tom", "technician")
    expect technician.put("/balls/1/location", `{"station":"beta"}`).text_at("location") == "beta"
    expect technician.put("/balls/1/location", `{"station":"delta"}`).status() == 404
    expect technician.put("/balls/1/location", `{}`).status() == 400
    _ = measure(lab.gamma, 1, 90)
    expect technician.get("/balls").text_at("items.0.location") == "gamma"
    expect technician.put("/balls/1/location", `{"station":null}`).json_at("location") == "null"
  })
}

test "a ball's wear is shown apart from the stations' offsets" {
  with_new_balls(4, lab => {
    _ = measure(lab.gamma, 2, 80)
    for round in 0..20 {
      firmness = Points.units(9000 - 10 * round)
      _ = [measure(lab.alpha, 1, firmness), measure(lab.beta, 1, firmness - 0.05 + 1.5)]
    }

    wear = lab.admin.get("/wear")
    expect wear.int_at("balls.size") == 1
    rate = wear.json_at("balls.0.per_compression").to_float()
    expect rate is some(points) and -0.055 < points < -0.045
    expect lab.beta.get("/station").json_at("correction.offset") == "-1.50"
  })
}

// A lab that has only ball 1.
fn with_one_ball(limit: Int, scene: fn(Lab)) {
  with_bare_lab(lab => {
    expect add_ball(lab.admin, 1, limit).status() == 201
    scene(lab)
  })
}

fn read_twice(lab: Lab) {
  for _ in 0..2 { expect measure(lab.alpha, 1, 90).status() == 200 }
}

fn first_ball(lab: Lab) -> Text { lab.admin.get("/balls").json_at("items.0") }

test "a manager changes a ball's limit, and it keeps its count and location" {
  with_one_ball(200, lab => {
    read_twice(lab)
    manager = hire(lab.admin, "mia", "manager")
    expected =
      `{"number":1,"compression_limit":150,"compressions":2,"retired_at":null,"location":"alpha"}`
    for _ in 0..2 {
      changed = set_limit(manager, 1, 150)
      expect changed.status() == 200 and changed.body == expected
    }

    kill()
    start([])
    expect first_ball(lab) == expected
  })
}

test "a higher limit makes a spent ball usable, and it outlasts the old one" {
  with_one_ball(3, lab => {
    read_twice(lab)
    expect stock(lab) == ("[1]", 0)
    _ = set_limit(lab.admin, 1, each(10, Int.max_value()))
    expect stock(lab) == ("[]", 1)

    read_twice(lab)
    listed = lab.admin.get("/balls")
    expect listed.int_at("items.0.compressions") == 4
    expect listed.json_at("items.0.retired_at") == "null"
  })
}

test "a lower limit can make a ball spent" {
  with_one_ball(200, lab => {
    read_twice(lab)
    _ = set_limit(lab.admin, 1, 3)
    expect stock(lab) == ("[1]", 0)
    _ = set_limit(lab.admin, 1, 4)
    expect stock(lab) == ("[]", 1)
  })
}

test "comparisons are planned by the new limit" {
  with_one_ball(1, lab => {
    expect ask(lab.beta) == `{"action":"nothing"}`
    _ = set_limit(lab.admin, 1, 50)
    expect ask(lab.beta) == `{"action":"wait","ball":1}`
  })
}

test "a trip carries on under a new limit" {
  with_one_ball(200, lab => {
    expect ask(lab.beta) == `{"action":"wait","ball":1}`
    before = lab.admin.get("/moves")
    expect set_limit(lab.admin, 1, each(100, 2)).status() == 200
    expect lab.admin.get("/moves").body == before.body
    expect before.json_at("moves")
      == `[{"ball":1,"from":null,"to":"beta","for_station":"beta","need":"unlinked"}]`
  })
}

test "a new limit changes no correction, reading, result or wear" {
  with_one_ball(200, lab => {
    _ = [measure(lab.alpha, 1, 90), measure(lab.beta, 1, 91)]
    take_result(lab.beta, "lot 12")
    paths = ["/stations", "/readings", "/results", "/wear"]
    before = paths.map(path => lab.admin.get(path).body)
    expect set_limit(lab.admin, 1, 300).status() == 200
    expect paths.map(path => lab.admin.get(path).body) == before
  })
}

test "a change of limit needs a good limit, a ball and a manager" {
  with_one_ball(200, lab => {
    before = first_ball(lab)
    for body in [
      `{"compression_limit":0}`,
      `{"compression_limit":-1}`,
      `{"compression_limit":1.5}`,
      `{"compression_limit":null}`,
      `{}`,
      `{"compression_limit":150,"compressions":0}`,
    ] {
      expect lab.admin.patch("/balls/1", body).status() == 400
    }

    expect set_limit(lab.admin, 2, 150).status() == 404
    for role in ["technician", "researcher"] {
      expect set_limit(hire(lab.admin, role, role), 1, 150).status() == 403
    }

    expect first_ball(lab) == before
  })
}

test "a limit that a ball has already reached retires it, and it keeps its count" {
  limit = each(1, 2)
  with_one_ball(200, lab => {
    read_twice(lab)
    expect ask(lab.beta) == `{"action":"wait","ball":1}`
    changed = set_limit(lab.admin, 1, limit)
    expect changed.int_at("compression_limit") == limit and changed.int_at("compressions") == 2
    expect changed.is_time_near("retired_at", 0s)

    kill()
    start([])
    expect first_ball(lab) == changed.body and stock(lab) == ("[]", 0)
    expect ask(lab.beta) == `{"action":"nothing"}`
    expect measure(lab.beta, 1, 90).text_at("error") == "ball_retired"
  })
}

test "a higher limit doesn't bring back a ball that's worn out or was retired early" {
  is_worn_out = each(false, true)
  with_one_ball(2, lab => {
    if is_worn_out { read_twice(lab) } else { _ = lab.admin.post("/balls/1/retire", "") }
    retired_at = lab.admin.get("/balls").text_at("items.0.retired_at")
    wait(1h)
    changed = set_limit(lab.admin, 1, 50)
    expect changed.int_at("compression_limit") == 50 and changed.text_at("retired_at") == retired_at
    expect stock(lab) == ("[]", 0) and ask(lab.beta) == `{"action":"nothing"}`
    expect measure(lab.beta, 1, 90).text_at("error") == "ball_retired"
  })
}

test "readings that race a lower limit are each counted, until it retires the ball" {
  with_one_ball(200, lab => {
    stations = [lab.alpha, lab.beta, lab.gamma]
    replies = simulate(only: [], () => tasks.map_index(4, i => {
      if i == 0 { set_limit(lab.admin, 1, 2) } else { measure(stations[i - 1], 1, 90) }
    }))

    accepted = replies[1..].count(reply => reply.status() == 200)
    expect accepted == max(2, replies[0].int_at("compressions"))
    listed = lab.admin.get("/balls")
    expect listed.int_at("items.0.compressions") == accepted
    expect listed.int_at("items.0.compression_limit") == 2
    expect listed.json_at("items.0.retired_at") != "null"
  })
}
