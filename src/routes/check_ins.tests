import tasks
import server/scenarios { Reply, TestClient }
import /src/scenes { add_ball, measure, measure_all, with_new_balls }

with scenarios

test "a ball is retired by the reading that reaches its limit" {
  with_new_balls(4, lab => {
    _ = add_ball(lab.admin, 5, limit: 2)
    expect measure(lab.alpha, 5, 90).int_at("readings.0.compression") == 1
    expect lab.admin.get("/balls").json_at("items.4.retired_at") == "null"
    expect measure(lab.beta, 5, 91).int_at("readings.0.compression") == 2
    expect lab.admin.get("/balls").is_time_near("items.4.retired_at", 0s)
    expect measure(lab.beta, 5, 91).text_at("error") == "ball_retired"
  })
}

test "a check-in is saved whole or not at all" {
  (bad, status) = each(
    (`{"ball":9,"firmness":90}`, 409),
    (`{"ball":2,"firmness":-1}`, 400),
    (`{"ball":2,"firmness":90.001}`, 400),
  )

  with_new_balls(4, lab => {
    reply = lab.beta.post("/check-ins", `{"readings":[{"ball":1,"firmness":90},` + bad + `]}`)
    expect reply.status() == status
    expect lab.admin.get("/readings").int_at("items.size") == 0
    expect lab.admin.get("/balls").int_at("items.0.compressions") == 0
  })
}

test "a check-in that's refused partway through wears and retires no ball" {
  with_new_balls(2, lab => {
    _ = add_ball(lab.admin, 3, limit: 2)
    unknown = measure_all(lab.beta, [(1, 90), (9, 90)])
    expect unknown.status() == 409 and unknown.text_at("error") == "unknown_ball"
    overused = measure_all(lab.beta, [(3, 90), (3, 90), (3, 90)])
    expect overused.status() == 409 and overused.text_at("error") == "ball_retired"

    expect lab.admin.get("/readings").int_at("items.size") == 0
    balls = lab.admin.get("/balls")
    for at in 0..3 {
      expect balls.int_at("items.{at}.compressions") == 0
      expect balls.json_at("items.{at}.retired_at") == "null"
    }
  })
}

test "only a station reports readings, and only as itself" {
  with_new_balls(4, lab => {
    expect measure(lab.admin, 1, 90).status() == 401
    expect measure(lab.beta, 1, 90).text_at("readings.0.station") == "beta"
  })
}

test "readings are listed newest first, by station or ball" {
  with_new_balls(4, lab => {
    _ = [measure(lab.alpha, 1, 90.25), measure(lab.beta, 1, 91), measure(lab.alpha, 2, 80)]
    first = lab.admin.get("/readings?station=alpha&limit=1")
    expect first.int_at("items.0.ball") == 2
    second = lab.admin.get("/readings?station=alpha&from={first.text_at("next")}")
    expect second.json_at("items.0.firmness") == "90.25" and second.json_at("next") == "null"
    expect lab.admin.get("/readings?ball=1").int_at("items.size") == 2
  })
}

test "when stations race for a ball's last compression, one gets it" {
  with_new_balls(4, lab => {
    _ = add_ball(lab.admin, 5, limit: 1)
    stations = [lab.alpha, lab.beta, lab.gamma]
    statuses =
      simulate(only: [], () => tasks.map_index(3, i => measure(stations[i], 5, 90).status()))
    expect statuses.sorted() == [200, 409, 409]
  })
}

fn measure_once(station: TestClient, ball: Int) -> Reply {
  measure(station.with_header("idempotency-key", "ball-{ball}"), ball, 90)
}

test "whatever fails, an acknowledged reading is kept, and a retry doesn't count it twice" {
  with_new_balls(4, lab => {
    replies = simulate(() => tasks.map_index(3, i => measure_once(lab.beta, i + 1)))
    for i, reply in replies {
      if reply.end is :status(200) {
        expect lab.admin.get("/readings?ball={i + 1}").int_at("items.size") == 1
      }
    }

    for ball in 1..=3 { expect measure_once(lab.beta, ball).status() == 200 }
    expect lab.admin.get("/readings").int_at("items.size") == 3
    for i in 0..3 {
      expect lab.admin.get("/balls").int_at("items.{i}.compressions") == 1
    }
  })
}
