// These tests run the real server on a simulated network, disk and clock.
import json
import server/scenarios { Reply, TestClient, anonymous, as_user, kill, start }

const first_admin: List<Text> = ["ADMIN_NAME=admin", "ADMIN_PASSWORD=admin's password"]

fn with_server(scene: fn()) { scenarios.run(main, settings: first_admin, scene) }

fn log_in(name: Str) -> TestClient {
  login = json.object().put("name", name).put("password", "{name}'s password").finish()
  as_user(name).with_login(anonymous().post("/login", login))
}

fn add_ball(manager: TestClient, number: Int, limit: Int = 200) -> Reply {
  manager.post(
    "/balls",
    json.object().put("number", number).put("compression_limit", limit).finish(),
  )
}

test "a ball's number is given out once, even after a crash" with scenarios {
  with_server(() => {
    admin = log_in("admin")
    expect add_ball(anonymous(), 7).status() == 401
    expect add_ball(admin, 7, limit: 0).status() == 400
    expect add_ball(admin, 7).int_at("compressions") == 0

    kill()
    start([])
    expect add_ball(admin, 7).text_at("error") == "taken"
  })
}
