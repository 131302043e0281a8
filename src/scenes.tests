// Steps for the tests that run the real server on a simulated network, disk and clock.
import json
import server/scenarios { Reply, TestClient, anonymous, as_user }
import ./main

const first_admin: List<Text> = ["ADMIN_NAME=admin", "ADMIN_PASSWORD=admin's password"]

pub fn with_server(scene: fn()) { scenarios.run(main.main, settings: first_admin, scene) }

fn credentials(name: Str) -> json.Writer {
  json.object().put("name", name).put("password", "{name}'s password")
}

pub fn logged_in(name: Str) -> TestClient {
  as_user(name).with_login(anonymous().post("/login", credentials(name).finish()))
}

pub fn add_member(manager: TestClient, name: Str, role: Str) -> Reply {
  manager.post("/members", credentials(name).put("role", role).finish())
}

// Adds a member and logs them in.
pub fn hire(manager: TestClient, name: Str, role: Str) -> TestClient {
  expect add_member(manager, name, role).status() == 201
  logged_in(name)
}

pub fn add_ball(manager: TestClient, number: Int, limit: Int = 200) -> Reply {
  ball = json.object().put("number", number).put("compression_limit", limit)
  manager.post("/balls", ball.finish())
}

pub fn with_key(name: Str, reply: Reply) -> TestClient {
  as_user(name).with_header("authorization", "Bearer {reply.text_at("key")}")
}

// Adds a station, and returns a client that has its key.
pub fn add_station(manager: TestClient, name: Str) -> TestClient {
  with_key(name, manager.post("/stations", json.object().put("name", name).finish()))
}

pub fn choose_master(manager: TestClient, name: Str) -> Reply {
  manager.put("/master", json.object().put("station", name).finish())
}
