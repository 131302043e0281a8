// Steps for the tests that run the real server on a simulated network, disk and clock.
import json
import server/scenarios { Reply, TestClient, anonymous, as_user, day, wait }
import ./main
import ./reading { Points }

pub const first_admin: List<Text> = ["ADMIN_NAME=admin", "ADMIN_PASSWORD=admin's password"]

pub fn with_server(scene: fn()) { scenarios.run(main.main, settings: first_admin, scene) }

fn credentials(name: Str) -> json.Writer {
  json.object().put("name", name).put("password", "{name}'s password")
}

pub fn logged_in(name: Str) -> TestClient {
  as_user(name).with_login(anonymous().post("/login", credentials(name).finish()))
}

pub fn add_member(manager: TestClient, name: Str, role: Str) -> Reply {
  manager.post("/members", credentials(name).put("role", role).finish())
}

// Adds a member and logs them in.
pub fn hire(manager: TestClient, name: Str, role: Str) -> TestClient {
  expect add_member(manager, name, role).status() == 201
  logged_in(name)
}

pub fn add_ball(manager: TestClient, number: Int, limit: Int = 200) -> Reply {
  ball = json.object().put("number", number).put("compression_limit", limit)
  manager.post("/balls", ball.finish())
}

pub fn set_limit(manager: TestClient, ball: Int, limit: Int) -> Reply {
  manager.patch("/balls/{ball}", json.object().put("compression_limit", limit).finish())
}

pub fn with_key(name: Str, reply: Reply) -> TestClient {
  as_user(name).with_header("authorization", "Bearer {reply.text_at("key")}")
}

// Adds a station, and returns a client that has its key.
pub fn add_station(manager: TestClient, name: Str) -> TestClient {
  with_key(name, manager.post("/stations", json.object().put("name", name).finish()))
}

pub fn choose_master(manager: TestClient, name: Str) -> Reply {
  manager.put("/master", json.object().put("station", name).finish())
}

data SentReading is json.Json { ball: Int, firmness: Points }

// Checks in with these readings, each of which is a ball and its firmness.
pub fn measure_all(station: TestClient, measured: [(Int, Points)]) -> Reply {
  readings = measured.map(((ball, firmness)) => SentReading { ball, firmness })
  station.post("/check-ins", json.object().put("readings", readings).finish())
}

// Checks in with one reading.
pub fn measure(station: TestClient, ball: Int, firmness: Points) -> Reply {
  measure_all(station, [(ball, firmness)])
}

// A lab whose master is alpha.
pub data Lab { admin: TestClient, alpha: TestClient, beta: TestClient, gamma: TestClient }

// This one has no balls yet.
pub fn with_bare_lab(scene: fn(Lab)) {
  with_server(() => {
    admin = logged_in("admin")
    lab = Lab {
      admin,
      alpha: add_station(admin, "alpha"),
      beta: add_station(admin, "beta"),
      gamma: add_station(admin, "gamma"),
    }

    expect choose_master(admin, "alpha").status() == 200
    scene(lab)
  })
}

// This one's balls are numbered from 1, and nobody has measured them.
pub fn with_new_balls(count: Int, limit: Int = 200, scene: fn(Lab)) {
  with_bare_lab(lab => {
    for number in 1..=count { expect add_ball(lab.admin, number, limit).status() == 201 }
    scene(lab)
  })
}

pub fn standing_of(station: TestClient) -> Text { station.get("/station").text_at("standing") }

pub fn report_result(station: TestClient, sample: Str, firmness: Points) -> Reply {
  station.post("/results", json.object().put("sample", sample).put("firmness", firmness).finish())
}

// Checks in without a reading, and returns the JSON of what the station is to do next.
pub fn ask(station: TestClient) -> Text { station.post("/check-ins", `{}`).json_at("next") }

pub fn carry(technician: TestClient, ball: Int, station: Str) {
  location = json.object().put("station", station).finish()
  expect technician.put("/balls/{ball}/location", location).status() == 200
}

// Every station has read balls 1 and 2 as 90, and ball 3 is new.
pub fn with_compared_lab(scene: fn(Lab)) {
  with_new_balls(2, lab => {
    play(lab, "alpha 1=90, alpha 2=90, beta 1=90, beta 2=90, gamma 1=90, gamma 2=90")
    expect add_ball(lab.admin, 3).status() == 201
    scene(lab)
  })
}

// Makes some check-ins, which are written as in "beta 1=96, alpha 1=90".
pub fn play(lab: Lab, check_ins: Str) {
  for check_in in check_ins.split(',') {
    (name, reading) = check_in.trim().cut(' ')
    (ball, firmness) = (reading else panic("a check-in has a reading")).cut('=')
    station = match name {
      "alpha" => lab.alpha
      "beta" => lab.beta
      "gamma" => lab.gamma
      else => panic("no such station")
    }

    value = json.decode<Points>(firmness else panic("a reading has a firmness"))
    expect measure(station, json.decode<Int>(ball), value).status() == 200
  }
}

// Makes each reading that's asked for, until none is. A station reads every ball alike.
pub fn obey(lab: Lab, alpha: Points = 90, beta: Points = 90) {
  for _ in 0..20 {
    var is_done = true
    for (station, firmness) in [(lab.alpha, alpha), (lab.beta, beta), (lab.gamma, Points(90))] {
      told = station.post("/check-ins", `{}`)
      if told.text_at("next.action") == "nothing" { continue }
      expect measure(station, told.int_at("next.ball"), firmness).status() == 200
      is_done = false
    }

    if is_done and ask(lab.alpha) == `{"action":"nothing"}` { return }
  }

  panic("the requests never end")
}

// Whether the station's offset is within its uncertainty of the truth.
pub fn allows_offset(station: TestClient, truth: Points) -> Bool {
  shown = station.get("/station")
  offset = json.decode<Points>(shown.json_at("correction.offset"))
  (offset - truth).abs() <= json.decode<Points>(shown.json_at("correction.uncertainty"))
}

// The JSON of the spent balls, and how many are usable.
pub fn stock(lab: Lab) -> (Text, Int) {
  listed = lab.admin.get("/moves")
  (listed.json_at("spent_balls"), listed.int_at("usable_balls"))
}

// The samples of the marked results, oldest first.
pub fn marked_samples(lab: Lab) -> List<Text> {
  page = lab.admin.get("/results?out_of_agreement=true")
  List.filled_by(page.int_at("items.size"), i => page.text_at("items.{i}.sample")).reversed()
}

// One check-in, of ball 1 and then ball 2.
pub fn read_both(station: TestClient, first: Points, second: Points) {
  expect measure_all(station, [(1, first), (2, second)]).status() == 200
}

pub fn take_result(station: TestClient, sample: Str) {
  expect report_result(station, sample, 85).status() == 201
}

// Beta and the master both read balls 1 and 2 as 90 and 80, twice, and beta takes the result
// "early" in between. A day later they take the results A and M, and then another day passes.
pub fn agree_then_take_a(lab: Lab) {
  for station in [lab.alpha, lab.beta] { read_both(station, 90, 80) }
  wait(1h)
  take_result(lab.beta, "early")
  wait(1h)
  for station in [lab.alpha, lab.beta] { read_both(station, 90, 80) }
  wait(day)
  take_result(lab.beta, "A")
  take_result(lab.alpha, "M")
  wait(day)
}

// The master and beta read balls 1 and 2 twice, this much above 90 and 80. Then beta takes C.
pub fn compare_then_take_c(lab: Lab, alpha: Points = 0, beta: Points = 0) {
  for _ in 0..2 {
    read_both(lab.alpha, 90 + alpha, 80 + alpha)
    read_both(lab.beta, 90 + beta, 80 + beta)
  }

  take_result(lab.beta, "C")
}

// Beta sends these readings and takes B. An hour later it reads both balls as it used to.
pub fn misread_take_b_and_recover(lab: Lab, readings: [(Int, Points)]) {
  for (ball, firmness) in readings { _ = measure(lab.beta, ball, firmness) }
  take_result(lab.beta, "B")
  wait(1h)
  read_both(lab.beta, 90, 80)
}

// The master and beta compare ball 2 alone.
pub fn compare_second(lab: Lab, firmness: Points = 80) {
  for station in [lab.alpha, lab.beta, lab.alpha, lab.beta] { _ = measure(station, 2, firmness) }
  expect standing_of(lab.beta) == "in_agreement"
}

// Beta reads both balls 6 points high, takes B, and is sent for repair until its chain has lapsed.
// Returns the id of the last correction that it had.
pub fn send_away(lab: Lab) -> Int {
  agree_then_take_a(lab)
  read_both(lab.beta, 96, 86)
  last = report_result(lab.beta, "B", 85).int_at("corrected.correction")
  expect lab.admin.delete("/stations/beta/key").status() == 204
  wait(day * 8)
  last
}

// A request for a revision, which still needs its basis.
pub fn proposal(first: Int, last: Int) -> json.Writer {
  json.object().put("first", first).put("last", last).put("reason", "knocked")
}

pub fn by_correction(manager: TestClient, first: Int, last: Int, id: Int) -> Reply {
  manager.post("/revisions", proposal(first, last).put("correction", id).finish())
}

// The ids on one page of a list.
pub fn ids_at(lab: Lab, path: Str) -> List<Int> {
  page = lab.admin.get(path)
  List.filled_by(page.int_at("items.size"), i => page.int_at("items.{i}.id"))
}

pub fn withdraw(manager: TestClient, revision: Int, reason: Str = "mistaken") -> Reply {
  manager.post("/revisions/{revision}/withdraw", json.object().put("reason", reason).finish())
}
