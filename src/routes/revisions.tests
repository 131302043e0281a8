import tasks
import server/scenarios { TestClient, day, kill, move_clock, start, wait }
import /src/revisions { Revised }
import /src/scenes {
  Lab, add_ball, add_station, by_correction, choose_master, hire, ids_at, logged_in, measure, play,
  proposal, read_both, report_result, take_result, with_new_balls, with_server,
}

with scenarios

// Beta is knocked 6 points high between results 2 and 4, and its readings 9 and 10 show it. Result
// 1 is sound, and result 3 is the master's.
fn knock_beta(lab: Lab) {
  for station in [lab.alpha, lab.beta] { read_both(station, 90, 80) }
  wait(1h)
  take_result(lab.beta, "1")
  wait(1h)
  for station in [lab.alpha, lab.beta] { read_both(station, 90, 80) }
  wait(day)
  take_result(lab.beta, "2")
  wait(1h)
  take_result(lab.alpha, "3")
  wait(1h)
  _ = report_result(lab.beta, "4", 91)
  wait(day)
  read_both(lab.beta, 96, 86)
  _ = report_result(lab.beta, "5", 91)
}

fn correction_of(station: TestClient) -> Int { station.get("/station").int_at("correction.id") }

// The master confirms the knock. Returns the correction that beta then has.
fn find_beta_out(lab: Lab) -> Int {
  knock_beta(lab)
  read_both(lab.alpha, 90, 80)
  correction_of(lab.beta)
}

// The code of a 409, or else the status.
fn outcome(reply: scenarios.Reply) -> Text {
  if reply.status() == 409 { reply.text_at("error") } else { "{reply.status()}" }
}

fn own_correction(lab: Lab, result: Int) -> Int {
  lab.admin.get("/results/{result}").int_at("corrected.correction")
}

test "a revision by a correction has its offset and chain, and says who made it and why" {
  with_new_balls(4, lab => {
    id = find_beta_out(lab)
    made = by_correction(hire(lab.admin, "mia", "manager"), 4, 5, id)
    correction = lab.admin.get("/corrections/{id}")
    expect made.status() == 201 and made.is_time_near("made_at", 0s)
    for (field, value) in [
      ("id", "1"),
      ("station", `"beta"`),
      ("master", `"alpha"`),
      ("first", "4"),
      ("last", "5"),
      ("results", "2"),
      ("reason", `"knocked"`),
      ("by", `"mia"`),
      ("withdrawn", "null"),
    ] {
      expect made.json_at(field) == value
    }

    expect made.int_at("correction") == id
      and made.json_at("offset") == correction.json_at("offset")
    expect made.json_at("comparisons") == correction.json_at("chain")
    expect lab.admin.get("/revisions/1").body == made.body
    expect lab.admin.get("/revisions/2").status() == 404
  })
}

test "a revision by a correction is refused for the first reason that applies" {
  with_new_balls(4, lab => {
    id = find_beta_out(lab)
    sound = by_correction(lab.admin, 1, 5, id)
    expect outcome(sound) == "sound_result" and sound.text_at("message").contains("result 1 ")
    for (first, last, correction, code) in [
      (3, 5, id, "mismatch"),
      (4, 6, id, "mismatch"),
      (0, 5, id, "mismatch"),
      (1, 5, 99, "mismatch"),
      (3, 3, id, "mismatch"),
      (4, 5, own_correction(lab, 3), "mismatch"),
      (3, 3, own_correction(lab, 3), "wrong_master"),
      (1, 5, own_correction(lab, 5), "sound_result"),
      (5, 5, own_correction(lab, 5), "doubtful"),
      (5, 4, id, "400"),
    ] {
      expect outcome(by_correction(lab.admin, first, last, correction)) == code
    }

    expect by_correction(hire(lab.admin, "tom", "technician"), 4, 5, id).status() == 403
    _ = choose_master(lab.admin, "gamma")
    expect outcome(by_correction(lab.admin, 1, 5, id)) == "wrong_master"
    expect ids_at(lab, "/revisions") == []
  })
}

test "a reason has 1 to 200 bytes" {
  with_new_balls(4, lab => {
    id = find_beta_out(lab)
    for (reason, status) in [("", 400), ("é".repeat(100) + "!", 400), ("é".repeat(100), 201)] {
      sent = json.object().put("first", 4).put("last", 5).put("correction", id)
      expect lab.admin.post("/revisions", sent.put("reason", reason).finish()).status() == status
    }
  })
}

fn set_policy(lab: Lab, name: Str, value: Points) {
  change = "\{\"{name}\":{value.text().without_trailing_zeros()}}"
  expect lab.admin.patch("/policy", change).status() == 200
}

test "a correction is doubtful from half of today's tolerance" {
  with_new_balls(4, lab => {
    id = find_beta_out(lab)
    uncertainty = json.decode<Points>(lab.admin.get("/corrections/{id}").json_at("uncertainty"))
    set_policy(lab, "tolerance", uncertainty * 2)
    expect outcome(by_correction(lab.admin, 4, 5, id)) == "doubtful"
    set_policy(lab, "tolerance", uncertainty * 2 + 0.01)
    expect outcome(by_correction(lab.admin, 4, 5, id)) == "201"
  })
}

// Beta's chain lapses, and it takes result 1. Returns the last correction that it had.
fn let_chain_lapse(lab: Lab) -> Int {
  for station in [lab.alpha, lab.beta] { read_both(station, 90, 80) }
  lapsed = correction_of(lab.beta)
  wait(day * 8)
  expect report_result(lab.beta, "1", 85).json_at("corrected") == "null"
  lapsed
}

test "an uncorrected result can be revised by a chain from within a week of it" {
  (hours, expected) = each((167, "201"), (168, "not_recent"))
  with_new_balls(4, lab => {
    stale = by_correction(lab.admin, 1, 1, let_chain_lapse(lab))
    expect outcome(stale) == "not_recent" and stale.text_at("message").contains("result 1")

    wait(1h * hours)
    read_both(lab.alpha, 90, 80)
    read_both(lab.beta, 91, 81)
    expect outcome(by_correction(lab.admin, 1, 1, correction_of(lab.beta))) == expected
    expect lab.admin.get("/results/1").json_at("corrected") == "null"
  })
}

test "a lapsed correction serves if it's recent to the result by today's policy" {
  with_new_balls(4, lab => {
    lapsed = let_chain_lapse(lab)
    set_policy(lab, "recent_hours", 192)
    expect outcome(by_correction(lab.admin, 1, 1, lapsed)) == "not_recent"
    set_policy(lab, "recent_hours", 193)
    expect outcome(by_correction(lab.admin, 1, 1, lapsed)) == "201"
  })
}

test "a result that was taken while the clock was wrong isn't recent, though those around it are" {
  error = each(day * 8, day * -8)
  with_new_balls(4, lab => {
    take_result(lab.beta, "1")
    move_clock(error)
    take_result(lab.beta, "2")
    move_clock(-error)
    take_result(lab.beta, "3")
    for station in [lab.alpha, lab.beta] { read_both(station, 90, 80) }
    refused = by_correction(lab.admin, 1, 3, correction_of(lab.beta))
    expect outcome(refused) == "not_recent" and refused.text_at("message").contains("result 2")
    expect outcome(by_correction(lab.admin, 3, 3, correction_of(lab.beta))) == "201"
  })
}

fn by_readings(manager: TestClient, first: Int, last: Int, ids: [Int]) -> scenarios.Reply {
  manager.post("/revisions", proposal(first, last).put("readings", ids).finish())
}

// Beta is put right on the spot, and is revised once the master has read its odd balls.
fn revise_after_repair(lab: Lab) -> scenarios.Reply {
  knock_beta(lab)
  wait(1h)
  read_both(lab.beta, 90, 80)
  early = by_readings(lab.admin, 5, 5, [9, 10])
  expect outcome(early) == "unconfirmed" and early.text_at("message").contains("reading 9")

  read_both(lab.alpha, 90.03, 80)
  expect lab.admin.post("/balls/2/retire", "").status() == 200
  by_readings(lab.admin, 2, 5, [9, 10])
}

// The ids of the readings in a revision's comparisons, with the master's first.
fn pairs_of(revision: scenarios.Reply) -> List<(Int, Int)> {
  List.filled_by(revision.int_at("comparisons.size"), i => {
    (revision.int_at("comparisons.{i}.near.id"), revision.int_at("comparisons.{i}.far.id"))
  })
}

test "a revision by readings has their mean difference from the master's, with halves away from 0" {
  with_new_balls(4, lab => {
    made = revise_after_repair(lab)
    expect made.int_at("results") == 3 and made.json_at("correction") == "null"
    expect made.json_at("offset") == "-5.99" and pairs_of(made) == [(13, 9), (14, 10)]

    earlier = by_readings(lab.admin, 2, 2, [8, 7])
    expect earlier.json_at("offset") == "0.02" and pairs_of(earlier) == [(14, 8), (13, 7)]
  })
}

test "the pairs' differences may span the tolerance, and no more" {
  with_new_balls(4, lab => {
    knock_beta(lab)
    if each(true, false) {
      read_both(lab.alpha, 90, 82)
      expect by_readings(lab.admin, 5, 5, [9, 10]).json_at("offset") == "-5.00"
    } else {
      read_both(lab.alpha, 90, 82.01)
      expect outcome(by_readings(lab.admin, 5, 5, [9, 10])) == "doubtful"
    }
  })
}

test "the master's reading has to come within 10 compressions" {
  repeats = each(9, 10)
  with_new_balls(4, lab => {
    knock_beta(lab)
    for _ in 0..repeats { _ = measure(lab.beta, 1, 96) }
    read_both(lab.alpha, 90, 80)
    reply = by_readings(lab.admin, 5, 5, [9, 10])
    expect if repeats == 9 {
      reply.json_at("offset") == "-6.00"
    } else {
      outcome(reply) == "unconfirmed"
    }
  })
}

test "a revision has one basis, and its readings are 2 to 20 different ones of the station's" {
  with_new_balls(4, lab => {
    id = find_beta_out(lab)
    neither = proposal(4, 5).finish()
    both = proposal(4, 5).put("correction", id).put("readings", [9, 10]).finish()
    for body in [neither, both] { expect lab.admin.post("/revisions", body).status() == 400 }

    malformed: List<List<Int>> = [[], [9], [9, 9], [9, 10, 9], List.filled_by(21, i => i + 1)]
    for ids in malformed { expect by_readings(lab.admin, 4, 5, ids).status() == 400 }

    not_all_own: List<List<Int>> = [[9, 11], [9, 99], [11, 12], List.filled_by(20, i => i + 1)]
    for ids in not_all_own {
      expect outcome(by_readings(lab.admin, 4, 5, ids)) == "mismatch"
    }

    expect outcome(by_readings(lab.admin, 3, 3, [11, 12])) == "wrong_master"
    expect ids_at(lab, "/revisions") == []
  })
}

test "a lab with no master can't confirm readings" {
  with_server(() => {
    admin = logged_in("admin")
    beta = add_station(admin, "beta")
    for ball in 1..=2 { _ = add_ball(admin, ball) }
    read_both(beta, 90, 80)
    take_result(beta, "1")
    expect outcome(by_readings(admin, 1, 1, [1, 2])) == "unconfirmed"
  })
}

fn revised(lab: Lab, result: Int) -> Revised? {
  json.decode<Revised?>(lab.admin.get("/results/{result}").json_at("revised"))
}

fn by(revision: Int, firmness: Points) -> Revised? { Revised { firmness, revision } }

test "a correction of 0 is an unknown id, and a null one counts as left out" {
  with_new_balls(2, lab => {
    play(lab, "alpha 1=90, beta 1=90")
    expect report_result(lab.beta, "1", 91).status() == 201
    play(lab, "beta 1=96, beta 1=96, alpha 1=90")
    expect outcome(by_correction(lab.admin, 1, 1, 0)) == "mismatch"

    body = `{"first":1,"last":1,"reason":"knocked","correction":null,"readings":[3,4]}`
    made = lab.admin.post("/revisions", body)
    expect made.status() == 201 and made.json_at("offset") == "-6.00"
    expect pairs_of(made) == [(5, 3), (5, 4)] and revised(lab, 1) == by(1, 85)
  })
}

test "a revised result is its raw value plus the offset, and keeps its mark and its correction" {
  with_new_balls(4, lab => {
    made = by_correction(lab.admin, 4, 5, find_beta_out(lab))
    offset = json.decode<Points>(made.json_at("offset"))
    expect -6.5 < offset < -5.5
    if each(false, true) {
      kill()
      start([])
    }

    expect lab.admin.get("/revisions/1").body == made.body
    for result in 1..=3 { expect revised(lab, result) is none }
    for result in 4..=5 { expect revised(lab, result) == by(1, 91 + offset) }
    fourth = lab.admin.get("/results/4")
    expect fourth.json_at("out_of_agreement") == "true"
    expect fourth.json_at("corrected.firmness") == "91.00"

    expect ids_at(lab, "/results?revised=true") == [5, 4]
    expect ids_at(lab, "/results?out_of_agreement=true&revised=false") == [2]
    since = lab.admin.get("/results/3").text_at("taken_at")
    until = lab.admin.get("/results/5").text_at("taken_at")
    expect ids_at(lab, "/results?since={since}&until={until}") == [4, 3]
    expect report_result(lab.beta, "6", 91).json_at("revised") == "null"
  })
}

test "a result goes by the newest revision that covers it, and another station's isn't covered" {
  with_new_balls(4, lab => {
    _ = revise_after_repair(lab)
    expect [2, 3, 4, 5].map(id => revised(lab, id))
      == [by(1, 79.01), none, by(1, 85.01), by(1, 85.01)]

    expect by_readings(lab.admin, 2, 2, [7, 8]).int_at("id") == 2
    expect revised(lab, 2) == by(2, 85.02) and revised(lab, 4) == by(1, 85.01)
  })
}

test "withdrawing a revision uncovers the one before it, and both stay on record" {
  with_new_balls(4, lab => {
    _ = revise_after_repair(lab)
    made = by_readings(lab.admin, 2, 2, [7, 8])
    wait(1h)
    withdrawn = scenes.withdraw(hire(lab.admin, "mia", "manager"), 2, "too early")
    expect withdrawn.status() == 200 and withdrawn.text_at("withdrawn.by") == "mia"
    expect withdrawn.is_time_near("withdrawn.at", 0s)
    expect withdrawn.body.replace(withdrawn.json_at("withdrawn"), "null") == made.body
    expect revised(lab, 2) == by(1, 79.01)
    expect outcome(scenes.withdraw(lab.admin, 2)) == "already_withdrawn"

    expect scenes.withdraw(lab.admin, 1, "too late").status() == 200
    expect ids_at(lab, "/results?revised=true") == [] and ids_at(lab, "/revisions") == [2, 1]
    listed = lab.admin.get("/revisions")
    for i, reason in ["too early", "too late"] {
      expect listed.text_at("items.{i}.reason") == "knocked"
      expect listed.text_at("items.{i}.withdrawn.reason") == reason
    }
  })
}

test "a revision outlasts its results' marks, and the filters find those results" {
  with_new_balls(4, lab => {
    take_result(lab.beta, "never marked")
    scenes.agree_then_take_a(lab)
    for _ in 0..2 { _ = measure(lab.beta, 1, 84) }  // Ball 1 has gone soft.
    scenes.compare_second(lab)
    expect ids_at(lab, "/results?out_of_agreement=true") == [3]
    for id in [1, 3] {
      expect by_correction(lab.admin, id, id, correction_of(lab.beta)).status() == 201
    }

    unmarked = "/results?revised=true&out_of_agreement=false"
    expect ids_at(lab, unmarked) == [1]
    _ = measure(lab.alpha, 1, 84)
    expect ids_at(lab, unmarked) == [3, 1]
    expect ids_at(lab, "{unmarked}&standing=in_agreement") == [3]
  })
}

test "a withdrawal needs a manager, a reason and a revision" {
  with_new_balls(4, lab => {
    made = revise_after_repair(lab)
    expect scenes.withdraw(hire(lab.admin, "tom", "technician"), 1).status() == 403
    for reason in ["", "a".repeat(201)] {
      expect scenes.withdraw(lab.admin, 1, reason).status() == 400
    }

    expect scenes.withdraw(lab.admin, 2).status() == 404
    expect lab.admin.get("/revisions/1").body == made.body
  })
}

test "revisions are listed newest first, in pages and by station" {
  with_new_balls(4, lab => {
    for station in [lab.beta, lab.gamma] { take_result(station, "early") }
    for station in [lab.alpha, lab.beta, lab.gamma] { read_both(station, 90, 80) }
    for (id, station) in [(1, lab.beta), (2, lab.gamma), (1, lab.beta)] {
      expect by_correction(lab.admin, id, id, correction_of(station)).status() == 201
    }

    expect ids_at(lab, "/revisions?limit=2") == [3, 2]
    next = lab.admin.get("/revisions?station=beta&limit=1").text_at("next")
    expect ids_at(lab, "/revisions?station=beta&from={next}") == [1]
  })
}

test "no later master, policy or reading changes a revision, nor does removing its maker" {
  with_new_balls(4, lab => {
    id = find_beta_out(lab)
    mia = scenes.add_member(lab.admin, "mia", "manager").text_at("id")
    made = by_correction(logged_in("mia"), 4, 5, id)
    values = [4, 5].map(result => revised(lab, result))

    expect choose_master(lab.admin, "gamma").status() == 200
    set_policy(lab, "tolerance", 10)
    for station in [lab.gamma, lab.beta] { read_both(station, 91, 81) }
    expect lab.admin.delete("/members/{mia}").status() == 204
    expect lab.admin.get("/revisions/1").body == made.body
    expect [4, 5].map(result => revised(lab, result)) == values

    expect outcome(by_correction(lab.admin, 4, 5, id)) == "wrong_master"
    expect scenes.withdraw(lab.admin, 1).status() == 200
  })
}

test "of managers who act at once, each gets a revision, and just one withdraws it" {
  with_new_balls(4, lab => {
    take_result(lab.beta, "unlinked")
    for station in [lab.alpha, lab.beta] { read_both(station, 90, 80) }
    id = correction_of(lab.beta)
    (made, withdrawals) = simulate(only: [], () => {
      ids = tasks.map_index(3, _ => by_correction(lab.admin, 1, 1, id).int_at("id"))
      (ids, tasks.map_index(3, i => scenes.withdraw(lab.admin, 3, "reason {i}").status()))
    })

    expect made.sorted() == [1, 2, 3] and withdrawals.sorted() == [200, 409, 409]
    reason = lab.admin.get("/revisions/3").text_at("withdrawn.reason")
    expect some(reason) == withdrawals.find(200).map(i => "reason {i}")
    expect revised(lab, 1)?.revision == 2
  })
}

test "a sound result is found after a marked one, even with no reading between them" {
  with_new_balls(4, lab => {
    for _ in 0..3 {
      read_both(lab.alpha, 90, 80)
      read_both(lab.beta, 91.7, 81.7)
    }

    take_result(lab.beta, "1")
    set_policy(lab, "tolerance", 1)
    set_policy(lab, "tolerance", 2)
    take_result(lab.beta, "2")
    expect ids_at(lab, "/results?standing=in_agreement&out_of_agreement=true") == [1]

    refused = by_correction(lab.admin, 1, 2, correction_of(lab.beta))
    expect outcome(refused) == "sound_result" and refused.text_at("message").contains("result 2 ")
    expect outcome(by_correction(lab.admin, 1, 1, correction_of(lab.beta))) == "201"
  })
}
