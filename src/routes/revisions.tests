import server/scenarios { TestClient, day, move_clock, wait }
import /src/scenes {
  Lab, by_correction, choose_master, hire, read_both, report_result, take_result, with_lab,
}

with scenarios

// Beta is knocked 6 points high between results 2 and 4, and its readings 9 and 10 show it. Result
// 1 is sound, and result 3 is the master's.
fn knock_beta(lab: Lab) {
  for station in [lab.alpha, lab.beta] { read_both(station, 90, 80) }
  wait(1h)
  take_result(lab.beta, "1")
  wait(1h)
  for station in [lab.alpha, lab.beta] { read_both(station, 90, 80) }
  wait(day)
  take_result(lab.beta, "2")
  wait(1h)
  take_result(lab.alpha, "3")
  wait(1h)
  _ = report_result(lab.beta, "4", 91)
  wait(day)
  read_both(lab.beta, 96, 86)
  _ = report_result(lab.beta, "5", 91)
}

fn correction_of(station: TestClient) -> Int { station.get("/station").int_at("correction.id") }

// The master confirms the knock. Returns the correction that beta then has.
fn find_beta_out(lab: Lab) -> Int {
  knock_beta(lab)
  read_both(lab.alpha, 90, 80)
  correction_of(lab.beta)
}

// The code of a 409, or else the status.
fn outcome(reply: scenarios.Reply) -> Text {
  if reply.status() == 409 { reply.text_at("error") } else { "{reply.status()}" }
}

fn own_correction(lab: Lab, result: Int) -> Int {
  lab.admin.get("/results/{result}").int_at("corrected.correction")
}

test "a revision by a correction has its offset and chain, and says who made it and why" {
  with_lab(lab => {
    id = find_beta_out(lab)
    made = by_correction(hire(lab.admin, "mia", "manager"), 4, 5, id)
    correction = lab.admin.get("/corrections/{id}")
    expect made.status() == 201 and made.is_time_near("made_at", 0s)
    for (field, value) in [
      ("id", "1"),
      ("station", `"beta"`),
      ("master", `"alpha"`),
      ("first", "4"),
      ("last", "5"),
      ("results", "2"),
      ("reason", `"knocked"`),
      ("by", `"mia"`),
      ("withdrawn", "null"),
    ] {
      expect made.json_at(field) == value
    }

    expect made.int_at("correction") == id
      and made.json_at("offset") == correction.json_at("offset")
    expect made.json_at("comparisons") == correction.json_at("chain")
    expect lab.admin.get("/revisions/1").body == made.body
    expect lab.admin.get("/revisions/2").status() == 404
  })
}

test "a revision by a correction is refused for the first reason that applies" {
  with_lab(lab => {
    id = find_beta_out(lab)
    sound = by_correction(lab.admin, 1, 5, id)
    expect outcome(sound) == "sound_result" and sound.text_at("message").contains("result 1 ")
    for (first, last, correction, code) in [
      (3, 5, id, "mismatch"),
      (4, 6, id, "mismatch"),
      (0, 5, id, "mismatch"),
      (1, 5, 99, "mismatch"),
      (3, 3, id, "mismatch"),
      (4, 5, own_correction(lab, 3), "mismatch"),
      (3, 3, own_correction(lab, 3), "wrong_master"),
      (1, 5, own_correction(lab, 5), "sound_result"),
      (5, 5, own_correction(lab, 5), "doubtful"),
      (5, 4, id, "400"),
    ] {
      expect outcome(by_correction(lab.admin, first, last, correction)) == code
    }

    expect by_correction(hire(lab.admin, "tom", "technician"), 4, 5, id).status() == 403
    _ = choose_master(lab.admin, "gamma")
    expect outcome(by_correction(lab.admin, 1, 5, id)) == "wrong_master"
    expect lab.admin.get("/revisions/1").status() == 404
  })
}

test "a reason has 1 to 200 bytes" {
  with_lab(lab => {
    id = find_beta_out(lab)
    for (reason, status) in [("", 400), ("é".repeat(100) + "!", 400), ("é".repeat(100), 201)] {
      sent = json.object().put("first", 4).put("last", 5).put("correction", id)
      expect lab.admin.post("/revisions", sent.put("reason", reason).finish()).status() == status
    }
  })
}

fn set_policy(lab: Lab, name: Str, value: Points) {
  change = "\{\"{name}\":{value.text().without_trailing_zeros()}}"
  expect lab.admin.patch("/policy", change).status() == 200
}

test "a correction is doubtful from half of today's tolerance" {
  with_lab(lab => {
    id = find_beta_out(lab)
    uncertainty = json.decode<Points>(lab.admin.get("/corrections/{id}").json_at("uncertainty"))
    set_policy(lab, "tolerance", uncertainty * 2)
    expect outcome(by_correction(lab.admin, 4, 5, id)) == "doubtful"
    set_policy(lab, "tolerance", uncertainty * 2 + 0.01)
    expect outcome(by_correction(lab.admin, 4, 5, id)) == "201"
  })
}

// Beta's chain lapses, and it takes result 1. Returns the last correction that it had.
fn let_chain_lapse(lab: Lab) -> Int {
  for station in [lab.alpha, lab.beta] { read_both(station, 90, 80) }
  lapsed = correction_of(lab.beta)
  wait(day * 8)
  expect report_result(lab.beta, "1", 85).json_at("corrected") == "null"
  lapsed
}

test "an uncorrected result can be revised by a chain from within a week of it" {
  (hours, expected) = each((167, "201"), (168, "not_recent"))
  with_lab(lab => {
    stale = by_correction(lab.admin, 1, 1, let_chain_lapse(lab))
    expect outcome(stale) == "not_recent" and stale.text_at("message").contains("result 1")

    wait(1h * hours)
    read_both(lab.alpha, 90, 80)
    read_both(lab.beta, 91, 81)
    expect outcome(by_correction(lab.admin, 1, 1, correction_of(lab.beta))) == expected
    expect lab.admin.get("/results/1").json_at("corrected") == "null"
  })
}

test "a lapsed correction serves if it's recent to the result by today's policy" {
  with_lab(lab => {
    lapsed = let_chain_lapse(lab)
    set_policy(lab, "recent_hours", 192)
    expect outcome(by_correction(lab.admin, 1, 1, lapsed)) == "not_recent"
    set_policy(lab, "recent_hours", 193)
    expect outcome(by_correction(lab.admin, 1, 1, lapsed)) == "201"
  })
}

test "a result that was taken while the clock was wrong isn't recent, though those around it are" {
  error = each(day * 8, day * -8)
  with_lab(lab => {
    take_result(lab.beta, "1")
    move_clock(error)
    take_result(lab.beta, "2")
    move_clock(-error)
    take_result(lab.beta, "3")
    for station in [lab.alpha, lab.beta] { read_both(station, 90, 80) }
    refused = by_correction(lab.admin, 1, 3, correction_of(lab.beta))
    expect outcome(refused) == "not_recent" and refused.text_at("message").contains("result 2")
    expect outcome(by_correction(lab.admin, 3, 3, correction_of(lab.beta))) == "201"
  })
}
