import server/scenarios { TestClient, day, kill, start, wait }
import ./scenes {
  Lab, add_ball, agree_then_take_a, allows_offset, choose_master, compare_second,
  compare_then_take_c, logged_in, marked_samples, measure, measure_all, misread_take_b_and_recover,
  obey, play, read_both, report_result, send_away, standing_of, take_result, with_compared_lab,
  with_new_balls,
}
import ./reading { Points }

with scenarios

// Beta and the master both measure balls 1 and 2, and beta reads this much too high.
fn check_beta(lab: Lab, bias: Points) {
  for ball in 1..=2 {
    _ = [measure(lab.alpha, ball, 90), measure(lab.beta, ball, 90 + bias)]
  }
}

test "a spell runs from the last good check to the next" {
  with_new_balls(4, lab => {
    _ = report_result(lab.beta, "before any check", 85)
    check_beta(lab, 0)
    _ = report_result(lab.beta, "between good checks", 85)
    check_beta(lab, 0)
    unnoticed = report_result(lab.beta, "unnoticed", 85)
    expect unnoticed.json_at("out_of_agreement") == "false"
    _ = report_result(lab.alpha, "the master's", 85)

    check_beta(lab, 6)
    expect report_result(lab.beta, "known", 85).text_at("standing") == "out_of_agreement"
    check_beta(lab, 0)
    expect report_result(lab.beta, "repaired", 85).text_at("standing") == "in_agreement"
    check_beta(lab, 0)
    expect marked_samples(lab) == ["unnoticed", "known"]

    later = lab.admin.get("/results/{unnoticed.int_at("id")}")
    expect later.text_at("standing") == "in_agreement"
    shown = lab.admin.get("/corrections/{later.int_at("shown_by")}")
    expect shown.text_at("standing_when_issued") == "out_of_agreement"

    _ = report_result(lab.beta, "second spell", 85)
    check_beta(lab, -6)
    expect marked_samples(lab) == ["unnoticed", "known", "second spell"]
    expect lab.admin.get("/results?out_of_agreement=false").int_at("items.size") == 4
  })
}

test "a spell doesn't end just because its correction has lapsed" {
  with_new_balls(4, lab => {
    check_beta(lab, 6)
    wait(day * 8)
    expect report_result(lab.beta, "unlinked", 85).text_at("standing") == "unlinked"
    check_beta(lab, 0)
    expect standing_of(lab.beta) == "in_agreement" and marked_samples(lab) == ["unlinked"]
  })
}

test "a reading of a ball that nobody else has measured isn't a good check" {
  with_new_balls(4, lab => {
    check_beta(lab, 0)
    _ = report_result(lab.beta, "unnoticed", 85)
    expect measure(lab.beta, 3, 96).text_at("station.standing") == "in_agreement"
    check_beta(lab, 6)
    expect marked_samples(lab) == ["unnoticed"]
  })
}

test "nor is a reading of a ball that only a newcomer has measured, which takes the blame" {
  bias: Points = each(6, 0)  // Beta may be put right on the spot.
  with_new_balls(4, lab => {
    check_beta(lab, 0)
    _ = report_result(lab.beta, "unnoticed", 85)
    _ = [measure(lab.beta, 3, 76), measure(lab.gamma, 3, 70)]
    _ = measure_all(lab.beta, [(1, 96), (2, 96)])
    for _ in 0..2 { check_beta(lab, bias) }
    expect marked_samples(lab) == ["unnoticed"]
  })
}

test "nor is a reading of a ball that another station's surprise has put in doubt" {
  with_new_balls(4, lab => {
    check_beta(lab, 0)
    _ = measure(lab.gamma, 1, 90)
    _ = report_result(lab.beta, "unnoticed", 85)
    _ = measure(lab.gamma, 1, 99)
    expect measure(lab.beta, 2, 96).text_at("station.standing") == "in_agreement"
    for _ in 0..2 { check_beta(lab, 6) }
    expect marked_samples(lab) == ["unnoticed"]
  })
}

test "a station that's put right on the spot has its results marked, and otherwise unchanged" {
  with_new_balls(4, lab => {
    agree_then_take_a(lab)
    read_both(lab.beta, 96, 86)
    reported = report_result(lab.beta, "B", 91)
    wait(1h)
    read_both(lab.beta, 90, 80)
    compare_then_take_c(lab)
    expect marked_samples(lab) == ["A", "B"]

    kill()
    start([])
    expect marked_samples(lab) == ["A", "B"]
    marked = lab.admin.get("/results/{reported.int_at("id")}")
    for field in ["raw", "corrected", "standing"] {
      expect marked.json_at(field) == reported.json_at(field)
    }

    expect lab.admin.get("/corrections/{marked.int_at("shown_by")}").text_at("station") == "beta"
  })
}

// Beta takes A, goes from just within the tolerance to just beyond it, and takes B and C.
fn slip(lab: Lab) {
  for _ in 0..4 {
    read_both(lab.alpha, 90, 80)
    read_both(lab.beta, 91.6, 81.6)
  }

  take_result(lab.beta, "A")
  read_both(lab.beta, 92.5, 82.5)
  take_result(lab.beta, "B")
  read_both(lab.alpha, 90, 80)
  take_result(lab.beta, "C")
}

test "a station that slips just past the tolerance stays marked until its next good check" {
  with_new_balls(4, lab => {
    slip(lab)
    expect standing_of(lab.beta) == "in_agreement" and marked_samples(lab) == ["A", "B", "C"]

    if each(false, true) { _ = lab.admin.patch("/policy", `{"tolerance":3}`) }
    read_both(lab.beta, 91.6, 81.6)
    _ = lab.admin.patch("/policy", `{"tolerance":2}`)
    take_result(lab.beta, "D")
    expect marked_samples(lab) == ["A", "B", "C"]
  })
}

test "a wider tolerance stops those marks, but only if it finds the station in agreement" {
  is_away = each(false, true)
  with_new_balls(4, lab => {
    slip(lab)
    if is_away { wait(day * 8) }
    _ = lab.admin.patch("/policy", `{"tolerance":3}`)
    take_result(lab.beta, "D")
    expect marked_samples(lab).has("D") == is_away
  })
}

test "marks that go on don't hide earlier ones" {
  with_new_balls(4, lab => {
    for _ in 0..2 { slip(lab) }
    expect marked_samples(lab) == ["A", "B", "C", "A", "B", "C"]
  })
}

test "two odd readings of one ball are enough" {
  with_new_balls(4, lab => {
    agree_then_take_a(lab)
    misread_take_b_and_recover(lab, [(1, 84), (1, 84)])
    compare_then_take_c(lab)
    expect marked_samples(lab) == ["A", "B"]
  })
}

test "a station may be out and put right within one check-in" {
  with_new_balls(4, lab => {
    agree_then_take_a(lab)
    _ = measure_all(lab.beta, [(1, 96), (1, 96), (1, 90)])
    compare_then_take_c(lab)
    expect marked_samples(lab) == ["A"]
  })
}

test "readings mark nothing unless two in a row are beyond the tolerance, on the same side" {
  with_new_balls(4, lab => {
    agree_then_take_a(lab)
    match each("alone", "within", "just within", "either side", "apart") {
      "alone" => misread_take_b_and_recover(lab, [(1, 96)])
      "within" => misread_take_b_and_recover(lab, [(1, 91.5), (2, 81.5)])
      "just within" => misread_take_b_and_recover(lab, [(1, 92), (2, 82)])
      "either side" => misread_take_b_and_recover(lab, [(1, 96), (2, 74)])
      else => misread_take_b_and_recover(lab, [(1, 96), (2, 80), (1, 96)])
    }

    compare_then_take_c(lab)
    expect marked_samples(lab).is_empty()
  })
}

test "nor if the comparisons that follow show that the balls had changed" {
  with_new_balls(4, lab => {
    agree_then_take_a(lab)
    read_both(lab.beta, 96, 86)
    take_result(lab.beta, "B")
    compare_then_take_c(lab, alpha: 6, beta: 6)
    expect marked_samples(lab).is_empty()
  })
}

test "marks don't wait for the master to measure the odd ball, and go if that had changed" {
  has_changed = each(false, true)
  with_new_balls(4, lab => {
    agree_then_take_a(lab)
    _ = measure_all(lab.beta, [(1, 96), (1, 96)])
    compare_second(lab)
    expect marked_samples(lab) == ["A"]

    before = lab.admin.get("/results").body
    _ = measure(lab.alpha, 1, if has_changed { 96 } else { 90 })
    if has_changed {
      expect marked_samples(lab).is_empty()
    } else {
      expect lab.admin.get("/results").body == before
    }
  })
}

test "odd readings of a new ball are found out when the master gets to it" {
  with_new_balls(4, lab => {
    agree_then_take_a(lab)
    misread_take_b_and_recover(lab, [(3, 76), (3, 76)])
    compare_then_take_c(lab)
    expect marked_samples(lab).is_empty()
    _ = measure_all(lab.alpha, [(3, 70), (3, 70)])
    expect marked_samples(lab) == ["A", "B"]
  })
}

test "one reading of each new ball by the master is enough" {
  was_out = each(true, false)
  with_new_balls(4, lab => {
    agree_then_take_a(lab)
    misread_take_b_and_recover(lab, [(3, 91), (4, 101)])
    if was_out {
      _ = measure_all(lab.alpha, [(3, 85), (4, 95)])
      _ = measure(lab.beta, 4, 95)
    } else {
      _ = measure_all(lab.alpha, [(3, 91), (4, 101)])
    }

    expected: List<Text> = if was_out { ["A", "B"] } else { [] }
    expect standing_of(lab.beta) == "in_agreement" and marked_samples(lab) == expected
    compare_then_take_c(lab)
    expect marked_samples(lab) == expected
  })
}

test "the master's late reading adds or withdraws marks, even while the station is unlinked" {
  is_new_ball = each(false, true)
  (ball, odd, true_value) = if is_new_ball { (3, Points(76), Points(70)) } else { (1, 96, 96) }
  with_new_balls(4, lab => {
    agree_then_take_a(lab)
    _ = measure_all(lab.beta, [(ball, odd), (ball, odd)])
    compare_second(lab)
    expect marked_samples(lab).is_empty() == is_new_ball

    wait(day * 8)
    _ = measure_all(lab.alpha, [(ball, true_value), (ball, true_value)])
    expect standing_of(lab.beta) == "unlinked"
    wait(day * 8)
    compare_second(lab)
    expect marked_samples(lab).has("A") == is_new_ball
  })
}

test "a station that's taken away is marked once the master finds the balls unchanged" {
  with_new_balls(4, lab => {
    last = send_away(lab)
    before = lab.admin.get("/results?sample=B")
    read_both(lab.alpha, 90, 80)
    expect marked_samples(lab) == ["A", "B"]

    kill()
    start([])
    expect marked_samples(lab) == ["A", "B"]
    marked = lab.admin.get("/results?sample=B")
    expect marked.int_at("items.0.shown_by") == last
    for field in ["raw", "corrected", "standing", "taken_at"] {
      expect marked.json_at("items.0.{field}") == before.json_at("items.0.{field}")
    }
  })
}

test "it isn't if the master finds that they had changed" {
  with_new_balls(4, lab => {
    _ = send_away(lab)
    read_both(lab.alpha, 96, 86)
    expect marked_samples(lab) == []
  })
}

test "nor if the master's readings come too late" {
  with_new_balls(4, lab => {
    read_both(lab.gamma, 90, 80)
    _ = add_ball(lab.admin, 5, limit: 2000)
    _ = send_away(lab)
    _ = match each("flood", "tolerance", "master") {
      "flood" => measure_all(lab.alpha, List.filled(1000, (5, Points(70))))
      "tolerance" => lab.admin.patch("/policy", `{"tolerance":3}`)
      else => choose_master(lab.admin, "gamma")
    }

    for station in [lab.alpha, lab.gamma] { read_both(station, 90, 80) }
    expect marked_samples(lab) == []
  })
}

test "nor is a station that has never had a correction" {
  with_new_balls(4, lab => {
    read_both(lab.alpha, 90, 80)
    wait(day * 8)
    read_both(lab.beta, 96, 86)
    take_result(lab.beta, "B")
    wait(day * 8)
    read_both(lab.alpha, 90, 80)
    expect marked_samples(lab) == []
  })
}

test "the marks of a station that's away wait for both balls, unless one is retired" {
  is_retired = each(false, true)
  with_new_balls(4, lab => {
    _ = send_away(lab)
    if is_retired { _ = lab.admin.post("/balls/1/retire", "") }
    _ = measure(lab.alpha, 2, 80)
    expected: List<Text> = if is_retired { ["A", "B"] } else { [] }
    expect marked_samples(lab) == expected
  })
}

test "a station that was last corrected under an earlier tolerance is marked until it's back" {
  with_new_balls(4, lab => {
    agree_then_take_a(lab)
    last = lab.beta.get("/station").int_at("correction.id")
    wait(day * 8)
    _ = lab.admin.patch("/policy", `{"tolerance":3}`)
    for sample in ["B", "B2"] {
      read_both(lab.beta, 96, 86)
      wait(day * 8)
      read_both(lab.alpha, 90, 80)
      wait(day * 8)
      expect report_result(lab.beta, sample, 85).int_at("shown_by") == last
    }

    read_both(lab.beta, 90, 80)
    compare_then_take_c(lab)
    expect marked_samples(Lab { ..lab, admin: logged_in("admin") }) == ["A", "B", "B2"]
  })
}

test "marks that appear while a station is unlinked name the last correction that it had" {
  with_new_balls(4, lab => {
    agree_then_take_a(lab)
    misread_take_b_and_recover(lab, [(3, 91), (4, 101)])
    compare_then_take_c(lab)
    last = lab.beta.get("/station").int_at("correction.id")
    wait(day * 8)
    _ = measure_all(lab.alpha, [(3, 85), (4, 95)])
    expect lab.admin.get("/results?sample=B").int_at("items.0.shown_by") == last
  })
}

test "a station that's linked through another is marked too" {
  with_new_balls(4, lab => {
    agree_then_take_a(lab)
    for station in [lab.beta, lab.gamma] { _ = measure(station, 3, 70) }
    take_result(lab.gamma, "before")
    for station in [lab.beta, lab.gamma] { _ = measure(station, 3, 70) }
    take_result(lab.gamma, "G")
    _ = measure_all(lab.gamma, [(3, 76), (3, 76), (3, 70)])
    compare_then_take_c(lab)
    for _ in 0..3 {
      for station in [lab.beta, lab.gamma] { _ = measure(station, 3, 70) }
    }

    expect standing_of(lab.gamma) == "in_agreement" and marked_samples(lab) == ["G"]
  })
}

test "a flood of later readings doesn't hide the odd ones" {
  with_new_balls(4, lab => {
    _ = add_ball(lab.admin, 5, limit: 9000)
    agree_then_take_a(lab)
    misread_take_b_and_recover(lab, [(1, 96), (2, 86)])
    busy = each(lab.beta, lab.gamma)
    for _ in 0..each(1, 5) {
      expect measure_all(busy, List.filled(1100, (5, Points(70)))).status() == 200
    }

    compare_then_take_c(lab)
    expect marked_samples(lab) == ["A", "B"]
  })
}

// Retires ball 1, and then so many others that the fit no longer uses it.
fn drop_first_ball(lab: Lab) {
  _ = lab.admin.post("/balls/1/retire", "")
  for ball in 5..=36 {
    _ = add_ball(lab.admin, ball)
    expect lab.admin.post("/balls/{ball}/retire", "").status() == 200
  }
}

test "retiring the odd ball along with many others neither hides marks nor takes them away" {
  is_marked_first = each(true, false)
  with_new_balls(4, lab => {
    agree_then_take_a(lab)
    _ = measure_all(lab.beta, [(1, 96), (1, 96), (3, 76), (1, 90)])
    if is_marked_first {
      compare_second(lab)
      expect marked_samples(lab) == ["A"]
    }

    drop_first_ball(lab)
    _ = measure(lab.alpha, 3, 70)
    compare_second(lab)
    expect marked_samples(lab) == ["A"]
  })
}

test "a later tolerance or master neither adds old marks nor takes them away" {
  with_new_balls(4, lab => {
    agree_then_take_a(lab)
    misread_take_b_and_recover(lab, [(1, 91.75), (2, 81.75)])
    compare_then_take_c(lab)
    _ = measure_all(lab.beta, [(1, 96), (1, 96)])
    compare_second(lab)
    expect marked_samples(lab) == ["C"]

    _ = match each("wider", "narrower", "master") {
      "wider" => lab.admin.patch("/policy", `{"tolerance":9}`)
      "narrower" => lab.admin.patch("/policy", `{"tolerance":1.5}`)
      else => choose_master(lab.admin, "beta")
    }

    compare_then_take_c(lab)
    expect marked_samples(lab) == ["C"]
  })
}

// Beta checks itself without the master, and takes B. Then a day passes.
fn check_alone(lab: Lab) {
  read_both(lab.beta, 90, 80)
  take_result(lab.beta, "B")
  wait(day)
}

test "when the master has moved, marks reach back to its last reading before that" {
  with_new_balls(4, lab => {
    agree_then_take_a(lab)
    check_alone(lab)
    compare_then_take_c(lab, alpha: 4)
    expect marked_samples(lab) == ["A", "B", "C"]

    id = lab.admin.get("/results?sample=A").int_at("items.0.shown_by")
    shown = lab.admin.get("/corrections/{id}")
    expect shown.text_at("station") == "beta"
    expect shown.text_at("standing_when_issued") == "out_of_agreement"
  })
}

test "when the station has moved, they reach back only to its last good check" {
  with_new_balls(4, lab => {
    agree_then_take_a(lab)
    check_alone(lab)
    if each(false, true) { _ = measure(lab.alpha, 1, 96) }  // A fluke isn't a move.
    compare_then_take_c(lab, alpha: each(0, 1.5), beta: -4)
    expect marked_samples(lab) == ["B", "C"]
  })
}

test "when both have moved, they reach back to the earlier start" {
  with_new_balls(4, lab => {
    agree_then_take_a(lab)
    check_alone(lab)
    compare_then_take_c(lab, alpha: 4, beta: -4)
    expect marked_samples(lab) == ["A", "B", "C"]
  })
}

test "a fluke isn't a move, even if it's the master's latest reading" {
  with_new_balls(4, lab => {
    agree_then_take_a(lab)
    read_both(lab.beta, 90, 80)
    _ = measure(lab.alpha, 1, 96)
    misread_take_b_and_recover(lab, [(2, 74), (2, 74)])
    compare_then_take_c(lab)
    expect marked_samples(lab) == ["B"]
  })
}

test "a spell reaches further back if the master's move only shows after it has begun" {
  with_new_balls(4, lab => {
    agree_then_take_a(lab)
    check_alone(lab)

    // A new ball can't show which of them moved.
    for _ in 0..3 { _ = [measure(lab.alpha, 3, 74), measure(lab.beta, 3, 70)] }
    expect standing_of(lab.beta) == "out_of_agreement" and marked_samples(lab) == ["B"]
    compare_then_take_c(lab, alpha: 4)
    expect marked_samples(lab) == ["A", "B", "C"]
  })
}

test "a small move of the master marks just the stations that it puts out" {
  with_new_balls(4, lab => {
    read_both(lab.alpha, 90, 80)
    for sample in ["A", "B"] {
      read_both(lab.beta, 88.5, 78.5)
      read_both(lab.gamma, 91, 81)
      take_result(lab.beta, sample)
      take_result(lab.gamma, "gamma's")
      wait(day)
    }

    compare_then_take_c(lab, alpha: 1.5, beta: -1.5)
    read_both(lab.gamma, 91, 81)
    expect marked_samples(lab) == ["A", "B", "C"]
  })
}

test "the master's move reaches back past a fault of the station's own" {
  with_new_balls(4, lab => {
    read_both(lab.gamma, 90, 80)
    agree_then_take_a(lab)
    check_alone(lab)
    read_both(lab.beta, 96, 86)
    if each(false, true) {
      for _ in 0..2 { read_both(lab.gamma, 90, 80) }
      expect standing_of(lab.beta) == "out_of_agreement"
    }

    for _ in 0..2 {
      for station in [lab.beta, lab.gamma] { read_both(station, 90, 80) }
    }

    expect standing_of(lab.beta) == "in_agreement"
    take_result(lab.beta, "repaired")
    read_both(lab.beta, 90, 80)
    expect marked_samples(lab) == ["B"]
    compare_then_take_c(lab, alpha: -4)
    expect marked_samples(lab) == ["A", "B", "repaired", "C"]
  })
}

test "it also reaches a station that's linked through another" {
  with_new_balls(4, lab => {
    for station in [lab.beta, lab.gamma, lab.beta, lab.gamma] { _ = measure(station, 3, 70) }
    take_result(lab.gamma, "before")
    agree_then_take_a(lab)
    take_result(lab.gamma, "G")
    expect measure(lab.gamma, 3, 70).text_at("station.standing") == "in_agreement"
    compare_then_take_c(lab, alpha: 4)
    for station in [lab.beta, lab.gamma] { _ = measure(station, 3, 70) }
    expect marked_samples(lab) == ["A", "G", "C"]
  })
}

test "a station that moved before it was made the master isn't a master that moved" {
  with_new_balls(4, lab => {
    agree_then_take_a(lab)
    read_both(lab.alpha, 90, 80)
    _ = choose_master(lab.admin, "beta")
    compare_then_take_c(lab, beta: 4)
    expect standing_of(lab.alpha) == "out_of_agreement" and marked_samples(lab).is_empty()
  })
}

test "marks reach back to a check from before the master was chosen, even if that has since moved" {
  with_new_balls(4, lab => {
    for _ in 0..2 {
      read_both(lab.alpha, 90, 80)
      read_both(lab.beta, 88.5, 78.5)
      read_both(lab.gamma, 91.5, 81.5)
    }

    // The check may be the very last reading under the former master.
    if each(false, true) { read_both(lab.beta, 88.5, 78.5) }
    wait(day * 8)
    _ = choose_master(lab.admin, "gamma")
    take_result(lab.beta, "A")
    read_both(lab.gamma, 91.5, 81.5)
    take_result(lab.beta, "B")
    wait(day)
    for _ in 0..2 {
      read_both(lab.gamma, 95.5, 85.5)
      read_both(lab.beta, 88.5, 78.5)
    }

    expect marked_samples(lab) == ["A", "B"]
  })
}

test "marks reach back just as far if the station is adjusted to the moved master on the spot" {
  with_new_balls(4, lab => {
    read_both(lab.gamma, 90, 80)
    agree_then_take_a(lab)
    read_both(lab.beta, 90, 80)
    misread_take_b_and_recover(lab, [(1, 96), (2, 86)])
    for station in [lab.gamma, lab.beta, lab.gamma, lab.beta] { read_both(station, 90, 80) }
    expect marked_samples(lab) == ["B"]

    _ = measure_all(lab.alpha, [(1, 86), (1, 86)])
    _ = measure_all(lab.beta, [(1, 90), (1, 90), (1, 86)])
    compare_then_take_c(lab, alpha: -4, beta: -4)
    expect marked_samples(lab) == ["A", "B"]
  })
}

test "a change in several balls isn't blamed on the station that meets them first" {
  with_new_balls(4, lab => {
    for station in [lab.alpha, lab.beta] { _ = measure_all(station, [(3, 70), (4, 60)]) }
    agree_then_take_a(lab)
    changed: List<(Int, Points)> = [(1, 87), (2, 75), (3, 63), (4, 51)]
    _ = measure_all(lab.beta, changed)
    reported = report_result(lab.beta, "B", 85)
    expect reported.text_at("standing") == "doubtful" and marked_samples(lab).is_empty()

    for station in [lab.alpha, lab.beta] { _ = measure_all(station, changed[..each(1, 4)]) }
    expect standing_of(lab.beta) == "in_agreement" and marked_samples(lab).is_empty()
  })
}

test "nor is a change in twenty" {
  with_new_balls(4, lab => {
    for ball in 5..=20 { _ = add_ball(lab.admin, ball) }
    cool = List.filled_by(20, at => (at + 1, Points(80)))
    warm = List.filled_by(20, at => (at + 1, Points(76)))
    for station in [lab.alpha, lab.beta, lab.alpha, lab.beta] { _ = measure_all(station, cool) }
    take_result(lab.beta, "A")
    _ = measure_all(lab.beta, warm)
    take_result(lab.beta, "B")

    for station in [lab.alpha, lab.beta, lab.alpha, lab.beta] { _ = measure_all(station, warm) }
    expect standing_of(lab.beta) == "in_agreement" and marked_samples(lab) == []
  })
}

test "if those balls hadn't changed, the station is marked once it's put right" {
  with_new_balls(4, lab => {
    for station in [lab.alpha, lab.beta] { _ = measure_all(station, [(3, 70), (4, 60)]) }
    agree_then_take_a(lab)
    _ = measure_all(lab.beta, [(1, 87), (2, 75), (3, 63), (4, 51)])
    take_result(lab.beta, "B")
    _ = measure_all(lab.beta, [(1, 90), (2, 80), (3, 70), (4, 60)])
    compare_then_take_c(lab)
    expect standing_of(lab.beta) == "in_agreement" and marked_samples(lab) == ["A", "B"]
  })
}

// Beta's odd reading puts the balls in doubt. Gamma's first is so far off that it's out even so.
fn infer_gamma_out(lab: Lab) {
  agree_then_take_a(lab)
  _ = [measure(lab.beta, 1, 88), measure(lab.gamma, 2, 68)]
  expect report_result(lab.gamma, "G", 85).text_at("standing") == "out_of_agreement"
  expect marked_samples(lab) == ["G"]
}

test "a spell that rests on a ball in doubt is withdrawn once that's shown to have changed" {
  with_new_balls(4, lab => {
    infer_gamma_out(lab)
    for station in [lab.alpha, lab.gamma, lab.alpha, lab.gamma] { read_both(station, 88, 68) }
    expect standing_of(lab.gamma) == "in_agreement" and marked_samples(lab).is_empty()
    expect lab.admin.get("/results?standing=out_of_agreement").text_at("items.0.sample") == "G"
  })
}

test "if that ball hadn't changed, the marks stay as they were when the station is put right" {
  with_new_balls(4, lab => {
    infer_gamma_out(lab)
    marked = lab.admin.get("/results?out_of_agreement=true").body
    for station in [lab.gamma, lab.alpha, lab.gamma, lab.alpha] { read_both(station, 90, 80) }
    expect standing_of(lab.gamma) == "in_agreement"
    expect lab.admin.get("/results?out_of_agreement=true").body == marked
  })
}

// Alpha, beta and gamma agree on balls 1 and 2.
fn compare_three(lab: Lab) {
  for station in [lab.alpha, lab.beta, lab.gamma] { read_both(station, 90, 80) }
}

test "an odd reading of a ball that's in doubt isn't where a spell starts" {
  with_new_balls(4, lab => {
    for _ in 0..3 { compare_three(lab) }
    for firmness in [Points(74), 80, 80, 80] { _ = measure(lab.gamma, 2, firmness) }
    take_result(lab.beta, "unnoticed")
    expect measure(lab.beta, 2, 74).text_at("station.standing") == "in_agreement"
    for _ in 0..2 {
      read_both(lab.alpha, 90, 80)
      read_both(lab.beta, 84, 74)
    }

    expect standing_of(lab.beta) == "out_of_agreement" and marked_samples(lab) == ["unnoticed"]
  })
}

test "two stations that are out alike don't clear each other" {
  is_put_right = each(false, true)
  with_new_balls(4, lab => {
    for _ in 0..3 { compare_three(lab) }
    take_result(lab.beta, "B")
    take_result(lab.gamma, "G")
    for station in [lab.beta, lab.gamma, lab.gamma, lab.beta] { _ = measure(station, 1, 96) }
    expect standing_of(lab.beta) == "in_agreement" and standing_of(lab.gamma) == "in_agreement"

    bias: Points = if is_put_right { 0 } else { 6 }
    for _ in 0..3 {
      read_both(lab.alpha, 90, 80)
      for station in [lab.beta, lab.gamma] { read_both(station, 90 + bias, 80 + bias) }
    }

    expect marked_samples(lab) == ["B", "G"]
  })
}

test "a master that comes back doesn't judge what another did as the master meanwhile" {
  with_new_balls(4, lab => {
    // Beta's reading of a ball that's in doubt leaves it a gap that hasn't ended.
    for _ in 0..3 { compare_three(lab) }
    for firmness in [Points(74), 80, 80, 80] { _ = measure(lab.gamma, 2, firmness) }
    _ = measure(lab.beta, 2, 74)

    // Alpha is out for a while under beta, and is put right.
    _ = choose_master(lab.admin, "beta")
    for _ in 0..2 { compare_then_take_c(lab, alpha: 6) }
    for _ in 0..3 { compare_three(lab) }

    _ = choose_master(lab.admin, "alpha")
    for _ in 0..3 { compare_three(lab) }
    expect marked_samples(lab) == []
  })
}

test "a station that gives a second opinion isn't blamed for another's knock" {
  with_compared_lab(lab => {
    take_result(lab.gamma, "1")
    take_result(lab.beta, "2")
    play(lab, "beta 1=96, beta 1=96, gamma 1=90, alpha 2=90, beta 2=90")
    take_result(lab.gamma, "3")
    expect standing_of(lab.gamma) == "doubtful" and allows_offset(lab.gamma, 0)
    expect marked_samples(lab).all(sample => sample == "2")

    obey(lab)
    expect standing_of(lab.gamma) == "in_agreement" and marked_samples(lab) == ["2"]
  })
}

test "another station's fluke doesn't hide one that was out" {
  with_compared_lab(lab => {
    take_result(lab.beta, "1")
    take_result(lab.gamma, "2")
    play(lab, "beta 3=96, beta 2=96, gamma 1=96, alpha 1=90, alpha 2=90, alpha 3=90")
    play(lab, "gamma 1=90, beta 1=90, alpha 1=90")
    expect marked_samples(lab) == ["1"]
  })
}

test "a wider tolerance and another station's fluke don't wipe out a mark" {
  with_new_balls(2, limit: 2000, lab => {
    _ = lab.admin.patch("/policy", `{"tolerance":0.5}`)
    play(lab, "alpha 1=90, gamma 1=90, beta 1=91.5, beta 1=91.5")
    expect report_result(lab.beta, "B", 85).text_at("standing") == "out_of_agreement"
    play(lab, "gamma 2=93, alpha 2=90")
    _ = lab.admin.patch("/policy", `{"tolerance":2}`)
    obey(lab, beta: 91.5)
    expect standing_of(lab.beta) == "in_agreement" and marked_samples(lab) == ["B"]
  })
}
