import server/scenarios { day, wait }
import ./scenes { Lab, measure, report_result, standing_of, with_lab }
import ./reading { Points }

with scenarios

// Beta and the master both measure balls 1 and 2, and beta reads this much too high.
fn check_beta(lab: Lab, bias: Points) {
  for ball in 1..=2 {
    _ = [measure(lab.alpha, ball, 90), measure(lab.beta, ball, 90 + bias)]
  }
}

// The samples that researchers are warned about, oldest first.
fn flagged(lab: Lab) -> List<Text> {
  page = lab.admin.get("/results?out_of_agreement=true")
  List.filled_by(page.int_at("items.size"), i => page.text_at("items.{i}.sample")).reversed()
}

test "a spell runs from the last good check to the next" {
  with_lab(lab => {
    _ = report_result(lab.beta, "before any check", 85)
    check_beta(lab, 0)
    _ = report_result(lab.beta, "between good checks", 85)
    check_beta(lab, 0)
    unnoticed = report_result(lab.beta, "unnoticed", 85)
    expect unnoticed.json_at("out_of_agreement") == "false"
    _ = report_result(lab.alpha, "the master's", 85)

    check_beta(lab, 6)
    expect report_result(lab.beta, "known", 85).text_at("standing") == "out_of_agreement"
    check_beta(lab, 0)
    expect report_result(lab.beta, "repaired", 85).text_at("standing") == "in_agreement"
    check_beta(lab, 0)
    expect flagged(lab) == ["unnoticed", "known"]

    later = lab.admin.get("/results/{unnoticed.int_at("id")}")
    expect later.text_at("standing") == "in_agreement"
    shown = lab.admin.get("/corrections/{later.int_at("shown_by")}")
    expect shown.text_at("standing_when_issued") == "out_of_agreement"

    _ = report_result(lab.beta, "second spell", 85)
    check_beta(lab, -6)
    expect flagged(lab) == ["unnoticed", "known", "second spell"]
    expect lab.admin.get("/results?out_of_agreement=false").int_at("items.size") == 4
  })
}

test "a spell doesn't end just because its correction has lapsed" {
  with_lab(lab => {
    check_beta(lab, 6)
    wait(day * 8)
    expect report_result(lab.beta, "unlinked", 85).text_at("standing") == "unlinked"
    check_beta(lab, 0)
    expect standing_of(lab.beta) == "in_agreement" and flagged(lab) == ["unlinked"]
  })
}

test "a reading of a ball that nobody else has measured isn't a good check" {
  with_lab(lab => {
    check_beta(lab, 0)
    _ = report_result(lab.beta, "unnoticed", 85)
    expect measure(lab.beta, 3, 96).text_at("station.standing") == "in_agreement"
    check_beta(lab, 6)
    expect flagged(lab) == ["unnoticed"]
  })
}

test "nor is a reading of a ball that another station's surprise has put in doubt" {
  with_lab(lab => {
    check_beta(lab, 0)
    _ = measure(lab.gamma, 1, 90)
    _ = report_result(lab.beta, "unnoticed", 85)
    _ = measure(lab.gamma, 1, 99)
    expect measure(lab.beta, 2, 96).text_at("station.standing") == "in_agreement"
    for _ in 0..2 { check_beta(lab, 6) }
    expect flagged(lab) == ["unnoticed"]
  })
}
