import server/scenarios { kill, start }
import ./reading { Points }
import ./scenes { Lab, allows_offset, flagged, measure_all, obey, play, report_result, standing_of }
import ./scenes { take_result, with_two_balls }

with scenarios

// Alpha and beta take turns to read ball 1, for this many hundred readings in all.
fn take_turns(lab: Lab, hundreds: Int, alpha: Points = 90) {
  for _ in 0..hundreds {
    expect measure_all(lab.alpha, List.filled(50, (1, alpha))).status() == 200
    expect measure_all(lab.beta, List.filled(50, (1, Points(90)))).status() == 200
  }
}

// Gamma's only ball is damaged, which the master confirms.
fn damage_second(lab: Lab) {
  play(lab, "alpha 1=90, alpha 2=90, beta 1=90, gamma 2=90")
  take_result(lab.gamma, "1")
  play(lab, "alpha 2=70, alpha 2=70, beta 2=70")
  expect lab.admin.post("/balls/2/retire", "").status() == 200
}

test "a sound station isn't blamed for a damaged ball once the readings are old" {
  with_two_balls(lab => {
    damage_second(lab)
    take_turns(lab, each(10, 16))
    take_result(lab.gamma, "2")
    expect standing_of(lab.gamma) == "doubtful" and allows_offset(lab.gamma, 0)
    expect lab.gamma.get("/station").text_at("need") == "doubtful" and flagged(lab) == []

    obey(lab)
    expect standing_of(lab.gamma) == "in_agreement" and flagged(lab) == []
  })
}

test "nor is its offset spoiled, if that had been settled" {
  with_two_balls(lab => {
    damage_second(lab)
    obey(lab)
    take_turns(lab, each(10, 16))
    expect report_result(lab.gamma, "2", 85).json_at("corrected.firmness") == "85.00"
    expect standing_of(lab.gamma) == "in_agreement" and flagged(lab) == []
  })
}

test "nor is a station cleared that the master's move put out, even after a crash" {
  with_two_balls(lab => {
    play(lab, "alpha 1=90, alpha 2=90, beta 1=90, gamma 2=90")
    take_turns(lab, each(10, 16), alpha: 84)
    kill()
    start([])
    play(lab, "alpha 1=84, beta 1=90")
    expect standing_of(lab.gamma) == "doubtful" and allows_offset(lab.gamma, -6)
    expect lab.gamma.get("/station").text_at("need") == "doubtful"

    take_result(lab.gamma, "1")
    obey(lab, alpha: 84)
    expect flagged(lab) == ["1"]
  })
}
