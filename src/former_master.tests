import server/scenarios
import ./scenes {
  choose_master, marked_samples, play, proposal, take_result, with_compared_lab, with_new_balls,
}

with scenarios

test "a former master's marks reach back to its last reading before it moved" {
  with_compared_lab(lab => {
    take_result(lab.alpha, "1")
    play(lab, "alpha 1=90, alpha 2=90")
    take_result(lab.alpha, "2")
    play(lab, "alpha 1=84, alpha 2=84, beta 1=90, beta 2=90, gamma 1=90, gamma 2=90")
    take_result(lab.alpha, "3")
    expect marked_samples(lab) == []

    _ = choose_master(lab.admin, "beta")
    play(lab, "alpha 1=84, alpha 2=84, beta 1=90, beta 2=90")
    expect marked_samples(lab) == ["2", "3"]

    readings: List<Int> = [9, 10]
    revised = lab.admin.post("/revisions", proposal(2, 3).put("readings", readings).finish())
    expect revised.status() == 201 and revised.json_at("offset") == "6.00"
  })
}

test "if its readings show no move, they start at its last check" {
  with_new_balls(2, limit: 2000, lab => {
    play(lab, "alpha 1=90, beta 1=96")
    take_result(lab.alpha, "1")

    // a fluke
    if each(false, true) { play(lab, each("alpha 1=96", "alpha 1=84") + ", alpha 1=90") }
    play(lab, "alpha 1=90, alpha 2=90, beta 1=96, beta 2=96")
    take_result(lab.alpha, "2")
    _ = choose_master(lab.admin, "beta")
    expect marked_samples(lab) == ["2"]
  })
}
