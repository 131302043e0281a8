import server/scenarios { kill, start }
import ./bench { Bench }
import ./policy { Policy }
import ./reading { Points }
import ./recalibration { recalibrate }
import ./scenes {
  Lab, add_station, allows_offset, choose_master, marked_samples, measure, measure_all, obey, play,
  report_result, standing_of, take_result, with_new_balls,
}
import ./survey { take_survey }
import ./trials { AnyBall, Few, Look, Name, Shift, Trial }

// Alpha and beta take turns to read ball 1, for this many hundred readings in all.
fn take_turns(lab: Lab, hundreds: Int, alpha: Points = 90) {
  for _ in 0..hundreds {
    expect measure_all(lab.alpha, List.filled(50, (1, alpha))).status() == 200
    expect measure_all(lab.beta, List.filled(50, (1, Points(90)))).status() == 200
  }
}

// Gamma's only ball is damaged, which the master confirms.
fn damage_second(lab: Lab) {
  play(lab, "alpha 1=90, alpha 2=90, beta 1=90, gamma 2=90")
  take_result(lab.gamma, "1")
  play(lab, "alpha 2=70, alpha 2=70, beta 2=70")
  expect lab.admin.post("/balls/2/retire", "").status() == 200
}

test "a sound station isn't blamed for a damaged ball once the readings are old" with scenarios {
  with_new_balls(2, limit: 2000, lab => {
    damage_second(lab)
    take_turns(lab, each(10, 16))
    take_result(lab.gamma, "2")
    expect standing_of(lab.gamma) == "doubtful" and allows_offset(lab.gamma, 0)
    expect lab.gamma.get("/station").text_at("need") == "doubtful" and marked_samples(lab) == []

    obey(lab)
    expect standing_of(lab.gamma) == "in_agreement" and marked_samples(lab) == []
  })
}

test "nor is its offset spoiled, if that had been settled" with scenarios {
  with_new_balls(2, limit: 2000, lab => {
    damage_second(lab)
    obey(lab)
    take_turns(lab, each(10, 16))
    expect report_result(lab.gamma, "2", 85).json_at("corrected.firmness") == "85.00"
    expect standing_of(lab.gamma) == "in_agreement" and marked_samples(lab) == []
  })
}

test "nor is a station cleared that the master's move put out, even after a crash" with scenarios {
  with_new_balls(2, limit: 2000, lab => {
    play(lab, "alpha 1=90, alpha 2=90, beta 1=90, gamma 2=90")
    take_turns(lab, each(10, 16), alpha: 84)
    kill()
    start([])
    play(lab, "alpha 1=84, beta 1=90")
    expect standing_of(lab.gamma) == "doubtful" and allows_offset(lab.gamma, -6)
    expect lab.gamma.get("/station").text_at("need") == "doubtful"

    take_result(lab.gamma, "1")
    obey(lab, alpha: 84)
    expect marked_samples(lab) == ["1"]
  })
}

test "a new station, master or policy goes on from the old readings" with scenarios {
  with_new_balls(2, limit: 2000, lab => {
    play(lab, "alpha 1=84, alpha 2=84, beta 1=90, gamma 2=91")
    take_turns(lab, 16, alpha: 84)
    delta = add_station(lab.admin, "delta")
    expect measure(delta, 1, 83).json_at("station.correction.offset") == "1.00"

    expect choose_master(lab.admin, "beta").status() == 200
    expect lab.admin.patch("/policy", `{"tolerance":3}`).status() == 200
    expect standing_of(lab.gamma) == "in_agreement"
    expect lab.gamma.get("/station").json_at("correction.offset") == "-1.00"
  })
}

// Gamma's ball is damaged, and then the master makes this many readings. None has been fitted.
fn unfitted_lab(count: Int, now: Moment) -> State {
  var bench = Bench { ..Bench(), now }
  bench.pass_round(2, ["alpha", "gamma"])
  bench.ball(2).firmness -= 20.0
  bench.pass_round(2, ["alpha", "alpha"])
  bench.pass_round(1, ["alpha", "gamma"])
  for _ in 0..count { _ = bench.measure("alpha", 1) }
  bench.to_state()
}

test "in data from an older build, the saved fit catches up a batch at a time" {
  now = Moment.epoch()
  var state = unfitted_lab(14_994, now)
  for end in [10_000, 14_000, 14_000] {
    found = recalibrate(edit state, now) else panic("there's a master")
    expect state.past_fit.all().keys() == [end] and found.fit.offset("gamma").mean.abs() < 0.01
  }
}

test "stations go on drifting after a clock that was ahead is put right" {
  now = Moment.epoch()
  var state = unfitted_lab(2000, now + 24h * 30)
  _ = recalibrate(edit state, now + 24h * 30)
  id = state.readings.size() + 1
  reading = Reading { id, station: "alpha", ball: 3, compression: 1, firmness: 90, taken_at: now }
  state.readings.insert(id, reading)
  variances = [now, now + 24h * 6].map(time => {
    take_survey(state, time)?.fit.offset("gamma").variance else panic("there's a master")
  })

  // Both gamma and the master drift by 0.1 a day.
  expect (variances[1] - variances[0] - 6.0 * 0.02).abs() < 0.001
}

type Event =
  | look(Look)
  | knock(Name, Shift)
  | fluke(Look, Shift)
  | damage(AnyBall, Shift)
  | new_ball

// After the `events`, two stations take turns at one ball each, for a few hundred readings or more.
data Era { events: [Event; 8], busy: [Look; 2], turns: Few }

fn Trial.live_through(edit self, era: Era) {
  for event in era.events {
    match event {
      :look(look) => @check_in(look.station.name, [look.ball])
      :knock(station, shift) => @bench.knock(station.name, shift.points())
      :fluke(look, shift) => @check_in(look.station.name, [look.ball], off_by: shift.points())
      :damage(ball, shift) => @bench.ball(ball).firmness += shift.points()
      :new_ball => @settle(@add_balls(1))
    }
  }

  for _ in 0..=era.turns {
    for look in era.busy {
      @check_in(look.station.name, List.filled(170, Int(look.ball)))
    }
  }
}

test "however old the readings grow, each offset is what a fit of them all would give" (
  eras: [Era; 3],
  seed: u64,
) {
  var trial = Trial(seed)
  for ball in trial.add_balls(4, limit: 10_000) { trial.bench.ball(ball).wear_rate = 0.001 }
  for station in Name.all { trial.bench.knock(station.name, 300.0) }  // so that none reads below 0
  trial.settle([1, 2])
  for era in eras {
    trial.live_through(era)
    Bench { biases, balls, readings, now, .. } = trial.bench
    whole = Fit("alpha", biases.keys(), balls.keys(), readings, Policy {}, now)
    surveyed = take_survey(trial.state, now) else panic("there's a master")
    for station in biases.keys() {
      (found, wanted) = (surveyed.fit.offset(station), whole.offset(station))
      expect (found.mean - wanted.mean).abs() < 0.001
      expect (found.uncertainty() - wanted.uncertainty()).abs() < 0.001
    }
  }
}
