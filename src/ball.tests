const now = Moment.epoch()

fn assigned(compression_limit: CompressionLimit) -> Ball {
  stops: List<Text> = ["beta", "alpha"]
  assignment = Assignment { station: "beta", need: :unlinked, stops, lapses_at: now + 1h }
  Ball { compression_limit, assignment }
}

test "a station that measures a ball is crossed off its assignment" {
  expect assigned(9).compressed("beta", now)?.assignment?.stops == some(["alpha"])
  expect assigned(9).compressed("alpha", now)?.assignment?.stops == some(["beta"])
  expect assigned(9).compressed("gamma", now)?.assignment == assigned(9).assignment
  expect assigned(9).compressed("beta", now)?.compressed("alpha", now)?.assignment is none
}

test "an assignment ends when it lapses, or the ball can't see it through" {
  expect assigned(9).open_assignment(now + 59m) is not none
  expect assigned(9).open_assignment(now + 1h) is none
  expect assigned(2).compressed("gamma", now)?.assignment is none
  expect assigned(9).retired(now).assignment is none
}
