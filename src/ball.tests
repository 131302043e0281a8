const now = Moment.epoch()

fn assigned(compression_limit: CompressionLimit) -> Ball {
  stops: List<Text> = ["beta", "alpha"]
  assignment = Assignment { station: "beta", need: :unlinked, stops, lapses_at: now + 1h }
  Ball { compression_limit, assignment }
}

test "a station that measures a ball is crossed off its assignment" {
  expect assigned(9).compressed("beta", now)?.assignment?.stops == some(["alpha"])
  expect assigned(9).compressed("alpha", now)?.assignment?.stops == some(["beta"])
  expect assigned(9).compressed("gamma", now)?.assignment == assigned(9).assignment
  expect assigned(9).compressed("beta", now)?.compressed("alpha", now)?.assignment is none
}

test "an assignment ends when it lapses, or the ball can't see it through" {
  expect assigned(9).open_assignment(now + 59m) is not none
  expect assigned(9).open_assignment(now + 1h) is none
  expect assigned(2).compressed("gamma", now)?.assignment is none
  expect assigned(9).retired(now).assignment is none
}

test "a new limit retires a ball that has reached it, and brings none back" {
  used = Ball { compression_limit: 9, compressions: 3, location: "beta" }
  expect used.with_limit(4, now) == Ball { ..used, compression_limit: 4 }

  reached: CompressionLimit = each(1, 3)
  retired = used.with_limit(reached, now)
  expect retired == Ball { ..used, compression_limit: reached, retired_at: now }

  next: CompressionLimit = each(2, 200)
  expect retired.with_limit(next, now + 1h) == Ball { ..retired, compression_limit: next }
}

test "an assignment outlasts a new limit that has room for it" {
  expect assigned(9).with_limit(2, now) == assigned(2)
  expect assigned(9).with_limit(1, now) == Ball { compression_limit: 1 }
}
