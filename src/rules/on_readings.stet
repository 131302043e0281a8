// The rules on readings of reference balls.
import server/saved_state { Tx }
import /src/ball { BallNumber }
import /src/state { State }
import /src/validity

pub fn enforce(before: State, after: State, edit tx: Tx) {
  State { balls, readings, .. } = after

  counts_compressions = readings.totals_match(
    before.readings,
    key: reading => reading.ball,
    amount: _ => 1,
    totals: balls,
    totals_before: before.balls,
    total: ball => ball.compressions,
  )

  // The prover can't follow `totals_match` through a check-in, so this is proved below, as a sum.
  tx.guard_rule("each reading counts as one compression of its ball", counts_compressions)

  readings_are_fixed = readings.all_old_rows(before.readings, _ => false)
  kept_readings_are_fixed =
    tx.keeps_rule("a reading is never altered or removed", readings_are_fixed)
  proved require kept_readings_are_fixed

  if not tx.skips_proof {
    proved require if validity.has_readings_by_id(before) { validity.has_readings_by_id(after) }
    proved require every number: BallNumber {
      validity.uncounted_readings(after, number) == validity.uncounted_readings(before, number)
    }
  }
}
