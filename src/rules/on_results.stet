// The rules on results, and on how they are corrected.
import server/saved_state { Tx }
import /src/state { State }
import /src/validity

pub fn enforce(before: State, after: State, edit tx: Tx) {
  State { master, policy, stations, readings, corrections, results, .. } = after

  results_are_fixed = results.all_old_rows(before.results, _ => false)
  kept_results_are_fixed = tx.keeps_rule("a result is never altered or removed", results_are_fixed)
  proved require kept_results_are_fixed

  names_its_correction = results.all_changes(before.results, (_, _, later) => {
    taken = later else return true
    corrected = taken.corrected else return taken.standing is :unlinked
    corrections.get(corrected.correction) is some(correction)
      and correction.station == taken.station
      and correction.is_in_force(taken.taken_at)
      and corrected.firmness == taken.raw + correction.offset
  })

  kept_names_its_correction = tx.keeps_rule(
    "a corrected result names its station's correction, which is in force",
    names_its_correction,
  )
  proved require kept_names_its_correction

  is_up_to_date = results.all_changes(before.results, (_, _, later) => {
    taken = later else return true
    if taken.taken_at != tx.now or taken.last_reading != readings.size() { return false }
    id = stations.get(taken.station)?.correction else return taken.corrected is none
    correction = corrections.get(id) else return false
    taken.standing == correction.standing(tx.now)
      and (taken.corrected?.correction == id or taken.standing is :unlinked)
  })

  kept_is_up_to_date =
    tx.keeps_rule("a result gets its station's latest correction and standing", is_up_to_date)
  proved require kept_is_up_to_date

  is_of_today = results.all_changes(before.results, (_, _, later) => {
    corrected = later?.corrected else return true
    corrections.get(corrected.correction) is some(correction)
      and master == correction.master
      and policy == correction.policy
  })

  tx.guard_rule("a result is corrected by today's master and policy", is_of_today)

  if not tx.skips_proof {
    proved require if validity.holds_current_corrections(before) { is_of_today }
  }
}
