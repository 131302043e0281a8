// The rules on revisions. revision_rules.stet defines their terms.
import server/saved_state { Tx }
import /src/revision_rules
import /src/state { State }
import /src/validity
import ./unchanged { leaves_the_rest }

pub fn enforce(before: State, after: State, edit tx: Tx) {
  State { balls, results, revisions, .. } = after

  revisions_stay = revisions.all_changes(before.revisions, (_, earlier, later) => {
    revision_rules.is_only_withdrawn(earlier else return true, later)
  })

  kept_revisions_stay =
    tx.keeps_rule("a revision stays as it was, but for one withdrawal", revisions_stay)
  proved require kept_revisions_stay

  rests_on_master = revisions.all_changes(before.revisions, (_, earlier, later) => {
    earlier is not none or revision_rules.rests_on_master(later else return true, after)
  })

  tx.guard_rule("a revision rests on comparisons with the master", rests_on_master)

  is_recent = revisions.all_changes(before.revisions, (_, earlier, later) => {
    earlier is not none or revision_rules.is_recent(later else return true, after)
  })

  // This is proved below, reading by reading.
  tx.guard_rule("a revision's comparisons are recent to its results", is_recent)

  revises_nothing = revisions.all_changes(before.revisions, (_, _, _) => false)
  revises_only = revises_nothing
    or balls.all_changes(before.balls, (_, _, _) => false) and leaves_the_rest(before, after)
  kept_revises_only = tx.keeps_rule("a revision changes nothing else", revises_only)
  proved require kept_revises_only

  if not tx.skips_proof {
    proved require if validity.has_readings_by_id(before) { rests_on_master }
    proved require every id: Int {
      if before.revisions.row(id) is none and revisions.row(id) is some(revision) {
        revision_rules.is_recent_to_each(revision, after)
      }
    }

    // So a revision never comes to cover a result that's taken after it.
    proved require if validity.revises_only_the_past(before) {
      validity.revises_only_the_past(after) and every id: Int {
        before.results.row(id) is not none or results.row(id) is none or id > before.results.size()
      }
    }
  }
}
