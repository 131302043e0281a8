// The rules on spells and gaps, which mark results. mark_rules.stet defines their terms.
import server/saved_state { Tx }
import /src/mark_rules
import /src/spells { is_clear, shown_out_by }
import /src/state { State }
import /src/validity

pub fn enforce_spells_and_gaps(before: State, after: State, edit tx: Tx) {
  State { corrections, results, spells, gaps, .. } = after

  spells_stay = spells.all_changes(before.spells, ((name, check), earlier, later) => {
    agrees = mark_rules.standing_of(after, name, tx.now) is :in_agreement
    mark_rules.spell_keeps_marks(check, earlier, later, agrees, results.size())
  })

  kept_spells_stay =
    tx.keeps_rule("a spell keeps its marks, and lasts until its station agrees", spells_stay)
  proved require kept_spells_stay

  opens_spell = corrections.all_changes(before.corrections, (_, _, later) => {
    correction = later else return true
    correction.standing(tx.now) is not :out_of_agreement
      or mark_rules.has_open_spell(
        after,
        correction.station,
        correction.uncertainty < correction.policy.tolerance,
      )
  })

  kept_opens_spell = tx.keeps_rule("a station that's found out has an open spell", opens_spell)
  proved require kept_opens_spell

  gaps_stand = gaps.all_changes(before.gaps, (_, earlier, later) => {
    was = earlier else return true
    not mark_rules.is_settled(was, before.corrections.get(was.correction), after)
      or mark_rules.gap_stands(earlier, later)
      or mark_rules.gap_only_goes_on(was, later, results.size())
  })

  kept_gaps_stand = tx.keeps_rule("a gap that's settled keeps its marks", gaps_stand)
  proved require kept_gaps_stand
}

pub fn enforce_unmarked_master(before: State, after: State, edit tx: Tx) {
  State { master, results, spells, gaps, .. } = after

  spares_master = gaps.all_changes(before.gaps, (key, _, _) => master != key.0)
    and spells.all_changes(before.spells, (key, earlier, later) => {
      master != key.0 or mark_rules.spell_only_ends(earlier, later)
    })

  kept_spares_master = tx.keeps_rule("the master gains no marks", spares_master)
  proved require kept_spares_master

  if not tx.skips_proof {
    // A result that the master takes is unmarked, and stays so while that station is the master.
    spec was_valid =
      validity.marks_end_in_time(before) and validity.master_has_no_open_spell(before)
    proved require if was_valid {
      validity.marks_end_in_time(after) and validity.master_has_no_open_spell(after)
    }

    proved require if was_valid {
      every id: Int {
        if results.row(id) is some(taken) and master == taken.station {
          was_clear = before.results.row(id) is none or is_clear(before, id, taken)
          if was_clear { is_clear(after, id, taken) }
        }
      }
    }
  }
}

pub fn enforce_shown_marks(before: State, after: State, edit tx: Tx) {
  State { corrections, results, spells, gaps, .. } = after

  marks_are_own = spells.all_changes(before.spells, (key, _, later) => {
    spell = later else return true
    corrections.get(spell.shown_by)?.station == key.0
  })
    and gaps.all_changes(before.gaps, (key, _, later) => {
      gap = later else return true
      corrections.get(gap.correction)?.station == key.0
    })

  tx.guard_rule("a mark names a correction of its own station", marks_are_own)

  warns_at_once = results.all_changes(before.results, (id, _, later) => {
    taken = later else return true
    taken.standing is not :out_of_agreement or shown_out_by(after, id, taken) is not none
  })

  // It's proved below that a spell takes the result in, but not that the index finds that spell.
  tx.guard_rule("a result is marked if its station is known to be out", warns_at_once)

  if not tx.skips_proof {
    proved require if validity.marks_name_own_corrections(before) {
      validity.marks_name_own_corrections(after) and marks_are_own
    }

    spec was_valid =
      validity.marks_end_in_time(before) and validity.master_has_no_open_spell(before)
    proved require if was_valid and validity.out_stations_have_spells(before) {
      validity.out_stations_have_spells(after) and every id: Int {
        if before.results.row(id) is none and results.row(id) is some(taken) {
          taken.standing is not :out_of_agreement or not is_clear(after, id, taken)
        }
      }
    }
  }
}
