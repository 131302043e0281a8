// The stored data, and the rules that every change to it has to pass.
import server/saved_state { Tx }
import server/store
import ./ball { Ball, BallNumber }
import ./chain { Window }
import ./correction { Correction }
import ./fit { Fit }
import ./gaps { Gap, GapIndexes }
import ./mark_rules
import ./policy { Policy }
import ./reading { Reading }
import ./results { Result }
import ./revision { Revision, RevisionIndexes }
import ./revision_rules
import ./roles { Role, is_by_station }
import ./spells { Spell, SpellIndexes, is_clear, shown_out_by }
import ./station { Station }
import ./validity

pub data BallIndexes { is_retired: store.Index<Bool>, retired_at: store.Index<Moment> }

pub BallIndexes is store.Indexes<BallNumber, Ball> {
  fn add_keys(edit self, _number: BallNumber, ball: Ball) {
    @is_retired.add(ball.is_retired())
    if ball.retired_at is some(time) { @retired_at.add(time) }
  }
}

pub data ReadingIndexes {
  station: store.Index<Text>,
  ball: store.Index<Int>,
  ball_and_station: store.Index<(Int, Text)>,
}

pub ReadingIndexes is store.Indexes<Int, Reading> {
  fn add_keys(edit self, _id: Int, reading: Reading) {
    @station.add(reading.station)
    @ball.add(reading.ball)
    @ball_and_station.add((reading.ball, reading.station))
  }
}

pub data CorrectionIndexes { station: store.Index<Text>, as_master: store.Index<Text> }

pub CorrectionIndexes is store.Indexes<Int, Correction> {
  fn add_keys(edit self, _id: Int, correction: Correction) {
    @station.add(correction.station)
    if correction.station == correction.master { @as_master.add(correction.station) }
  }
}

// Readings, corrections, results and revisions are numbered from 1 in the order that they're saved,
// which doesn't depend on the clock.
pub type State {
  pub master: Text? = none,   // none until a manager has chosen one
  pub master_since: Int = 0,  // the id of the lab's latest reading when it replaced another
  pub policy: Policy = Policy {},
  pub tolerance_since: Int = 0,  // the id of the lab's latest reading when that last changed
  pub stations: store.Table<Text, Station> = store.Table(),
  pub balls: store.Table<BallNumber, Ball, store.InMemory, BallIndexes> = store.Table(),
  pub readings: store.Table<Int, Reading, store.InMemory, ReadingIndexes> = store.Table(),
  pub corrections: store.Table<Int, Correction, store.InMemory, CorrectionIndexes> = store.Table(),
  pub results: store.Table<Int, Result> = store.Table(),
  pub spells: store.Table<(Text, Int), Spell, store.InMemory, SpellIndexes> = store.Table(),
  pub gaps: store.Table<(Text, Int), Gap, store.InMemory, GapIndexes> = store.Table(),
  pub revisions: store.Table<Int, Revision, store.InMemory, RevisionIndexes> = store.Table(),

  // The balls that the master is asked to measure, each with a station whose marks wait for that.
  // It's none until they've been worked out, as in data from an older build.
  pub requests: Map<Int, Text>? = none,

  // A fit of the lab's older readings, under the id of the last. It has at most one row.
  pub past_fit: store.Table<Int, Fit> = store.Table(),
}

pub State is store.Tables

pub fn State.balls_in_service(self) -> List<(BallNumber, Ball)> {
  @balls.all_with_key(it => it.is_retired, false).to_list()
}

pub fn State.is_in_service(self, ball: BallNumber) -> Bool {
  @balls.get(ball)?.is_retired() == false
}

// The station's last reading of the ball, of those up to and including this id.
pub fn State.reading_through(self, station: Str, ball: Int, id: Int) -> Reading? {
  claim if validity.has_readings_by_id(self) and result is some(reading) {
    reading.id <= @readings.size()
  }

  of_pair = @readings.all_with_key(it => it.ball_and_station, (ball, station))
  of_pair.through(id).reversed().limit(1).values().first()
}

// The station's first reading of the ball after this id.
pub fn State.reading_after(self, station: Str, ball: Int, id: Int) -> Reading? {
  of_pair = @readings.all_with_key(it => it.ball_and_station, (ball, station))
  of_pair.after(id).limit(1).values().first()
}

pub fn State.last_good_check(self, station: Str) -> Int {
  @stations.get(station)?.last_good_check else panic("a station is never removed")
}

// The id of the last correction that the station was given, even if it no longer has one.
pub fn State.last_correction(self, station: Str) -> Int? {
  claim if result is some(id) { validity.is_correction_of(self, id, station) }

  @corrections.all_with_key(it => it.station, station).reversed().limit(1).keys().first()
}

pub fn State.has_been_master(self, station: Str) -> Bool {
  @corrections.count_by(it => it.as_master, station) > 0
}

// Returns the station's correction and its id, unless it has none that's in force.
pub fn State.correction_for(self, station: Str, now: Moment) -> (Int, Correction)? {
  id = try @stations.get(station)?.correction
  correction = @corrections.get(id) else panic("a correction is never removed")
  if correction.station != station { panic("a station holds only its own corrections") }
  if correction.is_in_force(now) { (id, correction) } else { none }
}

// Whether all but the balls and the revisions is as it was.
fn leaves_the_rest(before: State, after: State) -> Bool {
  State {
    master,
    master_since,
    policy,
    tolerance_since,
    stations,
    balls: _,
    readings,
    corrections,
    results,
    spells,
    gaps,
    revisions: _,
    requests,
    past_fit,
  } = after

  master == before.master
    and master_since == before.master_since
    and policy == before.policy
    and tolerance_since == before.tolerance_since
    and requests == before.requests
    and stations.all_changes(before.stations, (_, _, _) => false)
    and readings.all_changes(before.readings, (_, _, _) => false)
    and corrections.all_changes(before.corrections, (_, _, _) => false)
    and results.all_changes(before.results, (_, _, _) => false)
    and spells.all_changes(before.spells, (_, _, _) => false)
    and gaps.all_changes(before.gaps, (_, _, _) => false)
    and past_fit.all_changes(before.past_fit, (_, _, _) => false)
}

pub const database = saved_state.Database<State>.new()

pub State is saved_state.Stored {
  keeps_members = true

  fn rules(before: State, after: State, edit tx: Tx) {
    State {
      master,
      master_since: _,
      policy,
      tolerance_since: _,
      stations,
      balls,
      readings,
      corrections,
      results,
      spells,
      gaps,
      revisions,
      requests: _,
      past_fit: _,
    } = after

    stations_stay = stations.all_changes(before.stations, (_, _, later) => later is not none)
    kept_stations_stay = tx.keeps_rule("a station stays on record", stations_stay)
    proved require kept_stations_stay

    balls_stay = balls.all_changes(before.balls, (_, _, later) => later is not none)
    kept_balls_stay = tx.keeps_rule("a ball stays on record", balls_stay)
    proved require kept_balls_stay

    limits_stay = balls.all_changes(before.balls, (_, earlier, later) => {
      was = earlier else return true
      later is some(ball) and ball.compression_limit == was.compression_limit
    })

    limit_is_managers = limits_stay or tx.role >= Role.manager.level
    kept_limit_is_managers =
      tx.keeps_rule("only a manager changes a ball's limit", limit_is_managers)
    proved require kept_limit_is_managers

    stays_retired = balls.all_changes(before.balls, (_, earlier, later) => {
      was = earlier else return true
      not was.is_retired()
        or later is some(ball) and ball.is_retired() and ball.compressions == was.compressions
    })

    kept_stays_retired =
      tx.keeps_rule("a retired ball stays retired, and is never compressed again", stays_retired)
    proved require kept_stays_retired

    stops_at_limit = balls.all_changes(before.balls, (_, earlier, later) => {
      ball = later else return true
      ball.compressions <= ball.compression_limit or earlier?.compressions == ball.compressions
    })

    kept_stops_at_limit =
      tx.keeps_rule("no compression takes a ball past its limit", stops_at_limit)
    proved require kept_stops_at_limit

    counts_compressions = readings.totals_match(
      before.readings,
      key: reading => reading.ball,
      amount: _ => 1,
      totals: balls,
      totals_before: before.balls,
      total: ball => ball.compressions,
    )

    // The prover can't follow `totals_match` through a check-in, so this is proved below, as a sum.
    tx.guard_rule("each reading counts as one compression of its ball", counts_compressions)

    readings_are_fixed = readings.all_old_rows(before.readings, _ => false)
    kept_readings_are_fixed =
      tx.keeps_rule("a reading is never altered or removed", readings_are_fixed)
    proved require kept_readings_are_fixed

    corrections_are_fixed = corrections.all_old_rows(before.corrections, _ => false)
    kept_corrections_are_fixed =
      tx.keeps_rule("a correction is never altered or removed", corrections_are_fixed)
    proved require kept_corrections_are_fixed

    window = Window { now: tx.now, length: policy.window_length() }
    is_linked = corrections.all_changes(before.corrections, (_, _, later) => {
      correction = later else return true
      master == correction.master
        and correction.policy == policy
        and correction.chain.connects(correction.master, correction.station)
        and correction.chain.is_recent(window)
    })

    kept_is_linked =
      tx.keeps_rule("a correction needs a chain of recent comparisons to the master", is_linked)
    proved require kept_is_linked

    chains_are_real = corrections.all_new_values(
      before.corrections,
      correction => correction.chain,
      chain => {
        chain.links.all(
          link => readings.get(link.near.id) == link.near and readings.get(link.far.id) == link.far
        )
      },
    )

    tx.guard_rule("a chain is made of stored readings", chains_are_real)

    // A station holds each correction that's issued for it, and can't be given an older one.
    holds_latest = corrections.all_changes(before.corrections, (id, _, later) => {
      correction = later else return true
      stations.get(correction.station)?.correction == id
    })
      and stations.all_changes(before.stations, (name, earlier, later) => {
        id = later?.correction else return true
        earlier?.correction == id
          or not before.corrections.has(id) and corrections.get(id)?.station == name
      })

    kept_holds_latest = tx.keeps_rule("a station holds only its latest correction", holds_latest)
    proved require kept_holds_latest

    has_news = master != before.master
      or master is not none
        and (policy != before.policy or readings.size() != before.readings.size())
    is_renewed = not has_news or stations.all().keys().all(name => {
      id = stations.get(name)?.correction else return true
      not before.corrections.has(id)
    })

    kept_is_renewed =
      tx.keeps_rule("no correction outlasts a new reading, master or policy", is_renewed)
    proved require kept_is_renewed

    master_is_true = if master is some(name) and stations.get(name) is some(station) {
      is_unchanged =
        master == before.master and station.correction == before.stations.get(name)?.correction
      is_unchanged or station.correction is some(id) and corrections.get(id)?.is_neutral() == true
    } else {
      true
    }

    kept_master_is_true =
      tx.keeps_rule("the master's correction is 0, and never lapses", master_is_true)
    proved require kept_master_is_true

    results_are_fixed = results.all_old_rows(before.results, _ => false)
    kept_results_are_fixed =
      tx.keeps_rule("a result is never altered or removed", results_are_fixed)
    proved require kept_results_are_fixed

    names_its_correction = results.all_changes(before.results, (_, _, later) => {
      taken = later else return true
      corrected = taken.corrected else return taken.standing is :unlinked
      corrections.get(corrected.correction) is some(correction)
        and correction.station == taken.station
        and correction.is_in_force(taken.taken_at)
        and corrected.firmness == taken.raw + correction.offset
    })

    kept_names_its_correction = tx.keeps_rule(
      "a corrected result names its station's correction, which is in force",
      names_its_correction,
    )
    proved require kept_names_its_correction

    is_up_to_date = results.all_changes(before.results, (_, _, later) => {
      taken = later else return true
      if taken.taken_at != tx.now or taken.last_reading != readings.size() { return false }
      id = stations.get(taken.station)?.correction else return taken.corrected is none
      correction = corrections.get(id) else return false
      taken.standing == correction.standing(tx.now)
        and (taken.corrected?.correction == id or taken.standing is :unlinked)
    })

    kept_is_up_to_date =
      tx.keeps_rule("a result gets its station's latest correction and standing", is_up_to_date)
    proved require kept_is_up_to_date

    is_of_today = results.all_changes(before.results, (_, _, later) => {
      corrected = later?.corrected else return true
      corrections.get(corrected.correction) is some(correction)
        and master == correction.master
        and policy == correction.policy
    })

    tx.guard_rule("a result is corrected by today's master and policy", is_of_today)

    spells_stay = spells.all_changes(before.spells, ((name, check), earlier, later) => {
      agrees = mark_rules.standing_of(after, name, tx.now) is :in_agreement
      mark_rules.spell_keeps_marks(check, earlier, later, agrees, results.size())
    })

    kept_spells_stay =
      tx.keeps_rule("a spell keeps its marks, and lasts until its station agrees", spells_stay)
    proved require kept_spells_stay

    opens_spell = corrections.all_changes(before.corrections, (_, _, later) => {
      correction = later else return true
      correction.standing(tx.now) is not :out_of_agreement
        or mark_rules.has_open_spell(
          after,
          correction.station,
          correction.uncertainty < correction.policy.tolerance,
        )
    })

    kept_opens_spell = tx.keeps_rule("a station that's found out has an open spell", opens_spell)
    proved require kept_opens_spell

    gaps_stand = gaps.all_changes(before.gaps, (_, earlier, later) => {
      was = earlier else return true
      not mark_rules.is_settled(was, before.corrections.get(was.correction), after)
        or mark_rules.gap_stands(earlier, later)
        or mark_rules.gap_only_goes_on(was, later, results.size())
    })

    kept_gaps_stand = tx.keeps_rule("a gap that's settled keeps its marks", gaps_stand)
    proved require kept_gaps_stand

    spares_master = gaps.all_changes(before.gaps, (key, _, _) => master != key.0)
      and spells.all_changes(before.spells, (key, earlier, later) => {
        master != key.0 or mark_rules.spell_only_ends(earlier, later)
      })

    kept_spares_master = tx.keeps_rule("the master gains no marks", spares_master)
    proved require kept_spares_master

    marks_are_own = spells.all_changes(before.spells, (key, _, later) => {
      spell = later else return true
      corrections.get(spell.shown_by)?.station == key.0
    })
      and gaps.all_changes(before.gaps, (key, _, later) => {
        gap = later else return true
        corrections.get(gap.correction)?.station == key.0
      })

    tx.guard_rule("a mark names a correction of its own station", marks_are_own)

    warns_at_once = results.all_changes(before.results, (id, _, later) => {
      taken = later else return true
      taken.standing is not :out_of_agreement or shown_out_by(after, id, taken) is not none
    })

    // It's proved below that a spell takes the result in, but not that the index finds that spell.
    tx.guard_rule("a result is marked if its station is known to be out", warns_at_once)

    revisions_stay = revisions.all_changes(before.revisions, (_, earlier, later) => {
      revision_rules.is_only_withdrawn(earlier else return true, later)
    })

    kept_revisions_stay =
      tx.keeps_rule("a revision stays as it was, but for one withdrawal", revisions_stay)
    proved require kept_revisions_stay

    rests_on_master = revisions.all_changes(before.revisions, (_, earlier, later) => {
      earlier is not none or revision_rules.rests_on_master(later else return true, after)
    })

    tx.guard_rule("a revision rests on comparisons with the master", rests_on_master)

    is_recent = revisions.all_changes(before.revisions, (_, earlier, later) => {
      earlier is not none or revision_rules.is_recent(later else return true, after)
    })

    // This is proved below, reading by reading.
    tx.guard_rule("a revision's comparisons are recent to its results", is_recent)

    revises_nothing = revisions.all_changes(before.revisions, (_, _, _) => false)
    keeps_counts_and_places = balls.all_changes(before.balls, (_, earlier, later) => {
      later?.compressions == earlier?.compressions and later?.location == earlier?.location
    })

    limits_only =
      limits_stay or keeps_counts_and_places and revises_nothing and leaves_the_rest(before, after)
    kept_limits_only =
      tx.keeps_rule("a new limit changes no count, location or other record", limits_only)
    proved require kept_limits_only

    revises_only = revises_nothing
      or balls.all_changes(before.balls, (_, _, _) => false) and leaves_the_rest(before, after)
    kept_revises_only = tx.keeps_rule("a revision changes nothing else", revises_only)
    proved require kept_revises_only

    is_own_report = readings.all_new_values(
      before.readings,
      it => it.station,
      name => is_by_station(tx, name),
    ) and results.all_new_values(before.results, it => it.station, name => is_by_station(tx, name))
    kept_is_own_report =
      tx.keeps_rule("only a station reports its readings and results", is_own_report)
    proved require kept_is_own_report

    // These proofs need facts about rows that the change doesn't touch.
    if not tx.skips_proof {
      proved require if validity.holds_current_corrections(before) {
        validity.holds_current_corrections(after) and is_of_today
      }

      proved require if validity.has_readings_by_id(before) {
        validity.has_readings_by_id(after) and chains_are_real and rests_on_master
      }

      proved require if validity.marks_name_own_corrections(before) {
        validity.marks_name_own_corrections(after) and marks_are_own
      }

      // A result that the master takes is unmarked, and stays so while that station is the master.
      spec was_valid =
        validity.marks_end_in_time(before) and validity.master_has_no_open_spell(before)
      proved require if was_valid {
        validity.marks_end_in_time(after) and validity.master_has_no_open_spell(after)
      }

      proved require if was_valid {
        every id: Int {
          if results.row(id) is some(taken) and master == taken.station {
            was_clear = before.results.row(id) is none or is_clear(before, id, taken)
            if was_clear { is_clear(after, id, taken) }
          }
        }
      }

      proved require if was_valid and validity.out_stations_have_spells(before) {
        validity.out_stations_have_spells(after) and every id: Int {
          if before.results.row(id) is none and results.row(id) is some(taken) {
            taken.standing is not :out_of_agreement or not is_clear(after, id, taken)
          }
        }
      }

      proved require every id: Int {
        if before.revisions.row(id) is none and revisions.row(id) is some(revision) {
          revision_rules.is_recent_to_each(revision, after)
        }
      }

      // So a revision never comes to cover a result that's taken after it.
      proved require if validity.revises_only_the_past(before) {
        validity.revises_only_the_past(after) and every id: Int {
          before.results.row(id) is not none
            or results.row(id) is none
            or id > before.results.size()
        }
      }

      proved require every number: BallNumber {
        validity.uncounted_readings(after, number) == validity.uncounted_readings(before, number)
      }
    }
  }
}
