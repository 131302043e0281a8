// The stored data, and the rules that every change to it has to pass.
import server/saved_state { Tx }
import server/store
import ./ball { Ball, BallNumber }
import ./correction { Correction }
import ./fit { Fit }
import ./gaps { Gap, GapIndexes }
import ./policy { Policy }
import ./reading { Reading }
import ./results { Result }
import ./revision { Revision, RevisionIndexes }
import ./roles { is_by_station }
import ./rules/on_balls
import ./rules/on_corrections
import ./rules/on_marks
import ./rules/on_readings
import ./rules/on_results
import ./rules/on_revisions
import ./spells { Spell, SpellIndexes }
import ./station { Station }
import ./validity

pub data BallIndexes { is_retired: store.Index<Bool>, retired_at: store.Index<Moment> }

pub BallIndexes is store.Indexes<BallNumber, Ball> {
  fn add_keys(edit self, _number: BallNumber, ball: Ball) {
    @is_retired.add(ball.is_retired())
    if ball.retired_at is some(time) { @retired_at.add(time) }
  }
}

pub data ReadingIndexes {
  station: store.Index<Text>,
  ball: store.Index<Int>,
  ball_and_station: store.Index<(Int, Text)>,
}

pub ReadingIndexes is store.Indexes<Int, Reading> {
  fn add_keys(edit self, _id: Int, reading: Reading) {
    @station.add(reading.station)
    @ball.add(reading.ball)
    @ball_and_station.add((reading.ball, reading.station))
  }
}

pub data CorrectionIndexes { station: store.Index<Text>, as_master: store.Index<Text> }

pub CorrectionIndexes is store.Indexes<Int, Correction> {
  fn add_keys(edit self, _id: Int, correction: Correction) {
    @station.add(correction.station)
    if correction.station == correction.master { @as_master.add(correction.station) }
  }
}

// Readings, corrections, results and revisions are numbered from 1 in the order that they're saved,
// which doesn't depend on the clock.
pub type State {
  pub master: Text? = none,   // none until a manager has chosen one
  pub master_since: Int = 0,  // the id of the lab's latest reading when it replaced another
  pub policy: Policy = Policy {},
  pub tolerance_since: Int = 0,  // the id of the lab's latest reading when that last changed
  pub stations: store.Table<Text, Station> = store.Table(),
  pub balls: store.Table<BallNumber, Ball, store.InMemory, BallIndexes> = store.Table(),
  pub readings: store.Table<Int, Reading, store.InMemory, ReadingIndexes> = store.Table(),
  pub corrections: store.Table<Int, Correction, store.InMemory, CorrectionIndexes> = store.Table(),
  pub results: store.Table<Int, Result> = store.Table(),
  pub spells: store.Table<(Text, Int), Spell, store.InMemory, SpellIndexes> = store.Table(),
  pub gaps: store.Table<(Text, Int), Gap, store.InMemory, GapIndexes> = store.Table(),
  pub revisions: store.Table<Int, Revision, store.InMemory, RevisionIndexes> = store.Table(),

  // The balls that the master is asked to measure, each with a station whose marks wait for that.
  // It's none until they've been worked out, as in data from an older build.
  pub requests: Map<Int, Text>? = none,

  // A fit of the lab's older readings, under the id of the last. It has at most one row.
  pub past_fit: store.Table<Int, Fit> = store.Table(),
}

pub State is store.Tables

pub fn State.balls_in_service(self) -> List<(BallNumber, Ball)> {
  @balls.all_with_key(it => it.is_retired, false).to_list()
}

pub fn State.is_in_service(self, ball: BallNumber) -> Bool {
  @balls.get(ball)?.is_retired() == false
}

// The station's last reading of the ball, of those up to and including this id.
pub fn State.reading_through(self, station: Str, ball: Int, id: Int) -> Reading? {
  claim if validity.has_readings_by_id(self) and result is some(reading) {
    reading.id <= @readings.size()
  }

  of_pair = @readings.all_with_key(it => it.ball_and_station, (ball, station))
  of_pair.through(id).reversed().limit(1).values().first()
}

// The station's first reading of the ball after this id.
pub fn State.reading_after(self, station: Str, ball: Int, id: Int) -> Reading? {
  of_pair = @readings.all_with_key(it => it.ball_and_station, (ball, station))
  of_pair.after(id).limit(1).values().first()
}

// The id of the station's last reading before this one, or 0.
pub fn State.id_before(self, station: Str, id: Int) -> Int {
  claim result == 0 or result < id

  own = @readings.all_with_key(it => it.station, station)
  own.before(id).reversed().limit(1).keys().first() else 0
}

pub fn State.last_good_check(self, station: Str) -> Int {
  @stations.get(station)?.last_good_check else panic("a station is never removed")
}

// The id of the last correction that the station was given, even if it no longer has one.
pub fn State.last_correction(self, station: Str) -> Int? {
  claim if result is some(id) { validity.is_correction_of(self, id, station) }

  @corrections.all_with_key(it => it.station, station).reversed().limit(1).keys().first()
}

pub fn State.has_been_master(self, station: Str) -> Bool {
  @corrections.count_by(it => it.as_master, station) > 0
}

// Returns the station's correction and its id, unless it has none that's in force.
pub fn State.correction_for(self, station: Str, now: Moment) -> (Int, Correction)? {
  id = try @stations.get(station)?.correction
  correction = @corrections.get(id) else panic("a correction is never removed")
  if correction.station != station { panic("a station holds only its own corrections") }
  if correction.is_in_force(now) { (id, correction) } else { none }
}

pub const database = saved_state.Database<State>.new()

pub State is saved_state.Stored {
  keeps_members = true

  // The rules on stations are here, and each other subject has a file in src/rules/. Keep at least
  // one `proved require` here, or those of the helpers won't be passed on for the routes to prove.
  //
  // A proof that needs facts about rows that the change doesn't touch is at the end of its helper,
  // under `if not tx.skips_proof`.
  fn rules(before: State, after: State, edit tx: Tx) {
    State { stations, readings, results, .. } = after

    stations_stay = stations.all_changes(before.stations, (_, _, later) => later is not none)
    kept_stations_stay = tx.keeps_rule("a station stays on record", stations_stay)
    proved require kept_stations_stay

    on_balls.enforce_wear(before, after, edit tx)
    on_balls.enforce_new_limits(before, after, edit tx)
    on_readings.enforce(before, after, edit tx)
    on_corrections.enforce_issued(before, after, edit tx)
    on_corrections.enforce_held(before, after, edit tx)
    on_results.enforce(before, after, edit tx)
    on_marks.enforce_spells_and_gaps(before, after, edit tx)
    on_marks.enforce_unmarked_master(before, after, edit tx)
    on_marks.enforce_shown_marks(before, after, edit tx)
    on_revisions.enforce(before, after, edit tx)

    is_own_report = readings.all_new_values(
      before.readings,
      it => it.station,
      name => is_by_station(tx, name),
    ) and results.all_new_values(before.results, it => it.station, name => is_by_station(tx, name))
    kept_is_own_report =
      tx.keeps_rule("only a station reports its readings and results", is_own_report)
    proved require kept_is_own_report
  }
}
