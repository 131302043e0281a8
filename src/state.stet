// The stored data, and the rules that every change to it has to pass.
import server/saved_state { Tx }
import server/store
import ./ball { Ball, BallNumber }
import ./reading { Reading }
import ./station { Station }

pub data BallIndexes { is_retired: store.Index<Bool> }

pub BallIndexes is store.Indexes<BallNumber, Ball> {
  fn add_keys(edit self, _number: BallNumber, ball: Ball) { @is_retired.add(ball.is_retired()) }
}

// Readings are numbered from 1 in the order that they arrive, which doesn't depend on the clock.
pub type State {
  pub master: Text? = none,  // none until a manager has chosen one
  pub stations: store.Table<Text, Station> = store.Table(),
  pub balls: store.Table<BallNumber, Ball, store.InMemory, BallIndexes> = store.Table(),
  pub readings: store.Table<Int, Reading> = store.Table(),
}

pub State is store.Tables

pub fn State.balls_in_service(self) -> List<(BallNumber, Ball)> {
  @balls.all_with_key(it => it.is_retired, false).to_list()
}

pub const database = saved_state.Database<State>.new()

pub State is saved_state.Stored {
  keeps_members = true

  fn rules(before: State, after: State, edit tx: Tx) {
    State { master: _, stations, balls, readings } = after

    keeps_stations = stations.all_changes(before.stations, (_, _, later) => later is not none)
    tx.guard_rule("a station stays on record", keeps_stations)

    keeps_limit = balls.all_changes(before.balls, (_, earlier, later) => {
      was = earlier else return true
      later is some(ball) and ball.compression_limit == was.compression_limit
    })

    tx.guard_rule("a ball stays on record, with the limit that it was given", keeps_limit)

    stays_retired = balls.all_changes(before.balls, (_, earlier, later) => {
      was = earlier else return true
      not was.is_retired()
        or later is some(ball) and ball.is_retired() and ball.compressions == was.compressions
    })

    tx.guard_rule("a retired ball stays retired, and is never compressed again", stays_retired)

    counts_compressions = readings.totals_match(
      before.readings,
      key: reading => reading.ball,
      amount: _ => 1,
      totals: balls,
      totals_before: before.balls,
      total: ball => ball.compressions,
    )

    tx.guard_rule("each reading counts as one compression of its ball", counts_compressions)

    readings_are_fixed = readings.all_old_rows(before.readings, _ => false)
    tx.guard_rule("a reading is never altered or removed", readings_are_fixed)
  }
}
