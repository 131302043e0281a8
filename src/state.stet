// The stored data, and the rules that every change to it has to pass.
import server/saved_state { Tx }
import server/store
import ./ball { Ball, BallNumber }
import ./station { Station }

pub type State {
  pub master: Text? = none,  // none until a manager has chosen one
  pub stations: store.Table<Text, Station> = store.Table(),
  pub balls: store.Table<BallNumber, Ball> = store.Table(),
}

pub State is store.Tables

pub const database = saved_state.Database<State>.new()

pub State is saved_state.Stored {
  keeps_members = true

  fn rules(before: State, after: State, edit tx: Tx) {
    State { master: _, stations, balls } = after

    keeps_stations = stations.all_changes(before.stations, (_, _, later) => later is not none)
    tx.guard_rule("a station stays on record", keeps_stations)

    keeps_limit = balls.all_changes(before.balls, (_, earlier, later) => {
      was = earlier else return true
      later is some(ball) and ball.compression_limit == was.compression_limit
    })

    tx.guard_rule("a ball stays on record, with the limit that it was given", keeps_limit)
  }
}
