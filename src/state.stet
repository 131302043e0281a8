// The stored data, and the rules that every change to it has to pass.
import server/saved_state { Tx }
import server/store
import ./ball { Ball, BallNumber }

pub type State { pub balls: store.Table<BallNumber, Ball> = store.Table() }
pub State is store.Tables

pub const database = saved_state.Database<State>.new()

pub State is saved_state.Stored {
  keeps_members = true

  fn rules(before: State, after: State, edit tx: Tx) {
    State { balls } = after

    keeps_limit = balls.all_changes(before.balls, (_, earlier, later) => {
      was = earlier else return true
      later is some(ball) and ball.compression_limit == was.compression_limit
    })

    tx.guard_rule("a ball stays on record, with the limit that it was given", keeps_limit)
  }
}
