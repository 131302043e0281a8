// The rules on balls and their limits.
import server/saved_state { Tx }
import /src/roles { Role }
import /src/state { State }
import ./unchanged { leaves_the_rest }

pub fn enforce_wear(before: State, after: State, edit tx: Tx) {
  State { balls, .. } = after

  balls_stay = balls.all_changes(before.balls, (_, _, later) => later is not none)
  kept_balls_stay = tx.keeps_rule("a ball stays on record", balls_stay)
  proved require kept_balls_stay

  stays_retired = balls.all_changes(before.balls, (_, earlier, later) => {
    was = earlier else return true
    not was.is_retired()
      or later is some(ball) and ball.is_retired() and ball.compressions == was.compressions
  })

  kept_stays_retired =
    tx.keeps_rule("a retired ball stays retired, and is never compressed again", stays_retired)
  proved require kept_stays_retired

  stops_at_limit = balls.all_changes(before.balls, (_, earlier, later) => {
    ball = later else return true
    ball.compressions <= ball.compression_limit or earlier?.compressions == ball.compressions
  })

  kept_stops_at_limit = tx.keeps_rule("no compression takes a ball past its limit", stops_at_limit)
  proved require kept_stops_at_limit
}

pub fn enforce_new_limits(before: State, after: State, edit tx: Tx) {
  State { balls, revisions, .. } = after

  limits_stay = balls.all_changes(before.balls, (_, earlier, later) => {
    was = earlier else return true
    later is some(ball) and ball.compression_limit == was.compression_limit
  })

  limit_is_managers = limits_stay or tx.role >= Role.manager.level
  kept_limit_is_managers = tx.keeps_rule("only a manager changes a ball's limit", limit_is_managers)
  proved require kept_limit_is_managers

  revises_nothing = revisions.all_changes(before.revisions, (_, _, _) => false)
  keeps_counts_and_places = balls.all_changes(before.balls, (_, earlier, later) => {
    later?.compressions == earlier?.compressions and later?.location == earlier?.location
  })

  limits_only =
    limits_stay or keeps_counts_and_places and revises_nothing and leaves_the_rest(before, after)
  kept_limits_only =
    tx.keeps_rule("a new limit changes no count, location or other record", limits_only)
  proved require kept_limits_only
}
