// The routes for corrections, and for the policy that they're fitted and judged by.
import error
import json { Json }
import server/http { Request, Response, SignedIn }
import server/verbs { Verbs }
import /src/correction { Correction, Standing }
import /src/chain { Comparison }
import /src/policy { Amount, Hours, Policy }
import /src/reading { Points }
import /src/recalibration
import /src/roles { Manager }
import /src/state { database }

pub fn add_routes(edit router: http.Router<Text>) {
  router.read("GET /corrections/:id", show)
  router.read("GET /policy", show_policy)
  router.write("PATCH /policy", change_policy)
}

pub data CorrectionView {
  id: Int,
  station: Text,
  master: Text,
  offset: Points,
  uncertainty: Points,
  tolerance: Points,
  standing_when_issued: Standing,
  issued_at: Moment,
  lapses_at: Moment?,
  chain: List<Comparison>,
}

pub CorrectionView is Json { writes_null = true }

pub fn view(id: Int, correction: Correction) -> CorrectionView {
  CorrectionView {
    id,
    station: correction.station,
    master: correction.master,
    offset: correction.offset,
    uncertainty: correction.uncertainty,
    tolerance: correction.policy.tolerance,
    standing_when_issued: correction.standing(correction.issued_at),
    issued_at: correction.issued_at,
    lapses_at: correction.lapses_at(),
    chain: correction.chain.links,
  }
}

fn show(_: SignedIn<Text>, id: Int) -> CorrectionView {
  view(id, error.found(database.state().corrections.get(id)))
}

fn show_policy(_: SignedIn<Text>) -> Policy { database.state().policy }

// What's left out stays as it is.
data PolicyChange {
  tolerance: Amount?,
  recent_hours: Hours?,
  repeatability: Amount?,
  daily_drift: Amount?,
  typical_wear: Amount?,
}

PolicyChange is Json { null_is_none = false }

fn change_policy(caller: Manager, request: Request, change: PolicyChange) -> Response {
  database.write(request, caller, (state, tx) => {
    policy = Policy {
      tolerance: change.tolerance else state.policy.tolerance,
      recent_hours: change.recent_hours else state.policy.recent_hours,
      repeatability: change.repeatability else state.policy.repeatability,
      daily_drift: change.daily_drift else state.policy.daily_drift,
      typical_wear: change.typical_wear else state.policy.typical_wear,
    }

    recalibration.set_policy(edit state, policy, tx.now)
    http.json_of(200, policy)
  })
}
