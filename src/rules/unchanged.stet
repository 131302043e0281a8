// What a new limit and a revision both have to leave alone.
import /src/state { State }

// Whether all but the balls and the revisions is as it was.
pub fn leaves_the_rest(before: State, after: State) -> Bool {
  State {
    master,
    master_since,
    policy,
    tolerance_since,
    stations,
    balls: _,
    readings,
    corrections,
    results,
    spells,
    gaps,
    revisions: _,
    requests,
    past_fit,
  } = after

  master == before.master
    and master_since == before.master_since
    and policy == before.policy
    and tolerance_since == before.tolerance_since
    and requests == before.requests
    and stations.all_changes(before.stations, (_, _, _) => false)
    and readings.all_changes(before.readings, (_, _, _) => false)
    and corrections.all_changes(before.corrections, (_, _, _) => false)
    and results.all_changes(before.results, (_, _, _) => false)
    and spells.all_changes(before.spells, (_, _, _) => false)
    and gaps.all_changes(before.gaps, (_, _, _) => false)
    and past_fit.all_changes(before.past_fit, (_, _, _) => false)
}
