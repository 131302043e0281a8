// What a revision has to rest on, and how it may change, for `State.rules`. These are kept apart
// from the code that makes revisions, and use none of it.
import ./chain { Comparison }
import ./revision { Revision }
import ./state { State }

pub fn is_only_withdrawn(was: Revision, later: Revision?) -> Bool {
  revision = later else return false
  was.withdrawn is none and revision == Revision { ..was, withdrawn: revision.withdrawn }
}

// Its offset and comparisons are those of a correction by today's master, or else it has pairs of
// stored readings and their mean difference, to within half of a hundredth.
pub fn rests_on_master(revision: Revision, state: State) -> Bool {
  if state.master != revision.master or revision.station == revision.master { return false }
  if revision.correction is some(id) {
    return state.corrections.get(id) is some(correction)
      and correction.station == revision.station
      and correction.master == revision.master
      and correction.offset == revision.offset
      and correction.chain.links == revision.comparisons
  }

  pairs = revision.comparisons
  total = pairs.sum(pair => pair.near.firmness.units - pair.far.firmness.units)
  pairs.size >= 2
    and pairs.all(pair => is_stored_pair(pair, revision, state))
    and 2 * (revision.offset.units * pairs.size - total).abs() <= pairs.size
}

fn is_stored_pair(pair: Comparison, revision: Revision, state: State) -> Bool {
  Comparison { near, far } = pair
  state.readings.get(near.id) == near
    and state.readings.get(far.id) == far
    and near.station == revision.master
    and far.station == revision.station
    and near.ball == far.ball
}

// Each of its readings is recent to each result that it covers. Those have all been taken.
pub fn is_recent(revision: Revision, state: State) -> Bool {
  window = state.policy.window_length()
  times = revision.comparisons.flat_map(link => [link.near.taken_at, link.far.taken_at])
  (oldest, newest) = (times.min() else return false, times.max() else return false)
  state.results.has(revision.last)
    and state.results.all().from(revision.first).through(revision.last).all(row => {
      taken = row.value()
      taken.station != revision.station
        or taken.taken_at - oldest < window and newest - taken.taken_at < window
    })
}

pub spec fn is_recent_to_each(revision: Revision, state: State) -> Bool {
  window = state.policy.window_length()
  every id: Int {
    is_in_range = revision.first <= id <= revision.last
    if is_in_range and state.results.row(id) is some(taken) and taken.station == revision.station {
      every link in revision.comparisons {
        are_within(window, link.near.taken_at, taken.taken_at)
          and are_within(window, link.far.taken_at, taken.taken_at)
      }
    }
  }
}

spec fn are_within(window: Duration, one: Moment, other: Moment) -> Bool {
  one - other < window and other - one < window
}
