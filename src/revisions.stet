// Decides whether results may be revised, and saves their revisions.
import error
import ./chain { Comparison }
import ./policy { Policy }
import ./revision { Revision, Signature }
import ./spells
import ./state { State }

// What a manager asks for: to revise the results from `first` to `last` by a correction.
pub data Proposal { first: Int, last: Int, correction: Int } where first <= last

// Saves a revision, and returns it with its id. The refusals come in the order that README.md
// gives.
pub fn make(edit state: State, proposal: Proposal, made: Signature) -> (Int, Revision) {
  Proposal { first, last, .. } = proposal
  station = state.results.get(first)?.station else fail mismatch()
  if state.results.get(last)?.station != station { fail mismatch() }
  correction = state.corrections.get(proposal.correction) else fail mismatch()
  if correction.station != station { fail mismatch() }

  if state.master == station {
    fail error.conflict("the master's results can't be revised", code: "wrong_master")
  }

  if state.master != correction.master {
    fail error.conflict("that correction is by another master", code: "wrong_master")
  }

  covered = cover(state, station, first, last)
  if correction.uncertainty * 2 >= state.policy.tolerance {
    fail error.conflict("that correction is too uncertain", code: "doubtful")
  }

  check_recent(correction.chain.links, covered, state.policy)
  revision = Revision {
    station,
    master: correction.master,
    first,
    last,
    results: covered.count,
    offset: correction.offset,
    correction: proposal.correction,
    comparisons: correction.chain.links,
    made,
  }

  id = state.revisions.size() + 1
  state.revisions.insert(id, revision)
  (id, revision)
}

fn mismatch() -> error.Error {
  error.conflict("an id is unknown, or the ids aren't all of one station", code: "mismatch")
}

data Dated { result: Int, taken_at: Moment }

// If the clock was set back, the earliest and latest results needn't be the first and last.
data Covered { count: Int, earliest: Dated, latest: Dated }

// Goes through the station's results from `first` to `last`, and fails if one is sound.
fn cover(state: State, station: Str, first: Int, last: Int) -> Covered {
  taken_at = state.results.get(first)?.taken_at else panic("the first result was looked up")
  start = Dated { result: first, taken_at }
  var covered = Covered { count: 0, earliest: start, latest: start }
  for row in state.results.all().from(first).through(last) {
    (id, taken) = (row.key(), row.value())
    if taken.station != station { continue }
    if taken.standing is :in_agreement and spells.shown_out_by(state, id, taken) is none {
      fail error.conflict(
        "result {id} was taken in agreement, and is unmarked",
        code: "sound_result",
      )
    }

    dated = Dated { result: id, taken_at: taken.taken_at }
    if dated.taken_at < covered.earliest.taken_at { covered.earliest = dated }
    if dated.taken_at > covered.latest.taken_at { covered.latest = dated }
    covered.count += 1
  }

  covered
}

// A reading that's recent to the earliest result and to the latest is recent to them all.
fn check_recent(comparisons: [Comparison], covered: Covered, policy: Policy) {
  for link in comparisons {
    for reading in [link.near, link.far] {
      for dated in [covered.earliest, covered.latest] {
        if (reading.taken_at - dated.taken_at).abs() >= policy.window_length() {
          fail error.conflict(
            "reading {reading.id} isn't recent to result {dated.result}",
            code: "not_recent",
          )
        }
      }
    }
  }
}
