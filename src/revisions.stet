// Decides whether results may be revised, saves their revisions, and finds their revised values.
import error
import json { Json }
import ./chain { Comparison }
import ./policy { Policy }
import ./reading { Points, Reading }
import ./results { Result }
import ./revision { Revision, Signature, block_of }
import ./revision_rules
import ./spells
import ./state { State }
import ./validity

// How many compressions after a station's reading the master's may come, so that wear is small.
const max_compressions_apart = 10

pub type ReadingIds = List<Int>
  where 2 <= it.size <= 20 and Set.of(it).size == it.size, "must be 2 to 20 different ids"

// Where an offset comes from: one of the station's corrections, or some of its readings.
pub type Basis = correction(Int) | readings(ReadingIds)

// What a manager asks for: to revise one station's results from `first` to `last`.
pub data Proposal { first: Int, last: Int, basis: Basis } where first <= last

// Saves a revision, and returns it with its id. The order of the refusals is part of the API.
pub fn make(edit state: State, proposal: Proposal, made: Signature) -> (Int, Revision) {
  claim if succeeds {
    has_no_sound_result(old state, result.1.station, proposal.first, proposal.last)
  }

  claim if succeeds { revision_rules.is_recent_to_each(result.1, state) }
  claim if succeeds and validity.has_readings_by_id(state) {
    revision_rules.rests_on_master(result.1, state)
  }

  claim if succeeds {
    state.revisions.row(result.0) == result.1
      and result.1.first == proposal.first
      and result.1.last == proposal.last
  }

  Proposal { first, last, basis } = proposal
  station = station_of(state, proposal)
    else fail error.conflict("an id is unknown, or the ids aren't of one station", code: "mismatch")
  check_master(state, station, basis)
  covered = cover(state, station, first, last)
  evidence = match basis {
    :correction(id) => by_correction(state, id)
    :readings(ids) => by_readings(state, ids)
  }

  check_recent(evidence.comparisons, covered, state.policy)
  revision = Revision {
    station,
    master: state.master else panic("there's no evidence without a master"),
    first,
    last,
    results: covered.count,
    offset: evidence.offset,
    correction: evidence.correction,
    comparisons: evidence.comparisons,
    made,
  }

  id = state.revisions.size() + 1
  state.revisions.insert(id, revision)
  (id, revision)
}

// The station that all of the proposal's ids belong to, if there is one.
fn station_of(state: State, proposal: Proposal) -> Text? {
  station = try state.results.get(proposal.first)?.station
  has_basis = match proposal.basis {
    :correction(id) => state.corrections.get(id)?.station == station
    :readings(ids) => ids.all(id => state.readings.get(id)?.station == station)
  }

  if has_basis and state.results.get(proposal.last)?.station == station { station } else { none }
}

fn check_master(state: State, station: Str, basis: Basis) {
  if state.master == station {
    fail error.conflict("the master's results can't be revised", code: "wrong_master")
  }

  if basis is :correction(id) and state.corrections.get(id)?.master != state.master {
    fail error.conflict("correction {id} is by another master", code: "wrong_master")
  }
}

// An offset, and what it rests on.
data Evidence { offset: Points, correction: Int?, comparisons: List<Comparison> }

fn by_correction(state: State, id: Int) -> Evidence {
  correction = state.corrections.get(id) else panic("`station_of` found it")
  if correction.uncertainty * 2 >= state.policy.tolerance {
    fail error.conflict("correction {id} is too uncertain", code: "doubtful")
  }

  Evidence { offset: correction.offset, correction: id, comparisons: correction.chain.links }
}

fn by_readings(state: State, ids: ReadingIds) -> Evidence {
  claim if succeeds {
    links = result.comparisons
    total = links.sum(pair => pair.near.firmness.units - pair.far.firmness.units)
    links.size == ids.size
      and result.correction is none
      and 2 * (result.offset.units * links.size - total).abs() <= links.size
  }

  claim if succeeds and validity.has_readings_by_id(state) {
    every i in 0..ids.size { is_pair_for(result.comparisons[i], ids[i], state) }
  }

  var pairs = List<Comparison>()
  for done, id in ids {
    invariant pairs.size == done
    invariant if validity.has_readings_by_id(state) {
      every i in 0..done { is_pair_for(pairs[i], ids[i], state) }
    }

    pair = pair_with_master(state, id)
      else fail error.conflict("the master hasn't confirmed reading {id}", code: "unconfirmed")
    pairs.push(pair)
  }

  differences = pairs.map(pair => pair.near.firmness - pair.far.firmness)
  if differences.any(high => differences.any(low => high - low > state.policy.tolerance)) {
    fail error.conflict("the pairs differ by more than the tolerance", code: "doubtful")
  }

  Evidence {
    offset: differences.sum().div(pairs.size, :half_up),
    correction: none,
    comparisons: pairs,
  }
}

spec fn is_pair_for(pair: Comparison, id: Int, state: State) -> Bool {
  state.readings.row(id) == pair.far
    and state.readings.row(pair.near.id) == pair.near
    and state.master == pair.near.station
    and pair.near.ball == pair.far.ball
}

// Pairs a reading with the master's next of the same ball, if that came soon enough.
fn pair_with_master(state: State, id: Int) -> Comparison? {
  far = state.readings.get(id) else panic("`station_of` found it")
  near = try state.reading_after(try state.master, far.ball, id)
  if near.compression - far.compression > max_compressions_apart { return none }
  Comparison { near, far }
}

data Dated { result: Int, taken_at: Moment }

// If the clock was set back, the earliest and latest results needn't be the first and last.
data Covered { count: Int, earliest: Dated, latest: Dated }

// Each of these results that was taken in agreement falls in a spell or a gap.
spec fn has_no_sound_result(state: State, station: Text, first: Int, last: Int) -> Bool {
  every id: Int {
    if first <= id <= last and state.results.row(id) is some(taken) and taken.station == station {
      taken.standing is not :in_agreement or not spells.is_clear(state, id, taken)
    }
  }
}

// Goes through the station's results from `first` to `last`, and fails if one is sound.
fn cover(state: State, station: Str, first: Int, last: Int) -> Covered {
  claim if succeeds { has_no_sound_result(state, station, first, last) }
  claim if succeeds {
    every id: Int {
      if first <= id <= last and state.results.row(id) is some(taken) and taken.station == station {
        result.earliest.taken_at <= taken.taken_at <= result.latest.taken_at
      }
    }
  }

  taken_at = state.results.get(first)?.taken_at else panic("the first result was looked up")
  start = Dated { result: first, taken_at }
  var covered = Covered { count: 0, earliest: start, latest: start }

  // Marks start at a reading. So once a result is found to be marked, those before it that follow
  // the same reading needn't be looked up, which would take most of the time.
  var marked_from: Int? = none
  for row in state.results.all().from(first).through(last).reversed() {
    invariant every id: Int {
      if first <= id <= last and state.results.row(id) is some(taken) and taken.station == station {
        if _rest.rows_left().get(id) is none {
          covered.earliest.taken_at <= taken.taken_at <= covered.latest.taken_at
            and (taken.standing is not :in_agreement or not spells.is_clear(state, id, taken))
        } else {
          marked_from != taken.last_reading or not spells.is_clear(state, id, taken)
        }
      }
    }

    (id, taken) = (row.key(), row.value())
    if taken.station != station { continue }
    if taken.standing is :in_agreement and marked_from != taken.last_reading {
      if spells.shown_out_by(state, id, taken) is none {
        fail error.conflict("result {id} is in agreement, and unmarked", code: "sound_result")
      }

      marked_from = taken.last_reading
    }

    dated = Dated { result: id, taken_at: taken.taken_at }
    if dated.taken_at < covered.earliest.taken_at { covered.earliest = dated }
    if dated.taken_at > covered.latest.taken_at { covered.latest = dated }
    covered.count += 1
  }

  covered
}

// A reading that's recent to the earliest result and to the latest is recent to them all.
fn check_recent(comparisons: [Comparison], covered: Covered, policy: Policy) {
  claim if succeeds {
    every link in comparisons {
      covered.is_recent(link.near, policy) and covered.is_recent(link.far, policy)
    }
  }

  for link in comparisons {
    for reading in [link.near, link.far] {
      for dated in [covered.earliest, covered.latest] {
        if (reading.taken_at - dated.taken_at).abs() >= policy.window_length() {
          fail error.conflict(
            "reading {reading.id} isn't recent to result {dated.result}",
            code: "not_recent",
          )
        }
      }
    }
  }
}

spec fn Covered.is_recent(self, reading: Reading, policy: Policy) -> Bool {
  reading.taken_at - @earliest.taken_at < policy.window_length()
    and @latest.taken_at - reading.taken_at < policy.window_length()
}

// Withdraws a revision for good, and returns it.
pub fn withdraw(edit state: State, id: Int, withdrawn: Signature) -> Revision {
  var revision = error.found(state.revisions.get(id))
  if revision.withdrawn is not none {
    fail error.conflict("revision {id} has been withdrawn", code: "already_withdrawn")
  }

  revision.withdrawn = withdrawn
  state.revisions.put(id, revision)
  revision
}

pub data Revised is Json { firmness: Points, revision: Int }

spec fn applies(revision: Revision, id: Int, taken: Result) -> Bool {
  revision.withdrawn is none
    and revision.station == taken.station
    and revision.first <= id <= revision.last
}

// The value of the result that has this id, by the newest revision that covers it and stands.
pub fn revised(state: State, id: Int, taken: Result) -> Revised? {
  claim if result is some(found) {
    state.revisions.row(found.revision) is some(revision)
      and applies(revision, id, taken)
      and found.firmness == taken.raw + revision.offset
  }

  claim every other: Int {
    if state.revisions.row(other) is some(revision) and applies(revision, id, taken) {
      result is some(found) and found.revision >= other
    }
  }

  nearby = state.revisions.all_with_key(it => it.block, (taken.station, block_of(id)))
  for row in nearby.reversed() {
    (first, last, offset) = row.read(it => (it.first, it.last, it.offset))
    if first <= id <= last {
      return Revised { firmness: taken.raw + offset, revision: row.key() }
    }
  }

  none
}
