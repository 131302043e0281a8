// These tests break each rule in `State.rules` on purpose. The routes never do, so nothing else
// would notice if a rule were weakened or removed.
import ./chain { Chain, Comparison }
import ./gaussian { Estimate }
import ./results { Corrected }
import ./revision { Signature }
import ./roles { Role }

fn lab() -> State {
  var state = State { master: "alpha" }
  state.balls.insert(1, Ball { compression_limit: 5 })
  for name in ["alpha", "beta"] {
    state.stations.insert(name, Station { added_at: Moment.epoch() })
  }

  state.balls.insert(2, Ball { compression_limit: 5, retired_at: Moment.epoch() })
  add_reading(edit state, "alpha", 1)
  add_reading(edit state, "beta", 1)
  issue(edit state, correction_of_beta())
  state.results.insert(1, result_of_beta())
  state.spells.insert(("beta", 0), Spell { shown_by: 1 })
  state
}

fn result_of_beta() -> Result {
  Result {
    station: "beta",
    sample: "lot 12",
    raw: 85,
    corrected: Corrected { firmness: 86, correction: 1 },
    standing: :in_agreement,
    last_reading: 2,
    taken_at: Moment.epoch(),
  }
}

fn correction_of_beta() -> Correction {
  link = Comparison { near: reading_of(1, "alpha", 1), far: reading_of(2, "beta", 1) }
  offset = Estimate { mean: 1.0, variance: 0.1 }
  Correction("beta", "alpha", Chain { links: [link] }, offset, Policy {}, Moment.epoch())
}

fn reading_of(id: Int, station: Str, ball: BallNumber) -> Reading {
  Reading { id, station, ball, compression: 1, firmness: 90, taken_at: Moment.epoch() }
}

fn add_reading(edit state: State, station: Str, number: BallNumber) {
  id = state.readings.size() + 1
  state.readings.insert(id, reading_of(id, station, number))
  _ = state.balls.update(number, ball => { ball.compressions += 1 })
}

// Takes away beta's correction, as any change to the readings, the master or the policy has to.
fn unlink_beta(edit state: State) {
  _ = state.stations.update("beta", station => { station.correction = none })
}

// Saves a correction, and gives it to its station.
fn issue(edit state: State, correction: Correction) {
  id = state.corrections.size() + 1
  state.corrections.insert(id, correction)
  _ = state.stations.update(correction.station, station => { station.correction = id })
}

// The name of the first rule that the edit breaks. A test names the rule that it expects, so that
// another can't stand in for it.
fn first_broken(
  make_edit: fn(edit State),
  later: Duration = 0s,
  before: State = lab(),
  role: Role = :researcher,
) -> Text? {
  var after = copy before, tx = saved_state.fake_tx("someone", Moment.epoch() + later, role.level)
  make_edit(edit after)
  saved_state.run_rules(before, after, edit tx)
  "{try tx.broken_rule}"
}

const own_reports = "only a station reports its readings and results"

// A fake change has no station's key, so this leaves out that rule. It's the last, and hides none.
fn broken_by(make_edit: fn(edit State), later: Duration = 0s, before: State = lab()) -> Text? {
  rule = try first_broken(make_edit, later, before)
  if rule == own_reports { none } else { rule }
}

test "a ball stays on record" {
  expect broken_by(state => state.balls.insert(9, Ball { compression_limit: 9 })) is none
  expect broken_by(state => state.balls.remove(1)) == "a ball stays on record"
}

fn raise_limit(edit state: State) {
  state.balls.put(1, Ball { compression_limit: 9, compressions: 2 })
}

test "only a manager changes a ball's limit" {
  role = each(Role.all)
  broken = first_broken(state => raise_limit(edit state), role: role)
  expect if role is :manager | :admin {
    broken is none
  } else {
    broken == "only a manager changes a ball's limit"
  }
}

test "a station stays on record" {
  expect broken_by(state => state.stations.remove("beta")) == "a station stays on record"
}

test "a retired ball stays retired, and is never compressed again" {
  rule = "a retired ball stays retired, and is never compressed again"
  expect broken_by(state => state.balls.put(2, Ball { compression_limit: 5 })) == rule
  expect broken_by(state => add_reading(edit state, "beta", 2)) == rule
}

test "no compression takes a ball past its limit" {
  overused = Ball { compression_limit: 5, compressions: 6, retired_at: Moment.epoch() }
  number: BallNumber = each(1, 9)
  expect broken_by(state => state.balls.put(number, overused))
    == "no compression takes a ball past its limit"
}

test "each reading counts as one compression of its ball" {
  rule = "each reading counts as one compression of its ball"
  expect broken_by(state => {
    add_reading(edit state, "beta", 1)
    unlink_beta(edit state)
  }) is none

  expect broken_by(state => state.readings.insert(9, reading_of(9, "beta", 1))) == rule
  expect broken_by(state => state.balls.put(1, Ball { compression_limit: 5 })) == rule
}

test "a reading is never altered or removed" {
  rule = "a reading is never altered or removed"
  expect broken_by(state => {
    _ = state.readings.update(1, reading => { reading.firmness = 91 })
  }) == rule

  expect broken_by(state => {
    state.readings.remove(1)
    state.balls.put(1, Ball { compression_limit: 5, compressions: 1 })
  }) == rule
}

test "a correction is never altered or removed" {
  rule = "a correction is never altered or removed"
  altered = Correction { ..correction_of_beta(), offset: 0 }
  expect broken_by(state => state.corrections.remove(1)) == rule
  expect broken_by(state => state.corrections.put(1, altered)) == rule
}

test "a correction needs a chain of recent comparisons to the master" {
  rule = "a correction needs a chain of recent comparisons to the master"
  good = correction_of_beta()
  expect broken_by(state => issue(edit state, good), later: 167h) is none
  expect broken_by(state => issue(edit state, good), later: 168h) == rule

  bad = each(
    Correction { ..good, chain: Chain {} },
    Correction { ..good, station: "gamma" },
    Correction { ..good, master: "beta", chain: Chain {} },
    Correction { ..good, policy: Policy { recent_hours: 999 } },
  )

  expect broken_by(state => issue(edit state, bad)) == rule
}

test "a chain is made of stored readings" {
  var forged = correction_of_beta()
  forged.chain.links[0].far.firmness = 91
  expect broken_by(state => issue(edit state, forged)) == "a chain is made of stored readings"
}

// Beta's second correction has replaced its first.
fn lab_corrected_twice() -> State {
  var state = lab()
  issue(edit state, correction_of_beta())
  state
}

fn give(edit state: State, name: Str, correction: Int) {
  _ = state.stations.update(name, station => { station.correction = correction })
}

test "a station holds only its latest correction" {
  rule = "a station holds only its latest correction"
  expect broken_by(state => state.corrections.insert(2, correction_of_beta())) == rule
  expect broken_by(state => give(edit state, "beta", 1), before: lab_corrected_twice()) == rule
  expect broken_by(state => {
    issue(edit state, correction_of_beta())
    give(edit state, "alpha", 2)
  }) == rule
}

test "no correction outlasts a new reading, master or policy" {
  (news, is_unlinked) = (each("reading", "master", "policy"), each(false, true))
  broken = broken_by(state => {
    match news {
      "reading" => add_reading(edit state, "beta", 1)
      "master" => state.master = "gamma"
      else => state.policy.tolerance = 1
    }

    if is_unlinked { unlink_beta(edit state) }
  })

  expect if is_unlinked {
    broken is none
  } else {
    broken == "no correction outlasts a new reading, master or policy"
  }
}

fn correction_of_master() -> Correction {
  exact = Estimate { mean: 0.0, variance: 0.0 }
  Correction("alpha", "alpha", Chain {}, exact, Policy {}, Moment.epoch())
}

test "the master's correction is 0, and never lapses" {
  rule = "the master's correction is 0, and never lapses"
  good = correction_of_master()
  expect broken_by(state => issue(edit state, good)) is none

  own = reading_of(1, "alpha", 1)
  bad = each(
    Correction { ..good, offset: 0.01 },
    Correction { ..good, doubtful_from: Moment.epoch() + 1h },
    Correction { ..good, chain: Chain { links: [Comparison { near: own, far: own }] } },
  )

  expect broken_by(state => issue(edit state, bad)) == rule
  expect broken_by(state => {
    state.master = "beta"
    unlink_beta(edit state)
  }) == rule
}

test "a result is never altered or removed" {
  rule = "a result is never altered or removed"
  expect broken_by(state => state.results.remove(1)) == rule
  expect broken_by(state => state.results.put(1, Result { ..result_of_beta(), sample: "lot 13" }))
    == rule
}

test "a corrected result names its station's correction, which is in force" {
  good = result_of_beta()
  expect broken_by(state => state.results.insert(2, good)) is none

  bad = each(
    Result { ..good, raw: 84 },
    Result { ..good, station: "alpha" },
    Result { ..good, corrected: Corrected { firmness: 86, correction: 9 } },
    Result { ..good, corrected: none },
    Result { ..good, taken_at: Moment.epoch() + 168h },
  )

  expect broken_by(state => state.results.insert(2, bad))
    == "a corrected result names its station's correction, which is in force"
}

test "a result gets its station's latest correction and standing" {
  rule = "a result gets its station's latest correction and standing"
  good = result_of_beta()
  expect broken_by(state => state.results.insert(2, good), before: lab_corrected_twice()) == rule

  lapsed = Result { ..good, corrected: none, standing: :unlinked, taken_at: Moment.epoch() + 168h }
  expect broken_by(state => state.results.insert(2, lapsed), later: 168h) is none

  bad = each(
    Result { ..good, standing: :doubtful },
    Result { ..good, corrected: none, standing: :unlinked },
    Result { ..good, last_reading: 1 },
    lapsed,
  )

  expect broken_by(state => state.results.insert(2, bad)) == rule
}

test "a result is corrected by today's master and policy" {
  var before = lab()
  if each(false, true) { before.master = "gamma" } else { before.policy.tolerance = 1 }
  expect broken_by(state => state.results.insert(2, result_of_beta()), before: before)
    == "a result is corrected by today's master and policy"
}

// A correction that's this far off, and is uncertain by twice the deviation.
fn beta_off_by(offset: F64, deviation: F64 = 0.3) -> Correction {
  estimate = Estimate { mean: offset, variance: deviation * deviation }
  Correction("beta", "alpha", correction_of_beta().chain, estimate, Policy {}, Moment.epoch())
}

const spells_stay = "a spell keeps its marks, and lasts until its station agrees"

// Changes beta's spell, in a lab that has one result.
fn broken_by_spell(was: Spell, spell: Spell, latest: Correction = correction_of_beta()) -> Text? {
  var before = lab()
  before.spells.put(("beta", 0), was)
  issue(edit before, latest)
  broken_by(state => state.spells.put(("beta", 0), spell), before: before)
}

test "a spell keeps its marks" {
  expect broken_by(state => state.spells.remove(("beta", 0))) == spells_stay

  was = Spell { shown_by: 1, from: 1, last_result: each(none, some(1)) }
  expect broken_by_spell(was, Spell { ..was, from: 0 }) is none

  bad = each(
    Spell { ..was, from: 2 },
    Spell { ..was, last_result: 0 },
    Spell { ..was, shown_by: 2 },
    Spell { ..was, basis: :inferred },
    Spell { ..was, last_result: 1, basis: :withdrawn },
  )

  expect broken_by_spell(was, bad) == spells_stay
}

test "a spell lasts until its station agrees" {
  (open, ended) = (Spell { shown_by: 1 }, Spell { shown_by: 1, last_result: 1 })
  expect broken_by_spell(open, ended) is none
  expect broken_by_spell(open, ended, each(beta_off_by(6.0), beta_off_by(0.0, 5.0))) == spells_stay
}

test "an inferred spell can be withdrawn as it ends, and at no other time" {
  open = Spell { shown_by: 1, basis: :inferred }
  ended = Spell { ..open, last_result: 1 }
  expect broken_by_spell(open, Spell { ..ended, basis: :withdrawn }) is none

  was = each(open, ended)
  expect broken_by_spell(was, Spell { ..was, basis: :withdrawn }) == spells_stay
}

test "a station that's found out has an open spell" {
  rule = "a station that's found out has an open spell"
  var before = lab()
  before.spells.remove(("beta", 0))
  expect broken_by(state => issue(edit state, beta_off_by(9.0)), before: before) == rule

  (spell, deviation, is_allowed) = each(
    (Spell { shown_by: 2 }, 0.3, true),
    (Spell { shown_by: 2, basis: :inferred }, 2.0, true),
    (Spell { shown_by: 2, basis: :inferred }, 0.3, false),
    (Spell { shown_by: 2, basis: :withdrawn }, 2.0, false),
    (Spell { shown_by: 2, last_result: 1 }, 0.3, false),
  )

  broken = broken_by(before: before, state => {
    issue(edit state, beta_off_by(9.0, deviation))
    state.spells.insert(("beta", 0), spell)
  })

  expect if is_allowed { broken is none } else { broken == rule }
}

fn gap_of_beta() -> Gap {
  Gap { until: 2, has_ended: true, out_from: 0, correction: 1, awaited: [1], judged_at: 2 }
}

const gaps_stand = "a gap that's settled keeps its marks"

test "a gap that's settled keeps its marks" {
  var before = lab()
  key = ("beta", 1)
  was = Gap { ..gap_of_beta(), out_from: 1, awaited: [] }
  before.gaps.insert(key, was)
  expect broken_by(state => state.gaps.put(key, Gap { ..was, out_from: 0 }), before: before) is none
  expect broken_by(state => state.gaps.remove(key), before: before) == gaps_stand

  bad = each(
    Gap { ..was, out_from: 2 },
    Gap { ..was, out_from: none },
    Gap { ..was, until: 1 },
    Gap { ..was, last_result: 1 },
    Gap { ..was, awaited: [1] },
    Gap { ..was, correction: 2 },
  )

  expect broken_by(state => state.gaps.put(key, bad), before: before) == gaps_stand
}

test "a settled gap whose marks go on may take in new results, and give up none" {
  var before = lab()
  key = ("beta", 1)
  (last, next, is_allowed) = each<(Int, Int?, Bool)>((0, 1, true), (1, 0, false), (1, none, false))
  was = Gap { ..gap_of_beta(), has_ended: false, last_result: last }
  before.gaps.insert(key, was)
  before.master_since = 3
  broken = broken_by(state => state.gaps.put(key, Gap { ..was, last_result: next }), before: before)
  expect if is_allowed { broken is none } else { broken == gaps_stand }
}

fn may_withdraw(gap: Gap, meanwhile: fn(edit State)) -> Bool {
  var before = lab()
  before.gaps.insert(("beta", 0), gap)
  meanwhile(edit before)
  rule = broken_by(state => state.gaps.remove(("beta", 0)), before: before) else return true
  expect rule == gaps_stand
  false
}

fn add_readings(edit state: State, count: Int) {
  state.balls.insert(3, Ball { compression_limit: 2000 })
  for _ in 0..count { add_reading(edit state, "alpha", 3) }
}

test "a gap is settled once it awaits nothing, is old, or has another master or tolerance" {
  awaiting = gap_of_beta()
  expect not may_withdraw(Gap { ..awaiting, awaited: [] }, _ => {})

  gap = each(awaiting, Gap { ..awaiting, awaited: [], has_ended: false })
  expect may_withdraw(gap, state => add_readings(edit state, 999))
  expect not may_withdraw(gap, state => add_readings(edit state, 1000))
  expect not may_withdraw(gap, state => { state.master = "beta" })
  expect not may_withdraw(gap, state => { state.master_since = 3 })
  expect not may_withdraw(gap, state => { state.policy.tolerance = 3 })
}

test "the master gains no marks" {
  rule = "the master gains no marks"
  key = ("alpha", 1)
  var before = lab()
  issue(edit before, correction_of_master())
  (open, gap) = (Spell { shown_by: 2 }, Gap { ..gap_of_beta(), correction: 2 })
  expect broken_by(state => state.spells.insert(key, open), before: before) == rule
  expect broken_by(state => state.gaps.insert(key, gap), before: before) == rule

  before.spells.insert(key, open)
  ended = Spell { ..open, last_result: 1 }
  expect broken_by(state => state.spells.put(key, ended), before: before) is none
  expect broken_by(state => state.spells.put(key, Spell { ..ended, from: 0 }), before: before)
    == rule
}

test "a mark names a correction of its own station" {
  rule = "a mark names a correction of its own station"
  expect broken_by(state => state.gaps.insert(("beta", 0), gap_of_beta())) is none
  expect broken_by(state => state.gaps.insert(("gamma", 0), gap_of_beta())) == rule
  expect broken_by(state => state.spells.insert(("gamma", 0), Spell { shown_by: 1 })) == rule
  expect broken_by(state => state.spells.insert(("beta", 2), Spell { shown_by: 9 })) == rule
}

test "a result is marked if its station is known to be out" {
  var before = lab()
  issue(edit before, beta_off_by(6.0))
  corrected = Corrected { firmness: 91, correction: 2 }
  taken = Result { ..result_of_beta(), corrected, standing: :out_of_agreement }
  expect broken_by(state => state.results.insert(2, taken), before: before) is none

  before.spells.put(("beta", 0), Spell { shown_by: 1, last_result: 1 })
  expect broken_by(state => state.results.insert(2, taken), before: before)
    == "a result is marked if its station is known to be out"
}

const signed = Signature { reason: "knocked", by: "mia", at: Moment.epoch() }

fn revision_of_beta() -> Revision {
  Revision {
    station: "beta",
    master: "alpha",
    first: 1,
    last: 1,
    results: 1,
    offset: 1,
    correction: 1,
    comparisons: correction_of_beta().chain.links,
    made: signed,
  }
}

fn broken_by_revision(revision: Revision, before: State = lab()) -> Text? {
  broken_by(state => state.revisions.put(1, revision), before: before)
}

test "a revision stays as it was, but for one withdrawal" {
  rule = "a revision stays as it was, but for one withdrawal"
  var before = lab()
  made = revision_of_beta()
  withdrawn = Revision { ..made, withdrawn: signed }
  before.revisions.insert(1, made)
  expect broken_by_revision(withdrawn, before) is none
  expect broken_by_revision(Revision { ..withdrawn, offset: 2 }, before) == rule
  expect broken_by(state => state.revisions.remove(1), before: before) == rule

  before.revisions.put(1, withdrawn)
  again = Revision { ..made, withdrawn: Signature { ..signed, by: "max" } }
  expect broken_by_revision(each(made, again), before) == rule
}

const rests_on_master = "a revision rests on comparisons with the master"

test "a revision by a correction has the offset and chain of its own station's, by today's master" {
  good = revision_of_beta()
  expect broken_by_revision(good) is none

  var replaced = lab()
  replaced.master = "gamma"
  expect broken_by_revision(good, replaced) == rests_on_master
  expect broken_by_revision(Revision { ..good, master: "gamma" }, replaced) == rests_on_master

  bad = each(
    Revision { ..good, offset: 1.01 },
    Revision { ..good, correction: 9 },
    Revision { ..good, station: "gamma" },
    Revision { ..good, comparisons: [] },
  )

  expect broken_by_revision(bad) == rests_on_master
}

test "a revision by readings has the mean of two or more stored pairs" {
  var before = lab()
  before.readings.insert(3, reading_of(3, "beta", 2))
  pair = correction_of_beta().chain.links[0]
  good = Revision { ..revision_of_beta(), correction: none, offset: 0, comparisons: [pair, pair] }
  expect broken_by_revision(good, before) is none
  expect broken_by_revision(Revision { ..good, offset: 0.01 }, before) == rests_on_master
  expect broken_by_revision(Revision { ..good, comparisons: [pair] }, before) == rests_on_master

  bad = each(
    Comparison { ..pair, near: pair.far },
    Comparison { ..pair, far: pair.near },
    Comparison { ..pair, far: reading_of(3, "beta", 2) },
    Comparison { ..pair, near: reading_of(9, "alpha", 1) },
    Comparison { ..pair, far: reading_of(9, "beta", 1) },
  )

  expect broken_by_revision(Revision { ..good, comparisons: [pair, bad] }, before)
    == rests_on_master
}

test "a revision's comparisons are recent to its results" {
  rule = "a revision's comparisons are recent to its results"
  wide = Revision { ..revision_of_beta(), last: 3 }
  expect broken_by_revision(wide) == rule

  (station, hours) = (each("beta", "alpha"), each(-168, -167, 167, 168))
  var before = lab()
  before.results.insert(2, Result {
    ..result_of_beta(),
    station,
    taken_at: Moment.epoch() + 1h * hours,
  })

  before.results.insert(3, result_of_beta())
  broken = broken_by_revision(wide, before)
  expect if station == "beta" and hours.abs() == 168 { broken == rule } else { broken is none }
}

test "a revision changes nothing else" {
  other = each("spell", "gap", "correction", "ball", "move")
  expect broken_by(state => {
    state.revisions.insert(1, revision_of_beta())
    match other {
      "spell" => state.spells.put(("beta", 0), Spell { shown_by: 1, last_result: 1 })
      "gap" => state.gaps.insert(("beta", 0), gap_of_beta())
      "correction" => issue(edit state, correction_of_beta())
      "ball" => state.balls.insert(9, Ball { compression_limit: 9 })
      else => state.requests = Map.of_pairs([(1, "beta")])
    }
  }) == "a revision changes nothing else"
}

test "a new limit changes no count, location or other record" {
  other = each("reading", "location", "correction", "result", "spell", "gap", "revision")
  expect first_broken(role: :manager, state => {
    raise_limit(edit state)
    match other {
      "reading" => {
        add_reading(edit state, "beta", 1)
        unlink_beta(edit state)
      }
      "location" => _ = state.balls.update(1, ball => { ball.location = "beta" })
      "correction" => issue(edit state, correction_of_beta())
      "result" => state.results.insert(2, result_of_beta())
      "spell" => state.spells.put(("beta", 0), Spell { shown_by: 1, last_result: 1 })
      "gap" => state.gaps.insert(("beta", 0), gap_of_beta())
      else => state.revisions.insert(1, revision_of_beta())
    }
  }) == "a new limit changes no count, location or other record"
}

test "only a station reports its readings and results" {
  expect first_broken(state => state.results.insert(2, result_of_beta())) == own_reports
  expect first_broken(state => {
    add_reading(edit state, "beta", 1)
    unlink_beta(edit state)
  }) == own_reports
}
