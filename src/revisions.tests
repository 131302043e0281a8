// Checks revisions against a slow model of README.md's words, in drawn labs. Their stations are
// knocked and put right, their master and policy change, and their clock may be set back.
import random
import ./bench { Bench }
import ./trials { Name, Trial }

// What the model knows of a revision.
data Expected { covered: List<Int>, offset: Points, links: List<Comparison>, stands: Bool = true }

type Answer = made(Expected) | refused(Text)

fn answer(state: State, proposal: Proposal) -> Answer {
  Proposal { first, last, basis } = proposal
  owners = [first, last].map(id => state.results.get(id)?.station) + match basis {
    :correction(id) => [id].map(it => state.corrections.get(it)?.station)
    :readings(ids) => ids.map(it => state.readings.get(it)?.station)
  }

  if owners.any(owner => owner is none or owner != owners[0]) { return :refused("mismatch") }
  correction = if basis is :correction(id) { state.corrections.get(id) } else { none }
  if owners[0] == state.master or correction is some(it) and state.master != it.master {
    return :refused("wrong_master")
  }

  covered = state.results.all()
    .to_list()
    .filter(((id, taken)) => { first <= id <= last and owners[0] == taken.station })

  for (id, taken) in covered {
    is_marked = spells.shown_out_by(state, id, taken) is not none
    if not is_marked and taken.standing is :in_agreement { return :refused("sound_result") }
  }

  var expected = Expected { covered: covered.map(it => it.0), offset: 0, links: [] }
  if correction is some(it) {
    if it.uncertainty + it.uncertainty >= state.policy.tolerance { return :refused("doubtful") }
    (expected.offset, expected.links) = (it.offset, it.chain.links)
  }

  if basis is :readings(ids) {
    expected.links = ids.filter_map(id => slow_pair(state, id))
    if expected.links.size < ids.size { return :refused("unconfirmed") }
    hundredths = expected.links.map(it => it.near.firmness.units - it.far.firmness.units).sorted()
    if hundredths[ids.size - 1] - hundredths[0] > state.policy.tolerance.units {
      return :refused("doubtful")
    }

    total = hundredths.sum()
    expected.offset = Points.units(total.sign() * ((2 * total.abs() + ids.size) / (2 * ids.size)))
  }

  window = 1h * state.policy.recent_hours
  for time in expected.links.flat_map(it => [it.near.taken_at, it.far.taken_at]) {
    if covered.any(
      ((_, taken)) => time >= taken.taken_at + window or time <= taken.taken_at - window
    ) {
      return :refused("not_recent")
    }
  }

  :made(expected)
}

fn slow_pair(state: State, id: Int) -> Comparison? {
  far = try state.readings.get(id)
  next = state.readings.all().values().filter(it => it.id > id and it.ball == far.ball)
  near = try next.first_items(10).first_where(it => state.master == it.station)
  Comparison { near, far }
}

// A trial, and what the model expects of its revisions.
data Audit {
  trial: Trial,
  rng: random.Rng,
  model: List<Expected> = [],
  outcomes: Set<Text> = Set(),
}

fn Audit.new(seed: u64) -> Audit {
  bench = Bench { ..Bench(), scatter: 0.12, rng: random.new(seed) }
  Audit { trial: Trial.of(bench), rng: random.new(seed) }
}

fn Audit.pick<T: Copy + Owned>(edit self, choices: [T]) -> T { choices[@rng.below(choices.size)] }

// Some runs are long enough to cross the blocks that revisions are filed under.
fn Audit.take_results(edit self, station: Str) {
  for _ in 0..@pick([1, 1, 2, 3, 90]) {
    raw = Points.units(@rng.below(9999))
    _ = results.record(edit @trial.state, station, "lot", raw, @trial.bench.now)
  }
}

// One of these ids, which is usually among the last few. Now and then it's another.
fn Audit.draw_id(edit self, ids: [Int]) -> Int {
  if ids.is_empty() or @rng.below(30) == 0 { return @rng.below(40) }
  @pick(ids.last_items(@pick([8, 200])))
}

fn Audit.propose(edit self, name: Text) -> Proposal {
  own = @trial.state.results.all().to_list().filter(it => it.1.station == name).map(it => it.0)
  (one, other) = (@draw_id(own), @draw_id(own))
  readings = @trial.state.readings.all_with_key(it => it.station, name).keys()
  drawn = Set.of(List.filled_by(@rng.below(5), _ => @draw_id(readings))).keys()
  basis: Basis = if ReadingIds.of(drawn) is some(ids) {
    :readings(ids)
  } else {
    :correction(@draw_id(@trial.state.corrections.all_with_key(it => it.station, name).keys()))
  }

  Proposal { first: min(one, other), last: max(one, other), basis }
}

fn Audit.signature(self) -> Signature {
  Signature { reason: "why", by: "mia", at: @trial.bench.now }
}

fn Audit.revise(edit self, station: Str) {
  proposal = @propose(station)
  expected = answer(@trial.state, proposal)
  (id, revision) = make(edit @trial.state, proposal, @signature()) catch e {
    expect expected == :refused("{e.code}")
    @outcomes.add("{e.code}")
    return
  }

  :made(made) = expected else panic("the model refuses it")
  @model.push(made)
  @outcomes.add(if revision.correction is none { "by readings" } else { "by correction" })
  expect id == @model.size and revision.results == made.covered.size
  expect revision.offset == made.offset and revision.comparisons == made.links
}

fn Audit.withdraw_one(edit self) {
  id = 1 + @rng.below(@model.size + 1)
  stands = @model.get(id - 1)?.stands == true
  _ = withdraw(edit @trial.state, id, @signature()) catch _ {
    expect not stands
    return
  }

  expect stands
  @model[id - 1].stands = false
}

fn Audit.step(edit self) {
  station = @pick(Name.all).name
  match @rng.below(30) {
    // Time passes only in whole hours, so that some readings are just on the edge of being recent.
    0..=7 => {
      balls = List.filled_by(@pick([2, 2, 2, 8]), i => 1 + i % 2)
      @trial.check_in(station, balls, lasts: 0s)
    }
    8..=13 => @take_results(station)
    14..=15 => @trial.bench.biases[station] = @pick([0.0, 0.0, 6.0, -4.0])
    16..=18 => @trial.bench.now += 1h * @pick([1, 24, 24, 168, -24])
    19 => @trial.make_master(@pick([Name.alpha, :alpha, :gamma]).name)
    20 => {
      policy = Policy { tolerance: @pick<Points>([1, 2, 2, 3]), recent_hours: @pick([48, 168]) }
      @trial.set_policy(policy)
    }
    21..=22 => @withdraw_one()
    else => for _ in 0..4 { @revise(station) }
  }
}

fn Audit.run(edit self) {
  for _ in 0..8 {
    for _ in 0..15 { @step() }
    for (id, taken) in @trial.state.results.all().to_list() {
      newest = @model.find_last_where(it => it.stands and it.covered.has(id))
      expect revised(@trial.state, id, taken)
        == newest.map(at => Revised { firmness: taken.raw + @model[at].offset, revision: at + 1 })
    }
  }
}

test "revisions, refusals and revised values are as the model says" (seed: u64) {
  set_time_limit(120s)
  var audit = Audit(seed)
  audit.run()
}

test "the drawn labs reach both bases and all six refusals" {
  var outcomes = Set<Text>()
  for seed in 0..10 {
    var audit = Audit(u64(seed))
    audit.run()
    outcomes.add_all(audit.outcomes)
  }

  expect outcomes.size == 8
}
